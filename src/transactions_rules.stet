// The terms in which the assembler's claims are stated, and a claim about a whole run of messages.
part of transactions

// What a transaction would show if it committed now.
pub spec fn Assembler.held(self, xid: Xid) -> [Entry<Step>] {
  if @pending.get(xid) is some(pending) { pending.steps.entries } else { [] }
}

pub spec fn Assembler.is_open(self, xid: Xid) -> Bool { @pending.has(xid) }

// Whether a transaction is open, and has no changes, layouts or savepoints.
pub spec fn Assembler.is_fresh(self, xid: Xid) -> Bool {
  @pending.get(xid) is some(pending)
    and pending.steps.entries.is_empty()
    and pending.layouts.is_empty()
    and pending.savepoints.rolled_back.is_empty()
    and pending.savepoints.used.is_empty()
    and pending.savepoints.highest == 0
}

// The layouts that a transaction has sent for a table, and hasn't rolled back.
spec fn Assembler.own_layouts(self, xid: Xid, table: Oid) -> [Entry<Description>] {
  if @pending.get(xid) is some(pending) and pending.layouts.get(table) is some(own) {
    own.entries
  } else {
    []
  }
}

spec fn Assembler.own_latest(self, xid: Xid, table: Oid) -> Description? {
  (try @own_layouts(xid, table).last()).item
}

// Whether `after` is `before` and then the content.
spec fn is_added(
  before: [Entry<Step>],
  after: [Entry<Step>],
  rank: Rank,
  content: Content,
) -> Bool {
  added = after.last() else return false
  after == before + [added] and added.rank == rank and match (content, added.item) {
    (:layout(sent), :layout(description)) => description.layout.value == sent
    (:row(table, sent), :row(row)) => row.layout.table == table and row.change == sent
    (:truncate(tables, sent), :truncate(layouts, options)) =>
      layouts.map(layout => layout.table) == tables and options == sent
    else => false
  }
}

spec fn Assembler.applying(self, xid: Xid, table: Oid) -> Frozen<Layout>? {
  if @own_latest(xid, table) is some(own) {
    own.layout
  } else {
    @committed_layouts.get(table)?.layout
  }
}

// The transaction that a message is about.
pub spec fn Assembler.subject(self, message: Message) -> Xid? {
  match message {
    :begin(xid, _) | :stream_start(xid, _) | :stream_commit(xid, _) | :stream_abort(xid, _) => xid
    :commit(_) | :stream_stop | :content(_, _) => match @place {
      :between => none
      :whole(xid, _) | :block(xid) => xid
    }
  }
}

spec fn Assembler.has_rolled_back(self, xid: Xid, savepoint: Xid) -> Bool {
  @pending.get(xid) is some(pending) and pending.savepoints.is_gone(savepoint -% xid)
}

spec fn Assembler.highest_rank(self, xid: Xid) -> Rank {
  @pending.get(xid)?.savepoints.highest else 0
}

// The rank of the savepoint that a message rolls back, unless that's been done already.
spec fn Assembler.rolled_back_by(self, message: Message) -> Rank? {
  :stream_abort(xid, savepoint) = message else return none
  if @has_rolled_back(xid, savepoint) { none } else { savepoint -% xid }
}

// Whether a rollback names an id that its transaction hasn't used, and that's another's.
spec fn Assembler.is_stray(self, xid: Xid, savepoint: Xid, names_cut_off: Bool) -> Bool {
  savepoint != xid
    and not @has_used(xid, savepoint)
    and (names_cut_off or @pending.has(savepoint) or @pending.has_change_under(savepoint))
}

spec fn Assembler.can_commit(self, xid: Xid, commit: Commit) -> Bool {
  @pending.has(xid) and if @last_commit is some(last) { last < commit.lsn }
}

// Whether a message makes sense where it is.
pub spec fn Assembler.expects(self, message: Message, names_cut_off: Bool) -> Bool {
  match (@place, message) {
    (:between, :begin(xid, _)) => not @pending.has(xid)
    (:between, :stream_start(xid, is_first)) => is_first != @pending.has(xid)
    (:between, :stream_commit(xid, commit)) => @can_commit(xid, commit)
    (:between, :stream_abort(xid, savepoint)) => not @is_stray(xid, savepoint, names_cut_off)
    (:block(_), :stream_stop) => true
    (:between, :content(_, :layout(layout))) => protocol.have_distinct_names(layout.columns)
    (:whole(xid, announced), :commit(commit)) =>
      commit.lsn == announced.lsn and @can_commit(xid, commit)
    (:whole(xid, _) | :block(xid), :content(owner, content)) =>
      not @has_rolled_back(xid, owner else xid) and @can_read(xid, content)
    else => false
  }
}

spec fn Assembler.can_read(self, xid: Xid, content: Content) -> Bool {
  match content {
    :layout(layout) => protocol.have_distinct_names(layout.columns)
    :row(table, change) => @applying(xid, table) is some(layout) and change.fits(layout.value)
    :truncate(tables, _) => every table in tables { @applying(xid, table) is not none }
  }
}

// Whatever came before, a transaction that only describes a table as it is, however often, doesn't
// undo a change that commits while it's open. Nothing calls this: it's here for its claim.
pub fn keeps_newer_layout(
  take assembler: Assembler,
  older: Layout,
  newer: Layout,
  xids: (Xid, Xid),
  commits: (Commit, Commit),
) -> Bool {
  claim if succeeds { result }

  if older.table != newer.table { return true }
  if assembler.committed_layouts.get(older.table) is some(now) and now.layout.value != older {
    return true
  }

  (open, changing) = xids
  _ = assembler.accept(:stream_start(open, true))
  _ = assembler.accept(:content(open, :layout(older)))
  _ = assembler.accept(:stream_stop)
  _ = assembler.accept(:begin(changing, commits.0))
  _ = assembler.accept(:content(none, :layout(newer)))
  _ = assembler.accept(:commit(commits.0))
  _ = assembler.accept(:stream_start(open, false))
  _ = assembler.accept(:content(open, :layout(older)))
  _ = assembler.accept(:stream_stop)
  _ = assembler.accept(:stream_commit(open, commits.1))
  assembler.committed_layouts.get(newer.table) is some(last) and last.layout.value == newer
}
