// Assembles interleaved messages into transactions, and holds each one back until it commits.
part transactions_rules, transactions_saving

import ./descriptions { Description }
import ./open_transactions { OpenTransactions }
import ./pending { Pending, checked_layout }
import ./protocol { Commit, Content, Layout, Lsn, Message, Oid, Xid }
import ./refusals { Refusal }
import ./saved
import ./steps { Step }
import ./undo_log { Entry, Rank }

pub data Transaction {
  xid: Xid,
  commit: Commit,
  arrival: Int,  // That of its commit.
  steps: List<Step>,
}

// What a message made final. `described` is a layout that came outside any transaction.
pub type Outcome =
  | nothing
  | described(description: Description, arrival: Int)
  | committed(Transaction)

// Whose messages the stream is in the middle of.
pub type Place = between | whole(Xid, Commit) | block(Xid)

pub type Assembler {
  pub readonly place: Place = :between,
  pending: OpenTransactions,
  pub readonly committed_layouts: Map<Oid, Description> = Map(),
  messages_seen: Size = 0,
  pub readonly last_commit: Lsn? = none,
}
  claim every table, committed in @committed_layouts { committed.layout.table == table }
  claim if @place is :whole(xid, _) | :block(xid) { @pending.has(xid) }

pub fn Assembler.new() -> Assembler { Assembler { pending: OpenTransactions() } }

// The assembler doesn't keep a transaction that was cut off, so the caller says if the message is a
// rollback that names one as its savepoint, and that one is unfinished.
pub fn Assembler.accept(edit self, take message: Message, names_cut_off: Bool = false) -> Outcome {
  spec subject = (old self).subject(old message)

  // A message is refused if it makes no sense where it is, and for no other reason.
  claim succeeds == (old self).expects(old message, names_cut_off)

  // It's then as if the stream had ended just before it.
  claim if fails { identical(self, old self) }

  // A transaction is open from its first message to its commit or its abort.
  claim if succeeds and subject is some(xid) {
    @pending.has(xid) == match old message {
      :commit(_) | :stream_commit(_, _) => false
      :stream_abort(_, savepoint) => savepoint != xid and (old @pending).has(xid)
      else => true
    }
  }

  claim if succeeds and old message is :begin(xid, _) | :stream_start(xid, true) { @is_fresh(xid) }

  // A rollback ends its savepoint, and the later ones up to the highest that the stream has named.
  spec rolls_back = (old self).rolled_back_by(old message)
  claim if succeeds and subject is some(xid) and @pending.has(xid) {
    every savepoint: Xid {
      @has_rolled_back(xid, savepoint)
        == ((old self).has_rolled_back(xid, savepoint)
          or (rolls_back is some(rank) and rank <= savepoint -% xid <= @highest_rank(xid)))
    }
  }

  claim if succeeds and subject is some(xid) and @pending.has(xid) {
    @highest_rank(xid) == max((old self).highest_rank(xid), match old message {
      :content(some(savepoint), _) | :stream_abort(_, savepoint) => savepoint -% xid
      else => 0
    })
  }

  // A savepoint counts as its transaction's once that has sent anything under it.
  claim if succeeds and subject is some(xid) and @pending.has(xid) {
    every savepoint: Xid {
      @has_used(xid, savepoint)
        == ((old self).has_used(xid, savepoint)
          or (savepoint != xid and old message is :content(owner, _) and owner == savepoint))
    }
  }

  // A transaction comes out at its commit and at no other time, with exactly what was held for it.
  claim if succeeds {
    (result is :committed(_)) == (old message is :commit(_) | :stream_commit(_, _))
  }

  claim if succeeds and result is :committed(transaction) {
    subject == transaction.xid
      and old message is :commit(commit) | :stream_commit(_, commit)
      and transaction.commit == commit
      and transaction.arrival == @messages_seen
      and (old @pending).has(transaction.xid)
      and not @pending.has(transaction.xid)
      and transaction.steps == (old self).held(transaction.xid).map(entry => entry.item)
  }

  // Commits come out in the order of the server's log.
  claim if succeeds and result is :committed(transaction) {
    @last_commit == transaction.commit.lsn
      and if old @last_commit is some(last) { last < transaction.commit.lsn }
  } else {
    @last_commit == old @last_commit
  }

  // An abort discards the transaction, or just the savepoint and those nested in it.
  claim if succeeds and old message is :stream_abort(xid, savepoint) {
    if savepoint == xid {
      not @pending.has(xid)
    } else if rolls_back is some(rank) {
      @held(xid) == (old self).held(xid).filter(entry => entry.rank < rank)
    }
  }

  // No savepoint is printed in part: if an abort discards some of it, the rest is refused.
  claim if succeeds and old message is :stream_abort(xid, _) and @pending.has(xid) {
    every entry in (old self).held(xid) {
      @held(xid).has(entry) or @has_rolled_back(xid, xid +% entry.rank)
    }
  }

  // What came after a savepoint's rollback wasn't in it, so naming it again loses nothing.
  claim if old message is :stream_abort(xid, savepoint)
      and savepoint != xid
      and (old self).has_rolled_back(xid, savepoint) {
    @held(xid) == (old self).held(xid) and identical(@pending.get(xid), (old @pending).get(xid))
  }

  // No later row can be read under a layout that was rolled back.
  claim if succeeds
      and rolls_back is some(rank)
      and subject is some(xid)
      and @pending.get(xid) is some(pending) {
    every _, own in pending.layouts {
      every entry in own.entries { entry.rank < rank }
    }
  }

  // The layouts from before the savepoint apply again.
  claim if succeeds and rolls_back is some(rank) and subject is some(xid) {
    every table: Oid {
      @own_layouts(xid, table)
        == (old self).own_layouts(xid, table).filter(entry => entry.rank < rank)
    }
  }

  // Content belongs to the transaction that the latest begin or block named, until that one stops.
  claim if succeeds {
    @place == match old message {
      :begin(xid, commit) => Place.whole(xid, commit)
      :stream_start(xid, _) => :block(xid)
      :content(_, _) => old @place
      else => :between
    }
  }

  // Starting or stopping a block adds nothing and loses nothing.
  claim if old message is :begin(_, _) | :stream_start(_, _) | :stream_stop {
    every xid: Xid { @held(xid) == (old self).held(xid) }
  }

  // Content only adds to the end, so a new layout can't change how an earlier row is read. Nothing
  // is left out but a layout that already applies.
  claim if succeeds and old message is :content(owner, content) and subject is some(xid) {
    if content is :layout(sent) and (old self).applying(xid, sent.table)?.value == sent {
      @held(xid) == (old self).held(xid)
    } else {
      is_added((old self).held(xid), @held(xid), (owner else xid) -% xid, content)
    }
  }

  // A layout applies to its transaction from then on, and is numbered after all that came before.
  claim if succeeds and old message is :content(owner, :layout(sent)) and subject is some(xid) {
    @own_layouts(xid, sent.table).last() is some(added)
      and @own_layouts(xid, sent.table) == (old self).own_layouts(xid, sent.table) + [added]
      and added.rank == (owner else xid) -% xid
      and added.item.layout.value == sent
      and added.item.standing == descriptions.standing_of(
        added.item.layout,
        @messages_seen,
        (old self).own_latest(xid, sent.table),
        (old @committed_layouts).get(sent.table),
      )
  }

  // The step for a layout says what its transaction's layouts do.
  claim if succeeds and old message is :content(_, :layout(sent)) and subject is some(xid) {
    @held(xid) == (old self).held(xid)
      or (@held(xid).last() is some(Entry { item: :layout(description), .. })
        and @own_latest(xid, sent.table) == description)
  }

  claim if succeeds { @messages_seen == old @messages_seen + 1 }

  // Nothing else that a transaction sends alters its layouts.
  claim if succeeds
      and old message is :begin(_, _) | :stream_start(_, _) | :stream_stop | :content(_, _)
      and subject is some(xid) {
    every table: Oid {
      (old message is :content(_, :layout(sent)) and sent.table == table)
        or @own_layouts(xid, table) == (old self).own_layouts(xid, table)
    }
  }

  // A row is read under the layout that applies as it arrives.
  claim if succeeds and old message is :content(_, :row(table, _)) and subject is some(xid) {
    @held(xid).last() is some(Entry { item: :row(row), .. })
      and (old self).applying(xid, table) == row.layout
      and row.arrival == @messages_seen
  }

  claim if succeeds and old message is :content(_, :truncate(_, _)) and subject is some(xid) {
    @held(xid).last() is some(Entry { item: :truncate(layouts, _), .. })
      and every layout in layouts { (old self).applying(xid, layout.table) == layout }
  }

  // No message touches another transaction.
  claim every other: Xid {
    subject == other or identical(@pending.get(other), (old @pending).get(other))
  }

  // A transaction's layouts reach the others only when it commits.
  claim if succeeds and result is :nothing { identical(@committed_layouts, old @committed_layouts) }

  // A commit publishes its transaction's latest layout for each table, unless that's no news.
  claim if succeeds and result is :committed(transaction) {
    every table: Oid {
      if (old self).own_latest(transaction.xid, table) is some(own)
          and own.replaces((old @committed_layouts).get(table)) {
        @committed_layouts.get(table) == own
      } else {
        @committed_layouts.get(table) == (old @committed_layouts).get(table)
      }
    }
  }

  // A layout outside any transaction is a change, and is published at once.
  claim if succeeds {
    (result is :described(_, _)) == (old message is :content(_, _) and subject is none)
  }

  claim if succeeds and result is :described(description, arrival) {
    old message is :content(_, :layout(sent))
      and description.layout.value == sent
      and description.standing is :change
      and arrival == @messages_seen
      and @committed_layouts.get(sent.table) == description
      and every other: Oid {
        other == sent.table or @committed_layouts.get(other) == (old @committed_layouts).get(other)
      }
  }

  arrival = @messages_seen + 1
  var outcome = Outcome.nothing
  match take message {
    :begin(xid, commit) => {
      @check_is_between()
      @start(xid)
      @place = :whole(xid, commit)
    }
    :commit(commit) => {
      if @place is not :whole(_, _) { @check_is_between() }
      :whole(xid, announced) = @place else fail Refusal.outside_transaction
      if commit.lsn != announced.lsn { fail Refusal.commit_differs_from_begin }
      outcome = :committed(@commit(xid, commit, arrival))
    }
    :stream_start(xid, is_first) => {
      @check_is_between()
      if is_first { @start(xid) } else if not @pending.has(xid) { fail Refusal.not_started(xid) }
      @place = :block(xid)
    }
    :stream_stop => {
      if @place is not :block(_) { fail Refusal.outside_block }
      @place = :between
    }
    :stream_commit(xid, commit) => {
      @check_is_between()
      outcome = :committed(@commit(xid, commit, arrival))
    }
    :stream_abort(xid, savepoint) => {
      @check_is_between()
      if savepoint == xid { @discard(xid) } else { @roll_back(xid, savepoint, names_cut_off) }
    }
    :content(owner, content) => if @current() is some(xid) {
      @pending.add_content(xid, owner, content, arrival, @committed_layouts)
    } else {
      outcome = :described(@describe_for_all(content), arrival)
    }
  }

  @messages_seen += 1
  outcome
}

// Lists the transactions that have started and not ended.
pub fn Assembler.unfinished(self) -> List<Xid> { @pending.by_id.keys().sorted() }

// Whether a transaction is open, and has no row or truncate left.
pub fn Assembler.has_no_changes(self, xid: Xid) -> Bool {
  @pending.get(xid) is some(pending)
    and not pending.steps.entries.any(entry => entry.item.is_change())
}

// Drops all that's held for a transaction, even if the stream is in the middle of it.
pub fn Assembler.discard(edit self, xid: Xid) { _ = @end(xid) }

// Whether a transaction has sent anything under a savepoint's id.
fn Assembler.has_used(self, xid: Xid, savepoint: Xid) -> Bool {
  @pending.get(xid) is some(pending) and pending.savepoints.used.has(undo_log.rank(xid, savepoint))
}

// Takes note that the current transaction has used a savepoint, for a replay's row that isn't held.
pub fn Assembler.skip_row(edit self, owner: Xid?) {
  xid = @current() else fail Refusal.outside_transaction
  @pending.skip_row(xid, owner)
}

// The layout that a transaction's next row would be read under.
pub fn Assembler.layout_for(self, xid: Xid, table: Oid) -> Frozen<Layout>? {
  ((try @pending.get(xid)).own_latest(table) else try @committed_layouts.get(table)).layout
}

pub fn Assembler.has_own_layout(self, xid: Xid, table: Oid) -> Bool {
  @pending.get(xid) is some(pending) and pending.own_latest(table) is not none
}

pub fn Assembler.current(self) -> Xid? {
  match @place {
    :between => none
    :whole(xid, _) | :block(xid) => xid
  }
}

fn Assembler.check_is_between(self) {
  if @current() is some(xid) { fail Refusal.inside_transaction(xid) }
}

fn Assembler.start(edit self, xid: Xid) {
  if @pending.has(xid) { fail Refusal.already_started(xid) }
  @pending.insert(xid, Pending())
}

fn Assembler.commit(edit self, xid: Xid, commit: Commit, arrival: Int) -> Transaction {
  proved require (@current() else xid) == xid

  // A replayed transaction would be printed twice, and filled in from rows that came after it.
  if @last_commit is some(last) and commit.lsn <= last { fail Refusal.commit_out_of_order }
  pending = @end(xid) else fail Refusal.not_started(xid)
  @last_commit = commit.lsn
  pending.publish_layouts(edit @committed_layouts)
  Transaction { xid, commit, arrival, steps: pending.into_steps() }
}

fn Assembler.roll_back(edit self, xid: Xid, savepoint: Xid, names_cut_off: Bool) {
  proved require savepoint != xid

  // An unseen savepoint takes the later ones with it, so another's id would lose good changes.
  if not @has_used(xid, savepoint) and (names_cut_off or @pending.is_in_use(savepoint)) {
    fail Refusal.stray_rollback(savepoint)
  }

  @pending.roll_back(xid, savepoint)
}

fn Assembler.end(edit self, xid: Xid) -> Pending? {
  if @current() == xid { @place = :between }
  @pending.remove(xid)
}

fn Assembler.describe_for_all(edit self, take content: Content) -> Description {
  :layout(described) = take content else fail Refusal.outside_transaction
  description = Description { layout: checked_layout(described), standing: :change }
  @committed_layouts[description.layout.table] = description
  description
}
