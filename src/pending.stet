// Holds one transaction's changes and layouts until it ends, and rolls back its savepoints.
part pending_saving

import ./descriptions { Description }
import ./protocol { Content, Layout, Oid, RowChange, Xid }
import ./refusals { Refusal }
import ./saved
import ./savepoints { Savepoints }
import ./steps { RowStep, Step }
import ./undo_log { Entry, Rank, UndoLog }

// A transaction that hasn't ended.
pub type Pending {
  pub readonly steps: UndoLog<Step>,
  // The layouts that were sent in this transaction, which no other can see.
  pub readonly layouts: Map<Oid, UndoLog<Description>>,
  // The table of each of those, so that a rollback needn't visit every table.
  described: UndoLog<Oid>,
  pub readonly savepoints: Savepoints,
}
  claim every entry in @steps.entries { entry.rank <= @savepoints.highest }
  claim every table, layouts in @layouts {
    every entry in layouts.entries {
      entry.item.layout.table == table
        and @described.entries.has(Entry { rank: entry.rank, item: table })
    }
  }

pub fn Pending.new(take savepoints: Savepoints = Savepoints()) -> Pending {
  Pending { steps: UndoLog(), layouts: Map(), described: UndoLog(), savepoints }
}

pub fn Pending.into_steps(take self) -> List<Step> { (take @steps).into_items() }

pub fn Pending.publish_layouts(self, edit committed: Map<Oid, Description>) {
  claim every table: Oid {
    if @own_latest(table) is some(own) and own.replaces((old committed).get(table)) {
      committed.get(table) == own
    } else {
      committed.get(table) == (old committed).get(table)
    }
  }

  for table, own in @layouts {
    invariant every done: Oid {
      if not _rest.has(done)
          and @own_latest(done) is some(sent)
          and sent.replaces((old committed).get(done)) {
        committed.get(done) == sent
      } else {
        committed.get(done) == (old committed).get(done)
      }
    }

    latest = own.entries.last() else continue
    if latest.item.replaces(committed.get(table)) { committed[table] = latest.item }
  }
}

pub fn Pending.roll_back(edit self, savepoint: Rank) {
  proved require not @savepoints.is_gone(savepoint)

  @savepoints.roll_back(savepoint)
  @steps.roll_back(savepoint)
  roll_back_layouts(edit @layouts, @described, savepoint)
  @described.roll_back(savepoint)
}

fn roll_back_layouts(
  edit layouts: Map<Oid, UndoLog<Description>>,
  described: UndoLog<Oid>,
  savepoint: Rank,
) {
  proved require every table, own in layouts {
    every entry in own.entries {
      described.entries.has(Entry { rank: entry.rank, item: table })
    }
  }

  claim every table: Oid {
    layouts.get(table)?.entries
      == (old layouts).get(table)?.entries.filter(entry => entry.rank < savepoint)
  }

  start = described.start_of(savepoint)
  for at in start..described.entries.size {
    invariant every table: Oid {
      if any done in start..at { described.entries[done].item == table } {
        layouts.get(table)?.entries
          == (old layouts).get(table)?.entries.filter(entry => entry.rank < savepoint)
      } else {
        identical(layouts.get(table), (old layouts).get(table))
      }
    }

    edit own = layouts.get(described.entries[at].item) else panic("a described table has layouts")
    own.roll_back(savepoint)
  }
}

pub fn Pending.rank_of(self, xid: Xid, owner: Xid?) -> Rank {
  savepoint = owner else xid
  rank = undo_log.rank(xid, savepoint)
  if @savepoints.is_rolled_back(rank) { fail Refusal.already_rolled_back(savepoint) }
  rank
}

pub fn Pending.add(
  edit self,
  rank: Rank,
  take content: Content,
  arrival: Int,
  committed: Map<Oid, Description>,
) {
  claim if succeeds { @savepoints.highest == max((old @savepoints).highest, rank) }

  step: Step = match take content {
    :layout(described) => {
      layout = checked_layout(described)
      own = @own_latest(layout.table)
      current = committed.get(layout.table)
      standing = descriptions.standing_of(layout, arrival, own, current)
      is_repeat = if own is some(latest) { latest.layout == layout } else { standing is :repeat }
      description = Description { layout, standing }
      @describe(rank, description)
      if is_repeat { return }
      :layout(description)
    }
    :row(table, change) => {
      layout = @layout_of(table, committed)
      check_widths(layout, change)
      :row(RowStep { layout, change, arrival })
    }
    :truncate(tables, options) =>
      :truncate(tables.map(table => @layout_of(table, committed)), options)
  }

  @hold(rank, step)
}

// Takes note that a savepoint was used, for a row that isn't held.
pub fn Pending.skip_row(edit self, rank: Rank) { @savepoints.use(rank) }

fn Pending.describe(edit self, rank: Rank, description: Description) {
  table = description.layout.table
  @savepoints.use(rank)
  @described.push(Entry { rank, item: table })
  @layouts.get_or_insert(table, UndoLog()).push(Entry { rank, item: description })
}

fn Pending.hold(edit self, rank: Rank, take step: Step) {
  @savepoints.use(rank)
  @steps.push(Entry { rank, item: step })
}

pub fn Pending.own_latest(self, table: Oid) -> read Description? {
  (try (try @layouts.get(table)).entries.last()).item
}

// A transaction's own latest layout applies to it, or else the latest that's committed.
fn Pending.layout_of(self, table: Oid, committed: Map<Oid, Description>) -> Frozen<Layout> {
  (@own_latest(table) else committed.get(table) else fail Refusal.no_layout(table)).layout
}

pub fn checked_layout(take layout: Layout) -> Frozen<Layout> {
  claim succeeds == protocol.have_distinct_names((old layout).columns)
  claim if succeeds { result.value == old layout }

  names = Set.of(layout.columns.map(column => column.name))
  if names.size < layout.columns.size { fail Refusal.repeated_column(layout.table) }
  Frozen.of(layout)
}

fn check_widths(layout: Layout, change: RowChange) {
  if change.old_row() is some(row) { check_width(layout, row.cells.size) }
  if change.new_row() is some(row) { check_width(layout, row.size) }
}

fn check_width(layout: Layout, values: Int) {
  if values != layout.columns.size {
    fail Refusal.wrong_width(layout.table, layout.columns.size, values)
  }
}
