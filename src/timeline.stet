// Keeps the memory in step with each table's committed layouts.
//
// A row can commit after others have changed its table. The memory is then taken back through those
// changes, and later forward again, so that the row shares values only with the columns that were
// there throughout. Two layouts alone don't show a column that was dropped and added between them.
// If columns were only added, the row is applied under the latest layout, and leaves those alone.
part timeline_saving

import ./columns { Direction }
import ./descriptions { Description }
import ./memory { KnownRow, Memory }
import ./protocol { Cell, Layout, Oid, OldRow, Row, RowChange }
import ./saved
import ./steps { RowStep }

// A layout, with the arrival of the message that committed it.
data Version { description: Description, since: Int }

// A table's versions are numbered from 1, in the order that they were committed. The number 0
// stands for a layout from before them all.
type VersionNumber = Size

type History {
  versions: List<Version> = [],
  memory_at: VersionNumber = 0,  // The one that the memory has been taken to.
  last_reshaped: VersionNumber = 0,  // The latest that did more than add columns, or 0 if none has.
  numbers_by_layout: Map<Frozen<Layout>, List<VersionNumber>> = Map(),  // Each list is in order.
  origin: Frozen<Layout>? = none,  // The last layout that a row brought from before them all.
}
  claim @memory_at <= @versions.size and @last_reshaped <= @versions.size

pub type Timeline { memory: Memory, histories: Map<Oid, History> = Map() }

pub fn Timeline.new() -> Timeline { Timeline { memory: Memory() } }

// Takes a layout from a commit that arrived at `now`, unless it's no news.
pub fn Timeline.describe(edit self, description: Description, now: Int) {
  edit history = @histories.get_or_insert(description.layout.table, History {})
  if description.replaces(history.versions.last()?.description) {
    history.add(description, now)
  } else {
    // A repeat that follows its transaction's first layout is a step away from that one. It isn't
    // published, so the committed layout comes back after it.
    if history.versions.last()?.since != now { return }
    committed = history.versions.last_where(version => version.since < now) else return
    history.add(description, now)
    history.add(committed.description, now)
  }

  history.move_to(history.latest(), edit @memory)
}

// Applies a row from a commit that arrived at `now`, and returns what was known of it before.
pub fn Timeline.apply(edit self, step: RowStep, now: Int) -> KnownRow {
  claim result.size == step.layout.columns.size

  // The memory is given the row as it was sent, or with columns added that it leaves unchanged.
  claim last Memory.apply(_, layout, change) returned given
    and (layout == step.layout or widens(step.layout.value, layout.value))
    and is_padded(step.change, change)
    and result.is_prefix_of(given)

  latest = @prepare_for(step, now) else return @memory.apply(step.layout, step.change)
  var before = @memory.apply(latest, padded(step.change, latest.columns.size))
  before.truncate(step.layout.columns.size)
  before
}

// Takes a row whose values aren't to be remembered. What's known of it would go out of date, and
// may have come under another of the table's names, or from an earlier run.
pub fn Timeline.pass_over(edit self, step: RowStep, now: Int) {
  claim Memory.apply never called
  claim if (old @memory).has_table(step.layout.table) {
    last Memory.pass_over(_, layout, change) returned _
      and (layout == step.layout or widens(step.layout.value, layout.value))
      and is_padded(step.change, change)
  }

  if not @memory.has_table(step.layout.table) { return }
  latest = @prepare_for(step, now) else return @memory.pass_over(step.layout, step.change)
  @memory.pass_over(latest, padded(step.change, latest.columns.size))
}

pub fn Timeline.truncate(edit self, tables: [Frozen<Layout>]) { @memory.truncate(tables) }

// Takes the memory to a row's layout. If columns have only been added since, takes it to the latest
// layout instead, and returns that.
fn Timeline.prepare_for(edit self, step: RowStep, now: Int) -> Frozen<Layout>? {
  claim if result is some(latest) { widens(step.layout.value, latest.value) }

  edit history = try @histories.get(step.layout.table)
  own = history.version_of(step, now)
  latest = history.extension_of(step.layout, own)
  if latest is not none {
    history.move_to(history.latest(), edit @memory)
  } else if own == 0 {
    history.move_before_first(step.layout, edit @memory)
  } else {
    history.move_to(own, edit @memory)
  }

  latest
}

fn History.latest(self) -> VersionNumber { @versions.size }

fn History.layout_at(self, number: VersionNumber) -> read Frozen<Layout>? {
  (try @versions.get(number - 1)).description.layout
}

fn History.add(edit self, description: Description, now: Int) {
  reshapes = @layout_at(@latest()) is some(previous)
    and not is_extension(previous.value, description.layout.value)
  @versions.push(Version { description, since: now })
  number = @latest()
  if reshapes { @last_reshaped = number }
  @numbers_by_layout.get_or_insert(description.layout, []).push(number)
}

// A row's version is the latest before it that has its layout. Its own transaction's layouts come
// before it, once they're taken.
fn History.version_of(self, step: RowStep, now: Int) -> VersionNumber {
  claim result <= @versions.size

  last_before = if @versions.last()?.since == now {
    @latest()
  } else {
    @versions.partition_point(version => version.since < step.arrival)
  }

  if @layout_at(last_before) == step.layout { return last_before }

  // A transaction can keep using a layout after others have changed it.
  numbers = @numbers_by_layout.get(step.layout) else return 0
  at = numbers.partition_point(number => number <= last_before)
  if at == 0 { 0 } else { numbers[at - 1] }
}

// Returns the latest layout, if columns have been added to a row's and nothing else has changed.
fn History.extension_of(self, layout: Frozen<Layout>, own: VersionNumber) -> Frozen<Layout>? {
  require own <= @versions.size

  latest = try @layout_at(@latest())
  start = max(own, 1)  // A row from before them all has to get through the first too.
  if latest.columns.size <= layout.columns.size or start < @last_reshaped { return none }
  for each in [(try @layout_at(start)).value, latest.value] {
    if not is_extension(layout.value, each) { return none }
  }

  latest
}

// Whether a layout has the same key and columns as another, and perhaps more columns after those.
fn is_extension(before: Layout, after: Layout) -> Bool {
  before.table == after.table
    and before.has_key()
    and after.has_key()
    and after.only_adds_columns_to(before)
    and not after.columns[before.columns.size..].any(column => column.is_key)
}

// Whether a layout has more columns than another, and identifies its rows in the same way.
spec fn widens(narrow: Layout, wide: Layout) -> Bool {
  narrow.table == wide.table
    and narrow.columns.is_prefix_of(wide.columns)
    and narrow.identity is not :full
    and wide.identity is not :full
    and (any column in narrow.columns { column.is_key })
    and every at in narrow.columns.size..wide.columns.size { not wide.columns[at].is_key }
}

spec fn is_padded(sent: RowChange, change: RowChange) -> Bool {
  match (sent, change) {
    (:insert(row), :insert(wide)) | (:update(none, row), :update(none, wide)) => pads(row, wide)
    (:update(some(earlier), row), :update(some(wide_earlier), wide)) =>
      pads_old(earlier, wide_earlier) and pads(row, wide)
    (:delete(earlier), :delete(wide_earlier)) => pads_old(earlier, wide_earlier)
    else => false
  }
}

spec fn pads_old(row: OldRow, wide: OldRow) -> Bool {
  row.is_whole == wide.is_whole and pads(row.cells, wide.cells)
}

spec fn pads(row: [Cell], wide: [Cell]) -> Bool {
  row.is_prefix_of(wide) and every at in row.size..wide.size { wide[at] is :unchanged }
}

fn padded(take change: RowChange, width: Size) -> RowChange {
  require width <= protocol.max_columns

  match take change {
    :insert(row) => :insert(padded_row(row, width))
    :update(none, row) => :update(none, padded_row(row, width))
    :update(some(earlier), row) => :update(padded_old_row(earlier, width), padded_row(row, width))
    :delete(earlier) => :delete(padded_old_row(earlier, width))
  }
}

fn padded_old_row(take row: OldRow, width: Size) -> OldRow {
  require width <= protocol.max_columns

  OldRow { is_whole: row.is_whole, cells: padded_row(take row.cells, width) }
}

fn padded_row(take row: List<Cell>, width: Size) -> Row {
  require row.size <= protocol.max_columns, width <= protocol.max_columns

  row.grow_to(width, :unchanged)
  row
}

fn History.move_to(edit self, target: VersionNumber, edit memory: Memory) {
  require target <= @versions.size

  direction: Direction = if @memory_at < target { :forward } else { :back }
  while @memory_at != target {
    @memory_at = if @memory_at < target { @memory_at + 1 } else { @memory_at - 1 }
    if @layout_at(@memory_at) is some(layout) { memory.describe(layout, direction) }
  }
}

// Goes back to a layout from before the first version. Two of those may be in either order, so the
// way from one to another is through that version.
fn History.move_before_first(edit self, layout: Frozen<Layout>, edit memory: Memory) {
  @move_to(0, edit memory)
  if @origin != layout and @versions.first() is some(first) {
    memory.describe(first.description.layout, :forward)
  }

  memory.describe(layout, :back)
  @origin = layout
}
