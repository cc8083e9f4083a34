// Keeps the memory in step with each table's committed layouts.
//
// A row can commit after others have changed its table. The memory is then taken back through those
// changes, and later forward again, so that the row shares values only with the columns that were
// there throughout. Two layouts alone don't show a column that was dropped and added between them.
import ./descriptions { Description }
import ./memory { KnownRow, Memory }
import ./protocol { Layout, Oid }
import ./transactions { RowStep }

// A layout, with the arrival of the message that committed it.
data Version { description: Description, since: Int }

type History {
  versions: List<Version> = [],
  reached: Size = 0,  // How many of them the memory has been through.
}
  claim @reached <= @versions.size

pub type Timeline { rows: Memory, histories: Map<Oid, History> = Map() }

pub fn Timeline.new() -> Timeline { Timeline { rows: Memory() } }

// Takes a layout from a commit that arrived at `now`, unless it's no news.
pub fn Timeline.describe(edit self, description: Description, now: Int) {
  edit history = @histories.get_or_insert(description.layout.table, History {})
  if not description.replaces(history.versions.last()?.description) { return }
  history.versions.push(Version { description, since: now })
  history.move_to(history.versions.size, edit @rows)
}

// Applies a row from a commit that arrived at `now`, and returns what was known of it before.
pub fn Timeline.apply(edit self, step: RowStep, now: Int) -> KnownRow {
  claim result.size == step.layout.columns.size
  claim last Memory.apply(_, layout, change) returned given
    and layout == step.layout
    and change == step.change
    and given == result

  if edit @histories.get(step.layout.table) is some(history) {
    history.move_to(history.seen_by(step, now), edit @rows)
  }

  @rows.apply(step.layout, step.change)
}

pub fn Timeline.truncate(edit self, tables: [Frozen<Layout>]) { @rows.truncate(tables) }

// Counts the versions that came before a row. Its own transaction's layouts do, once they're taken.
fn History.seen_by(self, step: RowStep, now: Int) -> Size {
  claim result <= @versions.size

  if @versions.last()?.since == now { return @versions.size }
  @versions.partition_point(version => version.since < step.arrival)
}

// It starts by repeating the version that it's at, since a row may have brought an older layout.
fn History.move_to(edit self, target: Size, edit rows: Memory) {
  require target <= @versions.size

  if target == @reached { return }
  loop {
    if @reached > 0 { rows.describe(@versions[@reached - 1].description.layout) }
    if @reached == target { return }
    @reached = if @reached < target { @reached + 1 } else { @reached - 1 }
  }
}
