// Remembers the latest values of each row, to fill in those that an update leaves out.
//
// It's given only committed changes, in commit order, so it holds what a replica would. Where it
// can't be sure which row a value belongs to, it forgets the value.
import ./protocol { Cell, Layout, Oid, RowChange, Value }

// A row's value in each column, or none where that isn't known.
pub type KnownRow = List<Value?>

type Key = List<Value>

type Table { layout: Frozen<Layout>, key_columns: List<Size>, rows: Map<Key, KnownRow> }

pub type Memory { tables: Map<Oid, Table> = Map() }

pub fn Memory.new() -> Memory { Memory {} }

// Applies a change, and returns what was known of the row before it.
pub fn Memory.apply(edit self, layout: Frozen<Layout>, change: RowChange) -> KnownRow {
  edit table = @tables.get_or_insert_by(layout.table, () => Table(layout))
  if table.layout != layout { table = Table(layout) }
  table.apply(change)
}

pub fn Memory.truncate(edit self, table: Oid) { @tables.swap_remove(table) }

// A table with no key is remembered by whole rows, since it may be given a key later.
fn Table.new(layout: Frozen<Layout>) -> Table {
  is_keyed = has_key(layout.value)
  var key_columns = List<Size>()
  for at, column in layout.columns {
    if column.is_key or not is_keyed { key_columns.push(at) }
  }

  Table { layout, key_columns, rows: Map() }
}

fn has_key(layout: Layout) -> Bool {
  layout.identity != :full and layout.columns.any(column => column.is_key)
}

fn Table.apply(edit self, change: RowChange) -> KnownRow {
  var before = if change is :insert(_) { @unknown_row() } else { @remove(@old_key(change)) }
  if change.old_row() is some(row) {
    for at, column in @layout.columns {
      if row.covers(column) and row.cells[at] is :sent(value) { before[at] = value }
    }
  }

  if change.new_row() is some(cells) {
    after = filled(cells, before)
    if @key_of(after) is some(key) { @rows[key] = after }
  }

  before
}

// Returns the key of the row that an update or a delete is about, if the change tells it.
fn Table.old_key(self, change: RowChange) -> Key? {
  cells = match change.old_row() {
    some(row) if @key_columns.all(at => row.covers(@layout.columns[at])) => row.cells[..]
    none if has_key(@layout.value) => try change.new_row()
    else => return none
  }

  var key = Key()
  for at in @key_columns {
    :sent(value) = cells[at] else return none
    key.push(value)
  }

  key
}

fn Table.key_of(self, row: KnownRow) -> Key? {
  var key = Key()
  for at in @key_columns { key.push(try row[at]) }
  key
}

fn Table.remove(edit self, key: Key?) -> KnownRow {
  if key is some(known) { return @rows.swap_remove(known) else @unknown_row() }
  @rows = Map()  // Some row has changed, and it could be any of them.
  @unknown_row()
}

fn Table.unknown_row(self) -> KnownRow { List.filled(@layout.columns.size, none) }

fn filled(cells: [Cell], before: [Value?]) -> KnownRow {
  require cells.size == before.size

  var after = KnownRow()
  for at, cell in cells {
    after.push(match cell {
      :sent(value) => value
      :unchanged => before[at]
    })
  }

  after
}
