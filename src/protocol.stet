// The messages of PostgreSQL's logical replication protocol (pgoutput), versions 1 and 2.
//
// A small transaction is sent whole, between `begin` and `commit`. A large one is sent while it's
// still running, in blocks between `stream_start` and `stream_stop`, and ends with a
// `stream_commit` or a `stream_abort`. The limits here are the sizes of the protocol's fields.

pub const max_columns = 0xffff
pub const max_value_bytes = 0x7fff_ffff
pub const max_truncated_tables = 0xffff_ffff

// The id of a transaction or a savepoint.
pub type Xid = u32

// The id of a table or a type.
pub type Oid = u32

// A position in the server's log.
pub type Lsn = u64

// Names are in the server's encoding, which needn't be UTF-8.
pub type Name = List<u8> where not it.has(0)

pub type Payload = List<u8> where it.size <= max_value_bytes

pub type Value = null | text(Payload) | binary(Payload)

// The server leaves out a large value that an update didn't change.
pub type Cell = sent(Value) | unchanged

pub type Row = List<Cell> where it.size <= max_columns

// Which of a table's columns identify a row: its primary key, none, all, or those of an index.
pub table Identity | code: u8 {
  default          | 'd'
  nothing          | 'n'
  full             | 'f'
  index            | 'i'
}

// The modifier is the part of a type that's in parentheses, as in varchar(80), or -1 for none.
pub data ColumnType { oid: Oid, modifier: i32 = -1 }

pub data Column { name: Name, type: ColumnType, is_key: Bool = false }

pub type Columns = List<Column> where it.size <= max_columns

pub spec fn have_distinct_names(columns: [Column]) -> Bool {
  every at, column in columns {
    every earlier in 0..at { columns[earlier].name != column.name }
  }
}

pub data Layout { table: Oid, schema: Name, name: Name, identity: Identity, columns: Columns }

// The protocol leaves out the name of the system's own schema.
pub fn Layout.schema_name(self) -> [u8] {
  if @schema.is_empty() { "pg_catalog".bytes } else { @schema }
}

pub fn Layout.has_key(self) -> Bool { @identity != :full and @columns.any(column => column.is_key) }

// Whether a layout starts with all of another's columns, just as they are.
pub fn Layout.only_adds_columns_to(self, before: Layout) -> Bool {
  before.columns == @columns.first_items(before.columns.size)
}

// The row before a change. If it isn't whole, the columns that it lacks are sent as null. Those are
// the ones outside the key, unless the row is from a partition with an identity of its own.
pub data OldRow { is_whole: Bool, cells: Row }

pub fn OldRow.covers(self, at: Int, column: Column) -> Bool {
  @is_whole or column.is_key or @cells.get(at) is some(:sent(:text(_) | :binary(_)))
}

// An update can leave out the old row if its key didn't change.
pub type RowChange = insert(Row) | update(OldRow?, Row) | delete(OldRow)

pub fn RowChange.old_row(self) -> read OldRow? {
  match self {
    :insert(_) | :update(none, _) => none
    :update(some(row), _) | :delete(row) => row
  }
}

pub fn RowChange.new_row(self) -> [Cell]? {
  match self {
    :insert(row) | :update(_, row) => row
    :delete(_) => none
  }
}

// Whether each of the change's rows has a value for each column.
pub fn RowChange.fits(self, layout: Layout) -> Bool {
  width = layout.columns.size
  match self {
    :insert(row) | :update(none, row) => row.size == width
    :update(some(before), row) => before.cells.size == width and row.size == width
    :delete(before) => before.cells.size == width
  }
}

// How many values each of the change's rows has, unless they differ.
pub fn RowChange.width(self) -> Int? {
  match self {
    :insert(row) | :update(none, row) => row.size
    :update(some(before), row) => if before.cells.size == row.size { row.size } else { none }
    :delete(before) => before.cells.size
  }
}

pub data TruncateOptions { cascade: Bool = false, restart_identity: Bool = false }

pub type Tables = List<Oid> where it.size <= max_truncated_tables

// What a transaction is made of.
pub type Content = layout(Layout) | row(Oid, RowChange) | truncate(Tables, TruncateOptions)

// Where and when a transaction committed. The time is in microseconds since the start of 2000, UTC.
pub data Commit { lsn: Lsn, time: Int }

pub type Message =
  | begin(Xid, Commit)
  | commit(Commit)
  | stream_start(xid: Xid, is_first: Bool)
  | stream_stop
  | stream_commit(Xid, Commit)
  | stream_abort(xid: Xid, savepoint: Xid)  // The whole transaction aborts if the two are equal.
  // In a block, the owner is the transaction or one of its savepoints.
  | content(owner: Xid?, Content)
