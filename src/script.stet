// Parses a script, which has one statement on each line. README.md gives the grammar.
import scan { Scanner }
import ./literals { word_bytes }
import ./protocol { Cell, Column, ColumnType, Columns, Identity, Lsn, Name, Oid, OldRow, Row }
import ./protocol { RowChange, TruncateOptions, Xid }
import ./tokens { eat_keyword, read_name, read_u32, read_word }

pub data TableName { schema: Name, name: Name }
pub data Definition { name: TableName, columns: Columns, oid: Oid?, identity: Identity }
pub data CommitOptions { lsn: Lsn?, time: Int? }

pub type Statement =
  | define(Definition)
  | row(TableName, RowChange)
  | truncate(List<TableName>, TruncateOptions)
  | begin(Xid, CommitOptions)
  | commit
  | stream(Xid)
  | stop
  | savepoint(Xid)
  | release(Xid)
  | abort(xid: Xid, savepoint: Xid?)
  | stream_commit(Xid, CommitOptions)
  | reconnect

// The built-in types that a script can name. It gives any other by its id.
table TypeName | oid: Oid {
  bool         | 16
  bytea        | 17
  int8         | 20
  int2         | 21
  int4         | 23
  text         | 25
  json         | 114
  float4       | 700
  float8       | 701
  varchar      | 1043
  date         | 1082
  timestamp    | 1114
  timestamptz  | 1184
  numeric      | 1700
  uuid         | 2950
  jsonb        | 3802
}

// Returns none for a line that's blank, or only a comment.
pub fn parse_line(text: Str) -> Statement? {
  var line = scan.new(text, scan.Comments { line: "#" })
  _ = try line.skip_to_token()
  statement = read_statement(edit line)
  if line.skip_to_token() is not none { fail line.error("expected the end of the line") }
  statement
}

// Reads a table's name by itself. A # isn't a comment here, or a#b would quietly mean a.
pub fn parse_table_name(text: Str) -> TableName {
  var line = scan.new(text)
  name = read_table_name(edit line)
  if line.skip_to_token() is not none { fail line.error("expected the end of the name") }
  name
}

fn read_statement(edit line: Scanner) -> Statement {
  start = line.offset()
  match line.eat_word(word_bytes) {
    "table" => :define(read_definition(edit line))
    "insert" => :row(read_table_name(edit line), :insert(read_row(edit line)))
    "update" => {
      table = read_table_name(edit line)
      row = read_row(edit line)
      :row(table, :update(read_old_row(edit line), row))
    }
    "delete" => {
      table = read_table_name(edit line)
      :row(
        table,
        :delete(read_old_row(edit line) else fail line.error("expected old key or old row")),
      )
    }
    "truncate" => read_truncate(edit line)
    "begin" => :begin(read_u32(edit line), read_commit_options(edit line))
    "commit" if line.skip_to_token() is none => :commit
    "commit" => :stream_commit(read_u32(edit line), read_commit_options(edit line))
    "stream" => :stream(read_u32(edit line))
    "stop" => :stop
    "savepoint" => :savepoint(read_u32(edit line))
    "release" => :release(read_u32(edit line))
    "abort" => :abort(read_u32(edit line), read_option(edit line, "savepoint", read_u32))
    "reconnect" => :reconnect
    else => fail line.error_at(start, "unknown statement")
  }
}

fn read_definition(edit line: Scanner) -> Definition {
  name = read_table_name(edit line)
  var columns = read_list(edit line, read_column)
  oid = read_option(edit line, "oid", read_u32)
  identity = read_option(edit line, "identity", read_identity) else :default
  if identity == :full {
    for edit column in columns { column.is_key = true }
  }

  Definition { name, columns, oid, identity }
}

fn read_identity(edit line: Scanner) -> Identity {
  read_word(edit line, word_bytes, "default, nothing, full or index", Identity.from_name)
}

fn read_column(edit line: Scanner) -> Column {
  name = read_name(edit line)
  oid = read_word(edit line, word_bytes, "a type such as int4 or text, or a type's id", word => {
    TypeName.from_name(word)?.oid else u32.of(try word.to_u64())
  })

  modifier = read_option(edit line, "modifier", tokens.read_i32) else -1
  Column { name, type: ColumnType { oid, modifier }, is_key: eat_keyword(edit line, "key") }
}

fn read_table_name(edit line: Scanner) -> TableName {
  first = read_name(edit line)
  if not line.eat_token(".") { return TableName { schema: "public".bytes, name: first } }
  TableName { schema: first, name: read_name(edit line) }
}

fn read_row(edit line: Scanner) -> Row { read_list(edit line, tokens.read_cell) }

fn read_old_row(edit line: Scanner) -> OldRow? {
  if not eat_keyword(edit line, "old") { return none }
  is_whole = eat_keyword(edit line, "row")
  if not is_whole and not eat_keyword(edit line, "key") { fail line.error("expected key or row") }
  OldRow { is_whole, cells: read_row(edit line) }
}

fn read_truncate(edit line: Scanner) -> Statement {
  var tables: List<TableName> = [read_table_name(edit line)]
  while line.eat_token(",") { tables.push(read_table_name(edit line)) }
  restart_identity = eat_keyword(edit line, "restart")
  if restart_identity { tokens.expect_keyword(edit line, "identity") }
  :truncate(tables, TruncateOptions {
    restart_identity,
    cascade: eat_keyword(edit line, "cascade"),
  })
}

fn read_commit_options(edit line: Scanner) -> CommitOptions {
  lsn = read_option(edit line, "lsn", tokens.read_lsn)
  CommitOptions { lsn, time: read_option(edit line, "time", tokens.read_time) }
}

fn read_option<T: Owned>(
  edit line: Scanner,
  keyword: Str,
  read: fn(edit Scanner) -> T fails scan.ParseError,
) -> T? {
  if eat_keyword(edit line, keyword) { read(edit line) } else { none }
}

// Reads one item for each column, as in (a, b).
fn read_list<T: Owned>(
  edit line: Scanner,
  read: fn(edit Scanner) -> T fails scan.ParseError,
) -> List<T> {
  claim if succeeds { result.size <= protocol.max_columns }

  var items = List<T>()
  line.expect_token("(")
  if line.eat_token(")") { return items }
  loop {
    if items.size >= protocol.max_columns {
      fail line.error("a table can't have more than {protocol.max_columns} columns")
    }

    items.push(read(edit line))
    if line.eat_token(")") { return items }
    if not line.eat_token(",") { fail line.error("expected a comma or a closing parenthesis") }
  }
}
