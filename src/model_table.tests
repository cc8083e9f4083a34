// The model's tables, written from NOTES.md. A table is a plain list of rows, each of which has its
// known values by column name. Types and values are spelled as in a script.

pub data Column { name: Text, type: Text, is_key: Bool = false }

pub type Identity = default | nothing | full

pub data Shape { columns: List<Column>, identity: Identity = :default }

// The columns that a change names, in order, each with its value.
pub type Fields = List<(Text, Text)>

pub data OldFields { is_whole: Bool, fields: Fields }

pub type Change = insert(Fields) | update(OldFields?, Fields) | delete(OldFields)

pub type Row = Map<Text, Text>

pub data Table {
  shape: Shape,
  rows: List<Row> = [],
  versions: List<Shape>,  // Each shape that's been committed.
  version: Int = 0,       // The one that the rows were last brought to.
}

pub fn Table.new(shape: Shape) -> Table { Table { shape, versions: [shape] } }

pub fn Table.latest(self) -> Int { @versions.size - 1 }

pub fn Table.alter(edit self, shape: Shape) {
  @versions.push(shape)
  @go_to(@latest())
}

fn Table.go_to(edit self, version: Int) {
  while @version != version {
    is_older = version < @version
    @version += if is_older { -1 } else { 1 }
    @reshape(@versions[@version], is_older)
  }
}

pub fn Shape.is_keyed(self) -> Bool { @columns.any(column => column.is_key) }

// Without a key, it takes all of a row's values to identify it.
fn Shape.key_of(self, row: Row) -> List<Text>? {
  var key = List<Text>()
  for column in @columns {
    if column.is_key or not @is_keyed() { key.push(try row.get(column.name)) }
  }

  key
}

fn Shape.place_of(self, column: Column) -> Int? {
  @columns.find_where(each => each.name == column.name and each.type == column.type)
}

// Lists the columns that keep their values when this shape changes to the other.
fn Shape.kept_in(self, other: Shape) -> List<Text> {
  var kept = other.columns.filter(column => @place_of(column) is not none)
  gone = @columns.filter(column => other.place_of(column) is none)
  for at, first in other.columns {
    for second in other.columns[at + 1..] {
      if (@place_of(first) else continue) < (@place_of(second) else continue) { continue }
      kept.retain(column => column != second)
      if gone.any(column => column.type == first.type) { kept.retain(column => column != first) }
      if first.type == second.type { kept.retain(column => column.type != first.type) }
    }
  }

  kept.map(column => column.name)
}

fn Shape.names_of(self, type: Str) -> List<Text> {
  @columns.filter(column => column.type == type).map(column => column.name)
}

// Lists the columns that may have been replaced when this shape changed to a newer one.
fn Shape.doubted_in(self, newer: Shape) -> List<Text> {
  newer.columns.filter_map(column => {
    names = @names_of(column.type)
    if names == newer.names_of(column.type).first_items(names.size) { return none }
    if column.is_key and @columns.has(column) { none } else { copy column.name }
  })
}

fn Table.reshape(edit self, shape: Shape, is_older: Bool) {
  kept = @shape.kept_in(shape)
  doubted = if is_older { shape.doubted_in(@shape) } else { @shape.doubted_in(shape) }
  for edit row in @rows {
    row.retain((name, _) => kept.has(name) and not doubted.has(name))
  }

  keys = @rows.filter_map(row => shape.key_of(row))
  @rows.retain(row => shape.key_of(row) is some(key) and keys.count(each => each == key) == 1)
  @shape = shape
}

// Whether each shape has the key and the columns of the one before it.
fn only_gain_columns(shapes: [Shape]) -> Bool {
  for at in 1..shapes.size {
    (before, after) = (shapes[at - 1], shapes[at])
    if not before.is_keyed()
        or before.columns != after.columns.first_items(before.columns.size)
        or before.columns.count(each => each.is_key) != after.columns.count(each => each.is_key) {
      return false
    }
  }

  true
}

fn sent(fields: Fields) -> Row {
  Map.of_pairs(fields.filter(((_, value)) => value != "unchanged"))
}

// Removes the row that a change is about, and returns what's known of it.
fn Table.take_row(edit self, old_row: OldFields?, fields: Fields) -> Row {
  told = sent(old_row?.fields else [])
  key = if old_row is not none {
    @shape.key_of(told)
  } else if @shape.is_keyed() {
    @shape.key_of(sent(fields))
  } else {
    none
  }

  if key is none { @rows.clear() }
  var row = if @rows.find_where(each => @shape.key_of(each) == key) is some(at) {
    @rows.remove(at)
  } else {
    Row()
  }

  for name, value in told { row[name] = value }
  row
}

// Returns the fields as they should be shown, after the table's name.
pub fn Table.apply(edit self, shape: Shape, sent_at: Int, change: Change) -> Text {
  version = @versions[..sent_at + 1].find_last_where(each => each == shape)
    else panic("the table has had this shape")

  // Columns that were added since are kept, and the change doesn't mention them.
  @go_to(if only_gain_columns(@versions[version..]) { @latest() } else { version })

  match change {
    :insert(fields) => @write_row(fields, Row())
    :update(old_row, fields) => {
      before = @take_row(old_row, fields)
      @write_row(fields, before) + (old_row.map(row => shown_old(row, before)) else "")
    }
    :delete(old_row) => shown_old(old_row, @take_row(old_row, []))
  }
}

fn Table.write_row(edit self, fields: Fields, before: Row) -> Text {
  var row = copy before
  for name, value in sent(fields) { row[name] = value }
  if @shape.key_of(row) is some(key) {
    @rows.retain(each => @shape.key_of(each) != key)
    @rows.push(row)
  }

  shown(fields, before)
}

fn shown_old(old_row: OldFields, before: Row) -> Text {
  " OLD {if old_row.is_whole { "ROW" } else { "KEY" }}{shown(old_row.fields, before)}"
}

fn shown(fields: Fields, before: Row) -> Text {
  var text = ""
  for (name, value) in fields {
    text.add(" {name}={value}")
    if value != "unchanged" { continue }
    known = before.get(name) else "unknown"
    text.add("({if known == "null" { "unknown" } else { known }})")
  }

  text
}
