// Alters a table several times between two descriptions, as a server may. Each column holds a value
// of its own, so this knows what's right without the program's rule for matching columns.
import ./memory { Memory }
import ./protocol { Cell, Column, ColumnType, Layout, Value }

type Letter = u8 where it < 6
type Kind = u32 where it < 3

type Alteration = drop(Letter) | add(Letter, Kind) | rename(Letter, Letter)

// A column as the server has it. Its number never changes, and a new one goes at the end.
data Stored { number: Int, name: Letter, kind: Kind }

fn Stored.looks_like(self, other: Stored) -> Bool { @name == other.name and @kind == other.kind }

fn Stored.value(self) -> Value { :text("{@number}".bytes) }

fn altered(before: [Stored], alterations: [Alteration]) -> List<Stored> {
  var columns = copy before
  for at, alteration in alterations {
    match alteration {
      :drop(name) => columns.retain(column => column.name != name)
      :add(name, _) | :rename(_, name) if columns.any(column => column.name == name) => {}
      :add(name, kind) => columns.push(Stored { number: before.size + at, name, kind })
      :rename(from, to) => for edit column in columns {
        if column.name == from { column.name = to }
      }
    }
  }

  columns
}

// Puts a key in front of the columns.
fn layout_of(stored: [Stored]) -> Frozen<Layout> {
  var columns: List<Column> = [Column { name: [], type: ColumnType { oid: 20 }, is_key: true }]
  for column in stored {
    columns.push(Column { name: ['a' + column.name], type: ColumnType { oid: column.kind } })
  }

  Frozen.of(Layout { table: 1, schema: [], name: [], identity: :default, columns })
}

// Returns what's filled in for each column after the alterations.
fn filled_in(before: [Stored], after: [Stored]) -> List<Value?> {
  var memory = Memory()
  key: List<Cell> = [:sent(:null)]
  _ = memory.apply(
    layout_of(before),
    :insert(key + before.map(column => Cell.sent(column.value()))),
  )
  update = key + List.filled(after.size, Cell.unchanged)
  copy memory.apply(layout_of(after), :update(none, update))[1..]
}

// Whether the stream shows no more than that columns of this kind were added after the others.
fn looks_added_to(before: [Stored], after: [Stored], kind: Kind) -> Bool {
  earlier = before.filter(column => column.kind == kind)
  later = after.filter(column => column.kind == kind)
  for at, column in earlier {
    if later.get(at)?.name != column.name { return false }
  }

  true
}

fn check(before: [Stored], after: [Stored]) {
  stayed = after.filter(column => before.has(column))
  is_name_reused =
    after.any(column => before.any(earlier => earlier.looks_like(column) and earlier != column))

  for at, value in filled_in(before, after) {
    column = after[at]
    namesake = before.first_where(earlier => earlier.looks_like(column)) else {
      expect value is none
      continue
    }

    is_added_to = looks_added_to(before, after, column.kind)
    if is_added_to and not is_name_reused { expect value == column.value() }

    // A wrong value is excused only if the stream hides the replacement, and the column is where
    // its namesake was, among those that stayed.
    has_moved =
      stayed.any(other => (other.number < column.number) != (other.number < namesake.number))
    if has_moved or not is_added_to { expect value is none }
  }
}

test "a column never gets another's value if the stream shows a difference" (
  kinds: [Kind; 5],
  alterations: List<Alteration>,
) {
  before = List.filled_by(5, at => Stored { number: at, name: u8(at), kind: kinds[at] })
  for count in 0..=alterations.size { check(before, altered(before, alterations[..count])) }
}
