// Finds where each column was before a layout change.
//
// The stream has no column ids, so a column is known by its name and type. But the server never
// reorders columns, so when two seem to have changed places, a name has passed to another column.
// And a column that's dropped or renamed may have left its name to any other of its type.
import ./protocol { Column, ColumnType, Layout, Name, have_distinct_names }

// A row that commits late is met by going back through a layout change. Adding a column then looks
// like dropping it, so the two layouts alone don't say what happened.
pub type Direction = forward | back

pub spec fn is_same_column(one: Column, other: Column) -> Bool {
  one.name == other.name and one.type == other.type
}

spec fn position_of(column: Column, columns: [Column]) -> Int? {
  columns.find_where(each => is_same_column(each, column))
}

// Whether two columns used to be the other way round.
spec fn is_swap(positions: [Int?], first: Int, second: Int) -> Bool {
  first < second
    and positions.get(first) is some(some(one))
    and positions.get(second) is some(some(other))
    and one > other
}

// Whether a column's name may have passed to it from another.
spec fn is_suspect(before: [Column], after: [Column], positions: [Int?], at: Int) -> Bool {
  type = after.get(at)?.type else return false
  has_moved_back(positions, at)
    or (has_moved_ahead(positions, at) and has_lost_one(before, positions, type))
    or have_changed_places(after, positions, type)
}

// A column that's added goes at the end.
spec fn has_moved_back(positions: [Int?], at: Int) -> Bool {
  any first in 0..at { is_swap(positions, first, at) }
}

// That takes the renaming of an earlier column, whose own name is then gone or out of place.
spec fn has_moved_ahead(positions: [Int?], at: Int) -> Bool {
  any second in at..positions.size { is_swap(positions, at, second) }
}

spec fn has_lost_one(before: [Column], positions: [Int?], type: ColumnType) -> Bool {
  any from, column in before { column.type == type and not positions.has(from) }
}

spec fn have_changed_places(after: [Column], positions: [Int?], type: ColumnType) -> Bool {
  any second in 0..after.size {
    any first in 0..second {
      after[first].type == type and after[second].type == type and is_swap(positions, first, second)
    }
  }
}

spec fn names_of(type: ColumnType, columns: [Column]) -> [Name] {
  columns.filter(column => column.type == type).map(column => column.name)
}

// Whether a layout change did more to a type's names than add some at their end.
spec fn is_disturbed(type: ColumnType, older: [Column], newer: [Column]) -> Bool {
  not names_of(type, older).is_prefix_of(names_of(type, newer))
}

proof fn lost_name_disturbs(gone: Column, older: [Column], newer: [Column]) {
  claim if older.has(gone) and position_of(gone, newer) is none {
    is_disturbed(gone.type, older, newer)
  }

  prove if older.has(gone) { names_of(gone.type, older).has(gone.name) }
}

spec fn is_in_key(layout: Layout, at: Int) -> Bool {
  layout.identity is not :full and layout.columns.get(at)?.is_key == true
}

// Where a column's values are in the layout that's being left, if it keeps them.
pub spec fn source_of(at: Int, before: Layout, after: Layout, direction: Direction) -> Int? {
  opaque

  positions = after.columns.map(column => position_of(column, before.columns))
  from = try try positions.get(at)
  type = (try after.columns.get(at)).type
  may_be_replaced = match direction {
    :forward => is_disturbed(type, before.columns, after.columns)
    :back => is_disturbed(type, after.columns, before.columns)
  }

  if may_be_replaced and not (is_in_key(before, from) and is_in_key(after, at)) { return none }
  if is_suspect(before.columns, after.columns, positions, at) { none } else { from }
}

pub proof fn added_columns_move_none(before: Layout, after: Layout, direction: Direction) {
  require have_distinct_names(after.columns), before.columns.is_prefix_of(after.columns)
  require direction is :forward or before.columns.size == after.columns.size
  claim every at in 0..after.columns.size {
    source_of(at, before, after, direction)
      == if at < before.columns.size { some(at) } else { none }
  }
}

pub fn column_sources(before: Layout, after: Layout, direction: Direction) -> List<Int?> {
  claim result.size == after.columns.size
  claim every at, source in result {
    if source is some(from) {
      0 <= from < before.columns.size and is_same_column(before.columns[from], after.columns[at])
    }
  }

  claim if have_distinct_names(before.columns) {
    every at in 0..after.columns.size { result[at] == source_of(at, before, after, direction) }
  }

  // A column that has lost its name may have been replaced by any other of its type. So only a key
  // column of that type keeps its values, whichever way the change is crossed.
  spec older = if direction is :forward { before } else { after }
  spec newer = if direction is :forward { after } else { before }
  claim every gone in older.columns {
    if position_of(gone, newer.columns) is none {
      every at, column in after.columns {
        if column.type == gone.type and result[at] is some(from) {
          is_in_key(before, from) and is_in_key(after, at)
        }
      }
    }
  }

  positions = find_namesakes(before.columns, after.columns)
  moved_back = find_moved_back(positions)
  moved_ahead = find_moved_ahead(positions)
  lost = lost_types(before.columns, positions)
  reordered = reordered_types(after.columns, positions)
  disturbed = match direction {
    :forward => disturbed_types(before.columns, after.columns)
    :back => disturbed_types(after.columns, before.columns)
  }

  prove every gone in older.columns {
    if position_of(gone, newer.columns) is none { disturbed.has(gone.type) }
  } by {
    lost_name_disturbs(gone, older.columns, newer.columns)
  }

  have_keys = before.identity != :full and after.identity != :full
  List.filled_by(after.columns.size, at => {
    from = try positions[at]
    type = after.columns[at].type
    stays_in_key = have_keys and before.columns[from].is_key and after.columns[at].is_key
    if disturbed.has(type) and not stays_in_key { return none }
    if moved_back[at] or (moved_ahead[at] and lost.has(type)) or reordered.has(type) { return none }
    from
  })
}

fn disturbed_types(older: [Column], newer: [Column]) -> Set<ColumnType> {
  claim every type: ColumnType { result.has(type) == is_disturbed(type, older, newer) }

  later_names = names_by_type(newer)
  var disturbed = Set<ColumnType>()
  for type, names in names_by_type(older) {
    later = later_names.get(type) else []
    if names != later.first_items(names.size) { disturbed.add(type) }
  }

  disturbed
}

fn names_by_type(columns: [Column]) -> Map<ColumnType, List<Name>> {
  claim every type: ColumnType { (result.get(type) else []) == names_of(type, columns) }

  var names = Map<ColumnType, List<Name>>()
  for at, column in columns {
    invariant every type: ColumnType { (names.get(type) else []) == names_of(type, columns[..at]) }

    names.get_or_insert(column.type, []).push(column.name)
  }

  names
}

fn find_namesakes(before: [Column], after: [Column]) -> List<Int?> {
  claim result.size == after.size
  claim every at, position in result {
    if position is some(from) {
      0 <= from < before.size and is_same_column(before[from], after[at])
    }
  }

  claim if have_distinct_names(before) {
    result == after.map(column => position_of(column, before))
  }

  var positions = Map<(List<u8>, ColumnType), Int>()
  for at, column in before {
    invariant every (name, type), from in positions {
      0 <= from < before.size and before[from].name == name and before[from].type == type
    }

    invariant if have_distinct_names(before) {
      every from in 0..at {
        positions.get((before[from].name, before[from].type)) == from
      }
    }

    positions[(column.name, column.type)] = at
  }

  after.map(column => copy positions.get((column.name, column.type)))
}

fn find_moved_back(positions: [Int?]) -> List<Bool> {
  claim result.size == positions.size
  claim every at, has_moved in result { has_moved == has_moved_back(positions, at) }

  var moved = List.filled(positions.size, false), highest: Int? = none
  for at, position in positions {
    invariant highest is none or any place in 0..at { positions[place] == highest }
    invariant every place in 0..at {
      if positions[place] is some(from) { highest is some(other) and from <= other }
    }

    from = position else continue
    if highest is some(other) and other > from { moved[at] = true } else { highest = from }
  }

  moved
}

fn find_moved_ahead(positions: [Int?]) -> List<Bool> {
  claim result.size == positions.size
  claim every at, has_moved in result { has_moved == has_moved_ahead(positions, at) }

  var moved = List.filled(positions.size, false), lowest: Int? = none
  for at, position in reverse positions {
    invariant lowest is none or any place in at..positions.size { positions[place] == lowest }
    invariant every place in at..positions.size {
      if positions[place] is some(from) { lowest is some(other) and other <= from }
    }

    from = position else continue
    if lowest is some(other) and other < from { moved[at] = true } else { lowest = from }
  }

  moved
}

fn lost_types(before: [Column], positions: [Int?]) -> Set<ColumnType> {
  claim every type: ColumnType { result.has(type) == has_lost_one(before, positions, type) }

  found = Set.of(positions)
  var lost = Set<ColumnType>()
  for from, column in before {
    if not found.has(from) { lost.add(column.type) }
  }

  lost
}

fn reordered_types(after: [Column], positions: [Int?]) -> Set<ColumnType> {
  require positions.size == after.size
  claim every type: ColumnType {
    result.has(type) == have_changed_places(after, positions, type)
  }

  var latest = Map<ColumnType, Int>(), reordered = Set<ColumnType>()
  for done, column in after {
    invariant every type, from in latest {
      any at in 0..done { after[at].type == type and positions[at] == from }
    }

    invariant every at in 0..done {
      if positions[at] is some(from) and not reordered.has(after[at].type) {
        latest.get(after[at].type) is some(last) and from <= last
      }
    }

    from = positions[done] else continue
    if latest.put(column.type, from) is some(earlier) and earlier > from {
      reordered.add(column.type)
    }
  }

  reordered
}
