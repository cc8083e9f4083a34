// Finds where each column was before a layout change.
//
// The stream has no column ids, so a column is known by its name and type. But the server never
// reorders columns, so when two seem to have changed places, a name has passed to another column.
import ./protocol { Column, ColumnType, have_distinct_names }

pub spec fn is_same_column(one: Column, other: Column) -> Bool {
  one.name == other.name and one.type == other.type
}

spec fn position_of(column: Column, columns: [Column]) -> Int? {
  columns.find_where(each => is_same_column(each, column))
}

// Whether two columns used to be the other way round.
spec fn is_swap(positions: [Int?], first: Int, second: Int) -> Bool {
  first < second
    and positions.get(first) is some(some(one))
    and positions.get(second) is some(some(other))
    and one > other
}

// Whether a column's name may have passed to it from another.
spec fn is_suspect(before: [Column], after: [Column], positions: [Int?], at: Int) -> Bool {
  type = after.get(at)?.type else return false
  has_moved_back(positions, at)
    or (has_moved_ahead(positions, at) and has_lost_one(before, positions, type))
    or have_changed_places(after, positions, type)
}

// A column that's added goes at the end.
spec fn has_moved_back(positions: [Int?], at: Int) -> Bool {
  any first in 0..at { is_swap(positions, first, at) }
}

// That takes the renaming of an earlier column, whose own name is then gone or out of place.
spec fn has_moved_ahead(positions: [Int?], at: Int) -> Bool {
  any second in at..positions.size { is_swap(positions, at, second) }
}

spec fn has_lost_one(before: [Column], positions: [Int?], type: ColumnType) -> Bool {
  any from, column in before { column.type == type and not positions.has(from) }
}

spec fn have_changed_places(after: [Column], positions: [Int?], type: ColumnType) -> Bool {
  any second in 0..after.size {
    any first in 0..second {
      after[first].type == type and after[second].type == type and is_swap(positions, first, second)
    }
  }
}

// Where a column's values were before a layout change, if it keeps them.
pub spec fn source_of(at: Int, before: [Column], after: [Column]) -> Int? {
  opaque

  positions = after.map(column => position_of(column, before))
  if is_suspect(before, after, positions, at) { none } else { try positions.get(at) }
}

pub proof fn added_columns_move_none(before: [Column], after: [Column]) {
  require have_distinct_names(after), before.is_prefix_of(after)
  claim every at in 0..after.size {
    source_of(at, before, after) == if at < before.size { some(at) } else { none }
  }
}

pub fn column_sources(before: [Column], after: [Column]) -> List<Int?> {
  claim result.size == after.size
  claim every at, source in result {
    if source is some(from) {
      0 <= from < before.size and is_same_column(before[from], after[at])
    }
  }

  claim if have_distinct_names(before) {
    every at in 0..after.size { result[at] == source_of(at, before, after) }
  }

  positions = find_namesakes(before, after)
  moved_back = find_moved_back(positions)
  moved_ahead = find_moved_ahead(positions)
  lost = lost_types(before, positions)
  reordered = reordered_types(after, positions)
  List.filled_by(after.size, at => {
    type = after[at].type
    if moved_back[at] or (moved_ahead[at] and lost.has(type)) or reordered.has(type) { return none }
    positions[at]
  })
}

fn find_namesakes(before: [Column], after: [Column]) -> List<Int?> {
  claim result.size == after.size
  claim every at, position in result {
    if position is some(from) {
      0 <= from < before.size and is_same_column(before[from], after[at])
    }
  }

  claim if have_distinct_names(before) {
    result == after.map(column => position_of(column, before))
  }

  var positions = Map<(List<u8>, ColumnType), Int>()
  for at, column in before {
    invariant every (name, type), from in positions {
      0 <= from < before.size and before[from].name == name and before[from].type == type
    }

    invariant if have_distinct_names(before) {
      every from in 0..at {
        positions.get((before[from].name, before[from].type)) == from
      }
    }

    positions[(column.name, column.type)] = at
  }

  after.map(column => copy positions.get((column.name, column.type)))
}

fn find_moved_back(positions: [Int?]) -> List<Bool> {
  claim result.size == positions.size
  claim every at, has_moved in result { has_moved == has_moved_back(positions, at) }

  var moved = List.filled(positions.size, false), highest: Int? = none
  for at, position in positions {
    invariant highest is none or any place in 0..at { positions[place] == highest }
    invariant every place in 0..at {
      if positions[place] is some(from) { highest is some(other) and from <= other }
    }

    from = position else continue
    if highest is some(other) and other > from { moved[at] = true } else { highest = from }
  }

  moved
}

fn find_moved_ahead(positions: [Int?]) -> List<Bool> {
  claim result.size == positions.size
  claim every at, has_moved in result { has_moved == has_moved_ahead(positions, at) }

  var moved = List.filled(positions.size, false), lowest: Int? = none
  for at, position in reverse positions {
    invariant lowest is none or any place in at..positions.size { positions[place] == lowest }
    invariant every place in at..positions.size {
      if positions[place] is some(from) { lowest is some(other) and other <= from }
    }

    from = position else continue
    if lowest is some(other) and other < from { moved[at] = true } else { lowest = from }
  }

  moved
}

fn lost_types(before: [Column], positions: [Int?]) -> Set<ColumnType> {
  claim every type: ColumnType { result.has(type) == has_lost_one(before, positions, type) }

  found = Set.of(positions)
  var lost = Set<ColumnType>()
  for from, column in before {
    if not found.has(from) { lost.add(column.type) }
  }

  lost
}

fn reordered_types(after: [Column], positions: [Int?]) -> Set<ColumnType> {
  require positions.size == after.size
  claim every type: ColumnType {
    result.has(type) == have_changed_places(after, positions, type)
  }

  var latest = Map<ColumnType, Int>(), reordered = Set<ColumnType>()
  for done, column in after {
    invariant every type, from in latest {
      any at in 0..done { after[at].type == type and positions[at] == from }
    }

    invariant every at in 0..done {
      if positions[at] is some(from) and not reordered.has(after[at].type) {
        latest.get(after[at].type) is some(last) and from <= last
      }
    }

    from = positions[done] else continue
    if latest.put(column.type, from) is some(earlier) and earlier > from {
      reordered.add(column.type)
    }
  }

  reordered
}
