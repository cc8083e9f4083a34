// The terms in which the memory's claims state rule 4. They speak of rows and columns, and share no
// function with the code that works out keys.
part of memory

spec fn value_at(row: [Value?], at: Int) -> Value? { try row.get(at) }

spec fn sent_at(cells: [Cell], at: Int) -> Value? {
  if cells.get(at) is some(:sent(value)) { value } else { none }
}

spec fn is_keyed(layout: Layout) -> Bool {
  layout.identity is not :full and any column in layout.columns { column.is_key }
}

// Whether a column helps to identify a row. Without a key, they all do.
spec fn identifies(layout: Layout, column: Column) -> Bool { column.is_key or not is_keyed(layout) }

spec fn is_same_row(layout: Layout, one: [Value?], other: [Value?]) -> Bool {
  every at, column in layout.columns {
    if identifies(layout, column) {
      value_at(one, at) is not none and value_at(one, at) == value_at(other, at)
    }
  }
}

// What a change's old row says of a column. Outside an old key's own columns, null is only padding.
spec fn old_value(change: RowChange, at: Int, column: Column) -> Value? {
  :update(some(row), _) | :delete(row) = change else return none
  value = try sent_at(row.cells, at)
  if value is :null and not row.is_whole and not column.is_key { none } else { value }
}

// The value by which a change names its row. An update with no old row has kept its key.
spec fn named_value(change: RowChange, at: Int, column: Column) -> Value? {
  if change is :update(none, cells) { sent_at(cells, at) } else { old_value(change, at, column) }
}

// Whether a change says which existing row it's about.
spec fn names_a_row(layout: Layout, change: RowChange) -> Bool {
  change is not :insert(_)
    and (is_keyed(layout) or change is not :update(none, _))
    and every at, column in layout.columns {
      if identifies(layout, column) { named_value(change, at, column) is not none }
    }
}

spec fn is_about(layout: Layout, change: RowChange, row: [Value?]) -> Bool {
  names_a_row(layout, change) and every at, column in layout.columns {
    if identifies(layout, column) { value_at(row, at) == named_value(change, at, column) }
  }
}

spec fn differ_in_form(one: Value?, other: Value?) -> Bool {
  (one, other) is (some(:text(_)), some(:binary(_))) | (some(:binary(_)), some(:text(_)))
}

// Whether a change sends a key column in text where a remembered row has it in binary, or the other
// way round. The change could then be about that row, though their keys don't match.
spec fn Table.meets_other_form(self, change: RowChange) -> Bool {
  any _, row in @rows {
    any at, column in @layout.columns {
      identifies(@layout.value, column)
        and (differ_in_form(value_at(row, at), old_value(change, at, column))
          or (change.new_row() is some(cells)
            and differ_in_form(value_at(row, at), sent_at(cells, at))))
    }
  }
}

// What's known of a row before a change comes from the change's old row, or else from the same
// column of the remembered row that the change is about. There's no other source.
spec fn Table.tells(self, change: RowChange, known: [Value?]) -> Bool {
  layout = @layout.value
  if @meets_other_form(change) or not any _, row in @rows { is_about(layout, change, row) } {
    return is_known_from(layout, change, [], known)
  }

  every _, row in @rows {
    if is_about(layout, change, row) { is_known_from(layout, change, row, known) }
  }
}

spec fn is_known_from(layout: Layout, change: RowChange, row: [Value?], known: [Value?]) -> Bool {
  every at, column in layout.columns {
    value_at(known, at) == (old_value(change, at, column) else value_at(row, at))
  }
}

// Whether a change certainly leaves a row where it is, unless the new row lands on it.
spec fn Table.spares(self, change: RowChange, row: [Value?]) -> Bool {
  layout = @layout.value
  not @meets_other_form(change)
    and (change is :insert(_)
      or (names_a_row(layout, change) and not is_about(layout, change, row)))
}

// The change's new row, with what it left out taken from `known`.
spec fn new_row(change: RowChange, known: [Value?]) -> [Value?]? {
  :insert(cells) | :update(_, cells) = change else return none
  range_list(0, cells.size).map(at => sent_at(cells, at) else value_at(known, at))
}

// Besides the new row, only rows that the change spared are left. So a deleted row is forgotten, a
// moved one isn't found by its old key, and a change to an unknown row or in another form leaves
// none.
spec fn Table.forgets(self, change: RowChange, known: [Value?], after: Table) -> Bool {
  every key, row in after.rows {
    new_row(change, known) == row or (@rows.get(key) == row and @spares(change, row))
  }
}

// Whether the new row is remembered as it's shown, if it can be identified.
spec fn Table.has_new_row(self, change: RowChange, known: [Value?]) -> Bool {
  added = new_row(change, known) else return true
  not is_same_row(@layout.value, added, added) or any _, row in @rows { row == added }
}

// Every row that the change spared is still remembered, unless the new row took its place.
spec fn Table.keeps(self, change: RowChange, known: [Value?], after: Table) -> Bool {
  every key, row in @rows {
    if @spares(change, row) {
      after.rows.get(key) == row
        or (new_row(change, known) is some(added) and is_same_row(@layout.value, added, row))
    }
  }
}

// Whether a change's new row was sent with this row's key.
spec fn lands_on(layout: Layout, change: RowChange, row: [Value?]) -> Bool {
  new_row(change, []) is some(sent) and is_same_row(layout, sent, row)
}

// A change that's passed over adds no row and no value, and leaves no row that it may have altered.
spec fn Table.only_loses_rows_to(self, change: RowChange, after: Table) -> Bool {
  every key, row in after.rows {
    @rows.get(key) == row and @spares(change, row) and not lands_on(@layout.value, change, row)
  }
}

spec fn is_key_of(key: [Value], key_columns: [Size], row: [Value?]) -> Bool {
  key.size == key_columns.size
    and every place, at in key_columns { value_at(row, at) == key[place] }
}

// Whether each of a row's values was in the column of the same name and type in `stored`.
spec fn comes_from(columns: [Column], row: [Value?], earlier: [Column], stored: [Value?]) -> Bool {
  every at, column in columns {
    value_at(row, at) is none or any from, source in earlier {
      is_same_column(source, column) and value_at(stored, from) == value_at(row, at)
    }
  }
}

// A layout change moves no value to another column or another row, and makes none up.
spec fn Table.has_only_values_of(self, before: Table) -> Bool {
  every _, row in @rows {
    any _, stored in before.rows {
      comes_from(@layout.columns, row, before.layout.columns, stored)
    }
  }
}

// One of this table's rows, as it would be under another layout.
spec fn Table.carried(self, stored: [Value?], layout: Layout, direction: Direction) -> [Value?] {
  range_list(0, layout.columns.size)
    .map(at => value_at(stored, try source_of(at, @layout.value, layout, direction)))
}

// A row may be short, with nothing known of its last columns.
spec fn has_values(row: [Value?], values: [Value?]) -> Bool {
  every at, value in values { value_at(row, at) == value }
}

// A layout change keeps a row, with the values of the columns that stay, if it can still be told
// from all the others. Otherwise nothing is found in its place.
spec fn Table.carries_over(self, before: Table, direction: Direction) -> Bool {
  layout = @layout.value
  every key, stored in before.rows {
    if before.stands_apart(key, stored, layout, direction) {
      any _, row in @rows { has_values(row, before.carried(stored, layout, direction)) }
    } else {
      every _, row in @rows {
        not is_same_row(layout, row, before.carried(stored, layout, direction))
      }
    }
  }
}

spec fn Table.stands_apart(
  self,
  key: Key,
  stored: [Value?],
  layout: Layout,
  direction: Direction,
) -> Bool {
  every other_key, other in @rows {
    is_same_row(layout, @carried(stored, layout, direction), @carried(other, layout, direction))
      == (other_key == key)
  }
}

spec fn Memory.leaves_other_tables(self, before: Memory, table: Oid) -> Bool {
  every other: Oid {
    other == table or identical(@tables.get(other), before.tables.get(other))
  }
}

// A table as it would be remembered under a layout. Only claims call this.
fn Memory.table_under(self, layout: Frozen<Layout>, direction: Direction) -> Table {
  claim result.layout == layout
  claim if not @tables.has(layout.table) { result.rows.is_empty() }
  claim if @tables.get(layout.table) is some(table) and table.layout == layout {
    identical(result, table)
  }

  claim if @tables.get(layout.table) is some(table) { result.has_only_values_of(table) }
  claim if @tables.get(layout.table) is some(table)
      and have_distinct_names(table.layout.columns)
      and have_distinct_names(layout.columns) {
    result.carries_over(table, direction)
  }

  var table = @tables.get(layout.table) else Table(layout)
  table.change_layout(layout, direction)
  table
}
