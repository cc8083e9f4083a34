// Remembers the latest values of each row, to fill in those that an update leaves out.
//
// It's given only committed changes, in commit order, so it holds what a replica would. Where it
// can't be sure which row a value belongs to, it forgets the value.
part memory_rules, memory_saving, proofs/memory

import ./columns { Direction, column_sources, is_same_column, source_of }
import ./forms { Tally }
import ./protocol { Cell, Column, Layout, Oid, RowChange, Value, have_distinct_names }
import ./saved

// A row's value in each column, or none where that isn't known.
pub type KnownRow = List<Value?>

type Key = List<Value>

type Table {
  layout: Frozen<Layout>,
  key_columns: List<Size>,
  rows: Map<Key, KnownRow>,  // A row is short if columns were added after it was stored.
  tallies: List<Tally>,      // One for each column, so that a change needn't go through the rows.
}
  claim every at in @key_columns { at < @layout.columns.size }
  claim every at, column in @layout.columns {
    @key_columns.has(at) == identifies(@layout.value, column)
  }
  claim every _, row in @rows { row.size <= @layout.columns.size }
  claim every key, row in @rows { is_key_of(key, @key_columns, row) }
  claim @tallies.size == @layout.columns.size
  claim every at, tally in @tallies {
    tally.text == @rows.count((_, row) => forms.is_text(row, at))
      and tally.binary == @rows.count((_, row) => forms.is_binary(row, at))
  }

pub type Memory { tables: Map<Oid, Table> = Map() }
  claim every oid, table in @tables { table.layout.table == oid }

pub fn Memory.new() -> Memory {
  claim result.tables.is_empty()

  Memory {}
}

// Applies a change, and returns what was known of the row before it.
pub fn Memory.apply(edit self, layout: Frozen<Layout>, change: RowChange) -> KnownRow {
  require change.fits(layout.value)
  spec before = (old self).table_under(layout, :forward)
  claim result.size == layout.columns.size
  claim before.tells(change, result)
  claim @tables.get(layout.table) is some(after)
    and after.layout == layout
    and before.forgets(change, result, after)
    and before.keeps(change, result, after)
    and after.has_new_row(change, result)
  claim @leaves_other_tables(old self, layout.table)

  edit table = @tables.get_or_insert_by(layout.table, () => Table(layout))
  table.change_layout(layout, :forward)
  table.apply(change)
}

pub fn Memory.has_table(self, table: Oid) -> Bool { @tables.has(table) }

// Forgets the rows that a change makes out of date, and remembers none of its values.
pub fn Memory.pass_over(edit self, layout: Frozen<Layout>, change: RowChange) {
  require change.fits(layout.value)
  claim if (old @tables).has(layout.table) {
    @tables.get(layout.table) is some(after)
      and after.layout == layout
      and (old self).table_under(layout, :forward).only_loses_rows_to(change, after)
  } else {
    not @tables.has(layout.table)
  }

  claim @leaves_other_tables(old self, layout.table)

  edit table = @tables.get(layout.table) else return
  table.change_layout(layout, :forward)
  table.pass_over(change)
}

// Every layout counts, even one that no row uses, or a column that's dropped and added again would
// get its old values back. The direction is `back` if the layout is older than the table's last.
pub fn Memory.describe(edit self, layout: Frozen<Layout>, direction: Direction) {
  claim if (old @tables).has(layout.table) {
    identical(@tables.get(layout.table), some((old self).table_under(layout, direction)))
  } else {
    not @tables.has(layout.table)
  }

  claim @leaves_other_tables(old self, layout.table)

  if edit @tables.get(layout.table) is some(table) { table.change_layout(layout, direction) }
}

pub fn Memory.truncate(edit self, tables: [Frozen<Layout>]) {
  claim every oid: Oid {
    if tables.any(layout => layout.table == oid) {
      not @tables.has(oid)
    } else {
      identical(@tables.get(oid), (old @tables).get(oid))
    }
  }

  for layout in tables { @tables.swap_remove(layout.table) }
}

// A table with no key is remembered by whole rows, since it may be given a key later.
fn Table.new(layout: Frozen<Layout>) -> Table {
  is_keyed = layout.has_key()
  var key_columns = List<Size>()
  for at, column in layout.columns {
    if column.is_key or not is_keyed { key_columns.push(at) }
  }

  Table { layout, key_columns, rows: Map(), tallies: List.filled(layout.columns.size, Tally {}) }
}

fn Table.change_layout(edit self, layout: Frozen<Layout>, direction: Direction) {
  claim @layout == layout
  claim if old @layout == layout { identical(self, old self) }
  claim @has_only_values_of(old self)
  claim if have_distinct_names((old @layout).columns) and have_distinct_names(layout.columns) {
    @carries_over(old self, direction)
  }

  spec are_distinct = have_distinct_names(@layout.columns) and have_distinct_names(layout.columns)
  if @layout == layout {
    proof if are_distinct { carries_over_added_columns(self, self, direction) }
    return
  }

  previous = replace(edit self, Table(layout))
  if previous.key_columns == @key_columns
      and layout.only_adds_columns_to(previous.layout.value)
      and (direction is :forward or previous.layout.columns.size == layout.columns.size) {
    @rows = take previous.rows
    @tallies = take previous.tallies
    @tallies.grow_to(layout.columns.size, Tally {})
    proof if are_distinct { carries_over_added_columns(old self, self, direction) }
    return
  }

  sources = column_sources(previous.layout.value, layout.value, direction)
  var shared_keys = Set<Key>()
  spec empty = self
  for _, stored in previous.rows {
    invariant @layout == layout
    invariant @has_only_values_of(previous)
    invariant every key in shared_keys { @rows.has(key) }
    invariant @key_columns == empty.key_columns

    // The rows that are done have been carried over, wherever they have a key, and no others have.
    invariant if are_distinct {
      every _, row in @rows {
        any done, earlier in previous.rows {
          not _rest.has(done) and row == previous.carried(earlier, layout.value, direction)
        }
      }
    }

    invariant if are_distinct {
      every done, earlier in previous.rows {
        if not _rest.has(done)
            and is_same_row(
              layout.value,
              previous.carried(earlier, layout.value, direction),
              previous.carried(earlier, layout.value, direction),
            ) {
          any key, _ in @rows { previous.moves_to(done, empty, key, direction) }
        }
      }
    }

    // A key is listed as shared if two of those rows have it, and not if only one row does.
    invariant if are_distinct {
      every key in shared_keys { previous.is_contested(empty, key, direction) }
    }

    invariant if are_distinct {
      every one, _ in previous.rows {
        every other, _ in previous.rows {
          every key: Key {
            if not _rest.has(one)
                and not _rest.has(other)
                and one != other
                and previous.moves_to(one, empty, key, direction)
                and previous.moves_to(other, empty, key, direction) {
              shared_keys.has(key)
            }
          }
        }
      }
    }

    row: KnownRow = sources.map(source => try stored.get(try source))
    prove if are_distinct { row == previous.carried(stored, layout.value, direction) }
    key = @key_of(row) else continue
    prove every other: Key { is_key_of(other, empty.key_columns, row) == (other == key) }
    if @put(key, row) { shared_keys.add(key) }
  }

  spec gathered = self
  for key in shared_keys {
    invariant @layout == layout and @key_columns == gathered.key_columns
    invariant every each: Key {
      @rows.get(each)
        == if shared_keys.has(each) and not _rest.has(each) {
          none
        } else {
          gathered.rows.get(each)
        }
    }

    _ = @remove(key)
  }

  proof if are_distinct {
    carries_over_gathered(previous, empty, gathered, shared_keys, self, direction)
  }
}

fn Table.apply(edit self, change: RowChange) -> KnownRow {
  require change.fits(@layout.value)
  claim result.size == @layout.columns.size
  claim (old self).tells(change, result)
  claim (old self).forgets(change, result, self)
  claim (old self).keeps(change, result, self)
  claim @has_new_row(change, result)

  // A key can't be matched with its other form, so this change could be about any of the rows.
  if @has_other_form_than(change) { @forget_rows() }

  var before = KnownRow()
  if change is not :insert(_) {
    // Without a key, some row has changed, and it could be any of them.
    if @old_key(change) is some(key) { before = @remove(key) } else { @forget_rows() }
  }

  before.grow_to(@layout.columns.size, none)
  if change.old_row() is some(row) {
    for at, column in @layout.columns {
      if row.covers(at, column) and row.cells[at] is :sent(value) { before[at] = value }
    }
  }

  if change.new_row() is some(cells) {
    after = filled(cells, before)
    if @key_of(after) is some(key) { _ = @put(key, after) }
  }

  before
}

fn Table.pass_over(edit self, change: RowChange) {
  require change.fits(@layout.value)
  claim (old self).only_loses_rows_to(change, self)

  before = @apply(change)
  prove every _, row in @rows {
    if change.new_row() is some(cells) and lands_on(@layout.value, change, row) {
      is_same_row(@layout.value, filled(cells, before), row)
    }
  }

  if change.new_row() is some(cells) and @key_of(filled(cells, before)) is some(key) {
    prove new_row(change, before) == filled(cells, before)
    _ = @remove(key)
  }
}

fn Table.has_other_form_than(self, change: RowChange) -> Bool {
  require change.fits(@layout.value)
  claim result == @meets_other_form(change)

  @key_columns.any(at => {
    tally = @tallies[at]
    (change.old_row() is some(row) and tally.has_other_form_than(row.cells[at]))
      or (change.new_row() is some(cells) and tally.has_other_form_than(cells[at]))
  })
}

// Returns the key of the row that an update or a delete is about, if the change tells it.
fn Table.old_key(self, change: RowChange) -> Key? {
  require change.fits(@layout.value)
  claim (result is not none) == names_a_row(@layout.value, change) or change is :insert(_)
  claim if result is some(key) and change is not :insert(_) {
    every stored_key, row in @rows { (stored_key == key) == is_about(@layout.value, change, row) }
  }

  cells = match change.old_row() {
    some(row) if @key_columns.all(at => row.covers(at, @layout.columns[at])) => row.cells[..]
    none if @layout.has_key() => try change.new_row()
    else => return none
  }

  var key = Key()
  for at in @key_columns {
    :sent(value) = cells[at] else return none
    key.push(value)
  }

  key
}

fn Table.key_of(self, row: KnownRow) -> Key? {
  claim (result is not none) == is_same_row(@layout.value, row, row)
  claim if result is some(key) { is_key_of(key, @key_columns, row) }

  var key = Key()
  for at in @key_columns { key.push(try try row.get(at)) }
  key
}

// Returns whether the row took another's place.
fn Table.put(edit self, key: Key, take row: KnownRow) -> Bool {
  proved require row.size <= @layout.columns.size, is_key_of(key, @key_columns, row)

  forms.count_row(edit @tallies, row, :add)
  replaced = @rows.put(key, row) else return false
  forms.count_row(edit @tallies, replaced, :subtract)
  true
}

// Returns what was known of the row.
fn Table.remove(edit self, key: Key) -> KnownRow {
  row = @rows.swap_remove(key) else return []
  forms.count_row(edit @tallies, row, :subtract)
  row
}

fn Table.forget_rows(edit self) {
  @rows = Map()
  @tallies = List.filled(@tallies.size, Tally {})
}

fn filled(cells: [Cell], before: [Value?]) -> KnownRow {
  require cells.size == before.size
  claim result.size == cells.size
  claim every at, cell in cells {
    result[at] == if cell is :sent(value) { some(value) } else { before[at] }
  }

  var after = KnownRow()
  for at, cell in cells {
    after.push(match cell {
      :sent(value) => value
      :unchanged => before[at]
    })
  }

  after
}
