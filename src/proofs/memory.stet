// Lemmas and terms for the proof of a layout change.
part of memory

// Whether this table's row under `key` would have the key `new_key` in `after`.
spec fn Table.moves_to(self, key: Key, after: Table, new_key: Key, direction: Direction) -> Bool {
  @rows.get(key) is some(stored)
    and is_key_of(new_key, after.key_columns, @carried(stored, after.layout.value, direction))
}

spec fn Table.is_contested(self, after: Table, new_key: Key, direction: Direction) -> Bool {
  any one, _ in @rows {
    @moves_to(one, after, new_key, direction)
      and any other, _ in @rows { other != one and @moves_to(other, after, new_key, direction) }
  }
}

proof fn carries_over_added_columns(before: Table, after: Table, direction: Direction) {
  require have_distinct_names(before.layout.columns), have_distinct_names(after.layout.columns)
  require before.layout.columns.is_prefix_of(after.layout.columns)
  require direction is :forward or before.layout.columns.size == after.layout.columns.size
  require before.key_columns == after.key_columns, identical(before.rows, after.rows)
  claim after.carries_over(before, direction)

  columns.added_columns_move_none(before.layout.value, after.layout.value, direction)
  prove every _, row in before.rows {
    has_values(row, before.carried(row, after.layout.value, direction))
  }
}

proof fn key_decides_row(table: Table, key: Key, one: [Value?], other: [Value?]) {
  about is_key_of(key, table.key_columns, one), is_same_row(table.layout.value, one, other)
  claim if is_key_of(key, table.key_columns, one) {
    is_same_row(table.layout.value, one, other) == is_key_of(key, table.key_columns, other)
  }
}

proof fn carries_over_gathered(
  before: Table,
  empty: Table,
  gathered: Table,
  shared_keys: Set<Key>,
  after: Table,
  direction: Direction,
) {
  require gathered.layout == empty.layout, gathered.key_columns == empty.key_columns
  require after.layout == empty.layout, after.key_columns == empty.key_columns
  require every _, row in gathered.rows {
    any _, stored in before.rows { row == before.carried(stored, empty.layout.value, direction) }
  }

  require every done, stored in before.rows {
    if is_same_row(
      empty.layout.value,
      before.carried(stored, empty.layout.value, direction),
      before.carried(stored, empty.layout.value, direction),
    ) {
      any key, _ in gathered.rows { before.moves_to(done, empty, key, direction) }
    }
  }

  require every key: Key {
    shared_keys.has(key) == before.is_contested(empty, key, direction)
  }

  require every key: Key {
    after.rows.get(key) == if shared_keys.has(key) { none } else { gathered.rows.get(key) }
  }

  claim after.carries_over(before, direction)

  layout = empty.layout.value
  prove every key: Key {
    every one, stored in before.rows {
      if before.moves_to(one, empty, key, direction) {
        before.stands_apart(one, stored, layout, direction)
          == not before.is_contested(empty, key, direction)
      }
    }
  }

  prove every one, stored in before.rows {
    every key, row in after.rows {
      is_same_row(layout, row, before.carried(stored, layout, direction))
        == before.moves_to(one, empty, key, direction)
    }
  }

  prove every one, stored in before.rows {
    every key, row in after.rows {
      if before.moves_to(one, empty, key, direction) {
        row == before.carried(stored, layout, direction)
      }
    }
  }
}
