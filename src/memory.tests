import ./protocol { Column, ColumnType, Identity, OldRow }

// Takes the columns' names. A key column's starts with *, and an integer column's ends with #.
fn layout_of(names: Str, identity: Identity = :default, table: Oid = 1) -> Frozen<Layout> {
  columns = names.words().map(word => Column {
    name: word.trim_prefix("*").trim_suffix("#").bytes,
    type: ColumnType { oid: if word.ends_with("#") { 23 } else { 25 } },
    is_key: word.starts_with("*"),
  })

  Frozen.of(Layout { table, schema: [], name: [], identity, columns })
}

// Takes the values, with - for null and ~ for unchanged. A binary one starts with %.
fn cells(values: Str) -> List<Cell> {
  values.words().map(word => match word {
    "-" => Cell.sent(:null)
    "~" => :unchanged
    _ if word.starts_with("%") => :sent(:binary(word.bytes))
    else => :sent(:text(word.bytes))
  })
}

fn key(values: Str) -> OldRow { OldRow { is_whole: false, cells: cells(values) } }
fn whole(values: Str) -> OldRow { OldRow { is_whole: true, cells: cells(values) } }

fn Memory.insert(edit self, layout: Frozen<Layout>, values: Str) {
  expect @apply(layout, :insert(cells(values))).all(value => value is none)
}

// Returns the row before the update, with ? for what isn't known.
fn Memory.update(edit self, layout: Frozen<Layout>, values: Str, old_row: OldRow? = none) -> Text {
  before = @apply(layout, :update(old_row, cells(values)))
  before
    .map(value => match value {
      none => "?"
      some(:null) => "-"
      some(:text(bytes) | :binary(bytes)) => bytes.utf8_lossy()
    })
    .join(" ")
}

test "a value is carried from update to update, in its own row and table" {
  var memory = Memory()
  docs = layout_of("*id# a b")
  memory.insert(docs, "1 x y")
  memory.insert(docs, "2 p q")
  expect memory.update(docs, "1 ~ -") == "1 x y"
  expect memory.update(docs, "1 ~ ~") == "1 x -"
  expect memory.update(docs, "3 ~ z") == "? ? ?"
  expect memory.update(docs, "3 ~ ~") == "3 ? z"
  expect memory.update(layout_of("*id# a b", table: 2), "1 ~ ~") == "? ? ?"
}

test "values follow a row to its new key, and the old key's nulls aren't values" {
  var memory = Memory()
  docs = layout_of("*id# a")
  memory.insert(docs, "1 x")
  expect memory.update(docs, "2 ~", key("1 -")) == "1 x"
  expect memory.update(docs, "2 ~") == "2 x"
  expect memory.update(docs, "1 ~") == "? ?"
  expect memory.update(docs, "2 ~", key("9 -")) == "9 ?"
  expect memory.update(docs, "2 ~") == "2 ?"
}

test "a key can have several columns, and a large one can be unchanged" {
  var memory = Memory()
  docs = layout_of("*a *b c")
  memory.insert(docs, "1 23 x")
  memory.insert(docs, "12 3 y")
  expect memory.update(docs, "1 ~ ~", key("1 23 -")) == "1 23 x"
  expect memory.update(docs, "1 23 ~") == "1 23 x"
}

test "a whole old row gives values that were never seen before" {
  var memory = Memory()
  expect memory.update(layout_of("*id# *a", :full), "2 ~", whole("1 x")) == "1 x"
}

test "a deleted, truncated or replaced row leaves nothing behind" {
  var memory = Memory()
  docs = layout_of("*id# a")
  memory.insert(docs, "1 x")
  match each(0..3) {
    0 => _ = memory.apply(docs, :delete(key("1 -")))
    1 => memory.truncate([docs])
    else => memory.insert(docs, "1 ~")
  }

  expect memory.update(docs, "1 ~").ends_with("?")
}

test "after a change to a row that can't be identified, no value is trusted" {
  var memory = Memory()
  docs = layout_of("*name a")
  memory.insert(docs, "n x")
  expect memory.update(docs, "~ y") == "? ?"
  expect memory.update(docs, "n ~") == "? ?"
}

test "without a key, one row's values aren't given to another" {
  var memory = Memory()
  log = layout_of("a b", :nothing)
  memory.insert(log, "- -")
  memory.insert(log, "1 x")
  expect memory.update(log, "1 ~", each(none, key("- -"))) == "? ?"
}

test "a key column in the other form makes the table's rows unknown, and no other column does" {
  docs = layout_of("*id# *code a")
  (change, known): (RowChange, Str) = each(
    (:insert(cells("%2 c y")), "? ? ?"),
    (:insert(cells("2 %c y")), "? ? ?"),
    (:update(none, cells("%2 c y")), "? ? ?"),
    (:update(key("2 c -"), cells("%3 c y")), "? ? ?"),
    (:delete(key("%2 c -")), "? ? ?"),
    (:insert(cells("2 c %y")), "1 c x"),
    (:insert(cells("- ~ y")), "1 c x"),
  )
  var memory = Memory()
  memory.insert(docs, "1 c x")
  if each(true, false) { _ = memory.apply(docs, change) } else { memory.pass_over(docs, change) }
  expect memory.update(docs, "1 c ~") == known
}

test "each key column has a form of its own" {
  var memory = Memory()
  docs = layout_of("*id# *code a")
  memory.insert(docs, "%1 c x")
  memory.insert(docs, "%2 c y")
  expect memory.update(docs, "%1 c ~") == "%1 c x"
}

test "without a key, the form of every column counts, in the rows that are still there" {
  (is_deleted, known) = each((false, "? ?"), (true, "1 -"))
  var memory = Memory()
  log = layout_of("*id# *a", :full)
  memory.insert(log, "1 -")
  memory.insert(log, "2 x")
  if is_deleted { _ = memory.apply(log, :delete(whole("2 x"))) }
  memory.insert(log, "3 %y")
  expect memory.update(layout_of("*id# a"), "1 ~") == known
}

test "if a new key column has both forms, a change in either makes all the rows unknown" {
  var memory = Memory()
  memory.insert(layout_of("*id# a b"), "1 p x")
  memory.insert(layout_of("*id# a b"), "2 %q y")
  expect memory.update(layout_of("id# *a b"), each("1 p ~", "2 %q ~")) == "? ? ?"
}

// Inserts "1 x y" under "*id# a b", goes through the layouts, and returns what's known of the row.
fn known_after(layouts: [Str], update: Str) -> Text {
  var memory = Memory()
  memory.insert(layout_of("*id# a b"), "1 x y")
  for names in layouts { memory.describe(layout_of(names), :forward) }
  memory.update(layout_of(layouts[layouts.size - 1]), update)
}

test "values stay with their columns when others are added, or one of another type is dropped" {
  expect known_after(["*id# a b c"], "1 ~ ~ ~") == "1 x y ?"
  expect known_after(["*id# n# a b", "*id# a b"], "1 ~ ~") == "1 x y"
}

test "a drop, or a new name in front of an old one, makes every column of that type unknown" {
  expect known_after(["*id# b"], "1 ~") == "1 ?"
  expect known_after(["*id# a b c", "*id# b c"], "1 ~ ~") == "1 ? ?"
  expect known_after(["*id# a b c", "*id# a b"], "1 ~ ~") == "1 ? ?"
  expect known_after(["*id# a c b"], "1 ~ ~ ~") == "1 ? ? ?"
}

test "a column is spared only if it's in the key both before and after" {
  (before, after, known) = each(
    (layout_of("*id# *a b"), layout_of("*id# *a"), "1 x"),
    (layout_of("*id# *a b"), layout_of("*id# a"), "1 ?"),
    (layout_of("*id# a b"), layout_of("*id# *a"), "? ?"),
    (layout_of("*id# *a *b", :full), layout_of("*id# *a"), "? ?"),
  )
  var memory = Memory()
  memory.insert(before, "1 x y")
  expect memory.update(after, "1 x") == known
}

test "a key isn't spared on its way to identity full" {
  var memory = Memory()
  memory.insert(layout_of("*id# *a b"), "1 x y")
  memory.describe(layout_of("*id# *a", :full), :forward)
  expect memory.update(layout_of("*id# *a"), "1 x") == "? ?"
}

test "going back through a layout change doubts the same columns as going forward" {
  (older, update, known) = each(("*id# a", "1 ~", "1 x"), ("*id# a b c", "1 ~ ~ ~", "1 ? ? ?"))
  var memory = Memory()
  memory.insert(layout_of("*id# a b"), "1 x y")
  memory.describe(layout_of(older), :back)
  expect memory.update(layout_of(older), update) == known
}

test "a column that's renamed, retyped or added again starts unknown" {
  expect known_after(["*id# a c"], "1 ~ ~") == "1 ? ?"
  expect known_after(["*id# a# b"], "1 ~ ~") == "1 ? ?"
  expect known_after(["*id# a", "*id# a b"], "1 ~ ~") == "1 ? ?"
  expect known_after(["*id a b"], "1 ~ ~") == "? ? ?"
}

test "columns whose names have changed places aren't trusted" {
  expect known_after(["*id# b a"], "1 ~ ~") == "1 ? ?"
  expect known_after(["a b *id#"], "~ ~ 1") == "? ? ?"
}

test "rows are found by a new key" {
  expect known_after(["id# *a b"], "1 x ~") == "1 x y"
  expect known_after(["id# a b", "*id# a b"], "1 ~ ~") == "1 x y"
}

test "rows that a new key doesn't tell apart are forgotten" {
  var memory = Memory()
  for values in ["1 x p", "2 x q", "3 x r", "4 y s"] {
    memory.insert(layout_of("*id# a b"), values)
  }

  expect memory.update(layout_of("id# *a b"), "1 x ~") == "? ? ?"
  expect memory.update(layout_of("id# *a b"), "4 y ~") == "4 y s"
}

test "a change that's passed over takes away the rows that it touches, and no others" {
  docs = layout_of("*id# a")
  (change, left): (RowChange, Str) = each(
    (:insert(cells("1 new")), "? ?, 2 y, 3 z, ? ?"),
    (:insert(cells("4 new")), "1 x, 2 y, 3 z, ? ?"),
    (:update(none, cells("1 new")), "? ?, 2 y, 3 z, ? ?"),
    (:update(key("1 -"), cells("2 ~")), "? ?, ? ?, 3 z, ? ?"),
    (:update(key("1 -"), cells("4 ~")), "? ?, 2 y, 3 z, ? ?"),
    (:delete(key("2 -")), "1 x, ? ?, 3 z, ? ?"),
    (:update(none, cells("~ new")), "? ?, ? ?, ? ?, ? ?"),
  )
  var memory = Memory()
  for row in ["1 x", "2 y", "3 z"] { memory.insert(docs, row) }
  memory.pass_over(docs, change)
  var known = List<Text>()
  for id in 1..=4 { known.push(memory.update(docs, "{id} ~")) }
  expect known.join(", ") == left
}

test "a table whose changes are all passed over takes no memory" {
  var memory = Memory()
  memory.pass_over(layout_of("*id# a"), :insert(cells("1 x")))
  expect not memory.has_table(1)
}
