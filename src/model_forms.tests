// A plain model of two tables, read by connections that use text or binary at random. It knows each
// row by a number, and so knows its true value however its key is spelled.
import random { Rng }

// An update that left its value out. If `may_be_unknown`, the value needn't be filled in.
pub data Filling { value: Text, may_be_unknown: Bool }

pub data Capture { script: Text = "", fillings: List<Filling> = [] }

// A row's `id` and `code` are both its number. The type of `code` is only ever sent as text.
table Key | columns: Str {
  id      | "(id int4 key, code 600, body text)"
  code    | "(id int4, code 600 key, body text)"
  both    | "(id int4 key, code 600 key, body text)"
  full    | "(id int4, code 600, body text) identity full"
}

data Row { body: Int, last_sent: Filling }
data Table { name: Text, key: Key = :id, was_binary: Bool = false, rows: Map<Int, Row> = Map() }

type Database { tables: List<Table>, is_binary: Bool = false, last_body: Int = 0, rng: Rng }

pub fn run(seed: u32) -> List<Capture> {
  var database = Database {
    tables: [Table { name: "t" }, Table { name: "u" }],
    rng: random.new(seed),
  }

  var captures = List<Capture>()
  for xid in 1..=10 {
    var capture = Capture { script: "begin {xid} lsn 0/{xid}\n" }
    database.connect(edit capture)
    for _ in 0..database.rng.below(12) { database.step(edit capture) }
    capture.script.add("commit\n")
    captures.push(capture)
  }

  captures
}

fn Database.connect(edit self, edit capture: Capture) {
  @is_binary = @rng.below(2) == 0
  for edit table in @tables {
    if @rng.below(3) == 0 {
      table.key = Key.all[@rng.below(Key.all.size)]
      table.doubt()
    }

    capture.script.add("table {table.name} {table.key.columns}\n")
  }
}

fn Table.doubt(edit self) {
  for _, edit row in @rows { row.last_sent.may_be_unknown = true }
}

fn spelled(number: Int, is_binary: Bool) -> Text {
  if is_binary { "x'{number.hex(8)}'" } else { "'{number}'" }
}

fn Database.step(edit self, edit capture: Capture) {
  (number, action) = (@rng.below(3), @rng.below(6))
  edit table = @tables[@rng.below(2)]
  if replace(edit table.was_binary, @is_binary) != @is_binary { table.doubt() }

  @last_body += 1
  ids = "{spelled(number, @is_binary)}, '{number}'"
  body = spelled(@last_body, @is_binary)
  new = Row { body: @last_body, last_sent: Filling { value: body, may_be_unknown: false } }
  row = table.rows.put(number, new)
    else return capture.script.add("insert {table.name} ({ids}, {body})\n")

  old_body = spelled(row.body, @is_binary)
  old_row = if table.key is :full { "old row ({ids}, {old_body})" } else { "old key ({ids}, null)" }
  if action == 0 {
    table.rows.swap_remove(number)
    return capture.script.add("delete {table.name} {old_row}\n")
  }

  is_unchanged = action > 2 and table.key is not :full
  if is_unchanged {
    capture.fillings.push(row.last_sent)
    table.rows[number] = row
  }

  capture.script.add("update {table.name} ({ids}, {if is_unchanged { "unchanged" } else { body }})")
  capture.script.add(if table.key is :full or action % 2 == 0 { " {old_row}\n" } else { "\n" })
}
