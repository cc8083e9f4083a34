// A plain model of two tables that keep swapping names, read through one state by runs that choose
// different ones. It knows each row's true value, and whether the change that sent it was shown.
import random { Rng }

pub data Capture { chosen: List<Text>, script: Text = "", changes: List<Text> = [] }

data Row { value: Int, was_shown: Bool }
data Table { name: Text, rows: Map<Int, Row> = Map() }

type Database { tables: List<Table>, last_value: Int = 0, rng: Rng }

pub fn run(seed: u32) -> List<Capture> {
  var database = Database {
    tables: [Table { name: "t" }, Table { name: "u" }],
    rng: random.new(seed),
  }

  var captures = List<Capture>()
  for xid in 1..=6 {
    chosen: List<List<Text>> = [[], ["t"], ["u"]]
    var capture = Capture { chosen: chosen[database.rng.below(3)] }
    capture.script.add("begin {xid} lsn 0/{xid}\n")
    database.describe(edit capture)
    for _ in 0..database.rng.below(30) { database.step(edit capture) }
    capture.script.add("commit\n")
    captures.push(capture)
  }

  captures
}

fn Database.describe(self, edit capture: Capture) {
  for oid, table in @tables {
    capture.script.add("table {table.name} (id int4 key, a text) oid {oid}\n")
  }
}

fn Database.step(edit self, edit capture: Capture) {
  if @rng.below(10) == 0 {
    for edit table in @tables {
      table.name = if table.name == "t" { "u" } else { "t" }
    }

    return @describe(edit capture)
  }

  (id, new_id, action) = (@rng.below(3), @rng.below(3), @rng.below(20))
  edit table = @tables[@rng.below(2)]
  name = copy table.name
  is_shown = capture.chosen.is_empty() or capture.chosen.has(name)
  @last_value += 1
  (statement, line) = match (action, table.rows.swap_remove(id)) {
    (0, _) => {
      table.rows.clear()
      ("truncate {name}", "TRUNCATE public.{name}")
    }
    (_, none) => {
      table.rows[id] = Row { value: @last_value, was_shown: is_shown }
      ("insert {name} ({id}, {@last_value})", "INSERT public.{name} id='{id}' a='{@last_value}'")
    }
    (1..=3, _) => ("delete {name} old key ({id}, null)", "DELETE public.{name} OLD KEY id='{id}'")
    (4..=8, _) => {
      table.rows[id] = Row { value: @last_value, was_shown: is_shown }
      ("update {name} ({id}, {@last_value})", "UPDATE public.{name} id='{id}' a='{@last_value}'")
    }
    (_, some(row)) => {
      table.rows[new_id] = Row { ..row, was_shown: row.was_shown and is_shown }
      filling = if row.was_shown { "'{row.value}'" } else { "unknown" }
      (
        "update {name} ({new_id}, unchanged) old key ({id}, null)",
        "UPDATE public.{name} id='{new_id}' a=unchanged({filling}) OLD KEY id='{id}'",
      )
    }
  }

  capture.script.add("{statement}\n")
  if is_shown { capture.changes.push(line) }
}
