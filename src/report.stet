// The lines that `decode` prints.
import ./literals { put_name, put_value }
import ./protocol { Cell, Column, Layout, OldRow, RowChange, TruncateOptions, Value }
import ./transactions { Transaction }

pub fn put_begin(edit out: List<u8>, transaction: Transaction) {
  out.extend("BEGIN {transaction.xid}\n")
}

pub fn put_commit(edit out: List<u8>, transaction: Transaction) {
  lsn = literals.lsn_text(transaction.commit.lsn)
  time = literals.time_text(transaction.commit.time)
  out.extend("COMMIT {transaction.xid} lsn {lsn} time {time}\n")
}

table verb(change: RowChange) -> Str {
  :insert(_)    => "  INSERT "
  :update(_, _) => "  UPDATE "
  :delete(_)    => "  DELETE "
}

spec fn is_shown(change: RowChange, at: Int, column: Column, cell: Cell) -> Bool {
  (change.new_row() is some(row) and row.get(at) == cell)
    or (change.old_row() is some(earlier)
      and earlier.covers(at, column)
      and earlier.cells.get(at) == cell)
}

// `before` has what was known of each column before the change.
pub fn put_row_change(edit out: List<u8>, layout: Layout, change: RowChange, before: [Value?]) {
  require change.fits(layout), before.size == layout.columns.size

  // A cell is printed under its own column's name, and filled in from that column.
  claim before put_field(_, name, cell, known) {
    any at, column in layout.columns {
      name == column.name and known == before[at] and is_shown(change, at, column, cell)
    }
  }

  // No text or binary value is left out, whichever row it's in and however that's marked.
  claim if change.new_row() is some(row) {
    every at, cell in row { put_field(name: layout.columns[at].name, cell: cell) called }
  }

  claim if change.old_row() is some(row) {
    every at, cell in row.cells {
      if cell is :sent(:text(_) | :binary(_)) {
        put_field(name: layout.columns[at].name, cell: cell) called
      }
    }
  }

  out.extend(verb(change))
  put_table(edit out, layout)
  if change.new_row() is some(row) {
    for at, cell in row {
      put_field(edit out, layout.columns[at].name, cell, before[at])
    }
  }

  if change.old_row() is some(row) {
    out.extend(if row.is_whole { " OLD ROW" } else { " OLD KEY" })
    for at, column in layout.columns {
      if row.covers(at, column) { put_field(edit out, column.name, row.cells[at], before[at]) }
    }
  }

  out.push('\n')
}

pub fn put_truncate(edit out: List<u8>, tables: [Frozen<Layout>], options: TruncateOptions) {
  out.extend("  TRUNCATE")
  for at, layout in tables {
    out.extend(if at == 0 { " " } else { ", " })
    put_table(edit out, layout.value)
  }

  if options.restart_identity { out.extend(" RESTART IDENTITY") }
  if options.cascade { out.extend(" CASCADE") }
  out.push('\n')
}

fn put_table(edit out: List<u8>, layout: Layout) {
  put_name(edit out, layout.schema_name())
  out.push('.')
  put_name(edit out, layout.name)
}

fn put_field(edit out: List<u8>, name: [u8], cell: Cell, before: Value?) {
  claim put_cell.calls.size == 1 and put_cell(cell: cell, before: before) called

  out.push(' ')
  put_name(edit out, name)
  out.push('=')
  put_cell(edit out, cell, before)
}

// The server never leaves out a null, so a null that's known of such a column isn't its value.
spec fn filling_from(before: Value?) -> Value? {
  if before is some(:null) { none } else { before }
}

spec fn shows(text: [u8], cell: Cell, before: Value?) -> Bool {
  if cell is :sent(value) { return literals.spells(text, value) }
  filling = literals.inside(text, "unchanged(".bytes, ')') else return false
  if filling_from(before) is some(known) {
    literals.spells(filling, known)
  } else {
    filling == "unknown".bytes
  }
}

// Empty and unknown stay distinct inside `unchanged(…)` too, as do any two values.
pub proof fn cells_never_look_alike(text: [u8], one: (Cell, Value?), other: (Cell, Value?)) {
  claim if shows(text, one.0, one.1) and shows(text, other.0, other.1) {
    one.0 == other.0 and if one.0 is :unchanged { filling_from(one.1) == filling_from(other.1) }
  }
}

fn put_cell(edit out: List<u8>, cell: Cell, before: Value?) {
  spec printed_at = (old out).size

  // Null, empty, unchanged and unknown each have a spelling that nothing else has.
  claim (out[printed_at..] == "null".bytes) == (cell is :sent(:null))
  claim (out[printed_at..] == "''".bytes) == (cell is :sent(:text(text)) and text.is_empty())
  claim out[printed_at..].starts_with("unchanged(") == (cell is :unchanged)
  claim (out[printed_at..] == "unchanged(unknown)".bytes)
    == (cell is :unchanged and filling_from(before) is none)

  // Null is never filled in.
  claim out[printed_at..] != "unchanged(null)".bytes

  // What's printed reads back as the value that was sent, or as the one that was filled in.
  claim (old out).is_prefix_of(out) and shows(out[printed_at..], cell, before)

  match cell {
    :sent(value) => put_value(edit out, value)
    :unchanged => {
      out.extend("unchanged(")
      match before {
        none | some(:null) => out.extend("unknown")
        some(value) => put_value(edit out, value)
      }

      out.push(')')
    }
  }
}
