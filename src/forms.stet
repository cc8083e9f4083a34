// Counts the values that a table's remembered rows have in text and in binary, column by column.
//
// Each connection chooses one form, but a type that has no binary form is always sent as text.
import ./protocol { Cell, Value }

pub data Tally { text: Int = 0, binary: Int = 0 }

// Whether any of the values that are counted is in the other form than this cell.
pub fn Tally.has_other_form_than(self, cell: Cell) -> Bool {
  match cell {
    :sent(:text(_)) => @binary > 0
    :sent(:binary(_)) => @text > 0
    :sent(:null) | :unchanged => false
  }
}

pub spec fn is_text(row: [Value?], at: Int) -> Bool { row.get(at) is some(some(:text(_))) }
pub spec fn is_binary(row: [Value?], at: Int) -> Bool { row.get(at) is some(some(:binary(_))) }

// Counts a row in with 1, or out with -1.
pub fn count_row(edit tallies: [Tally], row: [Value?], sign: Int) {
  require row.size <= tallies.size, sign is 1 | -1
  claim every at, tally in tallies {
    tally.text == (old tallies)[at].text + (if is_text(row, at) { sign } else { 0 })
      and tally.binary == (old tallies)[at].binary + (if is_binary(row, at) { sign } else { 0 })
  }

  for at, value in row {
    if value is some(:text(_)) { tallies[at].text += sign }
    if value is some(:binary(_)) { tallies[at].binary += sign }
  }
}
