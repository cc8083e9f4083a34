// Counts the values that a table's remembered rows have in text and in binary, column by column.
//
// Each connection chooses one form, but a type that has no binary form is always sent as text.
import ./protocol { Cell, Value }

pub data Tally { text: Int = 0, binary: Int = 0 }

// Whether any of the values that are counted is in the other form than this cell.
pub fn Tally.has_other_form_than(self, cell: Cell) -> Bool {
  match cell {
    :sent(:text(_)) => @binary > 0
    :sent(:binary(_)) => @text > 0
    :sent(:null) | :unchanged => false
  }
}

pub spec fn is_text(row: [Value?], at: Int) -> Bool { row.get(at) is some(some(:text(_))) }
pub spec fn is_binary(row: [Value?], at: Int) -> Bool { row.get(at) is some(some(:binary(_))) }

// Whether a row is added to those that are counted, or taken from them.
pub type Adjustment = add | subtract

spec fn adjusted(count: Int, adjustment: Adjustment, is_counted: Bool) -> Int {
  if adjustment is :add { count + Int(is_counted) } else { count - Int(is_counted) }
}

pub fn count_row(edit tallies: [Tally], row: [Value?], adjustment: Adjustment) {
  require row.size <= tallies.size
  claim every at, tally in tallies {
    tally.text == adjusted((old tallies)[at].text, adjustment, is_text(row, at))
      and tally.binary == adjusted((old tallies)[at].binary, adjustment, is_binary(row, at))
  }

  // A count that moves by one is known not to overflow, where adding a signed number wouldn't be.
  for at, value in row {
    match (value, adjustment) {
      (some(:text(_)), :add) => tallies[at].text += 1
      (some(:text(_)), :subtract) => tallies[at].text -= 1
      (some(:binary(_)), :add) => tallies[at].binary += 1
      (some(:binary(_)), :subtract) => tallies[at].binary -= 1
      (some(:null) | none, _) => {}
    }
  }
}
