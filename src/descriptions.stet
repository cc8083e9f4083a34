// Tells a change of layout from a mere description, to decide which layouts a commit publishes.
//
// The server uses one message for both. It describes a table in each transaction that it sends in
// blocks, and again after a rollback. Committing such a repeat mustn't undo another's change.
import ./protocol { Layout }

pub type Standing =
  | repeat               // It's the layout that was committed when it arrived.
  | first(arrival: Int)  // There was none to compare it with. Layouts are numbered as they arrive.
  | change

pub data Description { layout: Frozen<Layout>, standing: Standing }

// Judges a layout against its transaction's own latest for that table, and the committed one.
pub fn standing_of(
  layout: Frozen<Layout>,
  arrival: Int,
  own: Description?,
  committed: Description?,
) -> Standing {
  // Once a transaction has changed a table, even a return to the committed layout is a change.
  if own is some(latest) and (latest.layout == layout or latest.standing is :change) {
    return latest.standing
  }

  if committed?.layout == layout { return :repeat }
  if own is none and committed is none { :first(arrival) } else { :change }
}

// Whether a transaction's latest layout for a table takes the place of the committed one.
pub fn Description.replaces(self, committed: Description?) -> Bool {
  current = committed else return true
  match @standing {
    :repeat => false
    :first(arrival) => current.standing is :first(earlier) and earlier < arrival
    :change => true
  }
}
