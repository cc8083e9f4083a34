// Tells a change of layout from a mere description, to decide which layouts a commit publishes.
//
// The server uses one message for both. It describes a table in each transaction that it sends in
// blocks, and again after a rollback. Committing such a repeat mustn't undo another's change.
import ./protocol { Layout }

pub type Standing =
  | repeat               // It's the layout that was committed when it arrived.
  | first(arrival: Int)  // There was none to compare it with. Messages are numbered as they arrive.
  | change

pub data Description { layout: Frozen<Layout>, standing: Standing }

// Judges a layout against its transaction's own latest for that table, and the committed one.
pub fn standing_of(
  layout: Frozen<Layout>,
  arrival: Int,
  own: Description?,
  committed: Description?,
) -> Standing {
  // Only a layout that's new to its transaction, and to the others, starts a change.
  claim (result is :change)
    == if own is some(latest) {
      latest.standing is :change or (latest.layout != layout and committed?.layout != layout)
    } else {
      committed is some(current) and current.layout != layout
    }

  // Saying a layout again doesn't make it any newer.
  claim if own is some(latest) and latest.layout == layout {
    result == latest.standing
  } else {
    (result is :first(_)) == (own is none and committed is none)
      and if result is :first(number) { number == arrival }
  }

  // Once a transaction has changed a table, even a return to the committed layout is a change.
  if own is some(latest) and (latest.layout == layout or latest.standing is :change) {
    return latest.standing
  }

  if committed?.layout == layout { return :repeat }
  if own is none and committed is none { :first(arrival) } else { :change }
}

// Whether a transaction's latest layout for a table takes the place of the committed one.
pub fn Description.replaces(self, committed: Description?) -> Bool {
  // No change is lost, and no table is left without a layout.
  claim if @standing is :change or committed is none { result }

  // Anything else only ever replaces a first layout that arrived before it did.
  claim if @standing is not :change and committed is some(current) {
    result
      == (@standing is :first(later) and current.standing is :first(earlier) and earlier < later)
  }

  current = committed else return true
  match @standing {
    :repeat => false
    :first(arrival) => current.standing is :first(earlier) and earlier < arrival
    :change => true
  }
}
