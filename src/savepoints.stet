// Keeps track of which of a transaction's savepoints have been used, and which rolled back.
import ./undo_log { Rank }

pub data Span { first: Rank, last: Rank }

pub type Savepoints {
  pub readonly highest: Rank = 0,  // No savepoint above this one has been heard of.
  pub readonly rolled_back: List<Span> = [],
  pub readonly used: Set<Rank> = Set(),  // Something was sent under these, even if it's gone since.
}
  claim every at, span in @rolled_back {
    span.first <= span.last <= @highest
      and every earlier in 0..at { @rolled_back[earlier].last < span.first }
  }

pub fn Savepoints.new() -> Savepoints { Savepoints {} }

pub spec fn Savepoints.is_gone(self, savepoint: Rank) -> Bool {
  any span in @rolled_back { span.first <= savepoint <= span.last }
}

pub fn Savepoints.is_rolled_back(self, savepoint: Rank) -> Bool {
  claim result == @is_gone(savepoint)

  at = @rolled_back.partition_point(span => span.last < savepoint)
  @rolled_back.get(at) is some(span) and span.first <= savepoint
}

fn Savepoints.hear_of(edit self, savepoint: Rank) { @highest = max(@highest, savepoint) }

// Takes note that something was sent under a savepoint, or under the transaction's own id.
pub fn Savepoints.use(edit self, savepoint: Rank) {
  @hear_of(savepoint)
  if savepoint != 0 { @used.add(savepoint) }
}

// The savepoints that have begun since this one were nested in it, and go with it.
pub fn Savepoints.roll_back(edit self, savepoint: Rank) {
  proved require not @is_gone(savepoint)
  claim @highest == max(old @highest, savepoint)
  claim every each: Rank {
    @is_gone(each) == ((old self).is_gone(each) or savepoint <= each <= @highest)
  }

  @hear_of(savepoint)
  @rolled_back.truncate(@rolled_back.partition_point(span => span.last < savepoint))
  @rolled_back.push(Span { first: savepoint, last: @highest })
}

// Returns none if the spans overlap, or are out of order.
pub fn Savepoints.restore(rolled_back: [Span], highest: Rank, take used: Set<Rank>) -> Savepoints? {
  var savepoints = Savepoints { used }
  for span in rolled_back {
    if savepoints.is_rolled_back(span.first) or span.last < savepoints.highest { return none }
    savepoints.hear_of(span.last)
    savepoints.roll_back(span.first)
  }

  savepoints.hear_of(highest)
  savepoints
}
