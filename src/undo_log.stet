// A list of what a transaction has done, from which a savepoint's part can be rolled back.
import ./protocol { Xid }

// Says which savepoint something was done in. The transaction itself has rank 0.
//
// The server hands out ids in order, and gives a savepoint its id before any that's inside it. So
// when a savepoint is rolled back, those of higher rank are the ones that were nested in it. This
// holds even if the outer savepoint changed nothing itself, or did so only after an inner one.
pub type Rank = u32

// Every savepoint is at this rank or above.
pub const first_savepoint: Rank = 1

// Ids wrap around, so they're compared by their distance from the transaction's own.
pub fn rank(transaction: Xid, savepoint: Xid) -> Rank { savepoint -% transaction }

pub data Entry<T> { rank: Rank, item: T }

pub type UndoLog<T> {
  pub readonly entries: List<Entry<T>>,
  // For each entry, the highest rank up to there. A rollback uses it to leave older entries alone,
  // since a long transaction may have thousands of rollbacks.
  peaks: List<Rank>,
}
  claim @peaks.size == @entries.size
  claim every at in 0..@peaks.size {
    every earlier in 0..=at { @entries[earlier].rank <= @peaks[at] }
  }

pub fn UndoLog.new<T>() -> UndoLog<T> {
  claim result.entries.is_empty()

  UndoLog { entries: [], peaks: [] }
}

pub fn UndoLog.push(edit self, take entry: Entry<T>) {
  claim identical(@entries, old @entries + [old entry])

  @peaks.push(max(entry.rank, @peaks.last() else 0))
  @entries.push(entry)
}

// Where the entries that a savepoint's rollback would remove begin.
pub fn UndoLog.start_of(self, savepoint: Rank) -> Size {
  claim result <= @entries.size
  claim every at in 0..result { @entries[at].rank < savepoint }

  var start = @peaks.size
  while start > 0 and @peaks[start - 1] >= savepoint { start -= 1 }
  start
}

// Removes what was done in a savepoint, and in those that were nested in it.
pub fn UndoLog.roll_back(edit self, savepoint: Rank) {
  claim identical(@entries, (old @entries).filter(entry => entry.rank < savepoint))

  start = @start_of(savepoint)
  @peaks.truncate(start)
  recent = @entries.split_off(start)
  for entry in take recent {
    if entry.rank < savepoint { @push(entry) }
  }
}

pub fn UndoLog.into_items(take self) -> List<T> {
  claim identical(result, (old @entries).map(entry => entry.item))

  var items = List<T>()
  for entry in take @entries { items.push(take entry.item) }
  items
}

pub fn UndoLog.into_entries(take self) -> List<Entry<T>> { take @entries }
