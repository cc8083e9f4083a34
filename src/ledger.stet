// Keeps track of which transactions have been printed, and which are known to be missing.
import sorted { SortedMap }
import ./protocol { Lsn, Xid }
import ./saved

pub type Ledger {
  printed: Map<Lsn, Xid> = Map(),
  printed_ids: Set<Xid> = Set(),
  // Whole transactions that were cut off and haven't been printed, with where each is to commit.
  pub readonly missing: Map<Xid, Lsn> = Map(),
  missing_in_order: SortedMap<(Lsn, Xid), ()>,  // So that a commit needn't go through them all.
}
  claim @missing_in_order.is_valid()
  claim every xid, lsn in @missing { @missing_in_order.has((lsn, xid)) }
  claim every entry in @missing_in_order.entries() { @missing.get(entry.key.1) == entry.key.0 }

pub fn Ledger.new() -> Ledger { Ledger { missing_in_order: SortedMap() } }

// Ids wrap around, so it takes the position too to name a transaction.
pub fn Ledger.has_printed(self, xid: Xid, lsn: Lsn) -> Bool { @printed.get(lsn) == xid }

pub fn Ledger.has_printed_id(self, xid: Xid) -> Bool { @printed_ids.has(xid) }

pub fn Ledger.record(edit self, xid: Xid, lsn: Lsn) {
  @printed[lsn] = xid
  @printed_ids.add(xid)
  @stop_awaiting(xid)
}

// If a transaction has announced several positions, the lowest counts.
pub fn Ledger.miss(edit self, xid: Xid, lsn: Lsn) {
  if @missing.get(xid) is some(earlier) and earlier <= lsn { return }
  @stop_awaiting(xid)
  @missing[xid] = lsn
  _ = @missing_in_order.put((lsn, xid), ())
}

// Returns a missing transaction that this commit would overtake.
pub fn Ledger.overtaken_by(self, xid: Xid, lsn: Lsn) -> Xid? {
  claim if result is some(other) {
    other != xid and @missing.get(other) is some(announced) and announced <= lsn
  } else {
    every other, announced in @missing { other == xid or lsn < announced }
  }

  for entry in @missing_in_order.iter() {
    (announced, other) = entry.key
    if other != xid {
      return if announced <= lsn { other } else { none }
    }
  }

  none
}

pub fn Ledger.stop_awaiting(edit self, xid: Xid) {
  if @missing.swap_remove(xid) is some(lsn) { _ = @missing_in_order.remove((lsn, xid)) }
}

pub fn Ledger.into_saved(take self) -> saved.Ledger {
  saved.Ledger { printed: take @printed, missing: take @missing }
}

pub fn Ledger.restore(stored: saved.Ledger) -> Ledger {
  var ledger = Ledger()
  for lsn, xid in stored.printed { ledger.record(xid, lsn) }
  for xid, lsn in stored.missing { ledger.miss(xid, lsn) }
  ledger
}
