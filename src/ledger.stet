// Keeps track of which transactions have been printed.
import ./protocol { Lsn, Xid }

pub type Ledger { printed: Map<Lsn, Xid> = Map() }

pub fn Ledger.new() -> Ledger { Ledger {} }

// Ids wrap around, so it takes the position too to name a transaction.
pub fn Ledger.has_printed(self, xid: Xid, lsn: Lsn) -> Bool { @printed.get(lsn) == xid }

pub fn Ledger.record(edit self, xid: Xid, lsn: Lsn) { @printed[lsn] = xid }
