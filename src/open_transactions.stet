// The transactions that have started and not ended. Every change to one goes through this module,
// which keeps the index of who holds a change under each savepoint's id.
import ./descriptions { Description }
import ./holders { Holders }
import ./pending { Pending }
import ./protocol { Content, Oid, Xid }
import ./steps { Step }
import ./undo_log { Entry, Rank, UndoLog }

pub type OpenTransactions { pub readonly by_id: Map<Xid, Pending> = Map(), holders: Holders }
  claim is_index_of(@holders, @by_id)

// Whether a transaction holds a row or a truncate under a savepoint's id.
spec fn holds_change(open: Map<Xid, Pending>, xid: Xid, savepoint: Xid) -> Bool {
  savepoint != xid
    and open.get(xid) is some(pending)
    and has_change_at(pending.steps.entries, savepoint -% xid)
}

spec fn has_change_at(steps: [Entry<Step>], rank: Rank) -> Bool {
  any entry in steps {
    entry.rank == rank and entry.item is :row(_) | :truncate(_, _)
  }
}

spec fn is_index_of(holders: Holders, open: Map<Xid, Pending>) -> Bool {
  opaque

  every savepoint: Xid {
    every xid: Xid {
      holders.has(savepoint, xid) == holds_change(open, xid, savepoint)
    }
  }
}

pub fn OpenTransactions.new() -> OpenTransactions { OpenTransactions { holders: Holders() } }

pub fn OpenTransactions.has(self, xid: Xid) -> Bool { @by_id.has(xid) }

pub fn OpenTransactions.get(self, xid: Xid) -> read Pending? { @by_id.get(xid) }

// Whether any transaction holds a row or a truncate under a savepoint's id.
pub spec fn OpenTransactions.has_change_under(self, savepoint: Xid) -> Bool {
  any holder: Xid { holds_change(@by_id, holder, savepoint) }
}

// Whether an id is that of an open transaction, or of a savepoint under which one holds a change.
pub fn OpenTransactions.is_in_use(self, id: Xid) -> Bool {
  claim result == (@has(id) or @has_change_under(id))

  @by_id.has(id) or @holders.has_any(id)
}

pub fn OpenTransactions.insert(edit self, xid: Xid, take pending: Pending) {
  proved require not @has(xid)

  register(edit @holders, xid, pending.steps.entries)
  @by_id[xid] = pending
}

pub fn OpenTransactions.remove(edit self, xid: Xid) -> Pending? {
  pending = try @by_id.swap_remove(xid)
  unregister(edit @holders, xid, pending.steps, undo_log.first_savepoint)
  pending
}

pub fn OpenTransactions.add_content(
  edit self,
  xid: Xid,
  owner: Xid?,
  take content: Content,
  arrival: Int,
  committed: Map<Oid, Description>,
) {
  // The assembler's proof takes twice as long without this, and the claim on `Pending.add`.
  claim if succeeds {
    (old @by_id).get(xid) is some(before)
      and @by_id.get(xid) is some(after)
      and after.savepoints.highest == max(before.savepoints.highest, (owner else xid) -% xid)
  }

  is_change = content is not :layout(_)
  edit pending = @by_id.get(xid) else panic("the current transaction is pending")
  pending.add(pending.rank_of(xid, owner), content, arrival, committed)
  if is_change and owner is some(savepoint) and savepoint != xid { @holders.add(savepoint, xid) }
}

pub fn OpenTransactions.skip_row(edit self, xid: Xid, owner: Xid?) {
  edit pending = @by_id.get(xid) else panic("the current transaction is pending")
  pending.skip_row(pending.rank_of(xid, owner))
}

// There's nothing to discard if the transaction was never sent, or the savepoint has already gone.
pub fn OpenTransactions.roll_back(edit self, xid: Xid, savepoint: Xid) {
  proved require savepoint != xid

  edit pending = @by_id.get(xid) else return
  rank = undo_log.rank(xid, savepoint)
  if pending.savepoints.is_rolled_back(rank) { return }
  unregister(edit @holders, xid, pending.steps, rank)
  pending.roll_back(rank)
}

pub fn OpenTransactions.into_map(take self) -> Map<Xid, Pending> { take @by_id }

// Adds a transaction to the holders of each savepoint under which it has a change.
fn register(edit holders: Holders, xid: Xid, steps: [Entry<Step>]) {
  claim every id: Xid {
    every holder: Xid {
      holders.has(id, holder)
        == ((old holders).has(id, holder)
          or (holder == xid and id != xid and has_change_at(steps, id -% xid)))
    }
  }

  for entry in steps {
    if entry.rank != 0 and entry.item.is_change() { holders.add(xid +% entry.rank, xid) }
  }
}

// Takes a transaction off the holders of a savepoint, and of those after it.
fn unregister(edit holders: Holders, xid: Xid, steps: UndoLog<Step>, savepoint: Rank) {
  claim every id: Xid {
    every holder: Xid {
      holders.has(id, holder)
        == ((old holders).has(id, holder)
          and not (holder == xid
            and savepoint <= id -% xid
            and steps.entries.any(entry => entry.rank == id -% xid)))
    }
  }

  for entry in steps.entries[steps.start_of(savepoint)..] {
    if entry.rank >= savepoint { holders.remove(xid +% entry.rank, xid) }
  }
}
