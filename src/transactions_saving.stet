// Saves the assembler, and restores it.
part of transactions

pub fn Assembler.into_saved(take self, edit numbering: saved.Numbering) -> saved.Assembler {
  var open = List<saved.Pending>()
  for xid, pending in take @pending { open.push(pending.into_saved(xid, edit numbering)) }
  saved.Assembler {
    place: @place,
    pending: open,
    committed_layouts: @committed_layouts.map((_, committed) => numbering.description(committed)),
    messages_seen: @messages_seen,
    last_commit: @last_commit,
  }
}

// Returns none if no assembler could have been saved as this.
pub fn Assembler.restore(take stored: saved.Assembler, layouts: [Frozen<Layout>]) -> Assembler? {
  var assembler = Assembler {
    holders: Holders(),
    messages_seen: try Size.of(stored.messages_seen),
    last_commit: stored.last_commit,
  }

  for committed in stored.committed_layouts {
    description = try committed.restored(layouts)
    assembler.committed_layouts[description.layout.table] = description
  }

  for pending in take stored.pending {
    invariant is_index_of(assembler.holders, assembler.pending)

    xid = pending.xid
    if assembler.pending.has(xid) { return none }
    restored = try Pending.restore(pending, layouts)
    register(edit assembler.holders, xid, restored.steps.entries)
    assembler.pending[xid] = restored
  }

  if stored.place is :whole(xid, _) | :block(xid) and not assembler.pending.has(xid) { return none }
  assembler.place = stored.place
  assembler
}

// Adds a transaction to the holders of each savepoint under which it has a change.
fn register(edit holders: Holders, xid: Xid, steps: [Entry<Step>]) {
  claim every id: Xid {
    every holder: Xid {
      holders.has(id, holder)
        == ((old holders).has(id, holder)
          or (holder == xid and id != xid and has_change_at(steps, id -% xid)))
    }
  }

  for entry in steps {
    if entry.rank != 0 and entry.item.is_change() { holders.add(xid +% entry.rank, xid) }
  }
}
