// Saves the assembler, and restores it.
part of transactions

pub fn Assembler.into_saved(take self, edit numbering: saved.Numbering) -> saved.Assembler {
  var open = List<saved.Pending>()
  for xid, pending in take (take @pending).into_map() {
    open.push(pending.into_saved(xid, edit numbering))
  }

  saved.Assembler {
    place: @place,
    pending: open,
    committed_layouts: @committed_layouts.map((_, committed) => numbering.description(committed)),
    messages_seen: @messages_seen,
    last_commit: @last_commit,
  }
}

// Returns none if no assembler could have been saved as this.
pub fn Assembler.restore(take stored: saved.Assembler, layouts: [Frozen<Layout>]) -> Assembler? {
  var assembler = Assembler {
    pending: OpenTransactions(),
    messages_seen: try Size.of(stored.messages_seen),
    last_commit: stored.last_commit,
  }

  for committed in stored.committed_layouts {
    description = try committed.restored(layouts)
    assembler.committed_layouts[description.layout.table] = description
  }

  for pending in take stored.pending {
    xid = pending.xid
    if assembler.pending.has(xid) { return none }
    assembler.pending.insert(xid, try Pending.restore(pending, layouts))
  }

  if stored.place is :whole(xid, _) | :block(xid) and not assembler.pending.has(xid) { return none }
  assembler.place = stored.place
  assembler
}
