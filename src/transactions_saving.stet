// Saves the assembler, and restores it.
part of transactions

pub fn Assembler.into_saved(take self, edit numbering: saved.Numbering) -> saved.Assembler {
  var open = List<saved.Pending>()
  for xid, pending in take @pending { open.push(pending.into_saved(xid, edit numbering)) }
  saved.Assembler {
    place: @place,
    pending: open,
    committed_layouts: @committed_layouts.map((_, committed) => numbering.description(committed)),
    messages_seen: @messages_seen,
    last_commit: @last_commit,
  }
}

// Returns none if no assembler could have been saved as this.
pub fn Assembler.restore(take stored: saved.Assembler, layouts: [Frozen<Layout>]) -> Assembler? {
  var assembler = Assembler {
    holders: Holders(),
    messages_seen: try Size.of(stored.messages_seen),
    last_commit: stored.last_commit,
  }

  for committed in stored.committed_layouts {
    description = try committed.restored(layouts)
    assembler.committed_layouts[description.layout.table] = description
  }

  for pending in take stored.pending {
    invariant is_index_of(assembler.holders, assembler.pending)

    xid = pending.xid
    if assembler.pending.has(xid) { return none }
    restored = try Pending.restore(pending, layouts)
    register(edit assembler.holders, xid, restored.steps.entries)
    assembler.pending[xid] = restored
  }

  if stored.place is :whole(xid, _) | :block(xid) and not assembler.pending.has(xid) { return none }
  assembler.place = stored.place
  assembler
}

// Adds a transaction to the holders of each savepoint under which it has a change.
fn register(edit holders: Holders, xid: Xid, steps: [Entry<Step>]) {
  claim every id: Xid {
    every holder: Xid {
      holders.has(id, holder)
        == ((old holders).has(id, holder)
          or (holder == xid and id != xid and has_change_at(steps, id -% xid)))
    }
  }

  for entry in steps {
    if entry.rank != 0 and entry.item.is_change() { holders.add(xid +% entry.rank, xid) }
  }
}

fn Pending.into_saved(take self, xid: Xid, edit numbering: saved.Numbering) -> saved.Pending {
  // The layouts are saved in the order that they came, which keeps a rollback's work small.
  var layouts = List<Entry<saved.Description>>(), taken = Map<Oid, Int>()
  for entry in @described.entries {
    own = @layouts.get(entry.item)?.entries.get(taken.get(entry.item) else 0)
      else panic("a table has a layout for each time that it was described")
    layouts.push(Entry { rank: own.rank, item: numbering.description(own.item) })
    taken.increment(entry.item)
  }

  var steps = List<Entry<saved.Step>>()
  for entry in take (take @steps).into_entries() {
    steps.push(Entry { rank: entry.rank, item: saved_step(take entry.item, edit numbering) })
  }

  saved.Pending {
    xid,
    steps,
    layouts,
    rolled_back: @savepoints.rolled_back,
    highest: @savepoints.highest,
    used: @savepoints.used,
  }
}

fn Pending.restore(take stored: saved.Pending, layouts: [Frozen<Layout>]) -> Pending? {
  var pending = Pending(try Savepoints.restore(stored.rolled_back, stored.highest, stored.used))
  for entry in stored.layouts {
    pending.describe(entry.rank, try entry.item.restored(layouts))
  }

  for entry in take stored.steps {
    pending.hold(entry.rank, try restored_step(take entry.item, layouts))
  }

  pending
}

fn saved_step(take step: Step, edit numbering: saved.Numbering) -> saved.Step {
  match take step {
    :layout(description) => :layout(numbering.description(description))
    :row(RowStep { layout, change, arrival }) => :row(numbering.number(layout), change, arrival)
    :truncate(tables, options) => :truncate(tables.map(layout => numbering.number(layout)), options)
  }
}

fn restored_step(take step: saved.Step, layouts: [Frozen<Layout>]) -> Step? {
  match take step {
    :layout(description) => :layout(try description.restored(layouts))
    :row(number, change, arrival) => {
      layout = try layouts.get(number)
      if change.fits(layout.value) { :row(RowStep { layout, change, arrival }) } else { none }
    }
    :truncate(numbers, options) => {
      var tables = List<Frozen<Layout>>()
      for number in numbers { tables.push(try layouts.get(number)) }
      :truncate(tables, options)
    }
  }
}
