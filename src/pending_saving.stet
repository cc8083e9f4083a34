// Saves a pending transaction, and restores it.
part of pending

pub fn Pending.into_saved(take self, xid: Xid, edit numbering: saved.Numbering) -> saved.Pending {
  // The layouts are saved in the order that they came, which keeps a rollback's work small.
  var layouts = List<Entry<saved.Description>>(), taken = Map<Oid, Int>()
  for entry in @described.entries {
    own = @layouts.get(entry.item)?.entries.get(taken.get(entry.item) else 0)
      else panic("a table has a layout for each time that it was described")
    layouts.push(Entry { rank: own.rank, item: numbering.description(own.item) })
    taken.increment(entry.item)
  }

  var steps = List<Entry<saved.Step>>()
  for entry in take (take @steps).into_entries() {
    steps.push(Entry { rank: entry.rank, item: saved_step(take entry.item, edit numbering) })
  }

  saved.Pending {
    xid,
    steps,
    layouts,
    rolled_back: @savepoints.rolled_back,
    highest: @savepoints.highest,
    used: @savepoints.used,
  }
}

pub fn Pending.restore(take stored: saved.Pending, layouts: [Frozen<Layout>]) -> Pending? {
  var pending = Pending(try Savepoints.restore(stored.rolled_back, stored.highest, stored.used))
  for entry in stored.layouts {
    pending.describe(entry.rank, try entry.item.restored(layouts))
  }

  for entry in take stored.steps {
    pending.hold(entry.rank, try restored_step(take entry.item, layouts))
  }

  pending
}

fn saved_step(take step: Step, edit numbering: saved.Numbering) -> saved.Step {
  match take step {
    :layout(description) => :layout(numbering.description(description))
    :row(RowStep { layout, change, arrival }) => :row(numbering.number(layout), change, arrival)
    :truncate(tables, options) => :truncate(tables.map(layout => numbering.number(layout)), options)
  }
}

fn restored_step(take step: saved.Step, layouts: [Frozen<Layout>]) -> Step? {
  match take step {
    :layout(description) => :layout(try description.restored(layouts))
    :row(number, change, arrival) => {
      layout = try layouts.get(number)
      if change.fits(layout.value) { :row(RowStep { layout, change, arrival }) } else { none }
    }
    :truncate(numbers, options) => {
      var tables = List<Frozen<Layout>>()
      for number in numbers { tables.push(try layouts.get(number)) }
      :truncate(tables, options)
    }
  }
}
