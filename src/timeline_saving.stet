// Saves the timeline, and restores it.
part of timeline

pub fn Timeline.into_saved(take self, edit numbering: saved.Numbering) -> saved.Timeline {
  histories = @histories.map((table, history) => saved.History {
    table,
    versions: history.versions.map(version => saved.Version {
      description: numbering.description(version.description),
      since: version.since,
    }),
    reached: history.memory_at,
    origin: history.origin.map(layout => numbering.number(layout)),
  })

  saved.Timeline { tables: (take @memory).into_saved(edit numbering), histories }
}

// Returns none if no timeline could have been saved as this.
pub fn Timeline.restore(take stored: saved.Timeline, layouts: [Frozen<Layout>]) -> Timeline? {
  var timeline = Timeline { memory: try Memory.restore(take stored.tables, layouts) }
  for history in stored.histories {
    timeline.histories[history.table] = try History.restore(history, layouts)
  }

  timeline
}

fn History.restore(stored: saved.History, layouts: [Frozen<Layout>]) -> History? {
  var history = History {}
  for version in stored.versions {
    history.add(try version.description.restored(layouts), version.since)
  }

  if not 0 <= stored.reached <= history.versions.size { return none }
  history.memory_at = stored.reached
  if stored.origin is some(number) { history.origin = try layouts.get(number) }
  history
}
