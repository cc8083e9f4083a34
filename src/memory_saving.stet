// Saves the memory, and restores it.
part of memory

pub fn Memory.into_saved(take self, edit numbering: saved.Numbering) -> List<saved.Table> {
  var tables = List<saved.Table>()
  for _, table in take @tables {
    layout = numbering.number(table.layout)
    var rows = List<KnownRow>()
    for _, row in take table.rows { rows.push(row) }
    tables.push(saved.Table { layout, rows })
  }

  tables
}

// Returns none if no memory could have been saved as this.
pub fn Memory.restore(take tables: List<saved.Table>, layouts: [Frozen<Layout>]) -> Memory? {
  var memory = Memory()
  for stored in take tables {
    var table = Table(try layouts.get(stored.layout))
    for row in take stored.rows {
      if row.size > table.layout.columns.size { return none }
      key = try table.key_of(row)
      _ = table.put(key, row)
    }

    memory.tables[table.layout.table] = table
  }

  memory
}
