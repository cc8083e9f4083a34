// Which tables `decode` shows. It's asked only about transactions that have committed, so it has no
// say in what's refused, or in what a state keeps of the unfinished ones.
import ./protocol { Layout, Name }
import ./script { TableName }
import ./steps { Step }
import ./transactions { Transaction }

pub type Choice { names_by_schema: Map<Name, Set<Name>> }

spec fn is_name_of(table: TableName, layout: Layout) -> Bool {
  table.name == layout.name
    and table.schema
      == if layout.schema.is_empty() { "pg_catalog".bytes } else { layout.schema[..] }
}

// With no names, everything is shown.
pub fn Choice.new(tables: [TableName]) -> Choice {
  claim result.is_everything() == tables.is_empty()
  claim every layout: Layout {
    result.has(layout) == (tables.is_empty() or any table in tables { is_name_of(table, layout) })
  }

  var names_by_schema = Map<Name, Set<Name>>()
  for table in tables {
    names_by_schema.get_or_insert(table.schema, Set()).add(table.name)
  }

  Choice { names_by_schema }
}

pub fn Choice.is_everything(self) -> Bool { @names_by_schema.is_empty() }

// A table goes by the name in a change's own layout, since it may be renamed.
pub fn Choice.has(self, layout: Layout) -> Bool {
  @is_everything()
    or (@names_by_schema.get(layout.schema_name()) is some(names) and names.has(layout.name))
}

pub fn Choice.shows_step(self, step: Step) -> Bool {
  // No change to a chosen table is hidden, and nothing else is shown.
  claim result == match step {
    :layout(_) => false
    :row(row) => @has(row.layout.value)
    :truncate(tables, _) => @is_everything() or any layout in tables { @has(layout.value) }
  }

  match step {
    :layout(_) => false
    :row(row) => @has(row.layout.value)
    :truncate(tables, _) => @is_everything() or tables.any(layout => @has(layout.value))
  }
}

pub fn Choice.shows(self, transaction: Transaction) -> Bool {
  @is_everything() or transaction.steps.any(step => @shows_step(step))
}
