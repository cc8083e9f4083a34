// The form in which a state is saved. It leaves out whatever can be worked out again.
//
// Many rows share one layout, so each layout is saved once, and named by its number elsewhere. A
// field's name is part of the format, so some differ from those that the program uses.
import ./descriptions { Standing }
import ./protocol { Layout, Lsn, Oid, RowChange, TruncateOptions, Value, Xid }
import ./resume { Misfit }
import ./savepoints { Span }
import ./transactions { Place }
import ./undo_log { Entry, Rank }

pub type LayoutNumber = Int

pub data Description { layout: LayoutNumber, standing: Standing }

pub data Table { layout: LayoutNumber, rows: List<List<Value?>> }

pub data Version { description: Description, since: Int }

// `reached` is the number of the version that the memory is at.
pub data History { table: Oid, versions: List<Version>, reached: Int, origin: LayoutNumber? }

pub data Timeline { tables: List<Table>, histories: List<History> }

pub type Step =
  | layout(Description)
  | row(layout: LayoutNumber, change: RowChange, arrival: Int)
  | truncate(List<LayoutNumber>, TruncateOptions)

pub data Pending {
  xid: Xid,
  steps: List<Entry<Step>>,
  layouts: List<Entry<Description>>,
  rolled_back: List<Span>,
  highest: Rank,
  // An older state lacks this, and knows only of those that it still holds.
  used: Set<Rank> = Set(),
}

pub data Assembler {
  place: Place,
  pending: List<Pending>,
  committed_layouts: List<Description>,
  messages_seen: Int,
  last_commit: Lsn?,
}

pub data Ledger { printed: Map<Lsn, Xid>, missing: Map<Xid, Lsn> }

pub data Resumer {
  assembler: Assembler,
  ledger: Ledger,
  cut_off: Map<Xid, Bool>,  // True for a known replay.
  widths: Set<(Oid, Int)>,
  misfits: Map<Xid, Misfit>,
}

// Numbers the layouts of a state that's being saved.
pub type Numbering { numbers: Map<Frozen<Layout>, LayoutNumber> = Map() }

pub fn Numbering.new() -> Numbering { Numbering {} }

pub fn Numbering.number(edit self, layout: Frozen<Layout>) -> LayoutNumber {
  next = @numbers.size
  @numbers.get_or_insert(layout, next)
}

pub fn Numbering.description(edit self, description: descriptions.Description) -> Description {
  Description { layout: @number(description.layout), standing: description.standing }
}

// Lists the layouts by their numbers.
pub fn Numbering.layouts(self) -> List<Frozen<Layout>> { @numbers.keys() }

pub fn Description.restored(self, layouts: [Frozen<Layout>]) -> descriptions.Description? {
  descriptions.Description { layout: try layouts.get(@layout), standing: @standing }
}
