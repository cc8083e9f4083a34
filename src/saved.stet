// The form in which a state is saved. It leaves out whatever can be worked out again.
//
// Many rows share one layout, so each layout is saved once, and named by its number elsewhere.
import ./descriptions { Standing }
import ./protocol { Layout, Oid, Value }

pub type LayoutNumber = Int

pub data Description { layout: LayoutNumber, standing: Standing }

pub data Table { layout: LayoutNumber, rows: List<List<Value?>> }

pub data Version { description: Description, since: Int }

pub data History { table: Oid, versions: List<Version>, reached: Int, origin: LayoutNumber? }

pub data Timeline { tables: List<Table>, histories: List<History> }

// Numbers the layouts of a state that's being saved.
pub type Numbering { numbers: Map<Frozen<Layout>, LayoutNumber> = Map() }

pub fn Numbering.new() -> Numbering { Numbering {} }

pub fn Numbering.number(edit self, layout: Frozen<Layout>) -> LayoutNumber {
  next = @numbers.size
  @numbers.get_or_insert(layout, next)
}

pub fn Numbering.description(edit self, description: descriptions.Description) -> Description {
  Description { layout: @number(description.layout), standing: description.standing }
}

// Lists the layouts by their numbers.
pub fn Numbering.layouts(self) -> List<Frozen<Layout>> { @numbers.keys() }

pub fn Description.restored(self, layouts: [Frozen<Layout>]) -> descriptions.Description? {
  descriptions.Description { layout: try layouts.get(@layout), standing: @standing }
}
