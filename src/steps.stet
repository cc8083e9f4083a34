// What a transaction is made of, once each change has been matched with its layout.
import ./descriptions { Description }
import ./protocol { Layout, RowChange, TruncateOptions }

// Messages are numbered as they arrive.
pub data RowStep { layout: Frozen<Layout>, change: RowChange, arrival: Int }
  where change.fits(layout.value)

// One thing that a transaction did. A change keeps the layout that applied when it arrived.
pub type Step = layout(Description) | row(RowStep) | truncate(List<Frozen<Layout>>, TruncateOptions)

pub fn Step.is_change(self) -> Bool { self is not :layout(_) }
