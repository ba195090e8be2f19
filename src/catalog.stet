// What the server knows about appliances. It doesn't change while the server runs.
import ./days { Span }
import ./layout { Layout }

// A stretch of time in which one factory built one model, and numbered it in one way.
pub data Run { model: Text, factory: Text, layout: Layout, span: Span }

pub data Catalog { runs: List<Run> }
