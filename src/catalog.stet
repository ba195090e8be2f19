// What the server knows about appliances. It doesn't change while the server runs.
import ./days { Span }

// A stretch of time in which one factory built one model.
pub data Run { model: Text, factory: Text, span: Span }

pub data Catalog { runs: List<Run> }
