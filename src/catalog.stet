// What the server knows about appliances. It doesn't change while the server runs.
import ./days { Span }
import ./layout { Layout }
import ./plate
import ./sequence

// A stretch of time in which one factory built one model, and numbered it in one way.
pub data Run { model: Text, factory: Text, layout: Layout, span: Span }

// It applies to an appliance that meets all of its conditions.
pub data Bulletin {
  id: Text,
  title: Text,
  models: List<Text>,
  factories: List<Text>,  // If there are none, it's for every factory.
  built: Span,
  numbers: sequence.Range,
}

pub data Catalog { runs: List<Run>, bulletins: List<Bulletin> }

pub fn Catalog.count_models(self, worn_model: [u8]) -> Size {
  var models = Set<Text>()
  for run in @runs {
    if plate.could_be(worn_model, run.model) { models.add(run.model) }
  }

  models.size
}
