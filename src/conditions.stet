// Works out what a possible bulletin depends on.
import ./bulletins
import ./catalog { Bulletin }
import ./days { Span }
import ./decode { Candidate }
import ./plate

// Any one of the models that are shown will do, and so will any one of the factories. The dates
// and the numbers are the bulletin's own.
pub type Condition = model(Text) | factory(Text) | built | sequence

// Returns the conditions that some reading fails while it meets the earlier ones, in their order.
pub fn shown_for(bulletin: Bulletin, worn_model: [u8], candidates: [Candidate]) -> List<Condition> {
  right_model = of_its_models(bulletin, worn_model, candidates)
  right_factory = right_model.filter(it => bulletins.names_factory(bulletin, it.run))
  right_dates = right_factory.filter(it => it.spans.any(span => bulletin.built.overlaps(span)))

  var shown = List<Condition>()
  if right_model.size < candidates.size {
    needing = with_its_numbers(bulletin, right_dates)
    for name in Set.of(needing.map(it => copy it.run.model)) { shown.push(:model(name)) }
  }

  if right_factory.size < right_model.size {
    needing = with_its_numbers(bulletin, right_dates)
    for name in Set.of(needing.map(it => copy it.run.factory)) { shown.push(:factory(name)) }
  }

  if right_factory.any(it => has_day_outside(bulletin.built, it)) { shown.push(:built) }
  if right_dates.any(it => not bulletin.numbers.has_all(it.digits)) { shown.push(:sequence) }
  shown
}

fn of_its_models(
  bulletin: Bulletin,
  worn_model: [u8],
  candidates: [Candidate],
) -> List<read Candidate> {
  // A bulletin may name thousands of models, which is too many to search for each candidate.
  models = Set.of(bulletin.models.filter(model => plate.could_be(worn_model, model)))
  var kept = List<read Candidate>()
  for candidate in candidates {
    if models.has(candidate.run.model) { kept.push(candidate) }
  }

  kept
}

fn with_its_numbers(bulletin: Bulletin, candidates: [read Candidate]) -> List<read Candidate> {
  candidates.filter(it => bulletin.numbers.has_some(it.digits))
}

// The first test only saves time, since a worn plate can leave thousands of spans.
fn has_day_outside(built: Span, candidate: Candidate) -> Bool {
  not built.encloses(candidate.run.span) and candidate.spans.any(span => not built.encloses(span))
}
