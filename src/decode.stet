// Works out which appliances could be carrying a plate.
import ./catalog { Catalog, Run }
import ./days { Day, Span }
import ./plate { Plate }

// A production run, and the days of it that agree with the plate.
pub data Candidate { run: read Run, spans: List<Span> }

pub fn candidates_for(catalog: Catalog, worn: Plate, today: Day) -> List<Candidate> {
  var candidates = List<Candidate>()
  for run in catalog.runs {
    if not plate.could_be(worn.model, run.model) { continue }
    so_far = days.span(run.span.first, min(run.span.last, today)) else continue
    candidates.push(Candidate { run, spans: [so_far] })
  }

  candidates
}
