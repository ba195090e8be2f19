// Works out which appliances could be carrying a plate.
import ./catalog { Catalog, Run }
import ./days { Day, Span }
import ./plate { Plate }

// A production run, the days of it that agree with the plate, and the part of the plate that the
// run's layout takes for the sequence number.
pub data Candidate { run: read Run, spans: List<Span>, digits: List<u8> }

pub fn candidates_for(catalog: Catalog, worn: Plate, today: Day) -> List<Candidate> {
  var candidates = List<Candidate>()
  for run in catalog.runs {
    if not plate.could_be(worn.model, run.model) { continue }
    spans = days_fitting(run, worn.serial, today)
    if spans.is_empty() { continue }
    candidates.push(Candidate { run, spans, digits: copy run.layout.sequence_in(worn.serial) })
  }

  candidates
}

// Starts with every day of the run so far, and lets each legible character rule some out.
fn days_fitting(run: Run, serial: [u8], today: Day) -> List<Span> {
  if serial.size != run.layout.slots.size { return [] }
  so_far = days.span(run.span.first, min(run.span.last, today)) else return []

  var spans: List<Span> = [so_far]
  for at, char in serial {
    if char != plate.blank { spans = run.layout.slots[at].days_showing(char, spans) }
  }

  spans
}

// Returns what's left of a candidate once a blank in its serial number has been read as `char`.
pub fn Candidate.with_char(self, at: Size, char: u8) -> Candidate? {
  layout = @run.layout
  spans = layout.slots[at].days_showing(char, @spans)
  if spans.is_empty() { return none }

  var digits = @digits
  if layout.sequence_start <= at < layout.sequence_end { digits[at - layout.sequence_start] = char }
  Candidate { run: @run, spans, digits }
}
