// Works out which appliances could be carrying a plate.
import ./catalog { Catalog, Run }
import ./days { Day, Span, covers }
import ./plate { Plate }
import ./readings { fits }
import ./sequence

// A production run, the days of it that agree with the plate, and the part of the plate that the
// run's layout takes for the sequence number.
pub data Candidate { run: read Run, spans: List<Span>, digits: List<u8> }

pub spec fn Candidate.includes(self, day: Day, number: Int) -> Bool {
  covers(@spans, day) and sequence.spells(@digits, number)
}

pub spec fn Candidate.is_inhabited(self) -> Bool {
  @spans.size > 0 and any number: Int { sequence.spells(@digits, number) }
}

// The candidate has all that the plate leaves of its run, and nothing else.
pub spec fn Candidate.is_left_by(self, worn: Plate, today: Day) -> Bool {
  layout = @run.layout
  @is_inhabited()
    and worn.serial.size == layout.slots.size
    and @digits == worn.serial[layout.sequence_start..layout.sequence_end]
    and every day: Day { covers(@spans, day) == fits(worn, today, @run, day) }
}

pub fn candidates_for(catalog: Catalog, worn: Plate, today: Day) -> List<Candidate> {
  claim every candidate in result {
    catalog.runs.has(candidate.run) and candidate.is_left_by(worn, today)
  }

  claim every run in catalog.runs {
    every day: Day {
      if fits(worn, today, run, day) {
        any candidate in result { candidate.run == run }
      }
    }
  }

  var candidates = List<Candidate>()
  for run in catalog.runs {
    spans = days_fitting(run, worn, today)
    if spans.is_empty() { continue }

    digits = run.layout.sequence_in(worn.serial)
    proof sequence.digits_spell_a_number(digits)
    candidates.push(Candidate { run, spans, digits: copy digits })
  }

  candidates
}

// Starts with every day of the run so far, and lets each legible character rule some out.
fn days_fitting(run: Run, worn: Plate, today: Day) -> List<Span> {
  claim every day: Day { covers(result, day) == fits(worn, today, run, day) }
  claim result.is_empty() or worn.serial.size == run.layout.slots.size

  if not plate.could_be(worn.model, run.model) { return [] }
  if worn.serial.size != run.layout.slots.size { return [] }
  so_far = days.span(run.span.first, min(run.span.last, today)) else return []

  var spans: List<Span> = [so_far]
  for at, char in worn.serial {
    if char != plate.blank { spans = run.layout.slots[at].days_showing(char, spans) }
  }

  spans
}

// Returns what's left of a candidate once a blank in its serial number has been read as `char`.
pub fn Candidate.with_char(self, at: Size, char: u8) -> Candidate? {
  layout = @run.layout
  spans = layout.slots[at].days_showing(char, @spans)
  if spans.is_empty() { return none }

  var digits = @digits
  if layout.sequence_start <= at < layout.sequence_end { digits[at - layout.sequence_start] = char }
  Candidate { run: @run, spans, digits }
}
