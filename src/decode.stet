// Works out which appliances could be carrying a plate.
import ./catalog { Catalog, Run }
import ./clues { Clues }
import ./days { Day, Span, covers }
import ./layout { Slot }
import ./plate { Markings, Plate }
import ./readings { Question, fits }
import ./sequence

// A production run, the days of it that agree with the plate, and the part of the plate that the
// run's layout takes for the sequence number.
pub data Candidate { run: read Run, spans: List<Span>, digits: List<u8> }
  where digits.size <= sequence.max_width

pub spec fn Candidate.includes(self, day: Day, number: Int) -> Bool {
  covers(@spans, day) and sequence.spells(@digits, number)
}

pub spec fn Candidate.is_inhabited(self) -> Bool {
  @spans.size > 0 and any number: Int { sequence.spells(@digits, number) }
}

// The candidate has all that the plate leaves of its run, and nothing else.
pub spec fn Candidate.is_left_by(self, worn: Plate, today: Day) -> Bool {
  layout = @run.layout
  @is_inhabited()
    and worn.serial.size == layout.slots.size
    and @digits == worn.serial[layout.sequence_start..layout.sequence_end]
    and every day: Day { covers(@spans, day) == fits(worn, today, @run, day) }
}

// The candidates are all that the plate leaves of these runs.
pub spec fn are_left_by(candidates: [Candidate], runs: [Run], worn: Plate, today: Day) -> Bool {
  every candidate in candidates {
    runs.has(candidate.run) and candidate.is_left_by(worn, today)
  }
    and every run in runs {
      every day: Day {
        if fits(worn, today, run, day) {
          any candidate in candidates { candidate.run == run }
        }
      }
    }
}

// `with_clues` narrows these to the ones that remain.
pub fn candidates_for(catalog: Catalog, worn: Markings, today: Day) -> List<Candidate> {
  claim are_left_by(result, catalog.runs, worn.as_plate(), today)

  var candidates = List<Candidate>()
  for run in catalog.runs {
    spans = days_fitting(run, worn, today)
    if spans.is_empty() { continue }

    digits = run.layout.sequence_in(worn.serial)
    proof sequence.digits_spell_a_number(digits)
    candidates.push(Candidate { run, spans, digits: copy digits })
  }

  candidates
}

// Starts with every day of the run so far, and lets each legible character rule some out.
fn days_fitting(run: Run, worn: Markings, today: Day) -> List<Span> {
  claim every day: Day {
    covers(result, day) == fits(worn.as_plate(), today, run, day)
  }

  claim result.is_empty() or worn.serial.size == run.layout.slots.size

  if not plate.could_be(worn.model, run.model) { return [] }
  if worn.serial.size != run.layout.slots.size { return [] }
  so_far = run.days_so_far(today) else return []

  // A year's leading digits rule out few days, so they wait until there are few left to go through.
  spans = narrowed([so_far], run.layout.slots, worn.serial, slow: false)
  narrowed(spans, run.layout.slots, worn.serial, slow: true)
}

// Goes by just the slots that turn slowly, or by just the others.
fn narrowed(take spans: List<Span>, slots: [Slot], serial: [u8], slow: Bool) -> List<Span> {
  proved require slots.size == serial.size
  claim every day: Day {
    covers(result, day)
      == (covers(old spans, day) and every at, char in serial {
        char == plate.blank or slots[at].turns_slowly() != slow or slots[at].could_show(char, day)
      })
  }

  for at, char in serial {
    if char != plate.blank and slots[at].turns_slowly() == slow {
      spans = slots[at].days_showing(char, spans)
    }
  }

  spans
}

// Returns the parts of the candidates that agree with every clue.
pub fn with_clues(
  take candidates: List<Candidate>,
  clues: Clues,
  asked: ProofOnly<Question>,
) -> List<Candidate> {
  from candidates
  proved require are_left_by(
    candidates,
    asked.catalog.runs,
    asked.worn.without_clues(),
    asked.today,
  )
  proved require clues == asked.worn.clues
  claim are_left_by(result, asked.catalog.runs, asked.worn, asked.today)

  var remaining = List<Candidate>()
  for done, Candidate { run, spans, digits } in take candidates {
    invariant every left in remaining {
      asked.catalog.runs.has(left.run) and left.is_left_by(asked.worn, asked.today)
    }

    invariant every earlier in (old candidates)[..done] {
      every day: Day {
        if fits(asked.worn, asked.today, earlier.run, day) {
          any left in remaining { left.run == earlier.run }
        }
      }
    }

    if clues.factory_key is some(key) and key != run.factory_key { continue }

    kept = days.within(spans, clues.built)
    if not kept.is_empty() { remaining.push(Candidate { run, spans: kept, digits }) }
  }

  remaining
}

pub spec fn total_days(candidates: [Candidate]) -> Int {
  candidates.sum(candidate => days.total(candidate.spans))
}

// Returns what's left of the candidates once a blank in the serial number has been read as `char`.
pub fn with_char(
  candidates: [Candidate],
  at: Size,
  char: u8,
  asked: ProofOnly<Question>,
) -> List<Candidate> {
  proved require are_left_by(candidates, asked.catalog.runs, asked.worn, asked.today)
  proved require asked.has_serial_blank(at) and char != plate.blank

  spec fuller = asked.worn.with_serial_char(at, char)
  claim are_left_by(result, asked.catalog.runs, fuller, asked.today)
  claim (total_days(result) < total_days(candidates)) == asked.loses_a_build(fuller)

  var remaining = List<Candidate>()
  for done, candidate in candidates {
    invariant every earlier in candidates[..done] {
      every day: Day {
        if fits(fuller, asked.today, earlier.run, day) {
          any left in remaining { left.run == earlier.run }
        }
      }
    }

    invariant total_days(remaining) <= total_days(candidates[..done])
    invariant (total_days(remaining) < total_days(candidates[..done]))
      == any earlier in candidates[..done] { asked.loses_a_day(earlier.run, fuller) }

    if candidate.with_char(at, char, asked) is some(left) { remaining.push(left) }
  }

  remaining
}

fn Candidate.with_char(self, at: Size, char: u8, asked: ProofOnly<Question>) -> Candidate? {
  proved require @is_left_by(asked.worn, asked.today)
  proved require asked.has_serial_blank(at) and char != plate.blank

  spec fuller = asked.worn.with_serial_char(at, char)
  claim if result is some(left) { left.run == @run and left.is_left_by(fuller, asked.today) }
  claim if result is none {
    every day: Day { not fits(fuller, asked.today, @run, day) }
  }

  spec days_left = if result is some(left) { days.total(left.spans) } else { 0 }
  claim days_left <= days.total(@spans)
  claim (days_left < days.total(@spans)) == asked.loses_a_day(@run, fuller)

  layout = @run.layout

  // The fuller plate fits on those of the candidate's days on which the slot could show `char`.
  prove every day: Day {
    fits(fuller, asked.today, @run, day)
      == (covers(@spans, day) and layout.slots[at].could_show(char, day))
  }

  prove covers(@spans, @spans[0].first)
  spans = layout.slots[at].days_showing(char, @spans)
  if spans.is_empty() { return none }

  var digits = @digits
  if layout.sequence_start <= at < layout.sequence_end { digits[at - layout.sequence_start] = char }
  proof sequence.digits_spell_a_number(digits)
  Candidate { run: @run, spans, digits }
}
