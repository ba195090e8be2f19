// Decides which service bulletins apply to what's left of a plate's readings.
import ./catalog { Bulletin, Run }
import ./days { Day }
import ./decode { Candidate }
import ./plate { Plate }
import ./readings { applies, every_reading_needs, some_reading_needs }

pub type Verdict = certain | possible | ruled_out

pub spec fn applies_to_some(bulletin: Bulletin, candidate: Candidate) -> Bool {
  any day: Day {
    any number: Int {
      candidate.includes(day, number) and applies(bulletin, candidate.run, day, number)
    }
  }
}

pub spec fn applies_to_all(bulletin: Bulletin, candidate: Candidate) -> Bool {
  every day: Day {
    every number: Int {
      if candidate.includes(day, number) { applies(bulletin, candidate.run, day, number) }
    }
  }
}

pub proof fn candidates_stand_for_readings(
  bulletin: Bulletin,
  candidates: [Candidate],
  runs: [Run],
  worn: Plate,
  today: Day,
) {
  require decode.are_left_by(candidates, runs, worn, today)
  claim some_reading_needs(bulletin, runs, worn, today)
    == any candidate in candidates { applies_to_some(bulletin, candidate) }
  claim every_reading_needs(bulletin, runs, worn, today)
    == every candidate in candidates { applies_to_all(bulletin, candidate) }
}

pub fn covering_some(all: [Bulletin], candidates: [Candidate]) -> List<read Bulletin> {
  from all
  claim every bulletin: Bulletin {
    (any listed in result { listed == bulletin })
      == (all.has(bulletin)
        and any candidate in candidates { applies_to_some(bulletin, candidate) })
  }

  var found = List<read Bulletin>()
  for bulletin in all {
    if candidates.any(candidate => covers_some(bulletin, candidate)) { found.push(bulletin) }
  }

  found
}

pub fn verdict(bulletin: Bulletin, candidates: [Candidate]) -> Verdict {
  claim (result is not :ruled_out)
    == any candidate in candidates { applies_to_some(bulletin, candidate) }
  claim if result is :certain {
    every candidate in candidates { applies_to_all(bulletin, candidate) }
  }

  claim if result is :possible and every candidate in candidates { candidate.is_inhabited() } {
    any candidate in candidates { not applies_to_all(bulletin, candidate) }
  }

  // This comes first, or a plate with no readings would make every bulletin certain.
  if not candidates.any(candidate => covers_some(bulletin, candidate)) { return :ruled_out }
  if candidates.all(candidate => covers_all(bulletin, candidate)) { :certain } else { :possible }
}

pub fn covers_some(bulletin: Bulletin, candidate: Candidate) -> Bool {
  claim result == applies_to_some(bulletin, candidate)

  bulletin.models.has(candidate.run.model) and covers_some_of_named(bulletin, candidate)
}

// This is for a candidate that's known to be of one of the bulletin's models, since that list may
// be too long to search again.
pub fn covers_some_of_named(bulletin: Bulletin, candidate: Candidate) -> Bool {
  proved require bulletin.models.has(candidate.run.model)
  claim result == applies_to_some(bulletin, candidate)

  // A span that overlaps the bulletin's dates has this day in common with them.
  prove every span in candidate.spans {
    if bulletin.built().overlaps(span) {
      days.covers(candidate.spans, max(span.first, bulletin.built().first))
    }
  }

  names_factory(bulletin, candidate.run)
    and candidate.spans.any(span => bulletin.built().overlaps(span))
    and bulletin.numbers().has_some(candidate.digits)
}

fn covers_all(bulletin: Bulletin, candidate: Candidate) -> Bool {
  claim if result { applies_to_all(bulletin, candidate) }
  claim if candidate.is_inhabited() and applies_to_all(bulletin, candidate) { result }

  prove every span in candidate.spans {
    days.covers(candidate.spans, span.first) and days.covers(candidate.spans, span.last)
  }

  bulletin.models.has(candidate.run.model)
    and names_factory(bulletin, candidate.run)
    and candidate.spans.all(span => bulletin.built().encloses(span))
    and bulletin.numbers().has_all(candidate.digits)
}

pub fn names_factory(bulletin: Bulletin, run: Run) -> Bool {
  bulletin.factories.is_empty() or bulletin.factories.has(run.factory)
}
