// Finds the unreadable characters that are worth another look. Positions count from 0.
//
// The candidates have all that the code needs. `asked` is only there for the claims.
part proofs/blanks

import ./bulletins
import ./catalog { Bulletin, Run }
import ./decode { Candidate }
import ./days { Day }
import ./plate
import ./readings { Question, fits, is_unsettled }

// Wherever the remaining models differ, the character must be a blank, and reading it would rule
// out some of them.
pub fn in_model(candidates: [Candidate], asked: ProofOnly<Question>) -> List<Size> {
  proved require leaves(asked, candidates)
  claim every at: Size { result.has(at) == asked.model_blank_matters(at) }

  first = candidates.first() else return []
  var positions = List<Size>()
  prove fits(asked.worn, asked.today, first.run, first.spans[0].first)
  for at, char in first.run.model.bytes {
    proof models_differ_where_it_matters(candidates, asked, at)
    if candidates.any(other => other.run.model[at] != char) { positions.push(at) }
  }

  positions
}

// `unsettled` has the bulletins that are only possible, since no other verdict can change.
pub fn in_serial(
  serial: [u8],
  candidates: [Candidate],
  unsettled: [read Bulletin],
  asked: ProofOnly<Question>,
) -> List<Size> {
  proved require serial == asked.worn.serial,
    leaves(asked, candidates),
    leaves_unsettled(asked, unsettled)
  claim every at: Size { result.has(at) == asked.serial_blank_matters(at) }

  var positions = List<Size>()
  for at, char in serial {
    if char != plate.blank { continue }
    if splits_a_bulletin(serial, at, candidates, unsettled, asked)
        or matters_alone(at, candidates, unsettled, asked) {
      positions.push(at)
    }
  }

  positions
}

// This finds the digits that only matter together, as well as most of those that matter alone.
fn splits_a_bulletin(
  serial: [u8],
  at: Size,
  candidates: [Candidate],
  unsettled: [read Bulletin],
  asked: ProofOnly<Question>,
) -> Bool {
  proved require serial == asked.worn.serial, asked.has_serial_blank(at)
  proved require leaves(asked, candidates), leaves_unsettled(asked, unsettled)
  claim result == asked.splits_a_bulletin(at)

  proof candidates_split_as_runs_do(asked, candidates, unsettled, at)

  // Many runs have their sequence numbers in the same place, so each place is only tried once.
  places = Set.of(candidates.map(candidate => sequence_place(candidate)))
  places.any(place => splits_in_place(place, serial, at, candidates, unsettled))
}

fn splits_in_place(
  place: (Size, Size),
  serial: [u8],
  at: Size,
  candidates: [Candidate],
  unsettled: [read Bulletin],
) -> Bool {
  claim result == any bulletin in unsettled {
    any candidate in candidates {
      sequence_place(candidate) == place and splits_digits(bulletin, candidate, serial, at)
    }
  }

  (start, end) = place
  start <= at < end and unsettled.any(bulletin => {
    bulletin.numbers().depends_on(serial[start..end], at - start) and candidates.any(candidate => {
      sequence_place(candidate) == place and bulletins.covers_some(bulletin, candidate)
    })
  })
}

fn sequence_place(candidate: Candidate) -> (Size, Size) {
  (candidate.run.layout.sequence_start, candidate.run.layout.sequence_end)
}

// Tries every character in the blank.
fn matters_alone(
  at: Size,
  candidates: [Candidate],
  unsettled: [read Bulletin],
  asked: ProofOnly<Question>,
) -> Bool {
  proved require asked.has_serial_blank(at),
    leaves(asked, candidates),
    leaves_unsettled(asked, unsettled)
  claim result == asked.serial_blank_matters_alone(at)

  // This only saves time. No guess can matter where no layout looks.
  if candidates.all(candidate => candidate.run.layout.slots[at] is :anything) { return false }

  proof plate.alphabet_is_whole()
  for tried, guess in plate.alphabet {
    invariant every earlier in plate.alphabet[..tried] {
      not asked.is_changed_by(asked.worn.with_serial_char(at, earlier))
    }

    if is_new_answer(at, guess, candidates, unsettled, asked) { return true }
  }

  false
}

fn is_new_answer(
  at: Size,
  guess: u8,
  before: [Candidate],
  unsettled: [read Bulletin],
  asked: ProofOnly<Question>,
) -> Bool {
  proved require asked.has_serial_blank(at), guess != plate.blank
  proved require leaves(asked, before), leaves_unsettled(asked, unsettled)

  spec fuller = asked.worn.with_serial_char(at, guess)
  claim result == asked.is_changed_by(fuller)

  after = decode.with_char(before, at, guess, asked)

  // The plate can't really have a character that leaves no reading.
  if after.is_empty() { return false }
  prove fits(fuller, asked.today, after[0].run, after[0].spans[0].first)
  prove every bulletin in unsettled {
    is_unsettled(bulletin, asked.catalog.runs, fuller, asked.today)
      == (any left in after { bulletins.applies_to_some(bulletin, left) }
        and any left in after { not bulletins.applies_to_all(bulletin, left) })
  } by {
    bulletins.candidates_stand_for_readings(
      bulletin, after, asked.catalog.runs, fuller, asked.today,
    )
  }

  // A character only takes days away, so equal counts mean the same days.
  count_days(after) < count_days(before)
    or unsettled.any(bulletin => bulletins.verdict(bulletin, after) is not :possible)
}

fn count_days(candidates: [Candidate]) -> Int {
  claim result == decode.total_days(candidates)

  candidates.sum(candidate => days.count(candidate.spans))
}
