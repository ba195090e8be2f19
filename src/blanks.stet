// Finds the unreadable characters that are worth another look. Positions count from 0.
import ./bulletins
import ./catalog { Bulletin }
import ./decode { Candidate }
import ./plate

// Wherever the remaining models differ, the character must be a blank, and reading it would rule
// out some of them.
pub fn in_model(candidates: [Candidate]) -> List<Size> {
  first = candidates.first() else return []
  var positions = List<Size>()
  for at, char in first.run.model.bytes {
    if candidates.any(other => other.run.model[at] != char) { positions.push(at) }
  }

  positions
}

// Tries every character in each blank. `unsettled` has the bulletins that are only possible, since
// no other verdict can change.
pub fn in_serial(serial: [u8], candidates: [Candidate], unsettled: [read Bulletin]) -> List<Size> {
  var positions = List<Size>()
  for at, char in serial {
    if char != plate.blank { continue }

    // This only saves time. No guess can matter where no layout looks.
    if candidates.all(candidate => candidate.run.layout.slots[at] is :anything) { continue }

    is_worth_reading = plate.alphabet.any(guess => {
      remaining = candidates.filter_map(candidate => candidate.with_char(at, guess))
      is_new_answer(candidates, remaining, unsettled)
    })

    if is_worth_reading { positions.push(at) }
  }

  positions
}

fn is_new_answer(before: [Candidate], after: [Candidate], unsettled: [read Bulletin]) -> Bool {
  // The plate can't really have a character that leaves no reading.
  if after.is_empty() { return false }

  // A character only takes days away, so equal counts mean the same days.
  count_days(after) < count_days(before)
    or unsettled.any(bulletin => bulletins.verdict(bulletin, after) is not :possible)
}

fn count_days(candidates: [Candidate]) -> Int {
  candidates.sum(candidate => candidate.spans.sum(span => span.last - span.first + 1))
}
