// Decides whether a serial number's O's and I's are believed, corrected to digits or in doubt.
import ./catalog { Catalog }
import ./corrections
import ./days { Day, Span }
import ./decode { Candidate }
import ./layout { Slot }
import ./plate { Markings, Plate }
import ./readings { Question }

pub type Treatment =
  | believed   // The plate is taken as typed, and digits for its letters would add no reading.
  | corrected  // It has no reading as typed, so it's tried again with digits.
  | in_doubt   // It's taken as typed, though digits would add a reading.

// `has_reading` is for the plate as typed, which the caller has searched for already.
pub fn treatment_of(catalog: Catalog, typed: Markings, today: Day, has_reading: Bool) -> Treatment {
  proved require has_reading == readings.has_reading(catalog.runs, typed.as_plate(), today)

  spec asked = Question { catalog, worn: typed.as_plate(), today }
  claim (result is :corrected) == corrections.is_corrected(asked)
  claim (result is :in_doubt) == corrections.is_in_doubt(asked)

  if not has_reading and may_correct(catalog, typed, today) { return :corrected }
  if digits_add_a_reading(catalog, typed, today) { :in_doubt } else { :believed }
}

pub table intended(typed: u8) -> u8 {
  'O'  => '0'
  'I'  => '1'
  else => typed
}

// Returns the positions of the O's and the I's, from left to right.
pub fn places_in(serial: [u8]) -> List<Size> {
  claim every at: Size {
    result.has(at) == (at < serial.size and serial[at] is 'O' | 'I')
  }

  var places = List<Size>()
  for at, char in serial {
    if intended(char) != char { places.push(at) }
  }

  places
}

fn may_correct(catalog: Catalog, typed: Markings, today: Day) -> Bool {
  spec asked = Question { catalog, worn: typed.as_plate(), today }
  claim result == corrections.may_correct(asked)

  places = places_in(typed.serial)
  if places.is_empty() { return false }

  // With more blanks, a letter that could be real has readings of its own. Correcting it here
  // mustn't add to those, or leave out an appliance that really has it.
  histories = histories_like(catalog, typed, today)
  maybe_real =
    places.filter(at => histories.any(it => ever_shows(it.slots[at], typed.serial[at], it.spans)))
  slips = places.filter(at => not maybe_real.has(at))
  prove every at: Size { maybe_real.has(at) == corrections.could_be_real(asked, at) }
  prove every at: Size { slips.has(at) == corrections.is_slip(asked, at) }
  if slips.is_empty() { return false }
  for history in histories {
    if history.tells_apart(typed.serial, maybe_real, slips, proof_only(asked)) { return false }
  }

  true
}

pub fn with_digits(typed: Plate) -> Plate {
  claim result == corrections.with_digits(typed)

  Plate { ..typed, serial: as_digits(typed.serial) }
}

fn as_digits(serial: [u8]) -> List<u8> { serial.map(char => intended(char)) }

fn digits_add_a_reading(catalog: Catalog, typed: Markings, today: Day) -> Bool {
  spec asked = Question { catalog, worn: typed.as_plate(), today }
  claim result == corrections.digits_add_a_reading(asked)

  places = places_in(typed.serial)
  if places.is_empty() { return false }

  serial = as_digits(typed.serial)
  for candidate in decode.candidates_for(catalog, Markings { ..typed, serial }, today) {
    if needs_digits(candidate, typed.serial, places, proof_only(asked)) { return true }
  }

  false
}

// On some of its days, the candidate couldn't have had one of the letters that were typed.
fn needs_digits(
  candidate: Candidate,
  serial: [u8],
  places: [Size],
  asked: ProofOnly<Question>,
) -> Bool {
  spec typed = asked.worn.without_clues()
  proved require serial == typed.serial,
    candidate.is_left_by(corrections.with_digits(typed), asked.today)
  proved require every at: Size { places.has(at) == corrections.has_letter(asked, at) }
  claim result == any day: Day {
    days.covers(candidate.spans, day) and not readings.fits(typed, asked.today, candidate.run, day)
  }

  places.any(at => not candidate.run.layout.slots[at].always_shows(serial[at], candidate.spans))
}

// A layout's slots, and the days on which they've been stamped.
data History { slots: List<Slot>, spans: List<Span> }

// These are for the runs that the plate would fit if it were all blanks. Thousands may share a
// layout, and it would take seconds to go through the days of each.
fn histories_like(catalog: Catalog, typed: Markings, today: Day) -> List<History> {
  spec asked = Question { catalog, worn: typed.as_plate(), today }
  claim every history in result {
    history.slots.size == typed.serial.size and every day: Day {
      if days.covers(history.spans, day) {
        any run in catalog.runs {
          run.layout.slots == history.slots and corrections.is_alike(asked, run, day)
        }
      }
    }
  }

  claim every run in catalog.runs {
    every day: Day {
      if corrections.is_alike(asked, run, day) {
        any history in result {
          history.slots == run.layout.slots and days.covers(history.spans, day)
        }
      }
    }
  }

  var by_slots = Map<List<Slot>, List<Span>>()
  for done, run in catalog.runs {
    invariant every slots, spans in by_slots {
      slots.size == typed.serial.size and every span in spans {
        any earlier in catalog.runs {
          earlier.layout.slots == slots
            and earlier.model.size == typed.model.size
            and span.first == earlier.span.first
            and span.last == min(earlier.span.last, today)
        }
      }
    }

    invariant every earlier in catalog.runs[..done] {
      every day: Day {
        if corrections.is_alike(asked, earlier, day) {
          by_slots.get(earlier.layout.slots) is some(spans) and days.covers(spans, day)
        }
      }
    }

    if run.model.size != typed.model.size or run.layout.slots.size != typed.serial.size { continue }
    so_far = run.days_so_far(today) else continue
    by_slots.get_or_insert(run.layout.slots, []).push(so_far)
  }

  by_slots.map((slots, spans) => History { slots, spans: days.merged(spans) })
}

fn ever_shows(slot: Slot, char: u8, spans: [Span]) -> Bool {
  claim result == any day: Day { days.covers(spans, day) and slot.could_show(char, day) }

  not slot.days_showing(char, spans).is_empty()
}

// On some day it had a slip's digit, and it mattered whether a letter that could be real was a
// digit too.
fn History.tells_apart(
  self,
  serial: [u8],
  maybe_real: [Size],
  slips: [Size],
  asked: ProofOnly<Question>,
) -> Bool {
  proved require serial == asked.worn.serial, @slots.size == serial.size
  proved require every at: Size { maybe_real.has(at) == corrections.could_be_real(asked, at) }
  proved require every at: Size { slips.has(at) == corrections.is_slip(asked, at) }
  claim result == any day: Day {
    days.covers(@spans, day) and corrections.tells_apart(asked, @slots, day)
  }

  maybe_real.any(at => {
    @slots[at] is not :anything and [serial[at], intended(serial[at])].any(char => {
      spans = @slots[at].days_showing(char, @spans)
      slips.any(slip => ever_shows(@slots[slip], intended(serial[slip]), spans))
    })
  })
}
