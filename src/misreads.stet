// Forgives an O or an I that was typed for a digit of a serial number.
import ./catalog { Catalog }
import ./days { Day, Span }
import ./layout { Slot }
import ./plate { Plate }

table intended(typed: u8) -> u8 {
  'O'  => '0'
  'I'  => '1'
  else => typed
}

// Returns the positions of the O's and the I's, from left to right.
pub fn places_in(serial: [u8]) -> List<Size> {
  var places = List<Size>()
  for at, char in serial {
    if intended(char) != char { places.push(at) }
  }

  places
}

// Returns the plate to try when `typed` has no reading, or none if there's no second try.
pub fn correct(catalog: Catalog, typed: Plate, today: Day) -> Plate? {
  places = places_in(typed.serial)
  if places.is_empty() { return none }

  histories = histories_like(catalog, typed, today)
  doubtful = places.filter(at => histories.any(it => it.has_shown(at, typed.serial[at])))
  slips = places.filter(at => not doubtful.has(at))
  if slips.is_empty() { return none }
  if histories.any(it => it.tells_apart(typed.serial, doubtful, slips)) { return none }

  Plate { ..typed, serial: typed.serial.map(char => intended(char)) }
}

// A layout's slots, and the days on which they've been stamped.
data History { slots: List<Slot>, spans: List<Span> }

// These are for the runs that the plate would fit if it were all blanks. Thousands may share a
// layout, and it would take seconds to go through the days of each.
fn histories_like(catalog: Catalog, typed: Plate, today: Day) -> List<History> {
  var by_slots = Map<List<Slot>, List<Span>>()
  for run in catalog.runs {
    if run.model.size != typed.model.size or run.layout.slots.size != typed.serial.size { continue }
    so_far = days.span(run.span.first, min(run.span.last, today)) else continue
    by_slots.get_or_insert(run.layout.slots, []).push(so_far)
  }

  by_slots.map((slots, spans) => History { slots, spans: days.merged(spans) })
}

fn History.has_shown(self, at: Size, char: u8) -> Bool {
  not @slots[at].days_showing(char, @spans).is_empty()
}

// On some day it had a slip's digit, and it mattered whether a doubtful letter was a digit too.
fn History.tells_apart(self, serial: [u8], doubtful: [Size], slips: [Size]) -> Bool {
  doubtful.any(at => {
    @slots[at] is not :anything and [serial[at], intended(serial[at])].any(char => {
      spans = @slots[at].days_showing(char, @spans)
      slips.any(slip => not @slots[slip].days_showing(intended(serial[slip]), spans).is_empty())
    })
  })
}
