// Forgives an O or an I that was typed for a digit of a serial number.
import ./plate { Plate }

table intended(typed: u8) -> u8 {
  'O'  => '0'
  'I'  => '1'
  else => typed
}

// Returns the positions of the O's and the I's, from left to right.
pub fn places_in(serial: [u8]) -> List<Size> {
  var places = List<Size>()
  for at, char in serial {
    if intended(char) != char { places.push(at) }
  }

  places
}

// Returns the plate to try when `typed` has no reading, or none if there's no second try.
pub fn correct(typed: Plate) -> Plate? {
  if places_in(typed.serial).is_empty() { return none }
  Plate { ..typed, serial: typed.serial.map(char => intended(char)) }
}
