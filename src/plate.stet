// What a technician could read from a serial plate, and the clues that came with it.
import ./clues { Clues }

// Stands for exactly one unreadable character.
pub const blank: u8 = '?'

// Every character that a plate can carry.
pub const alphabet: [u8] = "0123456789ABCDEFGHIJKLMNOPQRSTUVWXYZ-/."

pub spec fn is_plate_char(char: u8) -> Bool { char is '0'..='9' | 'A'..='Z' | '-' | '/' | '.' }

pub proof fn alphabet_is_whole() {
  claim every char: u8 { alphabet.has(char) == is_plate_char(char) }
}

// The most characters in a model or a serial number.
pub const max_size = 64

pub data Plate { model: List<u8>, serial: List<u8>, clues: Clues = Clues {} }

// Just what's on the plate. A function that takes this can't go by the clues.
pub data Markings { model: [u8], serial: [u8] }

pub fn Plate.markings(self) -> Markings { Markings { model: @model, serial: @serial } }

// The plate that has these markings, and came with no clues.
pub spec fn Markings.as_plate(self) -> Plate { Plate { model: @model, serial: @serial } }

pub spec fn Plate.without_clues(self) -> Plate { Plate { ..self, clues: Clues {} } }

pub spec fn Plate.with_model_char(self, at: Int, char: u8) -> Plate {
  require 0 <= at < @model.size

  Plate { ..self, model: @model.with_item_at(at, char) }
}

pub spec fn Plate.with_serial_char(self, at: Int, char: u8) -> Plate {
  require 0 <= at < @serial.size

  Plate { ..self, serial: @serial.with_item_at(at, char) }
}

pub fn is_stampable(text: [u8]) -> Bool {
  1 <= text.size <= max_size and text.all(char => alphabet.has(char))
}

// Reads a model or a serial number as it was typed, in either case.
pub fn parse_part(typed: [u8]) -> List<u8>? {
  chars = typed.upper_ascii()
  is_valid = 1 <= chars.size <= max_size and chars.all(char => char == blank or alphabet.has(char))
  if is_valid { chars } else { none }
}

// `fuller` is `worn` with some, all or none of its blanks filled in.
pub spec fn fills_in(worn: [u8], fuller: [u8]) -> Bool {
  worn.size == fuller.size
    and every at in 0..worn.size { worn[at] == blank or worn[at] == fuller[at] }
}

pub fn could_be(worn: [u8], fuller: [u8]) -> Bool {
  claim result == fills_in(worn, fuller)

  if worn.size != fuller.size { return false }
  for at, char in worn {
    if char != blank and char != fuller[at] { return false }
  }

  true
}

expect parse_part("wm-4?0/b.") == "WM-4?0/B.".bytes
expect parse_part(each("", "A_1", "A 1", "É", "A".repeat(65))) is none
expect could_be("W?4", each("WM4", "W?4"))
expect not could_be("W?4", each("W4", "WMM4", "WM5", "WM?"))
