// A numbering layout as the operator writes it: a list of fields, from left to right.
import json { Json }
import time
import ./calendar { Unit }
import ./catalog_file { Mistake, Name, Stamped }
import ./days { Day }
import ./layout { Layout, Slot, Wheel }
import ./plate
import ./sequence
import ./stamps {
  code_for, date_code, digit_of, exactly, is_layout_of, stamp, standing, year_unit_of,
}

pub data LayoutEntry { name: Name, fields: List<Field>, calendar_year: Bool = false }

pub type Field =
  | text(FixedText)
  | factory(FactoryCodes)
  | year(YearCodes)
  | year_digits(YearDigits)
  | month(DateCodes)
  | week(DateCodes)
  | day(DateCodes)
  | day_of_year(DateCodes)
  | sequence(Digits)
  | other(Ignored)

pub Field is Json { tag = :member("type") }

pub data FixedText { text: Stamped }
pub data FactoryCodes { codes: Map<Text, Stamped> }

// The first code stands for the year `start`, and the codes repeat both before and after it.
pub data YearCodes { start: time.Year, codes: Codes }

pub data YearDigits { width: YearWidth }

// Without codes, the field is a number with leading zeros.
pub data DateCodes { codes: Codes? }

pub data Digits { width: SequenceWidth }
pub data Ignored { width: Width }

pub type YearWidth = Int where 1 <= it <= 4
pub type SequenceWidth = Int where 1 <= it <= sequence.max_width
pub type Width = Int where 1 <= it <= plate.max_size
pub type Codes = Text where are_codes(it), "must be codes of one width, with spaces between them"

fn are_codes(text: Str) -> Bool {
  codes = text.words().list()
  first = codes.first() else return false
  codes.all(code => code.size == first.size and plate.is_stampable(code))
}

// Returns the layout as `factory` stamps it.
pub fn LayoutEntry.at_factory(self, factory: Str) -> Layout fails Mistake {
  claim if succeeds { is_layout_of(result, self, factory) }

  has_week = @fields.any(field => field is :week(_))
  if has_week and @fields.any(field => field is :month(_) | :day(_) | :day_of_year(_)) {
    fail @mistake("a week can't be combined with a month or a day")
  }

  if @fields.count(field => field is :sequence(_)) != 1 {
    fail @mistake("it needs exactly one sequence")
  }

  year_unit: Unit = if has_week and not @calendar_year { :week_year } else { :year }
  var slots = List<Slot>()
  for at, field in @fields {
    invariant every day: Day {
      standing(slots, day)
        == @fields[..at].flat_map(done => stamp(done, factory, year_unit_of(self), day))
    }

    slots.append(@slots_of(field, factory, year_unit))
  }

  if slots.size > plate.max_size {
    fail @mistake("a serial number can have at most {plate.max_size} characters")
  }

  sequence_start = slots.find(:digit) else panic("a sequence has at least one digit")
  sequence_end = sequence_start + slots.count(slot => slot is :digit)
  Layout { name: @name, slots, sequence_start, sequence_end }
}

fn LayoutEntry.slots_of(self, field: Field, factory: Str, year_unit: Unit) -> List<Slot> {
  claim if succeeds {
    every day: Day {
      standing(result, day) == stamp(field, factory, year_unit, day)
    }
  }

  // A second try reads each run's wheels, so they mustn't grow with the time they take to repeat.
  claim if succeeds { stamps.have_wheels_within(result, stamps.code_count(field)) }

  match field {
    :text(fixed) => fixed_slots(fixed.text)
    :factory(table) => {
      fixed_slots(table.codes.get(factory) else fail @mistake("it has no code for {factory}"))
    }
    :year(years) => coded_wheels(year_unit, years.start, years.codes)
    :year_digits(digits) => year_digit_wheels(year_unit, digits.width)
    :month(months) => @date_wheels(:month, 12, months)
    :week(weeks) => @date_wheels(:week, 53, weeks)
    :day(dates) => @date_wheels(:day, 31, dates)
    :day_of_year(dates) => @date_wheels(:day_of_year, 366, dates)
    :sequence(digits) => List.filled(digits.width, Slot.digit)
    :other(ignored) => List.filled(ignored.width, Slot.anything)
  }
}

fn LayoutEntry.mistake(self, problem: Str) -> Mistake {
  Mistake { place: "layout {@name}", problem }
}

// For a unit that counts from 1 to `count`.
fn LayoutEntry.date_wheels(self, unit: Unit, count: Size, field: DateCodes) -> List<Slot> {
  proved require 10 <= count <= 999, every day: Day { 1 <= unit.count_on(day) <= count }
  claim if succeeds {
    every day: Day {
      standing(result, day)
        == exactly(date_code(field, unit.count_on(day), if count < 100 { 2 } else { 3 }))
    }
  }

  claim if succeeds { stamps.have_wheels_within(result, count) }

  codes = field.codes else return numbered_wheels(unit, count)
  if codes.words().count() != count { fail @mistake("its {unit.name} needs {count} codes") }
  coded_wheels(unit, 1, codes)
}

fn fixed_slots(text: [u8]) -> List<Slot> {
  claim every day: Day { standing(result, day) == exactly(text) }

  text.map(char => Slot.fixed(char))
}

fn coded_wheels(unit: Unit, origin: time.Year, codes: Codes) -> List<Slot> {
  claim every day: Day {
    standing(result, day) == exactly(code_for(codes, unit.count_on(day) - origin))
  }

  claim stamps.have_wheels_within(result, codes.bytes.word_list().size)

  wheels(unit, origin, codes.words().map(code => copy code))
}

fn numbered_wheels(unit: Unit, count: Size) -> List<Slot> {
  proved require 10 <= count <= 999, every day: Day { 1 <= unit.count_on(day) <= count }
  claim every day: Day {
    standing(result, day)
      == exactly(zero_padded(unit.count_on(day), if count < 100 { 2 } else { 3 }))
  }

  claim stamps.have_wheels_within(result, count)

  width = "{count}".size
  prove width == if count < 100 { 2 } else { 3 }
  prove every n in 1..=count { zero_padded(n, width).size == width }
  wheels(unit, 1, List.filled_by(count, index => (index + 1).zero_pad(width)))
}

// Returns a wheel for each character of a code.
fn wheels(unit: Unit, origin: time.Year, codes: [Text]) -> List<Slot> {
  proved require codes.size > 0, every code in codes { code.size == codes[0].size }
  claim every day: Day {
    standing(result, day) == exactly(codes[(unit.count_on(day) - origin).floor_mod(codes.size)])
  }

  claim stamps.have_wheels_within(result, codes.size)

  List.filled_by(codes[0].size, column => {
    Slot.dated(Wheel { unit, origin, chars: codes.map(code => code[column]) })
  })
}

// The last digit turns every year, the one before it every ten years, and so on.
fn year_digit_wheels(unit: Unit, width: YearWidth) -> List<Slot> {
  claim every day: Day {
    standing(result, day) == range_list(0, width)
      .map(column => Slot.fixed(digit_of(unit.count_on(day), width - 1 - column)))
  }

  List.filled_by(width, column => Slot.dated(year_digit_wheel(unit, width - 1 - column)))
}

fn year_digit_wheel(unit: Unit, place: Size) -> Wheel {
  proved require place < 4
  claim every day: Day { result.shows_on(day) == digit_of(unit.count_on(day), place) }

  Wheel { unit, origin: 0, step: 10.pow(place), chars: copy "0123456789".bytes }
}
