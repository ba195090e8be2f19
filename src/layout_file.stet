// A numbering layout as the operator writes it: a list of fields, from left to right.
import json { Json }
import time
import ./calendar { Unit }
import ./catalog_file { Mistake, Name, Stamped }
import ./layout { Layout, Slot, Wheel }
import ./plate
import ./sequence

pub data LayoutEntry { name: Name, fields: List<Field> }

pub type Field =
  | text(FixedText)
  | factory(FactoryCodes)
  | year(YearCodes)
  | year_digits(YearDigits)
  | month(DateCodes)
  | week(DateCodes)
  | day(DateCodes)
  | day_of_year(DateCodes)
  | sequence(Digits)
  | other(Ignored)

pub Field is Json { tag = :member("type") }

pub data FixedText { text: Stamped }
pub data FactoryCodes { codes: Map<Text, Stamped> }

// The first code stands for the year `start`, and the codes repeat both before and after it.
pub data YearCodes { start: time.Year, codes: Codes }

pub data YearDigits { width: YearWidth }

// Without codes, the field is a number with leading zeros.
pub data DateCodes { codes: Codes? }

pub data Digits { width: SequenceWidth }
pub data Ignored { width: Width }

pub type YearWidth = Int where 1 <= it <= 4
pub type SequenceWidth = Int where 1 <= it <= sequence.max_width
pub type Width = Int where 1 <= it <= plate.max_size
pub type Codes = Text where are_codes(it), "must be codes of one width, with spaces between them"

fn are_codes(text: Str) -> Bool {
  codes = text.words().list()
  first = codes.first() else return false
  codes.all(code => code.size == first.size and plate.is_stampable(code))
}

// Returns the layout as `factory` stamps it.
pub fn LayoutEntry.at_factory(self, factory: Str) -> Layout fails Mistake {
  has_week = @fields.any(field => field is :week(_))
  if has_week and @fields.any(field => field is :month(_) | :day(_) | :day_of_year(_)) {
    fail @mistake("a week can't be combined with a month or a day")
  }

  if @fields.count(field => field is :sequence(_)) != 1 {
    fail @mistake("it needs exactly one sequence")
  }

  year_unit: Unit = if has_week { :week_year } else { :year }
  var slots = List<Slot>()
  for field in @fields {
    slots.append(match field {
      :text(fixed) => fixed_slots(fixed.text)
      :factory(table) => {
        fixed_slots(table.codes.get(factory) else fail @mistake("it has no code for {factory}"))
      }
      :year(years) => wheels(year_unit, years.start, years.codes)
      :year_digits(digits) => year_digit_wheels(year_unit, digits.width)
      :month(months) => @date_wheels(:month, 12, months)
      :week(weeks) => @date_wheels(:week, 53, weeks)
      :day(dates) => @date_wheels(:day, 31, dates)
      :day_of_year(dates) => @date_wheels(:day_of_year, 366, dates)
      :sequence(digits) => List.filled(digits.width, Slot.digit)
      :other(ignored) => List.filled(ignored.width, Slot.anything)
    })
  }

  if slots.size > plate.max_size {
    fail @mistake("a serial number can have at most {plate.max_size} characters")
  }

  sequence_start = slots.find(:digit) else panic("a sequence has at least one digit")
  sequence_end = sequence_start + slots.count(slot => slot is :digit)
  Layout { name: @name, slots, sequence_start, sequence_end }
}

fn LayoutEntry.mistake(self, problem: Str) -> Mistake {
  Mistake { place: "layout {@name}", problem }
}

// For a unit that counts from 1 to `count`.
fn LayoutEntry.date_wheels(self, unit: Unit, count: Size, field: DateCodes) -> List<Slot> {
  width = "{count}".size
  codes = field.codes else List.filled_by(count, index => (index + 1).zero_pad(width)).join(" ")
  if codes.words().count() != count { fail @mistake("its {unit.name} needs {count} codes") }
  wheels(unit, 1, codes)
}

fn fixed_slots(text: [u8]) -> List<Slot> { text.map(char => Slot.fixed(char)) }

// Returns a wheel for each character of a code.
fn wheels(unit: Unit, origin: time.Year, codes: Str) -> List<Slot> {
  list = codes.words().list()
  List.filled_by(list[0].size, column => {
    Slot.dated(Wheel { unit, origin, chars: list.map(code => code[column]) })
  })
}

// The last digit turns every year, the one before it every ten years, and so on.
fn year_digit_wheels(unit: Unit, width: YearWidth) -> List<Slot> {
  List.filled_by(width, column => {
    years_per_turn = 10.pow(width - 1 - column)
    chars = List.filled_by(10 * years_per_turn, year => u8('0' + year / years_per_turn))
    Slot.dated(Wheel { unit, origin: 0, chars })
  })
}
