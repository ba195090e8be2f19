// What a layout's fields mean. These are the terms of layout_file's claims, and none of it runs.
import ./calendar { Unit }
import ./days { Day }
import ./layout { Layout, Slot }
import ./layout_file { DateCodes, Field, LayoutEntry }

// On every day, the slots show what the fields stamp, in their order. The sequence number is read
// from all of the sequence's digits.
pub spec fn is_layout_of(layout: Layout, entry: LayoutEntry, factory: Str) -> Bool {
  opaque
  layout.name == entry.name
    and every day: Day {
      standing(layout.slots, day)
        == entry.fields.flat_map(field => stamp(field, factory, year_unit_of(entry), day))
    }
    and every at, slot in layout.slots {
      (slot is :digit) == (layout.sequence_start <= at < layout.sequence_end)
    }
}

// What a field stamps on one day, as README.md describes it.
pub spec fn stamp(field: Field, factory: Str, year_unit: Unit, day: Day) -> [Slot] {
  year = year_unit.count_on(day)
  match field {
    :text(fixed) => exactly(fixed.text)
    :factory(table) => if table.codes.get(factory) is some(code) { exactly(code) } else { [] }
    :year(years) => exactly(code_for(years.codes, year - years.start))
    :year_digits(digits) => {
      range_list(0, digits.width)
        .map(column => Slot.fixed(digit_of(year, digits.width - 1 - column)))
    }
    :month(months) => exactly(date_code(months, Unit.month.count_on(day), 2))
    :week(weeks) => exactly(date_code(weeks, Unit.week.count_on(day), 2))
    :day(dates) => exactly(date_code(dates, Unit.day.count_on(day), 2))
    :day_of_year(dates) => exactly(date_code(dates, Unit.day_of_year.count_on(day), 3))
    :sequence(digits) => range_list(0, digits.width).map(_ => Slot.digit)
    :other(ignored) => range_list(0, ignored.width).map(_ => Slot.anything)
  }
}

// How many codes a date field has to choose from. Each digit of a year is a code by itself.
pub spec fn code_count(field: Field) -> Int {
  match field {
    :year(years) => years.codes.bytes.word_list().size
    :year_digits(_) => 10
    :month(_) => 12
    :week(_) => 53
    :day(_) => 31
    :day_of_year(_) => 366
    :text(_) | :factory(_) | :sequence(_) | :other(_) => 0
  }
}

pub spec fn have_wheels_within(slots: [Slot], size: Int) -> Bool {
  every slot in slots {
    if slot is :dated(wheel) { wheel.chars.size <= size }
  }
}

pub spec fn exactly(text: [u8]) -> [Slot] { text.map(char => Slot.fixed(char)) }

// The codes count from 0, and repeat in both directions.
pub spec fn code_for(codes: [u8], count: Int) -> [u8] {
  list = codes.word_list()
  if list.size == 0 { [] } else { list[count.floor_mod(list.size)] }
}

pub spec fn date_code(field: DateCodes, count: Int, width: Int) -> [u8] {
  if field.codes is some(codes) { code_for(codes, count - 1) } else { zero_padded(count, width) }
}

// The last digit is at place 0.
pub spec fn digit_of(year: Int, place: Int) -> u8 {
  unit = if place == 0 { 1 } else if place == 1 { 10 } else if place == 2 { 100 } else { 1000 }
  u8('0' + year.floor_div(unit).floor_mod(10))
}

// A year beside a week is the week's year, unless the layout says that it's the calendar's.
pub spec fn year_unit_of(entry: LayoutEntry) -> Unit {
  if entry.calendar_year { return :year }
  if any field in entry.fields { field is :week(_) } { :week_year } else { :year }
}

pub spec fn standing(slots: [Slot], day: Day) -> [Slot] { slots.map(slot => slot.on(day)) }
