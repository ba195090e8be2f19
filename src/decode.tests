import time
import ./catalog_file
import ./makers

// Returns the build dates of a model that has been made since 1990, as of January 9, 2027. Its
// serial number is `fields` and then one more digit.
fn dates(fields: Str, code: Str, members: Str = "") -> List<Text> {
  layout = `{"name": "a", ` + members + `"fields": [FIELDS, {"type": "sequence", "width": 1}]}`
  model = `{"name": "W", "runs": [{"factory": "F", "layout": "a", "from": "1990-01-01"}]}`
  source = `{"layouts": [`
    + layout.replace("FIELDS", fields)
    + `], "models": [`
    + model
    + `], "bulletins": []}`
  catalog = catalog_file.parse(source)
  serial = concat([code, "0"])
  worn = Markings { model: "W", serial }
  today = time.Date { year: 2027, month: 1, day: 9 }.day_number()
  spans = candidates_for(catalog, worn, today).flat_map(candidate => copy candidate.spans)
  spans.map(span => "{days.date_of(span.first)} {days.date_of(span.last)}")
}

const two_digit_year = `{"type": "year_digits", "width": 2}`

test "year codes repeat before their start as well as after it" {
  letters = `{"type": "year", "start": 2010, "codes": "A B C D E F G H J K L M N P R S T V W X"}`
  expect dates(letters, "C") == ["1992-01-01 1992-12-31", "2012-01-01 2012-12-31"]
  expect dates(letters, "X") == ["2009-01-01 2009-12-31"]
}

test "nothing was built after today" {
  expect dates(two_digit_year, "27") == ["2027-01-01 2027-01-09"]
  expect dates(two_digit_year, "28") == []
  expect dates(two_digit_year, "2?") == ["2020-01-01 2027-01-09"]
}

test "a year beside a week is the week's year" {
  fields = two_digit_year + `, {"type": "week"}`
  expect dates(fields, "2501") == ["2024-12-30 2025-01-05"]
  expect dates(fields, "2053") == ["2020-12-28 2021-01-03"]
  expect dates(fields, each("2153", "2100", "2154")) == []
}

test "the real build date is listed around every New Year, whichever year is beside the week" {
  is_calendar_year = each(false, true)
  fields = each(
    two_digit_year,
    `{"type": "year", "start": 2000, "codes": "00 01 02 03 04 05 06 07 08 09"}`,
  )
  years_per_cycle = if fields == two_digit_year { 100 } else { 10 }
  for date in makers.calendar.filter(date => not (7 < date.day_of_year < 359)) {
    year = if is_calendar_year { date.year } else { date.week_year }
    code = "{(year % years_per_cycle).zero_pad(2)}{date.week.zero_pad(2)}"
    spans = dates(fields + `, {"type": "week"}`, code, `"calendar_year": ` + "{is_calendar_year}, ")
    expect spans.any(span => span[..10] <= date.text() <= span[11..])
  }
}

test "a day has to be in the calendar" {
  by_month = two_digit_year + `, {"type": "month"}, {"type": "day"}`
  expect dates(by_month, "000229") == ["2000-02-29 2000-02-29"]
  expect dates(by_month, each("010229", "010431", "011301", "010100")) == []

  by_year = `{"type": "year_digits", "width": 4}, {"type": "day_of_year"}`
  expect dates(by_year, "1996366") == ["1996-12-31 1996-12-31"]
  expect dates(by_year, "199706?") == ["1997-03-01 1997-03-10"]
  expect dates(by_year, "1997366") == []
}

test "half of a code narrows the dates" {
  names = `, {"type": "month", "codes": "JA FE MR AP MY JN JL AU SE OC NO DE"}`
  expect dates(two_digit_year + names, "99J?") == ["1999-01-01 1999-01-31", "1999-06-01 1999-07-31"]
}

test "fixed text has to match, and other characters don't" {
  fields = `{"type": "text", "text": "S-"}, {"type": "other", "width": 2}, ` + two_digit_year
  expect dates(fields, each("S-X799", "?-/?99")) == ["1999-01-01 1999-12-31"]
  expect dates(fields, "T-X799") == []
}
