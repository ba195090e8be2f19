import ./makers

// Returns the first and last days that the clues allow and then any factory's key, or "refused".
fn meaning(typed: Str) -> Text {
  Clues { built, factory_key } = parse(typed.bytes.words().list()) else return "refused"
  dates = "{days.date_of(built.first)} {days.date_of(built.last)}"
  if factory_key is some(key) { "{dates} {key.utf8_lossy()}" } else { dates }
}

test meaning {
  ""                                 => "0000-01-01 9999-12-31"
  "from=0000 to=9999"                => "0000-01-01 9999-12-31"
  "from=2006"                        => "2006-01-01 9999-12-31"
  "to=2006"                          => "0000-01-01 2006-12-31"
  "from=2006-06 to=2006"             => "2006-06-01 2006-12-31"
  "to=1900-02 from=1900"             => "1900-01-01 1900-02-28"
  "to=2006-03 from=2006-03-31"       => "2006-03-31 2006-03-31"
  "to=2006 factory=MaRion from=2005" => "2005-01-01 2006-12-31 marion"
  "factory=É=to=1"                   => "0000-01-01 9999-12-31 e\u{301}=to=1"
  "from=2006-03-02 to=2006-03-01"    => "refused"
}

test "every year, month and day stands for all of its own days" {
  size = each(4, 7, 10)
  for period, dates in makers.calendar.group_by(date => copy date.text()[..size]) {
    expect meaning("from={period} to={period}")
      == "{dates[0].text()} {dates[dates.size - 1].text()}"
  }
}

test "a date has to be in the calendar, and written in full" {
  date = each(
    "",
    "6",
    "206",
    "02006",
    "+206",
    "-206",
    "200?",
    "2006-",
    "2006-3",
    "2006-+3",
    "2006-00",
    "2006-13",
    "2006/03",
    "200603",
    "2006-03-",
    "2006-03-1",
    "2006-03-00",
    "2006-04-31",
    "2006-02-29",
    "2006-03-15T",
    "2006-03-15-01",
  )
  expect meaning("{each("from", "to")}={date}") == "refused"
}

test "an unknown, repeated or empty clue is refused, wherever it stands" {
  slip = each("age=3", "FROM=2006", "from", "=", "1", "to=2007", "to=2008", "to=", "factory=")
  expect meaning(each("{slip} to=2007", "to=2007 {slip}")) == "refused"
  expect meaning(each("from=2006 from=2006", "factory=a factory=a")) == "refused"
}
