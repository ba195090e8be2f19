// Compares answers with a slow model of the spec, which stamps the plate of every appliance that a
// small maker ever built, and then looks through them all. It calls none of the server's code.
import time
import ./catalog_file
import ./clues { Clues }
import ./days

const source = `
  {
    "layouts": [
      {"name": "old", "fields": [
        {"type": "factory", "codes": {"North": "N", "South": "S"}},
        {"type": "year", "start": 2000, "codes": "A 1"},
        {"type": "month", "codes": "1 2 3 4 5 6 7 8 9 O N D"},
        {"type": "sequence", "width": 2}
      ]},
      {"name": "new", "fields": [
        {"type": "text", "text": "N"},
        {"type": "year_digits", "width": 1},
        {"type": "sequence", "width": 1},
        {"type": "week"}
      ]}
    ],
    "models": [
      {"name": "W1", "runs": [
        {"factory": "North", "layout": "old", "from": "2018-12-28", "to": "2019-01-03"},
        {"factory": "North", "layout": "old", "from": "2020-12-29", "to": "2021-01-04"},
        {"factory": "South", "layout": "new", "from": "2020-12-25", "to": "2021-01-12"}
      ]},
      {"name": "W2", "runs": [
        {"factory": "South", "layout": "old", "from": "2020-12-30", "to": "2021-01-02"},
        {"factory": "North", "layout": "new", "from": "2021-01-02"}
      ]},
      {"name": "X2", "runs": [
        {"factory": "North", "layout": "old", "from": "2021-01-01", "to": "2021-01-02"}
      ]}
    ],
    "bulletins": [
      {"id": "all", "title": "-", "models": ["W1", "X2"]},
      {"id": "south", "title": "-", "models": ["W1", "W2"], "factories": ["South"]},
      {"id": "dates", "title": "-", "models": ["W1", "W2"],
        "built_from": "2020-12-28", "built_to": "2021-01-03"},
      {"id": "numbers", "title": "-", "models": ["W1", "W2", "X2"],
        "sequence_from": 6, "sequence_to": 24},
      {"id": "both", "title": "-", "models": ["W1"], "built_to": "2020-12-31", "sequence_from": 55}
    ]
  }
  `

const today = "2021-01-06"

data Appliance { model: Text, factory: Text, layout: Text, date: Text, number: Int, serial: Text }

fn date(text: Str) -> time.Date { time.Date.parse(text) else panic("not a date") }

fn built(model: Str, factory: Str, layout: Str, from: Str, to: Str) -> List<Appliance> {
  var appliances = List<Appliance>()
  for day in date(from).through(date(to)) {
    (week_year, week) = day.iso_week()
    for number in 0..(if layout == "old" { 100 } else { 10 }) {
      serial = if layout == "old" {
        year = if day.year % 2 == 0 { "A" } else { "1" }
        "{factory[..1]}{year}{Char("123456789OND"[day.month - 1])}{number.zero_pad(2)}"
      } else {
        "N{week_year % 10}{number}{week.zero_pad(2)}"
      }

      appliances.push(Appliance { model, factory, layout, date: "{day}", number, serial })
    }
  }

  appliances
}

fn every_appliance() -> List<Appliance> {
  built("W1", "North", "old", "2018-12-28", "2019-01-03")
    + built("W1", "North", "old", "2020-12-29", "2021-01-04")
    + built("W1", "South", "new", "2020-12-25", today)
    + built("W2", "South", "old", "2020-12-30", "2021-01-02")
    + built("W2", "North", "new", "2021-01-02", today)
    + built("X2", "North", "old", "2021-01-01", "2021-01-02")
}

const bulletin_ids: [Str] = ["all", "south", "dates", "numbers", "both"]

fn Appliance.needs(self, id: Str) -> Bool {
  match id {
    "all" => @model != "W2"
    "south" => @model != "X2" and @factory == "South"
    "dates" => @model != "X2" and "2020-12-28" <= @date <= "2021-01-03"
    "numbers" => 6 <= @number <= 24
    else => @model == "W1" and @date <= "2020-12-31" and @number >= 55
  }
}

// The model's two characters, and then the serial number's five
fn Appliance.stamped(self) -> Text { @model + @serial }

data Findings { builds: Set<Text>, certain: List<Text>, possible: List<Text> }

fn findings_of(readings: [Appliance]) -> Findings {
  applying = bulletin_ids.filter(id => readings.any(reading => reading.needs(id)))
  Findings {
    builds: Set.of(readings.map(it => "{it.model} {it.factory} {it.layout} {it.date}")),
    certain: applying.filter(id => readings.all(it => it.needs(id))).map(id => copy id),
    possible: applying.filter(id => not readings.all(it => it.needs(id))).map(id => copy id),
  }
}

fn Answer.findings(self) -> Findings {
  var builds = Set<Text>()
  for Candidate { run, spans, digits: _ } in @candidates {
    for span in spans {
      for day in span.first..=span.last {
        builds.add("{run.model} {run.factory} {run.layout.name} {time.Date.from_day_number(day)}")
      }
    }
  }

  Findings {
    builds,
    certain: @certain.map(bulletin => copy bulletin.id),
    possible: @possible.map(bulletin => copy bulletin.id),
  }
}

// Two readings differ only in this character, and a bulletin applies to just one of them.
fn splits_a_bulletin(readings: [Appliance], at: Int) -> Bool {
  alike = readings.group_by(it => {
    stamped = it.stamped()
    "{it.model} {it.factory} {it.layout} {it.date} {stamped[..at]}?{stamped[at + 1..]}"
  })

  alike.any((_, group) => not findings_of(group).possible.is_empty())
}

data Known { from: Text = "0000-01-01", to: Text = "9999-12-31", factory: Text? = none }

fn Known.allows(self, appliance: Appliance) -> Bool {
  @from <= appliance.date <= @to and (@factory is none or @factory == appliance.factory)
}

fn Known.clues(self) -> Clues {
  built = days.Span { first: date(@from).day_number(), last: date(@to).day_number() }
  Clues { built, factory_key: @factory.map(name => name.lower_ascii().into_bytes()) }
}

fn expect_agreement(
  catalog: Catalog,
  appliances: [Appliance],
  worn: [u8],
  known: Known = Known {},
) {
  positions = List.filled_by(worn.size, at => at)
  by_plate = appliances.filter(appliance => {
    stamped = appliance.stamped()
    positions.all(at => worn[at] == '?' or worn[at] == stamped[at])
  })

  readings = by_plate.filter(appliance => known.allows(appliance))
  set_aside = bulletin_ids.filter(
    id => by_plate.any(it => it.needs(id)) and not readings.any(it => it.needs(id))
  )
  findings = findings_of(readings)
  worth_reading = positions.filter(at => {
    groups = readings.group_by(reading => reading.stamped()[at])
    groups.any((_, group) => findings_of(group) != findings)
      or worn[at] == '?' and splits_a_bulletin(readings, at)
  })

  plate = Plate { model: copy worn[..2], serial: copy worn[2..], clues: known.clues() }
  answer = answer_for(catalog, plate, date(today).day_number())
  expect answer.has_plate_reading == not by_plate.is_empty()
  expect answer.findings() == findings
  expect answer.set_aside.map(bulletin => copy bulletin.id) == set_aside.map(id => copy id)
  expect answer.model_blanks + answer.serial_blanks.map(at => at + 2) == worth_reading
}

test "a real plate agrees with the model, however it's worn" {
  catalog = catalog_file.parse(source)
  appliances = every_appliance()
  real = each("W1NAD55", "W1N1106", "W1N0553", "W2N1101", "W2S1124", "X2N1125")
  for mask in 0..128 {
    worn = List.filled_by(7, at => if (mask >> at) % 2 == 1 { u8('?') } else { real[at] })
    expect_agreement(catalog, appliances, worn)
  }
}

test "a plate with clues agrees with the model, whether they're true or not" {
  catalog = catalog_file.parse(source)
  appliances = every_appliance()
  known = each(
    Known { from: "2021-01-04" },
    Known { to: "2020-12-27" },
    Known { factory: "South" },
    Known { factory: "West" },
    Known { from: "2020-12-31", to: "2020-12-31", factory: "North" },
  )
  real = each("W1NAD55", "W2N1101")
  for mask in 0..128 {
    worn = List.filled_by(7, at => if (mask >> at) % 2 == 1 { u8('?') } else { real[at] })
    expect_agreement(catalog, appliances, worn, known)
  }
}

type Position = Int where 0 <= it < 7
type Misreading = Int where 0 <= it < 12

test "a misread plate agrees with the model" (pick: u16, slips: List<(Position, Misreading)>) {
  appliances = every_appliance()
  var worn = appliances[pick % appliances.size].stamped().into_bytes()
  for (at, misreading) in slips { worn[at] = "????0125ADNS"[misreading] }
  expect_agreement(catalog_file.parse(source), appliances, worn)
}

test "a blank is named whichever two characters it could be" {
  codes = each(List.filled_by(38, at => copy "0123456789ABCDEFGHIJKLMNOPQRSTUVWXYZ-/."[at..at + 2]))
  two_years = `
    {
      "layouts": [{"name": "a", "fields": [
        {"type": "year", "start": 2000, "codes": "CODES"}, {"type": "sequence", "width": 1}
      ]}],
      "models": [{"name": "W", "runs": [{"factory": "F", "layout": "a", "from": "2020-12-31"}]}],
      "bulletins": []
    }
    `
  catalog = catalog_file.parse(two_years.replace("CODES", "{codes[..1]} {codes[1..]}"))
  worn = Plate { model: copy "W".bytes, serial: copy "??".bytes }
  expect answer_for(catalog, worn, date(today).day_number()).serial_blanks == [0]
}
