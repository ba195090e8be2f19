import unicode
import ./protocol

// Returns why the catalog is refused, or "" if it isn't.
fn refusal(source: Str) -> Text {
  _ = parse(source) catch e {
    return match e {
      Mistake(mistake) => "{mistake.place}: {mistake.problem}"
      json.Error(error) => "at {error.path}"
    }
  }

  ""
}

const valid = `
  {
    "layouts": [
      {"name": "a", "fields": [{"type": "sequence", "width": 5}]},
      {"name": "b", "fields": [
        {"type": "factory", "codes": {"Marion": "M"}},
        {"type": "year", "start": 2000, "codes": "A B C"},
        {"type": "month"},
        {"type": "sequence", "width": 3}
      ]}
    ],
    "models": [
      {"name": "W1", "runs": [
        {"factory": "Marion", "layout": "b", "from": "2001-01-01", "to": "2004-12-31"},
        {"factory": "Marion", "layout": "b", "from": "2005-01-01"}
      ]},
      {"name": "W2", "runs": [{"factory": "Clyde", "layout": "a", "from": "2010-01-01"}]}
    ],
    "bulletins": [
      {"id": "B1", "title": "Hose", "models": ["W1"], "factories": ["Marion"]},
      {"id": "B2", "title": "Pump", "models": ["W1", "W2"], "built_from": "2003-01-01"}
    ]
  }
  `

fn refusal_with(part: Str, replacement: Str) -> Text {
  expect valid.contains(part)
  refusal(valid.replace(part, replacement))
}

expect refusal(valid) == ""

test "a mistake in a model is refused" {
  expect refusal_with(`"W2"`, `"W1"`) == "model W1: it's listed twice"
  expect refusal_with(`"W2"`, each(`"w2"`, `"W?"`, `""`)) == "at models[1].name"
  expect refusal_with("2004-12-31", "2000-12-31")
    == "model W1: a range of dates ends before it begins"
  expect refusal_with("2004-12-31", "2004-02-30") == "at models[0].runs[0].to"
  expect refusal_with(`{"name": "W1"`, `{"name": "W0", "runs": []}, {"name": "W1"`)
    == "model W0: it has no runs"
  expect refusal_with("2005-01-01", "2004-12-31") == "model W1: two of its runs at Marion overlap"
  expect refusal_with(`"layout": "a"`, `"layout": "c"`) == "model W2: there's no layout c"
}

test "a mistake in a layout is refused" {
  expect refusal_with(`"name": "a"`, `"name": "b"`) == "layout b: it's listed twice"
  expect refusal_with(`"layout": "a"`, `"layout": "b"`) == "layout b: it has no code for Clyde"
  expect refusal_with("A B C", each("", "A BB C", "A ? C")) == "at layouts[1].fields[1].codes"
  expect refusal_with(`"month"`, `"month", "codes": "A B"`) == "layout b: its month needs 12 codes"
  expect refusal_with(`"month"`, `"month"}, {"type": "week"`)
    == "layout b: a week can't be combined with a month or a day"
  expect refusal_with(`"sequence", "width": 5`, `"other", "width": 5`)
    == "layout a: it needs exactly one sequence"
  expect refusal_with(`"month"`, `"sequence", "width": 1`)
    == "layout b: it needs exactly one sequence"
  expect refusal_with(`"month"`, `"other", "width": 60`)
    == "layout b: a serial number can have at most 64 characters"
}

test "a mistake in a bulletin is refused" {
  expect refusal_with("B2", "B1") == "bulletin B1: it's listed twice"
  expect refusal_with("B2", "B 2") == "at bulletins[1].id"
  expect refusal_with(`["W1"]`, `["W3"]`) == "bulletin B1: there's no model W3"
  expect refusal_with(`["W1"]`, "[]") == "at bulletins[0].models"
  expect refusal_with(`["Marion"]`, `["Clyde"]`) == "bulletin B1: Clyde built none of its models"
  expect refusal_with(`["Marion"]`, "[]") == "at bulletins[0].factories"
  expect refusal_with(`"Pump"`, `"Pump", "built_to": "2002-12-31"`)
    == "bulletin B2: a range of dates ends before it begins"
  expect refusal_with(`"Pump"`, `"Pump", "sequence_from": 5, "sequence_to": 4`)
    == "bulletin B2: its range of sequence numbers ends before it begins"
  expect refusal_with(`"Pump"`, `"Pump", "sequence_from": -1`) == "at bulletins[1].sequence_from"
}

// W2 has been built since 2010. Here its serial numbers are any character and then four digits.
fn refusal_of_sample(serial: Str, built: Str) -> Text {
  sample =
    `{"serial": "SERIAL", "built": "BUILT"}`.replace("SERIAL", serial).replace("BUILT", built)
  refusal(
    valid
      .replace(`"sequence", "width": 5`, `"other", "width": 1}, {"type": "sequence", "width": 4`)
      .replace(`"name": "W2",`, `"name": "W2", "samples": [` + sample + "],")
  )
}

test "a sample has to be a whole serial number, on a day of a run" {
  expect refusal_of_sample(each("O0001", "-9999"), each("2010-01-01", "9999-12-31")) == ""
  expect refusal_of_sample("O0001", "2010-02-30") == "at models[1].samples[0].built"
  expect refusal_of_sample("O0001", "2009-12-31")
    == "model W2: none of its runs could have stamped the sample O0001 on 2009-12-31"
  for serial in ["?0001", "a0001", "_0001", "A001", "A00001", "AO001", ""] {
    expect refusal_of_sample(serial, "2010-01-01")
      == "model W2: none of its runs could have stamped the sample {serial} on 2010-01-01"
  }
}

test "a misspelled field isn't taken for a missing one" {
  expect refusal_with(`"to"`, `"too"`) == "at models[0].runs[0].too"
  expect refusal_with(`"Pump"`, `"Pump", "sequence_too": 5`) == "at bulletins[1].sequence_too"
}

test "a bulletin's date may be null, but its sequence number may not" {
  expect refusal_with(`"Pump"`, `"Pump", "built_to": null`) == ""
  member = each("sequence_from", "sequence_to")
  expect refusal_with(`"Pump"`, `"Pump", "` + member + `": null`) == "at bulletins[1].{member}"
}

test "an end that rules nothing out isn't taken for one that's left out" {
  widest = `"Hose", "built_to": "9999-12-31", "sequence_from": 0`
  bulletins = parse(valid.replace(`"Hose"`, widest)).bulletins
  (one, other) = (bulletins[0], bulletins[1])
  expect one.built_from is none and one.built_to == days.end_of_time
  expect one.sequence_from == 0 and one.sequence_to is none
  expect other.built_from is not none and other.built_to is none
  expect other.sequence_from is none and other.sequence_to is none
}

test "a name can't break a reply's lines" {
  expect refusal_with("Clyde", each(`Cly\nde`, `Cly\rde`, `Cly\u2028de`, " "))
    == "at models[1].runs[0].factory"
}

// The page that a line goes in has room for no more.
test "a name or a title can't be too long" {
  expect refusal_with("B2", "B".repeat(64)) == ""
  expect refusal_with("B2", "B".repeat(65)) == "at bulletins[1].id"
  expect refusal_with(`"a"`, `"` + "a".repeat(65) + `"`) == "at layouts[0].name"
  expect refusal_with("W2", "W".repeat(65)) == "at models[1].name"
  expect refusal_with("Pump", "é".repeat(100)) == ""
  expect refusal_with("Pump", "é".repeat(100) + "s") == "at bulletins[1].title"
  expect refusal_with("Clyde", "C".repeat(201)) == "at models[1].runs[0].factory"
}

test "a title can't forge a line of a reply" {
  expect refusal_with("Pump", `Pump\nbulletin certain B9 Fire`) == "at bulletins[1].title"
}

// Those with the same number are spellings of one letter. Spaces and invisible characters have 0.
table Glyph | text: Str  | letter: Int {
  small_m   | "m"        | 1
  capital_m | "M"        | 1
  small_e   | "é"        | 2
  capital_e | "É"        | 2
  split_e   | "e\u{301}" | 2
  plain_e   | "e"        | 3
  dash      | "-"        | 4
  space     | " "        | 0
  no_break  | "\u{a0}"   | 0
  invisible | "\u{200b}" | 0
}

fn name_of(glyphs: [Glyph]) -> Text { glyphs.map(glyph => copy glyph.text).join("") }

fn letters_of(glyphs: [Glyph]) -> List<Int> {
  glyphs.map(glyph => glyph.letter).filter(letter => letter != 0)
}

test "two factories are refused exactly when they have the same letters" {
  // One takes the place of W2's factory. The other is in the same model or an earlier one.
  run = `{"factory": "OTHER", "layout": "a", "from": "1990-01-01", "to": "1990-12-31"}, `
  next = each(`{"factory": "Clyde"`, `{"factory": "Marion", "layout": "b", "from": "2005-01-01"`)
  source = valid.replace(next, run + next)
  one: [Glyph] = [each(Glyph.all), :small_m, each(Glyph.all)]
  for second in Glyph.all {
    for third in Glyph.all {
      other: [Glyph] = [:small_m, second, third]
      reason = refusal(source.replace("Clyde", name_of(one)).replace("OTHER", name_of(other)))
      if one != other and letters_of(one) == letters_of(other) {
        expect reason.contains("'{name_of(one)}'") and reason.contains("'{name_of(other)}'")
      } else {
        expect reason == ""
      }
    }
  }
}

// Each is another way to write the character, or just the character again.
fn respellings(char: Char) -> List<Text> {
  if char.is_space() or unicode.category(char) is :format { return [""] }

  text = "{char}"
  cases: List<Text> = [unicode.upper(text), unicode.lower(text), unicode.lower_simple(text)]
  parts = unicode.nfd(text).char_list().map(part => "{part}")
  cases + [parts.join(""), parts.join("\u{200d}"), unicode.upper(parts.join(""))]
}

test "however any character is respelled, two runs are refused and a clue finds the factory" {
  run = `{"factory": "OTHER", "layout": "a", "from": "1990-01-01", "to": "1990-12-31"}, `
  with_two_runs = valid.replace(`{"factory": "Clyde"`, run + `{"factory": "Clyde"`)
  for code in 0x80..=0x10ffff {
    char = Char.of(u32(code)) else continue
    if char.is_unsafe_to_print() { continue }

    one = "A{char}z"
    for other in Set.of(respellings(char).map(it => "A{it}z")) {
      if other == one { continue }

      expect refusal(with_two_runs.replace("Clyde", one).replace("OTHER", other))
        == "model W2: its factory '{one}' is also spelled '{other}'"

      request = "DECODE 1 W2 00001 factory={one}".pad_end(400)
      reply = try protocol.reply_to(parse(valid.replace("Clyde", other)), "phone", request, 20_000)
      expect reply.ends_with(" a {other}\n")
    }
  }
}

test "both spellings are given, even if the slip is a mistake in other ways too" {
  slip = `"marion", "layout": "b", "from": "2005-01-01"`
  expect refusal_with(`"Marion", "layout": "b", "from": "2005-01-01"`, slip)
    == "model W1: its factory 'marion' is also spelled 'Marion'"
}

// A second try reads all of these slots and characters, for each run.
fn room_for_run(year_width: Int) -> Int {
  fields = `"year_digits", "width": WIDTH}, {"type": "week"}, {"type": "sequence", "width": 5`
  source = valid.replace(`"sequence", "width": 5`, fields.replace("WIDTH", "{year_width}"))
  run = parse(source).runs.last() else panic("no runs")
  run.layout.slots.sum(slot => if slot is :dated(wheel) { 1 + wheel.chars.size } else { 1 })
}

test "a four-digit year takes at most half as much room again as two digits" {
  expect 2 * room_for_run(4) <= 3 * room_for_run(2)
}
