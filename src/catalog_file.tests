// Returns why the catalog is refused, or "" if it isn't.
fn refusal(source: Str) -> Text {
  _ = parse(source) catch e {
    return match e {
      Mistake(mistake) => "{mistake.place}: {mistake.problem}"
      json.Error(error) => "at {error.path}"
    }
  }

  ""
}

const valid = `
  {
    "models": [
      {"name": "W1", "runs": [{"factory": "Marion", "from": "2001-01-01", "to": "2004-12-31"}]},
      {"name": "W2", "runs": [{"factory": "Clyde", "from": "2010-01-01"}]}
    ]
  }
  `

fn refusal_with(part: Str, replacement: Str) -> Text {
  expect valid.contains(part)
  refusal(valid.replace(part, replacement))
}

expect refusal(valid) == ""

test "a mistake in a model is refused" {
  expect refusal_with(`"W2"`, `"W1"`) == "model W1: it's listed twice"
  expect refusal_with(`"W2"`, each(`"w2"`, `"W?"`, `""`)) == "at models[1].name"
  expect refusal_with("2004-12-31", "2000-12-31")
    == "model W1: a range of dates ends before it begins"
  expect refusal_with("2004-12-31", "2004-02-30") == "at models[0].runs[0].to"
  expect refusal(`{"models": [{"name": "W1", "runs": []}]}`) == "model W1: it has no runs"
}

test "a misspelled field isn't taken for a missing one" {
  expect refusal_with(`"to"`, `"too"`) == "at models[0].runs[0].too"
}

test "a name can't break a reply's lines" {
  expect refusal_with("Clyde", each(`Cly\nde`, `Cly\rde`, `Cly\u2028de`, " "))
    == "at models[1].runs[0].factory"
}
