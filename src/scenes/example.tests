// The example catalog, and the changes to it that the scenes use. Each function returns its JSON.
pub const catalog: [u8] = embed "../../example/catalog.json"

// Its bulletins, as a reply words them.
pub const hose = "certain SB-101 Replace the fill hose"
pub const lid = "SB-204 Lid switch can overheat"
pub const drum = "SB-230 Tighten the drum bolts"
pub const cord = "SB-318 Replace the power cord"
pub const lid_dates = "only SB-204 built 2006-02-01 2008-12-31"

pub fn changed(part: Str, replacement: Str) -> List<u8> {
  expect catalog.contains(part)
  catalog.replace(part, replacement)
}

// Each entry that's given goes at the end of its list.
pub fn extended(layout: Str = "", model: Str = "", bulletin: Str = "") -> List<u8> {
  var json = copy catalog
  for (entry, list_end) in [
    (layout, "\n  ],\n  \"models\""),
    (model, "\n  ],\n  \"bulletins\""),
    (bulletin, "\n  ]\n}"),
  ] {
    expect json.contains(list_end)
    if not entry.is_empty() { json = json.replace(list_end, ", {entry}{list_end}") }
  }

  json
}

pub fn i_for_september() -> List<u8> {
  changed("A B C D E F G H J K L M", "A B C D E F G H I J K L")
}

// Gives WM-410 these samples, each a serial number and its date.
pub fn sampled(samples: [(Str, Str)]) -> List<u8> {
  entries = samples.map(((serial, built)) => "\{\"serial\": \"{serial}\", \"built\": \"{built}\"}")
  changed(`"name": "WM-410",`, `"name": "WM-410", "samples": [` + entries.join(",") + "],")
}

// Adds a model whose serial numbers begin with any four characters.
pub fn plain_model(name: Str) -> List<u8> {
  layout = `
    {"name": "plain", "fields": [{"type": "other", "width": 4}, {"type": "sequence", "width": 4}]}
    `
  model = `
    {"name": "NAME", "runs": [
      {"factory": "Clyde", "layout": "plain", "from": "2020-01-01", "to": "2024-12-31"}
    ]}
    `
  extended(layout, model.replace("NAME", name))
}

// Adds a dryer whose serial number has a year and a week, but no factory code.
pub fn weekly_dryer(factory: Str = "Marion") -> List<u8> {
  layout = `
    {"name": "yw", "fields": [
      {"type": "year_digits", "width": 2}, {"type": "week"}, {"type": "sequence", "width": 4}
    ]}
    `
  model = `
    {"name": "DR-5", "runs": [
      {"factory": "FACTORY", "layout": "yw", "from": "2020-01-01", "to": "2025-12-31"}
    ]}
    `
  bulletin = `
    {"id": "SB-2", "title": "Belt", "models": ["DR-5"],
      "built_from": "2024-12-01", "built_to": "2024-12-31"}
    `
  extended(layout, model.replace("FACTORY", factory), bulletin)
}

// Adds a dryer that was built at one factory in 2020, and at the other in 2021.
pub fn dryer_from(one: Str, other: Str) -> List<u8> {
  layout = `
    {"name": "yy", "fields": [
      {"type": "year_digits", "width": 2}, {"type": "sequence", "width": 4}
    ]}
    `
  model = `
    {"name": "DR-5", "runs": [
      {"factory": "ONE", "layout": "yy", "from": "2020-01-01", "to": "2020-12-31"},
      {"factory": "OTHER", "layout": "yy", "from": "2021-01-01", "to": "2021-12-31"}
    ]}
    `
  extended(layout, model.replace("ONE", one).replace("OTHER", other))
}
