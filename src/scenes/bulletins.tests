// Which bulletins a plate gets, and the blanks and conditions that they depend on.
import server/scenarios
import ../main { with_catalog, with_server }
import ./example { cord, drum, hose, lid, lid_dates }
import ./phone { all_lines, lines_of }

with scenarios

test "a bulletin is certain only if it covers every reading" {
  with_server(() => {
    expect lines_of("bulletin", "WM-410 MAC01234") == [hose]
    expect lines_of("bulletin", "DW-77 C5100042") == []

    // March of 1998 is outside its dates, and March of 2008 is inside them.
    expect lines_of("bulletin", "WM-410 MHC01234") == [hose, "possible {lid}"]

    // It's only for one of the two factories, and one of the two models.
    expect lines_of("bulletin", "WM-410 CFC01234") == [hose]
    expect lines_of("bulletin", "WM-420 MHC01234") == [hose]
    expect lines_of("bulletin", "WM-4?0 MHC01234") == [hose, "possible {lid}"]
  })
}

test "a bulletin that ends partway through the month of a plate is only possible" {
  with_server(() => {
    expect lines_of("bulletin", "WM-420 MKE01234") == [hose, "certain {drum}"]
    expect lines_of("bulletin", "WM-420 MKF01234") == [hose, "possible {drum}"]
    expect lines_of("bulletin", "WM-420 MKG01234") == [hose]
  })
}

test "a bulletin can be for a range of sequence numbers" {
  with_server(() => {
    for digits in ["1600", "2499", "17??", "19?0"] {
      expect lines_of("bulletin", "DW-77 C610{digits}") == ["certain {cord}"]
    }

    for digits in ["1???", "?6??", "????"] {
      expect lines_of("bulletin", "DW-77 C610{digits}") == ["possible {cord}"]
    }

    for digits in ["1599", "2500", "?5??"] {
      expect lines_of("bulletin", "DW-77 C610{digits}") == []
    }
  })
}

test "each part of a bulletin that's entered as two is judged alone" {
  second_part = `
    {"id": "SB-318b", "title": "Replace the power cord", "models": ["DW-77"],
      "built_from": "2016-01-01", "built_to": "2016-12-31",
      "sequence_from": 1850, "sequence_to": 2499}
    `
  catalog = example.extended(bulletin: second_part)
    .replace(`"SB-318"`, `"SB-318a"`)
    .replace(`1600, "sequence_to": 2499`, `1600, "sequence_to": 1849`)
  with_catalog(catalog, () => {
    expect all_lines("DW-77 C61218??") == [
      "bulletin possible SB-318a Replace the power cord",
      "bulletin possible SB-318b Replace the power cord",
      "only SB-318a sequence 1600 1849",
      "only SB-318b sequence 1850 2499",
      "blank serial 7",
      "build DW-77 2016-03-21 2016-03-27 weekly Clyde",
    ]
  })
}

test "a blank is named if it would narrow the builds" {
  with_server(() => {
    expect lines_of("blank", "WM-410 MH?0123?") == ["serial 3"]
    expect lines_of("blank", "?M-4?0 MHC01234") == ["model 5"]

    // Both factories were at work in 2006, but only one in 2008.
    expect lines_of("blank", "WM-410 ?FC01234") == ["serial 1"]
    expect lines_of("blank", "WM-410 ?HC01234") == []
  })
}

test "a blank digit is named only if a bulletin depends on it" {
  with_server(() => {
    expect lines_of("blank", "DW-77 C6101???") == ["serial 6"]
    expect lines_of("blank", "DW-77 C610????") == ["serial 5", "serial 6"]
    expect lines_of("blank", "DW-77 C612????") == ["serial 5", "serial 6"]
    expect lines_of("blank", "DW-77 C61017??") == []
    expect lines_of("blank", "DW-77 C510????") == []
  })
}

test "blanks that only matter together are named" {
  with_catalog(example.changed(`"SB-204",`, `"SB-204", "sequence_from": 1600,`), () => {
    bulletins: List<Text> = ["bulletin {hose}", "bulletin possible {lid}", lid_dates]
    builds: List<Text> = [
      "build WM-410 1998-03-01 1998-03-31 letters Marion",
      "build WM-410 2008-03-01 2008-03-31 letters Marion",
    ]

    numbers: List<Text> = ["only SB-204 sequence 1600 -"]
    expect all_lines("WM-410 MHC??234")
      == bulletins + numbers + ["blank serial 4", "blank serial 5"] + builds
    expect all_lines("WM-410 MHC?????")
      == bulletins + numbers + ["blank serial 4", "blank serial 5", "blank serial 6"] + builds

    // Only the decade is unknown.
    expect all_lines("WM-410 MHC1????") == bulletins + builds

    // Neither of these months is in the bulletin's dates.
    expect all_lines("WM-410 MDC?????") == [
      "bulletin {hose}",
      "build WM-410 1994-03-01 1994-03-31 letters Marion",
      "build WM-410 2004-03-01 2004-03-31 letters Marion",
    ]
  })
}

test "a possible bulletin says what it depends on" {
  with_server(() => {
    expect all_lines("WM-410 ?FC012??") == [
      "bulletin {hose}",
      "bulletin possible {lid}",
      "only SB-204 factory Marion",
      lid_dates,
      "blank serial 1",
      "build WM-410 1996-03-01 1996-03-31 letters Marion",
      "build WM-410 2006-03-01 2006-03-31 letters Marion",
      "build WM-410 2006-03-01 2006-03-31 letters Clyde",
    ]

    expect all_lines("WM-410 MFC01234") == [
      "bulletin {hose}",
      "bulletin possible {lid}",
      lid_dates,
      "build WM-410 1996-03-01 1996-03-31 letters Marion",
      "build WM-410 2006-03-01 2006-03-31 letters Marion",
    ]

    expect all_lines("WM-4?0 MKF01234") == [
      "bulletin {hose}",
      "bulletin possible {drum}",
      "only SB-230 model WM-420",
      "only SB-230 built 2010-01-01 2010-06-15",
      "blank model 5",
      "build WM-410 2000-06-01 2000-06-30 letters Marion",
      "build WM-420 2010-06-01 2010-06-30 letters Marion",
    ]
  })
}

test "a bulletin's dates are shown even if they only rule out a model that has no line" {
  model = `
    {"name": "WM-430", "runs": [
      {"factory": "Marion", "layout": "letters", "from": "2007-01-01", "to": "2012-12-31"}
    ]}
    `
  catalog = example.extended(model: model)
    .replace(`["WM-420"]`, `["WM-420", "WM-410"]`)
    .replace("2010-06-15", "2010-12-31")
  with_catalog(catalog, () => {
    expect all_lines("WM-4?0 MKF01234") == [
      "bulletin possible SB-101 Replace the fill hose",
      "bulletin possible {drum}",
      "only SB-101 model WM-410",
      "only SB-101 model WM-420",
      "only SB-230 model WM-420",
      "only SB-230 built 2010-01-01 2010-12-31",
      "blank model 5",
      "build WM-410 2000-06-01 2000-06-30 letters Marion",
      "build WM-420 2010-06-01 2010-06-30 letters Marion",
      "build WM-430 2010-06-01 2010-06-30 letters Marion",
    ]
  })
}

test "factories are shown once each, in the order of the runs that need the bulletin" {
  run = `{"factory": "F", "layout": "a", "from": "YEAR-01-01", "to": "YEAR-12-31"}`
  history = [("A", 2001), ("B", 2002), ("C", 2003), ("A", 2004), ("B", 2005), ("D", 2006)]
  runs = history.map(((factory, year)) => run.replace("F", factory).replace("YEAR", "{year}"))
  catalog = `
    {
      "layouts": [{"name": "a", "fields": [{"type": "sequence", "width": 1}]}],
      "models": [{"name": "W", "runs": [RUNS]}],
      "bulletins": [{"id": "S", "title": "Hose", "models": ["W"], "factories": ["D", "A", "B"],
        "built_from": "2002-06-01", "built_to": "2005-06-01"}]
    }
    `
  with_catalog(catalog.replace("RUNS", runs.join(",")), () => {
    expect lines_of("only", "W 1")
      == ["S factory B", "S factory A", "S built 2002-06-01 2005-06-01"]
  })
}

test "only an end that the catalog leaves out is a dash" {
  catalog = example.changed(`"sequence_from": 1600`, `"sequence_from": 0`)
    .replace(`"built_from": "2016-01-01", `, "")
  with_catalog(catalog, () => {
    expect lines_of("only", "DW-77 C?10????")
      == ["SB-318 built - 2016-12-31", "SB-318 sequence 0 2499"]
  })
}
