// When an O or an I is believed, corrected or warned of.
import server/scenarios { wait }
import ../main { set_clock, with_catalog, with_server }
import ./example { cord, hose, lid, lid_dates }
import ./phone { all_lines, ask, lines_of }

with scenarios

test "an O or an I that was typed for a digit is forgiven, and the reply says so" {
  with_server(() => {
    with_zero: List<Text> = [
      "bulletin {hose}",
      "bulletin possible {lid}",
      lid_dates,
      "build WM-410 1996-03-01 1996-03-31 letters Marion",
      "build WM-410 2006-03-01 2006-03-31 letters Marion",
    ]

    expect all_lines("WM-410 MFC01234") == with_zero
    for typed in ["WM-410 MFCO1234", "wm-410 mfco1234"] {
      expect all_lines(typed) == ["misread serial 4 0"] + with_zero
    }

    for typed in ["WM-410 MFCO1234", "wm-410 mfco1234", "WM-410 MFC01234"] {
      expect ask("DECODE 1 {typed} 2") == "ERROR 1 no-such-page\n"
    }

    expect all_lines("DW-77 C6I2I8OO") == [
      "misread serial 3 1",
      "misread serial 5 1",
      "misread serial 7 0",
      "misread serial 8 0",
      "bulletin certain {cord}",
      "build DW-77 2016-03-21 2016-03-27 weekly Clyde",
    ]

    expect all_lines("WM-410 ?FC0I2??") == [
      "misread serial 5 1",
      "bulletin {hose}",
      "bulletin possible {lid}",
      "only SB-204 factory Marion",
      lid_dates,
      "blank serial 1",
      "build WM-410 1996-03-01 1996-03-31 letters Marion",
      "build WM-410 2006-03-01 2006-03-31 letters Marion",
      "build WM-410 2006-03-01 2006-03-31 letters Clyde",
    ]
  })
}

test "clues apply to the corrected plate" {
  with_server(() => {
    expect all_lines("WM-410 MFCO1234 from=2005") == [
      "misread serial 4 0",
      "bulletin {hose}",
      "bulletin certain {lid}",
      "build WM-410 2006-03-01 2006-03-31 letters Marion",
    ]

    expect ask("DECODE 1 WM-410 MFCO1234 from=1997 to=2005") == "ERROR 1 clue-conflict\n"
  })
}

test "no other slip is forgiven" {
  with_server(() => {
    for typed in ["WM-410 MFO01234", "WM-410 MFCO123", "DW-77 C6I21B00"] {
      expect ask("DECODE 1 {typed}") == "ERROR 1 no-reading\n"
    }

    expect ask("DECODE 1 WM-41O MFC01234") == "ERROR 1 unknown-model\n"
  })
}

test "a letter that fits is believed, and it's all the letters or none" {
  with_catalog(example.i_for_september(), () => {
    expect all_lines("WM-420 MJI01234")
      == ["bulletin {hose}", "build WM-420 2009-09-01 2009-09-30 letters Marion"]
    expect ask("DECODE 1 WM-420 MJIO1234") == "ERROR 1 no-reading\n"
    expect ask("DECODE 1 WM-420 MJ101234") == "ERROR 1 no-reading\n"

    // With a 1 it would agree with this clue, but clues don't bring on a second try.
    expect ask("DECODE 1 DW-77 C?I21800 from=2016") == "ERROR 1 clue-conflict\n"
  })
}

test "reading a blank as a real O can lose a correction" {
  with_catalog(example.changed(`"Marion": "M"`, `"Marion": "O"`), () => {
    answer: List<Text> = ["bulletin {hose}", "build WM-420 2009-03-01 2009-03-31 letters Marion"]
    expect all_lines("WM-420 ?JCO1234") == ["misread serial 4 0"] + answer
    expect ask("DECODE 1 WM-420 OJCO1234") == "ERROR 1 no-reading\n"
    expect all_lines("WM-420 OJC01234") == answer
  })
}

test "a letter that could be real isn't corrected, since a blank's answer would grow" {
  with_catalog(example.i_for_september(), () => {
    expect lines_of("build", "DW-77 C?I21800").all(line => line.ends_with("-09-30 letters Clyde"))
    expect ask("DECODE 1 DW-77 C6I21800") == "ERROR 1 doubtful-letter\n"
    expect ask("DECODE 1 DW-77 C6I218OO from=2020") == "ERROR 1 doubtful-letter\n"

    // No layout has a letter in these places, and no model as short as RF-9 has used the I.
    expect lines_of("misread", "DW-77 C612I8O0") == ["serial 5 1", "serial 7 0"]
    expect lines_of("misread", "RF-9 R6I21800") == ["serial 3 1"]
  })

  // The missing character may be the model's.
  with_catalog(example.i_for_september().replace("RF-9", "RF-900"), () => {
    expect lines_of("build", "?????? ??I21800 from=2012")
      == ["WM-420 2012-09-01 2012-09-30 letters Marion"]
    expect ask("DECODE 1 RF-900 R6I21800 from=2012") == "ERROR 1 doubtful-letter\n"
  })
}

test "a letter can't be real until it has been stamped" {
  catalog = example.i_for_september()
    .replace(`"from": "2009-01-01", "to": "2012-06-30"`, `"from": "2027-01-01"`)
  with_catalog(catalog, () => {
    set_clock("2027-08-31T23:59:58Z")
    expect lines_of("misread", "DW-77 C6I21800") == ["serial 3 1"]
    wait(2s)
    expect ask("DECODE 1 DW-77 C6I21800") == "ERROR 1 doubtful-letter\n"
  })
}

test "a letter that could be anything is corrected with the rest, unless that hides a build" {
  catalog = `
    {
      "layouts": [
        {"name": "a", "fields": [{"type": "other", "width": 1}, {"type": "sequence", "width": 1}]},
        {"name": "b", "fields": [{"type": "text", "text": "O"}, {"type": "sequence", "width": 1}]}
      ],
      "models": [{"name": "W", "runs": [
        {"factory": "F", "layout": "a", "from": "2001-01-01", "to": "2001-12-31"},
        {"factory": "F", "layout": "b", "from": "2002-01-01", "to": "2002-12-31"}
      ]}],
      "bulletins": []
    }
    `
  with_catalog(catalog, () => {
    build = "build W 2001-01-01 2001-12-31 a F"
    expect all_lines("W I0") == [build]
    expect all_lines("W IO") == ["misread serial 1 1", "misread serial 2 0", build]

    // This may be the O0 of 2002, which 00 would leave out.
    expect ask("DECODE 1 W OO") == "ERROR 1 doubtful-letter\n"
  })
}

test "an answer warns of an O that may be hiding another appliance" {
  with_catalog(example.plain_model("WM-430"), () => {
    build = "build WM-430 2020-01-01 2024-12-31 plain Clyde"
    for typed in ["WM-4?0 MFCO1234", "wm-4?0 mfco1234 from=2020"] {
      expect all_lines(typed) == ["doubtful serial 4 0", build]
    }

    expect ask("DECODE 1 WM-4?0 MFCO1234 to=2010") == "ERROR 1 clue-conflict\n"

    // A zero fits nothing more.
    expect all_lines("WM-430 MFCO1234") == [build]
    expect all_lines("WM-410 MFC0I234") == ["misread serial 5 1"] + all_lines("WM-410 MFC01234")
  })
}

test "an answer warns of an I that may be hiding another layout, and of every other letter" {
  with_catalog(example.i_for_september(), () => {
    expect all_lines("DW-77 C?I21800") == [
      "doubtful serial 3 1",
      "blank serial 2",
      "build DW-77 2009-09-01 2009-09-30 letters Clyde",
      "build DW-77 2010-09-01 2010-09-30 letters Clyde",
      "build DW-77 2011-09-01 2011-09-30 letters Clyde",
    ]

    expect lines_of("doubtful", "WM-420 MJI01234") == []
  })

  // The new model could have any of these letters.
  with_catalog(example.plain_model("DW-78"), () => {
    expect lines_of("doubtful", "DW-7? CIOI1800") == ["serial 2 1", "serial 3 0", "serial 4 1"]
  })
}

test "a correction that's held back gets a hint, whatever the clues" {
  with_catalog(example.plain_model("XZ-900"), () => {
    for clues in ["", "from=1997 to=2005"] {
      expect ask("DECODE 1 WM-410 MFCO1234 {clues}") == "ERROR 1 doubtful-letter\n"
    }

    expect ask("DECODE 1 WM-410 MFO01234") == "ERROR 1 no-reading\n"
  })
}
