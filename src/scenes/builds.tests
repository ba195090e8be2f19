// Which build dates a plate gets.
import server/scenarios { move_clock, wait }
import ../main { set_clock, with_catalog, with_server }
import ./example { drum, hose }
import ./phone { all_lines, ask, lines_of }

with scenarios

test "a model's history settles a repeated year letter, or else both years are listed" {
  with_server(() => {
    expect lines_of("build", "wm-420 mhc01234") == ["WM-420 2008-03-01 2008-03-31 letters Marion"]
    expect lines_of("build", "WM-410 MHC01234") == [
      "WM-410 1998-03-01 1998-03-31 letters Marion",
      "WM-410 2008-03-01 2008-03-31 letters Marion",
    ]
  })
}

test "a blank may be anything that fits the history" {
  with_server(() => {
    expect lines_of("build", "WM-4?0 ?F?01234") == [
      "WM-410 1996-01-01 1996-12-31 letters Marion",
      "WM-410 2006-01-01 2006-12-31 letters Marion",
      "WM-410 2006-01-01 2006-09-15 letters Clyde",
    ]
  })
}

test "each layout that a model has used is tried" {
  with_server(() => {
    expect lines_of("build", "DW-77 ????????")
      == ["DW-77 2009-01-01 2012-06-30 letters Clyde", "DW-77 2012-04-01 2021-12-31 weekly Clyde"]
    expect lines_of("build", "DW-77 C5100042") == ["DW-77 2015-03-02 2015-03-08 weekly Clyde"]
  })
}

test "runs aren't merged, and the earlier comes first" {
  later_first = `
    "from": "2010-06-16", "to": "2012-12-31"},
    {"factory": "Marion", "layout": "letters", "from": "2007-01-01", "to": "2010-06-15"
    `
  with_catalog(example.changed(`"from": "2007-01-01", "to": "2012-12-31"`, later_first), () => {
    expect all_lines("WM-420 MKF01234") == [
      "bulletin {hose}",
      "bulletin possible {drum}",
      "only SB-230 built 2010-01-01 2010-06-15",
      "build WM-420 2010-06-01 2010-06-15 letters Marion",
      "build WM-420 2010-06-16 2010-06-30 letters Marion",
    ]
  })
}

test "a maker may stamp the calendar year beside a week" {
  catalog = example.weekly_dryer().replace(`"name": "yw",`, `"name": "yw", "calendar_year": true,`)
  with_catalog(catalog, () => {
    expect all_lines("DR-5 21530001") == ["build DR-5 2021-01-01 2021-01-03 yw Marion"]
    expect all_lines("DR-5 24010001") == [
      "bulletin possible SB-2 Belt",
      "only SB-2 built 2024-12-01 2024-12-31",
      "build DR-5 2024-01-01 2024-01-07 yw Marion",
      "build DR-5 2024-12-30 2024-12-31 yw Marion",
    ]
  })
}

test "otherwise the year beside a week is the week's own" {
  member = each("", `"calendar_year": false,`)
  with_catalog(example.weekly_dryer().replace(`"name": "yw",`, `"name": "yw", ` + member), () => {
    expect ask("DECODE 1 DR-5 21530001") == "ERROR 1 no-reading\n"
    expect all_lines("DR-5 24010001") == ["build DR-5 2024-01-01 2024-01-07 yw Marion"]
  })
}

test "a run that's still going ends today, which changes at midnight in UTC" {
  with_server(() => {
    // These are weeks 9 and 10 of a year that ends in 7. The first of them begins on March 1, 2027.
    this_week = "RF-9 R7090001"
    next_week = "RF-9 R7100001"
    set_clock("2027-03-06T23:59:58Z")
    expect lines_of("build", this_week) == [
      "RF-9 2017-02-27 2017-03-05 weekly Ramos Arizpe",
      "RF-9 2027-03-01 2027-03-06 weekly Ramos Arizpe",
    ]

    wait(2s)
    expect lines_of("build", this_week)[1] == "RF-9 2027-03-01 2027-03-07 weekly Ramos Arizpe"
    expect lines_of("build", next_week) == ["RF-9 2017-03-06 2017-03-12 weekly Ramos Arizpe"]

    move_clock(24h)
    expect lines_of("build", next_week)[1] == "RF-9 2027-03-08 2027-03-08 weekly Ramos Arizpe"
  })
}

test "a run that hasn't begun has built nothing" {
  with_server(() => {
    set_clock("2013-12-31T23:59:58Z")
    expect ask("DECODE 1 RF-9 ????????") == "ERROR 1 no-reading\n"
    wait(2s)
    expect lines_of("build", "RF-9 ????????") == ["RF-9 2014-01-01 2014-01-01 weekly Ramos Arizpe"]
  })
}

test "a plate that fits nothing is an error, and not an empty answer" {
  with_server(() => {
    expect ask("DECODE 1 WM-999 MHC01234") == "ERROR 1 unknown-model\n"
    for serial in ["CHC01234", "MHC0123", "MHC012345", "MHI01234", "MHC0123A"] {
      expect ask("DECODE 2 WM-410 {serial}") == "ERROR 2 no-reading\n"
    }
  })
}
