// What a request's clues do to its answer.
import server/scenarios
import ../main { noon, set_clock, with_catalog, with_server }
import ./example { drum, hose, lid }
import ./phone { all_lines, ask, send }

with scenarios

test "a clue can make a bulletin certain" {
  with_server(() => {
    bulletins: List<Text> = ["bulletin {hose}", "bulletin certain {lid}"]
    for request in ["WM-410 MFC01234 from=2005", "WM-410 MFC01234 1 from=2005"] {
      expect all_lines(request) == bulletins + ["build WM-410 2006-03-01 2006-03-31 letters Marion"]
    }

    expect all_lines("WM-410 ?FC012?? to=2006-03 factory=MARION from=2006-03-31")
      == bulletins + ["build WM-410 2006-03-31 2006-03-31 letters Marion"]
  })
}

test "a bulletin that only a clue rules out is set aside, and no blank is named for it" {
  with_server(() => {
    bulletins: List<Text> = ["bulletin {hose}", "bulletin set-aside {lid}"]
    expect all_lines("WM-410 ?FC012?? factory=clyde")
      == bulletins + ["build WM-410 2006-03-01 2006-03-31 letters Clyde"]
    expect all_lines("WM-410 MFC01234 to=1999-06")
      == bulletins + ["build WM-410 1996-03-01 1996-03-31 letters Marion"]
    expect all_lines("WM-4?0 MKF01234 from=2010-06-16") == [
      "bulletin {hose}",
      "bulletin set-aside {drum}",
      "build WM-420 2010-06-16 2010-06-30 letters Marion",
    ]
  })
}

test "a clue can settle the blanks that only matter together" {
  with_catalog(example.changed(`"SB-204",`, `"SB-204", "sequence_from": 1600,`), () => {
    expect all_lines("WM-410 MHC??234 to=2000") == [
      "bulletin {hose}",
      "bulletin set-aside {lid}",
      "build WM-410 1998-03-01 1998-03-31 letters Marion",
    ]
  })
}

test "a clue names a factory without its spaces, and cuts a range of dates" {
  space = each(" ", "  ", "\u{a0}")
  with_catalog(example.changed("Ramos Arizpe", "Ramos{space}Arizpe"), () => {
    expect all_lines("RF-9 R6120001 factory=ramosarizpe to=2016-03-23")
      == ["build RF-9 2016-03-21 2016-03-23 weekly Ramos{space}Arizpe"]
    expect ask("DECODE 1 RF-9 R6120001 factory=Ramos") == "ERROR 1 clue-conflict\n"
  })
}

test "a clue can't reach past today" {
  with_server(() => {
    set_clock(noon)

    // January 1 is in the last week of 2026, so the year and the week would narrow this.
    expect all_lines("RF-9 ???????? from=2027 to=9999") == [
      "blank serial 2",
      "blank serial 3",
      "blank serial 4",
      "build RF-9 2027-01-01 2027-01-09 weekly Ramos Arizpe",
    ]
    expect ask("DECODE 1 RF-9 ???????? from=2027-01-10") == "ERROR 1 clue-conflict\n"
  })
}

test "clues that leave no reading are an error, unless the plate is one by itself" {
  with_server(() => {
    for clues in ["from=1997 to=2005", "factory=Clyde", "factory=Nowhere", "2 factory=Mario?"] {
      expect ask("DECODE 1 WM-410 MFC01234 {clues}") == "ERROR 1 clue-conflict\n"
    }

    not_utf8 = concat(["DECODE 1 WM-410 MFC01234 factory=", [255], " ".repeat(400)])
    expect send("phone", not_utf8) == "ERROR 1 clue-conflict\n"
    expect ask("DECODE 1 WM-410 MFCB1234 from=2005") == "ERROR 1 no-reading\n"
    expect ask("DECODE 1 WM-999 MFC01234 factory=Nowhere") == "ERROR 1 unknown-model\n"
  })
}

test "a malformed clue is refused" {
  slips = [
    "to=2006-02-29", "to=2006-3", "from=2007 to=2006", "to=2006 to=2007", "factory=", "age=3",
    "TO=2006", "from=2005 1", "0 from=2005",
  ]
  with_server(() => {
    for slip in slips {
      expect ask("DECODE 1 WM-410 MFC01234 {slip}") == "ERROR 1 bad-request\n"
    }

    expect ask("DECODE 1 WM-410 from=2005") == "ERROR 1 bad-request\n"
  })
}
