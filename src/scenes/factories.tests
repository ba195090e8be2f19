// Which names are spellings of one factory, in the catalog and in a clue.
import server/scenarios
import ../main { expect_refusal_naming, with_catalog }
import ./example
import ./phone { all_lines, ask, send }

with scenarios

const queretaro = "Quer\u{e9}taro"

test "the server doesn't start if a factory is spelled two ways" {
  (slip, usual) = each(("marion", "Marion"), ("RamosArizpe", "Ramos Arizpe"))
  expect_refusal_naming(example.weekly_dryer(slip), [slip, usual])
}

test "the server doesn't start if two factories' names look the same" {
  (one, other) = each(
    (queretaro, "Quere\u{301}taro"),
    ("Łódź", "ŁÓDŹ"),
    ("\u{130}zmir", "Izmir"),
    ("Marion", "Mar\u{200b}ion"),
    ("Marion", "Mar\u{ad}ion"),
    ("Marion", "Mar\u{feff}ion"),
  )
  expect_refusal_naming(example.dryer_from(one, other), [one, other])
}

test "a bulletin has to spell its factory as the runs do" {
  catalog = example.changed(`"factories": ["Marion"]`, `"factories": ["marion"]`)
  expect_refusal_naming(catalog, ["bulletin SB-204", "marion built none of its models"])
}

test "a look-alike from another alphabet makes another factory" {
  with_catalog(example.dryer_from("Marion", "Mari\u{43e}n"), () => {
    expect ask("DECODE 1 DR-5 210001 factory=Marion") == "ERROR 1 clue-conflict\n"
  })
}

test "an accent tells two factories apart" {
  with_catalog(example.dryer_from(queretaro, "Queretaro"), () => {
    expect all_lines("DR-5 210001") == ["build DR-5 2021-01-01 2021-12-31 yy Queretaro"]
  })
}

test "a factory's name may begin with another's" {
  with_catalog(example.weekly_dryer("Marion 2"), () => {
    expect all_lines("DR-5 24100001") == ["build DR-5 2024-03-04 2024-03-10 yw Marion 2"]
  })
}

test "a clue may spell its factory in any of those ways" {
  with_catalog(example.dryer_from(queretaro, queretaro), () => {
    for name in ["QUER\u{c9}TARO", "QUERE\u{301}TARO"] {
      expect all_lines("DR-5 210001 factory={name}")
        == ["build DR-5 2021-01-01 2021-12-31 yy {queretaro}"]
    }

    expect ask("DECODE 1 DR-5 210001 factory=Queretaro") == "ERROR 1 clue-conflict\n"
  })
}

test "a clue that isn't UTF-8 names no factory, even one with a replacement character" {
  name = each(queretaro, "Quer\u{fffd}taro")
  with_catalog(example.dryer_from(name, name), () => {
    latin_1 = concat(["DECODE 1 DR-5 210001 factory=Quer", [0xe9], "taro", " ".repeat(400)])
    expect send("phone", latin_1) == "ERROR 1 clue-conflict\n"
  })
}
