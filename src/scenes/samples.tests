// How a catalog is checked against its samples.
import server/scenarios
import ../main { after_starting, expect_refusal_naming, noon }
import ./example
import ./phone { lines_of }

with scenarios

const year_codes = `"A B C D E F G H J K"`
const without_k = `"A B C D E F G H J"`

test "a sample that agrees with the catalog changes no answer" {
  after_starting(example.sampled(each([], [("MFC01234", "2006-03-15")])), noon, logged => {
    expect logged == []
    expect lines_of("build", "WM-410 MFC01234") == [
      "WM-410 1996-03-01 1996-03-31 letters Marion",
      "WM-410 2006-03-01 2006-03-31 letters Marion",
    ]
  })
}

test "the server doesn't start if a sample shows a slip in the codes" {
  (codes, slip) = each(
    (year_codes, without_k),
    (year_codes, `"ABCDEFGHJK"`),
    ("A B C D E F G H J K L M", "A B B D E F G H J K L M"),
  )
  catalog = example.sampled([("MFC01234", "2006-03-15")]).replace(codes, slip)
  expect_refusal_naming(catalog, ["WM-410", "MFC01234"])
}

test "a sample needs a run on its day, has no blanks and is never corrected" {
  (serial, built) = each(
    ("MFC01234", "2016-03-15"),
    ("CFC01234", "1996-03-15"),
    ("MFCO1234", "2006-03-15"),
    ("MFC0123?", "2006-03-15"),
    ("MJC01234", "2009-03-15"),  // Only a WM-420 could have this one.
  )
  catalog = example.sampled([("MFC01234", "2006-03-15"), (serial, built)])
  expect_refusal_naming(catalog, ["WM-410", serial])
}

test "a slip that no sample shows goes unnoticed" {
  catalog = example.sampled([("MFC01234", "1996-03-15")]).replace(year_codes, without_k)
  after_starting(catalog, noon, logged => { expect logged == [] })
}
