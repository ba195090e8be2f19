import tasks
import ./catalog_file

const example: [u8] = embed "../example/catalog.json"

test "no datagram earns a reply of over three times its size" (rest: List<u8>, padding: u8) {
  catalog = catalog_file.parse(example)
  start = each("", "DECODE ", "DECODE 1 ", "DECODE 1 DW-77 ", "DECODE 1 DW-77 C??1???? ")
  clue = each("", "from=", "to=2016 factory=")
  datagram = concat([start, clue, rest, " ".repeat(2 * Int(padding))])
  reply = reply_to(catalog, "phone", datagram, 20_000) else return
  expect reply.size <= 3 * datagram.size and reply.size <= 1200
}

test "the longest names and titles fit in a page" {
  long = "X".repeat(64)
  label = "é".repeat(100)
  source = `
    {
      "layouts": [{"name": "LONG", "fields": [{"type": "day"}, {"type": "sequence", "width": 1}]}],
      "models": [
        {"name": "LONG", "runs": [{"factory": "LABEL", "layout": "LONG", "from": "1970-01-01"}]}
      ],
      "bulletins": [{"id": "LONG", "title": "LABEL", "models": ["LONG"]}]
    }
    `
  catalog = catalog_file.parse(source.replace("LONG", long).replace("LABEL", label))
  request = "DECODE {"9".repeat(16)} {long} 01? {each(1, 2, 100)}".pad_end(400)
  reply = try reply_to(catalog, "phone", request, 20_000)
  expect reply.starts_with("PLATE ") and 1000 < reply.size <= 1200
}

test "a model with too many blanks is refused, and not searched in part" {
  count = each(200, 201)
  run = `{"factory": "F", "layout": "a", "from": "1970-01-01"}`
  models = List.filled_by(count, n => `{"name": "M` + n.zero_pad(3) + `", "runs": [` + run + "]}")
  layout = `{"name": "a", "fields": [{"type": "sequence", "width": 1}]}`
  catalog = catalog_file.parse(
    `{"layouts": [` + layout + `], "models": [` + models.join(",") + `], "bulletins": []}`
  )

  reply = try reply_to(catalog, "phone", "DECODE 1 M??? 7".pad_end(400), 20_000)
  expect reply.starts_with(if count == 200 { "PLATE 1 1/7 " } else { "ERROR 1 too-vague\n" })

  // The models are counted before any clue rules them out.
  expect reply_to(catalog, "phone", "DECODE 1 M??? 7 to=1969".pad_end(400), 20_000)
    == if count == 200 { "ERROR 1 clue-conflict\n" } else { "ERROR 1 too-vague\n" }
}

test "a search that runs out of time is busy, and not an empty answer" {
  catalog = catalog_file.parse(example)
  request = "DECODE 1 {each("WM-4?0", "?M-410", "WM-410")} MHC01234".pad_end(400)
  reply = try reply_to(catalog, "phone", request, 20_000)
  expect reply.contains("\nbulletin certain SB-101 ")
  expect tasks.limit_waits(0s, () => reply_to(catalog, "phone", request, 20_000))
    == "ERROR 1 busy\n"
}
