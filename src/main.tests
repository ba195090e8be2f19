// These tests run the real main on a simulated network and clock.
import crc
import json
import random
import tasks
import time
import server/scenarios { checkpoint, move_clock, send_sigterm, udp_connect_to, wait, write_bytes }
import ./makers
import ./replies
import ./scenes/example { cord }
import ./scenes/phone { all_lines, ask, ask_from_host, lines_of, send }

with scenarios

const arguments: [Str] = ["--listen", "0.0.0.0:8090", "--catalog", "catalog.json"]
pub const noon = "2027-01-09T12:00:00Z"

pub fn with_catalog(catalog: [u8], scenario: fn()) {
  scenarios.run(main, settings: arguments, files: [("catalog.json", catalog)], scenario)
}

pub fn with_server(scenario: fn()) { with_catalog(example.catalog, scenario) }

// Starts the server at that time, and runs the scenario with what it wrote to standard error.
pub fn after_starting(catalog: [u8], timestamp: Str, scenario: fn(List<Text>)) {
  scenarios.run(main, autostart: false, files: [("catalog.json", catalog)], () => {
    set_clock(timestamp)
    since = checkpoint()
    scenarios.start(arguments.map(word => copy word))
    expect since.exit_codes() == []
    scenario(since.log_lines())
  })
}

pub fn expect_refusal_naming(catalog: [u8], names: [Str]) {
  scenarios.run(main, autostart: false, files: [("catalog.json", catalog)], () => {
    since = checkpoint()
    scenarios.start(arguments.map(word => copy word))
    expect since.exit_codes() == [2]
    expect since.log_lines().any(line => names.all(name => line.contains(name)))
  })
}

pub fn set_clock(timestamp: Str) {
  moment = time.parse(timestamp) else panic("not a timestamp")
  move_clock(moment - Moment.from_ms(checkpoint().at))
}

test "a malformed request is refused" {
  with_server(() => {
    for rest in ["", "WM-410", "WM-410 MHC_1234", "WM-410 É", "W M 0", "W M x", "W M 1 1"] {
      expect ask("DECODE 3 {rest}") == "ERROR 3 bad-request\n"
    }
  })
}

test "a request has to be padded" {
  with_server(() => {
    expect send("phone", "DECODE 4 WM-410 MHC01234".pad_end(399)) == "ERROR 4 too-short\n"
    expect send("phone", "DECODE 4") == "ERROR 4 too-short\n"
    expect send("phone", "DECODE 4 WM-410 MHC01234\n".pad_end(1200)).starts_with("PLATE 4 1/1")
  })
}

test "a long answer comes in pages, which can be fetched in any order" {
  with_server(() => {
    var whole = "", checksums = Set<Text>()
    for page in [3, 2, 1] {
      reply = ask("DECODE p{page} DW-77 C??1???? {page}")
      expect reply.size <= 1200 and reply.ends_with("\n")
      (header, body) = reply.cut('\n')
      checksums.add(header.strip_prefix("PLATE p{page} {page}/3 ") else panic("wrong header"))
      whole.insert(0, body else panic("no body"))
    }

    expect checksums.keys() == [Int(crc.crc32(0, whole)).hex(8)]
    only = "only SB-318 built 2016-01-01 2016-12-31\nonly SB-318 sequence 1600 2499\n"
    expect whole.starts_with("bulletin possible {cord}\n{only}blank serial 2\n")
    expect whole.count(" letters Clyde\n") == 1

    // These are weeks 1, 11, 21, 31, 41 and 51, from April 2012 to the end of 2021.
    expect whole.count(" weekly Clyde\n") == 4 + 9 * 6
    expect ask("DECODE 5 DW-77 C??1???? 4") == "ERROR 5 no-such-page\n"
    expect ask("DECODE 5 DW-77 C??1???? {Int.max_value()}") == "ERROR 5 no-such-page\n"
  })
}

test "a page's checksum shows that midnight has changed another page" {
  with_server(() => {
    set_clock("2027-03-15T23:59:58Z")  // This is the Monday of week 11.
    before = ask("DECODE 1 RF-9 R??1????").lines().map(line => copy line)
    wait(2s)
    after = ask("DECODE 1 RF-9 R??1????").lines().map(line => copy line)
    expect before[0].starts_with("PLATE 1 1/4 ") and after[0].starts_with("PLATE 1 1/4 ")
    expect before[1..] == after[1..] and before[0] != after[0]
  })
}

test "phones that ask at the same time each get their own answer" {
  with_server(() => {
    requests = ["DECODE a WM-410 M??01234", "DECODE b DW-77 C6101???", "DECODE c WM-999 M"]
    alone = requests.map(request => ask(request))
    together = simulate(only: [], () => tasks.map_index(3, i => ask(requests[i], "phone-{i}")))
    expect together == alone
  })
}

test "as many phones as one address's quota allows all get their answers" {
  with_server(() => {
    request = "DECODE 1 {each("WM-410", "WM-4?0")} MHC01234"
    together = tasks.map_index(200, i => ask(request, "phone-{i}"))
    wait(1s)
    alone = ask(request)
    expect alone.starts_with("PLATE 1 1/1 ") and together == List.filled(200, alone)
  })
}

test "a datagram that isn't a request gets no reply" {
  with_server(() => {
    expect send("phone", "ERROR 9 bad-request\n") == ""
    expect ask("DECODE") == ""
    expect ask("DECODE a-b WM-410 MHC01234") == ""
    expect ask("DECODE {"1".repeat(17)} WM-410 MHC01234") == ""
    expect ask(ask("DECODE 1 WM-410 MHC01234")) == ""
    expect send("phone", [0, 1, 255]) == ""
    expect send("phone", "DECODE 1 WM-410 MHC01234".pad_end(1201)) == ""
  })
}

test "an address that floods the server is ignored until it slows down" {
  with_server(() => {
    replies = tasks.map_index(250, i => ask("DECODE 1 WM-999 M", "port-{i}"))
    expect replies.count(reply => reply == "ERROR 1 unknown-model\n") == 200
    expect replies.count(reply => reply == "") == 50

    wait(1s)
    expect ask("DECODE 2 WM-999 M") == "ERROR 2 unknown-model\n"
  })
}

test "an address that keeps flooding gets 100 replies a second, and others get all of theirs" {
  with_server(() => {
    neighbor = scenarios.host("neighbor")
    replies = tasks.map_index(1000, i => {
      _ = tasks.sleep(2ms * i)
      if i % 10 == 0 {
        neighbor.run_function(() => ask_from_host("DECODE 2 WM-999 M"))
      } else {
        ask("DECODE 1 WM-999 M", "port-{i}")
      }
    })

    expect replies.count(reply => reply == "ERROR 1 unknown-model\n") == 200 + 199
    expect replies.count(reply => reply == "ERROR 2 unknown-model\n") == 100
  })
}

fn share_a_quota(one: Str, other: Str) -> Bool {
  subscriber_of(addr.parse(one) else panic("not an address"))
    == subscriber_of(addr.parse(other) else panic("not an address"))
}

test share_a_quota {
  "2001:db8:0:2::1", "2001:db8:0:2:ffff:ffff:ffff:ffff" => true
  "2001:db8:0:2::1", "2001:db8:0:3::1"                  => false
  "192.0.2.1", "192.0.2.2"                              => false
  "192.0.2.1", "::ffff:192.0.2.1"                       => true
  "::ffff:192.0.2.1", "::ffff:192.0.2.2"                => false
  "0.0.0.1", "0:0:0:1::"                                => false
}

test "the server doesn't start without a sound catalog" {
  files: List<(Str, [u8])> = each([], [("catalog.json", "\{}")])
  scenarios.run(main, autostart: false, files: files, () => {
    since = checkpoint()
    scenarios.start(arguments.map(word => copy word))
    expect since.exit_codes() == [2]
  })
}

test "the server says why it can't start" {
  mistaken = example.changed(`"WM-420"]}`, `"WM-421"]}`)
  files: List<(Str, [u8])> = [("catalog.json", example.catalog), ("mistaken.json", mistaken)]
  scenarios.run(main, settings: arguments, files: files, () => {
    refused = scenarios.run_command("--listen 0.0.0.0:8091 --catalog mistaken.json")
    expect refused.exit_code == 2
    expect refused.stderr
      == `plates: can't use mistaken.json: "bulletin SB-101": "there's no model WM-421"` + "\n"

    expect scenarios.run_command("--catalog catalog.json").exit_code == 2

    // The first server has this port.
    expect scenarios.run_command(arguments.join(" ")).exit_code == 1
  })
}

test "the server doesn't start if a factory is spelled two ways" {
  (slip, usual) = each(("marion", "Marion"), ("RamosArizpe", "Ramos Arizpe"))
  expect_refusal_naming(example.weekly_dryer(slip), [slip, usual])
}

const queretaro = "Quer\u{e9}taro"

test "the server doesn't start if two factories' names look the same" {
  (one, other) = each(
    (queretaro, "Quere\u{301}taro"),
    ("Łódź", "ŁÓDŹ"),
    ("Marion", "Mar\u{200b}ion"),
    ("Marion", "Mar\u{ad}ion"),
    ("Marion", "Mar\u{feff}ion"),
  )
  expect_refusal_naming(example.dryer_from(one, other), [one, other])
}

test "an accent tells two factories apart" {
  with_catalog(example.dryer_from(queretaro, "Queretaro"), () => {
    expect all_lines("DR-5 210001") == ["build DR-5 2021-01-01 2021-12-31 yy Queretaro"]
  })
}

test "a clue may spell its factory in any of those ways" {
  with_catalog(example.dryer_from(queretaro, queretaro), () => {
    for name in ["QUER\u{c9}TARO", "QUERE\u{301}TARO"] {
      expect all_lines("DR-5 210001 factory={name}")
        == ["build DR-5 2021-01-01 2021-12-31 yy {queretaro}"]
    }

    expect ask("DECODE 1 DR-5 210001 factory=Queretaro") == "ERROR 1 clue-conflict\n"
  })
}

test "a clue that isn't UTF-8 names no factory, even one with a replacement character" {
  name = each(queretaro, "Quer\u{fffd}taro")
  with_catalog(example.dryer_from(name, name), () => {
    latin_1 = concat(["DECODE 1 DR-5 210001 factory=Quer", [0xe9], "taro", " ".repeat(400)])
    expect send("phone", latin_1) == "ERROR 1 clue-conflict\n"
  })
}

test "a factory's name may begin with another's" {
  with_catalog(example.weekly_dryer("Marion 2"), () => {
    expect all_lines("DR-5 24100001") == ["build DR-5 2024-03-04 2024-03-10 yw Marion 2"]
  })
}

fn warning(id: Str) -> Text { "plates: warning: bulletin {id} covers nothing built so far" }

test "the example starts with no warning" {
  after_starting(example.catalog, noon, logged => { expect logged == [] })
}

const year_codes = `"A B C D E F G H J K"`
const without_k = `"A B C D E F G H J"`

test "a sample that agrees with the catalog changes no answer" {
  after_starting(example.sampled(each([], [("MFC01234", "2006-03-15")])), noon, logged => {
    expect logged == []
    expect lines_of("build", "WM-410 MFC01234") == [
      "WM-410 1996-03-01 1996-03-31 letters Marion",
      "WM-410 2006-03-01 2006-03-31 letters Marion",
    ]
  })
}

test "the server doesn't start if a sample shows a slip in the codes" {
  (codes, slip) = each(
    (year_codes, without_k),
    (year_codes, `"ABCDEFGHJK"`),
    ("A B C D E F G H J K L M", "A B B D E F G H J K L M"),
  )
  catalog = example.sampled([("MFC01234", "2006-03-15")]).replace(codes, slip)
  expect_refusal_naming(catalog, ["WM-410", "MFC01234"])
}

test "a sample needs a run on its day, has no blanks and is never corrected" {
  (serial, built) = each(
    ("MFC01234", "2016-03-15"),
    ("CFC01234", "1996-03-15"),
    ("MFCO1234", "2006-03-15"),
    ("MFC0123?", "2006-03-15"),
    ("MJC01234", "2009-03-15"),  // Only a WM-420 could have this one.
  )
  catalog = example.sampled([("MFC01234", "2006-03-15"), (serial, built)])
  expect_refusal_naming(catalog, ["WM-410", serial])
}

test "a slip that no sample shows goes unnoticed" {
  catalog = example.sampled([("MFC01234", "1996-03-15")]).replace(year_codes, without_k)
  after_starting(catalog, noon, logged => { expect logged == [] })
}

test "a bulletin that covers nothing gets a warning, and the server goes on" {
  in_2061 = example.changed("2016-", "2061-")

  // The layout of 2016 has four digits, and the one with five ended in 2012.
  too_wide = example.changed("1600", "16000").replace("2499", "24990")
  after_starting(each(in_2061, too_wide), noon, logged => {
    expect logged == [warning("SB-318")]
    expect all_lines("DW-77 C6122000") == ["build DW-77 2016-03-21 2016-03-27 weekly Clyde"]
  })
}

test "the warnings are for exactly the bulletins that no appliance needs, for any maker" {
  var rng = random.new(u64(each(0..100)))
  maker = makers.random_maker(edit rng)
  time_of_day = makers.pick(edit rng, ["00:00:01", "23:59:58"])
  after_starting(
    maker.catalog_json(),
    "{makers.calendar[maker.today].text()}T{time_of_day}Z",
    logged => {
      expect logged == replies.bulletins_covering_nothing(maker).map(id => warning(id))
    },
  )
}

test "the warnings come before the server listens" {
  late = example.changed("2016-", "2061-")
  files: List<(Str, [u8])> = [("catalog.json", example.catalog), ("late.json", late)]
  scenarios.run(main, settings: arguments, files: files, () => {
    // The first server has this port.
    second = scenarios.run_command("--listen 0.0.0.0:8090 --catalog late.json")
    expect second.exit_code == 1 and second.stderr.starts_with("{warning("SB-318")}\n")
  })
}

test "a warning has the bulletin's id as it's written" {
  id = each(`SB#318`, `"SB\318"`, "B".repeat(64))
  catalog = example.changed("2016-", "2061-").replace(`"SB-318"`, json.encode(copy id))
  after_starting(catalog, noon, logged => { expect logged == [warning(id)] })
}

test "the server stops at once when it's told to" {
  with_server(() => {
    since = checkpoint()
    send_sigterm()
    expect since.exit_codes() == [0] and checkpoint().at - since.at < 1000
  })
}
