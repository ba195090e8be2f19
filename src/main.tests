// A scene runs the real main on a simulated network and clock. This file has the helpers that start
// one, and the tests of starting and stopping. The other scenes are in scenes/, by subject.
import json
import random
import time
import server/scenarios { checkpoint, move_clock, send_sigterm }
import ./makers
import ./replies
import ./scenes/example
import ./scenes/phone { all_lines }

with scenarios

const arguments: [Str] = ["--listen", "0.0.0.0:8090", "--catalog", "catalog.json"]
pub const noon = "2027-01-09T12:00:00Z"

pub fn with_catalog(catalog: [u8], scenario: fn()) {
  scenarios.run(main, settings: arguments, files: [("catalog.json", catalog)], scenario)
}

pub fn with_server(scenario: fn()) { with_catalog(example.catalog, scenario) }

// Starts the server at that time, and runs the scenario with what it wrote to standard error.
pub fn after_starting(catalog: [u8], timestamp: Str, scenario: fn(List<Text>)) {
  scenarios.run(main, autostart: false, files: [("catalog.json", catalog)], () => {
    set_clock(timestamp)
    since = checkpoint()
    scenarios.start(arguments.map(word => copy word))
    expect since.exit_codes() == []
    scenario(since.log_lines())
  })
}

pub fn expect_refusal_naming(catalog: [u8], names: [Str]) {
  scenarios.run(main, autostart: false, files: [("catalog.json", catalog)], () => {
    since = checkpoint()
    scenarios.start(arguments.map(word => copy word))
    expect since.exit_codes() == [2]
    expect since.log_lines().any(line => names.all(name => line.contains(name)))
  })
}

pub fn set_clock(timestamp: Str) {
  moment = time.parse(timestamp) else panic("not a timestamp")
  move_clock(moment - Moment.from_ms(checkpoint().at))
}

test "the server doesn't start without a sound catalog" {
  files: List<(Str, [u8])> = each([], [("catalog.json", "\{}")])
  scenarios.run(main, autostart: false, files: files, () => {
    since = checkpoint()
    scenarios.start(arguments.map(word => copy word))
    expect since.exit_codes() == [2]
  })
}

test "the server says why it can't start" {
  mistaken = example.changed(`"WM-420"]}`, `"WM-421"]}`)
  files: List<(Str, [u8])> = [("catalog.json", example.catalog), ("mistaken.json", mistaken)]
  scenarios.run(main, settings: arguments, files: files, () => {
    refused = scenarios.run_command("--listen 0.0.0.0:8091 --catalog mistaken.json")
    expect refused.exit_code == 2
    expect refused.stderr
      == `plates: can't use mistaken.json: "bulletin SB-101": "there's no model WM-421"` + "\n"

    expect scenarios.run_command("--catalog catalog.json").exit_code == 2

    // The first server has this port.
    expect scenarios.run_command(arguments.join(" ")).exit_code == 1
  })
}

test "how a layout's fields fit together is only checked once a run uses it" {
  unused = example.extended(layout: `{"name": "spare", "fields": [{"type": "week"}]}`)
  is_used = each(false, true)
  if is_used {
    used = unused.replace(`"weekly", "from": "2014-01-01"`, `"spare", "from": "2014-01-01"`)
    expect_refusal_naming(used, ["layout spare", "it needs exactly one sequence"])
  } else {
    after_starting(unused, noon, logged => { expect logged == [] })
  }
}

test "the server stops at once when it's told to" {
  with_server(() => {
    since = checkpoint()
    send_sigterm()
    expect since.exit_codes() == [0] and checkpoint().at - since.at < 1000
  })
}

fn warning(id: Str) -> Text { "plates: warning: bulletin {id} covers nothing built so far" }

test "the example starts with no warning" {
  after_starting(example.catalog, noon, logged => { expect logged == [] })
}

test "a bulletin that covers nothing gets a warning, and the server goes on" {
  in_2061 = example.changed("2016-", "2061-")

  // The layout of 2016 has four digits, and the one with five ended in 2012.
  too_wide = example.changed("1600", "16000").replace("2499", "24990")
  after_starting(each(in_2061, too_wide), noon, logged => {
    expect logged == [warning("SB-318")]
    expect all_lines("DW-77 C6122000") == ["build DW-77 2016-03-21 2016-03-27 weekly Clyde"]
  })
}

test "the warnings are for exactly the bulletins that no appliance needs, for any maker" {
  var rng = random.new(u64(each(0..100)))
  maker = makers.random_maker(edit rng)
  time_of_day = makers.pick(edit rng, ["00:00:01", "23:59:58"])
  after_starting(
    maker.catalog_json(),
    "{makers.calendar[maker.today].text()}T{time_of_day}Z",
    logged => {
      expect logged == replies.bulletins_covering_nothing(maker).map(id => warning(id))
    },
  )
}

test "the warnings come before the server listens" {
  late = example.changed("2016-", "2061-")
  files: List<(Str, [u8])> = [("catalog.json", example.catalog), ("late.json", late)]
  scenarios.run(main, settings: arguments, files: files, () => {
    // The first server has this port.
    second = scenarios.run_command("--listen 0.0.0.0:8090 --catalog late.json")
    expect second.exit_code == 1 and second.stderr.starts_with("{warning("SB-318")}\n")
  })
}

test "a warning has the bulletin's id as it's written" {
  id = each(`SB#318`, `"SB\318"`, "B".repeat(64))
  catalog = example.changed("2016-", "2061-").replace(`"SB-318"`, json.encode(copy id))
  after_starting(catalog, noon, logged => { expect logged == [warning(id)] })
}

fn share_a_quota(one: Str, other: Str) -> Bool {
  subscriber_of(addr.parse(one) else panic("not an address"))
    == subscriber_of(addr.parse(other) else panic("not an address"))
}

test share_a_quota {
  "2001:db8:0:2::1", "2001:db8:0:2:ffff:ffff:ffff:ffff" => true
  "2001:db8:0:2::1", "2001:db8:0:3::1"                  => false
  "192.0.2.1", "192.0.2.2"                              => false
  "192.0.2.1", "::ffff:192.0.2.1"                       => true
  "::ffff:192.0.2.1", "::ffff:192.0.2.2"                => false
  "0.0.0.1", "0:0:0:1::"                                => false
}
