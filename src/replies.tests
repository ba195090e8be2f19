// Compares whole replies, from the catalog's JSON to the text of each page, with a slow model. It
// stamps the plate of every appliance that a made-up maker built, and looks through them all.
import crc
import random { Rng }
import ./catalog { Catalog }
import ./catalog_file
import ./makers { Bulletin, Maker, Run, anything, calendar, factories, pick }
import ./protocol

// `run` is its run's place in a reply. `stamped` is the model's two characters and then the serial.
data Appliance { run: Int, day: Int, number: Int, stamped: Text }

data Model { maker: Maker, runs: List<Run>, appliances: List<Appliance> }

// The appliances include those of the next few days, whose plates have to be turned away.
fn model_of(maker: Maker) -> Model {
  runs = maker.runs.sorted_by(run => (maker.models.find(run.model) else 0, run.from))
  var appliances = List<Appliance>()
  for at, run in runs {
    layout = maker.layouts[run.layout]
    for day in run.from..=(run.to else max(run.from, maker.today + 2)) {
      for number in 0..layout.sequence_count() {
        stamped = run.model + layout.stamp(run.factory, calendar[day], number)
        appliances.push(Appliance { run: at, day, number, stamped })
      }
    }
  }

  Model { maker, runs, appliances }
}

fn agrees(worn: [u8], stamped: [u8]) -> Bool {
  worn.size == stamped.size and every at, char in worn {
    char == '?' or stamped[at] == char or stamped[at] == anything
  }
}

fn is_within(value: Int, from: Int?, to: Int?) -> Bool {
  (from else value) <= value <= (to else value)
}

type Condition = model | factory | built | sequence

fn Model.first_failed(self, bulletin: Bulletin, appliance: Appliance) -> Condition? {
  run = @runs[appliance.run]
  if not bulletin.models.has(run.model) { return :model }
  if bulletin.factory is not none and bulletin.factory != run.factory { return :factory }
  if not is_within(appliance.day, bulletin.built_from, bulletin.built_to) { return :built }
  if is_within(appliance.number, bulletin.sequence_from, bulletin.sequence_to) { return none }
  :sequence
}

fn Model.applies(self, bulletin: Bulletin, appliance: Appliance) -> Bool {
  @first_failed(bulletin, appliance) is none
}

fn Model.bulletin_lines(self, readings: [Appliance]) -> Text {
  var certain = "", possible = ""
  for bulletin in @maker.bulletins {
    count = readings.count(reading => @applies(bulletin, reading))
    rest = "{bulletin.id} About {bulletin.id}\n"
    if count == readings.size {
      certain.add("bulletin certain {rest}")
    } else if count > 0 {
      possible.add("bulletin possible {rest}")
    }
  }

  certain + possible
}

fn date_or_dash(day: Int?) -> Text { day.map(at => calendar[at].text()) else "-" }

fn number_or_dash(number: Int?) -> Text { number.map(it => "{it}") else "-" }

fn Model.only_lines(self, readings: [Appliance]) -> Text {
  var lines = ""
  for bulletin in @maker.bulletins {
    needing = readings.filter(reading => @applies(bulletin, reading))
    if needing.is_empty() { continue }

    for condition in Condition.all {
      if not readings.any(reading => @first_failed(bulletin, reading) == condition) { continue }

      values = needing.map(reading => match condition {
        :model => copy @runs[reading.run].model
        :factory => copy factories[@runs[reading.run].factory]
        :built => "{date_or_dash(bulletin.built_from)} {date_or_dash(bulletin.built_to)}"
        :sequence =>
          "{number_or_dash(bulletin.sequence_from)} {number_or_dash(bulletin.sequence_to)}"
      })

      for value in Set.of(values) { lines.add("only {bulletin.id} {condition.name} {value}\n") }
    }
  }

  lines
}

pub fn bulletins_covering_nothing(maker: Maker) -> List<Text> {
  model = model_of(maker)
  built = model.appliances.filter(it => it.day <= maker.today)
  idle = maker.bulletins.filter(bulletin => not built.any(it => model.applies(bulletin, it)))
  idle.map(bulletin => copy bulletin.id)
}

fn Model.build_lines(self, readings: [Appliance]) -> Text {
  builds = Set.of(readings.map(reading => (reading.run, reading.day)))
  var lines = ""
  for (at, first) in builds {
    if builds.has((at, first - 1)) { continue }

    var last = first
    while builds.has((at, last + 1)) { last += 1 }
    run = @runs[at]
    dates = "{calendar[first].text()} {calendar[last].text()}"
    layout = @maker.layouts[run.layout]
    lines.add("build {run.model} {dates} {layout.name} {factories[run.factory]}\n")
  }

  lines
}

fn Model.findings(self, readings: [Appliance]) -> Text {
  @bulletin_lines(readings) + @build_lines(readings)
}

fn blank_line(at: Int) -> Text {
  if at < 2 { "blank model {at + 1}\n" } else { "blank serial {at - 1}\n" }
}

// Two readings differ only in this character, and a bulletin applies to just one of them.
fn Model.splits_a_bulletin(self, readings: [Appliance], at: Int) -> Bool {
  alike = readings.group_by(it => (it.run, it.day, "{it.stamped[..at]}?{it.stamped[at + 1..]}"))
  alike.any((_, group) => @bulletin_lines(group).contains("bulletin possible "))
}

fn Model.blank_lines(self, worn: [u8], readings: [Appliance]) -> Text {
  findings = @findings(readings)
  var lines = ""
  for at in 0..worn.size {
    if worn[at] != '?' { continue }

    // Here `anything` stands for a character that no layout puts there.
    could_be = Set.of(readings.map(reading => reading.stamped[at]))
    matters = could_be.any(char => {
      @findings(readings.filter(it => it.stamped[at] == char or it.stamped[at] == anything))
        != findings
    })

    if matters or @splits_a_bulletin(readings, at) { lines.add(blank_line(at)) }
  }

  lines
}

fn Model.reply(self, worn: [u8]) -> Text {
  if not @maker.models.any(model => agrees(worn[..2], model)) { return "ERROR 1 unknown-model\n" }
  readings = @appliances.filter(it => it.day <= @maker.today and agrees(worn, it.stamped))
  if readings.is_empty() { return "ERROR 1 no-reading\n" }
  @bulletin_lines(readings)
    + @only_lines(readings)
    + @blank_lines(worn, readings)
    + @build_lines(readings)
}

fn ask(catalog: Catalog, maker: Maker, worn: [u8], page: Int) -> Text {
  request = "DECODE 1 {worn[..2].utf8_lossy()} {worn[2..].utf8_lossy()} {page}".pad_end(400)
  today = makers.first_day_number + maker.today
  protocol.reply_to(catalog, "phone", request, today) else panic("no reply")
}

// Returns an error's reply, or else the lines of all the pages.
fn whole_reply(catalog: Catalog, maker: Maker, worn: [u8]) -> Text {
  var headers = List<Text>(), whole = ""
  loop {
    reply = ask(catalog, maker, worn, headers.size + 1)
    if headers.is_empty() and reply.starts_with("ERROR ") { return reply }
    if reply == "ERROR 1 no-such-page\n" { break }

    (header, body) = reply.cut('\n')
    expect reply.size <= 1200 and reply.ends_with("\n") and body != ""
    headers.push(header)
    whole.add(body else "")
  }

  checksum = Int(crc.crc32(0, whole)).hex(8)
  expect headers == List.filled_by(headers.size, at => "PLATE 1 {at + 1}/{headers.size} {checksum}")
  whole
}

// A real plate, worn to some degree, and now and then misread.
fn random_plate(edit rng: Rng, appliances: [Appliance]) -> List<u8> {
  percent_worn = pick(edit rng, [0, 20, 40, 70, 100])
  var worn = pick(edit rng, appliances).stamped.into_bytes()
  for edit char in worn {
    if char == anything or rng.below(20) == 0 { char = pick(edit rng, makers.alphabet) }
    if rng.below(100) < percent_worn { char = '?' }
  }

  if rng.below(20) == 0 { worn.push('?') }
  worn
}

// Returns the replies.
fn expect_agreement(seed: u64) -> List<Text> {
  var rng = random.new(seed)
  maker = makers.random_maker(edit rng)
  catalog = catalog_file.parse(maker.catalog_json())
  model = model_of(maker)
  List.filled_by(8, _ => {
    worn = random_plate(edit rng, model.appliances)
    reply = whole_reply(catalog, maker, worn)
    expect reply == model.reply(worn)
    reply
  })
}

test "replies agree with the model, for any maker" (seed: u64) { _ = expect_agreement(seed) }

test "replies of every kind agree with the model" {
  replies = List.filled_by(100, seed => expect_agreement(u64(seed))).flatten()
  kinds = ["certain", "possible", "blank model", "blank serial", "unknown-model", "no-reading"]
  for condition in Condition.all {
    expect replies.count(reply => reply.contains("\nonly B9 {condition.name} ")) >= 10
  }

  for kind in kinds { expect replies.count(reply => reply.contains(kind)) >= 20 }
  expect replies.count(reply => reply.size > 1200) >= 1
}

// Returns the plate with some of its blanks read from the real one.
fn partly_read(worn: [u8], real: [u8], is_read: fn(Int) -> Bool) -> List<u8> {
  List.filled_by(worn.size, at => if is_read(at) { real[at] } else { worn[at] })
}

// This asks nothing of the slow model but a real plate, so it doesn't share the rule for blanks.
fn expect_named_blanks_suffice(seed: u64) {
  var rng = random.new(seed)
  maker = makers.random_maker(edit rng)
  catalog = catalog_file.parse(maker.catalog_json())
  built = model_of(maker).appliances.filter(it => it.day <= maker.today)
  if built.is_empty() { return }

  for _ in 0..8 {
    real = pick(edit rng, built).stamped.bytes.map(char => {
      if char == anything { pick(edit rng, makers.alphabet) } else { char }
    })

    worn = partly_read(List.filled(real.size, u8('?')), real, _ => rng.below(3) == 0)
    reply = whole_reply(catalog, maker, worn)
    reread = partly_read(worn, real, at => worn[at] != '?' or reply.contains(blank_line(at)))
    expect whole_reply(catalog, maker, reread) == whole_reply(catalog, maker, real)
  }
}

test "once the named blanks are read, the others change nothing" (seed: u64) {
  expect_named_blanks_suffice(seed)
}
