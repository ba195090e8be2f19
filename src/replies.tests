// Compares whole replies, from the catalog's JSON to the text of each page, with a slow model. It
// stamps the plate of every appliance that a made-up maker built, and looks through them all.
import crc
import random { Rng }
import ./catalog { Catalog }
import ./catalog_file
import ./makers { Bulletin, Maker, Run, anything, calendar, factories, pick }
import ./protocol

// `run` is its run's place in a reply. `stamped` is the model's two characters and then the serial.
data Appliance { run: Int, day: Int, number: Int, stamped: Text }

data Model { maker: Maker, runs: List<Run>, appliances: List<Appliance> }

// The appliances include those of the next few days, whose plates have to be turned away.
fn model_of(maker: Maker) -> Model {
  runs = maker.runs.sorted_by(run => (maker.models.find(run.model) else 0, run.from))
  var appliances = List<Appliance>()
  for at, run in runs {
    layout = maker.layouts[run.layout]
    for day in run.from..=(run.to else max(run.from, maker.today + 2)) {
      for number in 0..layout.sequence_count() {
        stamped = run.model + layout.stamp(run.factory, calendar[day], number)
        appliances.push(Appliance { run: at, day, number, stamped })
      }
    }
  }

  Model { maker, runs, appliances }
}

fn agrees(worn: [u8], stamped: [u8]) -> Bool {
  worn.size == stamped.size and every at, char in worn {
    char == '?' or stamped[at] == char or stamped[at] == anything
  }
}

fn is_within(value: Int, from: Int?, to: Int?) -> Bool {
  (from else value) <= value <= (to else value)
}

type Condition = model | factory | built | sequence

fn Model.first_failed(self, bulletin: Bulletin, appliance: Appliance) -> Condition? {
  run = @runs[appliance.run]
  if not bulletin.models.has(run.model) { return :model }
  if bulletin.factory is not none and bulletin.factory != run.factory { return :factory }
  if not is_within(appliance.day, bulletin.built_from, bulletin.built_to) { return :built }
  if is_within(appliance.number, bulletin.sequence_from, bulletin.sequence_to) { return none }
  :sequence
}

fn Model.applies(self, bulletin: Bulletin, appliance: Appliance) -> Bool {
  @first_failed(bulletin, appliance) is none
}

// `by_plate` has the readings from before any clue was used.
fn Model.bulletin_lines(self, readings: [Appliance], by_plate: [Appliance] = []) -> Text {
  var certain = "", possible = "", set_aside = ""
  for bulletin in @maker.bulletins {
    count = readings.count(reading => @applies(bulletin, reading))
    rest = "{bulletin.id} About {bulletin.id}\n"
    if count == readings.size {
      certain.add("bulletin certain {rest}")
    } else if count > 0 {
      possible.add("bulletin possible {rest}")
    } else if by_plate.any(reading => @applies(bulletin, reading)) {
      set_aside.add("bulletin set-aside {rest}")
    }
  }

  certain + possible + set_aside
}

fn date_or_dash(day: Int?) -> Text { day.map(at => calendar[at].text()) else "-" }

fn number_or_dash(number: Int?) -> Text { number.map(it => "{it}") else "-" }

fn Model.only_lines(self, readings: [Appliance]) -> Text {
  var lines = ""
  for bulletin in @maker.bulletins {
    needing = readings.filter(reading => @applies(bulletin, reading))
    if needing.is_empty() { continue }

    for condition in Condition.all {
      if not readings.any(reading => @first_failed(bulletin, reading) == condition) { continue }

      values = needing.map(reading => match condition {
        :model => copy @runs[reading.run].model
        :factory => copy factories[@runs[reading.run].factory]
        :built => "{date_or_dash(bulletin.built_from)} {date_or_dash(bulletin.built_to)}"
        :sequence =>
          "{number_or_dash(bulletin.sequence_from)} {number_or_dash(bulletin.sequence_to)}"
      })

      for value in Set.of(values) { lines.add("only {bulletin.id} {condition.name} {value}\n") }
    }
  }

  lines
}

pub fn bulletins_covering_nothing(maker: Maker) -> List<Text> {
  model = model_of(maker)
  built = model.appliances.filter(it => it.day <= maker.today)
  idle = maker.bulletins.filter(bulletin => not built.any(it => model.applies(bulletin, it)))
  idle.map(bulletin => copy bulletin.id)
}

fn Model.build_lines(self, readings: [Appliance]) -> Text {
  builds = Set.of(readings.map(reading => (reading.run, reading.day)))
  var lines = ""
  for (at, first) in builds {
    if builds.has((at, first - 1)) { continue }

    var last = first
    while builds.has((at, last + 1)) { last += 1 }
    run = @runs[at]
    dates = "{calendar[first].text()} {calendar[last].text()}"
    layout = @maker.layouts[run.layout]
    lines.add("build {run.model} {dates} {layout.name} {factories[run.factory]}\n")
  }

  lines
}

fn Model.findings(self, readings: [Appliance]) -> Text {
  @bulletin_lines(readings) + @build_lines(readings)
}

fn blank_line(at: Int) -> Text {
  if at < 2 { "blank model {at + 1}\n" } else { "blank serial {at - 1}\n" }
}

// Two readings differ only in this character, and a bulletin applies to just one of them.
fn Model.splits_a_bulletin(self, readings: [Appliance], at: Int) -> Bool {
  alike = readings.group_by(it => (it.run, it.day, "{it.stamped[..at]}?{it.stamped[at + 1..]}"))
  alike.any((_, group) => @bulletin_lines(group).contains("bulletin possible "))
}

fn Model.blank_lines(self, worn: [u8], readings: [Appliance]) -> Text {
  findings = @findings(readings)
  var lines = ""
  for at in 0..worn.size {
    if worn[at] != '?' { continue }

    // Here `anything` stands for a character that no layout puts there.
    could_be = Set.of(readings.map(reading => reading.stamped[at]))
    matters = could_be.any(char => {
      @findings(readings.filter(it => it.stamped[at] == char or it.stamped[at] == anything))
        != findings
    })

    if matters or @splits_a_bulletin(readings, at) { lines.add(blank_line(at)) }
  }

  lines
}

// Each is as it's typed, and a date may be just a year or a month.
data Clues { from: Text? = none, to: Text? = none, factory: Text? = none }

fn Clues.words(self) -> Text {
  named = [("to", @to), ("factory", @factory), ("from", @from)]
  named.filter_map(((name, value)) => "{name}={try value}").join(" ")
}

// The makers' factories have just this one accent.
fn usual_spelling(name: Str) -> Text {
  name.lower_ascii().replace("a\u{ad}\u{303}", "ã").replace("Ã", "ã")
}

fn Model.is_allowed(self, clues: Clues, appliance: Appliance) -> Bool {
  date = calendar[appliance.day].text()
  factory = factories[@runs[appliance.run].factory].replace(" ", "")
  (if clues.from is some(from) { date[..from.size] >= from } else { true })
    and (if clues.to is some(to) { date[..to.size] <= to } else { true })
    and (if clues.factory is some(name) {
      usual_spelling(name).equals_no_case_ascii(factory)
    } else {
      true
    })
}

fn Model.reply_as_typed(self, worn: [u8], clues: Clues) -> Text {
  if clues.from is some(from) and clues.to is some(to) and from.first_bytes(to.size) > to {
    return "ERROR 1 bad-request\n"
  }

  if not @maker.models.any(model => agrees(worn[..2], model)) { return "ERROR 1 unknown-model\n" }
  by_plate = @appliances.filter(it => it.day <= @maker.today and agrees(worn, it.stamped))
  if by_plate.is_empty() { return "ERROR 1 no-reading\n" }
  readings = by_plate.filter(it => @is_allowed(clues, it))
  if readings.is_empty() { return "ERROR 1 clue-conflict\n" }
  @bulletin_lines(readings, by_plate)
    + @only_lines(readings)
    + @blank_lines(worn, readings)
    + @build_lines(readings)
}

fn with_digits(typed: [u8]) -> List<u8> {
  concat([typed[..2], typed[2..].replace("O", "0").replace("I", "1")])
}

// The legible characters that an appliance agrees with, as typed and as corrected. Each is a bit.
data Likeness { typed: Int, corrected: Int }

fn agreeing(worn: [u8], legible: [Int], stamped: [u8]) -> Int {
  var bits = 0
  for bit, at in legible {
    if stamped[at] == worn[at] or stamped[at] == anything { bits += 1 << bit }
  }

  bits
}

// This knows only rules 3 and 4 in NOTES.md. It supplies the characters one at a time, in every
// order, and corrects each plate on the way unless that would break one of them.
fn Model.can_correct(self, typed: [u8]) -> Bool {
  corrected = with_digits(typed)
  legible = List.filled_by(typed.size, at => at).filter(at => typed[at] != '?')
  built = @appliances.filter(it => it.day <= @maker.today and it.stamped.size == typed.size)
  all = Set.of(built.map(it => Likeness {
    typed: agreeing(typed, legible, it.stamped),
    corrected: agreeing(corrected, legible, it.stamped),
  })).keys()

  var answers = List<List<Likeness>>()
  for supplied in 0..(1 << legible.size) {
    as_typed = all.filter(it => (supplied & it.typed) == supplied)
    as_corrected = all.filter(it => (supplied & it.corrected) == supplied)
    could_be_mine = all.filter(it => (supplied & (it.typed | it.corrected)) == supplied)
    adds_nothing = every bit in 0..legible.size {
      before = supplied & ~(1 << bit)
      before == supplied or as_corrected.all(it => answers[before].has(it))
    }

    is_corrected = as_typed.is_empty() and adds_nothing and as_corrected == could_be_mine
    answers.push(if is_corrected { as_corrected } else { as_typed })
  }

  not answers[answers.size - 1].is_empty()
}

// Some appliance would have the plate if its O's and I's were digits, but not as it was typed.
fn Model.digits_fit_more(self, typed: [u8]) -> Bool {
  corrected = with_digits(typed)
  @appliances.any(
    it => it.day <= @maker.today and agrees(corrected, it.stamped) and not agrees(typed, it.stamped)
  )
}

fn letter_lines(kind: Str, typed: [u8]) -> Text {
  var lines = ""
  for at, char in with_digits(typed) {
    if char != typed[at] { lines.add("{kind} serial {at - 1} {Char(char)}\n") }
  }

  lines
}

fn Model.reply(self, typed: [u8], clues: Clues) -> Text {
  first = @reply_as_typed(typed, clues)
  if not @digits_fit_more(typed) { return first }
  if not first.starts_with("ERROR ") { return letter_lines("doubtful", typed) + first }
  if first != "ERROR 1 no-reading\n" { return first }
  if not @can_correct(typed) { return "ERROR 1 doubtful-letter\n" }

  second = @reply_as_typed(with_digits(typed), clues)
  if second.starts_with("ERROR ") { second } else { letter_lines("misread", typed) + second }
}

fn ask(catalog: Catalog, maker: Maker, worn: [u8], clues: Clues, page: Int) -> Text {
  typed = "{worn[..2].utf8_lossy()} {worn[2..].utf8_lossy()}"
  request = "DECODE 1 {typed} {page} {clues.words()}".pad_end(400)
  today = makers.first_day_number + maker.today
  protocol.reply_to(catalog, "phone", request, today) else panic("no reply")
}

// Returns an error's reply, or else the lines of all the pages.
fn whole_reply(catalog: Catalog, maker: Maker, worn: [u8], clues: Clues = Clues {}) -> Text {
  var headers = List<Text>(), whole = ""
  loop {
    reply = ask(catalog, maker, worn, clues, headers.size + 1)
    if headers.is_empty() and reply.starts_with("ERROR ") { return reply }
    if reply == "ERROR 1 no-such-page\n" { break }

    (header, body) = reply.cut('\n')
    expect reply.size <= 1200 and reply.ends_with("\n") and body != ""
    headers.push(header)
    whole.add(body else "")
  }

  checksum = Int(crc.crc32(0, whole)).hex(8)
  expect headers == List.filled_by(headers.size, at => "PLATE 1 {at + 1}/{headers.size} {checksum}")
  whole
}

// A real plate, worn to some degree, and now and then misread.
fn random_plate(edit rng: Rng, appliances: [Appliance]) -> List<u8> {
  percent_worn = pick(edit rng, [0, 20, 40, 70, 100])
  var worn = pick(edit rng, appliances).stamped.into_bytes()
  for edit char in worn {
    if char == anything or rng.below(20) == 0 { char = pick(edit rng, makers.alphabet) }
    if rng.below(100) < percent_worn { char = '?' }
  }

  if rng.below(20) == 0 { worn.push('?') }
  worn
}

// A day, or now and then its whole month or year.
fn random_period(edit rng: Rng, day: Int) -> Text {
  copy calendar[day].text()[..pick(edit rng, [4, 7, 10, 10, 10])]
}

fn Model.true_clues(self, edit rng: Rng, real: Appliance) -> Clues {
  var clues = Clues {}
  if rng.below(2) == 0 {
    clues.from = random_period(edit rng, real.day - rng.below(3))
  }

  if rng.below(2) == 0 { clues.to = random_period(edit rng, real.day + rng.below(3)) }
  if rng.below(2) == 0 {
    name = factories[@runs[real.run].factory].replace(" ", "")
    respelled = name.replace("ã", pick(edit rng, ["ã", "Ã", "A\u{ad}\u{303}"]))
    clues.factory = pick(edit rng, [respelled, respelled.upper_ascii(), respelled.lower_ascii()])
  }

  clues
}

// Each clue is true of some appliance, but they needn't be true of the same one.
fn Model.mixed_clues(self, edit rng: Rng) -> Clues {
  sources = List.filled_by(3, _ => @true_clues(edit rng, pick(edit rng, @appliances)))
  Clues { from: sources[0].from, to: sources[1].to, factory: sources[2].factory }
}

// Types O for some of the serial number's zeros, and I for some of its ones.
fn with_slips(edit rng: Rng, worn: [u8]) -> List<u8> {
  var typed = copy worn
  for edit char in typed[2..] {
    if char == '0' and rng.below(2) == 0 { char = 'O' }
    if char == '1' and rng.below(2) == 0 { char = 'I' }
  }

  typed
}

// A maker that takes its codes from these often has an O or an I among them.
const look_alikes: Str = "OIA"

// Makes up a maker, and returns it as the server reads it and as the slow model does.
fn random_catalog(edit rng: Rng, others: Str) -> (Catalog, Model) {
  maker = makers.random_maker(edit rng, others)
  (catalog_file.parse(maker.catalog_json()), model_of(maker))
}

type Trial = plates_alone | clues | slips

// Returns the replies.
fn expect_agreement(seed: u64, trial: Trial) -> List<Text> {
  var rng = random.new(seed)
  (catalog, model) =
    random_catalog(edit rng, if trial is :slips { look_alikes } else { makers.alphabet })
  List.filled_by(8, _ => {
    worn = random_plate(edit rng, model.appliances)
    typed = if trial is :slips { with_slips(edit rng, worn) } else { worn }
    has_clues = match trial {
      :plates_alone => false
      :clues => true
      :slips => rng.below(3) == 0
    }

    clues = if has_clues { model.mixed_clues(edit rng) } else { Clues {} }
    reply = whole_reply(catalog, model.maker, typed, clues)
    expect reply == model.reply(typed, clues)
    reply
  })
}

test "replies agree with the model, for any maker" (seed: u64) {
  _ = expect_agreement(seed, :plates_alone)
}

test "replies to clues agree with the model, for any maker" (seed: u64) {
  _ = expect_agreement(seed, :clues)
}

test "replies of every kind agree with the model" {
  replies = List.filled_by(100, seed => expect_agreement(u64(seed), :plates_alone)).flatten()
  kinds = ["certain", "possible", "blank model", "blank serial", "unknown-model", "no-reading"]
  for condition in Condition.all {
    expect replies.count(reply => reply.contains("\nonly B9 {condition.name} ")) >= 10
  }

  for kind in kinds { expect replies.count(reply => reply.contains(kind)) >= 20 }
  expect replies.count(reply => reply.size > 1200) >= 1
}

test "replies to clues of every kind agree with the model" {
  replies = List.filled_by(100, seed => expect_agreement(u64(seed), :clues)).flatten()
  kinds = ["certain", "possible", "set-aside", "only", "blank", "clue-conflict", "bad-request"]
  for kind in kinds { expect replies.count(reply => reply.contains(kind)) >= 20 }
  expect replies.count(reply => reply.size > 1200) >= 1
}

test "replies to slips agree with the model, for any maker" (seed: u64) {
  _ = expect_agreement(seed, :slips)
}

test "corrected and doubtful replies of every kind agree with the model" {
  replies = List.filled_by(300, seed => expect_agreement(u64(seed), :slips)).flatten()
  expect replies.count(reply => reply == "ERROR 1 doubtful-letter\n") >= 2
  doubtful = replies.filter(reply => reply.starts_with("doubtful "))
  for kind in ["\ndoubtful", "certain", "possible", "only", "blank"] {
    expect doubtful.count(reply => reply.contains(kind)) >= 2
  }

  corrected = replies.filter(reply => reply.starts_with("misread "))
  kinds = ["\nmisread", "certain", "possible", "set-aside", "only", "blank"]
  for kind in kinds { expect corrected.count(reply => reply.contains(kind)) >= 2 }
  expect corrected.count(reply => reply.size > 1200) >= 1
}

// Returns the plate with some of its blanks read from the real one.
fn partly_read(worn: [u8], real: [u8], is_read: fn(Int) -> Bool) -> List<u8> {
  List.filled_by(worn.size, at => if is_read(at) { real[at] } else { worn[at] })
}

// An appliance, its whole plate, what's left of that, and some true clues.
data Visit { real: Appliance, whole: List<u8>, worn: List<u8>, clues: Clues }

// The tests below ask nothing of the slow model but real appliances and the bulletins that they
// need, so they don't share its rules for blanks, clues and conditions.
fn on_visits(seed: u64, others: Str = makers.alphabet, check: fn(Catalog, Model, Visit)) {
  var rng = random.new(seed)
  (catalog, model) = random_catalog(edit rng, others)
  built = model.appliances.filter(it => it.day <= model.maker.today)
  if built.is_empty() { return }

  for _ in 0..8 {
    real = pick(edit rng, built)
    whole = real.stamped.bytes.map(char => {
      if char == anything { pick(edit rng, makers.alphabet) } else { char }
    })

    worn = partly_read(List.filled(whole.size, u8('?')), whole, _ => rng.below(3) == 0)
    clues = model.true_clues(edit rng, real)
    check(catalog, model, Visit { real, whole, worn, clues })
  }
}

// Returns the rest of each line that begins with `start`.
fn lines_after(start: Str, reply: Str) -> List<Text> {
  reply.lines().filter_map(line => line.strip_prefix(start).map(rest => copy rest))
}

// No blank is named for a warning's sake, so the unnamed ones may add or remove those.
fn without_warnings(reply: Str) -> List<Text> {
  lines_after("", reply).filter(line => not line.starts_with("doubtful "))
}

fn without_set_aside(reply: Str) -> List<Text> {
  without_warnings(reply).filter(line => not line.starts_with("bulletin set-aside "))
}

test "once the named blanks are read, the others change nothing" (seed: u64) {
  on_visits(seed, (catalog, model, visit) => {
    Visit { whole, worn, .. } = visit
    reply = whole_reply(catalog, model.maker, worn)
    reread = partly_read(worn, whole, at => worn[at] != '?' or reply.contains(blank_line(at)))
    expect without_warnings(whole_reply(catalog, model.maker, reread))
      == without_warnings(whole_reply(catalog, model.maker, whole))
  })
}

test "with clues, the unnamed blanks can only remove a set-aside bulletin" (seed: u64) {
  on_visits(seed, (catalog, model, visit) => {
    Visit { whole, worn, clues, .. } = visit
    reply = whole_reply(catalog, model.maker, worn, clues)
    reread = partly_read(worn, whole, at => worn[at] != '?' or reply.contains(blank_line(at)))
    before = whole_reply(catalog, model.maker, reread, clues)
    after = whole_reply(catalog, model.maker, whole, clues)
    expect without_set_aside(after) == without_set_aside(before)
    expect without_warnings(after).all(line => before.lines().has(line))
  })
}

fn bulletin_ids(reply: Str) -> Set<Text> {
  Set.of(lines_after("bulletin ", reply).map(line => copy line.words().list()[1]))
}

fn Model.is_among_builds(self, appliance: Appliance, reply: Str) -> Bool {
  run = @runs[appliance.run]
  lines_after("build {run.model} ", reply).any(line => {
    line[..10] <= calendar[appliance.day].text() <= line[11..21]
      and line[22..] == "{@maker.layouts[run.layout].name} {factories[run.factory]}"
  })
}

// Does what a technician would with a bulletin's `only` lines.
fn Model.meets_shown(self, appliance: Appliance, id: Str, reply: Str) -> Bool {
  run = @runs[appliance.run]
  models = lines_after("only {id} model ", reply)
  places = lines_after("only {id} factory ", reply)
  date = calendar[appliance.day].text()
  (models.is_empty() or models.has(run.model))
    and (places.is_empty() or places.has(factories[run.factory]))
    and lines_after("only {id} built ", reply).all(line => {
      ends = line.words().list()
      (ends[0] == "-" or ends[0] <= date) and (ends[1] == "-" or date <= ends[1])
    })
    and lines_after("only {id} sequence ", reply).all(line => {
      ends = line.words().list()
      is_within(appliance.number, ends[0].to_int(), ends[1].to_int())
    })
}

test "true clues keep my build, and the reply tells me just which bulletins I need" (seed: u64) {
  on_visits(seed, (catalog, model, visit) => {
    Visit { real, worn, clues, .. } = visit
    reply = whole_reply(catalog, model.maker, worn, clues)
    expect model.is_among_builds(real, reply)
    expect bulletin_ids(reply) == bulletin_ids(whole_reply(catalog, model.maker, worn))
    for bulletin in model.maker.bulletins {
      is_told = reply.contains("bulletin certain {bulletin.id} ")
        or reply.contains("bulletin possible {bulletin.id} ")
          and model.meets_shown(real, bulletin.id, reply)
      expect is_told == model.applies(bulletin, real)
    }
  })
}

test "a corrected answer has my build and my bulletins, if I only typed letters for digits" (
  seed: u64,
) {
  var rng = random.new(seed)
  on_visits(seed, others: look_alikes, (catalog, model, visit) => {
    Visit { real, worn, clues, .. } = visit
    reply = whole_reply(catalog, model.maker, with_slips(edit rng, worn), clues)
    if reply.starts_with("misread ") {
      expect model.is_among_builds(real, reply)
      for bulletin in model.maker.bulletins {
        if model.applies(bulletin, real) { expect bulletin_ids(reply).has(bulletin.id) }
      }
    }
  })
}

test "an answer has my build and my bulletins, or warns me, if my plate has no real O or I" {
  var rng = random.new(1), warned = 0
  for seed in 0..300 {
    on_visits(u64(seed), others: look_alikes, (catalog, model, visit) => {
      Visit { real, worn, clues, .. } = visit
      if with_digits(worn) != worn { return }

      reply = whole_reply(catalog, model.maker, with_slips(edit rng, worn), clues)
      is_included = model.is_among_builds(real, reply)
        and model.maker.bulletins.all(
          bulletin => not model.applies(bulletin, real) or bulletin_ids(reply).has(bulletin.id)
        )
      if not is_included and not reply.starts_with("ERROR ") {
        expect reply.starts_with("doubtful ")
        warned += 1
      }
    })
  }

  expect warned >= 5
}

test "supplying characters adds no build and no bulletin, even with slips" (seed: u64) {
  var rng = random.new(seed)
  on_visits(seed, others: look_alikes, (catalog, model, visit) => {
    fuller = with_slips(edit rng, visit.whole)
    worn = partly_read(visit.worn, fuller, at => visit.worn[at] != '?')
    before = whole_reply(catalog, model.maker, worn)
    after = whole_reply(catalog, model.maker, fuller)
    expect bulletin_ids(before).has_all(bulletin_ids(after))
    for it in model.appliances.filter(it => it.number == 0) {
      if model.is_among_builds(it, after) { expect model.is_among_builds(it, before) }
    }
  })
}

fn without_misreads(reply: Str) -> List<Text> {
  without_warnings(reply).filter(line => not line.starts_with("misread "))
}

test "with slips, the unnamed blanks can only show that a character was misread" (seed: u64) {
  var rng = random.new(seed)
  on_visits(seed, others: look_alikes, (catalog, model, visit) => {
    fuller = with_slips(edit rng, visit.whole)
    worn = partly_read(visit.worn, fuller, at => visit.worn[at] != '?')
    reply = whole_reply(catalog, model.maker, worn)
    reread = partly_read(worn, fuller, at => worn[at] != '?' or reply.contains(blank_line(at)))
    after = whole_reply(catalog, model.maker, fuller)
    if after != "ERROR 1 no-reading\n" and after != "ERROR 1 doubtful-letter\n" {
      expect without_misreads(after) == without_misreads(whole_reply(catalog, model.maker, reread))
    }
  })
}
