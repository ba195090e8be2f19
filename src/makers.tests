// Made-up makers for tests: random layouts, runs and bulletins, which can be written as a catalog
// and can stamp their own plates. None of this calls the server's code, or std's calendar.
import random { Rng }

pub data Date { year: Int, month: Int, day: Int, day_of_year: Int, week_year: Int, week: Int }

pub fn Date.text(self) -> Text { "{@year}-{@month.zero_pad(2)}-{@day.zero_pad(2)}" }

// Every day from Monday, January 1, 1996 to the end of 2021. Days below are positions in this list.
pub const calendar: List<Date> = count_off_days()
pub const first_day_number = 9496

fn count_off_days() -> List<Date> {
  var dates = List<Date>(), week_year = 1996, week = 0
  for year in 1996..=2021 {
    var day_of_year = 0
    lengths = [31, if year % 4 == 0 { 29 } else { 28 }, 31, 30, 31, 30, 31, 31, 30, 31, 30, 31]
    for month in 1..=12 {
      for day in 1..=lengths[month - 1] {
        day_of_year += 1
        if dates.size % 7 == 0 { week += 1 }

        // Week 1 is the one with January 4 in it.
        if dates.size % 7 == 0 and (month == 12 and day >= 29 or month == 1 and day <= 4) {
          (week_year, week) = (if month == 12 { year + 1 } else { year }, 1)
        }

        dates.push(Date { year, month, day, day_of_year, week_year, week })
      }
    }
  }

  dates
}

pub type Kind =
  | sequence
  | text
  | factory
  | other
  | year
  | year_digits
  | month
  | day
  | day_of_year
  | week

// If a date field has no codes, it's a number.
pub data Field { kind: Kind, width: Int, codes: List<Text> = [], start: Int = 0 }

pub data Layout { name: Text, fields: List<Field>, calendar_year: Bool? }

// `factory` is a position in `factories`, and `layout` is one in the maker's layouts.
pub data Run { model: Text, factory: Int, layout: Int, from: Int, to: Int? }

pub data Bulletin {
  id: Text,
  models: List<Text>,
  factory: Int?,
  built_from: Int?,
  built_to: Int?,
  sequence_from: Int?,
  sequence_to: Int?,
}

pub data Maker {
  layouts: List<Layout>,
  models: List<Text>,
  runs: List<Run>,
  bulletins: List<Bulletin>,
  today: Int,
}

// The long name makes answers spill onto further pages.
pub const factories: List<Text> = ["North", "São Paulo " + "x".repeat(180)]
pub const alphabet: Str = "-./0123456789ABCDEFGHIJKLMNOPQRSTUVWXYZ"

// In a stamped serial number, this stands for a character that could be anything.
pub const anything: u8 = '*'

pub fn pick<T: Copy>(edit rng: Rng, choices: [T]) -> T { copy choices[rng.below(choices.size)] }

fn maybe(edit rng: Rng, value: Int) -> Int? {
  if rng.below(2) == 0 { value } else { none }
}

fn random_codes(edit rng: Rng, chars: [u8], count: Int, width: Int) -> List<Text> {
  List.filled_by(count, _ => List.filled_by(width, _ => pick(edit rng, chars)).utf8_lossy())
}

fn random_field(edit rng: Rng, kind: Kind, chars: [u8]) -> Field {
  width = 1 + rng.below(2)
  count = match kind {
    :sequence | :other => return Field { kind, width }
    :year_digits => return Field { kind, width: 1 + rng.below(4) }
    :text => 1
    :factory => factories.size
    :year => 1 + rng.below(5)
    :month => 12
    :day => 31
    :day_of_year => 366
    :week => 53
  }

  if count >= 12 and rng.below(2) == 0 { return Field { kind, width: "{count}".size } }
  codes = random_codes(edit rng, chars, count, width)
  Field { kind, width, codes, start: 1990 + rng.below(40) }
}

fn random_layout(edit rng: Rng, name: Str, chars: [u8]) -> Layout {
  by_week: [Kind] = [:text, :factory, :other, :year, :year_digits, :week]
  by_day: [Kind] = [:text, :factory, :other, :year, :year_digits, :month, :day, :day_of_year]
  kinds = if rng.below(3) == 0 { by_week } else { by_day }
  var fields: List<Field> = [random_field(edit rng, :sequence, chars)]
  for _ in 0..1 + rng.below(3) {
    fields.push(random_field(edit rng, pick(edit rng, kinds), chars))
  }

  // Most layouts are filled out to one length, so that a plate can fit several.
  room = 7 - fields.sum(field => field.width)
  if room > 0 and rng.below(4) > 0 { fields.push(Field { kind: :other, width: room }) }
  rng.shuffle(edit fields)
  calendar_year = if rng.below(3) == 0 { none } else { some(rng.below(4) > 0) }
  Layout { name, fields, calendar_year }
}

// Runs and bulletins cluster around the ends of years, and around leap days.
fn random_landmark(edit rng: Rng) -> Int {
  year = pick(edit rng, [1997, 1999, 2000, 2005, 2009, 2010, 2020, 2021])
  month = pick(edit rng, [1, 1, 3, 1 + rng.below(12)])
  calendar.find_where(date => date.year == year and date.month == month) else panic("no such day")
}

fn random_bulletin(edit rng: Rng, id: Str, runs: [Run]) -> Bulletin {
  run = pick(edit rng, runs)
  var models: List<Text> = [copy run.model]
  for _ in 0..rng.below(3) { models.push_unique(pick(edit rng, runs).model) }

  first_day = run.from - 1 + rng.below(5)
  numbers = pick(edit rng, [10, 100])
  first_number = rng.below(numbers)
  Bulletin {
    id,
    models,
    factory: maybe(edit rng, run.factory),
    built_from: maybe(edit rng, first_day),
    built_to: maybe(edit rng, first_day + rng.below(5)),
    sequence_from: maybe(edit rng, first_number),
    sequence_to: maybe(edit rng, first_number + rng.below(numbers)),
  }
}

// Its codes are made of 0, 1 and two of `others`.
pub fn random_maker(edit rng: Rng, others: Str = alphabet) -> Maker {
  // With few characters, codes often coincide.
  chars: List<u8> = ['0', '1', pick(edit rng, others), pick(edit rng, others)]
  layouts = List.filled_by(1 + rng.below(3), n => random_layout(edit rng, "layout-{n}", chars))
  landmarks = List.filled_by(2, _ => random_landmark(edit rng))
  latest = max(landmarks[0], landmarks[1])
  models = Set.of(random_codes(edit rng, chars, 1 + rng.below(3), 2)).keys()
  var runs = List<Run>()
  for model in models {
    for _ in 0..1 + rng.below(4) {
      from = pick(edit rng, landmarks) - 5 + rng.below(9)
      to = if from >= latest - 5 and rng.below(3) == 0 { none } else { some(from + rng.below(7)) }
      run = Run { model, factory: rng.below(2), layout: rng.below(layouts.size), from, to }
      if not runs.any(other => other.clashes_with(run)) { runs.push(run) }
    }
  }

  bulletins = List.filled_by(rng.below(5), n => random_bulletin(edit rng, "B{9 - n}", runs))
  Maker { layouts, models, runs, bulletins, today: latest - 2 + rng.below(9) }
}

fn Run.clashes_with(self, other: Run) -> Bool {
  (@model, @factory, @layout) == (other.model, other.factory, other.layout)
    and @from <= (other.to else calendar.size)
    and other.from <= (@to else calendar.size)
}

pub fn Layout.sequence_count(self) -> Int {
  10.pow(@fields.sum(field => if field.kind is :sequence { field.width } else { 0 }))
}

pub fn Layout.stamp(self, factory: Int, date: Date, number: Int) -> Text {
  is_by_week = @fields.any(field => field.kind is :week) and @calendar_year != true
  year = if is_by_week { date.week_year } else { date.year }
  parts = @fields.map(field => match field.kind {
    :sequence => number.zero_pad(field.width)
    :text => copy field.codes[0]
    :factory => copy field.codes[factory]
    :other => "{Char(anything)}".repeat(field.width)
    :year => copy field.codes[(year - field.start).floor_mod(field.codes.size)]
    :year_digits => copy "{year}".last_bytes(field.width)
    :month => field.code_for(date.month)
    :day => field.code_for(date.day)
    :day_of_year => field.code_for(date.day_of_year)
    :week => field.code_for(date.week)
  })

  parts.join("")
}

fn Field.code_for(self, count: Int) -> Text {
  if @codes.is_empty() { count.zero_pad(@width) } else { copy @codes[count - 1] }
}

fn quoted(text: Str) -> Text { "\"{text}\"" }

fn list_json(items: [Text]) -> Text { "[{items.join(", ")}]" }

// Leaves out the members that have no value.
fn object_json(members: [(Str, Text?)]) -> Text {
  present = members.filter_map(((name, value)) => "{quoted(name)}: {try value}")
  "\{{present.join(", ")}}"
}

fn date_json(day: Int?) -> Text? { quoted(calendar[try day].text()) }

fn Field.json(self) -> Text {
  kind = quoted(@kind.name)
  codes = if @codes.is_empty() { none } else { some(quoted(@codes.join(" "))) }
  match @kind {
    :sequence | :other | :year_digits => object_json([("type", kind), ("width", "{@width}")])
    :text => object_json([("type", kind), ("text", codes)])
    :factory => {
      table = object_json([(factories[0], quoted(@codes[0])), (factories[1], quoted(@codes[1]))])
      object_json([("type", kind), ("codes", table)])
    }
    :year => object_json([("type", kind), ("start", "{@start}"), ("codes", codes)])
    :month | :day | :day_of_year | :week => object_json([("type", kind), ("codes", codes)])
  }
}

fn Layout.json(self) -> Text {
  object_json([
    ("name", quoted(@name)),
    ("fields", list_json(@fields.map(field => field.json()))),
    ("calendar_year", @calendar_year.map(flag => "{flag}")),
  ])
}

fn Maker.model_json(self, model: Str) -> Text {
  runs = @runs.filter(run => run.model == model).map(run => object_json([
    ("factory", quoted(factories[run.factory])),
    ("layout", quoted(@layouts[run.layout].name)),
    ("from", date_json(run.from)),
    ("to", date_json(run.to)),
  ]))

  object_json([("name", quoted(model)), ("runs", list_json(runs))])
}

fn Bulletin.json(self) -> Text {
  object_json([
    ("id", quoted(@id)),
    ("title", quoted("About {@id}")),
    ("models", list_json(@models.map(model => quoted(model)))),
    ("factories", @factory.map(factory => list_json([quoted(factories[factory])]))),
    ("built_from", date_json(@built_from)),
    ("built_to", date_json(@built_to)),
    ("sequence_from", @sequence_from.map(number => "{number}")),
    ("sequence_to", @sequence_to.map(number => "{number}")),
  ])
}

pub fn Maker.catalog_json(self) -> Text {
  object_json([
    ("layouts", list_json(@layouts.map(layout => layout.json()))),
    ("models", list_json(@models.map(model => @model_json(model)))),
    ("bulletins", list_json(@bulletins.map(bulletin => bulletin.json()))),
  ])
}
