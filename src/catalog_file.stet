// Turns the operator's JSON into a Catalog. A mistake in it could hide a bulletin, so anything
// that looks like one is refused.
import format
import json { Json }
import time
import ./catalog { Bulletin, Catalog, FactoryKey, Run, factory_key }
import ./days { Span }
import ./layout { Layout }
import ./layout_file { LayoutEntry }
import ./plate { Plate }
import ./readings
import ./sequence
import ./stamps { is_layout_of }

pub type Stamped = Text where plate.is_stampable(it), "must be 1 to 64 of A-Z, 0-9, -, / and ."

// One word of a reply.
pub type Name = Text
  where 1 <= it.size <= 64 and it.bytes.all(char => char is '!'..='~'),
    "must be 1 to 64 ASCII characters, with no spaces"

// Free text, which ends a line of a reply.
type Label = Text
  where not it.is_blank() and it.size <= 200, "must be 1 to 200 bytes",
    not it.chars.any(char => char.is_unsafe_to_print() or Int(char) < ' '), "must be one line"

data Contents is Json {
  layouts: List<LayoutEntry>,
  models: List<ModelEntry>,
  bulletins: List<BulletinEntry>,
}

data ModelEntry { name: Stamped, runs: List<RunEntry>, samples: List<Sample> = [] }

// A plate that the operator is sure of. `serial` is any text, so that its refusal can name it.
data Sample { serial: Text, built: time.Date }

// A run with no `to` is still going.
data RunEntry { factory: Label, layout: Text, from: time.Date, to: time.Date? }

type Names = List<Text> where not it.is_empty(), "can't be empty"

data BulletinEntry {
  id: Name,
  title: Label,
  models: Names,
  factories: Names?,
  built_from: time.Date?,
  built_to: time.Date?,
  numbers: format.Flat<NumbersEntry>,
}

// Either may be left out, but neither may be null.
data NumbersEntry { sequence_from: sequence.Number?, sequence_to: sequence.Number? }

NumbersEntry is Json { null_is_none = false }

pub data Mistake { place: Text, problem: Text }

Mistake is Shown {
  fn text(self) -> LogLine { "{@place}: {@problem}" }
}

// A range includes both of its dates, and has no limit where one is left out.
spec fn is_span_of(span: Span, from: time.Date?, to: time.Date?) -> Bool {
  span.first == (if from is some(date) { time.epoch_day(date) } else { days.start_of_time })
    and span.last == (if to is some(date) { time.epoch_day(date) } else { days.end_of_time })
}

spec fn is_run_of(run: Run, model: ModelEntry, entry: RunEntry, layouts: [LayoutEntry]) -> Bool {
  run.model == model.name
    and run.factory == entry.factory
    and is_span_of(run.span, entry.from, entry.to)
    and any numbering in layouts {
      numbering.name == entry.layout and is_layout_of(run.layout, numbering, entry.factory)
    }
}

spec fn is_bulletin_of(bulletin: Bulletin, entry: BulletinEntry) -> Bool {
  numbers = entry.numbers.value
  bulletin.id == entry.id
    and bulletin.title == entry.title
    and bulletin.models == entry.models
    and (if entry.factories is some(named) {
      bulletin.factories == named
    } else {
      bulletin.factories.size == 0
    })
    and is_span_of(bulletin.built(), entry.built_from, entry.built_to)
    and (bulletin.built_from is none) == (entry.built_from is none)
    and (bulletin.built_to is none) == (entry.built_to is none)
    and bulletin.numbers().first == (numbers.sequence_from else 0)
    and bulletin.numbers().last == (numbers.sequence_to else sequence.max_number)
    and bulletin.sequence_from == numbers.sequence_from
    and bulletin.sequence_to == numbers.sequence_to
}

// The sample is wholly legible, and its plate would be answered with this run and its own day.
spec fn bears_out(run: Run, sample: Sample) -> Bool {
  whole = Plate { model: run.model.bytes, serial: sample.serial.bytes }
  every char in whole.serial { plate.is_plate_char(char) }
    and readings.fits(whole, days.end_of_time, run, time.epoch_day(sample.built))
}

pub fn parse(source: [u8]) -> Catalog fails json.Error | Mistake {
  catalog_of(json.decode_strict<Contents>(source))
}

fn catalog_of(contents: Contents) -> Catalog {
  // No run is lost, changed or made up.
  claim if succeeds {
    every model in contents.models {
      every entry in model.runs {
        any run in result.runs { is_run_of(run, model, entry, contents.layouts) }
      }
    }
  }

  claim if succeeds {
    every run in result.runs {
      any model in contents.models {
        any entry in model.runs { is_run_of(run, model, entry, contents.layouts) }
      }
    }
  }

  // Nor is any bulletin, and they keep their order.
  claim if succeeds {
    result.bulletins.size == contents.bulletins.size
      and every at, entry in contents.bulletins { is_bulletin_of(result.bulletins[at], entry) }
  }

  // A catalog that contradicts one of its samples is never accepted.
  claim if succeeds {
    every model in contents.models {
      every sample in model.samples {
        any run in result.runs { run.model == model.name and bears_out(run, sample) }
      }
    }
  }

  refuse_repeats("layout", contents.layouts.map(layout => copy layout.name))
  refuse_repeats("model", contents.models.map(model => copy model.name))
  refuse_repeats("bulletin", contents.bulletins.map(bulletin => copy bulletin.id))
  refuse_respellings(contents.models)

  var runs = List<Run>(), factories_by_model = Map<Text, List<Text>>()
  var made = MadeLayouts()
  for model in contents.models {
    invariant are_made_from(made, contents.layouts)

    own_runs = runs_of(model, contents.layouts, edit made)
    refuse_contradictions(model, own_runs)
    runs.append(own_runs)
    factories_by_model[model.name] = model.runs.map(run => copy run.factory)
  }

  bulletins = contents.bulletins.map(entry => bulletin_of(entry, factories_by_model))
  Catalog { runs, bulletins }
}

fn refuse_repeats(kind: Str, names: [Text]) {
  var seen = Set<Text>()
  for name in names {
    if not seen.add(name) {
      fail Mistake { place: "{kind} {name}", problem: "it's listed twice" }
    }
  }
}

// A bulletin for one spelling of a factory would miss the runs that have the other.
fn refuse_respellings(models: [ModelEntry]) {
  var spellings = Map<FactoryKey, Text>()
  for model in models {
    for run in model.runs {
      first = spellings.get_or_insert(factory_key(run.factory), run.factory)
      if first != run.factory {
        problem = "its factory '{run.factory}' is also spelled '{first}'"
        fail Mistake { place: "model {model.name}", problem }
      }
    }
  }
}

fn span_of(place: Str, from: time.Date?, to: time.Date?) -> Span {
  claim if succeeds { is_span_of(result, from, to) }

  days.span(from?.day_number() else days.start_of_time, to?.day_number() else days.end_of_time)
    else fail backward_dates(place)
}

fn backward_dates(place: Str) -> Mistake {
  Mistake { place, problem: "a range of dates ends before it begins" }
}

// The layouts so far, by name and factory. Runs share them, so that what a run costs to keep and to
// look through doesn't grow with its layout.
type MadeLayouts = Map<(Text, Text), Frozen<Layout>>

spec fn are_made_from(made: MadeLayouts, layouts: [LayoutEntry]) -> Bool {
  every (name, factory), layout in made {
    any numbering in layouts {
      numbering.name == name and is_layout_of(layout, numbering, factory)
    }
  }
}

// Returns the model's runs, earliest first.
fn runs_of(model: ModelEntry, layouts: [LayoutEntry], edit made: MadeLayouts) -> List<Run> {
  proved require are_made_from(made, layouts)
  claim if succeeds { are_made_from(made, layouts) }
  claim if succeeds {
    every entry in model.runs {
      any run in result { is_run_of(run, model, entry, layouts) }
    }
  }

  claim if succeeds {
    every run in result {
      any entry in model.runs { is_run_of(run, model, entry, layouts) }
    }
  }

  place = "model {model.name}"
  if model.runs.is_empty() { fail Mistake { place, problem: "it has no runs" } }

  var runs = List<Run>()
  entries = model.runs.sorted_by(run => run.from)
  for at, entry in entries {
    invariant are_made_from(made, layouts)
    invariant runs.size == at
      and every done, run in runs { is_run_of(run, model, entries[done], layouts) }

    span = span_of(place, entry.from, entry.to)
    numbering = layouts.first_where(layout => layout.name == entry.layout)
      else fail Mistake { place, problem: "there's no layout {entry.layout}" }
    layout = made.get_or_insert_by(
      (copy entry.layout, copy entry.factory),
      () => Frozen.of(numbering.at_factory(entry.factory)),
    )

    // Runs may overlap while a factory changes over to another layout.
    if runs.any(run => {
      run.factory == entry.factory and run.layout.name == layout.name and run.span.overlaps(span)
    }) {
      fail Mistake { place, problem: "two of its runs at {entry.factory} overlap" }
    }

    key = factory_key(entry.factory)
    runs.push(Run { model: model.name, factory: entry.factory, factory_key: key, layout, span })
  }

  runs
}

// A slip in a layout's codes is well formed, so only a plate with a known date can show it.
fn refuse_contradictions(model: ModelEntry, runs: [Run]) {
  claim succeeds == every sample in model.samples {
    any run in runs { bears_out(run, sample) }
  }

  for sample in model.samples {
    if not runs.any(run => could_stamp(run, sample)) {
      problem = "none of its runs could have stamped the sample {sample.serial} on {sample.built}"
      fail Mistake { place: "model {model.name}", problem }
    }
  }
}

fn could_stamp(run: Run, sample: Sample) -> Bool {
  claim result == bears_out(run, sample)

  day = Span { first: sample.built.day_number(), last: sample.built.day_number() }
  if not run.span.encloses(day) or sample.serial.size != run.layout.slots.size { return false }

  // An `other` field would take any character, even a blank.
  every at, char in sample.serial.bytes {
    plate.alphabet.has(char) and run.layout.slots[at].always_shows(char, [day])
  }
}

fn bulletin_of(entry: BulletinEntry, factories_by_model: Map<Text, List<Text>>) -> Bulletin {
  claim if succeeds { is_bulletin_of(result, entry) }

  place = "bulletin {entry.id}"
  var makers = Set<Text>()
  for model in entry.models {
    makers.extend(factories_by_model.get(model)
      else fail Mistake { place, problem: "there's no model {model}" })
  }

  factories: List<Text> = entry.factories else []
  if factories.first_where(factory => not makers.has(factory)) is some(stranger) {
    fail Mistake { place, problem: "{stranger} built none of its models" }
  }

  NumbersEntry { sequence_from, sequence_to } = entry.numbers.value
  if not catalog.are_in_order(sequence_from, sequence_to) {
    fail Mistake { place, problem: "its range of sequence numbers ends before it begins" }
  }

  (built_from, built_to) = (entry.built_from?.day_number(), entry.built_to?.day_number())
  if not catalog.are_in_order(built_from, built_to) { fail backward_dates(place) }

  Bulletin {
    id: entry.id,
    title: entry.title,
    models: entry.models,
    factories,
    built_from,
    built_to,
    sequence_from,
    sequence_to,
  }
}
