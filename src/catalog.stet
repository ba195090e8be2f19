// What the server knows about appliances. It doesn't change while the server runs.
import unicode
import ./days { Day, Span }
import ./layout { Layout }
import ./plate
import ./sequence

// A stretch of time in which one factory built one model, and numbered it in one way.
pub data Run {
  model: Text,
  factory: Text,
  factory_key: FactoryKey,
  layout: Frozen<Layout>,
  span: Span,
}

// Returns none if the run hasn't begun. Nothing was built after today, whenever the run is to end.
pub fn Run.days_so_far(self, today: Day) -> Span? { days.span(@span.first, min(@span.last, today)) }

// What a factory's spellings have in common. No two factories in a catalog have the same key.
pub type FactoryKey = List<u8>

// A clue's name may not be UTF-8. Such a name is its own key, so it matches no factory.
pub fn factory_key(name: [u8]) -> FactoryKey {
  text = name.utf8() else return copy name

  // These go first, since one could stand between a letter and its accent.
  var visible = ""
  for char in text.chars {
    if not char.is_space() and unicode.category(char) is not :format { visible.push_char(char) }
  }

  // Turkish pairs i with İ and ı with I, which `name_key` leaves apart.
  unicode.nfd(unicode.name_key(visible)).replace("ı", "i").replace("i\u{307}", "i").into_bytes()
}

// It applies to an appliance that meets all of its conditions. An end of a range is none if the
// catalog leaves it out, and the range then has no limit there.
pub data Bulletin {
  id: Text,
  title: Text,
  models: List<Text>,
  factories: List<Text>,  // If there are none, it's for every factory.
  built_from: Day?,
  built_to: Day?,
  sequence_from: sequence.Number?,
  sequence_to: sequence.Number?,
} where are_in_order(built_from, built_to), are_in_order(sequence_from, sequence_to)

pub fn are_in_order(from: Int?, to: Int?) -> Bool {
  if from is some(first) and to is some(last) { first <= last } else { true }
}

pub fn Bulletin.built(self) -> Span {
  Span { first: @built_from else days.start_of_time, last: @built_to else days.end_of_time }
}

pub fn Bulletin.numbers(self) -> sequence.Range {
  sequence.Range { first: @sequence_from else 0, last: @sequence_to else sequence.max_number }
}

pub data Catalog { runs: List<Run>, bulletins: List<Bulletin> }

// Counts each model at its first run.
pub spec fn models_fitting(runs: [Run], worn_model: [u8]) -> Int {
  claim result >= 0
  claim (result > 0) == any run in runs { plate.fills_in(worn_model, run.model) }
  claim (result > 1) == any one in runs {
    any other in runs {
      one.model != other.model
        and plate.fills_in(worn_model, one.model)
        and plate.fills_in(worn_model, other.model)
    }
  }

  last = runs.last() else return 0
  earlier = runs[..runs.size - 1]
  is_first = every run in earlier { run.model != last.model }
  models_fitting(earlier, worn_model) + Int(is_first and plate.fills_in(worn_model, last.model))
}

pub fn Catalog.count_models(self, worn_model: [u8]) -> Size {
  claim result == models_fitting(@runs, worn_model)

  var models = Set<Text>()
  for at, run in @runs {
    // The set has each fitting model of the runs so far, so its size is their count.
    invariant models.size == models_fitting(@runs[..at], worn_model)
    invariant every name: Text {
      models.has(name)
        == (plate.fills_in(worn_model, name)
          and any earlier in @runs[..at] { earlier.model == name })
    }

    if plate.could_be(worn_model, run.model) { models.add(run.model) }
  }

  models.size
}

// This stops at the second model, so it's quick even for a plate that fits thousands.
pub fn Catalog.fits_several(self, worn_model: [u8]) -> Bool {
  claim result == (models_fitting(@runs, worn_model) > 1)

  first = @runs.find_where(run => plate.could_be(worn_model, run.model)) else return false
  @runs[first..].any(
    run => plate.could_be(worn_model, run.model) and run.model != @runs[first].model
  )
}
