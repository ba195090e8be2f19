// What it means to read a plate. These are the terms of the claims, and none of it runs.
//
// A plate comes with its clues, so its readings here are the remaining ones. `without_clues` gives
// the plate that has them all.
part proofs/readings

import ./catalog { Bulletin, Catalog, Run }
import ./clues { Clues }
import ./conditions { Condition }
import ./days { Day }
import ./plate { Plate, blank }
import ./sequence

pub spec fn agrees_with(clues: Clues, run: Run, day: Day) -> Bool {
  clues.built.first <= day <= clues.built.last
    and if clues.factory_key is some(key) { key == run.factory_key } else { true }
}

// The run was going on `day`, and what it built then agrees with every legible character and clue.
pub spec fn fits(worn: Plate, today: Day, run: Run, day: Day) -> Bool {
  plate.fills_in(worn.model, run.model)
    and run.span.first <= day <= run.span.last
    and day <= today
    and agrees_with(worn.clues, run, day)
    and worn.serial.size == run.layout.slots.size
    and every at in 0..worn.serial.size {
      worn.serial[at] == blank or run.layout.slots[at].could_show(worn.serial[at], day)
    }
}

// The plate could be on the appliance that `run` built on `day` with this sequence number.
pub spec fn is_reading(worn: Plate, today: Day, run: Run, day: Day, number: Int) -> Bool {
  fits(worn, today, run, day)
    and sequence.spells(worn.serial[run.layout.sequence_start..run.layout.sequence_end], number)
}

pub spec fn is_for_run(bulletin: Bulletin, run: Run) -> Bool {
  bulletin.models.has(run.model)
    and (bulletin.factories.size == 0 or bulletin.factories.has(run.factory))
}

pub spec fn applies(bulletin: Bulletin, run: Run, day: Day, number: Int) -> Bool {
  is_for_run(bulletin, run)
    and bulletin.built().first <= day <= bulletin.built().last
    and bulletin.numbers().first <= number <= bulletin.numbers().last
}

pub spec fn some_reading_needs(bulletin: Bulletin, runs: [Run], worn: Plate, today: Day) -> Bool {
  any run in runs {
    any day: Day {
      any number: Int {
        is_reading(worn, today, run, day, number) and applies(bulletin, run, day, number)
      }
    }
  }
}

pub spec fn every_reading_needs(bulletin: Bulletin, runs: [Run], worn: Plate, today: Day) -> Bool {
  every run in runs {
    every day: Day {
      every number: Int {
        if is_reading(worn, today, run, day, number) { applies(bulletin, run, day, number) }
      }
    }
  }
}

pub spec fn has_reading(runs: [Run], worn: Plate, today: Day) -> Bool {
  any run in runs {
    any day: Day { fits(worn, today, run, day) }
  }
}

pub spec fn is_unsettled(bulletin: Bulletin, runs: [Run], worn: Plate, today: Day) -> Bool {
  some_reading_needs(bulletin, runs, worn, today)
    and not every_reading_needs(bulletin, runs, worn, today)
}

// All that an answer depends on.
pub spec data Question { catalog: Catalog, worn: Plate, today: Day }

// A reading from `run` needs the bulletin.
pub spec fn Question.needs_in(self, run: Run, bulletin: Bulletin) -> Bool {
  opaque

  claim if result {
    bulletin.models.has(run.model) and any day: Day { fits(@worn, @today, run, day) }
  }

  any day: Day {
    any number: Int {
      is_reading(@worn, @today, run, day, number) and applies(bulletin, run, day, number)
    }
  }
}

// Each of these four says that some reading fails one condition, and meets all the earlier ones.
pub spec fn Question.fails_model(self, bulletin: Bulletin) -> Bool {
  any run in @catalog.runs {
    not bulletin.models.has(run.model) and any day: Day { fits(@worn, @today, run, day) }
  }
}

pub spec fn Question.fails_factory(self, bulletin: Bulletin) -> Bool {
  any run in @catalog.runs {
    bulletin.models.has(run.model)
      and not is_for_run(bulletin, run)
      and any day: Day { fits(@worn, @today, run, day) }
  }
}

pub spec fn Question.fails_dates(self, bulletin: Bulletin) -> Bool {
  any run in @catalog.runs { @fails_dates_in(run, bulletin) }
}

pub spec fn Question.fails_numbers(self, bulletin: Bulletin) -> Bool {
  any run in @catalog.runs { @fails_numbers_in(run, bulletin) }
}

pub spec fn Question.fails_dates_in(self, run: Run, bulletin: Bulletin) -> Bool {
  opaque

  claim if result {
    bulletin.models.has(run.model) and any day: Day { fits(@worn, @today, run, day) }
  }

  is_for_run(bulletin, run) and any day: Day {
    fits(@worn, @today, run, day) and not (bulletin.built().first <= day <= bulletin.built().last)
  }
}

pub spec fn Question.fails_numbers_in(self, run: Run, bulletin: Bulletin) -> Bool {
  opaque

  claim if result {
    bulletin.models.has(run.model) and any day: Day { fits(@worn, @today, run, day) }
  }

  is_for_run(bulletin, run) and any day: Day {
    any number: Int {
      is_reading(@worn, @today, run, day, number)
        and bulletin.built().first <= day <= bulletin.built().last
        and not (bulletin.numbers().first <= number <= bulletin.numbers().last)
    }
  }
}

pub spec fn Question.turns_on(self, bulletin: Bulletin, condition: Condition) -> Bool {
  match condition {
    :model(name) => @fails_model(bulletin)
      and any run in @catalog.runs { run.model == name and @needs_in(run, bulletin) }
    :factory(name) => @fails_factory(bulletin)
      and any run in @catalog.runs { run.factory == name and @needs_in(run, bulletin) }
    :built => @fails_dates(bulletin)
    :sequence => @fails_numbers(bulletin)
  }
}

pub spec fn Question.loses_a_day(self, run: Run, fuller: Plate) -> Bool {
  any day: Day {
    fits(@worn, @today, run, day) and not fits(fuller, @today, run, day)
  }
}

pub spec fn Question.loses_a_build(self, fuller: Plate) -> Bool {
  any run in @catalog.runs { @loses_a_day(run, fuller) }
}

pub spec fn Question.settles_a_bulletin(self, fuller: Plate) -> Bool {
  any bulletin in @catalog.bulletins {
    is_unsettled(bulletin, @catalog.runs, @worn, @today)
      and not is_unsettled(bulletin, @catalog.runs, fuller, @today)
  }
}

// The plate could really be `fuller`, and that would rule out a build or settle a bulletin.
pub spec fn Question.is_changed_by(self, fuller: Plate) -> Bool {
  has_reading(@catalog.runs, fuller, @today)
    and (@loses_a_build(fuller) or @settles_a_bulletin(fuller))
}

pub spec fn Question.has_serial_blank(self, at: Size) -> Bool {
  at < @worn.serial.size and @worn.serial[at] == blank
}

pub spec fn Question.serial_blank_matters_alone(self, at: Size) -> Bool {
  @has_serial_blank(at) and any char: u8 {
    plate.is_plate_char(char) and @is_changed_by(@worn.with_serial_char(at, char))
  }
}

// Two readings from `run` differ only in this character, and the bulletin applies to just one.
pub spec fn Question.splits(self, bulletin: Bulletin, run: Run, at: Size) -> Bool {
  run.layout.sequence_start <= at < run.layout.sequence_end and any day: Day {
    any one: Int {
      any other: Int {
        is_reading(@worn, @today, run, day, one)
          and is_reading(@worn, @today, run, day, other)
          and sequence.differ_only_at(run.layout.sequence_end - 1 - at, one, other)
          and applies(bulletin, run, day, one)
          and not applies(bulletin, run, day, other)
      }
    }
  }
}

pub spec fn Question.splits_a_bulletin(self, at: Size) -> Bool {
  any bulletin in @catalog.bulletins {
    any run in @catalog.runs { @splits(bulletin, run, at) }
  }
}

pub spec fn Question.serial_blank_matters(self, at: Size) -> Bool {
  @has_serial_blank(at) and (@serial_blank_matters_alone(at) or @splits_a_bulletin(at))
}

pub spec fn Question.model_blank_matters(self, at: Size) -> Bool {
  at < @worn.model.size and @worn.model[at] == blank and any char: u8 {
    char != blank and @is_changed_by(@worn.with_model_char(at, char))
  }
}

// `reread` has every blank that matters filled in, and `fuller` is a real plate with more read.
pub spec fn Question.leaves_idle_blanks(self, reread: Plate, fuller: Plate) -> Bool {
  reread.clues == @worn.clues
    and fuller.clues == @worn.clues
    and plate.fills_in(@worn.model, reread.model)
    and plate.fills_in(@worn.serial, reread.serial)
    and plate.fills_in(reread.model, fuller.model)
    and plate.fills_in(reread.serial, fuller.serial)
    and every at in 0..@worn.model.size {
      reread.model[at] != blank or not @model_blank_matters(at)
    }
    and every at in 0..@worn.serial.size {
      reread.serial[at] != blank or not @serial_blank_matters(at)
    }
    and every char in fuller.serial { char == blank or plate.is_plate_char(char) }
    and has_reading(@catalog.runs, fuller, @today)
}

pub proof fn fuller_plate_reads_less(
  worn: Plate,
  fuller: Plate,
  today: Day,
  run: Run,
  day: Day,
  number: Int,
) {
  require plate.fills_in(worn.model, fuller.model), plate.fills_in(worn.serial, fuller.serial)
  require fuller.clues == worn.clues
  claim if is_reading(fuller, today, run, day, number) { is_reading(worn, today, run, day, number) }

  if is_reading(fuller, today, run, day, number) {
    start = run.layout.sequence_start
    end = run.layout.sequence_end
    sequence.fewer_blanks_spell_less(worn.serial[start..end], fuller.serial[start..end], number)
  }
}
