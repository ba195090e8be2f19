// What it means to read a plate. These are the terms of the claims, and none of it runs.
import ./catalog { Bulletin, Run }
import ./days { Day }
import ./plate { Plate, blank }
import ./sequence

// The run was going on `day`, and what it stamped then agrees with every legible character.
pub spec fn fits(worn: Plate, today: Day, run: Run, day: Day) -> Bool {
  plate.fills_in(worn.model, run.model)
    and run.span.first <= day <= run.span.last
    and day <= today
    and worn.serial.size == run.layout.slots.size
    and every at in 0..worn.serial.size {
      worn.serial[at] == blank or run.layout.slots[at].could_show(worn.serial[at], day)
    }
}

// The plate could be on the appliance that `run` built on `day` with this sequence number.
pub spec fn is_reading(worn: Plate, today: Day, run: Run, day: Day, number: Int) -> Bool {
  fits(worn, today, run, day)
    and sequence.spells(worn.serial[run.layout.sequence_start..run.layout.sequence_end], number)
}

pub spec fn applies(bulletin: Bulletin, run: Run, day: Day, number: Int) -> Bool {
  bulletin.models.has(run.model)
    and (bulletin.factories.size == 0 or bulletin.factories.has(run.factory))
    and bulletin.built.first <= day <= bulletin.built.last
    and bulletin.numbers.first <= number <= bulletin.numbers.last
}

pub spec fn some_reading_needs(bulletin: Bulletin, runs: [Run], worn: Plate, today: Day) -> Bool {
  any run in runs {
    any day: Day {
      any number: Int {
        is_reading(worn, today, run, day, number) and applies(bulletin, run, day, number)
      }
    }
  }
}

pub spec fn every_reading_needs(bulletin: Bulletin, runs: [Run], worn: Plate, today: Day) -> Bool {
  every run in runs {
    every day: Day {
      every number: Int {
        if is_reading(worn, today, run, day, number) { applies(bulletin, run, day, number) }
      }
    }
  }
}

pub proof fn fuller_plate_reads_less(
  worn: Plate,
  fuller: Plate,
  today: Day,
  run: Run,
  day: Day,
  number: Int,
) {
  require plate.fills_in(worn.model, fuller.model), plate.fills_in(worn.serial, fuller.serial)
  claim if is_reading(fuller, today, run, day, number) { is_reading(worn, today, run, day, number) }

  if is_reading(fuller, today, run, day, number) {
    start = run.layout.sequence_start
    end = run.layout.sequence_end
    sequence.fewer_blanks_spell_less(worn.serial[start..end], fuller.serial[start..end], number)
  }
}
