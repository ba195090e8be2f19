// What holds of whole answers, and of how one plate's answer compares with another's.
part of answer

// Supplying missing characters adds no build and no bulletin, and makes no certain bulletin merely
// possible. That's so whether either plate is corrected or not.
pub proof fn supplying_adds_nothing(catalog: Catalog, worn: Plate, fuller: Plate, today: Day) {
  require plate.fills_in(worn.model, fuller.model), plate.fills_in(worn.serial, fuller.serial)
  require fuller.clues == worn.clues

  spec first = Question { catalog, worn, today }
  spec second = Question { catalog, worn: fuller, today }
  spec before = answer_for(catalog, corrections.answered(first), today)
  spec after = answer_for(catalog, corrections.answered(second), today)
  claim every run: Run {
    every day: Day {
      if after.lists_build(run, day) { before.lists_build(run, day) }
    }
  }

  claim every bulletin: Bulletin {
    if after.lists_bulletin(bulletin) { before.lists_bulletin(bulletin) }
  }

  claim every bulletin: Bulletin {
    if after.keeps_bulletin(bulletin) { before.keeps_bulletin(bulletin) }
  }

  claim every bulletin in after.possible { not before.is_certain(bulletin) }

  prove every run in catalog.runs {
    every day: Day {
      if fits(corrections.answered(second), today, run, day) {
        fits(corrections.answered(first), today, run, day)
      }
    }
  } by {
    corrections.fuller_plate_is_answered_with_less(first, second, run, day, 0)
  }

  prove every run in catalog.runs {
    every day: Day {
      every number: Int {
        if is_reading(corrections.answered(second).without_clues(), today, run, day, number) {
          is_reading(corrections.answered(first).without_clues(), today, run, day, number)
        }
      }
    }
  } by {
    corrections.fuller_plate_is_answered_with_less(first, second, run, day, number)
  }

  prove every run in catalog.runs {
    every day: Day {
      every number: Int {
        if is_reading(corrections.answered(second), today, run, day, number) {
          is_reading(corrections.answered(first), today, run, day, number)
        }
      }
    }
  }
}

// Once every blank that's named has been read, reading the others can't change the answer, but for
// what's set aside. The fuller plate has to be a real one that agrees with the clues, since a
// misread character or a wrong clue can always leave no reading.
pub proof fn named_blanks_suffice(
  catalog: Catalog,
  worn: Plate,
  reread: Plate,
  fuller: Plate,
  today: Day,
) {
  require plate.fills_in(worn.model, reread.model), plate.fills_in(worn.serial, reread.serial)
  require plate.fills_in(reread.model, fuller.model), plate.fills_in(reread.serial, fuller.serial)
  require reread.clues == worn.clues, fuller.clues == worn.clues
  require every char in fuller.serial { char == plate.blank or plate.is_plate_char(char) }
  require readings.has_reading(catalog.runs, fuller, today)

  spec first = answer_for(catalog, worn, today)
  spec before = answer_for(catalog, reread, today)
  spec after = answer_for(catalog, fuller, today)
  spec are_named_read = every at in first.model_blanks { reread.model.get(at) != plate.blank }
    and every at in first.serial_blanks { reread.serial.get(at) != plate.blank }
  claim if are_named_read {
    every run: Run {
      every day: Day { after.lists_build(run, day) == before.lists_build(run, day) }
    }
  }

  claim if are_named_read {
    every bulletin: Bulletin {
      after.keeps_bulletin(bulletin) == before.keeps_bulletin(bulletin)
        and after.is_certain(bulletin) == before.is_certain(bulletin)
    }
  }

  claim if are_named_read {
    every bulletin: Bulletin {
      every condition: Condition {
        after.shows(bulletin, condition) == before.shows(bulletin, condition)
      }
    }
  }

  asked = Question { catalog, worn, today }
  prove if are_named_read { asked.leaves_idle_blanks(reread, fuller) }
  if asked.leaves_idle_blanks(reread, fuller) {
    readings.idle_blanks_keep_the_builds(asked, reread, fuller)
    readings.idle_blanks_keep_the_bulletins(asked, reread, fuller)
    readings.idle_blanks_keep_the_conditions(asked, reread, fuller)
  }
}

// Whether or not they're true, clues hide no bulletin and add no build.
pub proof fn clues_hide_nothing(catalog: Catalog, alone: Plate, helped: Plate, today: Day) {
  require alone == helped.without_clues()

  spec before = answer_for(catalog, alone, today)
  spec after = answer_for(catalog, helped, today)
  claim every bulletin: Bulletin {
    after.lists_bulletin(bulletin) == before.lists_bulletin(bulletin)
  }

  claim every bulletin: Bulletin { not before.is_set_aside(bulletin) }
  claim every run: Run {
    every day: Day {
      if after.lists_build(run, day) { before.lists_build(run, day) }
    }
  }
}

// Say that my appliance is this one, and that my clues are true of it.
pub proof fn true_clues_lose_nothing(
  catalog: Catalog,
  worn: Plate,
  today: Day,
  run: Run,
  day: Day,
  number: Int,
) {
  require catalog.runs.has(run), is_reading(worn.without_clues(), today, run, day, number)
  require worn.clues.built.first <= day <= worn.clues.built.last
  require if worn.clues.factory_key is some(key) { key == run.factory_key }

  spec answer = answer_for(catalog, worn, today)
  claim answer.lists_build(run, day)
  claim every bulletin in catalog.bulletins {
    if readings.applies(bulletin, run, day, number) {
      answer.keeps_bulletin(bulletin) and not answer.is_set_aside(bulletin)
    }
  }
}

// If the answer shows any model for the bulletin, it shows this run's. So too with factories.
spec fn Answer.has_room_for(self, bulletin: Bulletin, run: Run) -> Bool {
  (every name: Text { not @shows(bulletin, :model(name)) } or @shows(bulletin, :model(run.model)))
    and (every name: Text { not @shows(bulletin, :factory(name)) }
      or @shows(bulletin, :factory(run.factory)))
}

// Under any remaining reading, a possible bulletin applies exactly when all that's shown is met.
pub proof fn shown_conditions_decide(
  catalog: Catalog,
  worn: Plate,
  today: Day,
  run: Run,
  day: Day,
  number: Int,
) {
  require catalog.runs.has(run), is_reading(worn, today, run, day, number)

  spec answer = answer_for(catalog, worn, today)
  claim every bulletin in answer.possible {
    readings.applies(bulletin, run, day, number)
      == (answer.has_room_for(bulletin, run)
        and (not answer.shows(bulletin, :built)
          or bulletin.built().first <= day <= bulletin.built().last)
        and (not answer.shows(bulletin, :sequence)
          or bulletin.numbers().first <= number <= bulletin.numbers().last))
  }

  asked = Question { catalog, worn, today }
  prove every bulletin: Bulletin {
    if readings.applies(bulletin, run, day, number) {
      asked.turns_on(bulletin, :model(run.model)) == asked.fails_model(bulletin)
        and asked.turns_on(bulletin, :factory(run.factory)) == asked.fails_factory(bulletin)
    }
  }

  prove every bulletin in answer.possible {
    if readings.applies(bulletin, run, day, number) { answer.has_room_for(bulletin, run) }
  }

  prove every bulletin in answer.possible {
    any other in catalog.runs {
      asked.needs_in(other, bulletin)
        and answer.shows(bulletin, :model(other.model)) == asked.fails_model(bulletin)
        and answer.shows(bulletin, :factory(other.factory)) == asked.fails_factory(bulletin)
    }
  }

  prove every bulletin in answer.possible {
    if answer.has_room_for(bulletin, run) { readings.is_for_run(bulletin, run) }
  }
}
