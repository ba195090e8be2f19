// Why the blanks that don't matter can be left unread.
part of readings

pub proof fn idle_blanks_keep_the_builds(asked: Question, reread: Plate, fuller: Plate) {
  require asked.leaves_idle_blanks(reread, fuller)
  claim every run in asked.catalog.runs {
    every day: Day {
      fits(reread, asked.today, run, day) == fits(fuller, asked.today, run, day)
    }
  }

  worn = asked.worn
  prove every at in 0..worn.model.size {
    if reread.model[at] != fuller.model[at] {
      not asked.loses_a_build(worn.with_model_char(at, fuller.model[at]))
    }
  }

  prove every at in 0..worn.serial.size {
    if reread.serial[at] != fuller.serial[at] {
      not asked.loses_a_build(worn.with_serial_char(at, fuller.serial[at]))
    }
  }
}

// Each reading has a twin that the fuller plate leaves, and the bulletin treats them alike.
proof fn idle_blanks_leave_a_twin(
  asked: Question,
  reread: Plate,
  fuller: Plate,
  bulletin: Bulletin,
  run: Run,
  day: Day,
  number: Int,
) {
  require asked.leaves_idle_blanks(reread, fuller)
  require asked.catalog.bulletins.has(bulletin), asked.catalog.runs.has(run)
  require is_reading(reread, asked.today, run, day, number), fits(fuller, asked.today, run, day)
  claim any twin: Int {
    is_reading(fuller, asked.today, run, day, twin)
      and applies(bulletin, run, day, twin) == applies(bulletin, run, day, number)
  }

  (start, end) = (run.layout.sequence_start, run.layout.sequence_end)
  digits = asked.worn.serial[start..end]
  if applies(bulletin, run, day, bulletin.numbers().first) {
    prove every at in 0..digits.size {
      if reread.serial[start + at] != fuller.serial[start + at] {
        not bulletin.numbers().splits(digits, at)
      }
    } by {
      prove not asked.splits(bulletin, run, start + at)
    }

    sequence.idle_digits_keep_a_side(
      bulletin.numbers(),
      digits,
      reread.serial[start..end],
      fuller.serial[start..end],
      0,
      number,
    )
  } else {
    sequence.digits_spell_a_number(fuller.serial[start..end])
  }
}

pub proof fn idle_blanks_keep_the_bulletins(asked: Question, reread: Plate, fuller: Plate) {
  require asked.leaves_idle_blanks(reread, fuller)

  spec runs = asked.catalog.runs
  claim every bulletin in asked.catalog.bulletins {
    some_reading_needs(bulletin, runs, reread, asked.today)
        == some_reading_needs(bulletin, runs, fuller, asked.today)
      and every_reading_needs(bulletin, runs, reread, asked.today)
        == every_reading_needs(bulletin, runs, fuller, asked.today)
  }

  idle_blanks_keep_the_builds(asked, reread, fuller)
  prove every run in runs {
    every day: Day {
      every number: Int {
        if is_reading(fuller, asked.today, run, day, number) {
          is_reading(reread, asked.today, run, day, number)
        }
      }
    }
  }

  prove every bulletin in asked.catalog.bulletins {
    every run in runs {
      every day: Day {
        every number: Int {
          if is_reading(reread, asked.today, run, day, number) {
            any twin: Int {
              is_reading(fuller, asked.today, run, day, twin)
                and applies(bulletin, run, day, twin) == applies(bulletin, run, day, number)
            }
          }
        }
      }
    }
  } by {
    idle_blanks_leave_a_twin(asked, reread, fuller, bulletin, run, day, number)
  }
}

proof fn idle_blanks_keep_a_run_alike(
  asked: Question,
  reread: Plate,
  fuller: Plate,
  bulletin: Bulletin,
  run: Run,
) {
  require asked.leaves_idle_blanks(reread, fuller)
  require asked.catalog.bulletins.has(bulletin), asked.catalog.runs.has(run)
  require every day: Day {
    fits(reread, asked.today, run, day) == fits(fuller, asked.today, run, day)
  }

  spec before = Question { ..asked, worn: reread }
  spec after = Question { ..asked, worn: fuller }
  claim after.needs_in(run, bulletin) == before.needs_in(run, bulletin)
  claim after.fails_dates_in(run, bulletin) == before.fails_dates_in(run, bulletin)
  claim after.fails_numbers_in(run, bulletin) == before.fails_numbers_in(run, bulletin)

  prove every day: Day {
    every number: Int {
      if is_reading(fuller, asked.today, run, day, number) {
        is_reading(reread, asked.today, run, day, number)
      }
    }
  }

  prove every day: Day {
    every number: Int {
      if is_reading(reread, asked.today, run, day, number) {
        any twin: Int {
          is_reading(fuller, asked.today, run, day, twin)
            and applies(bulletin, run, day, twin) == applies(bulletin, run, day, number)
        }
      }
    }
  } by {
    idle_blanks_leave_a_twin(asked, reread, fuller, bulletin, run, day, number)
  }
}

pub proof fn idle_blanks_keep_the_conditions(asked: Question, reread: Plate, fuller: Plate) {
  require asked.leaves_idle_blanks(reread, fuller)

  spec before = Question { ..asked, worn: reread }
  spec after = Question { ..asked, worn: fuller }
  claim every bulletin in asked.catalog.bulletins {
    every condition: Condition {
      after.turns_on(bulletin, condition) == before.turns_on(bulletin, condition)
    }
  }

  idle_blanks_keep_the_builds(asked, reread, fuller)
  prove every bulletin in asked.catalog.bulletins {
    every run in asked.catalog.runs {
      after.needs_in(run, bulletin) == before.needs_in(run, bulletin)
        and after.fails_dates_in(run, bulletin) == before.fails_dates_in(run, bulletin)
        and after.fails_numbers_in(run, bulletin) == before.fails_numbers_in(run, bulletin)
    }
  } by {
    idle_blanks_keep_a_run_alike(asked, reread, fuller, bulletin, run)
  }
}
