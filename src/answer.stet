// Everything that the server has to say about a plate.
import ./blanks
import ./bulletins
import ./catalog { Bulletin, Catalog, Run }
import ./conditions { Condition }
import ./days { Day }
import ./decode { Candidate }
import ./plate { Plate }
import ./readings { Question, every_reading_needs, fits, is_reading, some_reading_needs }

// Something that a possible bulletin depends on.
pub data Dependency { bulletin: read Bulletin, condition: Condition }

pub data Answer {
  has_plate_reading: Bool,  // even if the clues leave none
  candidates: List<Candidate>,
  certain: List<read Bulletin>,
  possible: List<read Bulletin>,
  set_aside: List<read Bulletin>,
  dependencies: List<Dependency>,
  model_blanks: List<Size>,  // the positions that could change the rest of this answer
  serial_blanks: List<Size>,
}

pub spec fn Answer.lists_build(self, run: Run, day: Day) -> Bool {
  any candidate in @candidates { candidate.run == run and days.covers(candidate.spans, day) }
}

pub spec fn Answer.is_certain(self, bulletin: Bulletin) -> Bool {
  any listed in @certain { listed == bulletin }
}

pub spec fn Answer.lists_bulletin(self, bulletin: Bulletin) -> Bool {
  @is_certain(bulletin) or any listed in @possible { listed == bulletin }
}

pub fn answer_for(catalog: Catalog, worn: Plate, today: Day) -> Answer {
  // The builds are exactly those that fit the plate.
  claim every run: Run {
    every day: Day {
      result.lists_build(run, day) == (catalog.runs.has(run) and fits(worn, today, run, day))
    }
  }

  // Build dates fall within the model's production, and never in the future.
  claim every candidate in result.candidates {
    catalog.runs.has(candidate.run) and every span in candidate.spans {
      candidate.run.span.first <= span.first and span.last <= min(candidate.run.span.last, today)
    }
  }

  // A bulletin is listed exactly when it applies under some reading.
  claim every bulletin: Bulletin {
    result.lists_bulletin(bulletin)
      == (catalog.bulletins.has(bulletin)
        and some_reading_needs(bulletin, catalog.runs, worn, today))
  }

  // It's certain if it applies under every reading, and otherwise only possible.
  claim every bulletin in result.certain {
    every_reading_needs(bulletin, catalog.runs, worn, today)
  }

  claim every bulletin in result.possible {
    not every_reading_needs(bulletin, catalog.runs, worn, today)
  }

  // A blank is named exactly when reading it could rule out a build or settle a bulletin, or when
  // it's all that parts a reading that needs a bulletin from one that doesn't.
  spec asked = Question { catalog, worn, today }
  claim every at: Size { result.model_blanks.has(at) == asked.model_blank_matters(at) }
  claim every at: Size {
    result.serial_blanks.has(at) == asked.serial_blank_matters(at)
  }

  // The plate alone decides which bulletins are listed, since a clue can be wrong.
  by_plate = decode.candidates_for(catalog, worn, today)
  has_plate_reading = not by_plate.is_empty()
  listed = bulletins.covering_some(catalog.bulletins, by_plate)

  candidates = decode.with_clues(by_plate, worn.clues, proof_only(asked))
  prove every candidate in candidates {
    every span in candidate.spans {
      days.covers(candidate.spans, span.first) and days.covers(candidate.spans, span.last)
    }
  }

  var certain = List<read Bulletin>(), possible = List<read Bulletin>()
  var set_aside = List<read Bulletin>()
  for at, bulletin in listed {
    invariant every other: Bulletin {
      (any it in certain { it == other } or any it in possible { it == other })
        == (any it in listed[..at] { it == other }
          and some_reading_needs(other, catalog.runs, worn, today))
    }

    invariant every other: Bulletin {
      (any it in possible { it == other })
        == (any it in listed[..at] { it == other }
          and readings.is_unsettled(other, catalog.runs, worn, today))
    }

    proof bulletins.candidates_stand_for_readings(bulletin, candidates, catalog.runs, worn, today)
    match bulletins.verdict(bulletin, candidates) {
      :certain => certain.push(bulletin)
      :possible => possible.push(bulletin)
      :ruled_out => set_aside.push(bulletin)
    }
  }

  dependencies = dependencies_of(possible, worn.model, candidates)
  model_blanks = blanks.in_model(candidates, proof_only(asked))
  serial_blanks = blanks.in_serial(worn.serial, candidates, possible, proof_only(asked))
  Answer {
    has_plate_reading,
    candidates,
    certain,
    possible,
    set_aside,
    dependencies,
    model_blanks,
    serial_blanks,
  }
}

fn dependencies_of(
  possible: [read Bulletin],
  worn_model: [u8],
  candidates: [Candidate],
) -> List<Dependency> {
  from possible

  var dependencies = List<Dependency>()
  for bulletin in possible {
    for condition in conditions.shown_for(bulletin, worn_model, candidates) {
      dependencies.push(Dependency { bulletin, condition })
    }
  }

  dependencies
}

// Supplying missing characters adds no build and no bulletin, and makes no certain bulletin
// doubtful.
pub proof fn supplying_adds_nothing(catalog: Catalog, worn: Plate, fuller: Plate, today: Day) {
  require plate.fills_in(worn.model, fuller.model), plate.fills_in(worn.serial, fuller.serial)

  spec before = answer_for(catalog, worn, today)
  spec after = answer_for(catalog, fuller, today)
  claim every run: Run {
    every day: Day {
      if after.lists_build(run, day) { before.lists_build(run, day) }
    }
  }

  claim every bulletin: Bulletin {
    if after.lists_bulletin(bulletin) { before.lists_bulletin(bulletin) }
  }

  claim every bulletin in after.possible { not before.is_certain(bulletin) }

  prove every run: Run {
    every day: Day {
      every number: Int {
        if is_reading(fuller, today, run, day, number) { is_reading(worn, today, run, day, number) }
      }
    }
  } by {
    readings.fuller_plate_reads_less(worn, fuller, today, run, day, number)
  }
}

// Once every blank that's named has been read, reading the others can't change the answer. The
// fuller plate has to be a real one, since a misread character can always leave no reading.
pub proof fn named_blanks_suffice(
  catalog: Catalog,
  worn: Plate,
  reread: Plate,
  fuller: Plate,
  today: Day,
) {
  require plate.fills_in(worn.model, reread.model), plate.fills_in(worn.serial, reread.serial)
  require plate.fills_in(reread.model, fuller.model), plate.fills_in(reread.serial, fuller.serial)
  require every char in fuller.serial { char == plate.blank or plate.is_plate_char(char) }
  require readings.has_reading(catalog.runs, fuller, today)

  spec first = answer_for(catalog, worn, today)
  spec before = answer_for(catalog, reread, today)
  spec after = answer_for(catalog, fuller, today)
  spec are_named_read = every at in first.model_blanks { reread.model.get(at) != plate.blank }
    and every at in first.serial_blanks { reread.serial.get(at) != plate.blank }
  claim if are_named_read {
    every run: Run {
      every day: Day { after.lists_build(run, day) == before.lists_build(run, day) }
    }
  }

  claim if are_named_read {
    every bulletin: Bulletin {
      after.lists_bulletin(bulletin) == before.lists_bulletin(bulletin)
        and after.is_certain(bulletin) == before.is_certain(bulletin)
    }
  }

  asked = Question { catalog, worn, today }
  prove if are_named_read { asked.leaves_idle_blanks(reread, fuller) }
  if asked.leaves_idle_blanks(reread, fuller) {
    readings.idle_blanks_keep_the_builds(asked, reread, fuller)
    readings.idle_blanks_keep_the_bulletins(asked, reread, fuller)
  }
}
