// Everything that the server has to say about a plate.
part proofs/answer

import ./blanks
import ./bulletins
import ./catalog { Bulletin, Catalog, Run }
import ./conditions { Condition }
import ./corrections
import ./days { Day }
import ./decode { Candidate }
import ./plate { Plate }
import ./readings { Question, every_reading_needs, fits, is_reading, some_reading_needs }

// Something that a possible bulletin depends on.
pub data Dependency { bulletin: read Bulletin, condition: Condition }

pub data Answer {
  has_plate_reading: Bool,  // even if the clues leave none
  candidates: List<Candidate>,
  certain: List<read Bulletin>,
  possible: List<read Bulletin>,
  set_aside: List<read Bulletin>,
  dependencies: List<Dependency>,
  model_blanks: List<Size>,  // the positions that could change the rest of this answer
  serial_blanks: List<Size>,
}

pub spec fn Answer.lists_build(self, run: Run, day: Day) -> Bool {
  any candidate in @candidates { candidate.run == run and days.covers(candidate.spans, day) }
}

pub spec fn Answer.is_certain(self, bulletin: Bulletin) -> Bool {
  any listed in @certain { listed == bulletin }
}

pub spec fn Answer.is_possible(self, bulletin: Bulletin) -> Bool {
  any listed in @possible { listed == bulletin }
}

pub spec fn Answer.is_set_aside(self, bulletin: Bulletin) -> Bool {
  any listed in @set_aside { listed == bulletin }
}

pub spec fn Answer.keeps_bulletin(self, bulletin: Bulletin) -> Bool {
  @is_certain(bulletin) or @is_possible(bulletin)
}

pub spec fn Answer.lists_bulletin(self, bulletin: Bulletin) -> Bool {
  @keeps_bulletin(bulletin) or @is_set_aside(bulletin)
}

pub spec fn Answer.has_bulletins_of(self, asked: Question) -> Bool {
  runs = asked.catalog.runs
  every bulletin: Bulletin {
    @keeps_bulletin(bulletin)
      == (asked.catalog.bulletins.has(bulletin)
        and some_reading_needs(bulletin, runs, asked.worn, asked.today))
  }
    and every bulletin: Bulletin {
      @is_set_aside(bulletin)
        == (asked.catalog.bulletins.has(bulletin)
          and some_reading_needs(bulletin, runs, asked.worn.without_clues(), asked.today)
          and not some_reading_needs(bulletin, runs, asked.worn, asked.today))
    }
    and every bulletin in @certain { every_reading_needs(bulletin, runs, asked.worn, asked.today) }
    and every bulletin in @possible {
      not every_reading_needs(bulletin, runs, asked.worn, asked.today)
    }
}

pub spec fn Answer.shows(self, bulletin: Bulletin, condition: Condition) -> Bool {
  has_dependency(@dependencies, bulletin, condition)
}

spec fn has_dependency(
  dependencies: [Dependency],
  bulletin: Bulletin,
  condition: Condition,
) -> Bool {
  any listed in dependencies {
    listed.bulletin == bulletin and listed.condition == condition
  }
}

pub fn answer_for(catalog: Catalog, worn: Plate, today: Day) -> Answer {
  claim result.has_plate_reading == readings.has_reading(catalog.runs, worn.without_clues(), today)

  // The builds are exactly those that fit the plate and its clues.
  claim every run: Run {
    every day: Day {
      result.lists_build(run, day) == (catalog.runs.has(run) and fits(worn, today, run, day))
    }
  }

  // Build dates fall within the model's production, and never in the future.
  claim every candidate in result.candidates {
    catalog.runs.has(candidate.run) and every span in candidate.spans {
      candidate.run.span.first <= span.first and span.last <= min(candidate.run.span.last, today)
    }
  }

  // A bulletin is certain or possible exactly when it applies under some remaining reading.
  claim every bulletin: Bulletin {
    result.keeps_bulletin(bulletin)
      == (catalog.bulletins.has(bulletin)
        and some_reading_needs(bulletin, catalog.runs, worn, today))
  }

  // It's set aside exactly when it only applies under readings that the clues rule out.
  claim every bulletin: Bulletin {
    result.is_set_aside(bulletin)
      == (catalog.bulletins.has(bulletin)
        and some_reading_needs(bulletin, catalog.runs, worn.without_clues(), today)
        and not some_reading_needs(bulletin, catalog.runs, worn, today))
  }

  // It's certain if it applies under every reading, and otherwise only possible.
  claim every bulletin in result.certain {
    every_reading_needs(bulletin, catalog.runs, worn, today)
  }

  claim every bulletin in result.possible {
    not every_reading_needs(bulletin, catalog.runs, worn, today)
  }

  // A blank is named exactly when reading it could rule out a build or settle a bulletin, or when
  // it's all that parts a reading that needs a bulletin from one that doesn't.
  spec asked = Question { catalog, worn, today }
  claim every at: Size { result.model_blanks.has(at) == asked.model_blank_matters(at) }
  claim every at: Size {
    result.serial_blanks.has(at) == asked.serial_blank_matters(at)
  }

  // Only a possible bulletin has conditions, and they're those that it turns on.
  claim every bulletin: Bulletin {
    every condition: Condition {
      result.shows(bulletin, condition)
        == (result.is_possible(bulletin) and asked.turns_on(bulletin, condition))
    }
  }

  // The plate alone decides which bulletins are listed, since a clue can be wrong.
  by_plate = decode.candidates_for(catalog, worn.markings(), today)
  has_plate_reading = not by_plate.is_empty()
  prove if has_plate_reading {
    fits(worn.without_clues(), today, by_plate[0].run, by_plate[0].spans[0].first)
  }

  listed = bulletins.covering_some(catalog.bulletins, by_plate)
  prove every bulletin: Bulletin {
    (any it in listed { it == bulletin })
      == (catalog.bulletins.has(bulletin)
        and some_reading_needs(bulletin, catalog.runs, worn.without_clues(), today))
  } by {
    bulletins.candidates_stand_for_readings(
      bulletin,
      by_plate,
      catalog.runs,
      worn.without_clues(),
      today,
    )
  }

  candidates = decode.with_clues(by_plate, worn.clues, proof_only(asked))
  prove every candidate in candidates {
    every span in candidate.spans {
      days.covers(candidate.spans, span.first) and days.covers(candidate.spans, span.last)
    }
  }

  var certain = List<read Bulletin>(), possible = List<read Bulletin>()
  var set_aside = List<read Bulletin>()
  for at, bulletin in listed {
    invariant every other: Bulletin {
      (any it in certain { it == other } or any it in possible { it == other })
        == (any it in listed[..at] { it == other }
          and some_reading_needs(other, catalog.runs, worn, today))
    }

    invariant every other: Bulletin {
      (any it in possible { it == other })
        == (any it in listed[..at] { it == other }
          and readings.is_unsettled(other, catalog.runs, worn, today))
    }

    invariant every other: Bulletin {
      (any it in set_aside { it == other })
        == (any it in listed[..at] { it == other }
          and not some_reading_needs(other, catalog.runs, worn, today))
    }

    proof bulletins.candidates_stand_for_readings(bulletin, candidates, catalog.runs, worn, today)
    match bulletins.verdict(bulletin, candidates) {
      :certain => certain.push(bulletin)
      :possible => possible.push(bulletin)
      :ruled_out => set_aside.push(bulletin)
    }
  }

  dependencies = dependencies_of(possible, worn.model, candidates, proof_only(asked))
  model_blanks = blanks.in_model(candidates, proof_only(asked))
  serial_blanks = blanks.in_serial(worn.serial, candidates, possible, proof_only(asked))
  Answer {
    has_plate_reading,
    candidates,
    certain,
    possible,
    set_aside,
    dependencies,
    model_blanks,
    serial_blanks,
  }
}

fn dependencies_of(
  possible: [read Bulletin],
  worn_model: [u8],
  candidates: [Candidate],
  asked: ProofOnly<Question>,
) -> List<Dependency> {
  from possible
  proved require worn_model == asked.worn.model
  proved require decode.are_left_by(candidates, asked.catalog.runs, asked.worn, asked.today)
  claim every bulletin: Bulletin {
    every condition: Condition {
      has_dependency(result, bulletin, condition)
        == (any listed in possible { listed == bulletin } and asked.turns_on(bulletin, condition))
    }
  }

  var dependencies = List<Dependency>()
  for bulletin in possible {
    shown = conditions.shown_for(bulletin, worn_model, candidates, asked)
    dependencies.append(shown.map(condition => Dependency { bulletin, condition }))
  }

  dependencies
}
