// Why the conditions that some candidate fails are the ones that some reading does.
part of conditions

// The plate leaves this candidate, and it's of one of the bulletin's models.
spec fn is_named(bulletin: Bulletin, candidate: Candidate, asked: Question) -> Bool {
  candidate.is_left_by(asked.worn, asked.today) and bulletin.models.has(candidate.run.model)
}

proof fn candidates_fail_as_readings_do(
  bulletin: Bulletin,
  candidates: [Candidate],
  named: [read Candidate],
  asked: Question,
) {
  require decode.are_left_by(candidates, asked.catalog.runs, asked.worn, asked.today)
  require every candidate: Candidate {
    (any it in named { it == candidate })
      == (candidates.has(candidate) and bulletin.models.has(candidate.run.model))
  }

  claim every it in named { is_named(bulletin, it, asked) }
  claim asked.fails_model(bulletin)
    == any it in candidates { not bulletin.models.has(it.run.model) }
  claim asked.fails_factory(bulletin)
    == any it in named { not readings.is_for_run(bulletin, it.run) }
  claim asked.fails_dates(bulletin) == any it in named { asked.fails_dates_in(it.run, bulletin) }
  claim asked.fails_numbers(bulletin)
    == any it in named { asked.fails_numbers_in(it.run, bulletin) }
  claim every name: Text {
    asked.turns_on(bulletin, :model(name))
      == (asked.fails_model(bulletin)
        and any it in named { it.run.model == name and asked.needs_in(it.run, bulletin) })
  }

  claim every name: Text {
    asked.turns_on(bulletin, :factory(name))
      == (asked.fails_factory(bulletin)
        and any it in named { it.run.factory == name and asked.needs_in(it.run, bulletin) })
  }

  prove every it in candidates { fits(asked.worn, asked.today, it.run, it.spans[0].first) }
  prove every it in named {
    asked.catalog.runs.has(it.run) and it.is_left_by(asked.worn, asked.today)
  }

  prove every run in asked.catalog.runs {
    every day: Day {
      if fits(asked.worn, asked.today, run, day) and bulletin.models.has(run.model) {
        any it in named { it.run == run }
      }
    }
  }
}
