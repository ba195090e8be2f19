// Why the blanks that are found from the candidates are the ones that matter.
part of blanks

spec fn leaves(asked: Question, candidates: [Candidate]) -> Bool {
  decode.are_left_by(candidates, asked.catalog.runs, asked.worn, asked.today)
}

spec fn leaves_unsettled(asked: Question, unsettled: [read Bulletin]) -> Bool {
  every bulletin: Bulletin {
    (any listed in unsettled { listed == bulletin })
      == (asked.catalog.bulletins.has(bulletin)
        and is_unsettled(bulletin, asked.catalog.runs, asked.worn, asked.today))
  }
}

proof fn models_differ_where_it_matters(candidates: [Candidate], asked: Question, at: Size) {
  require leaves(asked, candidates), candidates.size > 0, at < asked.worn.model.size
  claim every other in candidates { other.run.model.size == asked.worn.model.size }
  claim asked.model_blank_matters(at)
    == any other in candidates { other.run.model[at] != candidates[0].run.model[at] }

  prove every other in candidates {
    fits(asked.worn, asked.today, other.run, other.spans[0].first)
  }

  first = candidates[0]
  if candidates.first_where(other => other.run.model[at] != first.run.model[at]) is some(second) {
    reading_tells_apart(
      asked,
      at,
      first.run,
      first.spans[0].first,
      second.run,
      second.spans[0].first,
    )
    reading_tells_apart(
      asked,
      at,
      second.run,
      second.spans[0].first,
      first.run,
      first.spans[0].first,
    )
  }
}

proof fn reading_tells_apart(
  asked: Question,
  at: Size,
  kept: Run,
  kept_day: Day,
  lost: Run,
  lost_day: Day,
) {
  require asked.catalog.runs.has(kept), fits(asked.worn, asked.today, kept, kept_day)
  require asked.catalog.runs.has(lost), fits(asked.worn, asked.today, lost, lost_day)
  require at < asked.worn.model.size, kept.model[at] != lost.model[at]
  claim kept.model[at] == plate.blank or asked.model_blank_matters(at)

  if kept.model[at] != plate.blank {
    fuller = asked.worn.with_model_char(at, kept.model[at])
    prove fits(fuller, asked.today, kept, kept_day)
      and not fits(fuller, asked.today, lost, lost_day)
  }
}

// The days don't affect the sequence numbers, so any day that the bulletin covers will do.
spec fn splits_digits(bulletin: Bulletin, candidate: Candidate, serial: [u8], at: Size) -> Bool {
  (start, end) = (candidate.run.layout.sequence_start, candidate.run.layout.sequence_end)
  start <= at < end <= serial.size
    and bulletin.numbers().splits(serial[start..end], at - start)
    and bulletins.applies_to_some(bulletin, candidate)
}

proof fn candidates_split_as_runs_do(
  asked: Question,
  candidates: [Candidate],
  unsettled: [read Bulletin],
  at: Size,
) {
  require leaves(asked, candidates), leaves_unsettled(asked, unsettled)
  claim asked.splits_a_bulletin(at) == any bulletin in unsettled {
    any candidate in candidates { splits_digits(bulletin, candidate, asked.worn.serial, at) }
  }

  prove every bulletin in unsettled {
    every candidate in candidates {
      asked.splits(bulletin, candidate.run, at)
        == splits_digits(bulletin, candidate, asked.worn.serial, at)
    }
  }
}
