// Works out what a possible bulletin depends on.
part proofs/conditions

import ./bulletins
import ./catalog { Bulletin, Run }
import ./days { Day }
import ./decode { Candidate }
import ./plate
import ./readings { Question, fits }

// Any one of the models that are shown will do, and so will any one of the factories. The dates
// and the numbers are the bulletin's own.
pub type Condition = model(Text) | factory(Text) | built | sequence

// Returns the conditions that some reading fails while it meets the earlier ones, in their order.
pub fn shown_for(
  bulletin: Bulletin,
  worn_model: [u8],
  candidates: [Candidate],
  asked: ProofOnly<Question>,
) -> List<Condition> {
  proved require worn_model == asked.worn.model
  proved require decode.are_left_by(candidates, asked.catalog.runs, asked.worn, asked.today)
  claim every condition: Condition { result.has(condition) == asked.turns_on(bulletin, condition) }

  prove every it in candidates { fits(asked.worn, asked.today, it.run, it.spans[0].first) }
  named = of_its_models(bulletin, worn_model, candidates)
  proof candidates_fail_as_readings_do(bulletin, candidates, named, asked)

  var shown = List<Condition>()
  if named.size < candidates.size {
    shown.append(for_runs_needing(bulletin, named, run => :model(run.model), asked))
  }

  prove every it: Condition {
    shown.has(it) == (it is :model(_) and asked.turns_on(bulletin, it))
  }

  if named.any(it => not bulletins.names_factory(bulletin, it.run)) {
    shown.append(for_runs_needing(bulletin, named, run => :factory(run.factory), asked))
  }

  prove every it: Condition {
    shown.has(it) == (it is :model(_) | :factory(_) and asked.turns_on(bulletin, it))
  }

  if named.any(it => fails_dates(bulletin, it, asked)) { shown.push(:built) }
  prove every it: Condition {
    shown.has(it) == (it is not :sequence and asked.turns_on(bulletin, it))
  }

  if named.any(it => fails_numbers(bulletin, it, asked)) { shown.push(:sequence) }
  shown
}

fn of_its_models(
  bulletin: Bulletin,
  worn_model: [u8],
  candidates: [Candidate],
) -> List<read Candidate> {
  proved require every candidate in candidates { plate.fills_in(worn_model, candidate.run.model) }
  claim every candidate: Candidate {
    (any it in result { it == candidate })
      == (candidates.has(candidate) and bulletin.models.has(candidate.run.model))
  }

  claim (result.size < candidates.size)
    == any candidate in candidates { not bulletin.models.has(candidate.run.model) }

  // A bulletin may name thousands of models, which is too many to search for each candidate.
  models = Set.of(bulletin.models.filter(model => plate.could_be(worn_model, model)))
  var kept = List<read Candidate>()
  for at, candidate in candidates {
    invariant kept.size <= at

    if models.has(candidate.run.model) { kept.push(candidate) }
  }

  kept
}

// Returns the condition for each run that needs the bulletin, with none of them twice.
fn for_runs_needing(
  bulletin: Bulletin,
  named: [read Candidate],
  condition_of: pure fn(Run) -> Condition,
  asked: ProofOnly<Question>,
) -> List<Condition> {
  proved require every it in named { is_named(bulletin, it, asked) }
  claim every condition: Condition {
    result.has(condition) == any it in named {
      condition_of(it.run) == condition and asked.needs_in(it.run, bulletin)
    }
  }

  var found = Set<Condition>()
  for at, candidate in named {
    invariant every condition: Condition {
      found.has(condition) == any it in named[..at] {
        condition_of(it.run) == condition and asked.needs_in(it.run, bulletin)
      }
    }

    is_needed = bulletins.covers_some_of_named(bulletin, candidate)
    prove is_needed == asked.needs_in(candidate.run, bulletin)
    if is_needed { found.add(condition_of(candidate.run)) }
  }

  found.keys()
}

// Looking at the whole run first only saves time, since a worn plate can leave thousands of spans.
fn fails_dates(bulletin: Bulletin, candidate: Candidate, asked: ProofOnly<Question>) -> Bool {
  proved require is_named(bulletin, candidate, asked)
  claim result == asked.fails_dates_in(candidate.run, bulletin)

  bulletins.names_factory(bulletin, candidate.run)
    and not bulletin.built().encloses(candidate.run.span)
    and candidate.spans.any(span => not bulletin.built().encloses(span))
}

fn fails_numbers(bulletin: Bulletin, candidate: Candidate, asked: ProofOnly<Question>) -> Bool {
  proved require is_named(bulletin, candidate, asked)
  claim result == asked.fails_numbers_in(candidate.run, bulletin)

  bulletins.names_factory(bulletin, candidate.run)
    and not bulletin.numbers().has_all(candidate.digits)
    and candidate.spans.any(span => bulletin.built().overlaps(span))
}
