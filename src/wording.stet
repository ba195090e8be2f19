// Words each kind of line in an answer.
part proofs/wording

import ./answer { Answer, Dependency, answer_for }
import ./catalog { Bulletin, Catalog, Run }
import ./conditions { Condition }
import ./days { Day, Span, date_of }
import ./decode { Candidate }
import ./misreads
import ./plate { Plate }
import ./readings { Question, has_reading }
import ./refusals { Refusal }
import ./statements

// The names are the protocol's.
pub type LetterLine = misread | doubtful

pub fn letter_lines(kind: LetterLine, typed: [u8]) -> List<Text> {
  claim statements.tells_letters(result, kind.name, typed)

  misreads.places_in(typed)
    .map(at => "{kind.name} serial {at + 1} {Char(misreads.intended(typed[at]))}\n")
}

// The most urgent lines come first.
pub fn lines_for(catalog: Catalog, worn: Plate, today: Day) -> List<Text> fails Refusal {
  claim if has_reading(catalog.runs, worn, today) {
    succeeds
  } else if has_reading(catalog.runs, worn.without_clues(), today) {
    fails :clue_conflict
  } else {
    fails :no_reading
  }

  // Each line is true of the plate, and no bulletin, condition, blank or build date is left out.
  spec asked = Question { catalog, worn, today }
  claim if succeeds {
    every line in result { statements.is_true(asked, line) }
  }

  claim if succeeds { statements.has_every_bulletin(asked, result) }
  claim if succeeds { statements.has_every_condition(asked, result) }
  claim if succeeds { statements.has_every_blank(asked, result) }
  claim if succeeds { statements.has_every_build(asked, result) }

  answer = answer_for(catalog, worn, today)
  if not answer.has_plate_reading { fail :no_reading }
  if answer.candidates.is_empty() { fail :clue_conflict }
  prove answer.lists_build(answer.candidates[0].run, answer.candidates[0].spans[0].first)

  listed = bulletin_lines(answer, proof_only(asked))
  only = only_lines(answer, proof_only(asked))
  blanks = blank_lines(answer, proof_only(asked))
  builds = build_lines(answer.candidates)
  proof builds_are_told(asked, answer, builds)
  proof statements.parts_add_up(asked, listed, only, blanks, builds)
  listed + only + blanks + builds
}

fn bulletin_lines(answer: Answer, asked: ProofOnly<Question>) -> List<Text> {
  proved require answer.has_bulletins_of(asked)
  claim statements.are_true(asked, result), statements.has_every_bulletin(asked, result)

  certain = answer.certain.map(bulletin => "bulletin certain {bulletin.id} {bulletin.title}\n")
  possible = answer.possible.map(bulletin => "bulletin possible {bulletin.id} {bulletin.title}\n")
  set_aside =
    answer.set_aside.map(bulletin => "bulletin set-aside {bulletin.id} {bulletin.title}\n")

  // Each kind of line is the one that its bulletin should have.
  prove every at, line in certain {
    line.bytes == statements.bulletin_line(asked, answer.certain[at])
  }

  prove every at, line in possible {
    line.bytes == statements.bulletin_line(asked, answer.possible[at])
  }

  prove every at, line in set_aside {
    line.bytes == statements.bulletin_line(asked, answer.set_aside[at])
  }

  // So all three kinds are true.
  prove every line in certain { statements.is_true(asked, line) }
  prove every line in possible { statements.is_true(asked, line) }
  prove every line in set_aside { statements.is_true(asked, line) }

  certain + possible + set_aside
}

fn only_lines(answer: Answer, asked: ProofOnly<Question>) -> List<Text> {
  proved require every bulletin: Bulletin {
    every condition: Condition {
      answer.shows(bulletin, condition)
        == (asked.catalog.bulletins.has(bulletin)
          and statements.is_shown(asked, bulletin, condition))
    }
  }

  claim statements.are_true(asked, result), statements.has_every_condition(asked, result)

  answer.dependencies.map(dependency => only_line(dependency))
}

fn only_line(dependency: Dependency) -> Text {
  claim result.bytes == statements.only_line(dependency.bulletin, dependency.condition)

  Bulletin { id, built_from, built_to, sequence_from, sequence_to, .. } = dependency.bulletin
  condition = match dependency.condition {
    :model(name) => "model {name}"
    :factory(name) => "factory {name}"
    :built => "built {date_or_dash(built_from)} {date_or_dash(built_to)}"
    :sequence => "sequence {number_or_dash(sequence_from)} {number_or_dash(sequence_to)}"
  }

  "only {id} {condition}\n"
}

fn date_or_dash(end: Day?) -> Text {
  if end is some(day) { "{date_of(day)}" } else { "-" }
}

fn number_or_dash(end: Int?) -> Text {
  if end is some(number) { "{number}" } else { "-" }
}

fn blank_lines(answer: Answer, asked: ProofOnly<Question>) -> List<Text> {
  proved require every at: Size { answer.model_blanks.has(at) == asked.model_blank_matters(at) }
  proved require every at: Size {
    answer.serial_blanks.has(at) == asked.serial_blank_matters(at)
  }

  claim statements.are_true(asked, result), statements.has_every_blank(asked, result)

  in_model = answer.model_blanks.map(at => "blank model {at + 1}\n")
  in_serial = answer.serial_blanks.map(at => "blank serial {at + 1}\n")
  in_model + in_serial
}

fn build_lines(candidates: [Candidate]) -> List<Text> {
  claim are_lines_of(candidates, result)

  var lines = List<Text>()
  for Candidate { run, spans, digits: _ } in candidates {
    for span in spans { lines.push(build_line(run, span)) }
  }

  lines
}

fn build_line(run: Run, span: Span) -> Text {
  claim result.bytes == statements.build_line(run, span)

  dates = "{date_of(span.first)} {date_of(span.last)}"
  "build {run.model} {dates} {run.layout.name} {run.factory}\n"
}
