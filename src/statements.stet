// When a line of a reply is true, and which lines have to be there. These are the terms of the
// claims on a reply's lines, and none of it runs.
import time
import ./catalog { Bulletin, Catalog, Run }
import ./conditions { Condition }
import ./corrections
import ./days { Day, Span }
import ./readings { Question, every_reading_needs, fits, some_reading_needs }

// `kind` is "misread" or "doubtful".
pub spec fn letter_line(kind: [u8], at: Int, letter: u8) -> [u8] {
  kind + " serial " + signed_decimal(at + 1) + " " + [corrections.as_digit(letter)] + "\n"
}

// There's a line of this kind for each O and I, and no other line.
pub spec fn tells_letters(lines: [Text], kind: [u8], typed: [u8]) -> Bool {
  every at, char in typed {
    if char is 'O' | 'I' { says(lines, letter_line(kind, at, char)) }
  }
    and every line in lines {
      any at, char in typed {
        char is 'O' | 'I' and line.bytes == letter_line(kind, at, char)
      }
    }
}

pub spec fn bulletin_line(asked: Question, bulletin: Bulletin) -> [u8] {
  is_certain = every_reading_needs(bulletin, asked.catalog.runs, asked.worn, asked.today)
  start = if not some_reading_needs(bulletin, asked.catalog.runs, asked.worn, asked.today) {
    "bulletin set-aside ".bytes
  } else if is_certain {
    "bulletin certain ".bytes
  } else {
    "bulletin possible ".bytes
  }

  start + bulletin.id.bytes + " " + bulletin.title.bytes + "\n"
}

pub spec fn only_line(bulletin: Bulletin, condition: Condition) -> [u8] {
  opaque

  rest = match condition {
    :model(name) => "model " + name.bytes
    :factory(name) => "factory " + name.bytes
    :built => "built " + day_end(bulletin.built_from) + " " + day_end(bulletin.built_to)
    :sequence =>
      "sequence " + number_end(bulletin.sequence_from) + " " + number_end(bulletin.sequence_to)
  }

  "only " + bulletin.id.bytes + " " + rest + "\n"
}

spec fn day_text(day: Day) -> [u8] { time.date_text(time.date_of_epoch_day(day)) }

spec fn day_end(end: Day?) -> [u8] {
  if end is some(day) { day_text(day) } else { "-".bytes }
}

spec fn number_end(end: Int?) -> [u8] {
  if end is some(number) { signed_decimal(number) } else { "-".bytes }
}

pub spec fn model_blank_line(at: Int) -> [u8] { "blank model " + signed_decimal(at + 1) + "\n" }

pub spec fn serial_blank_line(at: Int) -> [u8] { "blank serial " + signed_decimal(at + 1) + "\n" }

pub spec fn build_line(run: Run, span: Span) -> [u8] {
  opaque

  first = day_text(span.first)
  last = day_text(span.last)
  "build "
    + run.model.bytes
    + " "
    + first
    + " "
    + last
    + " "
    + run.layout.name.bytes
    + " "
    + run.factory.bytes
    + "\n"
}

// This goes by the plate alone, since a clue can be wrong.
pub spec fn could_apply(asked: Question, bulletin: Bulletin) -> Bool {
  some_reading_needs(bulletin, asked.catalog.runs, asked.worn.without_clues(), asked.today)
}

pub spec fn is_shown(asked: Question, bulletin: Bulletin, condition: Condition) -> Bool {
  readings.is_unsettled(bulletin, asked.catalog.runs, asked.worn, asked.today)
    and asked.turns_on(bulletin, condition)
}

pub spec fn fits_throughout(asked: Question, run: Run, span: Span) -> Bool {
  every day: Day {
    if span.first <= day <= span.last { fits(asked.worn, asked.today, run, day) }
  }
}

pub spec fn is_true(asked: Question, line: [u8]) -> Bool {
  any bulletin in asked.catalog.bulletins {
    could_apply(asked, bulletin) and line == bulletin_line(asked, bulletin)
  }
    or any bulletin in asked.catalog.bulletins {
      any condition: Condition {
        is_shown(asked, bulletin, condition) and line == only_line(bulletin, condition)
      }
    }
    or any at: Size {
      asked.model_blank_matters(at) and line == model_blank_line(at)
    }
    or any at: Size {
      asked.serial_blank_matters(at) and line == serial_blank_line(at)
    }
    or any run in asked.catalog.runs {
      any span: Span {
        fits_throughout(asked, run, span) and line == build_line(run, span)
      }
    }
}

pub spec fn are_true(asked: Question, lines: [Text]) -> Bool {
  every line in lines { is_true(asked, line) }
}

pub spec fn says(lines: [Text], wanted: [u8]) -> Bool {
  any line in lines { line.bytes == wanted }
}

pub spec fn has_every_bulletin(asked: Question, lines: [Text]) -> Bool {
  every bulletin in asked.catalog.bulletins {
    if could_apply(asked, bulletin) { says(lines, bulletin_line(asked, bulletin)) }
  }
}

pub spec fn has_every_condition(asked: Question, lines: [Text]) -> Bool {
  every bulletin in asked.catalog.bulletins {
    every condition: Condition {
      if is_shown(asked, bulletin, condition) { says(lines, only_line(bulletin, condition)) }
    }
  }
}

pub spec fn has_every_blank(asked: Question, lines: [Text]) -> Bool {
  every at: Size {
    if asked.model_blank_matters(at) { says(lines, model_blank_line(at)) }
  }
    and every at: Size {
      if asked.serial_blank_matters(at) { says(lines, serial_blank_line(at)) }
    }
}

pub spec fn has_every_build(asked: Question, lines: [Text]) -> Bool {
  every run in asked.catalog.runs {
    every day: Day {
      if fits(asked.worn, asked.today, run, day) {
        any span: Span {
          span.first <= day <= span.last and says(lines, build_line(run, span))
        }
      }
    }
  }
}

// The lines have this appliance's build, and each bulletin that it needs is certain or possible.
pub spec fn includes(lines: [Text], catalog: Catalog, run: Run, day: Day, number: Int) -> Bool {
  any span: Span {
    span.first <= day <= span.last and says(lines, build_line(run, span))
  }
    and every bulletin in catalog.bulletins {
      if readings.applies(bulletin, run, day, number) {
        rest = bulletin.id.bytes + " " + bulletin.title.bytes + "\n"
        says(lines, "bulletin certain " + rest) or says(lines, "bulletin possible " + rest)
      }
    }
}

pub proof fn parts_add_up(
  asked: Question,
  listed: [Text],
  only: [Text],
  blanks: [Text],
  builds: [Text],
) {
  require has_every_bulletin(asked, listed), has_every_condition(asked, only)
  require has_every_blank(asked, blanks), has_every_build(asked, builds)

  spec whole = listed + only + blanks + builds
  claim has_every_bulletin(asked, whole), has_every_condition(asked, whole)
  claim has_every_blank(asked, whole), has_every_build(asked, whole)
}
