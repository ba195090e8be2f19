// When a line of a reply is true, and which lines have to be there. These are the terms of
// protocol's claims, and none of it runs.
import time
import ./catalog { Bulletin, Run }
import ./days { Day, Span }
import ./readings { Question, every_reading_needs, fits, some_reading_needs }

pub spec fn bulletin_line(asked: Question, bulletin: Bulletin) -> [u8] {
  is_certain = every_reading_needs(bulletin, asked.catalog.runs, asked.worn, asked.today)
  start = if is_certain { "bulletin certain ".bytes } else { "bulletin possible ".bytes }
  start + bulletin.id.bytes + " " + bulletin.title.bytes + "\n"
}

pub spec fn model_blank_line(at: Int) -> [u8] { "blank model " + signed_decimal(at + 1) + "\n" }

pub spec fn serial_blank_line(at: Int) -> [u8] { "blank serial " + signed_decimal(at + 1) + "\n" }

pub spec fn build_line(run: Run, span: Span) -> [u8] {
  first = time.date_text(time.date_of_epoch_day(span.first))
  last = time.date_text(time.date_of_epoch_day(span.last))
  "build "
    + run.model.bytes
    + " "
    + first
    + " "
    + last
    + " "
    + run.layout.name.bytes
    + " "
    + run.factory.bytes
    + "\n"
}

pub spec fn could_apply(asked: Question, bulletin: Bulletin) -> Bool {
  some_reading_needs(bulletin, asked.catalog.runs, asked.worn, asked.today)
}

pub spec fn fits_throughout(asked: Question, run: Run, span: Span) -> Bool {
  every day: Day {
    if span.first <= day <= span.last { fits(asked.worn, asked.today, run, day) }
  }
}

pub spec fn is_true(asked: Question, line: [u8]) -> Bool {
  any bulletin in asked.catalog.bulletins {
    could_apply(asked, bulletin) and line == bulletin_line(asked, bulletin)
  }
    or any at: Size {
      asked.model_blank_matters(at) and line == model_blank_line(at)
    }
    or any at: Size {
      asked.serial_blank_matters(at) and line == serial_blank_line(at)
    }
    or any run in asked.catalog.runs {
      any span: Span {
        fits_throughout(asked, run, span) and line == build_line(run, span)
      }
    }
}

pub spec fn says(lines: [Text], wanted: [u8]) -> Bool {
  any line in lines { line.bytes == wanted }
}

pub spec fn has_every_bulletin(asked: Question, lines: [Text]) -> Bool {
  every bulletin in asked.catalog.bulletins {
    if could_apply(asked, bulletin) { says(lines, bulletin_line(asked, bulletin)) }
  }
}

pub spec fn has_every_blank(asked: Question, lines: [Text]) -> Bool {
  every at: Size {
    if asked.model_blank_matters(at) { says(lines, model_blank_line(at)) }
  }
    and every at: Size {
      if asked.serial_blank_matters(at) { says(lines, serial_blank_line(at)) }
    }
}

pub spec fn has_every_build(asked: Question, lines: [Text]) -> Bool {
  every run in asked.catalog.runs {
    every day: Day {
      if fits(asked.worn, asked.today, run, day) {
        any span: Span {
          span.first <= day <= span.last and says(lines, build_line(run, span))
        }
      }
    }
  }
}
