// Why the lines for the candidates are those of all the builds, and no others.
part of wording

spec fn are_lines_of(candidates: [Candidate], lines: [Text]) -> Bool {
  every candidate in candidates {
    every span in candidate.spans {
      statements.says(lines, statements.build_line(candidate.run, span))
    }
  }
    and every line in lines {
      any candidate in candidates {
        any span in candidate.spans { line.bytes == statements.build_line(candidate.run, span) }
      }
    }
}

proof fn builds_are_told(asked: Question, answer: Answer, lines: [Text]) {
  require are_lines_of(answer.candidates, lines)
  require every run: Run {
    every day: Day {
      answer.lists_build(run, day)
        == (asked.catalog.runs.has(run) and readings.fits(asked.worn, asked.today, run, day))
    }
  }

  claim statements.are_true(asked, lines), statements.has_every_build(asked, lines)

  prove every candidate in answer.candidates {
    every span in candidate.spans {
      answer.lists_build(candidate.run, span.first)
        and asked.catalog.runs.has(candidate.run)
        and statements.fits_throughout(asked, candidate.run, span)
    }
  }
}
