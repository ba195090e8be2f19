// All the lines that a plate gets as it was typed, which may have an O or an I for a digit.
part proofs/report

import ./catalog { Catalog, Run }
import ./corrections
import ./days { Day }
import ./misreads
import ./plate { Plate }
import ./readings { Question, has_reading }
import ./refusals { Refusal }
import ./statements
import ./wording { letter_lines, lines_for }

// A plate that has no reading as it was typed gets one more try, and one that's in doubt a warning.
pub fn reply_lines(catalog: Catalog, typed: Plate, today: Day) -> List<Text> fails Refusal {
  spec asked = Question { catalog, worn: typed, today }
  spec answered = corrections.answered(asked)
  claim if has_reading(catalog.runs, answered, today) {
    succeeds
  } else if has_reading(catalog.runs, answered.without_clues(), today) {
    fails :clue_conflict
  } else if corrections.is_in_doubt(asked) {
    fails :doubtful_letter
  } else {
    fails :no_reading
  }

  // I'm only told that my plate fits nothing if digits for its letters wouldn't help.
  claim (fails :no_reading)
    == not (has_reading(catalog.runs, typed.without_clues(), today)
      or has_reading(catalog.runs, corrections.with_digits(typed).without_clues(), today))

  // A plate that has a reading as it was typed is never corrected, whatever its clues.
  claim if has_reading(catalog.runs, typed.without_clues(), today) {
    if succeeds {
      rest = lines_for(catalog, typed, today)
      result
        == if corrections.is_in_doubt(asked) {
          letter_lines(:doubtful, typed.serial) + rest
        } else {
          rest
        }
    } else {
      fails :clue_conflict
    }
  }

  // The lines are those of the plate that's answered for, after one for each O and I if it was
  // corrected or is in doubt.
  claim if succeeds {
    rest = lines_for(catalog, answered, today)
    count = result.size - rest.size
    count >= 0
      and result[count..] == rest
      and if corrections.is_corrected(asked) {
        statements.tells_letters(result[..count], "misread", typed.serial)
      } else if corrections.is_in_doubt(asked) {
        statements.tells_letters(result[..count], "doubtful", typed.serial)
      } else {
        count == 0
      }
  }

  // Those first lines take the place of no bulletin and no build.
  claim if succeeds {
    statements.has_every_bulletin(Question { ..asked, worn: answered }, result)
      and statements.has_every_build(Question { ..asked, worn: answered }, result)
  }

  // A conflict of clues is refused here, which spares the search for a doubt.
  as_typed = some(lines_for(catalog, typed, today)) catch :no_reading { none }
  fits_as_typed = as_typed is not none
  match misreads.treatment_of(catalog, typed.markings(), today, fits_as_typed) {
    :believed => as_typed else fail :no_reading
    :corrected =>
      letter_lines(:misread, typed.serial) + lines_for(catalog, misreads.with_digits(typed), today)
    :in_doubt => {
      lines = as_typed else fail :doubtful_letter
      letter_lines(:doubtful, typed.serial) + lines
    }
  }
}
