// Why an O or an I that's typed for a digit never loses an appliance without a warning.
part of report

// Say that my appliance is this one, that its serial number has no real O or I, that my clues are
// true, and that I've only typed O for some zeros and I for some ones. So `with_digits` is my
// plate.
pub proof fn slips_are_never_silent(
  catalog: Catalog,
  typed: Plate,
  today: Day,
  run: Run,
  day: Day,
  number: Int,
) {
  require catalog.runs.has(run)
  require readings.is_reading(corrections.with_digits(typed), today, run, day, number)

  // An answer includes my appliance, or else warns me of every O and I.
  claim if reply_lines(catalog, typed, today) returns lines {
    statements.includes(lines, catalog, run, day, number)
      or typed.serial != corrections.with_digits(typed).serial and every at, char in typed.serial {
        if char is 'O' | 'I' {
          statements.says(lines, statements.letter_line("doubtful", at, char))
        }
      }
  }

  asked = Question { catalog, worn: typed, today }
  if not corrections.is_in_doubt(asked) {
    corrections.doubtless_plate_loses_nothing(asked, run, day, number)
  }
}
