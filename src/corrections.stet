// Which plate is answered for, given the one that was typed. These are the terms of the claims on
// misread letters, and none of it runs. In each Question here, `worn` is the plate as it was typed.
import ./catalog { Run }
import ./days { Day }
import ./layout { Slot }
import ./plate { Plate }
import ./readings { Question, fits, has_reading, is_reading }

pub spec fn as_digit(char: u8) -> u8 {
  if char == 'O' { '0' } else if char == 'I' { '1' } else { char }
}

pub spec fn with_digits(typed: Plate) -> Plate {
  Plate { ..typed, serial: typed.serial.map(char => as_digit(char)) }
}

// What `run` built on `day` would fit the plate, if it were all blanks.
pub spec fn is_alike(asked: Question, run: Run, day: Day) -> Bool {
  run.model.size == asked.worn.model.size
    and run.layout.slots.size == asked.worn.serial.size
    and run.span.first <= day <= run.span.last
    and day <= asked.today
}

pub spec fn has_letter(asked: Question, at: Size) -> Bool {
  at < asked.worn.serial.size and asked.worn.serial[at] is 'O' | 'I'
}

// There's an O or an I here, and some appliance could really have it.
pub spec fn could_be_real(asked: Question, at: Size) -> Bool {
  has_letter(asked, at) and any run in asked.catalog.runs {
    any day: Day {
      is_alike(asked, run, day) and run.layout.slots[at].could_show(asked.worn.serial[at], day)
    }
  }
}

pub spec fn is_slip(asked: Question, at: Size) -> Bool {
  has_letter(asked, at) and not could_be_real(asked, at)
}

// These slots have the digit for a slip, and changing a letter that could be real changes whether
// they fit.
pub spec fn tells_apart(asked: Question, slots: [Slot], day: Day) -> Bool {
  serial = asked.worn.serial
  slots.size == serial.size
    and any at: Size {
      is_slip(asked, at) and slots[at].could_show(as_digit(serial[at]), day)
    }
    and any at: Size {
      could_be_real(asked, at)
        and slots[at].could_show(serial[at], day) != slots[at].could_show(as_digit(serial[at]), day)
    }
}

pub spec fn may_correct(asked: Question) -> Bool {
  any at: Size { is_slip(asked, at) } and every run in asked.catalog.runs {
    every day: Day {
      not (is_alike(asked, run, day) and tells_apart(asked, run.layout.slots, day))
    }
  }
}

pub spec fn is_corrected(asked: Question) -> Bool {
  not has_reading(asked.catalog.runs, asked.worn.without_clues(), asked.today)
    and may_correct(asked)
}

// With digits for its letters, the plate has a reading that it lacks as typed. The sequence number
// makes no difference, since a plate that fits as typed has no letter there.
pub spec fn digits_add_a_reading(asked: Question) -> Bool {
  typed = asked.worn.without_clues()
  any run in asked.catalog.runs {
    any day: Day {
      fits(with_digits(typed), asked.today, run, day) and not fits(typed, asked.today, run, day)
    }
  }
}

pub spec fn is_in_doubt(asked: Question) -> Bool {
  not is_corrected(asked) and digits_add_a_reading(asked)
}

pub spec fn answered(asked: Question) -> Plate {
  if is_corrected(asked) { with_digits(asked.worn) } else { asked.worn }
}

// Say that my appliance is this one, and that I've only typed O for some zeros and I for some ones.
pub proof fn correcting_loses_nothing(
  asked: Question,
  true_plate: Plate,
  run: Run,
  day: Day,
  number: Int,
) {
  require asked.catalog.runs.has(run), is_reading(true_plate, asked.today, run, day, number)
  require true_plate.model == asked.worn.model, true_plate.clues == asked.worn.clues
  require true_plate.serial.size == asked.worn.serial.size
  require every at, char in asked.worn.serial {
    true_plate.serial[at] == char or true_plate.serial[at] == as_digit(char)
  }

  require is_corrected(asked)
  claim is_reading(answered(asked), asked.today, run, day, number)
}

// Unless it's in doubt, a plate is answered with every reading that it would have with digits.
pub proof fn doubtless_plate_loses_nothing(asked: Question, run: Run, day: Day, number: Int) {
  require asked.catalog.runs.has(run), not is_in_doubt(asked)
  require is_reading(with_digits(asked.worn), asked.today, run, day, number)
  claim is_reading(answered(asked), asked.today, run, day, number)
}

// Whichever of the two plates is corrected, supplying characters adds no reading.
pub proof fn fuller_plate_is_answered_with_less(
  before: Question,
  after: Question,
  run: Run,
  day: Day,
  number: Int,
) {
  require identical(after.catalog, before.catalog), after.today == before.today
  require plate.fills_in(before.worn.model, after.worn.model),
    plate.fills_in(before.worn.serial, after.worn.serial)
  require after.worn.clues == before.worn.clues
  require before.catalog.runs.has(run), fits(answered(after).without_clues(), after.today, run, day)
  claim fits(answered(before).without_clues(), before.today, run, day)
  claim if is_reading(answered(after).without_clues(), after.today, run, day, number) {
    is_reading(answered(before).without_clues(), before.today, run, day, number)
  }

  worn = before.worn.without_clues()
  fuller = after.worn.without_clues()
  today = before.today
  if not is_corrected(after) {
    readings.fuller_plate_reads_less(worn, fuller, today, run, day, number)
  } else {
    readings.fuller_plate_reads_less(
      with_digits(worn),
      with_digits(fuller),
      today,
      run,
      day,
      number,
    )
    prove every at: Size {
      if has_letter(before, at) {
        has_letter(after, at) and could_be_real(before, at) == could_be_real(after, at)
      }
    }

    if any at: Size { is_slip(before, at) } {
      // The worn plate already has a slip, so it's corrected too.
      prove not has_reading(before.catalog.runs, worn, today)
      prove may_correct(before)
    } else {
      // Its letters could all be real, so this reading fits with or without them.
      prove not tells_apart(after, run.layout.slots, day)

      start = run.layout.sequence_start
      end = run.layout.sequence_end
      prove with_digits(worn).serial[start..end] == worn.serial[start..end]
    }
  }
}
