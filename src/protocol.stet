// Reads a request and writes its reply. README.md describes both.
import crc
import tasks
import ./catalog { Catalog, models_fitting }
import ./clues
import ./corrections
import ./days { Day }
import ./pages
import ./plate { Plate }
import ./readings { Question, has_reading }
import ./refusals { Refusal }
import ./report { reply_lines }
import ./turns

// This fits in one packet on any mobile network.
pub const max_datagram_size = 1200

// A sender's address can be forged, so a small request mustn't earn a large reply. Clients pad
// theirs, which costs less on a weak signal than a handshake's extra round trip.
pub const max_amplification = 3
const min_request_size = max_datagram_size / max_amplification

// Each model that a plate could be adds about a millisecond of work.
const max_models = 200

const max_id_size = 16
const max_header_size = 80

// `page` counts from 1.
data Request { worn: Plate, page: Int } where page >= 1

spec fn asks_for(words: [List<u8>], id: [u8], request: Request) -> Bool {
  words.size >= 4
    and words[1] == id
    and request.worn.model == words[2].map(char => char.upper_ascii())
    and request.worn.serial == words[3].map(char => char.upper_ascii())
    and if words.size > 4 and parsed_int(words[4]) is some(page) {
      request.page == page and request.worn.clues.are_stated_by(words[5..])
    } else {
      request.page == 1 and request.worn.clues.are_stated_by(words[4..])
    }
}

// Returns none for a datagram that isn't a request. Replying to those could set two servers
// answering each other forever.
pub fn reply_to(catalog: Catalog, subscriber: Str, datagram: [u8], today: Day) -> Text? {
  claim if result is some(reply) { reply.size <= min(3 * datagram.size, 1200) }

  // What's looked up is what was asked for, clues and all, with the plate in capitals.
  claim before look_up_in_turn(searched, _, id, request, day) {
    identical(searched, catalog) and day == today and asks_for(datagram.word_list(), id, request)
  }

  // The reply is that page, or the reason why there is none. Nothing else is ever a page.
  claim every look_up_in_turn(_, _, _, _, _) returned page { result == page }
  claim every look_up_in_turn(_, _, id, _, _) failed reason { result == refusal(id, reason) }
  claim if result is some(reply) { look_up_in_turn returned _ or appears_at(reply, "ERROR ", 0) }

  words = datagram.words().list()
  ["DECODE", tag, ..] = words[..] else return none
  id = try parse_id(tag)

  if datagram.size < min_request_size { return refusal(id, :too_short) }
  request = parse_request(words[2..]) else return refusal(id, :bad_request)

  // The clues begin after the serial number, or after the page.
  prove words[2..][2..] == datagram.word_list()[4..]
  prove if words.size > 4 { words[2..][3..] == datagram.word_list()[5..] }
  look_up_in_turn(catalog, subscriber, id, request, today) catch reason { refusal(id, reason) }
}

fn refusal(id: Str, reason: Refusal) -> Text { "ERROR {id} {reason.name.replace("_", "-")}\n" }

fn parse_id(word: [u8]) -> Str? {
  is_valid = word.size <= max_id_size and word.all(char => char.is_letter() or char.is_digit())
  if is_valid { word.utf8() } else { none }
}

fn parse_request(arguments: [[u8]]) -> Request? {
  if arguments.size < 2 { return none }
  (page, clue_words) = if arguments.get(2)?.to_int() is some(number) {
    (number, arguments[3..])
  } else {
    (1, arguments[2..])
  }

  if page < 1 { return none }
  model = try plate.parse_part(arguments[0])
  serial = try plate.parse_part(arguments[1])
  Request { worn: Plate { model, serial, clues: try clues.parse(clue_words) }, page }
}

fn look_up_in_turn(catalog: Catalog, subscriber: Str, id: Str, request: Request, today: Day) -> Text
    fails Refusal {
  claim if succeeds and id.size <= max_id_size { result.size <= max_datagram_size }

  // The reply is `busy` if there was no time, and otherwise comes from a search that ran to its
  // end.
  claim (fails :busy) == (turns.compute<Bool> returned none or turns.compute<Text> returned none)
  claim if succeeds { result == look_up(catalog, id, request, today) }
  claim every reason: Refusal {
    if fails reason and reason is not :busy { look_up(catalog, id, request, today) fails reason }
  }

  // A plate that fits one model is never searched in the same line as those that fit several.
  claim before turns.compute<Text>(_, line, _) {
    (line is :several_models) == (models_fitting(catalog.runs, request.worn.model) > 1)
  }

  // Nor does it wait for any search while its models are counted.
  claim before turns.compute<Bool>(_, line, _) { line is :counting }
  claim before turns.compute<Text>(_, line, _) { line is not :counting }

  // The two turns share one time limit.
  tasks.limit_waits(turns.time_limit, () => {
    line = line_for(catalog, subscriber, request.worn.model) else fail Refusal.busy
    turns.compute(subscriber, line, () => look_up(catalog, id, request, today))
      else fail Refusal.busy
  })
}

// Returns none if there was no time to count the models.
fn line_for(catalog: Catalog, subscriber: Str, model: [u8]) -> turns.Line? {
  if not model.has(plate.blank) { return :legible_model }

  fits_several = try turns.compute(subscriber, :counting, () => catalog.fits_several(model))
  if fits_several { :several_models } else { :worn_model }
}

fn look_up(catalog: Catalog, id: Str, request: Request, today: Day) -> Text fails Refusal {
  spec fitting = models_fitting(catalog.runs, request.worn.model)
  claim (fails :unknown_model)
    == every run in catalog.runs { not plate.fills_in(request.worn.model, run.model) }

  claim (fails :too_vague) == (fitting > 200)
  claim not (fails :too_short or fails :bad_request or fails :busy)

  claim if succeeds and id.size <= max_id_size { result.size <= max_datagram_size }

  claim if succeeds { result == page_of_answer(catalog, id, request, today) }
  claim if fails :no_reading {
    page_of_answer(catalog, id, request, today) fails :no_reading
  }

  claim if fails :doubtful_letter {
    page_of_answer(catalog, id, request, today) fails :doubtful_letter
  }

  claim if fails :clue_conflict {
    page_of_answer(catalog, id, request, today) fails :clue_conflict
  }

  claim if fails :no_such_page {
    page_of_answer(catalog, id, request, today) fails :no_such_page
  }

  model_count = catalog.count_models(request.worn.model)
  if model_count == 0 { fail :unknown_model }
  if model_count > max_models { fail :too_vague }
  page_of_answer(catalog, id, request, today)
}

fn page_of_answer(catalog: Catalog, id: Str, request: Request, today: Day) -> Text fails Refusal {
  claim if fails {
    fails :no_reading or fails :doubtful_letter or fails :clue_conflict or fails :no_such_page
  }

  claim if succeeds and id.size <= max_id_size { result.size <= max_datagram_size }

  // A plate that fits nothing never gets a page, which could be read as "no bulletins".
  spec asked = Question { catalog, worn: request.worn, today }
  spec answered = corrections.answered(asked)
  spec plate_fits = has_reading(catalog.runs, answered.without_clues(), today)
  claim (fails :no_reading) == (not plate_fits and not corrections.is_in_doubt(asked))
  claim (fails :doubtful_letter) == (not plate_fits and corrections.is_in_doubt(asked))

  // Nor does one whose clues leave no reading.
  claim (fails :clue_conflict) == (plate_fits and not has_reading(catalog.runs, answered, today))

  // Otherwise each page can be had, and says how many there are.
  claim if reply_lines(catalog, request.worn, today) returns lines {
    all = pages.split(lines, max_datagram_size - max_header_size)
    if request.page > all.size {
      fails :no_such_page
    } else {
      checksum = Int(crc.crc32(0, all.join(""))).hex(8)
      succeeds
        and result == "PLATE {id} {request.page}/{all.size} {checksum}\n{all[request.page - 1]}"
    }
  }

  bodies =
    pages.split(reply_lines(catalog, request.worn, today), max_datagram_size - max_header_size)
  body = bodies.get(request.page - 1) else fail :no_such_page

  // Each page is worked out afresh, so the catalog or the date may change between two of them.
  checksum = Int(crc.crc32(0, bodies.join("")))
  "PLATE {id} {request.page}/{bodies.size} {checksum.hex(8)}\n{body}"
}
