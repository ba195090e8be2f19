// Reads a request and writes its reply. README.md describes both.
import ./catalog { Catalog }
import ./clues
import ./days { Day }
import ./lookup { Request, look_up_in_turn }
import ./pages { Id, max_datagram_size }
import ./plate { Plate }
import ./refusals { Refusal }

// A sender's address can be forged, so a small request mustn't earn a large reply. Clients pad
// theirs, which costs less on a weak signal than a handshake's extra round trip.
pub const max_amplification = 3
const min_request_size = max_datagram_size / max_amplification

spec fn asks_for(words: [List<u8>], id: [u8], request: Request) -> Bool {
  words.size >= 4
    and words[1] == id
    and request.worn.model == words[2].map(char => char.upper_ascii())
    and request.worn.serial == words[3].map(char => char.upper_ascii())
    and if words.size > 4 and parsed_int(words[4]) is some(page) {
      request.page == page and request.worn.clues.are_stated_by(words[5..])
    } else {
      request.page == 1 and request.worn.clues.are_stated_by(words[4..])
    }
}

// Returns none for a datagram that isn't a request. Replying to those could set two servers
// answering each other forever.
pub fn reply_to(catalog: Catalog, subscriber: Str, datagram: [u8], today: Day) -> Text? {
  claim if result is some(reply) { reply.size <= min(3 * datagram.size, 1200) }

  // What's looked up is what was asked for, clues and all, with the plate in capitals.
  claim before look_up_in_turn(searched, _, id, request, day) {
    identical(searched, catalog) and day == today and asks_for(datagram.word_list(), id, request)
  }

  // The reply is that page, or the reason why there is none. Nothing else is ever a page.
  claim every look_up_in_turn(_, _, _, _, _) returned page { result == page }
  claim every look_up_in_turn(_, _, id, _, _) failed reason { result == refusal(id, reason) }
  claim if result is some(reply) { look_up_in_turn returned _ or appears_at(reply, "ERROR ", 0) }

  words = datagram.words().list()
  ["DECODE", tag, ..] = words[..] else return none
  id = try parse_id(tag)

  if datagram.size < min_request_size { return refusal(id, :too_short) }
  request = parse_request(words[2..]) else return refusal(id, :bad_request)

  // The clues begin after the serial number, or after the page.
  prove words[2..][2..] == datagram.word_list()[4..]
  prove if words.size > 4 { words[2..][3..] == datagram.word_list()[5..] }
  look_up_in_turn(catalog, subscriber, id, request, today) catch reason { refusal(id, reason) }
}

fn refusal(id: Str, reason: Refusal) -> Text { "ERROR {id} {reason.name.replace("_", "-")}\n" }

fn parse_id(word: [u8]) -> Id? {
  if word.all(char => char.is_letter() or char.is_digit()) { Id.of(try word.utf8()) } else { none }
}

fn parse_request(arguments: [[u8]]) -> Request? {
  if arguments.size < 2 { return none }
  (page, clue_words) = if arguments.get(2)?.to_int() is some(number) {
    (number, arguments[3..])
  } else {
    (1, arguments[2..])
  }

  if page < 1 { return none }
  model = try plate.parse_part(arguments[0])
  serial = try plate.parse_part(arguments[1])
  Request { worn: Plate { model, serial, clues: try clues.parse(clue_words) }, page }
}
