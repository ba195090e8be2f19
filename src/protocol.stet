// Reads a request and writes its reply. README.md describes both.
import ./answer { Answer, answer_for }
import ./catalog { Catalog }
import ./days { Day, date_of }
import ./decode { Candidate }
import ./plate { Plate }

// This fits in one packet on any mobile network.
pub const max_datagram_size = 1200

const max_id_size = 16

// The names, with dashes for underscores, are the protocol's.
type Refusal = bad_request | unknown_model | no_reading

// Returns none for a datagram that isn't a request. Replying to those could set two servers
// answering each other forever.
pub fn reply_to(catalog: Catalog, datagram: [u8], today: Day) -> Text? {
  words = (try datagram.utf8()).words().list()
  ["DECODE", id, ..] = words[..] else return none
  if id.size > max_id_size or not id.bytes.all(char => char.is_letter() or char.is_digit()) {
    return none
  }

  decoded(catalog, id, words[2..], today) catch refusal {
    "ERROR {id} {refusal.name.replace("_", "-")}\n"
  }
}

fn decoded(catalog: Catalog, id: Str, arguments: [Str], today: Day) -> Text fails Refusal {
  worn = parse_plate(arguments) else fail :bad_request
  if not catalog.runs.any(run => plate.could_be(worn.model, run.model)) { fail :unknown_model }
  answer = answer_for(catalog, worn, today)
  if answer.candidates.is_empty() { fail :no_reading }
  "PLATE {id}\n{lines_of(answer).join("")}"
}

fn parse_plate(arguments: [Str]) -> Plate? {
  [model, serial] = arguments else return none
  Plate { model: try plate.parse_part(model), serial: try plate.parse_part(serial) }
}

// The most urgent lines come first.
fn lines_of(answer: Answer) -> List<Text> {
  answer.certain.map(bulletin => "bulletin certain {bulletin.id} {bulletin.title}\n")
    + answer.possible.map(bulletin => "bulletin possible {bulletin.id} {bulletin.title}\n")
    + answer.model_blanks.map(at => "blank model {at + 1}\n")
    + answer.serial_blanks.map(at => "blank serial {at + 1}\n")
    + build_lines(answer.candidates)
}

fn build_lines(candidates: [Candidate]) -> List<Text> {
  var lines = List<Text>()
  for Candidate { run, spans, digits: _ } in candidates {
    for span in spans {
      dates = "{date_of(span.first)} {date_of(span.last)}"
      lines.push("build {run.model} {dates} {run.layout.name} {run.factory}\n")
    }
  }

  lines
}
