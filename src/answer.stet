// Everything that the server has to say about a plate.
import ./blanks
import ./bulletins
import ./catalog { Bulletin, Catalog }
import ./days { Day }
import ./decode { Candidate }
import ./plate { Plate }

pub data Answer {
  candidates: List<Candidate>,
  certain: List<read Bulletin>,
  possible: List<read Bulletin>,
  model_blanks: List<Size>,  // the positions that could change the rest of this answer
  serial_blanks: List<Size>,
}

pub fn answer_for(catalog: Catalog, worn: Plate, today: Day) -> Answer {
  candidates = decode.candidates_for(catalog, worn, today)

  var certain = List<read Bulletin>(), possible = List<read Bulletin>()
  for bulletin in catalog.bulletins {
    match bulletins.verdict(bulletin, candidates) {
      :certain => certain.push(bulletin)
      :possible => possible.push(bulletin)
      :ruled_out => {}
    }
  }

  model_blanks = blanks.in_model(candidates)
  serial_blanks = blanks.in_serial(worn.serial, candidates, possible)
  Answer { candidates, certain, possible, model_blanks, serial_blanks }
}
