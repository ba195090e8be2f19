// Looks a request up in its sender's turn, and returns the page that it asks for.
import tasks
import ./catalog { Catalog, models_fitting }
import ./corrections
import ./days { Day }
import ./pages { Id, Page, max_datagram_size }
import ./plate { Plate }
import ./readings { Question, has_reading }
import ./refusals { Refusal }
import ./report { reply_lines }
import ./turns

// Each model that a plate could be adds about a millisecond of work.
const max_models = 200

// `page` counts from 1.
pub data Request { worn: Plate, page: Int } where page >= 1

pub fn look_up_in_turn(
  catalog: Catalog,
  subscriber: Str,
  id: Id,
  request: Request,
  today: Day,
) -> Page fails Refusal {
  // The reply is `busy` if there was no time, and otherwise comes from a search that ran to its
  // end.
  claim (fails :busy) == (turns.compute<Bool> returned none or turns.compute<Page> returned none)
  claim if succeeds { result == look_up(catalog, id, request, today) }
  claim every reason: Refusal {
    if fails reason and reason is not :busy { look_up(catalog, id, request, today) fails reason }
  }

  // A plate that fits one model is never searched in the same line as those that fit several.
  claim before turns.compute<Page>(_, line, _) {
    (line is :several_models) == (models_fitting(catalog.runs, request.worn.model) > 1)
  }

  // Nor does it wait for any search while its models are counted.
  claim before turns.compute<Bool>(_, line, _) { line is :counting }
  claim before turns.compute<Page>(_, line, _) { line is not :counting }

  // The two turns share one time limit.
  tasks.limit_waits(turns.time_limit, () => {
    line = line_for(catalog, subscriber, request.worn.model) else fail Refusal.busy
    turns.compute(subscriber, line, () => look_up(catalog, id, request, today))
      else fail Refusal.busy
  })
}

// Returns none if there was no time to count the models.
fn line_for(catalog: Catalog, subscriber: Str, model: [u8]) -> turns.Line? {
  claim if result is some(line) {
    (line is :several_models) == (models_fitting(catalog.runs, model) > 1)
  }

  if not model.has(plate.blank) { return :legible_model }

  fits_several = try turns.compute(subscriber, :counting, () => catalog.fits_several(model))
  if fits_several { :several_models } else { :worn_model }
}

fn look_up(catalog: Catalog, id: Id, request: Request, today: Day) -> Page fails Refusal {
  spec fitting = models_fitting(catalog.runs, request.worn.model)
  claim (fails :unknown_model)
    == every run in catalog.runs { not plate.fills_in(request.worn.model, run.model) }

  claim (fails :too_vague) == (fitting > 200)
  claim not (fails :too_short or fails :bad_request or fails :busy)

  // Any other page or refusal is the answer's.
  claim if succeeds { result == page_of_answer(catalog, id, request, today) }
  claim every reason: Refusal {
    if fails reason and reason is not :unknown_model | :too_vague {
      page_of_answer(catalog, id, request, today) fails reason
    }
  }

  model_count = catalog.count_models(request.worn.model)
  if model_count == 0 { fail :unknown_model }
  if model_count > max_models { fail :too_vague }
  page_of_answer(catalog, id, request, today)
}

fn page_of_answer(catalog: Catalog, id: Id, request: Request, today: Day) -> Text fails Refusal {
  claim if fails {
    fails :no_reading or fails :doubtful_letter or fails :clue_conflict or fails :no_such_page
  }

  // What it returns is never too long to be a `Page`.
  claim if succeeds { result.size <= max_datagram_size }

  // A plate that fits nothing never gets a page, which could be read as "no bulletins".
  spec asked = Question { catalog, worn: request.worn, today }
  spec answered = corrections.answered(asked)
  spec plate_fits = has_reading(catalog.runs, answered.without_clues(), today)
  claim (fails :no_reading) == (not plate_fits and not corrections.is_in_doubt(asked))
  claim (fails :doubtful_letter) == (not plate_fits and corrections.is_in_doubt(asked))

  // Nor does one whose clues leave no reading.
  claim (fails :clue_conflict) == (plate_fits and not has_reading(catalog.runs, answered, today))

  // Otherwise each page of its lines can be had.
  claim if reply_lines(catalog, request.worn, today) returns lines {
    if pages.page_of(id, lines, request.page) is some(page) {
      succeeds and result == page
    } else {
      fails :no_such_page
    }
  }

  pages.page_of(id, reply_lines(catalog, request.worn, today), request.page) else fail :no_such_page
}
