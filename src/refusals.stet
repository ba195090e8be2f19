// Why a request gets an error in place of an answer.

// The names, with dashes for underscores, are the protocol's.
pub type Refusal =
  | too_short
  | bad_request
  | unknown_model
  | no_reading
  | doubtful_letter
  | clue_conflict
  | no_such_page
  | too_vague
  | busy
