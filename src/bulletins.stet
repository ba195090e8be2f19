// Decides which service bulletins apply to what's left of a plate's readings.
import ./catalog { Bulletin, Run }
import ./decode { Candidate }

pub type Verdict = certain | possible | ruled_out

pub fn verdict(bulletin: Bulletin, candidates: [Candidate]) -> Verdict {
  // This comes first, or a plate with no readings would make every bulletin certain.
  if not candidates.any(candidate => covers_some(bulletin, candidate)) { return :ruled_out }
  if candidates.all(candidate => covers_all(bulletin, candidate)) { :certain } else { :possible }
}

fn covers_some(bulletin: Bulletin, candidate: Candidate) -> Bool {
  names(bulletin, candidate.run)
    and candidate.spans.any(span => bulletin.built.overlaps(span))
    and bulletin.numbers.has_some(candidate.digits)
}

fn covers_all(bulletin: Bulletin, candidate: Candidate) -> Bool {
  names(bulletin, candidate.run)
    and candidate.spans.all(span => bulletin.built.encloses(span))
    and bulletin.numbers.has_all(candidate.digits)
}

fn names(bulletin: Bulletin, run: Run) -> Bool {
  bulletin.models.has(run.model)
    and (bulletin.factories.is_empty() or bulletin.factories.has(run.factory))
}
