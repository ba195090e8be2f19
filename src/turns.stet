// Shares the helper threads, so that one subscriber's searches can't crowd out another's.
import cores
import tasks
import server/slots

pub type Line =
  | counting        // just to see whether a model with a blank fits several
  | legible_model   // the searches of plates with no blank in the model
  | worn_model      // those with a blank, which fit at most one model
  | several_models  // the rest, which can be hundreds of times the work

// This includes the wait for a turn.
pub const time_limit = 5s

// Runs `work` on a helper thread when its turn comes. Returns none if there's no time for it.
pub inline fn compute<R: Copy + Owned, E: Copy>(
  subscriber: Str,
  line: Line,
  work: pure fn() -> R fails E,
) -> R? fails E {
  tasks.limit_waits(time_limit, () => try in_turn(subscriber, line, () => cores.compute(work)))
}

// A subscriber has one place in each line, and the rest of its work waits for that place.
inline fn in_turn<R, E>(subscriber: Str, line: Line, work: fn() -> R fails E) -> R? fails E {
  // Each line leaves a core for the others, if there's more than one.
  threads = max(cores.count() - 1, 1)
  try slots.run_when_free("{line.name} {subscriber}", () => 1, time_limit, () => {
    slots.run_when_free(line.name, () => threads, time_limit, work)
  })
}
