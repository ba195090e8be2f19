// Work takes no time in a test, so these jobs sleep in their turns.
import sim

const job_time = 100ms

// There are only a few, so that many jobs share each.
type Subscriber = Int where 0 <= it < 8

data Job { subscriber: Subscriber, line: Line }

// Returns false if its turn never came.
fn run(subscriber: Str, line: Line) -> Bool {
  in_turn(subscriber, line, () => tasks.sleep(job_time)) is not none
}

// Returns how long a job waits for its turn, if it arrives just after the whole backlog.
fn wait_behind(backlog: [Job], subscriber: Str, line: Line) -> Duration {
  sim.set_max_delay(0ms)
  (_, waited) = tasks.all(
    () => tasks.map(backlog, job => run("{job.subscriber}", job.line)),
    () => {
      _ = tasks.sleep(1ms)
      start = Clock.monotonic()
      in_turn(subscriber, line, () => Clock.monotonic() - start)
    },
  )

  waited else panic("it had no turn")
}

test "a newcomer waits for at most one job of each subscriber in its line" (
  backlog: List<Job>,
  line: Line,
) {
  rivals = Set.of(backlog.filter(job => job.line == line).map(job => job.subscriber))
  expect wait_behind(backlog, "newcomer", line) <= job_time * rivals.size
}

test "a legible model doesn't wait for worn ones, even its own subscriber's" {
  backlog = List.filled_by(400, n => Job { subscriber: n % 8, line: :worn_model })
  expect wait_behind(backlog, each("0", "newcomer"), :legible_model) == 0s
}

test "a subscriber's jobs all get their turns, until time runs out" {
  sim.set_max_delay(0ms)
  turns = tasks.map_index(60, n => {
    _ = tasks.sleep(1ms * n)
    run("carrier", :worn_model)
  })

  expect turns == List.filled_by(60, n => n <= 50)
  expect run("carrier", :worn_model)
}
