// Work takes no time in a test, so these jobs sleep in their turns.
import sim
import ./catalog_file
import ./protocol

const job_time = 100ms

// There are only a few, so that many jobs share each.
type Subscriber = Int where 0 <= it < 8

data Job { subscriber: Subscriber, line: Line }

// Returns false if its turn never came.
fn run(subscriber: Str, line: Line) -> Bool {
  in_turn(subscriber, line, () => tasks.sleep(job_time)) is not none
}

// Returns how long a job waits for its turn, if it arrives just after the whole backlog.
fn wait_behind(backlog: [Job], subscriber: Str, line: Line) -> Duration {
  sim.set_max_delay(0ms)
  (_, waited) = tasks.all(
    () => tasks.map(backlog, job => run("{job.subscriber}", job.line)),
    () => {
      _ = tasks.sleep(1ms)
      start = Clock.monotonic()
      in_turn(subscriber, line, () => Clock.monotonic() - start)
    },
  )

  waited else panic("it had no turn")
}

test "a newcomer waits for at most one job of each subscriber in its line" (
  backlog: List<Job>,
  line: Line,
) {
  rivals = Set.of(backlog.filter(job => job.line == line).map(job => job.subscriber))
  expect wait_behind(backlog, "newcomer", line) <= job_time * rivals.size
}

test "a legible model doesn't wait for worn ones, even its own subscriber's" {
  backlog = List.filled_by(400, n => Job { subscriber: n % 8, line: :worn_model })
  expect wait_behind(backlog, each("0", "newcomer"), :legible_model) == 0s
}

test "a subscriber's jobs all get their turns, until time runs out" {
  sim.set_max_delay(0ms)
  turns = tasks.map_index(60, n => {
    _ = tasks.sleep(1ms * n)
    run("carrier", :worn_model)
  })

  expect turns == List.filled_by(60, n => n <= 50)
  expect run("carrier", :worn_model)
}

const example: [u8] = embed "../example/catalog.json"

// Returns the reply, and how long it took, for a plate that arrives just after `others` start.
fn ask_behind(others: fn(), subscriber: Str, model: Str) -> (Text, Duration) {
  sim.set_max_delay(0ms)
  catalog = catalog_file.parse(example)
  request = "DECODE 1 {model} MFC01234".pad_end(400)
  (_, outcome) = tasks.all(others, () => {
    _ = tasks.sleep(1ms)
    start = Clock.monotonic()
    reply = protocol.reply_to(catalog, subscriber, request, 20_000) else panic("no reply")
    (reply, Clock.monotonic() - start)
  })

  outcome
}

// Of the example's models, only WM-420 is as long as WM-410, and it differs in one character.
test "only a plate that fits several models waits for others that do" (
  rivals: List<Subscriber>,
  blanks: [Bool; 6],
) {
  model = List.filled_by(6, at => if blanks[at] { u8('?') } else { "WM-410"[at] }).utf8_lossy()
  backlog: List<Subscriber> = [0] + rivals
  (reply, waited) = ask_behind(() => {
    _ = tasks.map(backlog, rival => run("{rival}", :several_models))
  }, "0", model)

  if blanks[4] {
    expect waited > 0s
  } else {
    expect waited == 0s and reply.starts_with("PLATE 1 1/1 ")
  }
}

test "a plate's two turns share one time limit" {
  search_free_at = each(4.9s, 5.1s)
  (reply, waited) = ask_behind(() => {
    _ = tasks.all(
      () => in_turn("0", :counting, () => tasks.sleep(3s)),
      () => in_turn("0", :worn_model, () => tasks.sleep(search_free_at)),
    )
  }, "0", "WM-41?")

  if search_free_at < 5s {
    expect reply.starts_with("PLATE 1 1/1 ")
  } else {
    expect reply == "ERROR 1 busy\n" and waited == 5s
  }
}
