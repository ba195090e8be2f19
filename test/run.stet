// Runs the built server on real sockets, with a large catalog and the heaviest plates that it
// allows.
import exec
import io
import net
import settings
import tasks

const model_count = 20_000

const layouts = `
  {"name": "weekly", "fields": [
    {"type": "text", "text": "N"}, {"type": "year_digits", "width": 1}, {"type": "week"},
    {"type": "other", "width": 45}, {"type": "sequence", "width": 15}
  ]},
  {"name": "daily", "fields": [
    {"type": "text", "text": "S"}, {"type": "year", "start": 1990, "codes": "A B C D E F G H J K"},
    {"type": "day_of_year"}, {"type": "other", "width": 44}, {"type": "sequence", "width": 15}
  ]}
  `

const model = `
  {"name": "NAME", "runs": [
    {"factory": "North", "layout": "weekly", "from": "1990-01-01", "to": "2009-12-31"},
    {"factory": "South", "layout": "daily", "from": "2005-01-01", "to": "2024-12-31"}
  ]}
  `

// Nobody knew when it began. It's as much work as a hundred other models.
const ancient_model = `
  {"name": "OLD", "runs": [
    {"factory": "North", "layout": "weekly", "from": "0001-01-01"},
    {"factory": "South", "layout": "daily", "from": "0001-01-01"}
  ]}
  `

const bulletin = `
  {"id": "B-NAME", "title": "Hose", "models": ["NAME"], "built_from": "2001-01-01"}
  `

// Two hundred models share each pair of leading digits, which is the most that a plate may match.
fn repeated(template: Str) -> Text {
  List
    .filled_by(model_count, n => {
      template.replace("NAME", "M{(n / 200).zero_pad(2)}{(n % 200).zero_pad(3)}")
    })
    .join(",")
}

fn connect(port: net.Port) -> net.Socket {
  :ok(socket) = Udp.connect("127.0.0.1", port) else panic("no socket")
  socket
}

fn send(socket: net.Socket, request: Str) {
  if Udp.write(socket, request.pad_end(400)) is not :sent { panic("couldn't send") }
}

fn next_reply(socket: net.Socket, request: Str) -> Text {
  var reply = List<u8>()
  received = tasks.limit_waits(20s, () => Udp.receive(socket, edit reply, 1200))
  if received is not :ok(_, _) { panic("no reply to {request}") }
  reply.utf8_lossy()
}

fn ask(port: net.Port, request: Str) -> Text {
  socket = connect(port)
  send(socket, request)
  next_reply(socket, request)
}

fn expect_reply(port: net.Port, request: Str, part: Str) {
  reply = ask(port, request)
  if not reply.contains(part) { panic("{request} got {reply}") }
}

// Freezes the server in the middle of many searches, so that they run out of time however fast the
// machine is. Each reply has to be either whole or `busy`.
fn run_out_of_time(server: exec.Child, port: net.Port) {
  heavy = "DECODE d M42??? {"????1".pad_end(64, '?')}"
  whole = ask(port, heavy)
  if not whole.contains("\nbulletin possible B-M42000 Hose\n") { panic("{heavy} got {whole}") }

  socket = connect(port)
  search_count = 50
  for _ in 0..search_count { send(socket, heavy) }

  // This waits in another line, and its reply shows that the searches have all arrived.
  expect_reply(port, "DECODE e M42007 {"N512".pad_end(64, '0')}", "PLATE e 1/1 ")
  if Exec.signal(server, :stop, false) is not :done { panic("couldn't freeze the server") }
  _ = tasks.sleep(5.5s)
  if Exec.signal(server, :cont, false) is not :done { panic("couldn't wake the server") }

  busy = "ERROR d busy\n"
  replies = List.filled_by(search_count, _ => next_reply(socket, heavy))
  if replies.first_where(reply => reply != whole and reply != busy) is some(wrong) {
    panic("under load, {heavy} got {wrong}")
  }

  if not replies.has(busy) { panic("no search ran out of time") }
  expect_reply(port, heavy, whole)
}

// Each of these is another subscriber, with a quota of its own.
fn socket_at(address: Host) -> net.Socket { net.listen_udp(address, 0) }

fn send_to(port: net.Port, socket: net.Socket, request: Str) {
  if Udp.send(socket, "127.0.0.1", port, request.pad_end(400)) is not :sent {
    panic("couldn't send")
  }
}

fn count_waiting_replies(socket: net.Socket) -> Int {
  var count = 0, replies = List<u8>()
  while Udp.receive_now(socket, edit replies, 1200) is :ok(_, _) { count += 1 }
  count
}

// One phone sends many heavy plates, within its quota, and then another sends a light one. Its
// answer has to overtake all but a few, however fast the machine is. Returns that answer.
fn overtake_a_flood(port: net.Port, flooder: Host, heavy: Str, asker: Host, light: Str) -> Text {
  flood = socket_at(flooder)
  for _ in 0..100 { send_to(port, flood, heavy) }

  phone = socket_at(asker)
  send_to(port, phone, light)
  reply = next_reply(phone, light)
  if not reply.starts_with("PLATE ") { panic("behind a flood of {heavy}, {light} got {reply}") }
  ahead = count_waiting_replies(flood)
  if ahead > 5 { panic("{light} waited for {ahead} replies to {heavy}") }
  reply
}

fn start_server(port: net.Port, catalog: [u8]) -> exec.Child {
  program = Env.get("PROGRAM") else panic("PROGRAM isn't set")
  io.save("catalog.json", catalog)

  // A low limit on open files mustn't shrink the room for requests that are waiting.
  script = `ulimit -n 128 && exec "$0" --listen "$1" --catalog catalog.json`
  command = exec.any_program("/bin/sh", ["-c", script, copy Str(program), "127.0.0.1:{port}"])
  :started(server) = exec.start(command, exec.Start { output: :pipe, error: :inherit })
    else panic("the server didn't start")
  if Exec.stream(server, :output)?.next() is none { panic("the server didn't start") }
  server
}

fn stop_server(take server: exec.Child) {
  if exec.stop(server, :term, 10s) is not :exited(0) { panic("the server didn't stop cleanly") }
}

fn try_large_catalog(port: net.Port) {
  models = "{repeated(model)}, {ancient_model}"
  lists = `"layouts": [` + layouts + `], "models": [` + models + `], "bulletins": [`
  server = start_server(port, "\{{lists}{repeated(bulletin)}]}")

  _ = tasks.map_index(100, phone => {
    name = "M{phone.zero_pad(2)}007"
    lines = """
      bulletin possible B-{name} Hose
      only B-{name} built 2001-01-01 -
      build {name} 1995-03-20 1995-03-26 weekly North
      build {name} 2005-03-21 2005-03-27 weekly North
      """
    expect_reply(port, "DECODE {phone} {name} {"N512".pad_end(64, '0')}", lines)
  })

  unreadable = "?".repeat(64)
  expect_reply(port, "DECODE a M42??? {unreadable}", "PLATE a 1/")
  expect_reply(port, "DECODE b M42??? {"????1".pad_end(64, '?')} 5000", "PLATE b 5000/")
  expect_reply(port, "DECODE m M42??? {"????1".pad_end(64, '?')} 5000 from=1991", "PLATE m 5000/")
  expect_reply(
    port,
    "DECODE n M42??? {unreadable} to=2000 factory=north",
    "\nbulletin set-aside B-M42000 Hose\n",
  )
  expect_reply(
    port,
    "DECODE o M42??? {unreadable} factory={"x".repeat(1111)}",
    "ERROR o clue-conflict\n",
  )

  // The first has every slip that it could have, and in the second the first O could be real.
  slips = "N5I20".pad_end(64, 'O')
  expect_reply(port, "DECODE p M42007 {slips}", "\nmisread serial 3 1\nmisread serial 6 0\n")
  expect_reply(port, "DECODE p M42007 {slips} 2", "\nmisread serial 64 0\nbulletin possible ")
  expect_reply(port, "DECODE q M42007 {"N512".pad_end(64, 'O')}", "ERROR q doubtful-letter\n")
  expect_reply(port, "DECODE r M42??? {"????1".pad_end(63, '?')}O 5000", "PLATE r 5000/")

  // These letters could all be real, but with a 1 for the I, the other layout fits too.
  doubtful = "DECODE t M42??? {"????I".pad_end(49, 'O').pad_end(64, '?')}"
  expect_reply(port, doubtful, "\ndoubtful serial 5 1\ndoubtful serial 6 0\n")
  expect_reply(port, doubtful, "\ndoubtful serial 49 0\nbulletin possible ")

  expect_reply(port, "DECODE c ?????? {unreadable}", "ERROR c too-vague\n")
  run_out_of_time(server, port)

  serial = "N512".pad_end(64, '0')
  vague = "DECODE h M42??? {unreadable}"
  _ = overtake_a_flood(
    port,
    "127.0.0.2",
    "DECODE f OLD {unreadable}",
    "127.0.0.1",
    "DECODE g M42007 {serial}",
  )
  _ = overtake_a_flood(port, "127.0.0.3", vague, "127.0.0.1", "DECODE i M4200? {serial}")
  _ = overtake_a_flood(port, "127.0.0.4", vague, "127.0.0.4", "DECODE j ?42007 {serial}")
  stop_server(server)
}

const example: [u8] = embed "../example/catalog.json"

// Phones share a carrier's address, so the flood and the plate that fits one model come from one.
fn try_shared_address(port: net.Port) {
  layout = `
    {"name": "ordinal", "fields": [
      {"type": "year_digits", "width": 1}, {"type": "day_of_year"}, {"type": "sequence", "width": 6}
    ]},
    `
  z_model = `
    {"name": "NAME", "runs": [{"factory": "Marion", "layout": "ordinal", "from": "1980-01-01"}]},
    `
  z_models = List.filled_by(200, n => z_model.replace("NAME", "Z{n.zero_pad(3)}")).join("")
  catalog = example
    .replace(`"layouts": [`, `"layouts": [` + layout)
    .replace(`{"name": "RF-9"`, z_models + `{"name": "RF-9"`)
  server = start_server(port, catalog)

  (heavy, light) = ("DECODE k Z??? ???1??????", "DECODE l WM-41? MFC01234")
  reply = overtake_a_flood(port, "127.0.0.1", heavy, "127.0.0.1", light)
  if reply != ask(port, "DECODE l WM-410 MFC01234") { panic("{light} got {reply}") }
  stop_server(server)
}

// The same builds come from 200,000 runs, whether the year has two digits or four.
fn try_year_digits(port: net.Port, year: Str) {
  layout = `
    {"name": "y", "fields": [
      {"type": "year_digits", "width": WIDTH}, {"type": "week"}, {"type": "sequence", "width": 5}
    ]}
    `
  run = `{"factory": "FACTORY", "layout": "y", "from": "FIRST-01-01", "to": "LAST-12-31"}`
  runs = List.filled_by(10, n => {
    first = if n % 2 == 0 { 1990 } else { 2006 }
    run.replace("FACTORY", "F{n}").replace("FIRST", "{first}").replace("LAST", "{first + 15}")
  })

  rest = `", "runs": [` + runs.join(",") + "]}"
  models = List.filled_by(model_count, n => `{"name": "M` + n.zero_pad(5) + rest).join(",")
  lists = `"layouts": [` + layout.replace("WIDTH", "{year.size}") + `], "models": [` + models
  server = start_server(port, "\{{lists}], \"bulletins\": []}")

  request = "DECODE s M00001 {year}12O0123"
  builds = [1, 3, 5, 7, 9].map(n => "build M00001 2016-03-21 2016-03-27 y F{n}\n").join("")
  reply = ask(port, request)
  if reply.cut('\n').1 != "misread serial {year.size + 3} 0\n{builds}" {
    panic("{request} got {reply}")
  }

  stop_server(server)
}

fn main() {
  port = settings.port("PORT") else panic("PORT isn't set")
  try_shared_address(port)
  try_large_catalog(port)
  for year in ["16", "2016"] { try_year_digits(port, year) }
}
