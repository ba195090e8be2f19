// What a technician's phone does in a scene.
import tasks
import server/scenarios { udp_connect_to, write_bytes }

// Sends one datagram, and returns the reply, or "" if there's none within a second.
pub fn send(phone: Str, bytes: [u8]) -> Text {
  udp_connect_to(phone, 8090)
  write_bytes(phone, bytes, 1s).bytes().utf8_lossy()
}

pub fn ask(request: Str, phone: Str = "phone") -> Text { send(phone, request.pad_end(400)) }

// Like `ask`, but from the address of the machine that it runs on. The server is at 10.0.0.1.
pub fn ask_from_host(request: Str) -> Text {
  :ok(socket) = Udp.connect("10.0.0.1", 8090) else panic("no socket")
  expect Udp.write(socket, request.pad_end(400)) is :sent
  var reply = List<u8>()
  _ = tasks.limit_waits(1s, () => Udp.receive(socket, edit reply, 1200))
  reply.utf8_lossy()
}

// Asks about a plate, and returns the lines of the reply that follow its first.
pub fn all_lines(worn: Str) -> List<Text> {
  reply = ask("DECODE 1 {worn}")
  expect reply.starts_with("PLATE 1 1/1 ")
  reply.lines()[1..].map(line => copy line)
}

// Returns just the lines that begin with `kind`, without that word.
pub fn lines_of(kind: Str, worn: Str) -> List<Text> {
  all_lines(worn).filter_map(line => line.strip_prefix("{kind} ").map(rest => copy rest))
}
