// These tests run the real main on a simulated network and clock.
import server/scenarios { checkpoint, send_sigterm, udp_connect_to, write_bytes }

with scenarios

const example: [u8] = embed "../example/catalog.json"
const arguments: [Str] = ["--listen", "127.0.0.1:8090", "--catalog", "catalog.json"]

fn with_server(scenario: fn()) {
  scenarios.run(main, settings: arguments, files: [("catalog.json", example)], scenario)
}

// Sends one datagram, and returns the reply, or "" if there's none within a second.
fn send(phone: Str, bytes: [u8]) -> Text {
  udp_connect_to(phone, 8090)
  write_bytes(phone, bytes, 1s).bytes().utf8_lossy()
}

test "a model's production runs are listed" {
  with_server(() => {
    expect send("phone", "DECODE 7 wm-42? MA01")
      == "PLATE 7\nbuild WM-420 2007-01-01 2012-12-31 Marion\n"
    expect send("phone", "DECODE 8 WM-999 MA01") == "ERROR 8 unknown-model\n"
    expect send("phone", "DECODE 9 WM-420") == "ERROR 9 bad-request\n"
  })
}

test "a datagram that isn't a request gets no reply" {
  with_server(() => {
    expect send("phone", "ERROR 9 bad-request\n") == ""
    expect send("phone", "DECODE") == ""
    expect send("phone", [0, 1, 255]) == ""
  })
}

test "the server stops at once when it's told to" {
  with_server(() => {
    since = checkpoint()
    send_sigterm()
    expect since.exit_codes() == [0] and checkpoint().at - since.at < 1000
  })
}
