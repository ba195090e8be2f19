// Which datagrams get a reply, how it's paged, and how phones share the server.
import crc
import tasks
import server/scenarios { wait }
import ../main { set_clock, with_server }
import ./example { cord }
import ./phone { ask, ask_from_host, send }

with scenarios

test "a datagram that isn't a request gets no reply" {
  with_server(() => {
    expect send("phone", "ERROR 9 bad-request\n") == ""
    expect ask("DECODE") == ""
    expect ask("DECODE a-b WM-410 MHC01234") == ""
    expect ask("DECODE {"1".repeat(17)} WM-410 MHC01234") == ""
    expect ask(ask("DECODE 1 WM-410 MHC01234")) == ""
    expect send("phone", [0, 1, 255]) == ""
    expect send("phone", "DECODE 1 WM-410 MHC01234".pad_end(1201)) == ""
  })
}

test "a request may have tabs, a plate in lower case and a page of 01, but DECODE is in capitals" {
  with_server(() => {
    expect ask("DECODE\tAb1\twm-420\tmhc01234\t01").lines() == [
      "PLATE Ab1 1/1 b3d4312e",
      "bulletin certain SB-101 Replace the fill hose",
      "build WM-420 2008-03-01 2008-03-31 letters Marion",
    ]

    expect ask("decode 1 WM-420 MHC01234") == ""
  })
}

test "a malformed request is refused" {
  with_server(() => {
    for rest in ["", "WM-410", "WM-410 MHC_1234", "WM-410 É", "W M 0", "W M x", "W M 1 1"] {
      expect ask("DECODE 3 {rest}") == "ERROR 3 bad-request\n"
    }
  })
}

test "a request has to be padded" {
  with_server(() => {
    expect send("phone", "DECODE 4 WM-410 MHC01234".pad_end(399)) == "ERROR 4 too-short\n"
    expect send("phone", "DECODE 4") == "ERROR 4 too-short\n"
    expect send("phone", "DECODE 4 WM-410 MHC01234\n".pad_end(1200)).starts_with("PLATE 4 1/1")
  })
}

test "a long answer comes in pages, which can be fetched in any order" {
  with_server(() => {
    var whole = "", checksums = Set<Text>()
    for page in [3, 2, 1] {
      reply = ask("DECODE p{page} DW-77 C??1???? {page}")
      expect reply.size <= 1200 and reply.ends_with("\n")
      (header, body) = reply.cut('\n')
      checksums.add(header.strip_prefix("PLATE p{page} {page}/3 ") else panic("wrong header"))
      whole.insert(0, body else panic("no body"))
    }

    expect checksums.keys() == [Int(crc.crc32(0, whole)).hex(8)]
    only = "only SB-318 built 2016-01-01 2016-12-31\nonly SB-318 sequence 1600 2499\n"
    expect whole.starts_with("bulletin possible {cord}\n{only}blank serial 2\n")
    expect whole.count(" letters Clyde\n") == 1

    // These are weeks 1, 11, 21, 31, 41 and 51, from April 2012 to the end of 2021.
    expect whole.count(" weekly Clyde\n") == 4 + 9 * 6
    expect ask("DECODE 5 DW-77 C??1???? 4") == "ERROR 5 no-such-page\n"
    expect ask("DECODE 5 DW-77 C??1???? {Int.max_value()}") == "ERROR 5 no-such-page\n"
  })
}

test "a page's checksum shows that midnight has changed another page" {
  with_server(() => {
    set_clock("2027-03-15T23:59:58Z")  // This is the Monday of week 11.
    before = ask("DECODE 1 RF-9 R??1????").lines().map(line => copy line)
    wait(2s)
    after = ask("DECODE 1 RF-9 R??1????").lines().map(line => copy line)
    expect before[0].starts_with("PLATE 1 1/4 ") and after[0].starts_with("PLATE 1 1/4 ")
    expect before[1..] == after[1..] and before[0] != after[0]
  })
}

test "phones that ask at the same time each get their own answer" {
  with_server(() => {
    requests = ["DECODE a WM-410 M??01234", "DECODE b DW-77 C6101???", "DECODE c WM-999 M"]
    alone = requests.map(request => ask(request))
    together = simulate(only: [], () => tasks.map_index(3, i => ask(requests[i], "phone-{i}")))
    expect together == alone
  })
}

test "as many phones as one address's quota allows all get their answers" {
  with_server(() => {
    request = "DECODE 1 {each("WM-410", "WM-4?0")} MHC01234"
    together = tasks.map_index(200, i => ask(request, "phone-{i}"))
    wait(1s)
    alone = ask(request)
    expect alone.starts_with("PLATE 1 1/1 ") and together == List.filled(200, alone)
  })
}

test "an address that floods the server is ignored until it slows down" {
  with_server(() => {
    replies = tasks.map_index(250, i => ask("DECODE 1 WM-999 M", "port-{i}"))
    expect replies.count(reply => reply == "ERROR 1 unknown-model\n") == 200
    expect replies.count(reply => reply == "") == 50

    wait(1s)
    expect ask("DECODE 2 WM-999 M") == "ERROR 2 unknown-model\n"
  })
}

test "an address that keeps flooding gets 100 replies a second, and others get all of theirs" {
  with_server(() => {
    neighbor = scenarios.host("neighbor")
    replies = tasks.map_index(1000, i => {
      _ = tasks.sleep(2ms * i)
      if i % 10 == 0 {
        neighbor.run_function(() => ask_from_host("DECODE 2 WM-999 M"))
      } else {
        ask("DECODE 1 WM-999 M", "port-{i}")
      }
    })

    expect replies.count(reply => reply == "ERROR 1 unknown-model\n") == 200 + 199
    expect replies.count(reply => reply == "ERROR 2 unknown-model\n") == 100
  })
}
