// plates --listen HOST:PORT --catalog FILE
//
// A UDP server that decodes appliance serial numbers. It keeps nothing between requests, so a
// client that hears no reply just asks again.
import addr { Addr }
import cli
import io
import net
import serving
import system
import tasks
import time
import server/rate
import ./answer
import ./catalog { Catalog }
import ./catalog_file
import ./coverage
import ./decode
import ./pages
import ./protocol
import ./turns

data Options is cli.Cli {
  listen: net.Address,  // where to listen for UDP
  catalog: cli.File,    // the JSON file of layouts, models and bulletins
}

// This is generous, since a carrier may put many phones behind one address.
const sender_pace = rate.Rate { name: "requests", n: 100, per: 1s, burst: 200 }

// The socket isn't read while this many requests are waiting. One sender's quota lets it keep 700
// waiting. The pool's default can be less than that, as it allows for files, which these don't
// hold.
const max_waiting = 10_000

// The server has no other way to send anything.
claim never uses Udp except [net.listen_udp, Udp.receive, handle_datagram]

// However light a plate looks, the catalog is only searched in a turn on a helper thread.
claim before Catalog.count_models(_, _) inside turns.compute { true }
claim before Catalog.fits_several(_, _) inside turns.compute { true }
claim before answer.answer_for(_, _, _) inside turns.compute { true }
claim before decode.candidates_for(_, _, _) inside turns.compute { true }

data Datagram { sender: net.Peer, bytes: List<u8> }

fn next_datagram(socket: net.Socket) -> tasks.Next<Datagram> {
  var bytes = List<u8>()
  match Udp.receive(socket, edit bytes, pages.max_datagram_size) {
    :ok(_, sender) => :ok(Datagram { sender, bytes })
    :refused | :timed_out => :not_yet
    :closed | :canceled | :malformed => :done
  }
}

// One IPv6 subscriber has a whole /64.
fn subscriber_of(sender: Addr) -> Text {
  match sender.unmapped() {
    :v4(address) => "4 {address}"
    :v6(network, _) => "6 {network}"
  }
}

// Two senders share a quota exactly when they have the same IPv4 address or the same IPv6 /64.
pub proof fn quotas_are_by_subscriber(a: Addr, b: Addr) {
  claim (subscriber_of(a) == subscriber_of(b)) == match (a.unmapped(), b.unmapped()) {
    (:v4(one), :v4(other)) => one == other
    (:v6(one, _), :v6(other, _)) => one == other
    else => false
  }
}

fn handle_datagram(socket: net.Socket, catalog: Catalog, datagram: Datagram) {
  // Each datagram is answered as of the date in UTC on which it's handled.
  claim before protocol.reply_to(_, _, bytes, today) {
    bytes == datagram.bytes and last Clock.now returned now and today == time.date(now).day_number()
  }

  // Nothing is looked up or sent unless the sender's own quota has paid for it.
  claim before protocol.reply_to(_, _, _, _) {
    any rate.spend(pace, key, cost) returned is_allowed {
      is_allowed
        and pace == sender_pace
        and cost == 1
        and datagram.sender.endpoint() is some(from)
        and key == subscriber_of(from.address)
    }
  }

  // A datagram takes at most one turn to count its models and one to search, both its own sender's.
  claim turns.compute.calls.size <= 2
  claim turns.compute<pages.Page>.calls.size <= 1
  claim before turns.compute(subscriber, _, _) {
    datagram.sender.endpoint() is some(from) and subscriber == subscriber_of(from.address)
  }

  // What's sent is the reply to this datagram. It goes to its sender, and only once.
  claim before Udp.reply(_, to, bytes) {
    to == datagram.sender and last protocol.reply_to returned some(reply) and bytes == reply.bytes
  }

  claim Udp.reply.calls.size <= 1

  // Only the quota can hold back a request's reply.
  claim rate.spend returned false or protocol.reply_to returned none or Udp.reply called

  // A forged sender is never sent over three times what the forger sent.
  claim before Udp.reply(_, _, bytes) { bytes.size <= 3 * datagram.bytes.size }

  // Even a refusal would add to a flood, if the address is forged.
  sender = datagram.sender.endpoint() else panic("a UDP sender has an address")
  subscriber = subscriber_of(sender.address)
  if not rate.spend(sender_pace, subscriber, 1) { return }

  today = time.date(Clock.now()).day_number()
  reply = protocol.reply_to(catalog, subscriber, datagram.bytes, today) else return
  send_reply(socket, datagram, reply)
}

fn send_reply(socket: net.Socket, request: Datagram, reply: [u8]) {
  require reply.size <= protocol.max_amplification * request.bytes.size

  // A reply that can't be sent is like one that's lost on the way.
  _ = Udp.reply(socket, request.sender, reply)
}

// Returns true if it was canceled, and false if the socket failed.
fn serve(socket: net.Socket, catalog: Catalog) -> Bool {
  tasks.workers<Datagram>(
    max_tasks: max_waiting,
    limits: tasks.request_limits,
    () => next_datagram(socket),
    datagram => handle_datagram(socket, catalog, datagram),
  )
  tasks.is_canceled()
}

// Such a bulletin may be a slip, or it may have been entered ahead of its run.
fn warn_of_idle_bulletins(catalog: Catalog) {
  today = time.date(Clock.now()).day_number()
  for id in coverage.ids_covering_nothing(catalog, today) {
    Log.line("plates: warning: bulletin {system.unquoted_line(id)} covers nothing built so far")
  }
}

// The exit code is 2 for a bad option or catalog, and 1 for any other failure.
fn main() -> u8 {
  options = cli.read<Options>("plates") catch e { return cli.report(e) }
  catalog = catalog_file.parse(io.read(options.catalog.path())) catch e {
    return io.report(2, "plates: can't use {options.catalog}: {e}")
  }

  warn_of_idle_bulletins(catalog)

  _serving = serving.begin()
  socket = net.listen_udp(options.listen.host, options.listen.port) catch e {
    return io.report(1, "plates: {e}")
  }

  Console.line("listening on {options.listen}")
  was_told_to_stop =
    tasks.cancel_when(() => serve(socket, catalog), () => { _ = Signal.wait_for_term() })
  if was_told_to_stop { 0 } else { io.report(1, "plates: the socket failed") }
}
