// The server's loop, which connects the socket to the rules.
import net
import tasks
import ./catalog { Catalog }
import ./tokens { Issuer }
import ./wire { FromCaller, FromServer, Ticket, Token }

// The server listens for this long between rounds of its other work.
const turn = 2ms
const idle_turn = 10s

pub data SocketFailed {}

SocketFailed is Shown {
  fn text(self) -> LogLine { "the socket failed" }
}

// The ticket alone isn't enough to tell downloads apart, since callers choose it.
data Caller { peer: net.Peer, ticket: Ticket }

fn Caller.address(self) -> Text {
  "{@peer.endpoint() else panic("a UDP sender has an address")}"
}

type Server { socket: read net.Socket, started: MonotonicTime, issuer: Issuer, catalog: Catalog }

// Serves the files in `root` until it's canceled.
pub fn run(socket: net.Socket, root: Path) {
  var server = Server {
    socket,
    started: Clock.monotonic(),
    issuer: Issuer(),
    catalog: Catalog(root),
  }

  while not tasks.is_canceled() {
    server.receive_for_a_turn()
    server.catalog.maintain(server.now())
  }
}

fn Server.now(self) -> Duration { Clock.monotonic() - @started }

fn Server.has_work(self) -> Bool { @catalog.is_preparing() }

// Handles what arrives during one turn. A server with no work waits longer for the first datagram.
fn Server.receive_for_a_turn(edit self) {
  if not @has_work() and not @receive(idle_turn) { return }
  end = @now() + turn
  while @now() < end and @receive(end - @now()) {}
}

// Handles one datagram. Returns false if none came in time.
fn Server.receive(edit self, limit: Duration) -> Bool {
  var datagram = List<u8>()
  match tasks.limit_waits(
    limit,
    () => Udp.receive(@socket, edit datagram, wire.max_datagram_size),
  ) {
    :ok(_, peer) => @handle(peer, datagram)
    :refused | :timed_out | :canceled => return false
    :closed | :malformed => fail SocketFailed {}
  }

  true
}

fn Server.handle(edit self, peer: net.Peer, datagram: [u8]) {
  (ticket, message) = FromCaller.decode(datagram) catch _ { return }
  caller = Caller { peer, ticket }
  match message {
    :request(token, name) => @reply(caller, @answer(caller, token, name))
    :ack(_) | :goodbye => {}
  }
}

fn Server.answer(edit self, caller: Caller, token: Token, name: Str) -> FromServer {
  now = @now()
  if not @issuer.accepts(token, caller.address(), now) {
    return :challenge(@issuer.issue(caller.address(), now))
  }

  found = @catalog.look_up(name, now) catch refusal { return :refusal(refusal) }
  (_, offer) = found else return :preparing
  :offer(offer)
}

// A datagram that can't be sent is like one that's lost, and the protocol recovers from those.
fn Server.reply(self, caller: Caller, message: FromServer) {
  _ = Udp.reply(@socket, caller.peer, message.encode(caller.ticket))
}
