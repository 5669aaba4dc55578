// The server's loop, which connects the socket to the rules.
import net
import ./tokens { Issuer }
import ./wire { FromCaller, FromServer, Ticket, Token }

pub data SocketFailed {}

SocketFailed is Shown {
  fn text(self) -> LogLine { "the socket failed" }
}

// The ticket alone isn't enough to tell downloads apart, since callers choose it.
data Caller { peer: net.Peer, ticket: Ticket }

fn Caller.address(self) -> Text {
  "{@peer.endpoint() else panic("a UDP sender has an address")}"
}

type Server { socket: read net.Socket, started: MonotonicTime, issuer: Issuer }

// Serves until it's canceled.
pub fn run(socket: net.Socket) {
  server = Server { socket, started: Clock.monotonic(), issuer: Issuer() }
  loop {
    var datagram = List<u8>()
    match Udp.receive(server.socket, edit datagram, wire.max_datagram_size) {
      :ok(_, peer) => server.handle(peer, datagram)
      :refused | :timed_out => {}
      :canceled => return
      :closed | :malformed => fail SocketFailed {}
    }
  }
}

fn Server.now(self) -> Duration { Clock.monotonic() - @started }

fn Server.handle(self, peer: net.Peer, datagram: [u8]) {
  (ticket, message) = FromCaller.decode(datagram) catch _ { return }
  caller = Caller { peer, ticket }
  match message {
    :request(token, _) => @reply(caller, @answer(caller, token))
    :ack(_) | :goodbye => {}
  }
}

fn Server.answer(self, caller: Caller, token: Token) -> FromServer {
  if not @issuer.accepts(token, caller.address(), @now()) {
    return :challenge(@issuer.issue(caller.address(), @now()))
  }

  :refusal(:not_found)
}

// A datagram that can't be sent is like one that's lost, and the protocol recovers from those.
fn Server.reply(self, caller: Caller, message: FromServer) {
  _ = Udp.reply(@socket, caller.peer, message.encode(caller.ticket))
}
