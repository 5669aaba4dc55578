// A caller's socket and clock, and the ways that calling the server can fail.
import net
import settings
import tasks
import ./wire { FromCaller, FromServer, Refusal, Ticket }

pub const patience = 30s

// Asking again also picks a download up after the server has restarted, or a router has given this
// caller a new port.
pub const ask_again_after = 500ms

pub type CallError = unreachable | no_answer | refused(Refusal) | changed | interrupted

pub CallError is Shown {
  fn text(self) -> LogLine {
    match self {
      :unreachable => "the server can't be reached"
      :no_answer => "the server didn't answer"
      :refused(refusal) => refusal.message
      :changed => "the file doesn't match its digest, so it may have changed on the server"
      :interrupted => "the download was interrupted"
    }
  }
}

// Its times count from `started`.
pub type Link { socket: net.Socket, ticket: Ticket, started: MonotonicTime }

pub fn Link.open(server: settings.Peer) -> Link {
  :ok(socket) = Udp.connect(server.host, server.port) else fail CallError.unreachable
  Link { socket, ticket: random_ticket(), started: Clock.monotonic() }
}

fn random_ticket() -> Ticket {
  Ticket(Random.bytes(8).be64(0) else panic("there are eight bytes"))
}

pub fn Link.now(self) -> Duration { Clock.monotonic() - @started }

// A datagram that can't be sent is like one that's lost, and the protocol recovers from those.
pub fn Link.send(self, message: FromCaller) { _ = Udp.write(@socket, message.encode(@ticket)) }

// Returns none if nothing came in time, or what came isn't for this download.
pub fn Link.receive(self, limit: Duration) -> FromServer? {
  var datagram = List<u8>()
  match tasks.limit_waits(
    limit,
    () => Udp.receive(@socket, edit datagram, wire.max_datagram_size),
  ) {
    :ok(_, _) => {}
    :refused | :timed_out | :canceled => return none
    :closed | :malformed => fail CallError.unreachable
  }

  (ticket, message) = FromServer.decode(datagram) catch _ { return none }
  if ticket == @ticket { message } else { none }
}

// What's still on its way for the old download is ignored from now on.
pub fn Link.take_new_ticket(edit self) { @ticket = random_ticket() }
