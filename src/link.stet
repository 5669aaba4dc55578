// What `fetch` and `sync` both do to call the server: the socket and the clock, the token, and when
// to give up.
import net
import settings
import tasks
import ./wire { Ack, FromCaller, FromServer, Offer, Refusal, Ticket, Token }

const patience = 30s

// Asking again also picks a download up after the server has restarted, or a router has given this
// caller a new port.
pub const ask_again_after = 500ms

pub type CallError = unreachable | no_answer | refused(Refusal) | changed | interrupted

pub CallError is Shown {
  fn text(self) -> LogLine {
    match self {
      :unreachable => "the server can't be reached"
      :no_answer => "the server didn't answer"
      :refused(refusal) => refusal.message
      :changed => "the file doesn't match its digest, so it may have changed on the server"
      :interrupted => "the download was interrupted"
    }
  }
}

// A block, and what to send back if it's accepted.
pub data Arrival { bytes: List<u8>, ack: Ack }

// What's left for a caller to act on. After `new_token`, it has to ask again.
pub type Reply = new_token | preparing | offer(Offer) | block(Arrival) | heard(Size) | no_such_run

// Its times count from `started`.
pub type Link {
  socket: net.Socket,
  ticket: Ticket,
  started: MonotonicTime,
  pub readonly token: Token = Token(0),
  give_up_at: Duration = patience,
  was_busy: Bool = false,  // by the server's latest message
}

pub fn Link.open(server: settings.Peer) -> Link {
  :ok(socket) = Udp.connect(server.host, server.port) else fail CallError.unreachable
  Link { socket, ticket: random_ticket(), started: Clock.monotonic() }
}

fn random_ticket() -> Ticket {
  Ticket(Random.bytes(8).be64(0) else panic("there are eight bytes"))
}

pub fn Link.now(self) -> Duration { Clock.monotonic() - @started }

// A datagram that can't be sent is like one that's lost, and the protocol recovers from those.
pub fn Link.send(self, message: FromCaller) { _ = Udp.write(@socket, message.encode(@ticket)) }

// Call it whenever the server has made progress.
pub fn Link.renew_patience(edit self) { @give_up_at = @now() + patience }

// Fails if it's time to give up.
pub fn Link.check_patience(self) {
  if @now() < @give_up_at { return }
  fail if @was_busy { CallError.refused(:busy) } else { CallError.no_answer }
}

// Returns none if nothing came in time that the caller needs to act on. Fails if the server
// refuses, unless it's only busy.
pub fn Link.receive(edit self, limit: Duration) -> Reply? {
  message = try @next_message(limit)
  @was_busy = message is :refusal(:busy)
  match take message {
    :challenge(token) => {
      if token == @token { return none }
      @token = token
      :new_token
    }
    :refusal(:busy) => none
    :refusal(refusal) => fail CallError.refused(refusal)
    :block(block, sent, receipt, bytes) => {
      ack = Ack { block, sent, receipt, received: wire.stamp(@now()) }
      :block(Arrival { bytes, ack })
    }
    :preparing => :preparing
    :offer(offer) => :offer(offer)
    :heard(asks) => :heard(asks)
    :no_such_run => :no_such_run
  }
}

// Returns none if nothing came in time, or what came isn't for this download.
fn Link.next_message(self, limit: Duration) -> FromServer? {
  var datagram = List<u8>()
  match tasks.limit_waits(
    limit,
    () => Udp.receive(@socket, edit datagram, wire.max_datagram_size),
  ) {
    :ok(_, _) => {}
    :refused | :timed_out | :canceled => return none
    :closed | :malformed => fail CallError.unreachable
  }

  (ticket, message) = FromServer.decode(datagram) catch _ { return none }
  if ticket == @ticket { message } else { none }
}

// What's still on its way for the old download is ignored from now on.
pub fn Link.take_new_ticket(edit self) { @ticket = random_ticket() }
