// The caller's side, which downloads one file, checks it and saves it.
import io
import net
import settings
import sha256 { Sha256 }
import tasks
import ./wire { Ack, FromCaller, FromServer, Offer, Refusal, Ticket, Token }

const patience = 30s

// Asking again also picks a download up after the server has restarted, or a router has given this
// caller a new port.
const ask_again_after = 500ms

// A block that's further ahead than this is dropped, which bounds the memory for early ones.
const max_blocks_ahead = 32_768

pub type FetchError = unreachable | no_answer | refused(Refusal) | changed | interrupted

FetchError is Shown {
  fn text(self) -> LogLine {
    match self {
      :unreachable => "the server can't be reached"
      :no_answer => "the server didn't answer"
      :refused(refusal) => refusal.message
      :changed => "the file doesn't match its digest, so it may have changed on the server"
      :interrupted => "the download was interrupted"
    }
  }
}

// Leaves `out` as it was unless the whole file arrives and matches its digest.
pub fn fetch(server: settings.Peer, name: Str, out: Path) -> Offer {
  claim never uses files except [io.save_with]
  claim io.save_with.calls.size <= 1
  claim if succeeds { io.save_with(path: out) returned _ }

  // However it ends, the last thing that it says to the server is goodbye.
  claim Call.send never called or last Call.send(_, message) returned _ and message is :goodbye

  :ok(socket) = Udp.connect(server.host, server.port) else fail FetchError.unreachable
  ticket = Ticket(Random.bytes(8).be64(0) else panic("there are eight bytes"))
  var call = Call { socket, ticket, name, started: Clock.monotonic() }
  offer = save_file(edit call, out) catch e {
    as_cleanup(() => call.send(:goodbye))
    fail e
  }

  call.send(:goodbye)
  offer
}

fn save_file(edit call: Call, out: Path) -> Offer {
  offer = call.wait_for_offer()

  io.save_with(out, add => {
    // The old copy is replaced only if this succeeds.
    claim if succeeds {
      receive_file(offer: offer) returned _ and receive_file.calls.size == 1
    }

    receive_file(edit call, offer, add)
  })

  offer
}

fn receive_file(edit call: Call, offer: Offer, add: fn([u8]) fails io.Error) {
  // What's written is just what the assembly hands on, once each and in order.
  claim before write(bytes, _) {
    last Assembly.next_in_order(assembly) returned some(next)
      and bytes == next
      and write.calls.size + 1 == assembly.next
  }

  // It succeeds only if all of that was written, and has the offer's size and digest.
  claim if succeeds {
    last Assembly.matches_digest(assembly) returned true
      and write.calls.size == assembly.next
      and write never failed
      and assembly.handed_on.size == offer.size
      and sha256.sha256_of(assembly.handed_on) == offer.digest
  }

  var assembly = Assembly { offer }
  while not assembly.is_complete() {
    invariant write.calls.size == assembly.next and assembly.offer == offer

    block = call.wait_for_block(offer)
    if assembly.accept(block.ack.block, block.bytes) { call.send(:ack(block.ack)) }
    while assembly.next_in_order() is some(bytes) {
      invariant write.calls.size == assembly.next and assembly.offer == offer

      write(bytes, add)
    }
  }

  if not assembly.matches_digest() { fail FetchError.changed }
}

// A claim can't name a parameter's calls, so `add` is only ever called through this.
fn write(bytes: [u8], add: fn([u8]) fails io.Error) { add(bytes) }

data Arrival { bytes: List<u8>, ack: Ack }
type News = offer(Offer) | block(Arrival)

// One download's exchange with the server. Its times count from `started`.
type Call {
  socket: net.Socket,
  ticket: Ticket,
  name: Text,
  started: MonotonicTime,
  token: Token = Token(0),
  ask_at: Duration = 0s,
  give_up_at: Duration = patience,
  was_busy: Bool = false,
}

fn Call.now(self) -> Duration { Clock.monotonic() - @started }

// A datagram that can't be sent is like one that's lost, and the protocol recovers from those.
fn Call.send(self, message: FromCaller) { _ = Udp.write(@socket, message.encode(@ticket)) }

fn Call.wait_for_offer(edit self) -> Offer {
  loop {
    match @wait_for_news() {
      :offer(offer) => {
        @give_up_at = @now() + patience
        return offer
      }
      :block(_) => {}  // The offer was lost, and the next request will bring it again.
    }
  }
}

fn Call.wait_for_block(edit self, offer: Offer) -> Arrival {
  loop {
    match @wait_for_news() {
      :offer(again) => if again != offer { fail FetchError.changed }
      :block(arrival) => {
        @ask_at = @now() + ask_again_after
        @give_up_at = @now() + patience
        return arrival
      }
    }
  }
}

// Repeats the request whenever the server has been quiet.
fn Call.wait_for_news(edit self) -> News {
  while @now() < @give_up_at {
    if tasks.is_canceled() { fail FetchError.interrupted }
    if @now() >= @ask_at {
      @send(:request(@token, @name))
      @ask_at = @now() + ask_again_after
    }

    message = @receive(@ask_at - @now()) else continue
    @was_busy = message is :refusal(:busy)
    match take message {
      :challenge(token) => {
        if token != @token { @ask_at = @now() }
        @token = token
      }
      :preparing => @give_up_at = @now() + patience
      :offer(offer) => return :offer(offer)
      :block(block, sent, receipt, bytes) => {
        ack = Ack { block, sent, receipt, received: wire.stamp(@now()) }
        return :block(Arrival { bytes, ack })
      }
      :refusal(:busy) => {}
      :refusal(refusal) => fail FetchError.refused(refusal)
      :heard(_) | :no_such_run => {}  // Those are for runs.
    }
  }

  fail if @was_busy { FetchError.refused(:busy) } else { FetchError.no_answer }
}

// Returns none if nothing came in time, or what came isn't for this download.
fn Call.receive(self, limit: Duration) -> FromServer? {
  var datagram = List<u8>()
  match tasks.limit_waits(
    limit,
    () => Udp.receive(@socket, edit datagram, wire.max_datagram_size),
  ) {
    :ok(_, _) => {}
    :refused | :timed_out | :canceled => return none
    :closed | :malformed => fail FetchError.unreachable
  }

  (ticket, message) = FromServer.decode(datagram) catch _ { return none }
  if ticket == @ticket { message } else { none }
}

// Puts blocks back in order, and works out the digest of what it hands on.
type Assembly {
  offer: Offer,
  next: Size = 0,
  early: Map<Size, List<u8>> = Map(),
  hash: Sha256 = Sha256(),
  handed_on: ProofOnly<List<u8>> = proof_only([]),
}
  claim @hash.has_input(@handed_on)
  claim @next <= wire.block_count(@offer.size)
  claim @handed_on.size == min(@next * wire.block_size, @offer.size)
  claim every number, bytes in @early {
    number < wire.block_count(@offer.size) and bytes.size == wire.size_of_block(@offer.size, number)
  }

// Returns whether the block is now in hand, and so may be acknowledged.
fn Assembly.accept(edit self, number: Size, take bytes: List<u8>) -> Bool {
  if number >= wire.block_count(@offer.size) or number - @next >= max_blocks_ahead { return false }
  if bytes.size != wire.size_of_block(@offer.size, number) { return false }
  if number >= @next { @early[number] = bytes }
  true
}

fn Assembly.next_in_order(edit self) -> List<u8>? {
  claim @handed_on == old @handed_on + (result else [])

  bytes = try @early.swap_remove(@next)
  @hash.add(bytes)
  @handed_on = proof_only(@handed_on + bytes)
  @next += 1
  bytes
}

fn Assembly.is_complete(self) -> Bool { @next == wire.block_count(@offer.size) }

fn Assembly.matches_digest(self) -> Bool {
  claim result == (sha256.sha256_of(@handed_on) == @offer.digest)

  @hash.digest() == @offer.digest
}
