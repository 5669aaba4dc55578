// The caller's side, which downloads one file, checks it and saves it.
import io
import settings
import sha256 { Sha256 }
import tasks
import ./link { Arrival, CallError, Link, Reply, ask_again_after }
import ./wire { Offer }

// A block that's further ahead than this is dropped, which bounds the memory for early ones.
const max_blocks_ahead = 32_768

// Leaves `out` as it was unless the whole file arrives and matches its digest.
pub fn fetch(server: settings.Peer, name: Str, out: Path, is_urgent: Bool) -> Offer {
  claim never uses files except [io.save_with]
  claim io.save_with.calls.size <= 1
  claim if succeeds { io.save_with(path: out) returned _ }

  // However it ends, the last thing that it says to the server is goodbye.
  claim Link.send never called or last Link.send(_, message) returned _ and message is :goodbye

  var call = Call { link: Link.open(server), name, is_urgent }
  offer = save_file(edit call, out) catch e {
    as_cleanup(() => call.link.send(:goodbye))
    fail e
  }

  call.link.send(:goodbye)
  offer
}

fn save_file(edit call: Call, out: Path) -> Offer {
  offer = call.wait_for_offer()

  io.save_with(out, add => {
    // The old copy is replaced only if this succeeds.
    claim if succeeds {
      receive_file(offer: offer) returned _ and receive_file.calls.size == 1
    }

    receive_file(edit call, offer, add)
  })

  offer
}

fn receive_file(edit call: Call, offer: Offer, add: fn([u8]) fails io.Error) {
  // What's written is just what the assembly hands on, once each and in order.
  claim before write(bytes, _) {
    last Assembly.next_in_order(assembly) returned some(next)
      and bytes == next
      and write.calls.size + 1 == assembly.next
  }

  // It succeeds only if all of that was written, and has the offer's size and digest.
  claim if succeeds {
    last Assembly.matches_digest(assembly) returned true
      and write.calls.size == assembly.next
      and write never failed
      and assembly.handed_on.size == offer.size
      and sha256.sha256_of(assembly.handed_on) == offer.digest
  }

  var assembly = Assembly { offer }
  while not assembly.is_complete() {
    invariant write.calls.size == assembly.next and assembly.offer == offer

    block = call.wait_for_block(offer)
    if assembly.accept(block.ack.block, block.bytes) { call.link.send(:ack(block.ack)) }
    while assembly.next_in_order() is some(bytes) {
      invariant write.calls.size == assembly.next and assembly.offer == offer

      write(bytes, add)
    }
  }

  if not assembly.matches_digest() { fail CallError.changed }
}

// A claim can't name a parameter's calls, so `add` is only ever called through this.
fn write(bytes: [u8], add: fn([u8]) fails io.Error) { add(bytes) }

// One download's exchange with the server.
type Call { link: Link, name: Text, is_urgent: Bool, ask_at: Duration = 0s }

// A block that comes first means that the offer was lost, and the next request will bring it again.
fn Call.wait_for_offer(edit self) -> Offer {
  loop {
    some(:offer(offer)) = @listen() else continue
    @link.renew_patience()
    return offer
  }
}

fn Call.wait_for_block(edit self, offer: Offer) -> Arrival {
  loop {
    reply = @listen() else continue
    if reply is :offer(again) and again != offer { fail CallError.changed }
    :block(arrival) = take reply else continue
    @ask_at = @link.now() + ask_again_after
    @link.renew_patience()
    return arrival
  }
}

// Returns the next reply, if one comes. It repeats the request whenever the server has been quiet.
fn Call.listen(edit self) -> Reply? {
  @link.check_patience()
  if tasks.is_canceled() { fail CallError.interrupted }
  if @link.now() >= @ask_at {
    token = @link.token
    @link.send(if @is_urgent { :urgent_request(token, @name) } else { :request(token, @name) })
    @ask_at = @link.now() + ask_again_after
  }

  reply = try @link.receive(@ask_at - @link.now())
  if reply is :new_token { @ask_at = @link.now() }
  if reply is :preparing { @link.renew_patience() }
  reply
}

// Puts blocks back in order, and works out the digest of what it hands on.
type Assembly {
  offer: Offer,
  next: Size = 0,
  early: Map<Size, List<u8>> = Map(),
  hash: Sha256 = Sha256(),
  handed_on: ProofOnly<List<u8>> = proof_only([]),
}
  claim @hash.has_input(@handed_on)
  claim @next <= wire.block_count(@offer.size)
  claim @handed_on.size == min(@next * wire.block_size, @offer.size)
  claim every number, bytes in @early {
    number < wire.block_count(@offer.size) and bytes.size == wire.size_of_block(@offer.size, number)
  }

// Returns whether the block is now in hand, and so may be acknowledged.
fn Assembly.accept(edit self, number: Size, take bytes: List<u8>) -> Bool {
  if number >= wire.block_count(@offer.size) or number - @next >= max_blocks_ahead { return false }
  if bytes.size != wire.size_of_block(@offer.size, number) { return false }
  if number >= @next { @early[number] = bytes }
  true
}

fn Assembly.next_in_order(edit self) -> List<u8>? {
  claim @handed_on == old @handed_on + (result else [])

  bytes = try @early.swap_remove(@next)
  @hash.add(bytes)
  @handed_on = proof_only(@handed_on + bytes)
  @next += 1
  bytes
}

fn Assembly.is_complete(self) -> Bool { @next == wire.block_count(@offer.size) }

fn Assembly.matches_digest(self) -> Bool {
  claim result == (sha256.sha256_of(@handed_on) == @offer.digest)

  @hash.digest() == @offer.digest
}
