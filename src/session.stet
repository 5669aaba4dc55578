// A run's exchange with the server, which gets its asks across and brings back the answers.
import settings
import sha256
import tasks
import ./gaps
import ./link { CallError, Link, ask_again_after }
import ./listing { Name }
import ./wire { Answer, Ask, Offer, Tag }

// How many asks may be on their way. A long list then takes few round trips, and the
// acknowledgments don't queue behind it on the way up.
const window = 16 * wire.max_asks_at_once

// With nothing to ask, it still calls this often, and so learns if the server has restarted.
const call_interval = 1s

// The server no longer knows this run. The session has started again, with nothing asked.
pub data Forgotten {}

Forgotten is Shown {
  fn text(self) -> LogLine { "the server has forgotten this run" }
}

pub data BadList {}

BadList is Shown {
  fn text(self) -> LogLine {
    "the server's list is damaged, or has a name that isn't allowed"
  }
}

pub type Session {
  link: Link,
  folder: Text,  // or empty for the whole served folder
  pub files_done: u16 = 0,
  heard: Size? = none,  // how many asks the server has taken, once it has started the run
  unheard: Deque<Ask> = Deque(),
  on_their_way: Size = 0,  // of those
  repeat_at: Duration = 0s,
}

pub fn Session.open(server: settings.Peer, folder: Str) -> Session {
  Session { link: Link.open(server), folder }
}

pub fn Session.now(self) -> Duration { @link.now() }

pub fn Session.say_goodbye(self) { @link.send(:goodbye) }

pub fn Session.ask(edit self, ask: Ask) { @unheard.push_back(ask) }

// Returns the answers in the next block, or none at all if something else comes, or nothing in
// time.
pub fn Session.listen(edit self, limit: Duration) -> List<Answer> fails CallError | Forgotten {
  if not tasks.yield_now() { fail CallError.interrupted }
  @link.check_patience()
  @speak()
  reply = @link.receive(min(limit, @repeat_at - @now())) else return []
  match reply {
    :new_token => @repeat_at = @now()
    :heard(count) => @note_heard(count)
    :block(arrival) => {
      answers = wire.unpack(arrival.bytes) catch _ { return [] }
      @link.send(:ack(arrival.ack))

      // Only a block counts, since a line may carry short datagrams and drop all the long ones.
      @link.renew_patience()
      return answers
    }
    :no_such_run => {
      @link.take_new_ticket()
      (@heard, @unheard, @on_their_way, @repeat_at) = (none, Deque(), 0, @now())
      fail Forgotten {}
    }
    :preparing | :offer(_) => {}  // Those are for a fetch.
  }

  []
}

fn Session.speak(edit self) {
  if @now() >= @repeat_at {
    @on_their_way = 0
    @send_more()
  }

  // While some asks are on their way, the rest wait until they fill a datagram.
  while @heard is not none and @on_their_way < window {
    least = if @on_their_way == 0 { 1 } else { wire.max_asks_at_once }
    if @unheard.size - @on_their_way < least { break }
    @send_more()
  }
}

fn Session.send_more(edit self) {
  if @on_their_way == 0 { @put_off_repeat() }
  heard = @heard else return @link.send(:sync(@link.token, @folder))
  count = min(@unheard.size - @on_their_way, wire.max_asks_at_once)
  asks = List.filled_by(count, at => @unheard[@on_their_way + at])
  @link.send(:asks(heard + @on_their_way, @files_done, asks))
  @on_their_way += count
}

fn Session.put_off_repeat(edit self) {
  is_waiting = @heard is none or not @unheard.is_empty()
  @repeat_at = @now() + if is_waiting { ask_again_after } else { call_interval }
}

fn Session.note_heard(edit self, count: Size) {
  newly = count - (@heard else 0)
  if newly < 0 or newly > @unheard.size { return }  // It's a late reply, or a false one.
  @heard = count
  for _ in 0..newly { @unheard.pop_front() }
  @on_their_way = max(@on_their_way - newly, 0)
  if newly > 0 { @put_off_repeat() }
}

// Call it whenever the session has just started. The names are those of files 1, 2 and so on.
pub fn Session.fetch_list(edit self) -> List<Name> fails CallError | BadList {
  loop {
    list = @receive_list() catch Forgotten(_) { continue }
    return listing.decode(list) else fail BadList {}
  }
}

const list_tag = Tag { file: wire.list_number, attempt: 0 }

fn Session.receive_list(edit self) -> List<u8> {
  claim if succeeds {
    last Session.wait_for_list_offer returned offer and sha256.sha256_of(result) == offer.digest
  }

  @ask(Ask { tag: list_tag, wish: :offer })
  offer = @wait_for_list_offer()
  if offer.size > listing.max_size { fail BadList {} }

  @ask(Ask { tag: list_tag, wish: :whole })
  var list = List.filled(offer.size, u8(0)), missing = gaps.all_of(offer.size)
  while not missing.is_empty() {
    for answer in @listen(forever) {
      :piece(from, bytes) = answer.news else continue
      if answer.tag != list_tag or from > list.size - bytes.size { fail BadList {} }
      for at, byte in bytes { list[from + at] = byte }
      missing = gaps.filled(missing, from, from + bytes.size)
    }
  }

  if sha256.sha256(list) != offer.digest { fail BadList {} }
  list
}

fn Session.wait_for_list_offer(edit self) -> Offer {
  loop {
    for answer in @listen(forever) {
      if answer.news is :offer(offer) { return offer }
      if answer.news is :refusal(refusal) { fail CallError.refused(refusal) }
    }
  }
}
