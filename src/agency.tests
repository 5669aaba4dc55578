// A simulated agency for tests: shops' lines, the advisers behind them, and the real dispatcher.
// It checks the allowances and the blocks at every turn.
import random { Rng }
import ./dispatcher { Dispatcher }
import ./download { DownloadId }
import ./groups { GroupId }
import ./wire { Ack }

const turn = 2ms
const datagram_size = 1225

// A first-in, first-out queue in front of a link.
pub data Line {
  kilobits: Int,
  buffer: Duration = 200ms,
  distance: Duration = 15ms,  // one way
  loss: F64 = 0.0,            // in each direction
  jitter: Duration = 1ms,     // after the queue, and for each adviser separately
  free_at: Duration = 0s,
  dropped: Int = 0,
}

pub data Adviser {
  id: DownloadId,
  line: Int,
  clock: u32,
  blocks: Size,
  is_asleep: Bool = false,
  sent: Int = 0,
  received: Set<Size> = Set(),
  last_arrival: Duration = 0s,
}

data Reply { at: Duration, to: DownloadId, ack: Ack }

pub type Agency {
  pub lines: List<Line>,
  pub advisers: List<Adviser> = [],
  pub dispatcher: Dispatcher,
  pub now: Duration = 0s,
  rng: Rng,
  replies: Heap<Reply> = Heap(),
  budgets: Map<GroupId, Int> = Map(),  // in millionths of a byte
}

pub fn Agency.new(take lines: List<Line>, seed: Int = 1) -> Agency {
  Agency { lines, dispatcher: Dispatcher(seed), rng: random.stream(seed, 1) }
}

// Starts `count` downloads on a line. Each adviser's clock shows a different time.
pub fn Agency.start(edit self, line: Int, count: Int, blocks: Size = 10_000_000) {
  for _ in 0..count {
    id = @dispatcher.start(blocks, @now)
    @advisers.push(Adviser { id, line, clock: u32.wrap(@rng.next()), blocks })
  }
}

pub fn Agency.run(edit self, time: Duration) {
  for _ in 0..time / turn { @take_turn() }
}

// Time passes, but the server gets no turn.
pub fn Agency.stall(edit self, time: Duration) {
  for _ in 0..time / turn { @pass_time() }
}

// How much of a line's capacity is put to use in the next `time`, as a percentage.
pub fn Agency.run_and_measure(edit self, line: Int, time: Duration) -> Int {
  before = @delivered(line)
  @run(time)
  (@delivered(line) - before) * datagram_size * 8 * 100 / (@lines[line].kilobits * time.ms())
}

pub fn Agency.queue(self, line: Int) -> Duration { max(@lines[line].free_at - @now, 0s) }

fn Agency.delivered(self, line: Int) -> Int {
  @advisers.sum(adviser => if adviser.line == line { Int(adviser.received.size) } else { 0 })
}

fn Agency.adviser(self, id: DownloadId) -> edit Adviser { @advisers[Int(id) - 1] }

fn is_sooner(a: Reply, b: Reply) -> Bool { a.at < b.at }

fn Agency.pass_time(edit self) {
  @now += turn
  for id, group in @dispatcher.groups.by_id {
    edit budget = @budgets.get_or_insert(id, 0)
    rate = group.allowance.rate
    budget = min(budget + rate * turn.micros(), rate * 10_000 + datagram_size * 1_000_000)
  }
}

fn Agency.take_turn(edit self) {
  @pass_time()
  while @replies.peek() is some(first) and first.at <= @now {
    reply = @replies.pop(is_sooner) else break
    if @dispatcher.downloads.has(reply.to) {
      @dispatcher.acknowledge(reply.to, reply.ack, reply.at)
    }
  }

  for id in @dispatcher.finished(@now) {
    expect @adviser(id).is_asleep or @adviser(id).received.size == @adviser(id).blocks
    @dispatcher.end(id)
  }

  _ = @dispatcher.adjust(@now)
  for parcel in @dispatcher.dispatch(@now) {
    edit budget = @budgets.get_or_insert(@dispatcher.groups.seats[parcel.to].group, 0)
    budget -= datagram_size * 1_000_000
    expect budget >= 0
    @carry(parcel.to, parcel.block)
  }
}

fn Agency.carry(edit self, to: DownloadId, block: Size) {
  edit adviser = @advisers[Int(to) - 1]
  edit line = @lines[adviser.line]
  adviser.sent += 1
  if @rng.chance(line.loss) { return }
  if line.free_at - @now > line.buffer {
    line.dropped += 1
    return
  }

  line.free_at = max(line.free_at, @now) + datagram_size * 8 * 1ms / line.kilobits
  jitter = @rng.below(line.jitter.micros() + 1) * 1us
  arrival = max(line.free_at + line.distance + jitter, adviser.last_arrival)
  if adviser.is_asleep { return }
  adviser.last_arrival = arrival
  adviser.received.add(block)
  if @rng.chance(line.loss) { return }

  ack = Ack { block, sent: wire.stamp(@now), received: wire.stamp(arrival) +% adviser.clock }
  @replies.push(Reply { at: arrival + line.distance, to, ack }, is_sooner)
}

// The numbers of the downloads in each group, in order.
pub fn Agency.groups(self) -> List<List<Int>> {
  @dispatcher.groups.rosters().map((_, members) => members.map(id => Int(id)).sorted()).sorted()
}

// Whether some group has members on different lines.
pub fn Agency.has_mixed_group(self) -> Bool {
  @dispatcher.groups.rosters().any((_, members) => {
    members.any(id => @adviser(id).line != @adviser(members[0]).line)
  })
}
