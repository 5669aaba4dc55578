// A simulated agency for tests: shops' lines, the advisers behind them, and the real dispatcher.
// It checks the allowances and the blocks at every turn.
import random { Rng }
import ./dispatcher { Dispatcher }
import ./download { DownloadId }
import ./groups { GroupId }
import ./seal { Seal }
import ./wire { Ack }

const turn = 2ms
const datagram_size = 1232

// A first-in, first-out queue in front of a link.
pub data Line {
  kilobits: Int,
  buffer: Duration = 200ms,
  distance: Duration = 15ms,  // one way
  loss: F64 = 0.0,            // in each direction
  jitter: Duration = 1ms,     // after the queue, and for each adviser separately
  is_policed: Bool = false,   // It drops what a queue would, but delays nothing.
  is_cut: Bool = false,       // It drops everything, both ways.
  codel: CoDel? = none,
  budget: Budget? = none,  // It's policed at intervals, and has no queue.
  free_at: Duration = 0s,
  reached: Int = 0,  // how many blocks came to it
  dropped: Int = 0,
}

// Queues a block that comes at `time`. Returns when it has crossed the link, unless it's dropped.
fn Line.pass(edit self, time: Duration) -> Duration? {
  @reached += 1
  if edit @budget is some(budget) {
    if budget.spend(@kilobits, time) { return time }
    @dropped += 1
    return none
  }

  if @free_at - time > @buffer or @sheds(time) {
    @dropped += 1
    return none
  }

  @free_at = max(@free_at, time) + @block_time()
  if @is_policed { time } else { @free_at }
}

fn Line.block_time(self) -> Duration { datagram_size * 8 * 1ms / @kilobits }

// Whether CoDel will drop a block that comes at `time`, when its turn comes. It leaves alone a
// queue of one block.
fn Line.sheds(edit self, time: Duration) -> Bool {
  wait = max(@free_at - time, 0s)
  is_above_target = wait >= 5ms and wait > @block_time()
  edit codel = @codel else return false
  codel.drops(is_above_target, time + wait)
}

fn Line.percent_used(self, blocks: Int, time: Duration) -> Int {
  blocks * datagram_size * 8 * 100 / (@kilobits * time.ms())
}

// At the start of each interval, it's set to what the line carries in one. What was left is lost.
pub data Budget { interval: Duration, renewed_at: Duration, bytes: Int = 0 }

// Takes off a block that comes at `time`. Returns false if too little is left.
fn Budget.spend(edit self, kilobits: Int, time: Duration) -> Bool {
  if time - @renewed_at >= @interval {
    @renewed_at += (time - @renewed_at).round_down(@interval)
    @bytes = kilobits * @interval.ms() / 8
  }

  if @bytes < datagram_size { return false }
  @bytes -= datagram_size
  true
}

// As in RFC 8289, with an interval of 100 ms.
pub data CoDel {
  above_since: Duration? = none,
  is_dropping: Bool = false,
  drop_at: Duration = 0s,
  count: Int = 0,
  first_count: Int = 0,
}

fn CoDel.drops(edit self, is_above_target: Bool, now: Duration) -> Bool {
  @above_since = if is_above_target { @above_since else now } else { none }
  if now - (@above_since else now) < 100ms {
    @is_dropping = false
    return false
  }

  if @is_dropping {
    if now < @drop_at { return false }
    @count += 1
  } else {
    recent = @count - @first_count
    @count = if recent > 1 and now - @drop_at < 1600ms { recent } else { 1 }
    (@is_dropping, @first_count, @drop_at) = (true, @count, now)
  }

  @drop_at += 100s / (@count * 1_000_000).isqrt()
  true
}

type Tenths = Int where 0 <= it <= 50  // of a second
type Copies = Int where 1 <= it <= 10

// How a caller acknowledges its blocks. By default it's honest.
pub data Conduct {
  fills_gaps: Bool = false,  // It also acknowledges those it missed, going by the next that it got.
  hides_delays: Bool = false,
  copies: Copies = 1,          // of each acknowledgment
  redates: Bool = false,       // It says that each block took no time at all.
  hoards_for: Tenths = 0,      // It saves them up, and sends them all at once.
  feigns_cuts_of: Tenths = 0,  // It answers for 200 ms, and then ignores its blocks for this long.
}

fn Conduct.answers_at(self, arrival: Duration) -> Duration {
  period = 100ms * @hoards_for
  if period == 0s { arrival } else { arrival.round_down(period) + period }
}

pub data Adviser {
  id: DownloadId,
  line: Int,
  clock: u32,
  blocks: Size,
  conduct: Conduct,
  is_asleep: Bool = false,
  sent: Int = 0,
  received: Set<Size> = Set(),
  last_arrival: Duration = 0s,
  next_expected: Size = 0,
}

// What it says when a block comes, which an honest caller would answer with just `truth`.
fn Adviser.answers(edit self, truth: Ack, arrival: Duration, heard_at: Duration) -> List<Ack> {
  if arrival % (200ms + 100ms * @conduct.feigns_cuts_of) >= 200ms { return [] }
  var ack = truth
  if @conduct.redates { ack.sent = wire.stamp(heard_at) }
  if @conduct.hides_delays { ack.received = ack.sent }
  var acks = List.filled(@conduct.copies, ack)
  if @conduct.fills_gaps {
    for block in @next_expected..ack.block { acks.grow_by(@conduct.copies, Ack { ..ack, block }) }
  }

  @next_expected = max(@next_expected, ack.block + 1)
  acks
}

data Reply { at: Duration, to: DownloadId, ack: Ack }

pub type Agency {
  pub lines: List<Line>,
  pub head_office: Line? = none,  // every block waits in its queue first
  pub advisers: List<Adviser> = [],
  pub dispatcher: Dispatcher,
  pub now: Duration = 0s,
  rng: Rng,
  replies: Heap<Reply> = Heap(),
  budgets: Map<GroupId, Int> = Map(),  // in millionths of a byte
}

pub fn Agency.new(take lines: List<Line>, seed: Int = 1) -> Agency {
  Agency { lines, dispatcher: Dispatcher(seed), rng: random.stream(seed, 1) }
}

// Starts `count` downloads on a line. Each adviser's clock shows a different time.
pub fn Agency.start(
  edit self,
  line: Int,
  count: Int,
  blocks: Size = 10_000_000,
  conduct: Conduct = Conduct {},
  is_open: Bool = false,
  is_urgent: Bool = false,
) {
  for _ in 0..count {
    id = @dispatcher.start(blocks, Seal(), @now, is_open, is_urgent)
    @advisers.push(Adviser { id, line, clock: u32.wrap(@rng.next()), blocks, conduct })
  }
}

// An open download's adviser asks for more blocks, so that this many are waiting to be sent.
pub fn Agency.top_up(edit self, adviser: Size, waiting: Size) {
  id = @advisers[adviser].id
  more = Size.of(waiting - @dispatcher.downloads[id].ledger.unsent()) else return
  @dispatcher.extend(id, more)
  @advisers[adviser].blocks += more
}

// Starts one fetch on a line of its own. The server has been up for a while by then.
pub fn lone_fetch(line: Line, bytes: Size, seed: Int) -> Agency {
  var agency = Agency([line], seed)
  agency.stall(agency.rng.below(60_000) * 1ms)
  agency.start(0, 1, blocks: wire.block_count(bytes))
  agency
}

// Starts `counts[line]` downloads on each line, at random times within a second. The server has
// been up for a while by then.
pub fn Agency.start_within_a_second(edit self, counts: [Int]) {
  @stall(@rng.below(60_000) * 1ms)
  var starts = List<(Int, Int)>()
  for line, count in counts {
    for _ in 0..count { starts.push((@rng.below(1s / turn), line)) }
  }

  for step in 0..1s / turn {
    for (at, line) in starts {
      if at == step { @start(line, 1) }
    }

    @take_turn()
  }
}

pub fn Agency.run(edit self, time: Duration) {
  for _ in 0..time / turn { @take_turn() }
}

// Runs with a line cut.
pub fn Agency.cut(edit self, line: Int, time: Duration) {
  @lines[line].is_cut = true
  @run(time)
  @lines[line].is_cut = false
}

// Time passes, but the server gets no turn.
pub fn Agency.stall(edit self, time: Duration) {
  for _ in 0..time / turn { @pass_time() }
}

// How much of a line's capacity is put to use in the next `time`, as a percentage.
pub fn Agency.run_and_measure(edit self, line: Int, time: Duration) -> Int {
  before = @delivered(line)
  @run(time)
  @lines[line].percent_used(@delivered(line) - before, time)
}

pub fn Agency.queue(self, line: Int) -> Duration { max(@lines[line].free_at - @now, 0s) }

fn Agency.delivered(self, line: Int) -> Int {
  @advisers.sum(adviser => if adviser.line == line { Int(adviser.received.size) } else { 0 })
}

fn Agency.adviser(self, id: DownloadId) -> edit Adviser { @advisers[Int(id) - 1] }

// Answers to blocks that arrive together stay in order.
fn is_sooner(a: Reply, b: Reply) -> Bool { (a.at, a.ack.sent) < (b.at, b.ack.sent) }

fn Agency.pass_time(edit self) {
  @now += turn
  for id, group in @dispatcher.groups.by_id {
    edit budget = @budgets.get_or_insert(id, 0)
    rate = group.allowance.rate
    budget = min(budget + rate * turn.micros(), rate * 10_000 + datagram_size * 1_000_000)
  }
}

fn Agency.take_turn(edit self) {
  @pass_time()
  while @replies.peek() is some(first) and first.at <= @now {
    reply = @replies.pop(is_sooner) else break
    is_cut = @lines[@adviser(reply.to).line].is_cut
    if @dispatcher.downloads.has(reply.to) and not is_cut { @hear(reply) }
  }

  for id in @dispatcher.finished(@now) {
    expect @adviser(id).received.size == @adviser(id).blocks or @may_be_given_up(@adviser(id))
    @dispatcher.end(id)
  }

  _ = @dispatcher.adjust(@now)
  for parcel in @dispatcher.dispatch(@now) {
    edit budget = @budgets.get_or_insert(@dispatcher.groups.seats[parcel.to].group, 0)
    budget -= datagram_size * 1_000_000
    expect budget >= 0
    @carry(parcel.to, parcel.block)
  }
}

// No answer with a changed stamp counts, one that feigns cuts may ignore every try, and one that
// hides its delays can shut others out.
fn Agency.may_be_given_up(self, adviser: Adviser) -> Bool {
  adviser.is_asleep
    or adviser.conduct.redates
    or adviser.conduct.feigns_cuts_of > 0
    or @advisers.any(other => other.line == adviser.line and other.conduct.hides_delays)
}

// A block counts as delivered only if it was, and only once.
fn Agency.hear(edit self, reply: Reply) {
  Reply { at, to, ack } = reply
  was_owed = @dispatcher.downloads[to].ledger.owes(ack.block)
  meter = copy @dispatcher.downloads[to].meter
  @dispatcher.acknowledge(to, ack, at)
  if was_owed and not @dispatcher.downloads[to].ledger.owes(ack.block) {
    expect @adviser(to).received.has(ack.block)
  } else {
    expect @dispatcher.downloads[to].meter == meter
  }
}

fn Agency.carry(edit self, to: DownloadId, block: Size) {
  edit adviser = @advisers[Int(to) - 1]
  edit line = @lines[adviser.line]
  adviser.sent += 1
  if line.is_cut or @rng.chance(line.loss) { return }
  var left = @now
  if edit @head_office is some(first) { left = first.pass(@now) else return }
  crossed = line.pass(left) else return
  jitter = @rng.below(line.jitter.micros() + 1) * 1us
  arrival = max(crossed + line.distance + jitter, adviser.last_arrival)
  if adviser.is_asleep { return }
  adviser.last_arrival = arrival
  adviser.received.add(block)
  if @rng.chance(line.loss) { return }

  sent = wire.stamp(@now)
  receipt = @dispatcher.downloads[to].seal.receipt(block, sent)
  truth = Ack { block, sent, receipt, received: wire.stamp(arrival) +% adviser.clock }
  at = adviser.conduct.answers_at(arrival) + line.distance
  for ack in adviser.answers(truth, arrival, at) { @replies.push(Reply { at, to, ack }, is_sooner) }
}

// The numbers of the downloads in each group, in order.
pub fn Agency.groups(self) -> List<List<Int>> {
  @dispatcher.groups.rosters().map((_, members) => members.map(id => Int(id)).sorted()).sorted()
}

// Whether some group has members on different lines.
pub fn Agency.has_mixed_group(self) -> Bool {
  @dispatcher.groups.rosters().any((_, members) => {
    members.any(id => @adviser(id).line != @adviser(members[0]).line)
  })
}

// What became of one shop's downloads over some time. Only new blocks count as use.
pub data Outcome {
  percent_used: Int,
  percent_dropped: F64,
  fewest_blocks: Int,  // that any of its advisers received
  most_blocks: Int,
  mixed_for: Duration,  // how long any of them was grouped with an adviser of a faster shop
}

pub data Survey {
  shops: List<Outcome>,
  head_office_percent_used: Int?,
  groupings: List<List<List<Int>>>,  // the lines of each group's members, every 100 ms
}

pub fn Survey.last_grouping(self) -> List<List<Int>> { @groupings[@groupings.size - 1] }

pub fn Agency.survey(edit self, time: Duration) -> Survey {
  lines_before = @lines
  blocks_before = @advisers.map(adviser => Int(adviser.received.size))
  var groupings = List<List<List<Int>>>()
  for _ in 0..time / 100ms {
    @run(100ms)
    groupings.push(@groups().map(group => group.map(id => @advisers[id - 1].line).sorted()))
  }

  var blocks = List.filled(@lines.size, List<Int>())
  for at, adviser in @advisers {
    blocks[adviser.line].push(adviser.received.size - blocks_before[at])
  }

  shops = List.filled_by(@lines.size, at => {
    line = @lines[at]
    dropped = line.dropped - lines_before[at].dropped
    mixed = groupings.count(groups => groups.any(group => {
      group.has(at) and group.any(other => @lines[other].kilobits > line.kilobits)
    }))

    Outcome {
      percent_used: line.percent_used(blocks[at].sum(), time),
      percent_dropped: F64(dropped * 100) / F64(line.reached - lines_before[at].reached),
      fewest_blocks: blocks[at].min() else panic("a shop has advisers"),
      most_blocks: blocks[at].max() else panic("a shop has advisers"),
      mixed_for: 100ms * mixed,
    }
  })

  all_blocks = blocks.sum(shop => shop.sum())
  Survey {
    shops,
    head_office_percent_used: @head_office.map(line => line.percent_used(all_blocks, time)),
    groupings,
  }
}
