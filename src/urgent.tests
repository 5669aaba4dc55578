// An urgent download goes first in its group, and harms nobody else.
import ./agency { Agency, Line }
import ./lines { Distance, usual_line }
import ./wire

fn Agency.run_until_grouped(edit self) {
  began = @now
  while @groups().size > 1 {
    @run(100ms)
    expect @now - began < 1m
  }
}

// A group of ordinary downloads and then urgent ones, which have had time to take their share.
fn grouped(its_line: Line, ordinary: Int, urgent: Int, seed: Int) -> Agency {
  var agency = Agency([its_line], seed)
  agency.start(0, ordinary)
  agency.start(0, urgent, is_urgent: true)
  agency.run_until_grouped()
  agency.run(5s)
  agency
}

// How many blocks each adviser receives in the next `time`.
fn Agency.run_and_count(edit self, time: Duration) -> List<Int> {
  before = @advisers.map(adviser => Int(adviser.received.size))
  @run(time)
  List.filled_by(before.size, at => @advisers[at].received.size - before[at])
}

fn are_within(percent: Int, counts: [Int]) -> Bool {
  sorted = counts.sorted()
  sorted[0] * 100 >= sorted[sorted.size - 1] * (100 - percent)
}

test "urgent members share nearly all of the allowance, and the others keep the least rate" {
  var agency = grouped(usual_line, 5, each(1, 3), each(1..=3))
  blocks = agency.run_and_count(8s)
  expect blocks[5..].sum() * 100 >= blocks.sum() * 90 and are_within(15, blocks[5..])
  expect blocks[..5].all(count => count >= 9)
}

// It may take only a little more than it has been receiving.
test "the ordinary members share equally what an urgent one can't use yet" {
  var agency = Agency([usual_line], seed: each(1..=3))
  agency.start(0, 9)
  agency.start(0, 1, is_urgent: true)
  agency.run_until_grouped()

  // Those that were slower while they were apart have to catch up first.
  agency.run(1s)
  for _ in 0..10 {
    if agency.dispatcher.downloads.any((_, each) => each.standing is :catching_up) {
      agency.run(100ms)
    }
  }

  before = agency.advisers.map(adviser => adviser.sent)
  expect agency.run_and_measure(0, 1s) >= 90
  sent = List.filled_by(9, at => agency.advisers[at].sent - before[at]).sorted()
  expect sent[0] > 20 and are_within(10, sent)
}

test "downloads that are all urgent become one group, and end together" {
  var agency = Agency([usual_line], seed: each(1..=3))
  agency.start(0, 4, blocks: wire.block_count(5_000_000), is_urgent: true)
  agency.run(35s)
  expect agency.groups() == [[1, 2, 3, 4]]
  agency.run(20s)
  expect agency.dispatcher.downloads.is_empty()
}

test "an urgent download that's alone in its group is paced as an ordinary one is" {
  // Callers stay apart on this line, since it has no queue.
  policed = Line { ..usual_line, buffer: 50ms, is_policed: true }
  (its_line, neighbors) = each((usual_line, 0), (policed, 2))
  var agencies = [Agency([its_line]), Agency([its_line])]
  for at, edit agency in agencies {
    agency.start(0, neighbors)
    agency.start(0, 1, is_urgent: at == 0)
  }

  for _ in 0..30 {
    expect agencies[0].run_and_count(1s) == agencies[1].run_and_count(1s)
  }
}

test "the others soon take up the room when the last urgent member ends or falls silent" {
  ordinary = each(1, 5, 20)
  var agency = grouped(usual_line, ordinary, 1, each(1..=3))
  agency.run(3s)
  dropped = agency.lines[0].dropped
  if each(true, false) {
    agency.dispatcher.end(agency.advisers[ordinary].id)
  } else {
    agency.advisers[ordinary].is_asleep = true
  }

  agency.run(5s)
  expect agency.run_and_measure(0, 2s) >= 80
  expect agency.lines[0].dropped - dropped <= 20
}

test "a line that becomes crowded isn't flooded by members that keep starting afresh" {
  var agency = grouped(usual_line, 5, 1, each(1..=3))
  agency.lines[0] = Line { ..agency.lines[0], kilobits: each(128, 160, 256), buffer: 1s }
  agency.run(15s)
  outcome = agency.survey(45s).shops[0]
  expect outcome.percent_dropped < 3.0
    and outcome.percent_used >= 80
    and outcome.fewest_blocks >= 45
}

test "an urgent member doesn't lengthen its line's queue" {
  var agency = grouped(usual_line, 5, 1, each(1..=3))
  for _ in 0..400 {
    agency.run(100ms)
    expect agency.queue(0) < 120ms
  }
}

// With seeds 21 and 58, a pause puts the slow shop in the urgent download's group.
test "an urgent download takes nothing from a slow shop behind the same full head office" {
  set_time_limit(120s)
  (kilobits, seed) = each(
    (1_000, 1),
    (1_000, 2),
    (1_000, 3),
    (1_000, 21),
    (3_000, 1),
    (3_000, 2),
    (3_000, 3),
    (3_000, 58),
  )
  var agency =
    Agency([Line { ..usual_line, kilobits: 16_000 }, Line { ..usual_line, kilobits }], seed)
  agency.head_office = Line { kilobits: 10_000 }
  agency.start(0, 4)
  agency.start(1, 3)
  agency.run(20s)
  agency.start(0, 1, is_urgent: true)
  agency.run(10s)
  survey = agency.survey(60s)
  expect survey.shops[0].most_blocks > 10 * survey.shops[0].fewest_blocks
  expect survey.shops[1].percent_used >= 80 and survey.shops[1].mixed_for <= 5s
}

test "a group stays whole, and its line full, for as long as an urgent member goes first" {
  set_time_limit(120s)
  its_line =
    each(usual_line, Line { ..usual_line, loss: 0.03 }, Line { ..usual_line, distance: 150ms })
  var agency = grouped(its_line, 5, 1, each(1..=2))
  survey = agency.survey(70s)
  expect survey.groupings.all(groups => groups.size == 1)
  expect survey.shops[0].percent_used >= 90 and survey.shops[0].fewest_blocks >= 70
}

test "a latecomer joins a group whose urgent member goes first, and nobody is left behind" {
  var agency = grouped(usual_line, 5, 1, each(1..=5))
  agency.start(0, 1, is_urgent: each(true, false))
  for _ in 0..100 {
    agency.run(100ms)
    expect agency.groups()[0].size >= 6
  }

  expect agency.groups().size == 1
}

test "a wrong group is parted, though its ordinary members get a block a second" {
  var agency = grouped(usual_line, 5, 1, each(1..=3))
  (mover, kilobits) = each((0, 4_000), (2, 300), (5, 300), (5, 50_000))
  agency.lines.push(Line { kilobits })
  agency.advisers[mover].line = 1
  agency.run(30s)
  expect not agency.has_mixed_group()
}

// The line is so slow that a pause of the urgent member seldom shows anything.
test "members aren't kept waiting behind an urgent one whose queue they aren't in" {
  var agency = grouped(usual_line, 5, 1, each(1..=8))
  agency.lines.push(Line { kilobits: 500 })
  agency.advisers[5].line = 1
  agency.run(20s)
  expect not agency.has_mixed_group()
}

// Shops that have been busy for 20 seconds. Each has five advisers who fetch 8 MB, and a little
// more for a run's framing.
fn busy_shops(count: Size, seed: Int) -> Agency {
  var agency = Agency(List.filled(count, usual_line), seed)
  for shop in 0..count { agency.start(shop, 5, blocks: wire.block_count(8_100_000)) }
  agency.run(20s)
  agency
}

fn Agency.fetch(edit self, bytes: Size, is_urgent: Bool = true) {
  @start(0, 1, blocks: wire.block_count(bytes), is_urgent: is_urgent)
}

fn Agency.is_fetching(self, adviser: Size) -> Bool {
  @dispatcher.downloads.has(@advisers[adviser].id)
}

// The agency checks that a download which ends has all of its blocks.
test "in a busy shop an urgent brochure takes under 30 seconds, and an ordinary one over 65" {
  set_time_limit(120s)
  (is_urgent, time) = each((true, 30s), (false, 65s))
  var agency = busy_shops(1, each(1..=3))
  agency.fetch(6_000_000, is_urgent)
  agency.run_until_grouped()
  expect agency.groups() == [[1, 2, 3, 4, 5, 6]]
  agency.run(20s + time - agency.now)
  expect agency.is_fetching(5) != is_urgent

  agency.run(110s - agency.now)
  expect agency.dispatcher.downloads.is_empty()
  expect agency.lines[0].dropped * 100 < agency.lines[0].reached
}

test "two urgent brochures in a busy shop share most of its line equally" {
  var agency = busy_shops(1, each(1..=5))
  for _ in 0..2 { agency.fetch(4_000_000) }
  agency.run_until_grouped()
  agency.run(3s)
  var blocks = List.filled(7, 0)
  while agency.is_fetching(5) and agency.is_fetching(6) {
    for at, count in agency.run_and_count(100ms) { blocks[at] += count }
  }

  expect blocks[5] > 1_000
    and are_within(15, blocks[5..])
    and blocks[5..].sum() * 4 >= blocks.sum() * 3
}

test "an urgent brochure changes nothing for a busy shop on another line" {
  set_time_limit(120s)
  var agency = busy_shops(2, each(1..=3))
  agency.fetch(6_000_000)
  other = agency.survey(55s).shops[1]
  expect not agency.is_fetching(10)
  expect other.percent_used >= 90 and are_within(15, [other.fewest_blocks, other.most_blocks])
}

test "a busy shop fills its line again, and finishes, after an urgent fetch is killed" {
  set_time_limit(120s)
  var agency = busy_shops(1, each(1..=3))
  agency.fetch(6_000_000)
  agency.run_until_grouped()
  agency.run(5s)
  agency.advisers[5].is_asleep = true
  agency.run(9s)
  expect agency.run_and_measure(0, 1s) >= 80 and agency.run_and_measure(0, 10s) >= 80
  agency.run(70s)
  expect agency.dispatcher.downloads.is_empty()
}

// What followed when an urgent fetch came to the first of two shops, in turns of 100 ms.
data Aftermath {
  turns: Int = 0,
  whole_turns: Int = 0,  // in which the first shop was all in one group
  urgent_blocks: Int = 0,
  outside_turns: Int = 0,  // for each of the second shop's advisers that was outside that group
  outside_blocks: Int = 0,
}

// Adds the urgent fetch, and watches from five seconds after it joins its shop until `end`.
fn Agency.fetch_and_watch(edit self, bytes: Size, end: Duration) -> Aftermath {
  @fetch(bytes)
  urgent = @advisers.size - 1
  while not @is_with_its_shop(urgent) {
    @run(100ms)
    expect @now + 15s < end
  }

  @run(5s)
  var seen = Aftermath {}
  while @now < end and @is_fetching(urgent) {
    seen.turns += 1
    if @is_with_its_shop(urgent) { seen.whole_turns += 1 }
    outsiders = @outsiders(urgent).filter(at => @advisers[at].line == 1)
    blocks = @run_and_count(100ms)
    seen.urgent_blocks += blocks[urgent]
    seen.outside_turns += outsiders.size
    seen.outside_blocks += outsiders.sum(at => blocks[at])
  }

  seen
}

// The advisers who are still fetching, and aren't in this one's group.
fn Agency.outsiders(self, adviser: Size) -> List<Int> {
  seats = @dispatcher.groups.seats
  group = seats[@advisers[adviser].id].group
  List
    .filled_by(@advisers.size, at => Int(at))
    .filter(at => seats.get(@advisers[at].id) is some(seat) and seat.group != group)
}

fn Agency.is_with_its_shop(self, adviser: Size) -> Bool {
  @outsiders(adviser).all(at => @advisers[at].line != @advisers[adviser].line)
}

test "behind a full head office, an urgent fetch goes first in its shop, which stays one group" {
  set_time_limit(120s)
  var agency = Agency([usual_line, usual_line], seed: each(1..=5))
  agency.head_office = Line { kilobits: 6_000 }
  for shop in 0..2 { agency.start(shop, 5, blocks: wire.block_count(10_100_000)) }
  agency.run(30s)
  seen = agency.fetch_and_watch(30_000_000, end: 100s)
  expect seen.whole_turns * 100 >= seen.turns * 90
  expect seen.urgent_blocks * 10 >= seen.turns * 250
  expect seen.outside_blocks * 10 >= seen.outside_turns * 35
}

type Kilobits = Int where 500 <= it <= 8_000
type Buffer = Int where 200 <= it <= 1_000  // in milliseconds
type Ordinary = Int where 1 <= it <= 20
type Urgent = Int where 1 <= it <= 4

test "however many are urgent, no download is starved, and the line is neither flooded nor idle" (
  kilobits: Kilobits,
  buffer: Buffer,
  distance: Distance,
  ordinary: Ordinary,
  urgent: Urgent,
  seed: u16,
) {
  set_time_limit(120s)
  var agency = Agency([Line { kilobits, buffer: buffer * 1ms, distance: distance * 1ms }], seed)
  agency.start_within_a_second([ordinary])
  agency.run(5s)
  agency.start(0, urgent, is_urgent: true)
  agency.run(19s)
  outcome = agency.survey(35s).shops[0]
  expect outcome.percent_dropped < 3.0
    and outcome.percent_used >= 85
    and outcome.fewest_blocks >= 35
}

type HeadOffice = Int where 3_000 <= it <= 7_000  // in kilobits
type Advisers = Int where 2 <= it <= 8

// Either line may be the one that holds the urgent fetch back, or each in turn.
test "whatever head office carries, an urgent fetch neither breaks up its shop nor robs another" (
  kilobits: HeadOffice,
  distance: Distance,
  neighbors: Advisers,
  strangers: Advisers,
  seed: u16,
) {
  set_time_limit(120s)
  var agency = Agency(List.filled(2, Line { ..usual_line, distance: distance * 1ms }), seed)
  agency.head_office = Line { kilobits }
  agency.start_within_a_second([neighbors, strangers])
  agency.run(15s)
  seen = agency.fetch_and_watch(100_000_000, end: agency.now + 70s)
  expect seen.whole_turns * 100 >= seen.turns * 85

  // Outside its group, they get at least half of what its shop's line leaves of head office's.
  left =
    min(kilobits - usual_line.kilobits, usual_line.kilobits) * 1000 / (8 * wire.max_datagram_size)
  expect seen.outside_blocks * 10 * strangers * 2 >= seen.outside_turns * left
}
