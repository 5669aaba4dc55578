// A line whose policer tops up its budget at intervals isn't kept flooded.
import ./agency { Agency, Budget, Line }
import ./lines { CutLength, Distance, Downloads, Percent, usual_line }
import ./wire

// Its intervals don't keep step with the server's clock.
fn policed_every(interval: Duration, seed: Int, kilobits: Int = 2_000) -> Line {
  budget = Budget { interval, renewed_at: -interval - 173ms * seed }
  Line { ..usual_line, kilobits, budget }
}

fn start_together(line: Line, downloads: Int, seed: Int, blocks: Size = 10_000_000) -> Agency {
  var agency = Agency([line], seed)
  agency.stall(1300ms * seed)
  agency.start(0, downloads, blocks)
  agency
}

fn Agency.expect_served_well(edit self, time: Duration) {
  outcome = @survey(time).shops[0]
  expect outcome.percent_dropped < 3.0 and outcome.percent_used >= 80
  expect outcome.fewest_blocks >= time.seconds()
}

test "a line that's policed at intervals of 50 ms to a second is served well" {
  set_time_limit(120s)
  (interval, seed) = (each(50ms, 100ms, 125ms, 250ms, 500ms, 1s), each(1..=2))
  var agency = start_together(policed_every(interval, seed), each(1, 3, 6), seed)
  agency.run(20s)
  agency.expect_served_well(50s)
}

test "so is a faster one" {
  set_time_limit(120s)
  (kilobits, downloads) = each((4_000, 1), (8_000, 5))
  seed = each(1..=2)
  var agency = start_together(policed_every(125ms, seed, kilobits), downloads, seed)
  agency.run(20s)
  agency.expect_served_well(50s)
}

test "three downloads of 5 MB on such a line all end by second 80" {
  seed = each(1..=5)
  var agency = start_together(policed_every(125ms, seed), 3, seed, wire.block_count(5_000_000))
  agency.run(20s)
  agency.expect_served_well(30s)
  agency.run(30s)
  expect agency.dispatcher.downloads.is_empty()
}

test "such a line is served well after a cut too" {
  seed = each(1..=3)
  var agency = start_together(policed_every(125ms, seed), each(1, 3), seed)
  agency.run(30s)
  agency.cut(0, 1s)
  agency.run(19s)
  agency.expect_served_well(40s)
}

type BlockRate = Int where 30 <= it <= 150   // for each download, in blocks a second
type Interval = Int where 50 <= it <= 1_000  // in milliseconds

// Small numbers are drawn most often, so the interval may count down from its highest.
data Shop {
  downloads: Downloads,
  rate: BlockRate,
  interval: Interval,
  counts_down: Bool,
  distance: Distance,
}

// Its budget covers a whole number of blocks, since what's left over can't be used.
fn Shop.line(self, seed: Int) -> Line {
  interval = if @counts_down { 1_050 - @interval } else { Int(@interval) }
  blocks = (@downloads * @rate * interval).ceil_div(1_000)
  kilobits = (blocks * wire.max_datagram_size * 8).ceil_div(interval)
  Line { ..policed_every(interval * 1ms, seed, kilobits), distance: @distance * 1ms }
}

// Some of the downloads start ten seconds late.
test "whatever its interval, a line that carries 30 blocks a second for each is served well" (
  shop: Shop,
  late: Percent,
  seed: u16,
) {
  set_time_limit(120s)
  latecomers = (shop.downloads - 1) * late / 100
  var agency = Agency([shop.line(seed)], seed)
  agency.start_within_a_second([shop.downloads - latecomers])
  agency.run(10s)
  agency.start(0, latecomers)
  agency.run(20s)
  agency.expect_served_well(40s)
}

type Start = Int where 20_000 <= it <= 30_000  // in milliseconds

test "whatever its interval, a line is 80% used within ten seconds of a cut, and settles again" (
  shop: Shop,
  start: Start,
  length: CutLength,
  seed: u16,
) {
  set_time_limit(120s)
  var agency = Agency([shop.line(seed)], seed)
  agency.start_within_a_second([shop.downloads])
  agency.run(start * 1ms)
  agency.cut(0, length * 1ms)
  expect List.filled_by(10, _ => agency.run_and_measure(0, 1s)).any(percent => percent >= 80)
  agency.run(9s)
  agency.expect_served_well(40s)
}

// It loses too few blocks to count as a cut, and does so in a break, so it's taken for noise.
test "a line that's tried afresh after a very short cut settles again" {
  shop = Shop { downloads: 2, rate: 30, interval: 1_000, counts_down: false, distance: 23 }
  var agency = Agency([shop.line(10)], seed: 10)
  agency.start_within_a_second([2])
  agency.run(20s)
  agency.cut(0, 26ms)
  expect agency.survey(19s).shops[0].percent_used >= 80
  agency.expect_served_well(40s)
}
