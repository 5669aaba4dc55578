// A router that drops blocks to keep its queue short isn't kept dropping many.
import ./agency { Agency, CoDel, Line }
import ./lines { Distance, Percent, usual_line }

const codel_line = Line { ..usual_line, codel: CoDel {} }

test "a line with CoDel drops under 3%, and is at least 80% used" {
  set_time_limit(120s)
  var agency = Agency([codel_line], seed: each(1..=3))
  agency.start_within_a_second([each(1, 5, 20)])
  agency.run(19s)
  outcome = agency.survey(60s).shops[0]
  expect outcome.percent_dropped < 3.0 and outcome.percent_used >= 80
}

test "a line with CoDel is soon in use again after it has slowed to a fifth, and overflowed" {
  var agency = Agency([Line { ..codel_line, kilobits: 20_000 }], seed: each(1..=3))
  agency.start(0, 1)
  agency.run(10s)
  agency.lines[0].kilobits = 4_000
  agency.run(5s)
  expect agency.run_and_measure(0, 10s) >= 80
}

type ManyDownloads = Int where 1 <= it <= 12
type BlockRate = Int where 20 <= it <= 150  // for each download, in blocks a second
type Buffer = Int where 200 <= it <= 1_000  // in milliseconds

// Some of the downloads start ten seconds late, and those may be urgent.
test "no line with CoDel is kept flooded or idle if it carries 20 blocks a second for each" (
  downloads: ManyDownloads,
  rate: BlockRate,
  distance: Distance,
  buffer: Buffer,
  late: Percent,
  is_urgent: Bool,
  seed: u16,
) {
  set_time_limit(120s)
  kilobits = max(downloads * rate * 10, 400)  // Rule 7 asks for that much.
  var agency =
    Agency([Line { ..codel_line, kilobits, distance: distance * 1ms, buffer: buffer * 1ms }], seed)
  latecomers = (downloads - 1) * late / 100
  agency.start_within_a_second([downloads - latecomers])
  agency.run(10s)
  agency.start(0, latecomers, is_urgent: is_urgent)
  agency.run(20s)
  outcome = agency.survey(45s).shops[0]
  expect outcome.percent_dropped < 3.0
    and outcome.percent_used >= 80
    and outcome.fewest_blocks >= 45
}
