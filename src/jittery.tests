// Jitter that keeps blocks in order doesn't leave a line idle.
import ./agency { Agency, Line, lone_fetch }
import ./lines { Distance, Downloads, usual_line }

fn jittery(jitter: Duration, kilobits: Int = 4_000) -> Line {
  Line { ..usual_line, kilobits, jitter }
}

test "a lone fetch of 10 MB ends by second 30, with 30 or 40 ms of jitter" {
  var agency = lone_fetch(jittery(each(30ms, 40ms)), 10_000_000, each(1..=5))
  agency.run(30s)
  expect agency.dispatcher.downloads.is_empty()
  expect agency.lines[0].dropped * 100 <= agency.lines[0].reached
}

test "a lone fetch fills 20 Mbit/s with 30 ms of jitter" {
  set_time_limit(120s)
  var agency = lone_fetch(jittery(30ms, 20_000), 500_000_000, each(1..=2))
  agency.run(20s)
  outcome = agency.survey(50s).shops[0]
  expect outcome.percent_used >= 80 and outcome.percent_dropped <= 1.0
}

test "two shops with 40 ms of jitter are never grouped together" {
  var agency = Agency(List.filled(2, jittery(40ms)), seed: each(1..=5))
  for shop in 0..2 { agency.start(shop, 3) }
  for _ in 0..600 {
    agency.run(100ms)
    expect not agency.has_mixed_group()
  }
}

type Kilobits = Int where 500 <= it <= 16_000
type Jitter = Int where 0 <= it <= 40       // in milliseconds
type Buffer = Int where 100 <= it <= 1_000  // likewise

// Small numbers are drawn most often, so the speed and the jitter count down from their highest.
test "a line with up to 40 ms of jitter is neither idle nor flooded" (
  slower_by: Kilobits,
  steadier_by: Jitter,
  distance: Distance,
  buffer: Buffer,
  downloads: Downloads,
  seed: u16,
) {
  set_time_limit(120s)
  line = jittery((40 - steadier_by) * 1ms, 16_500 - slower_by)
  var agency = Agency([Line { ..line, distance: distance * 1ms, buffer: buffer * 1ms }], seed)
  agency.start_within_a_second([downloads])
  agency.run(14s)
  outcome = agency.survey(20s).shops[0]
  expect outcome.percent_used >= 80 and outcome.percent_dropped < 3.0
}
