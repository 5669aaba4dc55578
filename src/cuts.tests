// A line that's briefly cut is soon in full use again.
import ./agency { Agency, Line, lone_fetch }
import ./lines { CutLength, Distance, Downloads, usual_line }

test "a lone fetch of 10 MB that meets one cut ends by second 35" {
  time = each(500ms, 1s, 1500ms, 2s, 3s)
  var agency = lone_fetch(usual_line, 10_000_000, each(1..=5))
  agency.run(8s)
  agency.cut(0, time)
  agency.run(27s - time)
  expect agency.dispatcher.downloads.is_empty()
}

test "a lone fetch of 15 MB that's cut for one second in every 16 ends by second 90" {
  var agency = lone_fetch(usual_line, 15_000_000, each(1..=3))
  for second in 0..90 {
    if second % 16 == 8 { agency.cut(0, 1s) } else { agency.run(1s) }
  }

  expect agency.dispatcher.downloads.is_empty()
}

test "a lone fetch of 15 MB that's cut for one second in every 8 ends by second 55" {
  var agency = lone_fetch(usual_line, 15_000_000, each(1..=3))
  for second in 0..55 {
    if second > 0 and second % 8 == 0 { agency.cut(0, 1s) } else { agency.run(1s) }
  }

  expect agency.dispatcher.downloads.is_empty()
}

// A caller whose offer was lost looks the same, since it ignores its blocks until it has asked
// again.
test "a lone fetch of 10 MB whose first blocks are cut off ends by second 35, even with noise" {
  (time, loss) = each((1s, 0.0), (3s, 0.0), (500ms, 0.05))
  var agency = lone_fetch(Line { ..usual_line, loss }, 10_000_000, each(1..=5))
  agency.cut(0, time)
  agency.run(35s - time)
  expect agency.dispatcher.downloads.is_empty()
}

table Kind | loss: F64 | buffer: Duration | is_policed: Bool {
  clean    | 0.0       | 200ms            | false
  shallow  | 0.0       | 100ms            | false
  noisy    | 0.02      | 200ms            | false
  policed  | 0.0       | 50ms             | true
}

type Kilobits = Int where 500 <= it <= 2_000  // for each download
type Start = Int where 1_000 <= it <= 20_000  // in milliseconds

test "within ten seconds of any cut of up to three, a line is 80% used, and it isn't flooded" (
  kind: Kind,
  downloads: Downloads,
  kilobits: Kilobits,
  distance: Distance,
  start: Start,
  length: CutLength,
  seed: u16,
) {
  set_time_limit(120s)
  its_line = Line {
    kilobits: kilobits * downloads,
    buffer: kind.buffer,
    distance: distance * 1ms,
    loss: kind.loss,
    is_policed: kind.is_policed,
  }

  var agency = Agency([its_line], seed)
  agency.start_within_a_second([downloads])

  // A distant policed line can take this long to be 80% used in the first place.
  if kind.is_policed { agency.run(10s) }
  agency.run(start * 1ms)
  agency.cut(0, length * 1ms)
  expect List.filled_by(10, _ => agency.run_and_measure(0, 1s)).any(percent => percent >= 80)
  outcome = agency.survey(15s).shops[0]
  expect outcome.percent_used >= 80 and outcome.percent_dropped < 3.0
}

type Period = Int where 5_000 <= it <= 8_000  // in milliseconds

test "a line whose cuts come five seconds or more apart is never taken for policed" (
  downloads: Downloads,
  distance: Distance,
  length: CutLength,
  period: Period,
  seed: u16,
) {
  set_time_limit(120s)
  var agency = Agency([Line { ..usual_line, distance: distance * 1ms }], seed)
  agency.start_within_a_second([downloads])
  agency.run(7s)
  for _ in 0..5 {
    agency.cut(0, length * 1ms)
    agency.run((period - length) * 1ms)
    for _, download in agency.dispatcher.downloads {
      expect download.meter.reading.policing is not :likely(_)
    }
  }

  agency.run(5s)
  expect agency.run_and_measure(0, 5s) >= 80
}

type EarlyStart = Int where 0 <= it <= 1_000  // in milliseconds

test "a cut in a download's first second holds it up for under 20 seconds more" (
  distance: Distance,
  start: EarlyStart,
  length: CutLength,
  seed: u16,
) {
  var agency = lone_fetch(Line { ..usual_line, distance: distance * 1ms }, 10_000_000, seed)
  agency.run(start * 1ms)
  agency.cut(0, length * 1ms)

  // The line needs 20.5 seconds to carry it. An early loss ends the fast start, which costs a
  // distant line up to 16 more.
  agency.run(40s)
  expect agency.dispatcher.downloads.is_empty()
}

test "a crowded line is soon in use again too" {
  var agency = Agency([Line { ..usual_line, kilobits: 500 }], seed: each(1..=3))
  agency.start_within_a_second([each(10, 25)])
  agency.run(20s)
  agency.cut(0, 3s)
  agency.run(5s)
  outcome = agency.survey(16s).shops[0]
  expect outcome.percent_used >= 80 and outcome.percent_dropped < 3.0
}

test "a group outlasts a cut, and so does its urgent member's place" {
  var agency = Agency([usual_line], seed: each(1..=3))
  agency.start(0, 5)
  agency.start(0, 1, is_urgent: true)
  agency.run(20s)
  agency.cut(0, each(1s, 3s))
  survey = agency.survey(15s)
  expect survey.groupings.all(groups => groups.size == 1)
  expect survey.shops[0].most_blocks > 3 * survey.shops[0].fewest_blocks
}
