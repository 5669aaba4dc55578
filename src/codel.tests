// A router that drops blocks to keep its queue short isn't kept dropping many.
import ./agency { Agency, CoDel, Line }

const line = Line { kilobits: 4_000, distance: 12ms, codel: CoDel {} }

test "a line with CoDel drops under 3%, and is at least 80% used" {
  set_time_limit(120s)
  var agency = Agency([line], seed: each(1..=3))
  agency.start_within_a_second([each(1, 5, 20)])
  agency.run(19s)
  outcome = agency.survey(60s).shops[0]
  expect outcome.percent_dropped < 3.0 and outcome.percent_used >= 80
}
