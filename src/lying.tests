// Whatever a caller says, what it's sent has to follow what reaches it.
import ./agency { Agency, Conduct, Line }

const line = Line { kilobits: 2_000, distance: 12ms }
const blocks_a_second = 204

// Runs for 45 seconds, in which the last adviser may be sent twice what the line carries. Returns
// how many blocks each adviser got.
fn Agency.run_unflooded(edit self) -> List<Int> {
  before = @advisers
  liar = @advisers.size - 1
  for _ in 0..450 {
    @run(100ms)
    expect @advisers[liar].sent - before[liar].sent <= 2 * blocks_a_second * 45
  }

  List.filled_by(before.size, at => @advisers[at].received.size - before[at].received.size)
}

test "a caller that acknowledges blocks it missed doesn't flood the line, or starve the others" {
  var agency = Agency([Line { ..line, buffer: each(200ms, 20ms) }], seed: each(1..=3))
  agency.start(0, 2)
  agency.run(10s)
  agency.start(0, 1, conduct: Conduct { fills_gaps: true })
  agency.run(5s)
  expect agency.run_unflooded()[..2].all(blocks => blocks >= 45)
}

test "nor does it flood its line if it also hides its delays, and says everything ten times" {
  var agency = Agency([line], seed: each(1..=3))
  agency.start(0, 1, conduct: Conduct { fills_gaps: true, hides_delays: true, copies: 10 })
  agency.run(15s)
  _ = agency.run_unflooded()
}
