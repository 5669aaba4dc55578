// Whatever a caller says, what it's sent has to follow what reaches it.
import ./agency { Agency, Conduct, Line }
import ./lines { usual_line }
import ./wire

const slow_line = Line { ..usual_line, kilobits: 2_000 }

// Runs for 45 seconds, in which the last adviser may be sent twice what the line carries. Returns
// how many blocks each adviser got.
fn Agency.run_unflooded(edit self) -> List<Int> {
  before = @advisers
  liar = @advisers.size - 1
  carried = 45s * @lines[0].kilobits / (wire.max_datagram_size * 8 * 1ms)
  for _ in 0..450 {
    @run(100ms)
    expect @advisers[liar].sent - before[liar].sent <= 2 * carried
  }

  List.filled_by(before.size, at => @advisers[at].received.size - before[at].received.size)
}

test "a caller that acknowledges blocks it missed doesn't flood the line, or starve the others" {
  var agency = Agency([Line { ..slow_line, buffer: each(200ms, 20ms) }], seed: each(1..=3))
  agency.start(0, 2)
  agency.run(10s)
  agency.start(0, 1, conduct: Conduct { fills_gaps: true })
  agency.run(5s)
  expect agency.run_unflooded()[..2].all(blocks => blocks >= 45)
}

test "nor does it flood its line if it also hides its delays, and says everything ten times" {
  var agency = Agency([slow_line], seed: each(1..=3))
  agency.start(0, 1, conduct: Conduct { fills_gaps: true, hides_delays: true, copies: 10 })
  agency.run(15s)
  _ = agency.run_unflooded()
}

test "a caller that saves up its answers isn't paid for them twice, as if its line had been cut" {
  var agency = Agency([Line { ..slow_line, kilobits: 256, buffer: 1s }])
  conduct = Conduct { hides_delays: true, hoards_for: each(3, 10, 20), feigns_cuts_of: each(0, 2) }
  agency.start(0, 1, conduct: conduct)
  agency.run(5s)
  _ = agency.run_unflooded()
}

type Kilobits = Int where 256 <= it <= 4_000
type Neighbors = Int where 0 <= it <= 3
type Buffer = Int where 50 <= it <= 1_000  // in milliseconds

// The agency also checks that no block counts as delivered unless it was.
test "however a caller lies, it's sent at most twice what its line carries" (
  conduct: Conduct,
  kilobits: Kilobits,
  buffer: Buffer,
  is_policed: Bool,
  neighbors: Neighbors,
  seed: u16,
) {
  set_time_limit(120s)
  var agency = Agency([Line { ..slow_line, kilobits, buffer: buffer * 1ms, is_policed }], seed)
  agency.start(0, neighbors)
  agency.run(10s)
  agency.start(0, 1, conduct: conduct)
  agency.run(5s)
  received = agency.run_unflooded()

  // One that hides its delays may keep its line's queue full, as any other traffic can.
  if not conduct.hides_delays { expect received[..neighbors].all(blocks => blocks >= 45) }
}

// It's honest until it has had time to join its neighbors' group, and to go first.
test "however an urgent caller lies, it's sent at most twice what its line carries" (
  conduct: Conduct,
  kilobits: Kilobits,
  buffer: Buffer,
  neighbors: Neighbors,
  seed: u16,
) {
  set_time_limit(120s)
  var agency = Agency([Line { ..slow_line, kilobits, buffer: buffer * 1ms }], seed)
  agency.start(0, neighbors)
  agency.start(0, 1, is_urgent: true)
  agency.run(15s)
  agency.advisers[neighbors].conduct = conduct
  received = agency.run_unflooded()
  if not conduct.hides_delays { expect received[..neighbors].all(blocks => blocks >= 45) }
}
