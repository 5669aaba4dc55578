// A run is an open download, which at times has nothing to send.
import ./agency { Agency, Line }
import ./lines { usual_line }
import ./wire

// The first `busy` advisers always have blocks waiting. The rest are sent one a second, as a run
// is.
fn Agency.run_with(edit self, busy: Size, time: Duration) {
  for step in 0..time / 20ms {
    for adviser in 0..@advisers.size {
      if adviser < busy { @top_up(adviser, 30) } else if step % 50 == 25 { @top_up(adviser, 1) }
    }

    @run(20ms)
  }
}

fn Agency.received(self) -> Int { @advisers.sum(adviser => Int(adviser.received.size)) }

test "an open download lasts, and keeps its speed, while it has nothing to send" {
  var agency = Agency([usual_line], seed: each(1..=3))
  agency.start(0, 1, blocks: 0, is_open: true)
  agency.run_with(1, 5s)
  agency.run_with(0, 40s)
  before = agency.received()
  agency.run_with(1, 1s)

  // The line carries 405 blocks a second, and a new download gets about 100 in its first.
  expect agency.received() - before > 300
}

test "an idle member stays in its group, and the others don't flood the line with its share" {
  var agency = Agency([usual_line], seed: each(1..=3))
  agency.start(0, 4, blocks: 0, is_open: true)
  agency.run_with(4, 15s)
  expect agency.groups() == [[1, 2, 3, 4]]

  (dropped, before) = (agency.lines[0].dropped, agency.received())
  agency.run_with(2, 25s)
  expect agency.groups() == [[1, 2, 3, 4]] and agency.received() - before > 25 * 380
  agency.run_with(4, 5s)
  expect agency.lines[0].dropped == dropped
}

test "an idle download whose caller has gone is given up" {
  var agency = Agency([usual_line])
  agency.start(0, 1, blocks: 0, is_open: true)
  agency.run_with(1, 2s)
  agency.run_with(0, 2s)
  agency.advisers[0].is_asleep = true
  agency.top_up(0, 1)
  agency.run(31s)
  expect agency.dispatcher.downloads.is_empty()
}

type Blocks = Size where 1 <= it <= 400
type Turns = Int where 1 <= it <= 150

// It earns its speed on a line that then becomes twenty times slower.
test "however a caller times its asking, it's sent at most twice what its line carries" (
  blocks: Blocks,
  turns: Turns,
  is_policed: Bool,
  seed: u16,
) {
  var agency = Agency([Line { ..usual_line, kilobits: 10_000, is_policed }], seed)
  agency.start(0, 1, blocks: 0, is_open: true)
  agency.run_with(1, 3s)
  agency.run_with(0, 2s)
  agency.lines[0].kilobits = 500
  before = agency.advisers[0].sent
  for _ in 0..30s / (2ms * turns) {
    agency.top_up(0, blocks)
    agency.run(2ms * turns)
  }

  expect agency.advisers[0].sent - before <= 2 * 30 * 500_000 / (wire.max_datagram_size * 8)
}
