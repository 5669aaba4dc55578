import ./agency { Agency, Line }
import ./wire

test "a download fills its line, and keeps the queue short" {
  line = each(
    Line { kilobits: 500 },
    Line { kilobits: 8_000 },
    Line { kilobits: 100_000, distance: 2ms },
    Line { kilobits: 8_000, distance: 150ms },
    Line { kilobits: 8_000, buffer: 5s },
    Line { kilobits: 8_000, buffer: 15ms },
    Line { kilobits: 8_000, loss: 0.01, jitter: 8ms },
  )
  var agency = Agency([line])
  agency.start(0, 1)
  agency.run(10s)
  expect agency.run_and_measure(0, 20s) >= 90
  for _ in 0..100 {
    agency.run(100ms)
    expect agency.queue(0) < 120ms
  }
}

test "the queue doesn't creep up in a long download" {
  var agency = Agency([Line { kilobits: 2_000, buffer: 5s }])
  agency.start(0, 4)
  agency.run(10m)
  expect agency.queue(0) < 120ms
}

test "the allowance follows a line that slows down and speeds up" {
  var agency = Agency([Line { kilobits: 20_000 }])
  agency.start(0, 1)
  agency.run(10s)
  for kilobits in [2_000, 20_000] {
    agency.lines[0].kilobits = kilobits
    agency.run(8s)
    expect agency.queue(0) < 120ms and agency.run_and_measure(0, 5s) >= 90
  }
}

test "every block arrives over a very bad line" {
  var agency = Agency([Line { kilobits: 2_000, loss: 0.2, jitter: 50ms, buffer: 20ms }])
  agency.start(0, 3, blocks: 100)
  agency.run(1m)
  expect agency.dispatcher.downloads.is_empty() and agency.dispatcher.groups.by_id.is_empty()
}

// Three shops with the same kind of line, whose advisers all start at once. Their delays rise
// together at first, so only the pauses can tell them apart.
fn three_shops(line: Line, seed: Int = 1, blocks: Size = 10_000_000) -> Agency {
  var agency = Agency(List.filled(3, line), seed)
  for shop, advisers in [3, 4, 1] { agency.start(shop, advisers, blocks) }
  agency
}

const by_shop: List<List<Int>> = [[1, 2, 3], [4, 5, 6, 7], [8]]

fn Agency.run_unmixed(edit self, time: Duration) {
  for _ in 0..time / 100ms {
    @run(100ms)
    expect not @has_mixed_group()
  }
}

test "advisers are grouped by shop, and never with another shop" {
  line = each(
    Line { kilobits: 1_000 },
    Line { kilobits: 8_000 },
    Line { kilobits: 4_000, distance: 150ms },
    Line { kilobits: 4_000, buffer: 20ms },
    Line { kilobits: 4_000, buffer: 3s },
    Line { kilobits: 4_000, jitter: 15ms },
    Line { kilobits: 4_000, loss: 0.02 },
  )
  var agency = three_shops(line, seed: each(1..=5))
  agency.run_unmixed(40s)
  expect agency.groups() == by_shop
}

test "forty shops that start at once are told apart" {
  set_time_limit(120s)
  var agency = Agency(List.filled(40, Line { kilobits: 2_000 }), seed: each(10, 13, 35))
  for shop in 0..40 { agency.start(shop, 4) }
  agency.run_unmixed(40s)
  expect agency.groups().size == 40
}

test "sixty advisers on one line become one group" {
  var agency = Agency([Line { kilobits: 20_000 }])
  agency.start(0, 60)
  agency.run(30s)
  expect agency.groups().size == 1
}

test "a latecomer joins its shop's group, whose members get equal shares of a full line" {
  var agency = Agency([Line { kilobits: 8_000 }])
  agency.start(0, 2)
  agency.run(10s)
  agency.start(0, 1)
  agency.run(15s)
  expect agency.groups() == [[1, 2, 3]]

  before = agency.advisers.map(adviser => adviser.sent)
  expect agency.run_and_measure(0, 5s) >= 95
  shares = List.filled_by(3, at => agency.advisers[at].sent - before[at]).sorted()
  expect shares[2] - shares[0] <= 1
}

test "the members' own limits don't upset the equal shares of a slow and distant line" {
  var agency = Agency([Line { kilobits: 2_000, distance: each(60ms, 150ms) }], seed: each(1..=3))
  agency.start(0, 12)
  agency.run(30s)
  shop = agency.survey(30s).shops[0]
  expect shop.fewest_blocks * 100 >= shop.most_blocks * 90
}

test "callers with steady delays stay apart, even on one line" {
  // This line drops what it can't carry at once, so it never has a queue to speak of.
  var agency = Agency(List.filled(2, Line { kilobits: 10_000, buffer: 2ms, jitter: 0ms }))
  for shop in 0..2 { agency.start(shop, 2) }
  for _ in 0..30 {
    agency.run(1s)
    expect agency.groups() == [[1], [2], [3], [4]]
  }
}

test "the advisers' clocks change nothing" {
  var agency = three_shops(Line { kilobits: 2_000 }), other = three_shops(Line { kilobits: 2_000 })

  // Some of these clocks wrap around during the run.
  for at, edit adviser in other.advisers { adviser.clock = u32.wrap(-3_000_000 * at) }
  for _ in 0..250 {
    agency.run(100ms)
    other.run(100ms)
    expect agency.dispatcher.groups.seats == other.dispatcher.groups.seats
    expect agency.advisers.map(adviser => adviser.sent)
      == other.advisers.map(adviser => adviser.sent)
  }

  expect agency.groups() == by_shop
}

test "downloads that end at any point of a trial leave the others to finish" {
  var agency = three_shops(Line { kilobits: 2_000, loss: 0.01 }, blocks: 800)
  agency.run(200ms * each(10..30))
  leaver = agency.dispatcher.paused.keys().first() else DownloadId(2)
  agency.dispatcher.end(leaver)
  agency.run(40s)
  expect agency.advisers.all(adviser => adviser.id == leaver or adviser.received.size == 800)
}

test "an adviser who moves to another line soon leaves the group, and the rest stay together" {
  var agency = Agency([Line { kilobits: 8_000 }, Line { kilobits: each(300, 50_000) }])
  agency.start(0, 4)
  agency.run(10s)
  expect agency.groups() == [[1, 2, 3, 4]]

  mover = each(1, 3)
  agency.advisers[mover - 1].line = 1
  agency.run(6s)
  expect agency.groups() == [[mover], [1, 2, 3, 4].filter(id => id != mover)].sorted()
}

test "a pause splits a group whose halves are on twin lines, though their delays still match" {
  var agency = Agency(List.filled(2, Line { kilobits: 8_000 }))
  agency.start(0, 4)
  agency.run(10s)
  for at in [2, 3] { agency.advisers[at].line = 1 }
  for edit line in agency.lines { line.kilobits = 4_000 }
  agency.lines[1].free_at = agency.lines[0].free_at

  agency.run(10s)
  expect agency.groups() == [[1, 2, 3, 4]]
  agency.run(15s)
  expect agency.groups() == [[1, 2], [3, 4]]
}

test "a group that's right stays together" {
  var agency = three_shops(Line { kilobits: 2_000, jitter: 5ms })
  agency.run(20s)
  for _ in 0..300 {
    agency.run(1s)
    expect agency.groups() == by_shop
  }
}

test "a member that falls silent doesn't hold back the rest of its group" {
  var agency = Agency([Line { kilobits: 4_000 }], seed: each(1..=10))
  agency.start(0, 2)
  agency.run(10s)
  expect agency.groups() == [[1, 2]]

  agency.advisers[0].is_asleep = true
  agency.run(3s)
  expect agency.run_and_measure(0, 20s) >= 90
  agency.run(10s)
  expect agency.groups() == [[2]]
}

test "a stall of the server, which empties every queue, isn't taken for the effect of a pause" {
  var agency = Agency(List.filled(3, Line { kilobits: 8_000 }), seed: each(1..=5))
  for shop in 0..3 { agency.start(shop, 3) }
  while agency.dispatcher.paused.is_empty() { agency.run(10ms) }
  agency.stall(each(40ms, 150ms, 3s, 20s))
  agency.run_unmixed(30s)
  expect agency.groups() == [[1, 2, 3], [4, 5, 6], [7, 8, 9]]
}

type Caller = Int where 0 <= it < 4

type Mischief =
  | forge(Caller, back: u16, sent: u32?, received: u32)
  | leave(Caller)
  | join
  | wait(u8)

test "false acknowledgments and callers that come and go don't harm another shop" (
  steps: List<Mischief>,
) {
  var agency = Agency(List.filled(2, Line { kilobits: 500 }))
  agency.start(0, 4)
  agency.start(1, 1, blocks: 400)
  agency.run(3s)
  for step in steps.first_items(40) {
    match step {
      :forge(caller, back, sent, received) => {
        id = agency.advisers[caller].id
        download = agency.dispatcher.downloads.get(id) else continue
        block = max(download.ledger.first_unsent - 1 - back, 0)

        // It even has the right receipt, so that its odd times aren't just ignored.
        stamp = sent else wire.stamp(agency.now)
        ack = wire.Ack {
          block,
          sent: stamp,
          receipt: download.seal.receipt(block, stamp),
          received,
        }

        agency.dispatcher.acknowledge(id, ack, agency.now)
      }
      :leave(caller) => agency.dispatcher.end(agency.advisers[caller].id)
      :join => agency.start(0, 1)
      :wait(turns) => agency.run(2ms * Int(turns))
    }
  }

  agency.run_unmixed(12s)
  expect agency.advisers[4].received.size == 400
}
