// Whatever the groups are, our own downloads mustn't keep a line flooded, leave it idle, or starve
// each other.
import ./agency { Agency, Line, Outcome, Survey, lone_fetch }
import ./lines { Downloads, Percent, usual_line }

data Shop { line: Line, downloads: Int }

fn line_of(kilobits: Int, buffer: Duration = usual_line.buffer) -> Line {
  Line { ..usual_line, kilobits, buffer }
}

fn start_agency(head_office_kilobits: Int?, shops: [Shop], seed: Int) -> Agency {
  var agency = Agency(shops.map(shop => shop.line), seed)
  agency.head_office = head_office_kilobits.map(kilobits => Line { kilobits })
  agency.start_within_a_second(shops.map(shop => shop.downloads))
  agency
}

// Covers seconds 15 to 60.
fn survey_minute(head_office_kilobits: Int?, shops: [Shop], seed: Int) -> Survey {
  var agency = start_agency(head_office_kilobits, shops, seed)
  agency.run(14s)
  agency.survey(45s)
}

fn alike_shops(kilobits: [Int], downloads: Int) -> List<Shop> {
  kilobits.map(each => Shop { line: line_of(each), downloads })
}

test "shops are a group each, and fill their lines, while head office's line has room" {
  survey = survey_minute(100_000, alike_shops([4_000, 4_000, 1_000], 3), each(1..=3))
  expect survey.last_grouping().sorted() == [[0, 0, 0], [1, 1, 1], [2, 2, 2]]
  for shop in survey.shops {
    expect shop.percent_used >= 95 and shop.percent_dropped < 1.0
  }
}

test "twenty downloads on a slow line become one group, and fill it" {
  survey = survey_minute(none, [Shop { line: line_of(2_000), downloads: 20 }], each(1..=3))
  expect survey.last_grouping().size == 1
  expect survey.shops[0].percent_used >= 95 and survey.shops[0].percent_dropped < 1.0
}

test "many downloads slow to what their line carries" {
  (shop, percent_used) = each(
    (Shop { line: line_of(2_000), downloads: 40 }, 85),
    (Shop { line: line_of(2_000), downloads: 60 }, 85),
    (Shop { line: line_of(64, buffer: 500ms), downloads: 3 }, 75),
  )
  outcome = survey_minute(none, [shop], each(1..=3)).shops[0]
  expect outcome.percent_dropped < 3.0
  expect outcome.percent_used >= percent_used and outcome.fewest_blocks >= 45
}

test "each download is sent a block a second, even if its line carries less" {
  var agency = start_agency(none, [Shop { line: line_of(128), downloads: 20 }], each(1..=3))
  agency.run(14s)
  before = agency.advisers.map(adviser => adviser.sent)
  agency.run(45s)
  for at, adviser in agency.advisers { expect adviser.sent - before[at] >= 45 }
}

test "the downloads on a crowded line all finish" {
  var agency = Agency([Line { kilobits: 500 }], seed: each(1..=3))
  agency.start(0, 25, blocks: 60)
  agency.run(45s)
  expect agency.dispatcher.downloads.is_empty()
}

fn expect_served_by_its_own_line(shop: Outcome) {
  expect shop.percent_dropped < 3.0 and shop.percent_used >= 80
  expect shop.fewest_blocks * 2 >= shop.most_blocks
  expect shop.mixed_for <= 5s
}

test "a slow shop stays apart from the shops that only head office's line holds back" {
  set_time_limit(120s)
  survey = survey_minute(10_000, alike_shops([16_000, 16_000, 1_000], 3), each(1..=5))
  expect_served_by_its_own_line(survey.shops[2])
  expect (survey.head_office_percent_used else 0) >= 90

  together =
    survey.groupings.count(groups => groups.any(group => group.count(line => line < 2) == 6))
  expect together * 2 > survey.groupings.size
}

test "two slow shops among six stay apart while head office's line is full" {
  set_time_limit(120s)
  shops = alike_shops([16_000, 16_000, 8_000, 8_000, 2_000, 1_000], 4)
  survey = survey_minute(20_000, shops, each(1..=5))
  for shop in survey.shops[4..] { expect_served_by_its_own_line(shop) }
  expect (survey.head_office_percent_used else 0) >= 90
}

test "a slow shop whose buffer is too short to show a queue is told by its losses" {
  slow = Shop { line: line_of(1_000, buffer: 20ms), downloads: 3 }
  outcome = survey_minute(10_000, alike_shops([16_000, 16_000], 3) + [slow], each(1..=3)).shops[2]
  expect outcome.percent_dropped < slow.line.drop_limit() and outcome.mixed_for <= 5s
}

table Speed | kilobits: Int {
  backup    | 64
  poor      | 256
  slow      | 500
  modest    | 1_000
  fair      | 2_000
}

table Buffer | time: Duration {
  usual      | 200ms
  long       | 500ms
  bloated    | 3s
}

table Reach | time: Duration {
  near      | 2ms
  usual     | 12ms
  far       | 80ms
}

fn block_time(kilobits: Int) -> Duration { 9856ms / kilobits }

// The line carries two blocks a second for each.
fn Speed.most_downloads(self) -> Int { 500ms / block_time(@kilobits) }

fn Buffer.on(self, speed: Speed) -> Duration { max(@time, block_time(speed.kilobits) * 3) }

// A queue that holds only a few blocks overflows more often, when several come together.
// LIMITS.md has the same figures.
fn Line.drop_limit(self) -> F64 {
  blocks = @buffer / block_time(@kilobits)
  if blocks >= 20 { 3.0 } else if blocks >= 10 { 4.0 } else { 8.0 }
}

// These lines fall between the speeds that are drawn below, and are the worst that have been found.
test "a full line whose queue holds only a few blocks drops no more than LIMITS.md says" {
  set_time_limit(120s)
  (kilobits, mean_limit, limit) =
    each((160, 7.0, 11.0), (200, 5.0, 11.0), (256, 4.0, 8.0), (500, 1.0, 4.0))
  shop = Shop { line: line_of(kilobits), downloads: 500ms / block_time(kilobits) }
  outcomes = List.filled_by(40, seed => survey_minute(none, [shop], seed).shops[0])
  expect outcomes.sum(outcome => outcome.percent_dropped) / F64(outcomes.size) < mean_limit
  for outcome in outcomes {
    expect outcome.percent_dropped < limit
    expect outcome.percent_used >= 85 and outcome.fewest_blocks >= 45
  }
}

// `vacancy` is how far the line is from having its most downloads.
data Crowd { speed: Speed, buffer: Buffer, distance: Reach, vacancy: Percent, late: Percent }

test "no line is kept flooded if it carries two blocks a second for each download" (
  crowd: Crowd,
  seed: u16,
) {
  set_time_limit(120s)
  downloads = max(crowd.speed.most_downloads() * (100 - crowd.vacancy) / 100, 1)
  latecomers = (downloads - 1) * crowd.late / 100
  line = Line {
    kilobits: crowd.speed.kilobits,
    buffer: crowd.buffer.on(crowd.speed),
    distance: crowd.distance.time,
  }

  var agency = start_agency(none, [Shop { line, downloads: downloads - latecomers }], seed)
  agency.run(5s)
  agency.start(0, latecomers)
  agency.run(19s)
  outcome = agency.survey(35s).shops[0]
  expect outcome.percent_dropped < line.drop_limit()
  expect outcome.percent_used >= 85 and outcome.fewest_blocks >= 35
}

data Branch { speed: Speed, advisers: Downloads, buffer: Buffer, distance: Reach }
type Branches = List<Branch> where 1 <= it.size <= 3

// A shop with a faster line than head office's keeps that one full.
test "no line is kept flooded or left idle behind a full head office" (
  branches: Branches,
  fast_advisers: Downloads,
  seed: u16,
) {
  set_time_limit(120s)
  slow_shops = branches.map(branch => Shop {
    line: Line {
      kilobits: branch.speed.kilobits,
      buffer: branch.buffer.on(branch.speed),
      distance: branch.distance.time,
    },
    downloads: min(branch.advisers, branch.speed.most_downloads()),
  })

  shops = slow_shops + [Shop { line: line_of(16_000), downloads: fast_advisers }]
  survey = survey_minute(5_000, shops, seed)
  equal_share = 5_000 / shops.sum(shop => shop.downloads)
  for at, shop in shops {
    outcome = survey.shops[at]
    expect outcome.percent_dropped < shop.line.drop_limit() and outcome.fewest_blocks >= 45
    if shop.line.kilobits < equal_share * shop.downloads { expect outcome.percent_used >= 80 }
  }

  expect (survey.head_office_percent_used else 0) >= 90
}

test "a download isn't starved by a faster one on a line with next to no queue" {
  shop = Shop { line: line_of(2_000, buffer: 2ms), downloads: 3 }
  expect survey_minute(none, [shop], each(1..=3)).shops[0].fewest_blocks >= 45
}

type Kilobits = Int where 500 <= it <= 8_000
type ShortBuffer = Int where 2 <= it <= 100  // in milliseconds

test "no download is starved on a line that drops blocks with little or no delay to warn of it" (
  kilobits: Kilobits,
  downloads: Downloads,
  buffer: ShortBuffer,
  is_policed: Bool,
  seed: u16,
) {
  set_time_limit(120s)
  line = Line { ..usual_line, kilobits, buffer: buffer * 1ms, is_policed }
  outcome = survey_minute(none, [Shop { line, downloads }], seed).shops[0]

  // Where not even one block can wait, blocks collide. Each download goes on, but may be slower.
  expect outcome.fewest_blocks >= if line.buffer >= block_time(kilobits) { 45 } else { 15 }
}

fn policed_line(kilobits: Int, loss: F64 = 0.0) -> Line {
  Line { ..usual_line, kilobits, buffer: 50ms, loss, is_policed: true }
}

fn expect_within_its_rate(shop: Outcome) {
  expect shop.percent_dropped < 3.0 and shop.percent_used >= 80 and shop.fewest_blocks >= 45
}

test "a policed line isn't kept overloaded" {
  shop = Shop { line: policed_line(2_000), downloads: each(1, 3, 6) }
  expect_within_its_rate(survey_minute(none, [shop], each(1..=5)).shops[0])
}

test "downloads on a line that loses blocks at random become one group, and fill it" {
  (loss, percent_used) = each((0.01, 95), (0.03, 94))
  shop = Shop { line: Line { ..usual_line, loss }, downloads: 3 }
  survey = survey_minute(none, [shop], each(1..=5))
  expect survey.last_grouping().size == 1 and survey.shops[0].percent_used >= percent_used
}

test "a lone fetch of 10 MB ends by second 35 on a line that loses 5% each way" {
  line = Line { ..usual_line, loss: 0.05 }
  var agency = lone_fetch(line, 10_000_000, each(1..=5))
  agency.run(35s)
  expect agency.dispatcher.downloads.is_empty()
}

type BlockRate = Int where 30 <= it <= 150  // for each download, in blocks a second
type Burst = Int where 50 <= it <= 1_000    // in milliseconds

// Some of the downloads start ten seconds late.
test "no policed line is kept overloaded if it carries 30 blocks a second for each download" (
  downloads: Downloads,
  rate: BlockRate,
  burst: Burst,
  distance: Reach,
  late: Percent,
  seed: u16,
) {
  set_time_limit(120s)
  latecomers = (downloads - 1) * late / 100
  line = Line {
    kilobits: downloads * rate * 10,
    buffer: burst * 1ms,
    distance: distance.time,
    is_policed: true,
  }

  var agency = start_agency(none, [Shop { line, downloads: downloads - latecomers }], seed)
  agency.run(10s)
  agency.start(0, latecomers)
  agency.run(15s)
  expect_within_its_rate(agency.survey(45s).shops[0])
}

test "downloads follow a policed line whose rate changes, or that stops being policed" {
  var agency = Agency([policed_line(2_000)], seed: each(1..=3))
  agency.start(0, 3)
  agency.run(15s)
  for kilobits in [1_000, 4_000] {
    agency.lines[0].kilobits = kilobits
    agency.run(20s)
    expect_within_its_rate(agency.survey(30s).shops[0])
  }

  agency.lines[0] = line_of(8_000)
  agency.run(40s)
  expect agency.groups() == [[1, 2, 3]] and agency.run_and_measure(0, 20s) >= 95
}

test "a policed line that's noisy too is slower, but no more than LIMITS.md says" {
  (loss, percent_used) = each((0.01, 80), (0.03, 70))
  var agency = Agency([policed_line(2_000, loss)], seed: each(1..=3))
  agency.start(0, each(1, 3))
  agency.run(15s)
  outcome = agency.survey(45s).shops[0]
  expect outcome.percent_dropped < 5.0 and outcome.percent_used >= percent_used
}

type PerMille = Int where 0 <= it <= 30

test "a line that loses up to 3% each way at random isn't taken for a policed one" (
  kilobits: Kilobits,
  downloads: Downloads,
  loss: PerMille,
  distance: Reach,
  seed: u16,
) {
  set_time_limit(120s)
  line = Line { kilobits, distance: distance.time, loss: F64(loss) / 1000.0 }

  // Slower downloads that lose blocks may take breaks, as if their line were crowded.
  percent_used = if kilobits >= 500 * downloads { 80 } else { 55 }
  expect survey_minute(none, [Shop { line, downloads }], seed).shops[0].percent_used >= percent_used
}

test "what's lost while a line is cut isn't taken for a policer's work" {
  var agency = Agency([Line { kilobits: 2_000 }], seed: each(1..=20))
  agency.start(0, 1)
  agency.run(10s)
  agency.advisers[0].is_asleep = true
  agency.run(8s)
  agency.advisers[0].is_asleep = false
  agency.run(15s)
  expect agency.run_and_measure(0, 5s) >= 90
}

// With this seed, it's taken for policed for a while.
test "a noisy line that's mistaken for a policed one is soon at full speed again" {
  shop = Shop { line: Line { ..usual_line, kilobits: 7_988, loss: 0.029 }, downloads: 1 }
  expect survey_minute(none, [shop], 8).shops[0].percent_used >= 85
}

// All are at the least rate, so one whose blocks always come just behind another's loses them all.
test "no download is given up on a line that carries less than the least rates" {
  set_time_limit(120s)
  _ = survey_minute(none, [Shop { line: line_of(128), downloads: 20 }], each(0..20))
}

// At least a block a second for each download. LIMITS.md has what happens below that.
type SlowKilobits = Int where 200 <= it <= 250

// The agency checks that every download goes on.
test "no download is given up on an overloaded line, however its speed fits their timing" (
  kilobits: SlowKilobits,
  distance: Reach,
  seed: u16,
) {
  set_time_limit(120s)
  shop = Shop { line: Line { kilobits, distance: distance.time }, downloads: 20 }
  _ = survey_minute(none, [shop], seed)
}
