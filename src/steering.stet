// Works out a group's allowance. Sending a little more than the line delivers lengthens its queue,
// and sending a little less shortens it, so the allowance steers the queue toward an aim.
import random { Rng }
import ./allowance { Rate }
import ./reading { Reading, slight_queue }
import ./wire

const block_a_second = wire.max_datagram_size

// A line that gives each download less than this is crowded.
pub const crowded_rate = 7 * block_a_second

// A download is sent this much if its line has room, so that there are delays to compare.
const comparable_rate = 5 * block_a_second

// It's sent this much whatever its line does. The quarter allows for pauses and losses.
const min_rate_each = block_a_second * 5 / 4
pub const longest_gap = 1s * block_a_second / min_rate_each

// This is short enough for the shop's other work to go on beside the downloads.
const highest_aim = 70ms
const lowest_ceiling = 12ms
const draining_aim = -60ms

// This is above the usual aims, so that the faster downloads on a line give way first.
const crowded_aim = 90ms

// No member takes so much of its group's allowance that its own queue would pass this.
const member_aim = 120ms

// A policed download's rate grows once it has lost nothing for this long.
pub const policed_wait = 5s

// What counts as losing blocks depends on what's to be done about it.
table Loss | percent: Int {
  // This much rules out a lift, which is only worth having while it costs no blocks.
  slight   | 1

  // With this much and no queue, a line is tried for a policer. It's under the 3% that a line may
  // drop, and over the 1% that a policed one drops even when it's paced well.
  telling  | 2

  // This much slows a download, so it's over what a line that loses 1% each way would show.
  heavy    | 4
}

// Whether over that much was sent again, by the long memory.
fn are_losing(members: [Reading], loss: Loss) -> Bool {
  loss.is_passed(
    members.sum(member => member.resent_lately),
    members.sum(member => member.delivered_lately),
  )
}

fn Loss.is_passed(self, resent: Int, delivered: Int) -> Bool { resent > delivered * @percent / 100 }

// Each group's aim wanders at random, which gives each line rises and falls of its own.
pub data Wander { percent: Int = 0, until: Duration = 0s }

pub fn Wander.pick(edit rng: Rng, now: Duration) -> Wander {
  Wander { percent: rng.between(0, 100), until: now + rng.between(300, 900) * 1ms }
}

pub fn is_heard(member: Reading) -> Bool { member.silent_for < 1s }

// Leaves out the members that have fallen silent, whose readings are stale, unless all have.
pub fn still_heard(take members: List<Reading>) -> List<Reading> {
  heard = members.filter(member => is_heard(member))
  if heard.is_empty() { members } else { heard }
}

pub fn usual_aim(members: [Reading], wander: Wander) -> Duration {
  if needs_draining(members) { draining_aim } else { ceiling(members) * wander.percent / 100 }
}

// A long queue that doesn't overflow, so that a pause has something to take away.
pub fn filling_aim(members: [Reading]) -> Duration { ceiling(members) * 7 / 10 }

// How much higher a group aims while it's slower than a pacesetter that may share a queue with it.
// Otherwise it would give way to that queue, and leave its own line idle. With the lift it speeds
// up until it has an equal share, or else a queue of its own, which tells the two apart.
pub fn lift(members: [Reading], pacesetter_rate: Int) -> Duration {
  delivered = members.sum(member => member.delivered_lately)
  equal_share = pacesetter_rate * members.size
  if delivered >= equal_share or are_losing(members, :slight) { return 0s }

  // A short buffer has no room for it.
  room = (median(members.map(member => member.longest_queue)) - 55ms).clamp(0s, 50ms)
  min(room * (150 * (equal_share - delivered) / equal_share) / 100, room)
}

// A line's buffer may be short, and then aiming far above it would only lose blocks.
fn ceiling(members: [Reading]) -> Duration {
  // Once it overflows, the aim stays below the brim, or slow downloads would be squeezed out.
  overflows =
    members.any(member => member.is_brimming() and member.resent_lately > block_a_second / 12)
  percent = if overflows { 90 } else { 125 }
  longest = median(members.map(member => member.longest_queue))
  (longest * percent / 100).clamp(lowest_ceiling, highest_aim)
}

// A queue that never empties comes to look like part of the route, and another would be built on
// top of it. So it's drained every 12 seconds. All the groups on a line last saw it empty at the
// same time, so they drain it together, even if they aren't yet known to share it.
//
// A download that began behind a long queue has taken it for part of the route from the start. That
// shows when its round trip reaches a new low, and then the draining goes on until the fall stops.
fn needs_draining(members: [Reading]) -> Bool {
  median(members.map(member => member.queued_for)).seconds() % 12 == 11
    or median(members.map(member => member.round_trip_fell_ago)) < 1s
}

// `members` has a reading for each of the group's members.
pub fn next_rate(members: [Reading], aim: Duration) -> Int {
  require not members.is_empty()

  with_least_rates(rate_by_losses(members) else rate_by_queue(members, aim), members)
}

// A policed line has no queue to steer by. Returns none unless the line is one, or may be.
fn rate_by_losses(members: [Reading]) -> Int? {
  if members.any(member => member.policing is :unlikely) { return none }
  policed = members.filter_map(member => policed_rate(member))
  if policed.size == members.size { return policed.sum() }

  // If the losses are noise, half as much again gets through or makes a queue. A policer drops it.
  if not are_losing(members, :telling) { return none }
  members.sum(member => member.delivered) * 3 / 2
}

// A policer drops all that's sent above its rate, so this is barely above what's delivered. After
// a time with no loss it grows ever faster, to take up the room that other downloads leave.
fn policed_rate(member: Reading) -> Int? {
  :likely(lossless_for) = member.policing else return none
  per_mille = 1005 + max(lossless_for - policed_wait, 0s) / 50ms

  // A quarter of a block a second more lets a slow download catch up with the others.
  member.delivered_lately * per_mille / 1000 + block_a_second / 4
}

fn rate_by_queue(members: [Reading], aim: Duration) -> Int {
  queue = shared_queue(members)
  round_trip = median(members.map(member => member.round_trip))
  delivered = members.sum(member => member.delivered)

  // The allowance follows the short memory here, so its losses do too.
  is_losing = Loss.heavy.is_passed(members.sum(member => member.resent), delivered)

  // With no queue, there's no telling how much room the line has, so the allowance grows faster.
  // Losses may be noise or an overflow, so they slow that growth without stopping it.
  has_room = queue < slight_queue and aim > queue + slight_queue
  shortfall = if not has_room { aim - queue } else if is_losing { 35ms } else { 90ms }

  is_starting = members.all(member => member.is_starting)
  per_mille = if is_starting { 2500 } else { growth(shortfall - shed_queue(members), round_trip) }

  // Half a block a second more for each member lets a starved group win its share back.
  delivered * per_mille / 1000 + members.size * block_a_second / 2
}

// A router that sheds blocks never lets its queue reach the aim, and drops ever more instead. So
// each 1% that it drops counts as 50 ms of queue.
fn shed_queue(members: [Reading]) -> Duration {
  5us * members.sum(member => member.shed_per_million) / members.size
}

// Members that started behind a long queue read it as shorter than it is, so this goes by the upper
// quartile. It leaves out the highest, so that one member's odd delays can't steer the others.
fn shared_queue(members: [Reading]) -> Duration {
  upper_quartile = min(members.size * 3 / 4, members.size - 2)
  members.map(member => member.queue).sorted()[max(upper_quartile, members.size / 2)]
}

// What to send for each thousand that are delivered, so as to lengthen the queue by `shortfall`.
// The later its effects are seen, the gentler the steering has to be, or it would swing.
fn growth(shortfall: Duration, round_trip: Duration) -> Int {
  max(1000 + shortfall * 1000 / (300ms + round_trip * 2), 500)
}

// The most that one member may take of its group's allowance. A group is only a guess, and an equal
// share of it may be far more than this member's line carries. If the guess is right, the limit
// stays well ahead of the share, even on a slow or distant line, since a member that isn't ready
// misses a whole turn.
pub fn member_limit(member: Reading) -> Rate {
  delivered = max(member.delivered, member.delivered_lately)
  rate = delivered * growth(member_aim - member.queue, round_trip: 25ms) / 1000
  within_limits(rate + 4 * block_a_second, 1)
}

// The rate that should leave the queue as it is. It allows for blocks that are lost on the way.
pub fn held_rate(members: [Reading]) -> Int {
  with_least_rates(members.sum(member => member.delivered + member.resent), members)
}

// Raises a rate to the members' least rates. If all of those are below the comparable rate, they
// replace it, since it then comes from too few blocks to go by.
fn with_least_rates(rate: Int, members: [Reading]) -> Int {
  least = members.map(member => least_rate(member))
  if least.has(comparable_rate) { max(rate, least.sum()) } else { least.sum() }
}

// The comparable rate, or as much of it as the line carries without a long queue.
fn least_rate(member: Reading) -> Int {
  aim = (member.longest_queue * 3 / 5).clamp(lowest_ceiling, crowded_aim)

  // Sending less wouldn't cure the losses of a noisy line.
  is_noisy = not member.is_brimming() and member.queue_lately < crowded_aim
  carried = member.delivered_lately + if is_noisy { member.resent_lately } else { 0 }
  rate = carried * growth(aim - member.queue, member.round_trip) / 1000 + block_a_second / 5
  rate.clamp(min_rate_each, comparable_rate)
}

// Whether these are so slow that a pause would show nothing, and a break could be mistaken for one.
pub fn are_crowded(downloads: [Reading]) -> Bool {
  downloads.sum(download => download.delivered_lately) < downloads.size * crowded_rate
}

// Downloads that crowd a line may never have seen its queue empty, so they can't tell how long it
// is or agree when to drain it. Instead they all take a break together, by the server's clock.
// Those that take a full queue for none are faster than the rest, and are known by their losses.
fn are_crowding(members: [Reading]) -> Bool {
  delivered = members.sum(member => member.delivered_lately)
  are_crowded(members)
    or (are_losing(members, :heavy) and delivered < members.size * crowded_rate * 4)
}

pub fn is_break_time(time: Duration) -> Bool { time.seconds() % 8 == 7 }

// Downloads that are steered by their losses take the break too, to see whether those stop.
pub fn takes_a_break(members: [Reading], now: Duration) -> Bool {
  is_break_time(now) and (are_crowding(members) or rate_by_losses(members) is not none)
}

// A policer saves up what's left unused, and a deeper break would make its rate seem higher.
pub fn break_rate(members: [Reading]) -> Int {
  delivered = members.sum(member => member.delivered_lately)
  if are_crowding(members) { delivered / 2 } else { delivered * 4 / 5 }
}

// Makes a rate into the allowance for this many downloads.
pub fn within_limits(rate: Int, downloads: Size) -> Rate {
  // There's always a block a second for each, for far more downloads than the server takes.
  claim if downloads <= 1_000_000 { result >= downloads * wire.max_datagram_size }

  Rate(min(max(rate, downloads * min_rate_each), allowance.max_rate))
}

fn median(times: [Duration]) -> Duration { times.sorted()[times.size / 2] }

fn reading(queue: Duration) -> Reading {
  rate = 1_000_000
  Reading { delivered: rate, delivered_lately: rate, queue, round_trip: 50ms, is_starting: false }
}

test "the allowance is above what's delivered if the queue is short, and below if it's long" {
  expect next_rate([reading(20ms)], 40ms) == 1_050_616
  expect next_rate([reading(60ms)], 40ms) == 950_616
  expect next_rate([reading(1h)], 40ms) == 500_616
}

test "a queue is drained for as long as the round trip goes on falling" {
  falling = Reading { ..reading(0ms), round_trip_fell_ago: 100ms }
  expect usual_aim([falling], Wander { percent: 100 }) < 0s
  expect usual_aim([reading(0ms)], Wander { percent: 100 }) > 0s
}

test "one member can't hold back a group by reporting long delays" {
  honest = next_rate([reading(20ms), reading(20ms), reading(20ms)], 40ms)
  expect next_rate([reading(20ms), reading(20s), reading(20ms)], 40ms) == honest
}

test "a group isn't misled by a majority that hasn't seen how long its queue is" {
  members = List.filled(5, reading(20ms)) + List.filled(3, reading(100ms))
  expect next_rate(members, 40ms) < members.sum(member => member.delivered)
}

test "a member's limit is above any rate of a right group, and shortens a long queue of its own" {
  member = reading(each(0ms, 20ms, 70ms))
  expect member_limit(member) > next_rate([member], highest_aim)
  expect member_limit(reading(150ms)) < member.delivered
}

test "a group aims higher only while it's slower than its pacesetter, and has a buffer for it" {
  member = Reading { ..reading(20ms), longest_queue: 200ms }
  lifts = [0, 1, 2, 10].map(times => lift([member, member], member.delivered * times))
  expect lifts == [0s, 0s, 37_500us, 50ms]
  expect lift([Reading { ..member, longest_queue: 50ms }], 10_000_000) == 0s
  expect lift([Reading { ..member, resent_lately: 50_000 }], 10_000_000) == 0s
}

fn slow_reading(queue: Duration) -> Reading {
  rate = 3 * block_a_second
  Reading {
    ..reading(queue),
    delivered: rate,
    delivered_lately: rate,
    queue_lately: queue,
    longest_queue: 200ms,
  }
}

test "a slow download is steered by its line's queue, down to the least rate" {
  expect next_rate([slow_reading(20ms)], 40ms) > 3 * block_a_second
  expect next_rate([slow_reading(150ms)], 40ms) < 3 * block_a_second
  expect next_rate([Reading { ..slow_reading(1h), delivered_lately: 0 }], 40ms) == min_rate_each
}

test "a slow download makes up for noise, but not for what a full queue drops" {
  for (queue, is_made_up) in [(0ms, true), (190ms, false)] {
    losing = Reading { ..slow_reading(queue), resent_lately: block_a_second }
    expect (least_rate(losing) > least_rate(slow_reading(queue))) == is_made_up
  }
}
