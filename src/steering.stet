// Works out a group's allowance. Sending a little more than the line delivers lengthens its queue,
// and sending a little less shortens it, so the allowance steers the queue toward an aim.
import random { Rng }
import ./allowance { Rate }
import ./meter { Reading }
import ./wire

// Five blocks a second for each member, so that there are always delays to compare.
pub const min_rate_each = 5 * wire.max_datagram_size

// This is short enough for the shop's other work to go on beside the downloads.
const highest_aim = 70ms
const lowest_ceiling = 12ms
const draining_aim = -60ms

// Each group's aim wanders at random, which gives each line rises and falls of its own.
pub data Wander { percent: Int = 0, until: Duration = 0s }

pub fn Wander.pick(edit rng: Rng, now: Duration) -> Wander {
  Wander { percent: rng.between(0, 100), until: now + rng.between(300, 900) * 1ms }
}

// Leaves out the members that have fallen silent, whose readings are stale, unless all have.
pub fn still_heard(take members: List<Reading>) -> List<Reading> {
  heard = members.filter(member => member.silent_for < 1s)
  if heard.is_empty() { members } else { heard }
}

pub fn usual_aim(members: [Reading], wander: Wander) -> Duration {
  if needs_draining(members) { draining_aim } else { ceiling(members) * wander.percent / 100 }
}

// A long queue that doesn't overflow, so that a pause has something to take away.
pub fn filling_aim(members: [Reading]) -> Duration { ceiling(members) * 7 / 10 }

// A line's buffer may be short, and then aiming far above it would only lose blocks.
fn ceiling(members: [Reading]) -> Duration {
  (median(members.map(member => member.longest_queue)) * 5 / 4).clamp(lowest_ceiling, highest_aim)
}

// A queue that never empties comes to look like part of the route, and another would be built on
// top of it. So it's drained every 12 seconds. All the groups on a line last saw it empty at the
// same time, so they drain it together, even if they aren't yet known to share it.
//
// A download that began behind a long queue has taken it for part of the route from the start. That
// shows when its round trip reaches a new low, and then the draining goes on until the fall stops.
fn needs_draining(members: [Reading]) -> Bool {
  median(members.map(member => member.queued_for)).seconds() % 12 == 11
    or median(members.map(member => member.round_trip_fell_ago)) < 1s
}

// `members` has a reading for each of the group's members.
pub fn next_rate(members: [Reading], aim: Duration) -> Rate {
  require not members.is_empty()

  // The median keeps one member's odd delays from steering the others.
  queue = median(members.map(member => member.queue))
  round_trip = median(members.map(member => member.round_trip))
  delivered = members.sum(member => member.delivered)
  is_losing = members.sum(member => member.resent) > delivered / 25

  // With no queue, there's no telling how much room the line has, so the allowance grows faster.
  // Losses may be noise or a policer, so they slow that growth without stopping it.
  has_room = queue < meter.slight_queue and aim > queue + meter.slight_queue
  shortfall = if not has_room { aim - queue } else if is_losing { 35ms } else { 90ms }

  // The later its effects are seen, the gentler the steering has to be, or it would swing.
  response_time = 300ms + round_trip * 2
  is_starting = members.all(member => member.is_starting)
  per_mille = if is_starting { 2500 } else { max(1000 + shortfall * 1000 / response_time, 500) }

  // Half a block a second more for each member lets a starved group win its share back.
  rate = delivered * per_mille / 1000 + members.size * wire.max_datagram_size / 2
  within_limits(rate, members.size)
}

// The rate that should leave the queue as it is. It allows for blocks that are lost on the way.
pub fn held_rate(members: [Reading]) -> Rate {
  within_limits(members.sum(member => member.delivered + member.resent), members.size)
}

fn within_limits(rate: Int, members: Size) -> Rate {
  Rate(min(max(rate, members * min_rate_each), allowance.max_rate))
}

fn median(times: [Duration]) -> Duration { times.sorted()[times.size / 2] }

fn reading(queue: Duration) -> Reading {
  Reading { delivered: 1_000_000, queue, round_trip: 50ms, is_starting: false }
}

test "the allowance is above what's delivered if the queue is short, and below if it's long" {
  expect next_rate([reading(20ms)], 40ms) == 1_050_612
  expect next_rate([reading(60ms)], 40ms) == 950_612
  expect next_rate([reading(1h)], 40ms) == 500_612
}

test "a queue is drained for as long as the round trip goes on falling" {
  falling = Reading { ..reading(0ms), round_trip_fell_ago: 100ms }
  expect usual_aim([falling], Wander { percent: 100 }) < 0s
  expect usual_aim([reading(0ms)], Wander { percent: 100 }) > 0s
}

test "one member can't hold back a group by reporting long delays" {
  honest = next_rate([reading(20ms), reading(20ms), reading(20ms)], 40ms)
  expect next_rate([reading(20ms), reading(20s), reading(20ms)], 40ms) == honest
}
