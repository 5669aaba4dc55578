// Tells which members of a group are held back by a line of their own. They may still pass through
// the group's queue, such as head office's, so that their delays match and its pauses help them.
// But given an equal share, they queue or lose blocks where the others don't.
import ./likeness
import ./reading { Reading }
import ./trace { Level }
import ./wire

// In microseconds. Jitter doesn't part two delays by this much for two slots running.
const telling_gain = 30_000

pub data Member { reading: Reading, levels: List<Level?> }

// Says of each member whether it's held back. Some member always isn't.
pub fn held_back(members: [Member]) -> List<Bool> {
  require not members.is_empty()

  losing = losing_alone(members.map(member => member.reading))
  if losing.has(true) { losing } else { queuing_alone(members) }
}

fn queuing_alone(members: [Member]) -> List<Bool> {
  gains = members.map(member => likeness.gain(members[0].levels, member.levels))
  sorted = gains.sorted()
  (least, most) = (sorted[0], sorted[sorted.size - 1])
  gains.map(gain => most - least >= telling_gain and gain > (least + most) / 2)
}

// Whether one of these has lately met a queue that the other hasn't.
pub fn queue_apart(a: [Level?], b: [Level?]) -> Bool { likeness.gain(a, b).abs() >= telling_gain }

// A line with a short buffer, or one that was already full, loses blocks without a longer queue.
fn losing_alone(members: [Reading]) -> List<Bool> {
  spared = members.filter(member => member.resent_lately <= member.delivered_lately / 200)

  // A shared queue's overflow can fall unevenly, so it takes more to tell unless that has room.
  has_room = spared.any(member => member.longest_queue - member.queue_lately > 45ms)
  one_in = if has_room { 16 } else { 6 }
  losing = members.map(member => {
    member.resent_lately > max(member.delivered_lately / one_in, 3 * wire.max_datagram_size)
  })

  // Noise spares few.
  others = losing.count(is_losing => not is_losing)
  losing.map(is_losing => is_losing and spared.size * 2 >= max(others, 1))
}
