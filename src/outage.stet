// Tells a cut from a policer that tops up its budget at intervals. Both drop every block for a
// while, but a policer that's sent too much does so again in its next interval.
import ./reading { Policing }
import ./wire

// It's an outage if none of the blocks of this long got through, and they were at least this many.
pub const shortest = 20ms
pub const fewest_blocks = 4

// A policer's interval is up to a second, and blocks may be held up on their way to it.
const longest_interval = 1100ms

// A policed download grows too slowly to spend a budget any earlier than this before its top-up.
pub const longest_overrun = 250ms

// The times are when blocks were sent. Those of `from` and `until` got through. A silent caller is
// seldom tried, so the line may have been back well before `until`.
pub data Outage { from: Duration, last_lost: Duration, until: Duration }

pub fn Outage.length(self) -> Duration { @last_lost - @from }

// One download's latest outages, each of which came within an interval of the one before.
pub type Series {
  count: Int = 0,
  counted_at: Duration = 0s,
  latest: Outage = Outage { from: 0s, last_lost: 0s, until: 0s },
  delivered: Int = 0,  // blocks that were sent since the latest
}

pub fn Series.new() -> Series { Series {} }

pub fn Series.note_delivery(edit self, sent: Duration) {
  if sent >= @latest.until { @delivered += 1 }

  // It was no outage if its blocks were only overtaken.
  if sent < @latest.until - shortest / 2 { @count = 0 }
}

// What the line delivered from the latest outage to the end of this new one, in bytes a second.
// Returns none if that took less than `least`.
pub fn Series.rate_through(self, outage: Outage, least: Duration) -> Int? {
  span = outage.last_lost - @latest.until
  if span < least { none } else { @delivered * wire.max_datagram_size * 1s / span }
}

// Returns whether the outage is taken for a policer's. If not, it was a cut.
pub fn Series.add(edit self, outage: Outage, policing: Policing, now: Duration) -> Bool {
  is_late = outage.last_lost - @latest.until > longest_interval
  is_too_long =
    policing is :likely(_) and outage.length() > max(longest_overrun, @latest.length() * 2)
  if is_late or is_too_long { @count = 0 }

  // A cut that's shorter than a round trip shows twice: in the acknowledgments that it drops, and
  // then in the blocks. But both began before the first was seen to end.
  if @count == 0 or outage.from >= @counted_at { (@count, @counted_at) = (@count + 1, now) }
  (@latest, @delivered) = (outage, 0)

  // A line with a queue is more likely to have come back for a moment in the middle of a cut.
  @count >= if policing is :unlikely { 3 } else { 2 }
}
