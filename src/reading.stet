// What's known of one download's line, as of the latest time that its meter was read.
import ./wire

// With nothing to go by, a line is taken to deliver eight blocks a second.
pub const first_guess = 8 * wire.max_datagram_size

// A queue that's shorter than this can't be told from none.
pub const slight_queue = 4ms

// A rate is averaged over about this long. One of a few blocks a second needs the longer memory, or
// it would leap with every block.
pub const short_memory = 250ms
pub const long_memory = 1s

// Whether the line drops what it can't carry, where another would queue it.
pub type Policing = unlikely | possible | likely(lossless_for: Duration)

pub data Reading {
  delivered: Int = first_guess,  // bytes a second, smoothed
  resent: Int = 0,               // likewise
  queue: Duration = 0s,

  // The same three, with the long memory.
  delivered_lately: Int = first_guess,
  resent_lately: Int = 0,
  queue_lately: Duration = 0s,

  silent_for: Duration = 0s,  // since `queue` was last measured
  longest_queue: Duration = 0s,
  queued_for: Duration = 0s,  // since the queue was last empty
  round_trip: Duration = 0s,  // with no queue
  round_trip_fell_ago: Duration = forever,
  is_starting: Bool = true,  // whether its fast start is under way
  policing: Policing = :unlikely,
  shed_per_million: Int = 0,  // of its blocks lately, that a router dropped to keep its queue short
}

// Whether the queue has been staying near the longest that it gets, so that any losses are likely
// to be its overflow.
pub fn Reading.is_brimming(self) -> Bool {
  @queue_lately >= max(@longest_queue * 3 / 4, slight_queue)
}

// Brings a rate up to date with the blocks of the last `elapsed`.
pub fn smoothed(rate: Int, blocks: Int, elapsed: Duration, memory: Duration) -> Int {
  (rate * memory.micros() + blocks * wire.max_datagram_size * 1_000_000)
    / (memory + elapsed).micros()
}
