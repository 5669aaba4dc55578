// The lowest recent delay, which is taken to be that of an empty queue.

// It's forgotten after one or two of these, in case the route has changed.
const period_length = 30s

pub type Floor { period: Int = 0, current: Duration? = none, previous: Duration? = none }

pub fn Floor.new() -> Floor { Floor {} }

// Records a delay, and returns how far it is above the floor.
pub fn Floor.excess(edit self, delay: Duration, now: Duration) -> Duration {
  if now / period_length != @period {
    self = Floor { period: now / period_length, previous: @current }
  }

  lowest = min(@current else delay, delay)
  @current = lowest
  delay - min(lowest, @previous else lowest)
}

pub fn Floor.lowest(self) -> Duration? {
  current = try @current
  min(current, @previous else current)
}
