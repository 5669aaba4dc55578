// Tells jitter from a queue. Where blocks stay in order, one that's delayed holds up those behind
// it. So the faster they're sent, the longer even the quickest takes, though there's no queue. The
// slowest takes about as long at any speed, so it's the one to measure a queue by.

// No more of a delay than this is put down to jitter.
pub const most = 40ms

// With fewer blocks, none may have met the longest jitter.
const telling_blocks = 32

// The one-way delays of some blocks in a row.
pub type Batch {
  pub readonly longest: Duration? = none,
  newest: (Duration, Duration)? = none,  // when that block was sent, and its delay
  blocks: Int = 0,
  span: Duration = 0s,     // the gaps between their sendings
  bunched: Duration = 0s,  // those of the gaps that had nearly closed when they arrived
}

pub fn Batch.new() -> Batch { Batch {} }

pub fn Batch.add(edit self, sent: Duration, delay: Duration) {
  if @newest is some((last_sent, last_delay)) and sent > last_sent {
    gap = sent - last_sent
    @span += gap
    if last_delay - delay > gap * 3 / 4 { @bunched += gap }
  }

  @newest = (sent, delay)
  @blocks += 1
  @longest = max(@longest else delay, delay)
}

pub fn Batch.is_full(self) -> Bool { @blocks >= telling_blocks }

// Jitter brings some blocks right behind the one before, where a queue would space them out.
pub fn Batch.is_jittery(self) -> Bool { @bunched * 20 > @span }
