// Tells jitter from a queue. Where blocks stay in order, one that's delayed holds up those behind
// it. So the faster they're sent, the longer even the quickest takes, though there's no queue. The
// slowest takes about as long at any speed, so it's the one to measure a queue by.
import ./floor { Floor }

// No more of a delay than this is put down to jitter.
pub const most = 40ms

// With fewer blocks, none may have met the longest jitter.
const telling_blocks = 32

// Takes the jitter out of one download's delays.
pub type Filter {
  batch: Batch = Batch {},
  slowest: Floor = Floor(),         // of each batch's longest delay
  jittery_queue: Duration? = none,  // what the last full batch showed, if it was jittery
}

pub fn Filter.new() -> Filter { Filter {} }

pub fn Filter.note_delivery(edit self, sent: Duration, delay: Duration) { @batch.add(sent, delay) }

// `shortest` is the queue that the quickest block since the last call seemed to meet.
pub fn Filter.queue_less_jitter(edit self, shortest: Duration, now: Duration) -> Duration {
  longest = @batch.longest else return shortest
  if @batch.is_full() {
    queue = @slowest.excess(longest, now)
    @jittery_queue = if @batch.is_jittery() { queue } else { none }
    @batch = Batch {}
  }

  earlier = @jittery_queue else return shortest

  // A batch that isn't full may not have met the longest jitter yet. So it can show that the queue
  // has grown, but not that it has shrunk.
  by_the_slowest = max(earlier, longest - (@slowest.lowest() else longest))

  // Jitter only ever adds to a delay, so the queue is no longer than the quickest block found it.
  by_the_slowest.clamp(shortest - most, shortest)
}

// The one-way delays of some blocks in a row.
type Batch {
  longest: Duration? = none,
  newest: (Duration, Duration)? = none,  // when that block was sent, and its delay
  blocks: Int = 0,
  span: Duration = 0s,     // the gaps between their sendings
  bunched: Duration = 0s,  // those of the gaps that had nearly closed when they arrived
}

fn Batch.add(edit self, sent: Duration, delay: Duration) {
  if @newest is some((last_sent, last_delay)) and sent > last_sent {
    gap = sent - last_sent
    @span += gap
    if last_delay - delay > gap * 3 / 4 { @bunched += gap }
  }

  @newest = (sent, delay)
  @blocks += 1
  @longest = max(@longest else delay, delay)
}

fn Batch.is_full(self) -> Bool { @blocks >= telling_blocks }

// Jitter brings some blocks right behind the one before, where a queue would space them out.
fn Batch.is_jittery(self) -> Bool { @bunched * 20 > @span }
