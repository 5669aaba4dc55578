// A new download speeds up quickly, until it meets a queue or a loss.
import ./jitter
import ./reading { slight_queue }

// A short queue may be only jitter, so it holds up the start until it's gone, and doesn't end it.
pub type FastStart = under_way | held_up | over

// Where it stands after a reading.
pub fn FastStart.next(self, queue: Duration, has_lost_blocks: Bool) -> FastStart {
  if self is :over or queue >= jitter.most or has_lost_blocks { return :over }
  holding_queue = if self is :under_way { slight_queue * 3 } else { slight_queue }
  if queue < holding_queue { :under_way } else { :held_up }
}
