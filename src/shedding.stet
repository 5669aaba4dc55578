// Tells a router that sheds blocks to keep its queue short, as CoDel does, from a noisy line. Such
// a router drops nothing until its queue has stood for a while, where noise drops blocks at any
// time.

// CoDel's usual interval.
const standing_time = 100ms

// A count is halved when it passes this many blocks, so that it follows a line that changes.
const remembered_blocks = 600

// So few losses may be chance.
const excused_losses = 3

type Count { blocks: Int = 0, lost: Int = 0 }

fn Count.add(edit self, lost: Int) {
  @blocks += 1
  @lost += lost
  if @blocks > remembered_blocks { self = Count { blocks: @blocks / 2, lost: @lost / 2 } }
}

// One download's blocks, by what its queue had been doing. The times are when they were sent.
pub type Losses {
  standing: Count = Count {},
  clear: Count = Count {},

  // The latest stretch in which the queue wasn't standing.
  clear_from: Duration = 0s,
  clear_until: Duration = 0s,
  was_queued: Bool = false,
}

pub fn Losses.new() -> Losses { Losses {} }

pub fn Losses.note_delivery(edit self, sent: Duration, is_queued: Bool) {
  // A stretch begins after its first block, since one that was lost in its place wouldn't be in it.
  if not is_queued {
    if @was_queued and sent > @clear_until { @clear_from = sent }
    @clear_until = max(@clear_until, sent + standing_time)
  }

  @was_queued = is_queued
  @count_for(sent).add(lost: 0)
}

pub fn Losses.note_loss(edit self, sent: Duration) { @count_for(sent).add(lost: 1) }

fn Losses.count_for(self, sent: Duration) -> edit Count {
  if @clear_from < sent <= @clear_until { @clear } else { @standing }
}

// Call it when what was taken for an empty queue turns out not to have been.
pub fn Losses.forget_noise(edit self) { @clear.lost = 0 }

// Whether far fewer were lost while the queue was clear than if the losses had been noise.
pub fn Losses.are_shed(self) -> Bool {
  if_noise = @clear.blocks * (@standing.lost - excused_losses) / max(@standing.blocks, 1)
  if_noise >= @clear.lost * 2 + 2
}
