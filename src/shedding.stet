// Tells a router that sheds blocks to keep its queue short, as CoDel does, from a noisy line. Such
// a router drops nothing until its queue has stood for a while, where noise drops blocks at any
// time.
import ./reading { Reading, first_guess, long_memory, slight_queue, smoothed }

// CoDel's usual interval.
const standing_time = 100ms

// A count is halved when it passes this many blocks, so that it follows a line that changes.
const remembered_blocks = 600

// So few losses may be chance.
const excused_losses = 3

type Count { blocks: Int = 0, lost: Int = 0 }

fn Count.add(edit self, lost: Int) {
  @blocks += 1
  @lost += lost
  if @blocks > remembered_blocks { self = Count { blocks: @blocks / 2, lost: @lost / 2 } }
}

// One download's blocks, by what its queue had been doing. The times are when they were sent.
pub type Losses {
  standing: Count = Count {},
  clear: Count = Count {},

  // The latest stretch in which the queue wasn't standing.
  clear_from: Duration = 0s,
  clear_until: Duration = 0s,
  was_queued: Bool = false,

  full_until: Duration = 0s,  // the latest block that met a nearly full queue
  shed: Int = 0,              // blocks since the last reading
}

pub fn Losses.new() -> Losses { Losses {} }

pub fn Losses.note_delivery(edit self, sent: Duration, queue: Duration, longest_queue: Duration) {
  if queue > longest_queue * 3 / 4 { @full_until = sent }

  // A stretch begins after its first block, since one that was lost in its place wouldn't be in it.
  is_queued = queue >= slight_queue
  if not is_queued {
    if @was_queued and sent > @clear_until { @clear_from = sent }
    @clear_until = max(@clear_until, sent + standing_time)
  }

  @was_queued = is_queued
  @count_for(sent).add(lost: 0)
}

pub fn Losses.note_loss(edit self, sent: Duration) {
  // What a full queue drops is neither shed nor noise.
  if sent < @full_until { return }
  @count_for(sent).add(lost: 1)
  if @are_shed() { @shed += 1 }
}

// The share of blocks that have lately been shed, `elapsed` after the `last` reading. The share is
// what's smoothed, so that it fades even while the download slows.
pub fn Losses.shed_per_million(self, last: Reading, elapsed: Duration) -> Int {
  delivered = max(last.delivered_lately, first_guess)
  added = smoothed(0, @shed, elapsed, long_memory) * 1_000_000 / delivered
  smoothed(last.shed_per_million, 0, elapsed, long_memory) + added
}

// Call it whenever a reading is taken or skipped.
pub fn Losses.drop_shed(edit self) { @shed = 0 }

fn Losses.count_for(self, sent: Duration) -> edit Count {
  if @clear_from < sent <= @clear_until { @clear } else { @standing }
}

// Call it when what was taken for an empty queue turns out not to have been.
pub fn Losses.forget_noise(edit self) { @clear.lost = 0 }

// Whether far fewer were lost while the queue was clear than if the losses had been noise.
fn Losses.are_shed(self) -> Bool {
  if_noise = @clear.blocks * (@standing.lost - excused_losses) / max(@standing.blocks, 1)
  if_noise >= @clear.lost * 2 + 2
}
