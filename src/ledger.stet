// Which of a file's blocks a caller is still owed. It knows nothing of groups.

// No new block goes out while this many are queued, which bounds a download's memory.
const max_queued = 8192

pub type Ledger {
  pub readonly count: Size,
  pub readonly first_unsent: Size = 0,
  unacknowledged: Map<Size, Duration> = Map(),  // when each was last sent

  // The blocks in the order that they were last sent. An acknowledged one stays until it's first.
  queue: Deque<Size> = Deque(),
}
  claim @first_unsent <= @count

  // Every unacknowledged block is in line to be sent again.
  claim every block, _ in @unacknowledged { block < @first_unsent and @queue.has(block) }
  claim if @queue.first() is some(block) { @unacknowledged.has(block) }

pub fn Ledger.new(count: Size) -> Ledger {
  claim every block: Size { result.owes(block) == (block < count) }

  Ledger { count }
}

// Adds blocks after the last.
pub fn Ledger.extend(edit self, blocks: Size) {
  claim @count == old @count + blocks
  claim every block: Size {
    @owes(block) == ((old self).owes(block) or old @count <= block < @count)
  }

  @count += blocks
}

// How many blocks haven't been sent even once.
pub fn Ledger.unsent(self) -> Size { @count - @first_unsent }

pub fn Ledger.owes(self, block: Size) -> Bool {
  @first_unsent <= block < @count or @unacknowledged.has(block)
}

pub spec fn Ledger.owes_nothing(self) -> Bool {
  every block: Size { not @owes(block) }
}

// Whether this block has been sent, and not yet acknowledged.
pub spec fn Ledger.awaits(self, block: Size) -> Bool { block < @first_unsent and @owes(block) }

pub fn Ledger.is_complete(self) -> Bool {
  claim result == @owes_nothing()

  @first_unsent == @count and @queue.is_empty()
}

// Returns the block to send next, if there is one. A block that was last sent before `lost_before`
// is taken to be lost, and goes ahead of new ones.
pub fn Ledger.next_block(self, lost_before: Duration) -> Size? {
  claim if result is some(block) { block < @count and @owes(block) }

  // Once enough time has passed, an unfinished download always has something to send.
  claim if not @is_complete() and every _, sent in @unacknowledged { sent < lost_before } {
    result is not none
  }

  if @queue.first() is some(oldest) and @unacknowledged[oldest] < lost_before { return oldest }
  if @first_unsent < @count and @queue.size < max_queued { @first_unsent } else { none }
}

// When the block that's first in line to be sent again was last sent.
pub fn Ledger.oldest_sent(self) -> Duration? { @unacknowledged[try @queue.first()] }

// When each unacknowledged block was last sent, for those that were between these times.
pub fn Ledger.unanswered_between(self, from: Duration, until: Duration) -> List<Duration> {
  @unacknowledged.filter_map((_, sent) => if from < sent < until { sent } else { none })
}

// Returns the same as `next_block`, and records that it was sent.
pub fn Ledger.send_next(edit self, lost_before: Duration, now: Duration) -> Size? {
  claim result == (old self).next_block(lost_before) and @count == old @count
  claim every block: Size { @owes(block) == (old self).owes(block) }

  block = try @next_block(lost_before)
  if block == @first_unsent { @first_unsent += 1 } else { @queue.pop_front() }
  @queue.push_back(block)
  @unacknowledged[block] = now
  drop_acknowledged(edit @queue, @unacknowledged)
  block
}

// Returns false, and changes nothing, if the block was never sent or is already acknowledged.
pub fn Ledger.acknowledge(edit self, block: Size) -> Bool {
  claim result == (old self).awaits(block)
  claim if result { (old self).owes(block) and not @owes(block) } else { identical(self, old self) }
  claim every other: Size { other == block or @owes(other) == (old self).owes(other) }

  if not @unacknowledged.has(block) { return false }
  @unacknowledged.swap_remove(block)
  drop_acknowledged(edit @queue, @unacknowledged)
  true
}

fn drop_acknowledged(edit queue: Deque<Size>, unacknowledged: Map<Size, Duration>) {
  claim every block, _ in unacknowledged { queue.has(block) or not (old queue).has(block) }
  claim if queue.first() is some(block) { unacknowledged.has(block) }

  while queue.first() is some(first) and not unacknowledged.has(first) { queue.pop_front() }
}
