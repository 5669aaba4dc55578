// One caller's download: which block goes next, and when a block counts as lost.
import ./allowance { Allowance, Rate }
import ./caller_clock { CallerClock }
import ./ledger { Ledger }
import ./meter { Meter }
import ./outage
import ./seal { Seal }
import ./steering
import ./trace { Trace }
import ./urgency { Standing }
import ./wire { Ack, Stamp }

// A caller that acknowledges nothing for this long has gone.
pub const silence_limit = 30s

// A caller that has been asleep seems very far away, but still needs a few tries within that limit.
const max_timeout = 10s

pub type DownloadId = distinct Int
pub type Downloads = Map<DownloadId, Download>

pub type Download {
  pub readonly ledger: Ledger,
  pub readonly seal: Seal,
  pub readonly is_open: Bool,  // It's given more blocks as it goes, and lasts until it's ended.
  pub readonly is_urgent: Bool,
  pub meter: Meter,
  pub equal_share: Int? = none,  // of what its group delivers, while urgent members go first
  pub standing: Standing = :level,
  pub readonly trace: Trace = Trace(),
  limit: Allowance? = none,  // on how much of its group's allowance it may take
  clock: CallerClock = CallerClock(),
  round_trip: Duration = 400ms,  // smoothed, and at first a guess
  last_sent: Duration = 0s,
  pub longest_gap: Duration = steering.longest_gap,  // between its blocks, whoever goes first
  due_at: Duration = 0s,  // when it needs its next block, to keep up the least rate
  sendings: Size = 0,
  newest_delivered: Duration = 0s,  // when the newest block that's known to have arrived was sent
  waiting_since: Duration? = none,  // when the first block went out after the latest acknowledgment

  // When the blocks that have timed out since then were sent. The next acknowledgment shows whether
  // they were lost in an outage.
  timed_out: List<Duration> = [],
}
  // Its own limit leaves it at least a block a second.
  claim if @limit is some(limit) { limit.rate >= wire.max_datagram_size }

// Whether its own limit is sure to let a block through by `time`.
spec fn Download.may_send_by(self, time: Duration) -> Bool {
  if @limit is some(limit) { limit.covers_a_block_by(time) }
}

pub fn Download.new(
  block_count: Size,
  seal: Seal,
  now: Duration,
  is_open: Bool = false,
  is_urgent: Bool = false,
) -> Download {
  claim every time: Duration { not result.is_abandoned(time) }
  claim every offset: Stamp { identical(result.with_clock_ahead(offset), result) }

  Download { ledger: Ledger(block_count), seal, is_open, is_urgent, meter: Meter(now) }
}

pub fn Download.extend(edit self, blocks: Size) {
  claim identical(self, Download { ..old self, ledger: @ledger })

  @ledger.extend(blocks)
}

// Whether it's held back by having nothing to send, so that what it delivers says nothing about its
// line. One that's losing blocks never is.
pub fn Download.is_idle(self) -> Bool {
  @is_open and @ledger.unsent() == 0 and not @meter.has_new_losses()
}

// With none, it may take all that it's offered.
pub fn Download.set_limit(edit self, rate: Rate?, now: Duration) {
  proved require if rate is some(each) { each >= wire.max_datagram_size }
  claim identical(self, Download { ..old self, limit: @limit })
  claim @limit?.rate == rate

  // However often a limit is changed, the next block isn't put off.
  claim every time: Duration {
    if old @limit is not none and (old self).may_send_by(time) { @may_send_by(time) }
  }

  @limit = rate.map(new_rate => {
    var limit = @limit else Allowance(new_rate, now)
    limit.set_rate(new_rate, now)
    limit
  })
}

// Whether its caller is answering, its limit allows a block, and it has one that's new or overdue.
pub spec fn Download.is_ready(self, now: Duration) -> Bool {
  opaque
  @may_send_by(now)
    and @silence(now) <= @timeout()
    and @ledger.next_block(now - @timeout()) is not none
}

// Returns the block to send now, if there is one, and records that it was sent.
pub fn Download.send_next(edit self, now: Duration) -> Size? {
  claim every block: Size { @ledger.owes(block) == (old @ledger).owes(block) }

  // A caller has 30 seconds to answer a block, and isn't blamed for a time when it's sent nothing.
  claim every time: Duration {
    if @is_abandoned(time) and not (old self).is_abandoned(time) {
      result is not none and time - now >= 30s
    }
  }

  // A caller that answers is sent any block that's new or overdue, as soon as its limit allows.
  claim if result is none { not (old self).is_ready(now) and not @is_ready(now) }
  claim every time: Duration {
    if result is none and (old self).may_send_by(time) { @may_send_by(time) }
  }

  // One block is all that it's due at a time.
  claim if result is none { @due_at == old @due_at } else { not @is_due(now) }

  // Whatever has been measured, a caller that's owed a block isn't left for over 10 seconds without
  // one. It gives up after 30.
  claim if now - old @last_sent >= 10s and (old self).may_send_by(now) {
    result is not none or (old @ledger).next_block(now - 10s) is none
  }

  // A silent caller gets one block for each timeout, and leaves its share to the rest of its group.
  if @silence(now) > @timeout() and now - @last_sent < @time_between_tries(now) { return none }

  if edit @limit is some(limit) {
    limit.earn(now)
    if not limit.covers_a_block() { return none }
  }

  // A block is lost if one that was sent well after it has arrived, or if it's long overdue.
  reordering = @round_trip / 4 + 5ms
  first_unsent = @ledger.first_unsent
  oldest_sent = @ledger.oldest_sent()
  block = try @ledger.send_next(max(@newest_delivered - reordering, now - @timeout()), now)
  if block < first_unsent and oldest_sent is some(lost_at) {
    if lost_at < @newest_delivered { @meter.note_resend(lost_at) } else { @timed_out.push(lost_at) }
  }

  if edit @limit is some(limit) { limit.charge_a_block() }
  @last_sent = now

  // A block that went late doesn't put off the next, and early ones don't count toward later ones.
  @due_at = (@due_at + @longest_gap).clamp(now, now + @longest_gap)
  @sendings += 1
  @waiting_since = @waiting_since else now
  block
}

pub fn Download.acknowledge(edit self, ack: Ack, now: Duration) {
  claim every block: Size {
    block == ack.block or @ledger.owes(block) == (old @ledger).owes(block)
  }

  // The first answer within 30 seconds that has the block's receipt clears that block, and shows
  // that the caller is still there. Any other changes nothing.
  claim if (old @ledger).awaits(ack.block)
      and ack.receipt == (old @seal).receipt(ack.block, ack.sent)
      and wire.stamp(now) -% ack.sent <= 30_000_000 {
    not @ledger.owes(ack.block) and every time: Duration { not @is_abandoned(time) }
  } else {
    identical(self, old self)
  }

  if ack.receipt != @seal.receipt(ack.block, ack.sent) { return }
  round_trip = Int(wire.stamp(now) -% ack.sent) * 1us
  if round_trip > silence_limit or not @ledger.acknowledge(ack.block) { return }
  sent = now - round_trip
  if outage.find(@newest_delivered, sent, @ledger, @timed_out) is some(ended) {
    blocks = @trace.blocks_in_second_before(@newest_delivered)
    @meter.note_outage(ended, round_trip, blocks * wire.max_datagram_size)
  }

  @meter.note_resends(@timed_out)
  @timed_out.clear()
  @waiting_since = none
  @newest_delivered = max(@newest_delivered, sent)
  @round_trip += (round_trip - @round_trip) / 8
  extra_delay = @clock.extra_delay(ack.sent, ack.received)
  @meter.note_delivery(Int(extra_delay) * 1us, round_trip, now)
  @trace.record(sent, extra_delay)
}

// Whether its group has both ordinary members and urgent ones that are still heard. Shares are then
// unequal, and only then does `urgency.review` note what an equal one would be.
pub fn Download.is_among_urgent_and_ordinary(self) -> Bool { @equal_share is not none }

pub fn Download.goes_first(self) -> Bool { @is_urgent or @standing is :catching_up }

// Whether it would fall below the least rate if it went on waiting.
pub fn Download.is_due(self, now: Duration) -> Bool { now > @due_at }

pub fn Download.is_abandoned(self, now: Duration) -> Bool { @silence(now) >= silence_limit }

fn Download.silence(self, now: Duration) -> Duration { now - (@waiting_since else now) }

fn Download.timeout(self) -> Duration { min(@round_trip * 2 + 200ms, max_timeout) }

// After a long silence it's uneven, and longer than the least rate leaves between blocks. Tries
// that kept step with a full line, or with another download, could all be dropped.
fn Download.time_between_tries(self, now: Duration) -> Duration {
  if @silence(now) < 5s { return @timeout() }
  wobble = (@sendings % 201 * 124 % 201 - 100) * 1ms  // from -100 to 100 ms, in a scrambled order
  min(max(@timeout(), 900ms) + wobble, max_timeout)
}

// Only the private record of the caller's clock differs, and not the ledger, meter, trace or
// timers.
pub fn Download.with_clock_ahead(self, offset: Stamp) -> Download {
  Download { ..self, clock: @clock.ahead_by(offset) }
}

pub fn Download.acknowledged(self, ack: Ack, now: Duration) -> Download {
  var download = copy self
  download.acknowledge(ack, now)
  download
}

// If a caller's clock is ahead by a constant, each acknowledgment has just the same effect.
pub proof fn clock_offset_is_ignored(download: Download, ack: Ack, offset: Stamp, now: Duration) {
  claim identical(
    download.with_clock_ahead(offset)
      .acknowledged(Ack { ..ack, received: ack.received +% offset }, now),
    download.acknowledged(ack, now).with_clock_ahead(offset),
  )
}
