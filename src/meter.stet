// What one download's acknowledgments say about its line: how fast it delivers, and how long its
// queue is.
import ./fast_start { FastStart }
import ./floor { Floor }
import ./jitter { Filter }
import ./outage { Outage, Series }
import ./policer { Watch }
import ./reading { Reading, first_guess, long_memory, short_memory, slight_queue, smoothed }
import ./shedding { Losses }

pub type Meter {
  pub readonly reading: Reading = Reading {},
  one_way: Floor = Floor(),
  round_trip: Floor = Floor(),
  jitter: Filter = Filter(),
  watch: Watch = Watch(),
  losses: Losses = Losses(),
  fast_start: FastStart = :under_way,
  cut_until: Duration = 0s,  // when the first block that got through the latest cut was sent
  outages: Series = Series(),

  // The rate that the download last went on from after an outage, and when that ended.
  resumed_rate: Int = 0,
  resumed_at: Duration = 0s,

  // These cover the time since the last reading.
  since: Duration,
  delivered_blocks: Int = 0,
  resent_blocks: Int = 0,
  shortest_queue: Duration? = none,
}

pub fn Meter.new(now: Duration) -> Meter { Meter { since: now } }

pub fn Meter.note_delivery(edit self, extra_delay: Duration, round_trip: Duration, now: Duration) {
  // The round trip also counts queues on the way back, and the one-way delay also counts a clock
  // that drifts or jumps. A queue on the way out shows in both.
  queue = min(@one_way.excess(extra_delay, now), @round_trip.excess(round_trip, now))
  @shortest_queue = min(@shortest_queue else queue, queue)

  sent = now - round_trip
  @outages.note_delivery(sent)
  @jitter.note_delivery(sent, extra_delay)
  @losses.note_delivery(sent, queue, @reading.longest_queue)

  // Otherwise a caller could be paid twice for the time before a cut, by answering late.
  if sent >= @cut_until { @delivered_blocks += 1 }
}

// `lost_at` is when the copy that was lost was sent.
pub fn Meter.note_resend(edit self, lost_at: Duration) {
  if lost_at < @cut_until { return }
  @resent_blocks += 1
  @watch.note_loss(lost_at)
  @losses.note_loss(lost_at)
}

pub fn Meter.note_resends(edit self, times: [Duration]) {
  for lost_at in times { @note_resend(lost_at) }
}

// `round_trip` is that of the first block to get through, and `rate` is what the line delivered
// just before.
pub fn Meter.note_outage(edit self, outage: Outage, round_trip: Duration, rate: Int) {
  interval_rate = @outages.rate_through(outage, least: short_memory)
  is_policed = @outages.add(outage, @watch.policing, now: outage.until + round_trip)
  if not is_policed { return @note_cut(outage, round_trip, rate) }

  // A policer's losses count. The smoothed rates swing widely within a long interval, so the
  // download goes on from what a whole one delivered.
  @resumed_rate = interval_rate else return
  @resumed_at = outage.until
  @reading = Reading { ..@reading, delivered: @resumed_rate, delivered_lately: @resumed_rate }
}

// What was lost in a cut says nothing about the line, and nor does how little was delivered. So the
// download goes on from `rate`, which its line delivered just before.
fn Meter.note_cut(edit self, cut: Outage, round_trip: Duration, rate: Int) {
  @watch.note_cut(cut, round_trip)

  // A crowded download loses runs of blocks anyway, and has little speed to win back.
  had_hardly_begun = @fast_start is not :over and @reading.silent_for > 0s
  if rate < first_guess and not had_hardly_begun { return }

  // A caller that feigned cuts would otherwise never stop starting.
  if @cut_until > 0s { @fast_start = :over }
  @cut_until = cut.until
  (@resumed_at, @resumed_rate) = (cut.until, max(rate, first_guess))
  @keep_resumed_rate()
}

fn Meter.keep_resumed_rate(edit self) {
  @reading.delivered = max(@reading.delivered, @resumed_rate)
  @reading.delivered_lately = max(@reading.delivered_lately, @resumed_rate)
}

// Whether a block has been sent again since the last reading.
pub fn Meter.has_new_losses(self) -> Bool { @resent_blocks > 0 }

pub fn Meter.take_reading(edit self, now: Duration) {
  elapsed = now - @since

  // Until the first acknowledgment there's nothing to go by.
  round_trip = @round_trip.lowest() else return
  if elapsed <= 0s { return }
  has_fallen = round_trip < @reading.round_trip - slight_queue
  if has_fallen { @losses.forget_noise() }
  queue = if @shortest_queue is some(shortest) {
    @jitter.queue_less_jitter(shortest, now)
  } else {
    @reading.queue
  }

  @fast_start = @fast_start.next(queue, @has_new_losses())
  @reading = Reading {
    delivered: smoothed(@reading.delivered, @delivered_blocks, elapsed, short_memory),
    resent: smoothed(@reading.resent, @resent_blocks, elapsed, short_memory),
    queue,
    delivered_lately: smoothed(@reading.delivered_lately, @delivered_blocks, elapsed, long_memory),
    resent_lately: smoothed(@reading.resent_lately, @resent_blocks, elapsed, long_memory),
    queue_lately: @reading.queue_lately + (queue - @reading.queue_lately) / 16,
    silent_for: if @shortest_queue is none { @reading.silent_for + elapsed } else { 0s },
    longest_queue: max(@reading.longest_queue, queue),
    queued_for: if queue < slight_queue { 0s } else { @reading.queued_for + elapsed },
    round_trip,
    round_trip_fell_ago: if has_fallen { 0s } else { @reading.round_trip_fell_ago + elapsed },
    is_starting: @fast_start is :under_way,
    shed_per_million: @losses.shed_per_million(@reading, elapsed),
  }

  // The first block after an outage takes a round trip to be answered, and the rest take another.
  if now < @resumed_at + round_trip * 2 + short_memory { @keep_resumed_rate() }
  @review_policing(elapsed)
  @skip_reading(now)
}

fn Meter.review_policing(edit self, elapsed: Duration) {
  was_policed = @watch.policing is :likely(_)
  @watch.review(@reading, @delivered_blocks, elapsed)
  @reading.policing = @watch.policing

  // From now on its rate goes by the long memory, which hasn't caught up with how fast it has
  // grown.
  if not was_policed and @watch.policing is :likely(_) {
    @reading.delivered_lately = @reading.delivered
  }
}

// Has a download that was held back look for room as a new one does, but with a guess of at most
// `rate`.
pub fn Meter.start_afresh(edit self, rate: Int) {
  start = max(@reading.delivered, min(rate, first_guess))
  @fast_start = :under_way
  @reading = Reading {
    ..@reading,
    delivered: start,
    delivered_lately: start,
    queue: 0s,
    is_starting: true,
  }
}

// Drops what has been noted since the last reading.
pub fn Meter.skip_reading(edit self, now: Duration) {
  @since = now
  @delivered_blocks = 0
  @resent_blocks = 0
  @watch.drop_losses()
  @losses.drop_shed()
  @shortest_queue = none
}
