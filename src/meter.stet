// What one download's acknowledgments say about its line: how fast it delivers, and how long its
// queue is.
import ./fast_start { FastStart }
import ./floor { Floor }
import ./jitter { Filter }
import ./outage { Outage, Outages }
import ./policer { Watch }
import ./reading { Reading, first_guess, long_memory, short_memory, slight_queue, smoothed }
import ./shedding { Losses }

pub type Meter {
  pub readonly reading: Reading = Reading {},
  one_way: Floor = Floor(),
  round_trip: Floor = Floor(),
  jitter: Filter = Filter(),
  watch: Watch = Watch(),
  losses: Losses = Losses(),
  fast_start: FastStart = :under_way,
  outages: Outages = Outages(),
  period: Period,
}

// What has been noted since the last reading.
type Period {
  since: Duration,
  delivered_blocks: Int = 0,
  resent_blocks: Int = 0,
  shortest_queue: Duration? = none,
}

pub fn Meter.new(now: Duration) -> Meter { Meter { period: Period { since: now } } }

pub fn Meter.note_delivery(edit self, extra_delay: Duration, round_trip: Duration, now: Duration) {
  // The round trip also counts queues on the way back, and the one-way delay also counts a clock
  // that drifts or jumps. A queue on the way out shows in both.
  queue = min(@one_way.excess(extra_delay, now), @round_trip.excess(round_trip, now))
  @period.shortest_queue = min(@period.shortest_queue else queue, queue)

  sent = now - round_trip
  @outages.note_delivery(sent)
  @jitter.note_delivery(sent, extra_delay)
  @losses.note_delivery(sent, queue, @reading.longest_queue)

  // Otherwise a caller could be paid twice for the time before a cut, by answering late.
  if sent >= @outages.ignored_until { @period.delivered_blocks += 1 }
}

// `lost_at` is when the copy that was lost was sent.
pub fn Meter.note_resend(edit self, lost_at: Duration) {
  if lost_at < @outages.ignored_until { return }
  @period.resent_blocks += 1
  if lost_at >= @outages.policer_cleared_until { @watch.note_loss(lost_at) }
  @losses.note_loss(lost_at)
}

pub fn Meter.note_resends(edit self, times: [Duration]) {
  for lost_at in times { @note_resend(lost_at) }
}

pub fn Meter.note_outage(edit self, outage: Outage, round_trip: Duration, earlier_rate: Int) {
  @outages.add(outage, round_trip, earlier_rate, edit @reading, edit @watch, edit @fast_start)
}

// Whether a block has been sent again since the last reading.
pub fn Meter.has_new_losses(self) -> Bool { @period.resent_blocks > 0 }

pub fn Meter.take_reading(edit self, now: Duration) {
  Period { since, delivered_blocks, resent_blocks, shortest_queue } = @period
  elapsed = now - since

  // Until the first acknowledgment there's nothing to go by.
  round_trip = @round_trip.lowest() else return
  if elapsed <= 0s { return }
  has_fallen = round_trip < @reading.round_trip - slight_queue
  if has_fallen { @losses.forget_noise() }
  queue = if shortest_queue is some(shortest) {
    @jitter.queue_less_jitter(shortest, now)
  } else {
    @reading.queue
  }

  @fast_start = @fast_start.next(queue, @has_new_losses())
  @reading = Reading {
    delivered: smoothed(@reading.delivered, delivered_blocks, elapsed, short_memory),
    resent: smoothed(@reading.resent, resent_blocks, elapsed, short_memory),
    queue,
    delivered_lately: smoothed(@reading.delivered_lately, delivered_blocks, elapsed, long_memory),
    resent_lately: smoothed(@reading.resent_lately, resent_blocks, elapsed, long_memory),
    queue_lately: @reading.queue_lately + (queue - @reading.queue_lately) / 16,
    silent_for: if shortest_queue is none { @reading.silent_for + elapsed } else { 0s },
    longest_queue: max(@reading.longest_queue, queue),
    queued_for: if queue < slight_queue { 0s } else { @reading.queued_for + elapsed },
    round_trip,
    round_trip_fell_ago: if has_fallen { 0s } else { @reading.round_trip_fell_ago + elapsed },
    is_starting: @fast_start is :under_way,
    shed_per_million: @losses.shed_per_million(@reading, elapsed),
  }

  @outages.keep_up_rate(edit @reading, now)
  @review_policing(elapsed)
  @skip_reading(now)
}

fn Meter.review_policing(edit self, elapsed: Duration) {
  was_policed = @watch.policing is :likely(_)
  @watch.review(@reading, @period.delivered_blocks, elapsed)
  @reading.policing = @watch.policing

  // From now on its rate goes by the long memory, which hasn't caught up with how fast it has
  // grown.
  if not was_policed and @watch.policing is :likely(_) {
    @reading.delivered_lately = @reading.delivered
  }
}

// Has a download that was held back look for room as a new one does, but with a guess of at most
// `rate`.
pub fn Meter.start_afresh(edit self, rate: Int) {
  start = max(@reading.delivered, min(rate, first_guess))
  @fast_start = :under_way
  @reading = Reading {
    ..@reading,
    delivered: start,
    delivered_lately: start,
    queue: 0s,
    is_starting: true,
  }
}

// Drops what has been noted since the last reading.
pub fn Meter.skip_reading(edit self, now: Duration) {
  @period = Period { since: now }
  @watch.drop_losses()
  @losses.drop_shed()
}
