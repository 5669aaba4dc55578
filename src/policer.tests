import ./fast_start { FastStart }
import ./outage { Outage, Outages }

// Ten readings, with 100 blocks sent in all. The first is taken at `from`.
fn Watch.see_a_second(edit self, from: Duration, lost: Int, queue: Duration = 0s) {
  for step in 0..10 {
    now = from + 100ms * step
    lost_now = lost / 10
    for _ in 0..lost_now { @note_loss(now) }
    @review(Reading { queue, queue_lately: queue }, 10 - lost_now, 100ms)
    @drop_losses()
  }
}

test "heavy losses with no queue are taken for a policer's, but light ones and overflows aren't" {
  (lost, queue, policing) = each(
    (30, 0ms, Policing.likely(0s)),
    (10, 0ms, Policing.possible),
    (30, 20ms, Policing.unlikely),
  )
  var watch = Watch()
  for second in 0..5 { watch.see_a_second(1s * second, lost, queue) }
  expect watch.policing == policing
}

test "a line stops being taken for policed if it queues, or loses a block in a break" {
  var watch = Watch()
  watch.see_a_second(0s, 30)
  watch.note_loss(each(6900ms, 7100ms, 8s))
  expect watch.policing is :likely(_)

  each(watch.see_a_second(8s, 0, queue: 20ms), watch.note_loss(7500ms))
  expect watch.policing is not :likely(_)
}

test "a short outage stops a policed download's growth, but a long cut doesn't" {
  (length, lossless_for) = each((50ms, 5s), (1s, 9s))
  var watch = Watch { policing: :likely(9s) }
  var outages = Outages(), reading = Reading {}, fast_start = FastStart.over
  cut = Outage { from: 20s, last_lost: 20s + length, until: 20_005ms + length }
  outages.add(cut, 30ms, 100_000, edit reading, edit watch, edit fast_start)
  expect watch.policing == :likely(lossless_for)
}
