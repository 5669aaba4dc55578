// Ten readings, with 100 blocks sent in all. The first is taken at `from`.
fn Watch.see_a_second(edit self, from: Duration, lost: Int, queue: Duration = 0s) {
  for step in 0..10 {
    now = from + 100ms * step
    lost_now = lost / 10
    for _ in 0..lost_now { @note_loss(now) }
    @review(Reading { queue, queue_lately: queue }, 10 - lost_now, 100ms, now)
    @drop_losses()
  }
}

test "heavy losses with no queue are taken for a policer's, but light ones and overflows aren't" {
  (lost, queue, policing) = each(
    (30, 0ms, Policing.likely(0s)),
    (10, 0ms, Policing.possible),
    (30, 20ms, Policing.unlikely),
  )
  var watch = Watch(0s)
  for second in 0..5 { watch.see_a_second(1s * second, lost, queue) }
  expect watch.policing == policing
}

test "a line stops being taken for policed if it queues, loses a block in a break, or is cut" {
  var watch = Watch(0s)
  watch.see_a_second(0s, 30)
  watch.note_loss(each(6900ms, 7100ms, 8s))
  expect watch.policing is :likely(_)

  each(
    watch.see_a_second(8s, 0, queue: 20ms),
    watch.note_loss(7500ms),
    watch.review(Reading { silent_for: 2s }, 0, 100ms, 8s),
  )
  expect watch.policing is not :likely(_)
}

test "what was lost while a line was cut isn't evidence" {
  var watch = Watch(0s)
  watch.review(Reading { silent_for: 2s }, 0, 100ms, 10s)
  for second in 10..14 { watch.see_a_second(1s * second, 0) }
  for _ in 0..50 { watch.note_loss(9s) }
  watch.see_a_second(14s, 0)
  expect watch.policing == :possible
}
