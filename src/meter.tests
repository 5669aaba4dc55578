// Returns the queue that's read after one block with these delays.
fn Meter.queue_after(
  edit self,
  one_way: Duration,
  round_trip: Duration,
  now: Duration,
) -> Duration {
  @note_delivery(one_way, round_trip, now)
  @take_reading(now)
  @reading.queue
}

test "only a queue on the way to the caller counts" {
  var meter = Meter(0s)
  expect meter.queue_after(0ms, 30ms, 1s) == 0ms and meter.reading.is_starting
  expect meter.queue_after(0ms, 530ms, 2s) == 0ms  // The shop is uploading.
  expect meter.queue_after(10m, 30ms, 3s) == 0ms   // The caller's clock has jumped.
  expect meter.queue_after(25ms, 55ms, 4s) == 25ms and not meter.reading.is_starting
}

test "a longer route stops looking like a queue" {
  var meter = Meter(0s)
  expect meter.queue_after(0ms, 30ms, 1s) == 0ms
  expect meter.queue_after(80ms, 110ms, 31s) == 80ms
  expect meter.queue_after(80ms, 110ms, 61s) == 0ms and meter.reading.round_trip == 110ms
}

test "the delivery rate settles on what's acknowledged" {
  var meter = Meter(0s)
  for step in 1..=40 {
    for _ in 0..10 { meter.note_delivery(0ms, 30ms, 100ms * step) }
    meter.take_reading(100ms * step)
  }

  expect (meter.reading.delivered - 123_200).abs() < 10
}

test "a download that began behind a queue notices when it goes" {
  var meter = Meter(0s)
  expect meter.queue_after(0ms, 180ms, 1s) == 0ms and meter.reading.round_trip_fell_ago > 1h
  expect meter.queue_after(-20ms, 160ms, 2s) == 0ms and meter.reading.round_trip_fell_ago == 0s
  expect meter.queue_after(-21ms, 159ms, 3s) == 0ms and meter.reading.round_trip_fell_ago == 1s
}

test "a short queue holds up a download's start, and a long one ends it" {
  var meter = Meter(0s)
  is_starting = [0ms, 25ms, 0ms, 40ms, 0ms].map(queue => {
    _ = meter.queue_after(queue, 30ms + queue, meter.period.since + 1s)
    meter.reading.is_starting
  })

  expect is_starting == [true, false, true, false, false]
}

// Returns the queue that's read after 40 blocks, sent 2 ms apart. Every `nth` is `late`, and holds
// up those behind it.
fn Meter.queue_after_batch(edit self, delay: Duration, late: Duration, nth: Int) -> Duration {
  for block in 0..40 {
    one_way = delay + max(late - 2ms * (block % nth), 0s)
    @note_delivery(one_way, 30ms + one_way, @period.since + 2ms * block + 30ms + one_way)
  }

  @take_reading(@period.since + 500ms)
  @reading.queue
}

test "blocks that jitter holds up aren't taken for a queue, but a queue still shows behind it" {
  var meter = Meter(0s)
  expect meter.queue_after_batch(0ms, 30ms, 20) == 0ms
  expect meter.queue_after_batch(0ms, 30ms, 4) == 0ms  // None of these took under 24 ms.
  expect meter.queue_after_batch(50ms, 30ms, 4) == 50ms
}

test "a delay with no jitter in it is a queue, however jittery the line was" {
  var meter = Meter(0s)
  expect meter.queue_after_batch(0ms, 30ms, 20) == 0ms
  expect meter.queue_after_batch(25ms, 0ms, 1) == 25ms
}
