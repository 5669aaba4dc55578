// Returns the queue that's read after one block with these delays.
fn Meter.queue_after(
  edit self,
  one_way: Duration,
  round_trip: Duration,
  now: Duration,
) -> Duration {
  @note_delivery(one_way, round_trip, now)
  @take_reading(now)
  @reading.queue
}

test "only a queue on the way to the caller counts" {
  var meter = Meter(0s)
  expect meter.queue_after(0ms, 30ms, 1s) == 0ms and meter.reading.is_starting
  expect meter.queue_after(0ms, 530ms, 2s) == 0ms  // The shop is uploading.
  expect meter.queue_after(10m, 30ms, 3s) == 0ms   // The caller's clock has jumped.
  expect meter.queue_after(25ms, 55ms, 4s) == 25ms and not meter.reading.is_starting
}

test "a longer route stops looking like a queue" {
  var meter = Meter(0s)
  expect meter.queue_after(0ms, 30ms, 1s) == 0ms
  expect meter.queue_after(80ms, 110ms, 31s) == 80ms
  expect meter.queue_after(80ms, 110ms, 61s) == 0ms and meter.reading.round_trip == 110ms
}

test "the delivery rate settles on what's acknowledged" {
  var meter = Meter(0s)
  for step in 1..=40 {
    for _ in 0..10 { meter.note_delivery(0ms, 30ms, 100ms * step) }
    meter.take_reading(100ms * step)
  }

  expect (meter.reading.delivered - 123_200).abs() < 10
}

test "a download that began behind a queue notices when it goes" {
  var meter = Meter(0s)
  expect meter.queue_after(0ms, 180ms, 1s) == 0ms and meter.reading.round_trip_fell_ago > 1h
  expect meter.queue_after(-20ms, 160ms, 2s) == 0ms and meter.reading.round_trip_fell_ago == 0s
  expect meter.queue_after(-21ms, 159ms, 3s) == 0ms and meter.reading.round_trip_fell_ago == 1s
}
