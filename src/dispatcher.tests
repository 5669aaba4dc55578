import ./agency { Agency, Line }

test "a download fills its line, and keeps the queue short" {
  line = each(
    Line { kilobits: 500 },
    Line { kilobits: 8_000 },
    Line { kilobits: 100_000, distance: 2ms },
    Line { kilobits: 8_000, distance: 150ms },
    Line { kilobits: 8_000, buffer: 5s },
    Line { kilobits: 8_000, buffer: 15ms },
    Line { kilobits: 8_000, loss: 0.01, jitter: 8ms },
  )
  var agency = Agency([line])
  agency.start(0, 1)
  agency.run(10s)
  expect agency.run_and_measure(0, 20s) >= 90
  for _ in 0..100 {
    agency.run(100ms)
    expect agency.queue(0) < 120ms
  }
}

test "the queue doesn't creep up in a long download" {
  var agency = Agency([Line { kilobits: 2_000, buffer: 5s }])
  agency.start(0, 4)
  agency.run(10m)
  expect agency.queue(0) < 120ms
}

test "the allowance follows a line that slows down and speeds up" {
  var agency = Agency([Line { kilobits: 20_000 }])
  agency.start(0, 1)
  agency.run(10s)
  for kilobits in [2_000, 20_000] {
    agency.lines[0].kilobits = kilobits
    agency.run(8s)
    expect agency.queue(0) < 120ms and agency.run_and_measure(0, 5s) >= 90
  }
}

test "every block arrives over a very bad line" {
  var agency = Agency([Line { kilobits: 2_000, loss: 0.2, jitter: 50ms, buffer: 20ms }])
  agency.start(0, 3, blocks: 100)
  agency.run(1m)
  expect agency.dispatcher.downloads.is_empty() and agency.dispatcher.groups.by_id.is_empty()
}
