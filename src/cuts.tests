// A line that's briefly cut is soon in full use again.
import ./agency { Line, lone_fetch }

const line = Line { kilobits: 4_000, distance: 12ms }

test "a lone fetch of 10 MB that meets one cut ends by second 35" {
  time = each(500ms, 1s, 1500ms, 2s, 3s)
  var agency = lone_fetch(line, 10_000_000, each(1..=5))
  agency.run(8s)
  agency.cut(0, time)
  agency.run(27s - time)
  expect agency.dispatcher.downloads.is_empty()
}

test "a lone fetch of 15 MB that's cut for one second in every 16 ends by second 90" {
  var agency = lone_fetch(line, 15_000_000, each(1..=3))
  for second in 0..90 {
    if second % 16 == 8 { agency.cut(0, 1s) } else { agency.run(1s) }
  }

  expect agency.dispatcher.downloads.is_empty()
}
