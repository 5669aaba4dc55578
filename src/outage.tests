// Its blocks are 5 ms apart, and their round trip is 30 ms.
fn Series.see(edit self, from: Duration, length: Duration, policing: Policing = :possible) -> Bool {
  until = from + length + 5ms
  @add(Outage { from, last_lost: from + length, until }, policing, now: until + 30ms)
}

test "outages are a policer's if they come up to a second apart, and cuts if they're further" {
  (period, is_policed) = each((125ms, true), (1s, true), (1200ms, false), (5s, false))
  var series = Series()
  expect List.filled_by(3, at => series.see(10s + period * at, 30ms))
    == [false, is_policed, is_policed]
}

test "it takes one more on a line that has shown a queue" {
  var series = Series()
  expect List.filled_by(3, at => series.see(10s + 500ms * at, 30ms, :unlikely))
    == [false, false, true]
}

test "a cut that shows twice within a round trip is counted once" {
  var series = Series()
  expect not series.see(10s, 30ms) and not series.see(10_050ms, 30ms)
}

test "blocks that were only overtaken don't count as an outage" {
  var series = Series()
  _ = series.see(10s, 30ms)
  series.note_delivery(10_005ms)
  expect not series.see(10_200ms, 30ms)
}

test "a long outage on a policed line is a cut, unless the next is like it" {
  var series = Series()
  _ = series.see(10s, 30ms, :likely(0s))
  expect not series.see(10_200ms, 500ms, :likely(0s)) and series.see(11_200ms, 500ms, :likely(0s))
}

test "an interval's rate leaves out the wait for the next try, and needs long enough to go by" {
  var series = Series()
  _ = series.see(9_965ms, 30ms)
  for block in 0..200 { series.note_delivery(10s + 2ms * block) }
  next = Outage { from: 10_398ms, last_lost: 11s, until: 11_500ms }
  expect series.rate_through(next, least: 250ms) == 200 * wire.max_datagram_size
  expect series.rate_through(next, least: 2s) is none
}
