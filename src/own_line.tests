// A member that gets 100 blocks a second, and whose delay has lately risen by `rise`.
fn member(rise: Duration = 0s, percent_lost: Int = 0, longest_queue: Duration = 100ms) -> Member {
  reading = Reading {
    delivered_lately: 100 * wire.max_datagram_size,
    resent_lately: percent_lost * wire.max_datagram_size,
    queue_lately: 20ms,
    longest_queue,
  }

  levels = List.filled_by(20, slot => some(Level(if slot < 18 { 0 } else { rise.micros() })))
  Member { reading, levels }
}

test "members whose delays rise above the others' are held back, even if they're most of the group" {
  expect held_back([member(), member(50ms), member()]) == [false, true, false]
  expect held_back([member(50ms), member(45ms), member()]) == [true, true, false]
}

test "a rise that's shared or small holds nobody back" {
  expect held_back([member(80ms), member(80ms)]) == [false, false]
  expect held_back([member(), member(20ms)]) == [false, false]
}

test "a member that loses blocks is held back, unless the others lose them too" {
  expect held_back([member(), member(percent_lost: 10)]) == [false, true]
  expect held_back([member(percent_lost: each(3, 10)), member(percent_lost: 10)]) == [false, false]
}

test "it takes heavier losses to tell if the shared queue is short" {
  spared = member(longest_queue: 25ms)
  expect held_back([spared, member(percent_lost: 10)]) == [false, false]
  expect held_back([spared, member(percent_lost: 20)]) == [false, true]
}

test "some member is never held back" (first: (i16, u8), others: List<(i16, u8)>) {
  members = ([first] + others).map(((rise, lost)) => member(1ms * Int(rise), Int(lost)))
  expect held_back(members).has(false)
}
