const hundred_blocks_a_second = 123_200

fn Allowance.spend_all(edit self, now: Duration) -> Int {
  @earn(now)
  var blocks = 0
  while @covers_a_block() {
    @charge_a_block()
    blocks += 1
  }

  blocks
}

test "all of the rate can be used, even if the turns don't line up with it" {
  var allowance = Allowance(hundred_blocks_a_second, 0s), blocks = 0
  for turn in 0..=1000 { blocks += allowance.spend_all(7ms * turn) }
  expect blocks == 700
}

test "a long quiet spell earns only a small burst" {
  var allowance = Allowance(hundred_blocks_a_second, 0s)
  expect allowance.spend_all(24h * 3650) == 2
}

test "a new rate doesn't apply to the past" {
  var allowance = Allowance(hundred_blocks_a_second, 0s)
  allowance.set_rate(max_rate, 10ms)
  expect allowance.spend_all(10ms) == 1
}

test "a time that's earlier than the last earns nothing" {
  var allowance = Allowance(hundred_blocks_a_second, 1s)
  expect allowance.spend_all(0s) == 0 and allowance.spend_all(1s) == 0
}
