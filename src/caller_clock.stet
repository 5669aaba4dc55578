// The only code that reads a caller's stamps. The caller's clock may show any time at all, so a
// delay is measured from the first one, and the difference between the clocks cancels out.
import ./wire { Stamp }

pub type CallerClock { first_gap: Stamp? = none }

pub fn CallerClock.new() -> CallerClock { CallerClock {} }

// Returns how many microseconds longer this block took to arrive than the first one did.
pub fn CallerClock.extra_delay(edit self, sent: Stamp, received: Stamp) -> i32 {
  gap = received -% sent
  first_gap = @first_gap else gap
  @first_gap = first_gap
  i32.wrap(gap -% first_gap)
}

// What this would be if the caller's clock had been ahead by `offset` all along.
pub fn CallerClock.ahead_by(self, offset: Stamp) -> CallerClock {
  CallerClock { first_gap: @first_gap.map(gap => gap +% offset) }
}

test "delays are right when either clock wraps around" {
  var clock = CallerClock()
  last = u32.max_value()
  expect clock.extra_delay(last - 999, last - 499) == 0
  expect clock.extra_delay(last, 3499) == 3000
  expect clock.extra_delay(1000, 1200) == -300
}
