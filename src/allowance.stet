// A sending allowance, which is a token bucket whose rate can change. It starts empty, so that
// making a new group never makes credit out of nothing.
import ./wire

pub const max_rate = 1_250_000_000

// In bytes a second.
pub type Rate = Int where 0 <= it <= max_rate

// Credit is in millionths of a byte, so that a Rate earns exactly its own number each microsecond.
// Every block is charged as a full datagram.
pub const block_cost = wire.max_datagram_size * 1_000_000

// Unused credit is kept for this long, which is enough to make up for a late turn.
pub const max_burst = 10ms

pub spec data Account { earned: Int, blocks: Int }

pub type Allowance {
  pub readonly rate: Rate,
  pub readonly credit: Size = 0,
  pub readonly as_of: Duration,
  pub readonly account: ProofOnly<Account> = proof_only(Account { earned: 0, blocks: 0 }),
}
  // All the blocks that were ever sent cost no more than has been earned.
  claim @account.blocks * block_cost + @credit <= @account.earned

  // A quiet spell can't be saved up for more than 10 ms of sending and one block.
  claim @credit <= @rate * 10_000 + block_cost

// What it will have earned in all by `time`, if its rate isn't changed before then.
pub spec fn Allowance.earned_by(self, time: Duration) -> Int {
  @account.earned + @rate * max(time.micros() - @as_of.micros(), 0)
}

// Whether it will cover a block by `time`, even if it earns only one a second until then.
pub spec fn Allowance.covers_a_block_by(self, time: Duration) -> Bool {
  @credit + wire.max_datagram_size * max(time.micros() - @as_of.micros(), 0) >= block_cost
}

pub fn Allowance.new(rate: Rate, now: Duration) -> Allowance {
  claim result.account.earned == 0 and result.account.blocks == 0

  Allowance { rate, as_of: now }
}

// Adds what has been earned since the last call.
pub fn Allowance.earn(edit self, now: Duration) {
  claim @as_of == max(now, old @as_of) and @rate == old @rate
  claim @account.earned == (old self).earned_by(now)
  claim @account.blocks == old @account.blocks

  // What's earned can be spent.
  claim @credit
    == min(old @credit + @account.earned - old @account.earned, @rate * 10_000 + block_cost)
  claim if @rate >= wire.max_datagram_size {
    every time: Duration {
      if (old self).covers_a_block_by(time) { @covers_a_block_by(time) }
    }
  }

  if now <= @as_of { return }
  elapsed = now.micros() - @as_of.micros()
  @credit = Int(min(i128(@credit) + i128(@rate) * elapsed, capacity(@rate)))
  @account = proof_only(Account { ..@account, earned: @account.earned + @rate * elapsed })
  @as_of = now
}

// The time up to now is earned at the old rate.
pub fn Allowance.set_rate(edit self, rate: Rate, now: Duration) {
  claim @rate == rate and @as_of == max(now, old @as_of)
  claim @account.earned == (old self).earned_by(now)
  claim @account.blocks == old @account.blocks

  // A new rate doesn't take away what has been saved toward the next block.
  claim @credit >= min(old @credit + @account.earned - old @account.earned, block_cost)

  @earn(now)
  @credit = min(@credit, capacity(rate))
  @rate = rate
}

pub fn Allowance.covers_a_block(self) -> Bool { @credit >= block_cost }

pub fn Allowance.charge_a_block(edit self) {
  require @covers_a_block()
  claim @credit == old @credit - block_cost and @rate == old @rate and @as_of == old @as_of
  claim @account.blocks == old @account.blocks + 1 and @account.earned == old @account.earned

  @credit -= block_cost
  @account = proof_only(Account { ..@account, blocks: @account.blocks + 1 })
}

fn capacity(rate: Rate) -> Size { rate * max_burst.micros() + block_cost }
