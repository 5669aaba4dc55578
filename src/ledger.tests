test "a lost block goes out again before new ones" {
  var ledger = Ledger(3)
  expect ledger.send_next(0s, 1s) == 0 and ledger.send_next(0s, 2s) == 1
  expect ledger.acknowledge(1) and not ledger.acknowledge(1) and not ledger.acknowledge(2)
  expect ledger.send_next(2s, 3s) == 0 and ledger.send_next(2s, 3s) == 2
  expect ledger.send_next(2s, 3s) is none
  expect ledger.acknowledge(2) and not ledger.is_complete()
  expect ledger.acknowledge(0) and ledger.is_complete()
}

test "a caller that doesn't acknowledge can't grow the ledger without limit" {
  var ledger = Ledger(1_000_000)
  while ledger.send_next(0s, 1s) is not none {}
  expect ledger.unacknowledged.size == max_queued
}

type Block = Size where it < 6
type Step = send | resend | acknowledge(Block)

test "whatever came before, every block that's owed is sent in the end" (steps: List<Step>) {
  var ledger = Ledger(5), sent = Set<Size>(), owed = Set<Size>.of([0, 1, 2, 3, 4])
  for step in steps {
    match step {
      :send => if ledger.send_next(0s, 1s) is some(block) { expect sent.add(block) }
      :resend => if ledger.send_next(2s, 1s) is some(block) { sent.add(block) }
      :acknowledge(block) =>
        expect ledger.acknowledge(block) == (sent.has(block) and owed.swap_remove(block))
    }
  }

  while ledger.send_next(2s, 1s) is some(block) {
    expect owed.swap_remove(block) and ledger.acknowledge(block)
  }

  expect owed.is_empty() and ledger.is_complete()
}
