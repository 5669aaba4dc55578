// A download's recent delays. They're filed by when their blocks were sent, on the server's clock,
// so the traces of callers behind one queue line up however far away each of them is.

pub const slot_length = 200ms
pub const kept_slots = 40

// A delay in microseconds, above or below that of the download's first block.
pub type Level = i32

// Slots are numbered from the server's start.
type Slot { number: Int = 0, total: Int = 0, blocks: Int = 0 }

pub type Trace { slots: [Slot; kept_slots] = [Slot {}; kept_slots] }

pub fn Trace.new() -> Trace { Trace {} }

pub fn slot_at(time: Duration) -> Int { time / slot_length }

pub fn Trace.record(edit self, sent: Duration, level: Level) {
  number = slot_at(sent)
  edit slot = @slots[number.floor_mod(kept_slots)]
  if number < slot.number { return }
  if number > slot.number { slot = Slot { number } }
  slot.total += level
  slot.blocks += 1
}

// The mean delay in each slot of `from..until`, or none where no block was acknowledged.
pub fn Trace.levels(self, from: Int, until: Int) -> List<Level?> {
  List.filled_by(until - from, offset => @level(from + offset))
}

// How many of the blocks that were sent in about the second before `time` were acknowledged.
pub fn Trace.blocks_in_second_before(self, time: Duration) -> Int {
  (from, until) = (slot_at(time - 1s), slot_at(time))
  @slots.sum(slot => if from <= slot.number < until { slot.blocks } else { 0 })
}

fn Trace.level(self, number: Int) -> Level? {
  slot = @slots[number.floor_mod(kept_slots)]
  if slot.number == number and slot.blocks > 0 { Level(slot.total / slot.blocks) } else { none }
}

test "delays are averaged by slot, and old slots are forgotten" {
  var trace = Trace()
  trace.record(0ms, 10)
  trace.record(199ms, 30)
  trace.record(400ms, -5)
  expect trace.levels(-1, 3) == [none, 20, none, -5]

  trace.record(8s, 7)
  trace.record(100ms, 1000)
  expect trace.levels(0, 1) == [none] and trace.levels(40, 41) == [7]
}
