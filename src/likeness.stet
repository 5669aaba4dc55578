// Compares the rises and falls in two callers' delays. A shared queue moves both by the same amount
// at the same time, so a match has to agree in size as well as in direction.
import ./trace { Level }

// A move is measured over this many slots, since over one it's hard to tell from jitter.
const stride = 2
const min_moves = 8

// Delays that never move by this much are steady, and say nothing about a line.
pub const min_swing = 4000

// It takes a move of this much, which the other caller didn't see, to tell two lines apart.
const telling_swing = 15_000

pub const min_match = 70
const max_mismatch = 30

// `alike` has a percentage, which is 100 if every move was the same.
pub type Likeness = alike(Int) | unlike | unclear

// No two of these delays are as much as 4 ms apart.
pub spec fn is_steady(levels: [Level?]) -> Bool {
  every i in 0..levels.size {
    every j in 0..levels.size {
      if levels[i] is some(one) and levels[j] is some(other) { one - other < 4000 }
    }
  }
}

// `a` and `b` cover the same slots.
pub fn compare(a: [Level?], b: [Level?]) -> Likeness {
  require a.size == b.size
  claim if is_steady(a) or is_steady(b) { result is not :alike(_) }
  claim if result is :alike(percent) { percent >= min_match }

  var moves = 0, swing_a = 0, swing_b = 0, movement = i128(0), disagreement = i128(0)
  for at in stride..a.size {
    invariant if is_steady(a) { swing_a < min_swing }
    invariant if is_steady(b) { swing_b < min_swing }

    move_a = move(a[at - stride], a[at]) else continue
    move_b = move(b[at - stride], b[at]) else continue
    moves += 1
    swing_a = max(swing_a, move_a.abs())
    swing_b = max(swing_b, move_b.abs())
    movement += square(move_a) + square(move_b)
    disagreement += square(move_a - move_b)
  }

  if moves < min_moves or movement == 0 { return :unclear }
  percent = Int(100 * (movement - disagreement) / movement)
  if percent >= min_match and min(swing_a, swing_b) >= min_swing { return :alike(percent) }
  if percent <= max_mismatch and max(swing_a, swing_b) >= telling_swing {
    :unlike
  } else {
    :unclear
  }
}

// How far `b` has lately risen above its usual distance from `a`, or fallen below it if negative.
// It's 0 if there's too little to go by.
pub fn gain(a: [Level?], b: [Level?]) -> Int {
  require a.size == b.size

  gaps = List.filled_by(a.size, at => move(a[at], b[at])).filter_map(gap => gap)
  if gaps.size < min_moves { return 0 }
  usual = gaps.sorted()[gaps.size / 2]

  // It counts only as far as the last two slots agree.
  (before, last) = (gaps[gaps.size - 2] - usual, gaps[gaps.size - 1] - usual)
  before.clamp(min(last, 0), max(last, 0))
}

fn move(from: Level?, to: Level?) -> Int? { Int(try to) - Int(try from) }

fn square(n: Int) -> i128 { i128(n) * n }
