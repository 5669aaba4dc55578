// Which of a file's bytes haven't arrived yet.
import ./wire { Span }

pub type Gaps = List<Span>

pub spec fn lacks(gaps: [Span], byte: Int) -> Bool {
  any gap in gaps { gap.from <= byte < gap.until }
}

pub fn all_of(size: Size) -> Gaps {
  claim every byte: Int { lacks(result, byte) == (0 <= byte < size) }

  if size == 0 { [] } else { [Span { from: 0, until: size }] }
}

// What's left once the bytes `from..until` have arrived.
pub fn filled(gaps: [Span], from: Size, until: Size) -> Gaps {
  claim every byte: Int {
    lacks(result, byte) == (lacks(gaps, byte) and not from <= byte < until)
  }

  if from >= until { return copy gaps }
  var left = List<Span>()
  for gap in gaps {
    if gap.from < from { left.push(Span { ..gap, until: min(gap.until, from) }) }
    if until < gap.until { left.push(Span { ..gap, from: max(gap.from, until) }) }
  }

  left
}

test "pieces may come in any order, and overlap" {
  var gaps = filled(all_of(10), 4, 6)
  expect gaps == [Span { from: 0, until: 4 }, Span { from: 6, until: 10 }]
  for (from, until) in [(4, 6), (8, 8), (3, 7), (0, 3)] { gaps = filled(gaps, from, until) }
  expect gaps == [Span { from: 7, until: 10 }] and filled(gaps, 0, 10).is_empty()
}
