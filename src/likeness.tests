const hills = [0, 10, 30, 40, 20, 0, 5, 25, 50, 45, 20, 10]

fn levels(scale: Int, shift: Int = 0) -> List<Level?> {
  hills.map(ms => some(Level(ms * scale + shift)))
}

test "the same rises and falls match, at whatever height" {
  expect compare(levels(1000), levels(1000, shift: -7_000_000)) == :alike(100)
}

test "rises and falls that are opposite, missing or much smaller don't match" {
  expect compare(levels(1000), levels(each(-1000, 0, 100))) == :unlike
}

test "steady delays say nothing, even if their ripples are the same" {
  ripples = levels(each(0, 1, 79))
  expect compare(ripples, ripples) == :unclear
}

test "a gap is skipped, but too many gaps say nothing" {
  var gappy = levels(1000)
  gappy[5] = none
  expect compare(levels(1000), gappy) == :alike(100)
  gappy[6] = none
  expect compare(levels(1000), gappy) == :unclear and compare([], []) == :unclear
}

test "the order of the callers makes no difference" (a: [Level?; 14], b: [Level?; 14]) {
  expect compare(a, b) == compare(b, a)
}

test "a gain is a late rise or fall of one delay that the other doesn't share" {
  var parted = levels(1000, shift: 500_000)
  expect gain(levels(1000), parted) == 0

  // One odd slot isn't enough.
  parted[11] = Level(560_000)
  expect gain(levels(1000), parted) == 0

  parted[10] = Level(560_000)
  expect gain(levels(1000), parted) == 40_000 and gain(parted, levels(1000)) == -40_000
  expect gain(levels(1000)[6..], parted[6..]) == 0
}
