const ann = DownloadId(1)
const bo = DownloadId(2)
const pause = Pause { paused: ann, from: 17, until: 18 }

// A queue that wanders, is filled to 60 ms, and is `fall` shorter after the pause.
fn levels(fall: Duration) -> List<Level?> {
  before = [0, 10, 30, 40, 20, 0, 5, 25, 50, 45, 20, 30, 45, 55, 60, 60, 60, 60]
  after = some(Level((60ms - fall).micros()))
  before.map(ms => some(Level(ms * 1000))) + [after, after]
}

test "a caller whose delay falls with the paused one's was helped" {
  expect pause.weigh(levels(40ms), bo, levels(38ms)) is :helped(evidence)
    and evidence.paused_fall == 40_000
    and evidence.helped_fall == 38_000
    and evidence.match_percent == 99
}

test "a download is no evidence of sharing a line with itself" {
  expect pause.weigh(levels(40ms), ann, levels(40ms)) == :unclear
}

test "a perfect match before the pause isn't enough" {
  expect pause.weigh(levels(40ms), bo, levels(each(0ms, 13ms, -20ms))) == :not_helped
}

test "a fall of another size, or none for the paused caller, shows nothing" {
  expect pause.weigh(levels(40ms), bo, levels(each(20ms, 60ms))) == :unclear
  expect pause.weigh(levels(3ms), bo, levels(each(0ms, 3ms))) == :unclear
  expect pause.weigh(levels(40ms), bo, List.filled<Level?>(weighed_slots, none)) == :unclear
}

test "a queue that was falling anyway wasn't helped" {
  var sliding = levels(40ms)
  for at, ms in [65, 55, 42, 25, 15] { sliding[15 + at] = Level(ms * 1000) }
  expect likeness.compare(levels(40ms), sliding) is :alike(_)
  expect pause.weigh(levels(40ms), bo, sliding) == :unclear
}

test "a download with a smaller share is paused for longer, up to a limit" {
  lengths = [500, 100, 10, 0].map(rate => Pause.plan(ann, rate, 1000, 0s).length())
  expect lengths == [200ms, 800ms, 1600ms, 1600ms]
}

test "the allowances are held on both sides of the pause" {
  planned = Pause.plan(ann, 1, 2, 10s)
  phases =
    [0ms, 799ms, 800ms, 1200ms, 1400ms, 1800ms, 2400ms].map(time => planned.phase(10s + time))
  expect phases == [:filling, :filling, :holding, :pausing, :holding, :settling, :over]
}
