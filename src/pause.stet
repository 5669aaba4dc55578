// The experiment that settles who shares a line. Matching delays can be a coincidence, but a pause
// shortens only the queue that the paused download was in.
//
// The suspects' queues are filled, and then their allowances are held still from just before the
// pause until just after it. So the queue that falls stays down, where the paused caller sees it
// too.
import ./download { DownloadId, Downloads }
import ./likeness
import ./trace { Level, Trace }

// These count slots.
const filling_slots = 4
const measured_slots = 2  // on each side of the pause
const settling_slots = 3  // for the last acknowledgments to come back
const max_paused_slots = 8

// How many slots of history are weighed, up to the end of the measurements.
pub const weighed_slots = 20

// A smaller fall than this, in microseconds, can't be told from jitter.
const min_fall = 4000

// The slots in which a download is sent nothing.
pub type Pause { pub readonly paused: DownloadId, from: Int, until: Int }
  claim @until - @from <= max_paused_slots

// In microseconds from the server's start.
pub spec fn Pause.resumes_at(self) -> Int { @until * trace.slot_length.micros() }

pub type Phase = filling | holding | pausing | settling | over

pub fn Phase.is_held(self) -> Bool { self is :holding | :pausing }

// The pause is long enough to take about 60 ms off a queue that all the suspects are in.
pub fn Pause.plan(paused: DownloadId, its_rate: Int, total_rate: Int, now: Duration) -> Pause {
  needed = 60ms * total_rate / max(its_rate, 1)
  from = trace.slot_at(now) + filling_slots + measured_slots
  Pause { paused, from, until: from + min(needed / trace.slot_length + 1, max_paused_slots) }
}

pub fn Pause.phase(self, now: Duration) -> Phase {
  slot = trace.slot_at(now)
  if slot < @from - measured_slots { return :filling }
  if @from <= slot < @until { return :pausing }
  if slot < @end() { return :holding }
  if slot < @end() + settling_slots { :settling } else { :over }
}

// The slot after the last one that's weighed.
pub fn Pause.end(self) -> Int { @until + measured_slots }

// Whether either pause came during the other, or during its measurements.
pub fn Pause.overlaps(self, other: Pause) -> Bool { @from < other.end() and other.from < @end() }

pub fn Pause.length(self) -> Duration { trace.slot_length * (@until - @from) }

// Why two downloads are taken to share a line. Only `weigh` makes one.
pub type Evidence {
  pub readonly paused: DownloadId,
  pub readonly helped: DownloadId,
  pub readonly pause: Pause,
  pub readonly match_percent: Int,
  pub readonly paused_fall: Int,  // in microseconds
  pub readonly helped_fall: Int,
}
  claim @paused == @pause.paused and @helped != @paused
  claim @match_percent >= 70 and @paused_fall >= 4000 and @helped_fall >= 4000

// Whether neither of these is steady, and they have the match and the falls that the evidence
// gives.
spec fn Evidence.describes(self, paused_levels: [Level?], helped_levels: [Level?]) -> Bool {
  paused_levels.size == weighed_slots
    and helped_levels.size == weighed_slots
    and not likeness.is_steady(paused_levels)
    and not likeness.is_steady(helped_levels)
    and likeness.compare(paused_levels, helped_levels) == :alike(@match_percent)
    and @pause.fall(paused_levels) == @paused_fall
    and @pause.fall(helped_levels) == @helped_fall
}

// Whether it describes the traces of the two downloads that it names, up to the end of its pause.
pub spec fn Evidence.comes_from(self, downloads: Downloads) -> Bool {
  opaque
  downloads.get(@paused) is some(paused)
    and downloads.get(@helped) is some(helped)
    and @describes(@pause.weighed_levels(paused.trace), @pause.weighed_levels(helped.trace))
}

pub type Finding = helped(Evidence) | not_helped | unclear

// Finds whether the pause helped `other`.
pub fn Pause.effect_on(self, other: DownloadId, downloads: Downloads) -> Finding {
  claim if result is :helped(evidence) {
    evidence.pause == self and evidence.helped == other and evidence.comes_from(downloads)
  }

  @weigh(@weighed_levels(downloads[@paused].trace), other, @weighed_levels(downloads[other].trace))
}

fn Pause.weighed_levels(self, delays: Trace) -> List<Level?> {
  delays.levels(@end() - weighed_slots, @end())
}

// The levels are those of the weighed slots.
fn Pause.weigh(self, paused_levels: [Level?], other: DownloadId, levels: [Level?]) -> Finding {
  require paused_levels.size == weighed_slots and levels.size == weighed_slots
  claim if likeness.is_steady(paused_levels) or likeness.is_steady(levels) {
    result is not :helped(_)
  }

  claim if result is :helped(evidence) {
    evidence.pause == self
      and evidence.helped == other
      and evidence.describes(paused_levels, levels)
  }

  if other == @paused { return :unclear }
  paused_fall = @fall(paused_levels) else return :unclear
  helped_fall = @fall(levels) else return :unclear

  // The pause shows nothing unless the paused caller's own queue fell.
  if paused_fall < min_fall { return :unclear }
  if helped_fall < paused_fall / 3 { return :not_helped }
  if helped_fall < min_fall or (helped_fall - paused_fall).abs() > paused_fall / 4 + 1000 {
    return :unclear
  }

  // A queue that was falling anyway wasn't helped by the pause.
  if @drift(levels) > helped_fall / 2 { return :unclear }

  :alike(match_percent) = likeness.compare(paused_levels, levels) else return :unclear
  :helped(Evidence {
    paused: @paused,
    helped: other,
    pause: self,
    match_percent,
    paused_fall,
    helped_fall,
  })
}

fn Pause.fall(self, levels: [Level?]) -> Int? {
  (before, after) = @sides(levels)
  (try mean(before)) - (try mean(after))
}

// The fall that there would have been with no pause, going by the slopes on each side of it.
fn Pause.drift(self, levels: [Level?]) -> Int {
  (before, after) = @sides(levels)
  slopes = [before, after].filter_map(side => some(Int(try side[0]) - Int(try side[1])))
  (slopes.max() else 0) * (@until - @from + measured_slots)
}

// The levels just before the pause, and those just after it.
fn Pause.sides(self, levels: [Level?]) -> ([Level?], [Level?]) {
  after = levels.size - measured_slots
  before = after - (@until - @from) - measured_slots
  (levels[before..before + measured_slots], levels[after..])
}

fn mean(levels: [Level?]) -> Int? {
  known = levels.filter_map(level => level.map(micros => Int(micros)))
  if known.is_empty() { none } else { known.sum() / known.size }
}
