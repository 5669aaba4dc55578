// An outage is a time when a download lost every block. It's a cut, or else the work of a policer
// that tops up its budget at intervals, which does the same again in its next one.
import ./fast_start { FastStart }
import ./ledger { Ledger }
import ./policer { Watch }
import ./reading { Policing, Reading, first_guess, short_memory }
import ./wire

// It's an outage if none of the blocks of this long got through, and they were at least this many.
const shortest = 20ms
const fewest_blocks = 4

// A policer's interval is up to a second, and blocks may be held up on their way to it.
const longest_interval = 1100ms

// A policed download grows too slowly to spend a budget any earlier than this before its top-up.
const longest_overrun = 250ms

// A download that began behind a full queue sees none, and loses runs of blocks as if it were cut.
// It does well to slow down, so a round trip this long is taken for such a queue.
const full_queue = 200ms

// The times are when blocks were sent. Those of `from` and `until` got through. A silent caller is
// seldom tried, so the line may have been back well before `until`.
pub data Outage { from: Duration, last_lost: Duration, until: Duration }

// The outage between two blocks that got through, if there was one. `timed_out` has the times of
// the lost blocks that have been sent again since, which the ledger no longer has.
pub fn find(from: Duration, until: Duration, ledger: Ledger, timed_out: [Duration]) -> Outage? {
  if until - from < shortest { return none }
  lost = ledger.unanswered_between(from, until) + timed_out
  if lost.size < fewest_blocks { return none }
  Outage { from, last_lost: try lost.max(), until }
}

fn Outage.length(self) -> Duration { @last_lost - @from }

// What one download has made of its outages.
pub type Outages {
  series: Series = Series(),

  // Blocks that were sent before this count as neither lost nor delivered. It's the end of the
  // latest cut that the download went on from at its earlier rate.
  pub readonly ignored_until: Duration = 0s,

  // Blocks that were lost before this are no sign of a policer, even if they count. It's the end of
  // the latest cut that can't have been a full queue.
  pub readonly policer_cleared_until: Duration = 0s,

  // The rate that the download last went on from, and when that outage ended.
  resumed_rate: Int = 0,
  resumed_at: Duration = 0s,
}

pub fn Outages.new() -> Outages { Outages {} }

pub fn Outages.note_delivery(edit self, sent: Duration) { @series.note_delivery(sent) }

// Decides what an outage was, and does all that follows from that. `round_trip` is that of the
// first block to get through, and `earlier_rate` is what the line delivered just before.
pub fn Outages.add(
  edit self,
  outage: Outage,
  round_trip: Duration,
  earlier_rate: Int,
  edit reading: Reading,
  edit watch: Watch,
  edit fast_start: FastStart,
) {
  interval_rate = @series.rate_through(outage, least: short_memory)
  is_policed = @series.add(outage, watch.policing, now: outage.until + round_trip)
  if is_policed {
    // A policer's losses count. The smoothed rates swing widely within a long interval, so the
    // download goes on from what a whole one delivered.
    rate = interval_rate else return
    (@resumed_at, @resumed_rate) = (outage.until, rate)
    (reading.delivered, reading.delivered_lately) = (rate, rate)
    return
  }

  // However slow a download is, a cut is no sign of a policer. Nor are the first blocks of a caller
  // whose offer was lost, which look the same.
  if round_trip < full_queue { @policer_cleared_until = outage.until }

  // A short one may still be the first sign that a growing rate has passed a policer's budget.
  if outage.length() < longest_overrun { watch.restart_growth() }

  // A crowded download loses runs of blocks anyway, and has little speed to win back.
  had_hardly_begun = fast_start is not :over and reading.silent_for > 0s
  if earlier_rate < first_guess and not had_hardly_begun { return }

  // A second cut ends the fast start, or a caller that feigned cuts would never stop starting.
  if @ignored_until > 0s { fast_start = :over }

  // What was lost in a cut says nothing about the line, and nor does how little was delivered.
  @ignored_until = outage.until
  (@resumed_at, @resumed_rate) = (outage.until, max(earlier_rate, first_guess))
  @raise_to_resumed_rate(edit reading)
}

// Call it with each new reading. The first block after an outage takes a round trip to be answered,
// and the rest take another, so until then the download seems slower than it is.
pub fn Outages.keep_up_rate(self, edit reading: Reading, now: Duration) {
  is_resuming = now < @resumed_at + reading.round_trip * 2 + short_memory
  if is_resuming { @raise_to_resumed_rate(edit reading) }
}

fn Outages.raise_to_resumed_rate(self, edit reading: Reading) {
  reading.delivered = max(reading.delivered, @resumed_rate)
  reading.delivered_lately = max(reading.delivered_lately, @resumed_rate)
}

// One download's latest outages, each of which came within an interval of the one before.
type Series {
  count: Int = 0,
  counted_at: Duration = 0s,
  latest: Outage = Outage { from: 0s, last_lost: 0s, until: 0s },
  delivered: Int = 0,  // blocks that were sent since the latest
}

fn Series.new() -> Series { Series {} }

fn Series.note_delivery(edit self, sent: Duration) {
  if sent >= @latest.until { @delivered += 1 }

  // It was no outage if its blocks were only overtaken.
  if sent < @latest.until - shortest / 2 { @count = 0 }
}

// What the line delivered from the latest outage to the end of this new one, in bytes a second.
// Returns none if that took less than `least`.
fn Series.rate_through(self, outage: Outage, least: Duration) -> Int? {
  span = outage.last_lost - @latest.until
  if span < least { none } else { @delivered * wire.max_datagram_size * 1s / span }
}

// Returns whether the outage is taken for a policer's. If not, it was a cut.
fn Series.add(edit self, outage: Outage, policing: Policing, now: Duration) -> Bool {
  is_late = outage.last_lost - @latest.until > longest_interval
  is_too_long =
    policing is :likely(_) and outage.length() > max(longest_overrun, @latest.length() * 2)
  if is_late or is_too_long { @count = 0 }

  // A cut that's shorter than a round trip shows twice: in the acknowledgments that it drops, and
  // then in the blocks. But both began before the first was seen to end.
  if @count == 0 or outage.from >= @counted_at { (@count, @counted_at) = (@count + 1, now) }
  (@latest, @delivered) = (outage, 0)

  // A line with a queue is more likely to have come back for a moment in the middle of a cut.
  @count >= if policing is :unlikely { 3 } else { 2 }
}
