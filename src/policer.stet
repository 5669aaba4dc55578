// Tells a policed line from a noisy one. Both lose blocks without delaying them, and about as many.
// But a policer drops more when more is sent, and drops nothing while the downloads take a break.
import ./reading { Policing, Reading, slight_queue }
import ./steering

// A line that has lately shown this much of a queue is left to be steered by it.
const telling_queue = slight_queue * 2
const queue_memory = 3s

// Each lost block adds this much evidence, and each delivered one takes 1 away. So it mounts only
// while over one block in seven is lost, where 3% each way loses one in seventeen.
const weight_of_a_loss = 6
const enough_evidence = 36

// It takes this long for every download on a line to have slowed for a break.
const start_of_break = 200ms

// A policer that has dropped nothing for this long, while the rate grew, has gone.
const policer_memory = 30s

pub type Watch {
  pub readonly policing: Policing = :possible,
  evidence: Int = 0,
  queued_ago: Duration = forever,
  lost: Int = 0,  // since the last reading
}

pub fn Watch.new() -> Watch { Watch {} }

// A policed download that was speeding up does so gently again.
pub fn Watch.restart_growth(edit self) {
  if @policing is :likely(lossless_for) {
    @policing = :likely(min(lossless_for, steering.policed_wait))
  }
}

pub fn Watch.note_loss(edit self, sent: Duration) {
  @lost += 1

  // A block that's lost even in a break shows that there's noise, so the line is tried afresh.
  is_in_break = steering.is_break_time(sent) and steering.is_break_time(sent - start_of_break)
  if is_in_break and @policing is :likely(_) { @policing = :possible }
}

// Losses are weighed against the deliveries of the same time, so they're dropped with those.
pub fn Watch.drop_losses(edit self) { @lost = 0 }

// Call it with each new reading. `delivered` counts the blocks since the one before.
pub fn Watch.review(edit self, reading: Reading, delivered: Int, elapsed: Duration) {
  has_queue = reading.queue_lately >= slight_queue
  @queued_ago = if reading.queue >= telling_queue { 0s } else { @queued_ago + elapsed }
  is_possible = not has_queue and @queued_ago >= queue_memory
  @evidence = if is_possible { max(@evidence + @lost * weight_of_a_loss - delivered, 0) } else { 0 }

  if @evidence >= enough_evidence {
    @evidence = 0
    @policing = :likely(0s)
  } else if @policing is :likely(lossless_for) and not has_queue and lossless_for < policer_memory {
    @policing = :likely(if @lost > 0 { 0s } else { lossless_for + elapsed })
  } else {
    @policing = if is_possible { :possible } else { :unlikely }
  }
}
