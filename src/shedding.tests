// Its queue is never near full.
fn Losses.see_a_block(edit self, sent: Duration, is_queued: Bool) {
  @note_delivery(sent, if is_queued { 10ms } else { 0s }, longest_queue: 200ms)
}

// Two seconds of blocks, 10 ms apart, whose queue stands in the second. One in ten of those is
// lost, and so is one in ten of the others if the line is noisy.
fn Losses.see_a_queue_come(edit self, from: Duration, is_noisy: Bool) {
  for block in 1..=200 {
    sent = from + 10ms * block
    if block % 10 == 5 and (is_noisy or block > 110) {
      @note_loss(sent)
    } else {
      @see_a_block(sent, is_queued: block > 100)
    }
  }
}

test "losses are taken to be shed only while they keep to a standing queue" {
  var losses = Losses()
  for is_noisy in [false, true, false] {
    for _ in 0..20 { losses.see_a_queue_come(losses.clear_until + 2s, is_noisy) }
    expect losses.are_shed() != is_noisy
  }
}

test "a slow download's noise isn't taken to be shed, though its blocks are far apart" {
  var losses = Losses()
  for block in 1..=500 {
    losses.see_a_block(400ms * block, is_queued: block % 50 >= 25)
    if block % 4 == 0 { losses.note_loss(400ms * block - 200ms) }
    expect not losses.are_shed()
  }
}
