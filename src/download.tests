fn Download.ack(self, block: Size, sent_at: Duration) -> Ack {
  sent = wire.stamp(sent_at)
  Ack { block, sent, receipt: @seal.receipt(block, sent), received: 0 }
}

test "a block that's overtaken by a little isn't lost, but one that's overtaken by a lot is" {
  var download = Download(3, Seal(), 0s)
  for at in [1000ms, 1010ms, 1200ms] { _ = download.send_next(at) }
  download.acknowledge(download.ack(1, 1010ms), 1250ms)
  expect download.send_next(1250ms) is none
  download.acknowledge(download.ack(2, 1200ms), 1260ms)
  expect download.send_next(1260ms) == 0
}

test "a silent caller gets a block a second, and is then given up" {
  var download = Download(10_000, Seal(), 0s), blocks = 0
  for turn in 0..=100 { expect download.send_next(10ms * turn) == turn }
  for turn in 101..3000 {
    if download.send_next(10ms * turn) is not none { blocks += 1 }
  }

  expect blocks == 28
  expect not download.is_abandoned(29s) and download.is_abandoned(30s)
}

// It's offered 100 blocks a second. Those that are sent in the cut, from second 5, are lost.
test "what was lost in a cut isn't counted, and the download goes on from its earlier rate" {
  cut_until = 5s + each(50ms, 1s, 10s)
  var download = Download(10_000, Seal(), 0s)
  for turn in 0..(cut_until + 2s) / 10ms {
    now = 10ms * turn
    if download.send_next(now) is some(block) and not (5s <= now < cut_until) {
      is_back = download.is_abandoned(now + 29s)
      download.acknowledge(download.ack(block, now), now + 5ms)
      if is_back {
        expect download.meter.reading.delivered == 100 * wire.max_datagram_size
      }
    }

    if turn % 10 == 9 { download.meter.take_reading(now + 10ms) }
    expect download.meter.reading.resent == 0 and download.meter.reading.policing is not :likely(_)
  }
}

test "the round trip is right when the server's stamp wraps around" {
  sent = (1 << 32) * 1us - 100ms
  var download = Download(1, Seal(), 0s)
  _ = download.send_next(sent)
  download.acknowledge(download.ack(0, sent), sent + 400ms)
  expect download.ledger.is_complete() and download.round_trip == 400ms
}

test "a download takes no more than its limit, however often it's offered a turn" {
  var download = Download(10_000, Seal(), 0s), blocks = 0
  download.set_limit(10 * wire.max_datagram_size, 0s)
  for turn in 0..=500 {
    if download.send_next(2ms * turn) is not none { blocks += 1 }
  }

  expect blocks == 10
}
