test "a caller's datagram reads back" (ticket: Ticket, message: FromCaller) {
  expect FromCaller.decode(message.encode(ticket)) == (ticket, message)
}

test "the server's datagram reads back" (ticket: Ticket, message: FromServer) {
  expect FromServer.decode(message.encode(ticket)) == (ticket, message)
}

test "neither side answers its own kind" (ticket: Ticket, call: FromCaller, reply: FromServer) {
  expect FromServer.decode(call.encode(ticket)) fails
  expect FromCaller.decode(reply.encode(ticket)) fails
}

test "a datagram with a flipped bit, or that's cut short, is rejected" {
  var datagram = FromServer.block(7, 9, 11, "brochure").encode(Ticket(1))
  at = each(0..datagram.size)
  expect FromServer.decode(datagram[..at]) fails
  datagram[at] ^= 4
  expect FromServer.decode(datagram) fails
}

test "whatever has a good checksum reads as just what was sent" (kind: u8, body: List<u8>) {
  datagram = frame(kind, Ticket(1), body)
  expect (FromCaller.decode(datagram).1.encode(Ticket(1)) catch _ { datagram }) == datagram
  expect (FromServer.decode(datagram).1.encode(Ticket(1)) catch _ { datagram }) == datagram
}

test "a full block makes the largest datagram, which fits any IPv6 path" {
  block = FromServer.block(0, 0, 0, List.filled(block_size, u8(0)))
  expect block.encode(Ticket(1)).size == max_datagram_size

  // A packet may have 1,280 bytes, of which the headers of IPv6 and UDP take 48.
  expect max_datagram_size <= 1280 - 48
}

test "a block's answers read back" (answers: List<Answer>) {
  var block = List<u8>(), packed = List<Answer>()
  for answer in answers {
    bytes = answer.encode()
    if answer.news is :piece(_, piece) {
      expect bytes.size == piece.size + piece_overhead
    } else {
      expect bytes.size <= largest_notice
    }

    if block.size + bytes.size > block_size { break }
    block.extend(bytes)
    packed.push(answer)
  }

  block.grow_to(block_size, 0)
  expect unpack(block) == packed
}

test "the most asks that are sent at once fit in a datagram" {
  ask = Ask { tag: Tag { file: 1, attempt: 0 }, wish: :span(Span { from: 0, until: 1 }) }
  message = FromCaller.asks(0, 0, List.filled(max_asks_at_once, ask))
  expect message.encode(Ticket(1)).size <= max_datagram_size
}

// It can't read the blocks, but would go on waiting for as long as they came.
test "the request of a fetch from before receipts is rejected" {
  expect FromCaller.decode(frame('R', Ticket(1), concat([[0; 8], "spain.pdf"]))) fails
}

expect [0, 1, 1200, 1201].map(size => block_count(size)) == [0, 1, 1, 2]
expect size_of_block(2401, 1) == 1200 and size_of_block(2401, 2) == 1

test "the request of a fetch from before `--urgent` is an ordinary one" {
  expect FromCaller.decode(frame('Q', Ticket(1), concat([[0; 8], "spain.pdf"])))
    == (Ticket(1), :request(Token(0), "spain.pdf"))
}
