// The datagrams that callers and the server exchange. PROTOCOL.md has their layout.
must only panic explicitly

import crc
import cursor { Cursor }

pub const block_size = 1200

// What a block's datagram holds beside the block. The whole fits any IPv6 path.
pub const block_overhead = 32
pub const max_datagram_size = block_size + block_overhead
pub const max_name_size = block_size
pub const max_listed_files = 10_000

// A random number that a caller picks for one download, and that's in all of its datagrams.
pub type Ticket = distinct u64

// Proof that a caller can receive datagrams at the address that it writes from.
pub type Token = distinct u64

// A reading of some clock, in microseconds. It wraps around every 71 minutes.
pub type Stamp = u32

// Proof that a caller got a block. Seven bytes are all that its datagram has room for.
pub type Receipt = u64 where it < 1 << 56

pub data Offer { size: Size, digest: [u8; 32] }

// `sent` and `receipt` came with the block, and `received` is by the caller's clock.
pub data Ack { block: Size, sent: Stamp, receipt: Receipt, received: Stamp }

pub table Refusal | code: u8 | message: LogLine {
  not_found       | 1        | "there's no such file"
  unreadable      | 2        | "the server couldn't read the file, or it has changed"
  busy            | 3        | "the server is busy"
  no_folder       | 4        | "there's no such folder"
  unlistable      | 5        | "the server couldn't list the whole folder"
  too_many        | 6        | "the folder has over 10,000 files"
}

// Which of a run's files an ask or an answer is about. The list itself is file 0, and its names are
// numbered from 1. The caller counts the attempts, so that it can ignore late answers to an old
// one.
pub data Tag { file: u16, attempt: u8 }

pub const list_number: u16 = 0

// Some of a file's bytes.
pub data Span { from: Size, until: Size } where from < until

pub data Ask { tag: Tag, wish: Wish }
pub type Wish = offer | whole | span(Span) | no_more

// This many fit in a datagram, even if all are for spans.
pub const max_asks_at_once = 60

// A run's blocks are packed with these.
pub data Answer { tag: Tag, news: News }
pub type News = offer(Offer) | piece(at: Size, bytes: Piece) | changing | refusal(Refusal)
pub type Piece = List<u8> where it.size <= block_size - piece_overhead

pub const piece_overhead = 14

// Only a piece can take more of a block than this.
pub const largest_notice = 44

pub type FromCaller =
  | request(token: Token, name: Text)
  | urgent_request(token: Token, name: Text)
  | sync(token: Token, folder: Text)
  | asks(first: Size, files_done: u16, asks: List<Ask>)
  | ack(Ack)
  | goodbye

pub type FromServer =
  | challenge(Token)
  | preparing
  | offer(Offer)
  | block(number: Size, sent: Stamp, receipt: Receipt, bytes: List<u8>)
  | refusal(Refusal)
  | heard(asks: Size)
  | no_such_run

pub data Malformed {}

pub fn stamp(time: Duration) -> Stamp { u32.wrap(time.micros()) }

pub fn block_count(file_size: Size) -> Size { file_size.ceil_div(block_size) }

// How many of a file's bytes are in this block.
pub fn size_of_block(file_size: Size, number: Size) -> Size {
  require number < block_count(file_size)

  min(block_size, file_size - number * block_size)
}

pub fn FromCaller.encode(self, ticket: Ticket) -> List<u8> {
  match self {
    :request(token, name) => frame('Q', ticket, concat([u64(token).be_bytes(), name]))
    :urgent_request(token, name) => frame('U', ticket, concat([u64(token).be_bytes(), name]))
    :sync(token, folder) => frame('S', ticket, concat([u64(token).be_bytes(), folder]))
    :asks(first, files_done, asks) => frame('W', ticket, concat([
      u64(first).be_bytes(),
      files_done.be_bytes(),
      asks.flat_map(ask => ask.encode()),
    ]))
    :ack(Ack { block, sent, receipt, received }) =>
      frame('A', ticket, concat([label(block, sent, receipt), received.be_bytes()]))
    :goodbye => frame('G', ticket, [])
  }
}

pub fn FromServer.encode(self, ticket: Ticket) -> List<u8> {
  match self {
    :challenge(token) => frame('c', ticket, u64(token).be_bytes())
    :preparing => frame('p', ticket, [])
    :offer(offer) => frame('o', ticket, offer.encode())
    :block(number, sent, receipt, bytes) =>
      frame('b', ticket, concat([label(number, sent, receipt), bytes]))
    :refusal(refusal) => frame('r', ticket, [refusal.code])
    :heard(asks) => frame('h', ticket, u64(asks).be_bytes())
    :no_such_run => frame('n', ticket, [])
  }
}

fn Offer.encode(self) -> List<u8> { concat([u64(@size).be_bytes(), @digest]) }

fn Ask.encode(self) -> List<u8> {
  match @wish {
    :offer => tagged('O', @tag, [])
    :whole => tagged('W', @tag, [])
    :span(span) =>
      tagged('S', @tag, concat([u64(span.from).be_bytes(), u64(span.until).be_bytes()]))
    :no_more => tagged('N', @tag, [])
  }
}

pub fn Answer.encode(self) -> List<u8> {
  match @news {
    :offer(offer) => tagged('o', @tag, offer.encode())
    :piece(at, bytes) =>
      tagged('p', @tag, concat([u64(at).be_bytes(), u16(bytes.size).be_bytes(), bytes]))
    :changing => tagged('c', @tag, [])
    :refusal(refusal) => tagged('r', @tag, [refusal.code])
  }
}

fn tagged(kind: u8, tag: Tag, body: [u8]) -> List<u8> {
  concat([[kind], tag.file.be_bytes(), [tag.attempt], body])
}

pub fn FromCaller.decode(datagram: [u8]) -> (Ticket, FromCaller) {
  claim never panics

  var fields = cursor.new(checked_contents(datagram))
  kind = fields.u8()
  ticket = Ticket(fields.be64())
  message: FromCaller = match kind {
    'Q' => :request(Token(fields.be64()), read_name(edit fields))
    'U' => :urgent_request(Token(fields.be64()), read_name(edit fields))
    'S' => :sync(Token(fields.be64()), read_name(edit fields))
    'W' => :asks(read_size(edit fields), fields.be16(), read_asks(edit fields))
    'A' => :ack(Ack {
      block: read_size(edit fields),
      sent: fields.be32(),
      receipt: read_receipt(edit fields),
      received: fields.be32(),
    })
    'G' => :goodbye
    else => fail Malformed {}
  }

  if not fields.is_at_end() { fail Malformed {} }
  (ticket, message)
}

pub fn FromServer.decode(datagram: [u8]) -> (Ticket, FromServer) {
  claim never panics

  var fields = cursor.new(checked_contents(datagram))
  kind = fields.u8()
  ticket = Ticket(fields.be64())
  message: FromServer = match kind {
    'c' => :challenge(Token(fields.be64()))
    'p' => :preparing
    'o' => :offer(read_offer(edit fields))
    'b' => :block(
      read_size(edit fields),
      fields.be32(),
      read_receipt(edit fields),
      fields.bytes(fields.remaining()),
    )
    'r' => :refusal(read_refusal(edit fields))
    'h' => :heard(read_size(edit fields))
    'n' => :no_such_run
    else => fail Malformed {}
  }

  if not fields.is_at_end() { fail Malformed {} }
  (ticket, message)
}

// The answers in one of a run's blocks, where zeros fill what's left.
pub fn unpack(block: [u8]) -> List<Answer> {
  claim never panics

  if block.size != block_size { fail Malformed {} }
  var fields = cursor.new(block), answers = List<Answer>()
  while not fields.is_at_end() {
    kind = fields.u8()
    if kind == 0 { break }
    tag = read_tag(edit fields)
    news: News = match kind {
      'o' => :offer(read_offer(edit fields))
      'p' => :piece(read_size(edit fields), read_piece(edit fields))
      'c' => :changing
      'r' => :refusal(read_refusal(edit fields))
      else => fail Malformed {}
    }

    answers.push(Answer { tag, news })
  }

  answers
}

fn read_asks(edit fields: Cursor) -> List<Ask> {
  var asks = List<Ask>()
  while not fields.is_at_end() {
    kind = fields.u8()
    tag = read_tag(edit fields)
    wish: Wish = match kind {
      'O' => :offer
      'W' => :whole
      'S' => :span(read_span(edit fields))
      'N' => :no_more
      else => fail Malformed {}
    }

    asks.push(Ask { tag, wish })
  }

  asks
}

// The fields that a block begins with, and that its acknowledgment repeats.
fn label(block: Size, sent: Stamp, receipt: Receipt) -> List<u8> {
  concat([u64(block).be_bytes(), sent.be_bytes(), receipt.be_bytes()[1..]])
}

fn frame(kind: u8, ticket: Ticket, body: [u8]) -> List<u8> {
  var datagram: List<u8> = [kind]
  datagram.reserve(body.size + 12)
  datagram.put_be64(u64(ticket))
  datagram.extend(body)
  datagram.put_be32(crc.crc32c(0, datagram))
  datagram
}

// UDP's own checksum is weak and optional. With this one, a damaged block is just a lost one.
fn checked_contents(datagram: [u8]) -> [u8] {
  contents = datagram.slice(0, datagram.size - 4) else fail Malformed {}
  if datagram.be32(contents.size) != crc.crc32c(0, contents) { fail Malformed {} }
  contents
}

fn read_size(edit fields: Cursor) -> Size { Size.of(fields.be64()) else fail Malformed {} }

fn read_receipt(edit fields: Cursor) -> Receipt { Receipt(fields.be_uint(7)) }

fn read_name(edit fields: Cursor) -> Text {
  fields.bytes(fields.remaining()).utf8() else fail Malformed {}
}

fn read_offer(edit fields: Cursor) -> Offer {
  size = read_size(edit fields)
  var digest = [u8(0); 32]
  for edit byte in digest { byte = fields.u8() }
  Offer { size, digest }
}

fn read_refusal(edit fields: Cursor) -> Refusal {
  code = fields.u8()
  Refusal.all.first_where(refusal => refusal.code == code) else fail Malformed {}
}

fn read_tag(edit fields: Cursor) -> Tag { Tag { file: fields.be16(), attempt: fields.u8() } }

fn read_span(edit fields: Cursor) -> Span {
  (from, until) = (read_size(edit fields), read_size(edit fields))
  if from >= until { fail Malformed {} }
  Span { from, until }
}

fn read_piece(edit fields: Cursor) -> Piece {
  Piece.of(copy fields.bytes(fields.be16())) else fail Malformed {}
}
