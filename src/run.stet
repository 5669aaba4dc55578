// The server's side of a run of `sync`. It answers the caller's asks, and packs the answers into
// the blocks of one download, so that small files share blocks and no file waits for the one
// before.
import sha256
import system
import ./catalog { Catalog, Source, Version }
import ./listing { Walk }
import ./wire { Answer, Ask, News, Offer, Refusal, Span, Tag }

// No more asks are taken while this many are unanswered. The caller sends them again.
const max_backlog = 32_768

// Offers are made only a little ahead of the line, so that they're fresh when they're sent.
const max_notices = 256

// A run asks for a digest at every turn. With a longer wait, it would hold hundreds of files open.
const digest_wait = 500ms

// With nothing else to send, an empty block goes this often, so that a caller who has gone is
// noticed.
const heartbeat = 1s

// A short block would be counted as a full one, and so earn speed that the line hasn't shown.
pub type Block = List<u8> where it.size == wire.block_size

type Listing = walking(Walk) | made(names: List<Text>, bytes: List<u8>) | refused(Refusal)

data Offered { attempt: u8, version: Version }

// With no span, it's for the whole file.
data Order { tag: Tag, span: Span? }

pub type Run {
  folder: Text,
  listing: Listing,
  pub readonly asks_heard: Size = 0,
  to_offer: Deque<Tag> = Deque(),
  offered: Map<u16, Offered> = Map(),
  notices: Deque<Answer> = Deque(),  // These go ahead of pieces.
  orders: Deque<Order> = Deque(),
  source: Source? = none,                         // for the first order
  draft: List<u8> = [],                           // of the next block
  pub readonly blocks: Map<Size, Block> = Map(),  // Each is kept until it's acknowledged.
  blocks_made: Size = 0,
  last_made: Duration,
  latest_file: u16 = wire.list_number,  // that's being sent, or else was offered
  pub files_done: u16 = 0,              // as the caller says, which only the desk is told
}

pub fn Run.new(folder: Str, now: Duration) -> Run {
  Run { folder, listing: :walking(Walk(folder)), last_made: now }
}

// `first` is the number of the first ask. Those that are repeats, or come out of turn, are ignored.
pub fn Run.hear(edit self, first: Size, asks: [Ask]) {
  for at, ask in asks {
    if @to_offer.size + @orders.size >= max_backlog { return }
    if first + at != @asks_heard { continue }
    @asks_heard += 1
    match ask.wish {
      :offer => @to_offer.push_back(ask.tag)
      :whole => @orders.push_back(Order { tag: ask.tag, span: none })
      :span(span) => @orders.push_back(Order { tag: ask.tag, span })
      :no_more => @offered.swap_remove(ask.tag.file)
    }
  }
}

// Does a little work toward the next offer. Returns false if there's none to do for now.
pub fn Run.prepare(edit self, edit catalog: Catalog, now: Duration) -> Bool {
  if edit @listing is :walking(walk) {
    walk.step(catalog.root) catch refusal {
      @listing = :refused(refusal)
      return true
    }

    if walk.is_complete() { @listing = :made(walk.files, listing.encode(walk.files)) }
    return true
  }

  if @notices.size >= max_notices { return false }
  tag = copy @to_offer.first() else return false
  news = (@offer(tag, edit catalog, now) catch refusal { :refusal(refusal) }) else return false
  @to_offer.pop_front()
  if @orders.is_empty() { @latest_file = tag.file }
  @notices.push_back(Answer { tag, news })
  true
}

// Returns none if the file's digest isn't ready yet.
fn Run.offer(edit self, tag: Tag, edit catalog: Catalog, now: Duration) -> News? fails Refusal {
  // A file is offered only as the catalog has just offered it.
  claim if succeeds and result is some(:offer(offer)) and tag.file != wire.list_number {
    last Catalog.look_up returned :ready(_, ready) and ready == offer
  }

  if @listing is :refused(refusal) { fail refusal }
  if tag.file == wire.list_number {
    return :offer(Offer { size: @list().size, digest: sha256.sha256(@list()) })
  }

  match catalog.look_up(@path(tag.file), now, digest_wait) {
    :changing => :changing
    :digesting => none
    :ready(edition, offer) => {
      @offered[tag.file] = Offered { attempt: tag.attempt, version: catalog.version(edition) }
      :offer(offer)
    }
  }
}

fn Run.list(self) -> [u8] {
  if @listing is :made(_, bytes) { bytes } else { [] }
}

fn Run.names(self) -> [Text] {
  if @listing is :made(names, _) { names } else { [] }
}

pub fn Run.file_count(self) -> Size { @names().size }

// It's the folder's name until a file's turn comes.
pub fn Run.current_name(self) -> Text {
  listing.joined(@folder, @names().get(Int(@latest_file) - 1) else "")
}

// Where a listed file is in the served folder.
fn Run.path(self, file: u16) -> List<u8> fails Refusal {
  name = @names().get(Int(file) - 1) else fail :not_found
  system.raw_name_bytes(listing.joined(@folder, name))
}

// Makes blocks until `wanted` are waiting to be sent, or the answers run out. Returns how many.
pub fn Run.pack(edit self, catalog: Catalog, waiting: Size, wanted: Int, now: Duration) -> Size {
  first = @blocks_made
  while waiting + @blocks_made - first < wanted {
    room = wire.block_size - @draft.size
    if room < wire.largest_notice {
      @finish_block(now)
    } else {
      answer = @next_answer(catalog, room) else break
      @draft.extend(answer.encode())
    }
  }

  // A block that isn't full waits for more, as long as there's another to send.
  is_due = not @draft.is_empty() or now - @last_made >= heartbeat
  if waiting == 0 and @blocks_made == first and is_due { @finish_block(now) }
  @blocks_made - first
}

fn Run.finish_block(edit self, now: Duration) {
  var bytes = replace(edit @draft, [])
  bytes.grow_to(wire.block_size, 0)
  @blocks[@blocks_made] = Block(bytes)
  @blocks_made += 1
  @last_made = now
}

fn Run.next_answer(edit self, catalog: Catalog, room: Int) -> Answer? {
  if @notices.pop_front() is some(notice) { return notice }
  order = try @orders.pop_front()
  @latest_file = order.tag.file
  news = @next_piece(order, catalog, room - wire.piece_overhead) catch refusal {
    @offered.swap_remove(order.tag.file)
    :refusal(refusal)
  }

  if @orders.is_empty() { @source = none }
  Answer { tag: order.tag, news }
}

// Answers with the start of an order, and puts the rest back first in line.
fn Run.next_piece(edit self, order: Order, catalog: Catalog, room: Int) -> News fails Refusal {
  is_list = order.tag.file == wire.list_number
  size = if is_list { @list().size } else { @open(order.tag, catalog) else return :changing }
  (from, until) = if order.span is some(span) { (span.from, span.until) } else { (0, size) }
  if until > size { return :changing }

  end = min(from + room, until)
  bytes = if is_list { copy @list()[from..end] } else { @read(from, end - from) }
  if end < until {
    @orders.push_front(Order { ..order, span: Span { from: end, until } })
  }

  :piece(from, wire.Piece(bytes))
}

// Returns the file's size, or none if it's no longer as it was offered. It stays open while it's
// sent, so a new edition that's renamed over it then makes no difference.
fn Run.open(edit self, tag: Tag, catalog: Catalog) -> Size? fails Refusal {
  offered = try @offered.get(tag.file)
  if offered.attempt != tag.attempt { return none }
  if @source?.version != offered.version {
    @source = try catalog.reopen(@path(tag.file), offered.version)
  }

  Size(offered.version.stat.size)
}

fn Run.read(self, at: Int, size: Int) -> List<u8> fails Refusal {
  source = @source else panic("the file has just been opened")
  source.read_unchanged(at, size) catch e {
    Log.line("couldn't send a file: {e}")
    fail :unreadable
  }
}

pub fn Run.block(self, number: Size) -> Block { @blocks[number] }

pub fn Run.forget_block(edit self, number: Size) { @blocks.swap_remove(number) }
