// The server's loop, which connects the socket to the rules.
import addr
import file_details
import io
import net
import tasks
import ./caller_clock { CallerClock }
import ./catalog { Catalog, EditionId }
import ./detective { Verdict }
import ./dispatcher { Dispatcher, Parcel }
import ./download { DownloadId }
import ./report { Board, Who }
import ./run { Run }
import ./seal { Seal }
import ./spelling
import ./tokens { Issuer }
import ./wire { Ack, Ask, FromCaller, FromServer, Offer, Ticket, Token }

// The server listens for this long between rounds of its other work.
const turn = 2ms
const idle_turn = 10s

// In each turn, all the runs together get about this long for making lists and offers.
const preparing_time = 1ms

// A run's blocks are made this far ahead of its line, which is more than one turn can send.
const packed_ahead = 30ms
const min_blocks_ahead = 8

const report_interval = 500ms
const pauses_shown = 50

const max_downloads = 2048

// Many shops may be behind one address, so this is generous.
const max_downloads_per_address = 1024

pub data SocketFailed {}

SocketFailed is Shown {
  fn text(self) -> LogLine { "the socket failed" }
}

// The ticket alone isn't enough to tell downloads apart, since callers choose it.
data Caller { peer: net.Peer, endpoint: addr.Endpoint, ticket: Ticket }

// Returns none for a sender with no address, which is what a forged [::]:0 looks like.
fn Caller.new(peer: net.Peer, ticket: Ticket) -> Caller? {
  claim never panics
  claim if result is some(caller) {
    caller.peer == peer and caller.endpoint == peer.endpoint() and caller.ticket == ticket
  }

  Caller { peer, endpoint: try peer.endpoint(), ticket }
}

fn Caller.address(self) -> Text {
  // It's asked of any sender at all, to check the token.
  claim never panics

  "{@endpoint}"
}

// What the socket's side knows of a download.
data Transfer { caller: Caller, name: Text, content: Content }

// A folder is sent by a run, which can't be urgent.
type Content = file(edition: EditionId, offer: Offer, is_urgent: Bool) | folder

type Server {
  socket: read net.Socket,
  started: MonotonicTime,
  issuer: Issuer,
  catalog: Catalog,
  dispatcher: Dispatcher,
  transfers: Map<DownloadId, Transfer> = Map(),
  by_caller: Map<Caller, DownloadId> = Map(),
  runs: Map<DownloadId, Run> = Map(),  // for the transfers of folders
  run_turns: Size = 0,
  recent_pauses: Deque<report.PauseView> = Deque(),
  report_at: Duration = 0s,
}
  claim every method {
    @started == old @started and @catalog.root == old @catalog.root
  }

  // Only `start` chooses where a download's blocks go.
  claim every method except [start] {
    Server.start called or every id, transfer in @transfers { (old @transfers).get(id) == transfer }
  }

// Serves the files in `root` until it's canceled.
pub fn run(socket: net.Socket, root: Path) {
  // Nothing is sent but parcels, and answers to what has just arrived.
  claim never uses network except [Udp.receive, Server.reply]
  claim never uses Server.reply except [Server.send_block, Server.handle]
  claim never uses Server.start except [Server.handle]
  claim never uses Server.handle except [Server.receive]

  // The record of a caller's clock is read only when it acknowledges a block.
  claim never uses CallerClock.extra_delay except [Dispatcher.acknowledge]

  // A receipt is worked out only to send it with its block, or to check an acknowledgment.
  claim never uses Seal.receipt except [Server.send_block, Dispatcher.acknowledge]

  // It changes no file, and opens none outside the folder.
  claim never uses files except [
    io.open,
    io.File.stat,
    file_details.metadata_of,
    io.File.read_exact,
    io.stat,
    io.Folder.open_to_read,
    io.Folder.stat,
    io.Folder.list_names,
  ]
  claim before io.open(path) { catalog.is_inside(path, root) }
  claim before io.stat(path) { catalog.is_inside(path, root) }
  claim before io.Folder.open_to_read(path) { path == root }

  // The dispatcher is told the real time, which is what its groups earn by.
  claim before Dispatcher.start(_, _, _, now, _, _) {
    last Server.now returned time and now == time
  }

  claim before Dispatcher.adjust(_, now) { last Server.now returned time and now == time }
  claim before Dispatcher.dispatch(_, now) { last Server.now returned time and now == time }
  claim before Dispatcher.acknowledge(_, _, _, now) {
    last Server.now returned time and now == time
  }

  claim before Dispatcher.finished(_, now) { last Server.now returned time and now == time }

  var server = Server {
    socket,
    started: Clock.monotonic(),
    issuer: Issuer(),
    catalog: Catalog(root),
    dispatcher: Dispatcher(seed: Random.below(1 << 62)),
  }

  while not tasks.is_canceled() {
    server.receive_for_a_turn()
    for id in server.dispatcher.finished(server.now()) { server.end(id) }
    server.prepare_runs()
    server.pack_runs()
    for verdict in server.dispatcher.adjust(server.now()) { server.note(verdict) }
    for parcel in take server.dispatcher.dispatch(server.now()) { server.send_block(take parcel) }
    server.catalog.maintain(server.now())
    server.publish()
  }
}

fn Server.now(self) -> Duration {
  claim last Clock.monotonic returned time and result == time - @started

  Clock.monotonic() - @started
}

fn Server.has_work(self) -> Bool { not @transfers.is_empty() or @catalog.is_preparing() }

// Handles what arrives during one turn. A server with no work waits longer for the first datagram.
fn Server.receive_for_a_turn(edit self) {
  if not @has_work() and not @receive(idle_turn) { return }
  end = @now() + turn
  while @now() < end and @receive(end - @now()) {}
}

// Handles one datagram. Returns false if none came in time.
fn Server.receive(edit self, limit: Duration) -> Bool {
  claim Server.handle.calls.size <= 1
  claim before Server.handle(_, peer, _) {
    last Udp.receive returned :ok(_, sender) and peer == sender
  }

  var datagram = List<u8>()
  match tasks.limit_waits(
    limit,
    () => Udp.receive(@socket, edit datagram, wire.max_datagram_size),
  ) {
    :ok(_, peer) => @handle(peer, datagram)
    :refused | :timed_out | :canceled => return false
    :closed | :malformed => fail SocketFailed {}
  }

  true
}

// Whether the datagram is a request, whose token was accepted for this sender's address and port.
spec fn has_shown_its_token(peer: net.Peer) -> Bool {
  last FromCaller.decode returned (
    ticket,
    :request(shown, _) | :urgent_request(shown, _) | :sync(shown, _),
  )
    and last Issuer.accepts(_, token, address, _) returned true
    and token == shown
    and Caller(peer, ticket) is some(caller)
    and address == caller.address()
}

fn Server.handle(edit self, peer: net.Peer, datagram: [u8]) {
  claim before Server.reply(_, _, message) { message is not :block(_, _, _, _) }

  // A datagram that may be forged gets one reply at most, which is no larger.
  claim Udp.reply.calls.size <= 1
  claim before Udp.reply(_, to, reply) {
    to == peer and (reply.size <= datagram.size or has_shown_its_token(peer))
  }

  // Blocks go only to an address that's known to have asked for them.
  claim never uses Server.start except [Server.answer_fetch, Server.answer_sync]
  claim before Server.start(_, transfer) {
    transfer.caller.peer == peer and has_shown_its_token(peer)
  }

  // A caller can acknowledge or end only its own download, and its stamp is passed on unchanged.
  claim before Dispatcher.acknowledge(_, id, ack, _) {
    last FromCaller.decode returned (its_ticket, :ack(received))
      and ack == received
      and Caller(peer, its_ticket) is some(sender)
      and (old @by_caller).get(sender) == id
  }

  claim before Server.end(_, id) {
    last FromCaller.decode returned (its_ticket, :goodbye)
      and Caller(peer, its_ticket) is some(sender)
      and (old @by_caller).get(sender) == id
  }

  (ticket, message) = FromCaller.decode(datagram) catch _ { return }
  caller = Caller(peer, ticket) else return
  match message {
    :request(token, name) => @reply(caller, @answer_fetch(caller, token, name, is_urgent: false))
    :urgent_request(token, name) =>
      @reply(caller, @answer_fetch(caller, token, name, is_urgent: true))
    :sync(token, folder) => @reply(caller, @answer_sync(caller, token, folder))
    :asks(first, done, asks) => @reply(caller, @hear(caller, first, done, asks))
    :ack(ack) => @acknowledge(@by_caller.get(caller) else return, ack)
    :goodbye => @end(@by_caller.get(caller) else return)
  }
}

fn Server.answer_fetch(
  edit self,
  caller: Caller,
  token: Token,
  asked: Str,
  is_urgent: Bool,
) -> FromServer {
  // A file's download starts only with what the catalog has just offered.
  claim before Server.start(_, transfer) {
    last Catalog.look_up returned :ready(edition, offer)
      and transfer.content == :file(edition, offer, is_urgent)
  }

  now = @now()
  if @answer_without_starting(caller, token, now) is some(answer) { return answer }
  name = spelling.plain_name(asked)
  found = @catalog.look_up(name, now) catch refusal { return :refusal(refusal) }
  :ready(edition, offer) = found else return :preparing
  @welcome(@start(Transfer { caller, name, content: :file(edition, offer, is_urgent) }))
}

fn Server.answer_sync(edit self, caller: Caller, token: Token, asked: Str) -> FromServer {
  // A run starts with no file.
  claim before Server.start(_, transfer) { transfer.content is :folder }

  if @answer_without_starting(caller, token, @now()) is some(answer) { return answer }
  @welcome(@start(Transfer { caller, name: spelling.plain_folder(asked), content: :folder }))
}

// Returns none if the caller may start a new download.
fn Server.answer_without_starting(
  self,
  caller: Caller,
  token: Token,
  now: Duration,
) -> FromServer? {
  if not @issuer.accepts(token, caller.address(), now) {
    return :challenge(@issuer.issue(caller.address(), now))
  }

  // The caller asks again if the answer was lost.
  if @by_caller.get(caller) is some(id) { return @welcome(id) }
  if @has_room_for(caller) { none } else { :refusal(:busy) }
}

fn Server.welcome(self, id: DownloadId) -> FromServer {
  match @transfers[id].content {
    :file(_, offer, _) => :offer(offer)
    :folder => :heard(@runs[id].asks_heard)
  }
}

fn Server.hear(edit self, caller: Caller, first: Size, files_done: u16, asks: [Ask]) -> FromServer {
  id = @by_caller.get(caller) else return :no_such_run
  edit its_run = @runs.get(id) else return :no_such_run
  its_run.hear(first, asks)
  its_run.files_done = files_done
  :heard(its_run.asks_heard)
}

fn Server.acknowledge(edit self, id: DownloadId, ack: Ack) {
  @dispatcher.acknowledge(id, ack, @now())
  edit its_run = @runs.get(id) else return
  if not @dispatcher.downloads[id].ledger.owes(ack.block) { its_run.forget_block(ack.block) }
}

fn Server.has_room_for(self, caller: Caller) -> Bool {
  neighbors = @by_caller.count((other, _) => other.endpoint.address == caller.endpoint.address)
  @by_caller.size < max_downloads and neighbors < max_downloads_per_address
}

fn Server.start(edit self, transfer: Transfer) -> DownloadId {
  claim every id, each in @transfers { each == transfer or (old @transfers).get(id) == each }

  id = match transfer.content {
    :file(_, offer, is_urgent) =>
      @dispatcher.start(wire.block_count(offer.size), Seal(), @now(), is_urgent: is_urgent)
    :folder => @dispatcher.start(0, Seal(), @now(), is_open: true)
  }

  match transfer.content {
    :file(edition, _, _) => @catalog.start_reading(edition)
    :folder => @runs[id] = Run(transfer.name, @now())
  }

  @by_caller[transfer.caller] = id
  @transfers[id] = transfer
  id
}

fn Server.end(edit self, id: DownloadId) {
  transfer = @transfers.swap_remove(id) else panic("a download ends once")
  @by_caller.swap_remove(transfer.caller)
  if transfer.content is :file(edition, _, _) { @catalog.stop_reading(edition) }
  _ = @runs.swap_remove(id)
  @dispatcher.end(id)
}

// The runs take turns, and the next round begins about where this one stopped.
fn Server.prepare_runs(edit self) {
  ids = @runs.keys()
  var line = Deque.of(List.filled_by(ids.size, at => ids[(@run_turns + at) % ids.size]))
  end = @now() + preparing_time
  while @now() < end and line.pop_front() is some(id) {
    now = @now()
    if @runs[id].prepare(edit @catalog, now) { line.push_back(id) }
    @run_turns += 1
  }
}

fn Server.pack_runs(edit self) {
  now = @now()
  for id, edit each in @runs {
    download = @dispatcher.downloads[id]
    ahead = download.meter.reading.delivered * packed_ahead.ms() / 1000 / wire.max_datagram_size
    made = each.pack(@catalog, download.ledger.unsent(), ahead + min_blocks_ahead, now)
    @dispatcher.extend(id, made)
  }
}

fn Server.send_block(edit self, take parcel: Parcel) {
  // A parcel pays for one datagram, to its own download's caller.
  claim Udp.reply.calls.size <= 1
  claim before Udp.reply(_, _, datagram) { datagram.size <= wire.max_datagram_size }
  claim before Server.reply(_, caller, message) {
    (old @transfers).get(parcel.to)?.caller == caller
      and (message is :refusal(_)
        or (message is :block(number, _, _, _) and number == parcel.block))
  }

  // The only receipt that it gives away is that of the block that it sends.
  claim before Server.reply(_, _, message) {
    if message is :block(number, sent, receipt, _) {
      receipt == (old @dispatcher).downloads[parcel.to].seal.receipt(number, sent)
    }
  }

  // The download has ended if an earlier block of this turn couldn't be read.
  transfer = @transfers.get(parcel.to) else return
  bytes = @read_block(parcel.to, parcel.block) catch e {
    Log.line("couldn't send a file to {transfer.caller.address()}: {e}")
    @reply(transfer.caller, :refusal(:unreadable))
    return @end(parcel.to)
  }

  sent = wire.stamp(@now())
  receipt = @dispatcher.downloads[parcel.to].seal.receipt(parcel.block, sent)
  @reply(transfer.caller, :block(parcel.block, sent, receipt, bytes))
}

fn Server.read_block(self, id: DownloadId, number: Size) -> List<u8> fails io.Error {
  match @transfers[id].content {
    :file(edition, _, _) => @catalog.read_block(edition, number)
    :folder => @runs[id].block(number)
  }
}

fn Server.who(self, id: DownloadId) -> Who {
  (download, address) = (Int(id), @transfers[id].caller.address())
  its_run = @runs.get(id) else return Who { download, address, file: @transfers[id].name }
  files = report.Files(its_run.files_done, its_run.file_count())
  Who { download, address, file: its_run.current_name(), files }
}

fn Server.note(edit self, verdict: Verdict) {
  view = report.view_pause(verdict, Clock.now(), id => @who(id))
  Log.line(
    "pausing {view.paused.address} helped {view.helped.size} of {verdict.findings.size} suspects"
  )
  @recent_pauses.push_front(view)
  if @recent_pauses.size > pauses_shown { @recent_pauses.pop_back() }
}

// Gives the support desk a new report. An idle server does so at once, as its next turn is far off.
fn Server.publish(edit self) {
  now = @now()
  if now < @report_at and @has_work() { return }
  @report_at = now + report_interval
  groups = report.view_groups(@dispatcher, now, id => @who(id))
  Board.publish(Frozen.of(report.Report { groups, recent_pauses: @recent_pauses.into_list() }))
}

// A datagram that can't be sent is like one that's lost, and the protocol recovers from those.
fn Server.reply(self, caller: Caller, message: FromServer) {
  claim before Udp.reply(_, to, datagram) {
    to == caller.peer and datagram == message.encode(caller.ticket)
  }

  _ = Udp.reply(@socket, caller.peer, message.encode(caller.ticket))
}
