// The server's loop, which connects the socket to the rules.
import addr
import file_details
import io
import net
import tasks
import ./caller_clock { CallerClock }
import ./catalog { Catalog, EditionId }
import ./detective { Verdict }
import ./dispatcher { Dispatcher, Parcel }
import ./download { DownloadId }
import ./report { Board, Who }
import ./seal { Seal }
import ./tokens { Issuer }
import ./wire { FromCaller, FromServer, Offer, Ticket, Token }

// The server listens for this long between rounds of its other work.
const turn = 2ms
const idle_turn = 10s

const report_interval = 500ms
const pauses_shown = 50

const max_downloads = 2048

// Many shops may be behind one address, so this is generous.
const max_downloads_per_address = 1024

pub data SocketFailed {}

SocketFailed is Shown {
  fn text(self) -> LogLine { "the socket failed" }
}

// The ticket alone isn't enough to tell downloads apart, since callers choose it.
data Caller { peer: net.Peer, endpoint: addr.Endpoint, ticket: Ticket }

// Returns none for a sender with no address, which is what a forged [::]:0 looks like.
fn Caller.new(peer: net.Peer, ticket: Ticket) -> Caller? {
  claim never panics
  claim if result is some(caller) {
    caller.peer == peer and caller.endpoint == peer.endpoint() and caller.ticket == ticket
  }

  Caller { peer, endpoint: try peer.endpoint(), ticket }
}

fn Caller.address(self) -> Text {
  // It's asked of any sender at all, to check the token.
  claim never panics

  "{@endpoint}"
}

// What the socket's side knows of a download.
data Transfer { caller: Caller, name: Text, edition: EditionId, offer: Offer }

type Server {
  socket: read net.Socket,
  started: MonotonicTime,
  issuer: Issuer,
  catalog: Catalog,
  dispatcher: Dispatcher,
  transfers: Map<DownloadId, Transfer> = Map(),
  by_caller: Map<Caller, DownloadId> = Map(),
  recent_pauses: Deque<report.PauseView> = Deque(),
  report_at: Duration = 0s,
}
  claim every method {
    @started == old @started and @catalog.root == old @catalog.root
  }

  // Only `start` chooses where a download's blocks go.
  claim every method except [start] {
    Server.start called or every id, transfer in @transfers { (old @transfers).get(id) == transfer }
  }

// Serves the files in `root` until it's canceled.
pub fn run(socket: net.Socket, root: Path) {
  // Nothing is sent but parcels, and answers to what has just arrived.
  claim never uses network except [Udp.receive, Server.reply]
  claim never uses Server.reply except [Server.send_block, Server.handle]
  claim never uses Server.start except [Server.handle]
  claim never uses Server.handle except [Server.receive]

  // The record of a caller's clock is read only when it acknowledges a block.
  claim never uses CallerClock.extra_delay except [Dispatcher.acknowledge]

  // A receipt is worked out only to send it with its block, or to check an acknowledgment.
  claim never uses Seal.receipt except [Server.send_block, Dispatcher.acknowledge]

  // It changes no file, and opens none outside the folder.
  claim never uses files except [
    io.open,
    io.File.stat,
    file_details.metadata_of,
    io.File.read_exact,
  ]
  claim before io.open(path) { catalog.is_inside(path, root) }

  // The dispatcher is told the real time, which is what its groups earn by.
  claim before Dispatcher.start(_, _, _, now) { last Server.now returned time and now == time }
  claim before Dispatcher.adjust(_, now) { last Server.now returned time and now == time }
  claim before Dispatcher.dispatch(_, now) { last Server.now returned time and now == time }
  claim before Dispatcher.acknowledge(_, _, _, now) {
    last Server.now returned time and now == time
  }

  claim before Dispatcher.finished(_, now) { last Server.now returned time and now == time }

  var server = Server {
    socket,
    started: Clock.monotonic(),
    issuer: Issuer(),
    catalog: Catalog(root),
    dispatcher: Dispatcher(seed: Random.below(1 << 62)),
  }

  while not tasks.is_canceled() {
    server.receive_for_a_turn()
    for id in server.dispatcher.finished(server.now()) { server.end(id) }
    for verdict in server.dispatcher.adjust(server.now()) { server.note(verdict) }
    for parcel in take server.dispatcher.dispatch(server.now()) { server.send_block(take parcel) }
    server.catalog.maintain(server.now())
    server.publish()
  }
}

fn Server.now(self) -> Duration {
  claim last Clock.monotonic returned time and result == time - @started

  Clock.monotonic() - @started
}

fn Server.has_work(self) -> Bool { not @transfers.is_empty() or @catalog.is_preparing() }

// Handles what arrives during one turn. A server with no work waits longer for the first datagram.
fn Server.receive_for_a_turn(edit self) {
  if not @has_work() and not @receive(idle_turn) { return }
  end = @now() + turn
  while @now() < end and @receive(end - @now()) {}
}

// Handles one datagram. Returns false if none came in time.
fn Server.receive(edit self, limit: Duration) -> Bool {
  claim Server.handle.calls.size <= 1
  claim before Server.handle(_, peer, _) {
    last Udp.receive returned :ok(_, sender) and peer == sender
  }

  var datagram = List<u8>()
  match tasks.limit_waits(
    limit,
    () => Udp.receive(@socket, edit datagram, wire.max_datagram_size),
  ) {
    :ok(_, peer) => @handle(peer, datagram)
    :refused | :timed_out | :canceled => return false
    :closed | :malformed => fail SocketFailed {}
  }

  true
}

// Whether the datagram is a request, whose token was accepted for this sender's address and port.
spec fn has_shown_its_token(peer: net.Peer) -> Bool {
  last FromCaller.decode returned (ticket, :request(shown, _))
    and last Issuer.accepts(_, token, address, _) returned true
    and token == shown
    and Caller(peer, ticket) is some(caller)
    and address == caller.address()
}

fn Server.handle(edit self, peer: net.Peer, datagram: [u8]) {
  claim before Server.reply(_, _, message) { message is not :block(_, _, _, _) }

  // A datagram that may be forged gets one reply at most, which is no larger.
  claim Udp.reply.calls.size <= 1
  claim before Udp.reply(_, to, reply) {
    to == peer and (reply.size <= datagram.size or has_shown_its_token(peer))
  }

  // Blocks go only to an address that's known to have asked for them.
  claim never uses Server.start except [Server.answer]
  claim before Server.start(_, transfer) {
    transfer.caller.peer == peer and has_shown_its_token(peer)
  }

  // A caller can acknowledge or end only its own download, and its stamp is passed on unchanged.
  claim before Dispatcher.acknowledge(_, id, ack, _) {
    last FromCaller.decode returned (its_ticket, :ack(received))
      and ack == received
      and Caller(peer, its_ticket) is some(sender)
      and (old @by_caller).get(sender) == id
  }

  claim before Server.end(_, id) {
    last FromCaller.decode returned (its_ticket, :goodbye)
      and Caller(peer, its_ticket) is some(sender)
      and (old @by_caller).get(sender) == id
  }

  (ticket, message) = FromCaller.decode(datagram) catch _ { return }
  caller = Caller(peer, ticket) else return
  match message {
    :request(token, name) => @reply(caller, @answer(caller, token, name))
    :sync(_, _) | :asks(_, _, _) => {}
    :ack(ack) => @dispatcher.acknowledge(@by_caller.get(caller) else return, ack, @now())
    :goodbye => @end(@by_caller.get(caller) else return)
  }
}

fn Server.answer(edit self, caller: Caller, token: Token, name: Str) -> FromServer {
  // A download starts only with what the catalog has just offered.
  claim before Server.start(_, transfer) {
    last Catalog.look_up returned :ready(edition, offer)
      and transfer.edition == edition
      and transfer.offer == offer
  }

  now = @now()
  if not @issuer.accepts(token, caller.address(), now) {
    return :challenge(@issuer.issue(caller.address(), now))
  }

  // The caller asks again if the offer was lost.
  if @by_caller.get(caller) is some(id) { return :offer(@transfers[id].offer) }
  if not @has_room_for(caller) { return :refusal(:busy) }

  found = @catalog.look_up(name, now) catch refusal { return :refusal(refusal) }
  :ready(edition, offer) = found else return :preparing
  @start(Transfer { caller, name, edition, offer })
  :offer(offer)
}

fn Server.has_room_for(self, caller: Caller) -> Bool {
  neighbors = @by_caller.count((other, _) => other.endpoint.address == caller.endpoint.address)
  @by_caller.size < max_downloads and neighbors < max_downloads_per_address
}

fn Server.start(edit self, transfer: Transfer) {
  claim every id, each in @transfers { each == transfer or (old @transfers).get(id) == each }

  id = @dispatcher.start(wire.block_count(transfer.offer.size), Seal(), @now())
  @catalog.start_reading(transfer.edition)
  @by_caller[transfer.caller] = id
  @transfers[id] = transfer
}

fn Server.end(edit self, id: DownloadId) {
  transfer = @transfers.swap_remove(id) else panic("a download ends once")
  @by_caller.swap_remove(transfer.caller)
  @catalog.stop_reading(transfer.edition)
  @dispatcher.end(id)
}

fn Server.send_block(edit self, take parcel: Parcel) {
  // A parcel pays for one datagram, to its own download's caller.
  claim Udp.reply.calls.size <= 1
  claim before Udp.reply(_, _, datagram) { datagram.size <= wire.max_datagram_size }
  claim before Server.reply(_, caller, message) {
    (old @transfers).get(parcel.to)?.caller == caller
      and (message is :refusal(_)
        or (message is :block(number, _, _, _) and number == parcel.block))
  }

  // The only receipt that it gives away is that of the block that it sends.
  claim before Server.reply(_, _, message) {
    if message is :block(number, sent, receipt, _) {
      receipt == (old @dispatcher).downloads[parcel.to].seal.receipt(number, sent)
    }
  }

  // The download has ended if an earlier block of this turn couldn't be read.
  transfer = @transfers.get(parcel.to) else return
  bytes = @catalog.read_block(transfer.edition, parcel.block) catch e {
    Log.line("couldn't send a file to {transfer.caller.address()}: {e}")
    @reply(transfer.caller, :refusal(:unreadable))
    return @end(parcel.to)
  }

  sent = wire.stamp(@now())
  receipt = @dispatcher.downloads[parcel.to].seal.receipt(parcel.block, sent)
  @reply(transfer.caller, :block(parcel.block, sent, receipt, bytes))
}

fn Server.who(self, id: DownloadId) -> Who {
  Who { download: Int(id), address: @transfers[id].caller.address(), file: @transfers[id].name }
}

fn Server.note(edit self, verdict: Verdict) {
  view = report.view_pause(verdict, Clock.now(), id => @who(id))
  Log.line(
    "pausing {view.paused.address} helped {view.helped.size} of {verdict.findings.size} suspects"
  )
  @recent_pauses.push_front(view)
  if @recent_pauses.size > pauses_shown { @recent_pauses.pop_back() }
}

// Gives the support desk a new report. An idle server does so at once, as its next turn is far off.
fn Server.publish(edit self) {
  now = @now()
  if now < @report_at and @has_work() { return }
  @report_at = now + report_interval
  groups = report.view_groups(@dispatcher, now, id => @who(id))
  Board.publish(Frozen.of(report.Report { groups, recent_pauses: @recent_pauses.into_list() }))
}

// A datagram that can't be sent is like one that's lost, and the protocol recovers from those.
fn Server.reply(self, caller: Caller, message: FromServer) {
  claim before Udp.reply(_, to, datagram) {
    to == caller.peer and datagram == message.encode(caller.ticket)
  }

  _ = Udp.reply(@socket, caller.peer, message.encode(caller.ticket))
}
