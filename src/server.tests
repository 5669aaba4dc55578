// These call the server directly, since a scene can't forge a sender's address.
import fake_net
import system { FakeDisk }

with fake_net
with Fs, Disk, FileInfo, FileControl = FakeDisk.new()

const ticket = Ticket(77)

fn server_on(socket: net.Socket) -> Server {
  io.make_folders("files")
  io.save("files/note", "hello")
  _ = tasks.sleep(6s)  // It's then old enough to be offered.
  Server {
    socket,
    started: Clock.monotonic(),
    issuer: Issuer(),
    catalog: Catalog("files"),
    dispatcher: Dispatcher(seed: 1),
  }
}

test "a request that claims to come from [::]:0 is ignored" {
  socket = net.listen_udp("::", 8090)
  var server = server_on(socket)
  server.handle(net.fake_sender([0; 16], 0), FromCaller.request(Token(0), "note").encode(ticket))
  expect Udp.reply never called
}

type Host = unspecified_v4 | unspecified_v6 | v4([u8; 4]) | v6([u8; 16])

fn Host.at(self, number: u16) -> net.Peer {
  match self {
    :unspecified_v4 => net.fake_sender([0; 4], number)
    :unspecified_v6 => net.fake_sender([0; 16], number)
    :v4(bytes) => net.fake_sender(bytes, number)
    :v6(bytes) => net.fake_sender(bytes, number)
  }
}

test "whoever it claims to come from, a forged datagram starts nothing and stops nothing" (
  forgeries: List<(Host, u16, FromCaller)>,
) {
  socket = net.listen_udp("::", 8090)
  var server = server_on(socket)
  token = server.issuer.issue("10.0.0.1:500", 0s)
  server.handle(Host.v4([10, 0, 0, 1]).at(500), FromCaller.request(token, "note").encode(ticket))
  before = server.transfers
  expect before.size == 1

  for (host, number, message) in forgeries {
    server.handle(host.at(number), message.encode(Ticket(78)))
  }

  expect server.transfers == before
}

test "a run keeps a block only until it's acknowledged with its receipt" {
  socket = net.listen_udp("::", 8090)
  var server = server_on(socket)
  ann = Host.v4([10, 0, 0, 1]).at(500)
  server.handle(ann, FromCaller.sync(server.issuer.issue("10.0.0.1:500", 0s), "").encode(ticket))
  _ = tasks.sleep(1s)
  server.pack_runs()
  _ = server.dispatcher.adjust(1s)
  [parcel] = server.dispatcher.dispatch(2s)[..] else panic("not one block")

  receipt = server.dispatcher.downloads[parcel.to].seal.receipt(0, 0)
  for (shown, kept) in [(wire.Receipt(receipt ^ 1), 1), (receipt, 0)] {
    server.handle(
      ann,
      FromCaller.ack(Ack { block: 0, sent: 0, receipt: shown, received: 0 }).encode(ticket),
    )
    expect server.runs[parcel.to].blocks.size == kept
  }
}
