// These call the server directly, since a scene can't forge a sender's address.
import fake_net
import system { FakeDisk }

with fake_net
with Fs, Disk, FileInfo, FileControl = FakeDisk.new()

const ticket = Ticket(77)

fn server_on(socket: net.Socket) -> Server {
  io.make_folders("files")
  io.save("files/note", "hello")
  Server {
    socket,
    started: Clock.monotonic(),
    issuer: Issuer(),
    catalog: Catalog("files"),
    dispatcher: Dispatcher(seed: 1),
  }
}

test "a request that claims to come from [::]:0 is ignored" {
  socket = net.listen_udp("::", 8090)
  var server = server_on(socket)
  server.handle(net.fake_sender([0; 16], 0), FromCaller.request(Token(0), "note").encode(ticket))
  expect Udp.reply never called
}
