// Both callers put up with a busy server, and give up on it in the same way.
import server/scenarios { host }
import ./main as program

with scenarios

// It says that it's busy for the first second, and after that gives every datagram `later`.
fn serve_busily(later: FromServer) -> u8 {
  socket = net.listen_udp("0.0.0.0", 8090)
  began = Clock.now()
  loop {
    var datagram = List<u8>()
    :ok(_, peer) = Udp.receive(socket, edit datagram, wire.max_datagram_size) else return 0
    reply = if Clock.now() - began < 1s { FromServer.refusal(:busy) } else { later }
    _ = Udp.reply(socket, peer, reply.encode(FromCaller.decode(datagram).0))
  }
}

test "a caller gives up after 30 seconds, and says that the server is busy if it last said so" {
  command = each("fetch a --out copy", "sync --into dir")
  (later, reason) = each(
    (FromServer.refusal(:busy), "the server is busy"),
    (FromServer.challenge(wire.Token(7)), "the server didn't answer"),
  )
  scenarios.run(program.main, autostart: false, other_programs: _ => serve_busily(later), () => {
    _ = host("busy").start_command("", program: "busy")
    began = Clock.now()
    call = host("ann").run_command("{command} --from busy:8090")
    expect call.exit_code == 1 and call.stderr.contains(reason)
    expect 30s <= Clock.now() - began < 31s
  })
}
