// Whatever a server says, a run stays inside DIR, and succeeds only with checked files.
import file_details
import io
import net
import sha256
import server/scenarios { CommandResult, host }
import ./main as program
import ./wire { Answer, Ask, FromCaller, FromServer, News, Offer }

with scenarios

const contents = "forged"

// It lists `names`, and offers `contents` for each. When it's asked for that, it first says `lies`.
fn serve_falsely(names: [Text], lies: [News]) -> u8 {
  socket = net.listen_udp("0.0.0.0", 8090)
  list = names.flat_map(name => name.bytes + [0])
  loop {
    var datagram = List<u8>()
    :ok(_, peer) = Udp.receive(socket, edit datagram, wire.max_datagram_size) else return 0
    (ticket, message) = FromCaller.decode(datagram)
    replies: List<FromServer> = match message {
      :sync(_, _) => [:heard(0)]
      :asks(first, _, asks) =>
        [FromServer.heard(first + asks.size)] + asks.flat_map(ask => blocks_for(ask, list, lies))
      else => []
    }

    for reply in replies { _ = Udp.reply(socket, peer, reply.encode(ticket)) }
  }
}

fn blocks_for(ask: Ask, list: [u8], lies: [News]) -> List<FromServer> {
  is_list = ask.tag.file == wire.list_number
  bytes = if is_list { list } else { contents.bytes }
  answers: List<News> = if ask.wish is :offer {
    [:offer(Offer { size: bytes.size, digest: sha256.sha256(bytes) })]
  } else {
    (if is_list { [] } else { copy lies }) + [News.piece(0, wire.Piece(copy bytes))]
  }

  answers.map(news => {
    var block = Answer { tag: ask.tag, news }.encode()
    block.grow_to(wire.block_size, 0)
    FromServer.block(0, 0, 0, block)
  })
}

// DIR is shop/dir, and its `spain` is a link to a folder outside it.
fn sync_with(names: [Text], lies: [News], check: fn(CommandResult, Map<Text, List<u8>>)) {
  scenarios.run(
    program.main,
    autostart: false,
    other_programs: _ => serve_falsely(names, lies),
    () => {
      _ = host("liar").start_command("", program: "liar")
      host("ann").write_file("shop/dir/.profile", "mine")
      host("ann").write_file("shop/outside/x", "mine")
      host("ann").run_function(() => file_details.make_symlink("../outside", "shop/dir/spain"))
      run = host("ann").run_command("sync --from liar:8090 --into shop/dir")

      var files = host("ann").edit_disk(disk => copy disk.files)
      for name in ["shop/dir/.profile", "shop/outside/x"] {
        expect files.swap_remove(name) == "mine".bytes
      }

      expect host("ann").run_function(() => io.list_names("shop") + io.list_names("shop/outside"))
        == ["dir", "outside", "x"]
      check(run, files)
    },
  )
}

test "a list with a name that leads out of DIR, or is hidden, changes nothing" {
  name = each("../x", "/x", "a/../../x", "../outside/x", ".profile")
  sync_with(["good", name], [], (run, files) => {
    expect run.exit_code == 1 and run.stderr.contains("isn't allowed") and files.is_empty()
  })
}

test "a file isn't saved through a link in DIR" {
  sync_with(
    ["good", each("spain/costa.pdf", "spain/x", "spain/new/x", "spain")],
    [],
    (run, files) => {
      expect run.exit_code == 1 and run.stdout.ends_with("1 saved, 0 unchanged, 1 failed\n")
      expect files.keys() == ["shop/dir/good"]
    },
  )
}

table Word | text: Str {
  plain    | "a"
  other    | "x"
  link     | "spain"
  up       | ".."
  empty    | ""
}

type Words = List<Word> where 1 <= it.size <= 3
type Names = List<Words> where it.size <= 3
type Lies = List<News> where it.size <= 3

test "whatever is listed and sent, only checked files are left, and exit 0 means all of them" (
  paths: Names,
  lies: Lies,
) {
  names = paths.map(words => words.map(word => word.text).join("/"))
  sync_with(names, lies, (run, files) => {
    for name, bytes in files {
      expect names.any(listed => name == "shop/dir/{listed}") and bytes == contents.bytes
    }

    expect run.exit_code == if files.size == names.size { 0 } else { 1 }
  })
}

test "a file whose bytes don't match its digest isn't saved" {
  sync_with(["good"], [:piece(0, wire.Piece(copy "forgot".bytes))], (run, files) => {
    expect run.exit_code == 1
      and run.stdout.contains("doesn't match its digest")
      and files.is_empty()
  })
}

test "a file that keeps starting and being put off fails in the end" {
  sync_with(["good"], [:piece(0, wire.Piece([])), :changing], (run, files) => {
    expect run.exit_code == 1 and run.stdout.contains("still changing") and files.is_empty()
  })
}
