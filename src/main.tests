// These tests run the real main on a simulated network and clock.
import sha256
import tasks
import unix
import server/scenarios {
  CommandResult, anonymous, checkpoint, heal_network, host, kill, main_host, partition, start, wait,
  send_sigterm, udp_connect_to, write_bytes, write_file,
}
import ./scenes { brochure, desk_user, publish, with_server, write_in_place }
import ./wire { FromCaller, FromServer, Ticket, Token }

with scenarios

const ticket = Ticket(77)

// This is two full blocks and a short one.
const spain: Text = "{"a".repeat(1200)}{"b".repeat(1200)}end"

// The server also has an empty file, and a secret outside its folder.
fn with_spain(scene: fn()) {
  with_server([("spain.pdf", spain), ("asia/empty.pdf", "")], () => {
    write_file("secret", "x")
    scene()
  })
}

// Sends the bytes, unless there are none, and returns the next message that arrives in time.
fn exchange(caller: Str, datagram: [u8], limit: Duration = 100ms) -> FromServer? {
  udp_connect_to(caller, 8090)
  reply = write_bytes(caller, datagram, limit).bytes()
  if reply.is_empty() { return none }
  FromServer.decode(reply).1 catch _ { panic("the server's datagram is malformed") }
}

fn send(caller: Str, message: FromCaller) -> FromServer? {
  exchange(caller, message.encode(ticket))
}

fn listen(caller: Str, limit: Duration) -> FromServer? { exchange(caller, [], limit) }

fn token_of(caller: Str) -> Token {
  some(:challenge(token)) = send(caller, :request(Token(0), "")) else panic("no challenge")
  token
}

test "a request that may be forged gets one reply, which is no larger" {
  with_spain(() => {
    token = token_of("ann")
    expect FromServer.challenge(token).encode(ticket).size
      <= FromCaller.request(token, "").encode(ticket).size
    expect send("forger", :request(token, "spain.pdf")) is some(:challenge(_))
    expect listen("forger", 2s) is none
    expect send("ann", :request(token, "mars.pdf")) == :refusal(:not_found)
  })
}

test "a request for a list that may be forged gets one reply, which is no larger" {
  with_spain(() => {
    token = token_of("ann")
    for message in [FromCaller.sync(token, ""), :asks(0, 0, []), :asks(0, 0, [list_ask(:offer)])] {
      reply = send("forger", message) else panic("no reply")
      expect reply is :challenge(_) | :no_such_run
      expect reply.encode(ticket).size <= message.encode(ticket).size
    }

    expect listen("forger", 5s) is none and count_groups() == 0
  })
}

fn list_ask(wish: wire.Wish) -> wire.Ask {
  wire.Ask { tag: wire.Tag { file: 0, attempt: 0 }, wish }
}

test "a list comes in blocks, which are sent until they're acknowledged or the caller has gone" {
  with_spain(() => {
    expect send("ann", :sync(token_of("ann"), "")) == :heard(0)
    expect send("stranger", :asks(0, 0, [list_ask(:offer)])) == :no_such_run
    asks = FromCaller.asks(0, 0, [list_ask(:whole)]).encode(ticket)
    expect exchange("ann", asks, 1ms) == :heard(1)

    var lists = 0
    while listen("ann", 5s) is some(:block(_, _, _, bytes)) {
      if bytes.contains("asia/empty.pdf\0spain.pdf\0") { lists += 1 }
    }

    expect 1 < lists <= 30 and count_groups() == 0
    expect exchange("ann", asks) == :no_such_run
  })
}

test "a token starts no download once it has expired, or the server has restarted" {
  with_spain(() => {
    token = token_of("ann")
    if each(true, false) {
      wait(2m)
    } else {
      kill()
      start([])
    }

    expect send("ann", :request(token, "spain.pdf")) is some(:challenge(_))
    expect listen("ann", 2s) is none
  })
}

fn request(caller: Str, name: Str) -> FromServer? { send(caller, :request(token_of(caller), name)) }

test "a file is offered with its size and digest" {
  with_spain(() => {
    expect request("ann", "spain.pdf")
      == :offer(wire.Offer { size: 2403, digest: sha256.sha256(spain) })
    expect request("bo", "asia/empty.pdf")
      == :offer(wire.Offer { size: 0, digest: sha256.sha256("") })
  })
}

// Returns the next block's number and text, and the acknowledgment for it.
fn next_block(caller: Str) -> (Size, Text, FromCaller) {
  some(:block(block, sent, receipt, bytes)) = listen(caller, 2s) else panic("no block came")
  (block, bytes.utf8_lossy(), :ack(wire.Ack { block, sent, receipt, received: 0 }))
}

test "a block is sent until its own caller acknowledges it" {
  with_spain(() => {
    publish("note", "hello")
    expect request("ann", "note") is some(:offer(_))
    (number, text, ack) = next_block("ann")
    expect number == 0 and text == "hello"

    expect send("stranger", ack) is none and send("stranger", :goodbye) is none
    expect exchange("ann", ack.encode(Ticket(78))) is none
    expect next_block("ann").1 == "hello"
    expect send("ann", ack) is none and listen("ann", 5s) is none
  })
}

test "blocks that a caller acknowledges without getting them are still owed" {
  with_spain(() => {
    publish("long", brochure(10))
    expect request("ann", "long") is some(:offer(_))
    :ack(first) = next_block("ann").2 else panic("not an acknowledgment")

    // The other nine are sent, and lost.
    wait(600ms)
    while listen("ann", 1ms) is not none {}
    for block in 0..10 {
      _ = exchange("ann", FromCaller.ack(wire.Ack { ..first, block }).encode(ticket), 1ms)
    }

    var owed = Set<Size>()
    while listen("ann", 5s) is some(:block(block, _, _, _)) { owed.add(block) }
    expect owed.keys().sorted() == [1, 2, 3, 4, 5, 6, 7, 8, 9] and count_groups() == 0
  })
}

test "a receipt is no use in another download of the same file" {
  with_spain(() => {
    publish("note", "hello")
    for caller in ["ann", "bo"] { expect request(caller, "note") is some(:offer(_)) }
    _ = next_block("bo")
    expect send("bo", next_block("ann").2) is none
    expect next_block("bo").1 == "hello"
  })
}

test "a repeated request doesn't start a second download, and a goodbye ends the first" {
  with_spain(() => {
    publish("note", "hello")
    again: FromCaller = :request(token_of("ann"), "note")
    offer = send("ann", again)
    _ = next_block("ann")
    expect send("ann", again) == offer and listen("ann", 500ms) is none
    expect send("ann", :goodbye) is none and listen("ann", 5s) is none
  })
}

test "a caller that has gone is given up" {
  with_spain(() => {
    publish("note", "hello")
    expect request("ann", "note") is some(:offer(_))
    var blocks = 0
    while listen("ann", 5s) is some(:block(_, _, _, _)) { blocks += 1 }
    expect blocks == 30
  })
}

test "a caller that has slept for 25 seconds is sent what it missed, before it would give up" {
  with_spain(() => {
    publish("long", brochure(15))
    expect request("ann", "long") is some(:offer(_))
    acks = List.filled_by(15, _ => next_block("ann").2)

    // The last block is lost, and so are the repeats that come while it sleeps.
    wait(25s)
    while listen("ann", 1ms) is not none {}
    for ack in acks[..14] { _ = exchange("ann", ack.encode(ticket), 1ms) }
    expect listen("ann", 30s) is some(:block(14, _, _, _))
  })
}

test "only files inside the folder are offered" {
  with_spain(() => {
    for name in [
      "../secret", "/secret", "asia/../../secret", "asia", "", ".", "spain.pdf/x", "a\0",
    ] {
      expect request("ann", name) == :refusal(:not_found)
    }
  })
}

test "a datagram that isn't a request gets no reply" {
  with_spain(() => {
    expect exchange("ann", "hello") is none
    expect exchange("ann", FromServer.refusal(:busy).encode(ticket)) is none
    expect send("ann", :ack(wire.Ack { block: 0, sent: 0, receipt: 0, received: 0 })) is none
    expect send("ann", :goodbye) is none
  })
}

test "the server stops when it's told to" {
  with_spain(() => {
    since = checkpoint()
    send_sigterm()
    expect since.exit_codes() == [0]
  })
}

// Runs a `serve` that's expected not to start.
fn try_to_serve(options: Str, check: fn(CommandResult)) {
  scenarios.run(main, autostart: false, files: [("files/spain.pdf", spain)], () => {
    check(scenarios.run_command("serve --listen 0.0.0.0:8090 {options}"))
  })
}

test "the server doesn't start unless its root is a folder" {
  (root, reason) =
    each(("nowhere", "no such file or folder"), ("files/spain.pdf", "it isn't a folder"))
  try_to_serve("--root {root}", served => {
    expect served.exit_code == 1 and served.stderr.contains(reason)
    expect not (served.stdout + served.stderr).contains("serving files")
  })
}

test "the server doesn't start with a desk that has no tokens" {
  try_to_serve("--root files --desk 127.0.0.1:8090", served => {
    expect served.exit_code == 2 and served.stderr.contains("DESK_TOKENS")
  })
}

fn fetch_at(machine: Str, name: Str) -> CommandResult {
  host(machine).run_command("fetch {name} --from server:8090 --out copy")
}

test "a file is fetched, checked and saved" {
  with_spain(() => {
    expect fetch_at("ann", "spain.pdf").exit_code == 0 and host("ann").read_file("copy") == spain
    expect fetch_at("ann", "asia/empty.pdf").stdout
      == "saved 0 bytes with SHA-256 e3b0c44298fc1c149afbf4c8996fb92427ae41e4649b934ca495991b7852b855\n"
    expect host("ann").read_file("copy") == ""
  })
}

test "a fetch that fails says why, and keeps the old copy" {
  with_spain(() => {
    host("ann").write_file("copy", "old")
    missing = fetch_at("ann", "mars.pdf")
    expect missing.exit_code == 1 and missing.stderr.contains("there's no such file")
    expect fetch_at("ann", "x".repeat(1201)).exit_code == 2

    kill()
    silent = fetch_at("ann", "spain.pdf")
    expect silent.exit_code == 1 and silent.stderr.contains("the server didn't answer")
    expect host("ann").read_file("copy") == "old"
  })
}

// Fetches a file of 60 blocks, and calls `meanwhile` partway through.
fn fetch_during(meanwhile: concurrent fn()) -> CommandResult {
  publish("long", brochure(60))
  (fetched, _) = tasks.all(
    () => fetch_at("ann", "long"),
    () => {
      wait(300ms)
      meanwhile()
    },
  )
  fetched
}

test "a download outlasts a restart of the server, or a cut in the line" {
  with_spain(() => {
    restarts = each(true, false)
    fetched = fetch_during(() => {
      if restarts { kill() } else { partition([host("ann")]) }
      wait(3s)
      if restarts { start([]) } else { heal_network() }
    })

    expect fetched.exit_code == 0 and host("ann").read_file("copy") == brochure(60)
  })
}

test "a file that's overwritten or cut short during its download isn't saved" {
  with_spain(() => {
    (contents, reason) =
      each(("x".repeat(72_000), "doesn't match its digest"), ("x", "couldn't read"))
    fetched =
      fetch_during(() => main_host().edit_disk(disk => disk.files["files/long"] = contents.bytes))
    expect fetched.exit_code == 1 and fetched.stderr.contains(reason)
    expect host("ann").read_file("copy") is none
  })
}

test "a file that's still being copied into the folder isn't saved as if it were whole" {
  with_spain(() => {
    fetched = fetch_during(() => {
      main_host().edit_disk(disk => disk.files["files/long"].extend("the other half"))
    })

    expect fetched.exit_code == 1 and host("ann").read_file("copy") is none
  })
}

test "a brochure that's copied in five pieces reaches every caller whole" {
  with_spain(() => {
    contents = brochure(417).first_bytes(500_000)
    starts = [200ms, 1900ms, 4200ms, 8200ms]
    for at in 0..starts.size { host("shop{at}").write_file("copy", "old") }
    began = Clock.now()
    _ = tasks.all(
      () => for piece in 0..5 {
        write_in_place("new", piece * 100_000, contents[piece * 100_000..][..100_000])
        wait(2s)
      },
      () => tasks.map_index(starts.size, at => {
        wait(starts[at])
        expect fetch_at("shop{at}", "new").exit_code == 0
        expect host("shop{at}").read_file("copy") == contents
      }),
      () => {
        wait(1s)
        while Clock.now() - began < 12_900ms {
          expect count_groups() == 0
          wait(100ms)
        }
      },
    )

    expect Clock.now() - began <= 20s
  })
}

test "a fetch waits for as long as the writing goes on" {
  with_spain(() => {
    write_in_place("new", 0, "x")
    fetching = host("ann").start_command("fetch new --from server:8090 --out copy")
    for at in 1..40 {
      wait(4s)
      write_in_place("new", at, "x")
    }

    expect fetching.wait_for_exit(7s) == 0 and host("ann").read_file("copy") == "x".repeat(40)
  })
}

test "an older file that's renamed into place, or one that's dated ahead, is offered at once" {
  with_spain(() => {
    publish("renamed", "hello", 1m)
    publish("ahead", "hello", -1h)
    expect request("ann", each("renamed", "ahead")) is some(:offer(_))
  })
}

test "an empty file that has just been made is offered after five seconds, and saved empty" {
  with_spain(() => {
    write_file("files/new", "")
    fetching = host("ann").start_command("fetch new --from server:8090 --out copy")
    expect request("bo", "new") == :preparing
    expect fetching.wait_for_exit(4700ms) is none
    expect fetching.wait_for_exit(1s) == 0 and host("ann").read_file("copy") == ""
  })
}

test "whatever fails, callers that fetch at once get the whole file or none of it" {
  with_spain(() => {
    machines = ["ann", "bo"]
    results = simulate(() => tasks.map(machines, machine => fetch_at(machine, "spain.pdf")))
    for at, machine in machines {
      saved = host(machine).read_file("copy")
      expect saved == spain or (saved is none and results[at].exit_code != 0)
      expect fetch_at(machine, "spain.pdf").exit_code == 0
    }
  })
}

test "a caller that crashes, loses power or can't write is left with the old copy or the new one" {
  with_spain(() => {
    host("ann").write_file("copy", "old")
    fetched = simulate(() => fetch_at("ann", "spain.pdf"))
    host("ann").power_loss()
    saved = host("ann").read_file("copy")
    expect saved == spain or (saved == "old" and fetched.exit_code != 0)
  })
}

test "a caller whose disk is full or failing keeps its old copy" {
  with_spain(() => {
    host("ann").write_file("copy", "old")
    host("ann").set_disk_fault(each(:full, :error))
    expect fetch_at("ann", "spain.pdf").exit_code == 1 and host("ann").read_file("copy") == "old"
  })
}

test "the desk sees a download while it lasts, and nobody else does" {
  with_spain(() => {
    expect request("ann", "spain.pdf") is some(:offer(_))
    wait(1s)
    groups = desk_user().get("/groups.json")
    expect groups.int_at("groups.size") == 1 and groups.int_at("groups.0.members.size") == 1
    expect groups.text_at("groups.0.members.0.who.file") == "spain.pdf"
    expect desk_user().get("/").contains("1 download in 1 group")
    for path in ["/", "/groups.json"] {
      expect anonymous().get(path).status() == 401
      expect anonymous().get(path).header("www-authenticate").starts_with("Basic")
      expect desk_user(token: "guess").get(path).status() == 401
    }

    _ = send("ann", :goodbye)
    expect count_groups() == 0
  })
}

test "each name at the desk signs in with its own token, and not with another's" {
  with_spain(() => {
    (one, two) = ("0123456789abcdef0123", "fedcba98765432100123")
    start(["DESK_TOKENS=one:{one},two:{two}"])
    for (name, token, status) in [("one", one, 200), ("two", two, 200), ("one", two, 401)] {
      expect desk_user(name, token).get("/groups.json").status() == status
    }
  })
}

fn count_groups() -> Int { desk_user().get("/groups.json").int_at("groups.size") }

test "a fetch that can't save its file tells the server to stop sending" {
  with_spain(() => {
    fetched = host("ann").run_command("fetch spain.pdf --from server:8090 --out nowhere/copy")
    wait(1s)
    expect fetched.exit_code == 1 and count_groups() == 0
  })
}

test "a fetch that's interrupted leaves no part of the file behind, and says goodbye" {
  with_spain(() => {
    publish("long", brochure(60))
    host("ann").write_file("copy", "old")
    fetching = host("ann").start_command("fetch long --from server:8090 --out copy")
    wait(300ms)
    (signal, exit_code) = each((unix.SignalKind.int, 130), (:term, 143), (:hup, 129))
    fetching.signal(signal)
    expect fetching.wait_for_exit(1s) == exit_code and not fetching.stderr().contains("the server")
    expect host("ann").edit_disk(disk => disk.files.keys()) == ["copy"]
    wait(1s)
    expect host("ann").read_file("copy") == "old" and count_groups() == 0
  })
}

test "an urgent request that may be forged gets one reply, which is no larger" {
  with_spain(() => {
    message: FromCaller = :urgent_request(token_of("ann"), each("", "spain.pdf"))
    reply = send("forger", message) else panic("no reply")
    expect reply is :challenge(_) and reply.encode(ticket).size <= message.encode(ticket).size
    expect listen("forger", 2s) is none and count_groups() == 0
  })
}

test "an urgent fetch prints and exits as an ordinary one does" {
  with_spain(() => {
    (name, exit_code) = each(("spain.pdf", 0), ("mars.pdf", 1))
    (urgent, ordinary) = (fetch_at("ann", "--urgent {name}"), fetch_at("bo", name))
    expect urgent.exit_code == exit_code and ordinary.exit_code == exit_code
    expect urgent.stdout == ordinary.stdout and urgent.stderr == ordinary.stderr
    expect host("ann").read_file("copy") == host("bo").read_file("copy")
    expect fetch_at("ann", "{name} --urgent=yes").exit_code == 2
  })
}

// Checks how the desk's JSON and its page show the only download.
fn expect_shown(is_urgent: Bool) {
  expect count_groups() == 1
  expect desk_user().get("/groups.json").json_at("groups.0.members.0.urgent") == "{is_urgent}"
  expect desk_user().get("/").contains("urgent") == is_urgent
}

test "a download is shown as urgent only if the request that started it was" {
  with_spain(() => {
    token = token_of("ann")
    requests = [FromCaller.request(token, "spain.pdf"), :urgent_request(token, "spain.pdf")]
    first = each(0, 1)
    for message in [requests[first], requests[1 - first]] {
      _ = send("ann", message)
      wait(1s)
      expect_shown(is_urgent: first == 1)
    }
  })
}

test "a fetch is as urgent after the server restarts as it was before" {
  with_spain(() => {
    (option, is_urgent) = each(("--urgent", true), ("", false))
    publish("long", brochure(600))
    fetching = host("ann").start_command("fetch long {option} --from server:8090 --out copy")
    wait(700ms)
    expect_shown(is_urgent)
    kill()
    start([])
    expect scenarios.becomes_true(5s, () => count_groups() == 1)
    expect_shown(is_urgent)
    expect fetching.wait_for_exit(30s) == 0 and host("ann").read_file("copy") == brochure(600)
  })
}
