// These run the real main as a server and as `sync`, on a simulated network and clock.
import file_details
import io
import tasks
import unix
import server/scenarios {
  CommandResult, HostProcess, becomes_true, heal_network, host, kill, main_host, partition, start,
  wait, write_file,
}
import ./scenes { brochure, desk_user, publish, with_server, write_in_place }

with scenarios

const ann = "ann"

fn start_sync(folder: Str = "", into: Str = "dir") -> HostProcess {
  host(ann).start_command("sync {folder} --from server:8090 --into {into}")
}

fn run_sync(folder: Str = "", into: Str = "dir") -> CommandResult {
  host(ann).run_command("sync {folder} --from server:8090 --into {into}")
}

// The lines for the files, which may come in any order, and then the last.
fn lines_of(stdout: Str) -> List<Text> {
  var lines = stdout.lines().map(line => Text(line))
  last = lines.pop() else return []
  lines.sorted() + [last]
}

fn on_disk() -> List<Text> { host(ann).edit_disk(disk => disk.files.keys().sorted()) }

fn copy_of(name: Str) -> Text? { host(ann).read_file("dir/{name}") }

fn with_brochures(scene: fn()) {
  files: [(Str, Text)] = [
    ("a.pdf", brochure(50)),
    ("empty.pdf", ""),
    ("spain/costa.pdf", "sun"),
    (".draft.pdf", "x"),
    (".old/b.pdf", "x"),
  ]

  with_server(files, () => {
    write_file("secret", "x")
    main_host().run_function(() => {
      file_details.make_pipe("files/pipe", 0o644)
      file_details.make_symlink("spain", "files/es")
      file_details.make_symlink("../secret", "files/outside")
    })

    scene()
  })
}

test "a run saves the listed files, and leaves others alone" {
  with_brochures(() => {
    host(ann).write_file("dir/notes.txt", "mine")
    run = run_sync()
    expect run.exit_code == 0
    expect lines_of(run.stdout) == [
      "saved a.pdf",
      "saved empty.pdf",
      "saved spain/costa.pdf",
      "3 saved, 0 unchanged, 0 failed",
    ]
    expect on_disk() == ["dir/a.pdf", "dir/empty.pdf", "dir/notes.txt", "dir/spain/costa.pdf"]
    expect copy_of("a.pdf") == brochure(50) and copy_of("notes.txt") == "mine"

    expect run_sync("spain", into: "other").stdout
      == "saved costa.pdf\n1 saved, 0 unchanged, 0 failed\n"
    expect host(ann).read_file("other/costa.pdf") == "sun"
  })
}

test "a hidden file can be fetched, though a run doesn't list it" {
  with_server([(".draft.pdf", "hush")], () => {
    expect host(ann).run_command("fetch .draft.pdf --from server:8090 --out copy").exit_code == 0
    expect host(ann).read_file("copy") == "hush"
    expect run_sync().stdout == "0 saved, 0 unchanged, 0 failed\n"
  })
}

test "a run can't be urgent" {
  with_brochures(() => {
    expect run_sync("--urgent").exit_code == 2
    expect not host(ann).run_function(() => io.exists("dir"))
  })
}

test "a folder that's refused makes no DIR" {
  with_brochures(() => {
    for folder in ["..", "none", ".old", "a.pdf", "''"] {
      run = run_sync(folder)
      expect run.exit_code == 1 and run.stderr.contains("there's no such folder")
    }

    expect run_sync("x".repeat(1201)).exit_code == 2
    expect host(ann).run_command("sync --from server:8090").exit_code == 2
    expect not host(ann).run_function(() => io.exists("dir"))
  })
}

// The served folder has one brochure, and a link to its folder.
fn with_one_year(scene: fn()) {
  with_server([("2027/spain.pdf", "sun")], () => {
    main_host().run_function(() => file_details.make_symlink("2027", "files/now"))
    scene()
  })
}

test "a leading ./ and a folder's last slashes make no difference, and . is all that's served" {
  with_one_year(() => {
    for at, (folder, name) in [
      ("2027/", "spain.pdf"),
      ("2027//", "spain.pdf"),
      ("./2027", "spain.pdf"),
      (".", "2027/spain.pdf"),
      ("./", "2027/spain.pdf"),
    ] {
      run = run_sync(folder, into: "dir{at}")
      expect run.exit_code == 0 and run.stdout == "saved {name}\n1 saved, 0 unchanged, 0 failed\n"
      expect host(ann).read_file("dir{at}/{name}") == "sun"
    }

    expect host(ann).run_command("fetch ./2027/spain.pdf --from server:8090 --out copy").exit_code
      == 0
    expect host(ann).read_file("copy") == "sun"
  })
}

test "a folder that begins with a slash, goes up or is a link is refused, however it's written" {
  with_one_year(() => {
    for folder in ["/", "//", "/.", "/2027", ".//2027", "2027/..", "./../", "now/", "./now"] {
      run = run_sync(folder)
      expect run.exit_code == 1 and run.stderr.contains("there's no such folder")
    }

    expect not host(ann).run_function(() => io.exists("dir"))
  })
}

type Repeats = Int where 0 <= it <= 3

test "a run does the same with any number of ./ before its folder, and of slashes after it" (
  dots: Repeats,
  slashes: Repeats,
) {
  with_brochures(() => {
    for at, folder in ["spain", ".", "..", "none", ".old", "a.pdf", "es", "spain/.."] {
      plain = run_sync(folder, into: "plain{at}")
      dressed = run_sync("{"./".repeat(dots)}{folder}{"/".repeat(slashes)}", into: "dressed{at}")
      expect dressed.exit_code == plain.exit_code and dressed.stderr == plain.stderr
      expect lines_of(dressed.stdout) == lines_of(plain.stdout)
    }
  })
}

test "an empty folder is copied as an empty DIR" {
  with_server([], () => {
    run = run_sync()
    expect run.exit_code == 0 and run.stdout == "0 saved, 0 unchanged, 0 failed\n"
    expect host(ann).run_function(() => io.list_names("dir")).is_empty()
  })
}

test "a file is unchanged if it has the same bytes, whatever the dates" {
  with_brochures(() => {
    expect run_sync().exit_code == 0
    publish("a.pdf", brochure(50), age: 2h)
    main_host().run_function(() => io.remove("files/empty.pdf"))
    host(ann).edit_disk(disk => disk.files["dir/spain/costa.pdf"][0] = 'f')
    before = host(ann).run_function(() => io.stat("dir/a.pdf"))

    run = run_sync()
    expect run.exit_code == 0
    expect lines_of(run.stdout)
      == ["saved spain/costa.pdf", "unchanged a.pdf", "1 saved, 1 unchanged, 0 failed"]
    expect host(ann).run_function(() => io.stat("dir/a.pdf")) == before
    expect copy_of("spain/costa.pdf") == "sun" and copy_of("empty.pdf") == ""
  })
}

// Writes to the file every second, until the time is up or the run has ended.
fn keep_writing(name: Str, seconds: Int, run: HostProcess) {
  for second in 0..seconds {
    write_in_place(name, second, "x")
    if run.wait_for_exit(1s) is not none { return }
  }
}

fn with_obstacles(scene: fn()) {
  with_server([("a.pdf", "a"), ("b.pdf", "b"), ("c.pdf", "c")], () => {
    host(ann).write_file("dir/a.pdf", "old")
    host(ann).write_file("dir/b.pdf/inside", "mine")
    scene()
  })
}

test "a file that's still being written holds up no other, and fails 30 seconds after the rest" {
  with_obstacles(() => {
    began = Clock.now()
    run = start_sync()
    _ = tasks.all(
      () => keep_writing("a.pdf", 100, run),
      () => {
        wait(2s)
        expect copy_of("c.pdf") == "c" and run.stdout().contains("saved c.pdf\n")
        second = start_sync()
        expect second.wait_for_exit(10ms) == 1 and second.stderr().contains("another run")
      },
    )

    expect run.exit_code() == 1 and 30s < Clock.now() - began < 33s
    expect lines_of(run.stdout()) == [
      "failed a.pdf: it's still changing on the server",
      "failed b.pdf: dir/b.pdf: it's a folder",
      "saved c.pdf",
      "1 saved, 0 unchanged, 2 failed",
    ]
    expect copy_of("a.pdf") == "old" and on_disk() == ["dir/a.pdf", "dir/b.pdf/inside", "dir/c.pdf"]
  })
}

test "a file whose writing stops is saved whole" {
  with_obstacles(() => {
    run = start_sync()
    keep_writing("a.pdf", 10, run)
    expect run.wait_for_exit(6s) == 1 and copy_of("a.pdf") == "x".repeat(10)
    expect run.stdout().ends_with("saved a.pdf\n2 saved, 0 unchanged, 1 failed\n")
  })
}

test "the 30 seconds don't start while other files are being put in place" {
  with_server([("a.pdf", "a"), ("c.pdf", "c")], () => {
    host(ann).write_file("dir/a.pdf", "old")
    host(ann).set_disk_fault(:slow(10s))
    run = start_sync()
    keep_writing("a.pdf", 35, run)
    expect run.wait_for_exit(2m) == 0 and copy_of("a.pdf") == "x".repeat(35)
  })
}

test "a file that was waited for counts among the rest once it arrives" {
  with_server([("a.pdf", "a")], () => {
    publish("late.pdf", "late", age: 0s)
    run = start_sync()
    keep_writing("a.pdf", 29, run)
    expect run.wait_for_exit(7s) == 0 and copy_of("a.pdf") == "x".repeat(29)
  })
}

// Calls `meanwhile` once the first file has begun to arrive.
fn sync_during(meanwhile: fn()) -> HostProcess {
  run = start_sync()
  while not on_disk().any(name => name.ends_with(".part")) { wait(10ms) }
  meanwhile()
  expect run.wait_for_exit(2m) is not none
  run
}

test "a file that's replaced after the list is made comes whole, and a new name is left out" {
  with_server([("1", brochure(100)), ("2", brochure(2))], () => {
    run = sync_during(() => {
      age = each(0s, 1m)
      for name in ["1", "2", "3"] { publish(name, brochure(3, "b"), age) }
    })

    expect run.exit_code() == 0 and on_disk() == ["dir/1", "dir/2"]
    expect copy_of("1") == brochure(100) and copy_of("2") == brochure(3, "b")
  })
}

test "a file fails if it changes while it's sent, or has vanished, and the run goes on" {
  with_server([("1", brochure(100)), ("2", "two"), ("3", "three")], () => {
    for name in ["1", "2"] { host(ann).write_file("dir/{name}", "old") }
    keeps_its_date = each(true, false)
    run = sync_during(() => {
      if keeps_its_date {
        main_host().edit_disk(disk => disk.files["files/1"] = brochure(100, "b").bytes)
      } else {
        write_in_place("1", 0, "b")
      }

      main_host().run_function(() => io.remove("files/2"))
    })

    expect run.exit_code() == 1 and run.stdout().contains("failed 2: there's no such file\n")
    expect run.stdout().ends_with("1 saved, 0 unchanged, 2 failed\n")
    expect on_disk() == ["dir/1", "dir/2", "dir/3"]
      and copy_of("1") == "old"
      and copy_of("2") == "old"
  })
}

test "a file fails if it can't be read or saved, and its old copy stays" {
  with_server([("1", brochure(30)), ("2", brochure(100)), ("3", "three")], () => {
    host(ann).write_file("dir/2", "old")
    is_unreadable = each(true, false)
    run = sync_during(() => {
      if is_unreadable {
        main_host().edit_disk(disk => disk.denied = ["files/2"])
      } else {
        host(ann).edit_disk(disk => disk.free_bytes = 50_000)
      }
    })

    expect run.exit_code() == 1 and run.stdout().ends_with("\n2 saved, 0 unchanged, 1 failed\n")
    expect on_disk() == ["dir/1", "dir/2", "dir/3"] and copy_of("2") == "old"
  })
}

test "a name can't add a line to the output" {
  with_server([("a\nsaved b", "x")], () => {
    expect run_sync().stdout == "saved a\u{fffd}saved b\n1 saved, 0 unchanged, 0 failed\n"
    expect copy_of("a\nsaved b") == "x"
  })
}

fn hidden_file(ending: Str) -> Text? { on_disk().first_where(name => name.ends_with(ending)) }

fn size_of_part() -> Int {
  name = hidden_file(".part") else return 0
  host(ann).edit_disk(disk => disk.files[name].size)
}

// The run is replacing an old copy, and the scene begins once half of the new one has arrived.
fn with_half_a_brochure(scene: fn(HostProcess)) {
  with_server([("big", brochure(1000))], () => {
    host(ann).write_file("dir/big", "old")
    run = start_sync()
    while size_of_part() < 600_000 { wait(2ms) }
    scene(run)
  })
}

// Spoils the server's file before `until`, unseen. Only a run that has those bytes can then
// succeed.
fn spoil_on_server(until: Size) {
  main_host().edit_disk(disk => for edit byte in disk.files["files/big"][..until] { byte = 0 })
}

fn expect_brochure(edition: Str) {
  expect run_sync().stdout == "saved big\n1 saved, 0 unchanged, 0 failed\n"
  expect copy_of("big") == brochure(1000, edition) and on_disk() == ["dir/big"]
}

test "after a run is killed or interrupted, the next carries on with its part" {
  with_half_a_brochure(run => {
    (signal, exit_code, kept) =
      each((unix.SignalKind.kill, 137, 500_000), (:int, 130, 600_000), (:term, 143, 600_000))
    run.signal(signal)
    expect run.wait_for_exit(1s) == exit_code and copy_of("big") == "old"
    spoil_on_server(kept)
    expect_brochure("a")
  })
}

test "a run gives up after 30 seconds of silence, and the next carries on with its part" {
  with_half_a_brochure(run => {
    partition([host(ann)])
    expect run.wait_for_exit(29s) is none and run.wait_for_exit(2s) == 1
    expect run.stdout() == "failed big: the server didn't answer\n0 saved, 0 unchanged, 1 failed\n"
    heal_network()
    spoil_on_server(600_000)
    expect_brochure("a")
  })
}

type Damage = changed | cut | grown | removed

test "a damaged part or record is fetched again" {
  with_half_a_brochure(run => {
    run.signal(:kill)
    name = hidden_file(each(".part", ".gaps")) else panic("nothing was kept")
    damage = each(Damage.all)
    host(ann).edit_disk(disk => match damage {
      :changed => disk.files[name][20] ^= 1
      :cut => disk.files[name].truncate(20)
      :grown => disk.files[name].grow_by(1_000_000, 1)
      :removed => disk.files.retain((other, _) => other != name)
    })

    expect_brochure("a")
  })
}

test "a part of another edition isn't used, and one of a withdrawn file is removed" {
  with_half_a_brochure(run => {
    run.signal(:kill)
    if each(true, false) {
      publish("big", brochure(1000, "b"))
      expect_brochure("b")
    } else {
      main_host().run_function(() => io.remove("files/big"))
      expect run_sync().exit_code == 0 and on_disk() == ["dir/big"] and copy_of("big") == "old"
    }
  })
}

test "whatever fails, each file is the old copy or the new, and exit 0 means that all are new" {
  files: [(Str, Text)] = [("a", brochure(2)), ("spain/b", "sun")]
  with_server(files, () => {
    host(ann).write_file("dir/a", "old")
    run = simulate(() => run_sync())
    host(ann).power_loss()
    expect copy_of("a") == brochure(2) or (copy_of("a") == "old" and run.exit_code != 0)
    expect copy_of("spain/b") == "sun" or (copy_of("spain/b") is none and run.exit_code != 0)
    expect run_sync().exit_code == 0 and on_disk() == ["dir/a", "dir/spain/b"]
    expect files.all(((name, contents)) => copy_of(name) == contents)
  })
}

test "of two runs that start together into one DIR, one saves the files" {
  with_server([("a", brochure(2))], () => {
    runs = simulate(only: [], () => tasks.map_index(2, _ => run_sync()))
    expect runs.count(run => run.stdout.starts_with("saved a\n")) == 1
    expect copy_of("a") == brochure(2) and on_disk() == ["dir/a"]
  })
}

test "a run outlasts a restart of the server, and isn't sent again what it has" {
  with_half_a_brochure(run => {
    partition([host(ann)])
    kill()
    wait(each(0s, 20s))
    start([])

    // The digest has to be worked out before the file is spoiled.
    expect host("bo").run_command("fetch big --from server:8090 --out copy").exit_code == 0
    spoil_on_server(600_000)
    heal_network()
    expect run.wait_for_exit(1m) == 0 and copy_of("big") == brochure(1000)
  })
}

test "a restart of the server doesn't change a run's names" {
  with_server([("b", brochure(100)), ("c", "gone"), ("d", "kept")], () => {
    run = sync_during(() => {
      kill()
      publish("a", "new")
      main_host().run_function(() => io.remove("files/c"))
      start([])
    })

    expect lines_of(run.stdout())
      == ["failed c: there's no such file", "saved b", "saved d", "2 saved, 0 unchanged, 1 failed"]
    expect on_disk() == ["dir/b", "dir/d"]
      and copy_of("b") == brochure(100)
      and copy_of("d") == "kept"
  })
}

test "a run outlasts a restart at any moment, even while its disk is slow" {
  files: [(Str, Text)] = [("1", "one"), ("2", brochure(10)), ("3", "three")]
  with_server(files, () => {
    host(ann).write_file("dir/3", "three")
    if each(true, false) { host(ann).set_disk_fault(:slow(1s)) }
    run = start_sync()
    wait(each(0..12) * 60ms)
    kill()
    start([])
    expect run.wait_for_exit(1m) == 0 and run.stdout().ends_with("2 saved, 1 unchanged, 0 failed\n")
    expect files.all(((name, contents)) => copy_of(name) == contents) and on_disk().size == 3
  })
}

test "a run that has every byte succeeds, though the server has gone and the disk is slow" {
  with_server([("a", "sun")], () => {
    host(ann).write_file("dir/a", "old")
    host(ann).set_disk_fault(:slow(35s))
    run = sync_during(() => kill())
    expect run.exit_code() == 0 and copy_of("a") == "sun"
  })
}

test "the desk shows a run once, with its current file and how many are done" {
  files: [(Str, Text)] = [
    ("es/1", "one"),
    ("es/2", "two"),
    ("es/3", brochure(1500)),
    ("es/4", "four"),
  ]
  with_server(files, () => {
    desk = desk_user()
    run = start_sync("es")
    expect becomes_true(3s, () => desk.get("/").contains("2 of 4 files done"))
    groups = desk.get("/groups.json")
    expect groups.int_at("groups.size") == 1 and groups.int_at("groups.0.members.size") == 1
    expect groups.json_at("groups.0.members.0.who.files") == `{"done":2,"listed":4}`
    expect groups.text_at("groups.0.members.0.who.file") == "es/3"
    expect groups.int_at("groups.0.members.0.who.download") == 1

    expect run.wait_for_exit(1m) == 0
    wait(1s)
    expect desk.get("/groups.json").int_at("groups.size") == 0
  })
}
