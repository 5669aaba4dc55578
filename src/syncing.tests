// These run the real main as a server and as `sync`, on a simulated network and clock.
import file_details
import io
import system { FileTime }
import tasks
import server/scenarios { CommandResult, HostProcess, host, main_host, wait, write_file }
import ./main as program

with scenarios

const ann = "ann"

fn with_server(files: [(Str, Text)], scene: fn()) {
  scenarios.run(
    program.main,
    settings: ["serve", "--listen=0.0.0.0:8090", "--root=files"],
    files: [("files/.keep", "")],
    () => {
      for (name, contents) in files { publish(name, contents) }
      scene()
    },
  )
}

// Renames a file into the served folder, dated this long ago.
fn publish(name: Str, contents: Str, age: Duration = 1m) {
  write_file("draft", contents)
  time = FileTime.of(Clock.now() - age)
  main_host().run_function(() => {
    file_details.set_times("draft", time, time)
    top = io.Folder.open_to_edit(".")
    top.make_folders("files/{name}".cut_last('/').0)
    top.rename("draft", "files/{name}")
  })
}

fn start_sync(folder: Str = "", into: Str = "dir") -> HostProcess {
  host(ann).start_command("sync {folder} --from server:8090 --into {into}")
}

fn run_sync(folder: Str = "", into: Str = "dir") -> CommandResult {
  host(ann).run_command("sync {folder} --from server:8090 --into {into}")
}

// The lines for the files, which may come in any order, and then the last.
fn lines_of(stdout: Str) -> List<Text> {
  var lines = stdout.lines().map(line => Text(line))
  last = lines.pop() else return []
  lines.sorted() + [last]
}

fn on_disk() -> List<Text> { host(ann).edit_disk(disk => disk.files.keys().sorted()) }

fn copy_of(name: Str) -> Text? { host(ann).read_file("dir/{name}") }

// Every block of this is different.
fn brochure(blocks: Int, edition: Str = "a") -> Text {
  List.filled_by(blocks, block => "{edition}{block.zero_pad(5)}".repeat(200)).join("")
}

fn with_brochures(scene: fn()) {
  files: [(Str, Text)] = [
    ("a.pdf", brochure(50)),
    ("empty.pdf", ""),
    ("spain/costa.pdf", "sun"),
    (".draft.pdf", "x"),
    (".old/b.pdf", "x"),
  ]

  with_server(files, () => {
    write_file("secret", "x")
    main_host().run_function(() => {
      file_details.make_pipe("files/pipe", 0o644)
      file_details.make_symlink("spain", "files/es")
      file_details.make_symlink("../secret", "files/outside")
    })

    scene()
  })
}

test "a run saves the listed files, and leaves others alone" {
  with_brochures(() => {
    host(ann).write_file("dir/notes.txt", "mine")
    run = run_sync()
    expect run.exit_code == 0
    expect lines_of(run.stdout) == [
      "saved a.pdf",
      "saved empty.pdf",
      "saved spain/costa.pdf",
      "3 saved, 0 unchanged, 0 failed",
    ]
    expect on_disk() == ["dir/a.pdf", "dir/empty.pdf", "dir/notes.txt", "dir/spain/costa.pdf"]
    expect copy_of("a.pdf") == brochure(50) and copy_of("notes.txt") == "mine"

    expect run_sync("spain", into: "other").stdout
      == "saved costa.pdf\n1 saved, 0 unchanged, 0 failed\n"
    expect host(ann).read_file("other/costa.pdf") == "sun"
  })
}

test "a folder that's refused makes no DIR" {
  with_brochures(() => {
    for folder in ["..", "none", ".old", "a.pdf", "''"] {
      run = run_sync(folder)
      expect run.exit_code == 1 and run.stderr.contains("there's no such folder")
    }

    expect run_sync("x".repeat(1201)).exit_code == 2
    expect host(ann).run_command("sync --from server:8090").exit_code == 2
    expect not host(ann).run_function(() => io.exists("dir"))
  })
}

test "an empty folder is copied as an empty DIR" {
  with_server([], () => {
    run = run_sync()
    expect run.exit_code == 0 and run.stdout == "0 saved, 0 unchanged, 0 failed\n"
    expect host(ann).run_function(() => io.list_names("dir")).is_empty()
  })
}

test "a file is unchanged if it has the same bytes, whatever the dates" {
  with_brochures(() => {
    expect run_sync().exit_code == 0
    publish("a.pdf", brochure(50), age: 1h)
    main_host().run_function(() => io.remove("files/empty.pdf"))
    host(ann).edit_disk(disk => disk.files["dir/spain/costa.pdf"][0] = 'f')
    before = host(ann).run_function(() => io.stat("dir/a.pdf"))

    run = run_sync()
    expect run.exit_code == 0
    expect lines_of(run.stdout)
      == ["saved spain/costa.pdf", "unchanged a.pdf", "1 saved, 1 unchanged, 0 failed"]
    expect host(ann).run_function(() => io.stat("dir/a.pdf")) == before
    expect copy_of("spain/costa.pdf") == "sun" and copy_of("empty.pdf") == ""
  })
}
