// A session calls the real server, on a simulated network.
import cli
import io
import server/scenarios { CommandResult, host, kill, start, wait, write_file }
import ./scenes { with_server }

with scenarios

data Options is cli.Cli { from: settings.Peer, folder: Text }

fn print_list() -> u8 {
  options = cli.read<Options>("list")
  var session = Session.open(options.from, options.folder)
  names = session.fetch_list() catch e { return io.report(1, "{e}") }
  Console.print(names.join(" "))
  0
}

fn with_lister(scene: fn()) { with_server([], other_programs: _ => print_list(), scene) }

fn list_of(folder: Str) -> CommandResult {
  host("ann").run_command("--from server:8090 --folder {folder}", program: "list")
}

test "a list of many blocks arrives whole, even if the server restarts meanwhile" {
  with_lister(() => {
    names = List.filled_by(300, number => "{"x".repeat(200)}{number.zero_pad(3)}")
    for name in names { write_file("files/long/{name}", "") }
    restart_at = each(50ms, 400ms, 1m)
    (list, _) = tasks.all(
      () => list_of("long"),
      () => {
        wait(restart_at)
        kill()
        start([])
      },
    )

    expect list.stdout == "{names.join(" ")}\n"
  })
}

test "a session fails if the folder is refused, or the server is silent for 30 seconds" {
  with_lister(() => {
    expect list_of("none").stderr.contains("there's no such folder")
    kill()
    began = Clock.now()
    expect list_of("none").stderr.contains("the server didn't answer")
    expect 30s <= Clock.now() - began < 31s
  })
}
