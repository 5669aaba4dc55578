import cli
import io
import net
import serving
import tasks
import ./server

// Serves files over UDP, and paces callers that share a line as one sender.
type Command is cli.Cli =
  | serve(Serve)  // run the server

data Serve {
  listen: net.Address,  // where callers reach the server, over UDP
  root: cli.File,       // the folder to serve
}

// The exit code is 2 for a bad option, and 1 for any other failure.
fn main() {
  match cli.read<Command>("shareline") {
    :serve(options) => serve(options)
  }
}

fn serve(options: Serve) {
  root = options.root.path()
  _ = io.Folder.open_to_read(root)  // A mistyped folder is reported now, and not to each caller.
  _serving = serving.begin()
  socket = net.listen_udp(options.listen.host, options.listen.port)
  Console.line("serving files on {options.listen}")
  tasks.cancel_when(() => server.run(socket, root), () => { _ = Signal.wait_for_term() })
}
