import cli
import codec
import io
import net
import serving
import settings
import sockets
import tasks
import ./desk
import ./fetch
import ./report { Board }
import ./server
import ./sync
import ./wire

// Serves files over UDP, and paces callers that share a line as one sender.
type Command is cli.Cli =
  | serve(Serve)                   // run the server
  | fetch(name: FileName, Fetch)   // download a file, check it and save it
  | sync(folder: FileName?, Sync)  // bring a copy of a folder, or of all that's served, up to date

data Serve {
  listen: net.Address,  // where callers reach the server, over UDP
  root: cli.File,       // the folder to serve
  // where the support desk signs in, over HTTP, with a name and token from DESK_TOKENS
  desk: net.Address?,
}

type FileName = Text where it.size <= wire.max_name_size, "is too long"

data Fetch {
  from: settings.Peer,  // the server's HOST:PORT
  out: cli.File,        // where to save the file
  urgent: Bool,         // go ahead of the other downloads that are known to share this line
}

data Sync {
  from: settings.Peer,  // the server's HOST:PORT
  into: cli.File,       // the folder to copy into
}

// The exit code is 2 for a bad option, and 1 for any other failure.
fn main() -> u8 {
  claim if succeeds and result == 0 { sync.sync never called or sync.sync returned true }

  match cli.read<Command>("shareline") {
    :serve(options) => serve(options)
    :fetch(name, options) => {
      // A signal cancels the fetch, which then removes what it has written.
      (offer, received) = sockets.until_signal(
        [:int, :term, :hup],
        5s,
        () => fetch.fetch(options.from, name, options.out.path(), options.urgent),
      )
      Console.print("saved {offer.size} bytes with SHA-256 {codec.hex(offer.digest)}")
      if received is some(signal) { Signals.exit_with_signal(signal) }
    }
    :sync(folder, options) => {
      (is_all_in_place, received) = sockets.until_signal(
        [:int, :term, :hup],
        5s,
        () => sync.sync(options.from, folder, options.into.path()),
      )
      if received is some(signal) { Signals.exit_with_signal(signal) }
      if not is_all_in_place { return 1 }
    }
  }

  0
}

fn serve(options: Serve) {
  root = options.root.path()
  _ = io.Folder.open_to_read(root)  // A mistyped folder is reported now, and not to each caller.
  _serving = serving.begin()
  socket = net.listen_udp(options.listen.host, options.listen.port)
  Console.line("serving files on {options.listen}")
  with Board = report.Latest {} {
    _ = tasks.all(
      () => tasks.cancel_when(() => server.run(socket, root), () => { _ = Signal.wait_for_term() }),
      () => if options.desk is some(address) { desk.serve(address) },
    )
  }
}
