// The caller's side of a run, which brings a folder up to date with one of the server's.
import file_details
import io
import queue { Queue }
import settings
import tasks
import ./chores { Outcomes, ToCompare, ToInstall }
import ./errands { Errands }
import ./link { CallError }
import ./listing { Name }
import ./mirror { Mirror }
import ./session { Forgotten, Session }
import ./tally { Tally }
import ./wire { Answer }

// It looks for the chores' outcomes at least this often.
const turn = 5ms

// With no folder, it copies all that the server has. Returns whether every listed file is in place.
pub fn sync(server: settings.Peer, folder: Str?, into: Path) -> Bool {
  // It reaches the disk only through DIR's open folder.
  claim never uses files except [
    io.Folder.open_to_edit,
    io.Folder.open_or_create,
    io.Folder.lock,
    io.Folder.sync,
    io.Folder.stat,
    io.Folder.list_names,
    io.Folder.open,
    io.Folder.read,
    io.File.size,
    io.File.read_at,
    io.Folder.open_to_write,
    io.File.write_at,
    io.File.close,
    io.Folder.remove,
    io.Folder.make_folders,
    io.Folder.rename,
    file_details.copy_permissions,
  ]

  claim before io.Folder.open_to_edit(path) { path == into }
  claim before io.Folder.open_or_create(path) { path == into and Session.fetch_list returned _ }

  // It writes and removes only its own hidden files. All other changes put a checked file in place.
  claim before io.Folder.open_to_write(_, name, _, _, _) { mirror.is_own(name) }
  claim before io.Folder.remove(_, name, _) { mirror.is_own(name) }
  claim never uses io.Folder.make_folders except [Mirror.install]
  claim never uses io.Folder.rename except [Mirror.install]
  claim never uses file_details.copy_permissions except [Mirror.install]

  claim if succeeds and result { copy_folder returned true }

  if folder == "" { fail CallError.refused(:no_folder) }

  // A folder that's in use is reported at once, but a missing one isn't made until there's a list.
  existing = Mirror.open(into)
  var session = Session.open(server, folder else "")
  is_all_in_place = copy_folder(edit session, existing, into) catch e {
    as_cleanup(() => session.say_goodbye())
    fail e
  }

  as_cleanup(() => session.say_goodbye())
  is_all_in_place
}

fn copy_folder(edit session: Session, take existing: Mirror?, into: Path) -> Bool {
  // It succeeds only with proof that each listed file is in place, and once the parts are gone.
  claim if succeeds and result {
    last Tally.is_all_in_place(final) returned true
      and (any Session.fetch_list returned list { final.listed == list })
      and (every name in final.listed {
        any file in final.checked { file.name == name }
      })
      and Mirror.discard_all returned _
  }

  names = session.fetch_list()
  mirror = existing else Mirror.create(into)
  var errands = Errands(mirror, names)
  room = wire.max_listed_files
  stopped_for = with ToCompare = Queue.new(room),
      ToInstall = Queue.new(room),
      Outcomes = Queue.new(room) {
    (ending, _) = tasks.all(
      () => {
        reason = converse(edit session, edit errands, names)
        chores.wind_up()
        reason
      },
      () => chores.work(mirror),
    )

    if ending is some(reason) { errands.give_up(reason) }
    ending
  }

  errands.tally.print_totals()
  is_all_in_place = errands.tally.is_all_in_place()
  if is_all_in_place or stopped_for is none { mirror.discard_all() }
  is_all_in_place
}

// Goes on until every file is settled, or else returns why it couldn't.
fn converse(edit session: Session, edit errands: Errands, names: [Name]) -> Text? {
  errands.start(names)
  while not errands.tally.unsettled.is_empty() {
    for ask in errands.take_asks(session.now()) { session.ask(ask) }
    session.files_done = u16(errands.tally.settled())
    for answer in listen(edit session, edit errands) catch e { return "{e}" } {
      errands.hear(answer, session.now())
    }

    while chores.next_outcome() is some(outcome) { errands.follow(outcome) }
  }

  none
}

fn listen(edit session: Session, edit errands: Errands) -> List<Answer> {
  session.listen(turn) catch Forgotten(_) {
    errands.start(session.fetch_list())
    []
  }
}
