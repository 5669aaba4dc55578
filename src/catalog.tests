import file_details
import system { FakeDisk, FileTime }
import tasks

with Fs, Disk, FileInfo, FileControl = FakeDisk.new()

// Waits until the files that have been written are old enough to be offered.
fn settle() { _ = tasks.sleep(6s) }

fn catalog_with(name: Str, contents: Str) -> Catalog {
  io.make_folders("files")
  io.save("files/{name}", contents)
  settle()
  Catalog("files")
}

test "a large file's digest takes several steps" {
  contents = "brochure".repeat(300_000)
  var catalog = catalog_with("large", contents)
  for _ in 0..3 {
    expect catalog.look_up("large", 0s) is :digesting and catalog.is_preparing()
    catalog.maintain(0s)
  }

  expect catalog.look_up("large", 0s) is :ready(_, offer)
    and offer == Offer { size: contents.size, digest: sha256.sha256(contents) }
}

test "a large file that can't be read is refused, and not prepared for ever" {
  var catalog = catalog_with("large", "brochure".repeat(300_000))
  expect catalog.look_up("large", 0s) is :digesting
  Disk.read_at.answer_next(:failed(:denied))
  catalog.maintain(0s)
  expect catalog.look_up("large", 500ms) fails :unreadable

  // The fault may have passed, so it's tried again later.
  expect catalog.look_up("large", 5s) is :digesting
  for _ in 0..3 { catalog.maintain(5s) }
  expect catalog.look_up("large", 5s) is :ready(_, _)
}

test "a small file is offered again as soon as it can be read" {
  var catalog = catalog_with("spain", "summer")
  for _ in 0..2 { Disk.read_at.answer_next(:failed(:denied)) }
  expect catalog.look_up("spain", 0s) fails :unreadable
  catalog.maintain(0s)
  expect catalog.look_up("spain", 0s) fails :unreadable
  expect catalog.look_up("spain", 0s) succeeds
}

test "a reader keeps its edition when the file is replaced" {
  var catalog = catalog_with("spain", "summer")
  :ready(first, _) = catalog.look_up("spain", 0s) else panic("a small file is ready at once")
  catalog.start_reading(first)

  io.save("files/spain", "winter sun")
  settle()
  :ready(second, _) = catalog.look_up("spain", 1s) else panic("a small file is ready at once")
  expect catalog.read_block(second, 0) == "winter sun"

  catalog.maintain(1h)
  expect catalog.read_block(first, 0) == "summer"
  catalog.stop_reading(first)
  catalog.maintain(1h)
  expect catalog.editions.is_empty()
}

test "files that nobody is reading don't pile up" {
  var catalog = catalog_with("0", "x")
  for name in 1..=300 {
    io.save("files/{name}", "x")
    settle()
    expect catalog.look_up("{name}", 0s) is :ready(_, _)
  }

  expect catalog.editions.size == 256
}

type Age = Int where -8_000 <= it <= 8_000  // in milliseconds

// Its caller asks every half second. A file of more than one byte takes several steps to digest.
test "a file is offered whenever its digest is ready and it's dated over five seconds from now" (
  age: Age,
  size: FileSize,
) {
  var catalog = Catalog { root: "files", limits: Limits { digest_step: 1 } }
  io.make_folders("files")
  io.save("files/spain", "x".repeat(size))
  changed = Clock.now() - age * 1ms
  file_details.set_times("files/spain", FileTime.of(changed), FileTime.of(changed))

  var was_asked_for = false
  for round in 0..30 {
    now = 500ms * round
    found = catalog.look_up("spain", now)
    is_offered = found is :ready(_, _)
    is_recent = changed - 5s <= Clock.now() <= changed + 5s
    expect is_offered == (not is_recent and (size == 1 or was_asked_for))
    expect (found is :changing) == is_recent
    was_asked_for = was_asked_for or not is_recent
    for _ in 0..size { catalog.maintain(now) }
    _ = tasks.sleep(500ms)
  }
}

// Some programs cut a file to nothing and then grow it, and others first give it its full size.
type Copier = grows | fills
type Written = Size where 1 <= it < 3600

test "no download ends with a half-written file, if the writing goes on while it lasts" (
  copier: Copier,
  written: Written,
  more: Written,
  turn: u8,
) {
  contents = "x".repeat(3600)
  var catalog = catalog_with("spain", "")
  file = io.open_to_write("files/spain")
  if copier is :fills { file.resize(contents.size) }
  file.write_at(0, contents[..written])
  settle()
  :ready(id, offer) = catalog.look_up("spain", 0s) else panic("a small file is ready at once")

  var received = List<u8>()
  blocks = wire.block_count(offer.size)
  for block in 0..blocks {
    if block == Int(turn) % blocks {
      _ = tasks.sleep(10ms)
      file.write_at(written, contents[written..].first_bytes(more))
    }

    received += catalog.read_block(id, block) catch _ { break }
  }

  expect sha256.sha256(received) != offer.digest
}

test "a large file is offered, though many other files are fetched while its caller waits" {
  var catalog = catalog_with("large", "brochure".repeat(300_000))
  for name in 0..300 { io.save("files/{name}", "x") }
  settle()
  expect catalog.look_up("large", 0s) is :digesting
  for name in 0..300 { expect catalog.look_up("{name}", 0s) is :ready(_, _) }
  for _ in 0..3 { catalog.maintain(0s) }
  expect catalog.look_up("large", 500ms) is :ready(_, _)
}

type FileSize = Size where 1 <= it <= 12
type FileSizes = List<FileSize> where 1 <= it.size <= 8

// A round is half a second. In each, passers-by ask once for files that nobody has asked for yet.
test "each caller that keeps asking is offered its file, whatever else is asked for" (
  wanted: FileSizes,
  passing: FileSizes,
) {
  var catalog = Catalog { root: "files", limits: Limits { digest_step: 1, max_unread: 3 } }
  for caller, size in wanted { Fs.files["files/{caller}"] = List.filled(size, u8(0)) }
  settle()  // Files that are put in `files` are all dated at the start of the test.
  var waiting = List.filled_by(wanted.size, caller => caller), round = 0
  while not waiting.is_empty() {
    // Between them, they get at least half of the steps.
    expect round <= wanted.sum()
    now = 500ms * round
    waiting.retain(caller => catalog.look_up("{caller}", now) is not :ready(_, _))
    for at, size in passing {
      Fs.files["files/{round}.{at}"] = List.filled(size, u8(0))
      _ = catalog.look_up("{round}.{at}", now)
    }

    for _ in 0..2 { catalog.maintain(now) }
    round += 1
  }
}

test "only so many digests are awaited at once, which doesn't stop files that need no wait" {
  var catalog = Catalog { root: "files", limits: Limits { digest_step: 1, max_awaited: 2 } }
  for name in ["one", "two", "three", "s"] { Fs.files["files/{name}"] = name.bytes }
  settle()
  expect catalog.look_up("one", 0s) is :digesting and catalog.look_up("two", 0s) is :digesting
  expect catalog.look_up("three", 1s) fails :busy
  expect catalog.look_up("one", 1s) is :digesting and catalog.look_up("s", 1s) is :ready(_, _)

  // The second caller has gone.
  expect catalog.look_up("three", 5s) is :digesting
}

test "a file is reopened only as it was offered" {
  var catalog = catalog_with("spain", "summer")
  :ready(id, _) = catalog.look_up("spain", 0s) else panic("a small file is ready at once")
  version = catalog.version(id)
  expect catalog.reopen("spain", version) is some(source) and source.read_unchanged(2, 9) == "mmer"

  io.save("files/spain", "winter")
  expect catalog.reopen("spain", version) is none
  io.remove("files/spain")
  expect catalog.reopen("spain", version) fails :not_found
}

test "a file that's rewritten with the same size and date gets a new digest" {
  var catalog = catalog_with("spain", "summer")
  :ready(id, _) = catalog.look_up("spain", 0s) else panic("a small file is ready at once")
  date = catalog.version(id).stat.modified
  io.open_to_write("files/spain").write_at(0, "winter")
  file_details.set_times("files/spain", date, date)
  expect catalog.look_up("spain", 1s) is :ready(_, offer)
    and offer.digest == sha256.sha256("winter")
}

test "a short wait keeps few files open, and doesn't cut another caller's wait short" {
  var catalog = Catalog { root: "files", limits: Limits { digest_step: 1, max_unread: 3 } }
  for name in 0..20 { Fs.files["files/{name}"] = "xx".bytes }
  settle()
  expect catalog.look_up("0", 0s) is :digesting
  for name in 0..20 {
    now = 200ms * name
    while catalog.look_up("{name}", now, wait: 100ms) is :digesting { catalog.maintain(now) }
  }

  expect catalog.editions.size == 4 and catalog.look_up("0", 4s) is :ready(_, _)
}
