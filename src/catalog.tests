import system { FakeDisk }

with Fs, Disk, FileInfo, FileControl = FakeDisk.new()

fn catalog_with(name: Str, contents: Str) -> Catalog {
  io.make_folders("files")
  io.save("files/{name}", contents)
  Catalog("files")
}

test "a large file's digest takes several steps" {
  contents = "brochure".repeat(300_000)
  var catalog = catalog_with("large", contents)
  for _ in 0..3 {
    expect catalog.look_up("large", 0s) is none and catalog.is_preparing()
    catalog.maintain(0s)
  }

  expect catalog.look_up("large", 0s) is some((_, offer))
    and offer == Offer { size: contents.size, digest: sha256.sha256(contents) }
}

test "a large file that can't be read is refused, and not prepared for ever" {
  var catalog = catalog_with("large", "brochure".repeat(300_000))
  expect catalog.look_up("large", 0s) is none
  Disk.read_at.answer_next(:failed(:denied))
  catalog.maintain(0s)
  expect catalog.look_up("large", 500ms) fails :unreadable

  // The fault may have passed, so it's tried again later.
  expect catalog.look_up("large", 5s) is none
  for _ in 0..3 { catalog.maintain(5s) }
  expect catalog.look_up("large", 5s) is not none
}

test "a reader keeps its edition when the file is replaced" {
  var catalog = catalog_with("spain", "summer")
  (first, _) = catalog.look_up("spain", 0s) else panic("a small file is ready at once")
  catalog.start_reading(first)

  io.save("files/spain", "winter sun")
  (second, _) = catalog.look_up("spain", 1s) else panic("a small file is ready at once")
  expect catalog.read_block(second, 0) == "winter sun"

  catalog.maintain(1h)
  expect catalog.read_block(first, 0) == "summer"
  catalog.stop_reading(first)
  catalog.maintain(1h)
  expect catalog.editions.is_empty()
}

test "files that nobody is reading don't pile up" {
  var catalog = catalog_with("0", "x")
  for name in 1..=300 {
    io.save("files/{name}", "x")
    expect catalog.look_up("{name}", 0s) is not none
  }

  expect catalog.editions.size == max_unread_editions
}
