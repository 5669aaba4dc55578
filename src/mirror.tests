import system { FakeDisk }

with Fs, Disk, FileInfo, FileControl = FakeDisk.new()

fn offer_of(contents: Str) -> Offer {
  Offer { size: contents.size, digest: sha256.sha256(contents) }
}

fn Mirror.receive(self, name: Name, offered: Str, sent: Str) -> Checked? {
  var part = @begin(name, offer_of(offered))
  part.write(@open_part(name), 0, sent)
  @install(name, part.offer)
}

test "a part takes the place of the old copy, with its permissions, only if it matches" {
  mirror = Mirror.create("new/dir")
  expect mirror.receive("spain/costa", "old", "old")
    == Checked { name: "spain/costa", was_saved: true }
  file_details.chmod("new/dir/spain/costa", 0o440)

  expect mirror.receive("spain/costa", "summer", each("winter", "sum", "summer sun")) is none
  expect io.read_text("new/dir/spain/costa") == "old"
  expect mirror.receive("spain/costa", "summer", "summer") is not none
  expect io.read_text("new/dir/spain/costa") == "summer" and io.list_names("new/dir") == ["spain"]
  expect file_details.metadata("new/dir/spain/costa", follow: false)?.mode == 0o440
}

test "a copy is unchanged only if it has the offer's size and digest" {
  mirror = Mirror.create("dir")
  contents = "x".repeat(each(0, 1, digest_step, digest_step + 1))
  expect mirror.find_unchanged("a", offer_of(contents)) is none
  io.save("dir/a", contents)
  expect mirror.find_unchanged("a", offer_of(contents)) == Checked { name: "a", was_saved: false }
  expect mirror.find_unchanged("a", offer_of("{contents}x")) is none
  io.save("dir/a", "{contents}y")
  expect mirror.find_unchanged("a", offer_of("{contents}x")) is none
}

test "no link is followed, and no link or folder is replaced" {
  mirror = Mirror.create("dir")
  io.make_folders("outside")
  io.save("outside/file", "secret")
  io.make_folders("dir/folder")
  file_details.make_symlink("../outside", "dir/spain")
  file_details.make_symlink("../outside/file", "dir/link")
  name = Name(each("spain/file", "spain/new/file", "link", "folder"))
  file_details.make_symlink("../outside/file", "dir/{part_of(name)}")

  expect mirror.find_unchanged(name, offer_of("secret")) fails
  expect mirror.receive(name, "new", "new") fails
  expect io.list_names("outside") == ["file"] and io.read_text("outside/file") == "secret"
}

test "a folder is used by one run at a time" {
  expect Mirror.open("dir") is none and not io.exists("dir")
  first = Mirror.create("dir")
  expect Mirror.open("dir") fails InUse {}
  _ = take first
  expect Mirror.open("dir") is not none
}

test "only parts are discarded" {
  mirror = Mirror.create("dir")
  for name in [".profile", ".shareline-notes", "a.part"] { io.save("dir/{name}", "") }
  _ = mirror.open_part("withdrawn")
  mirror.discard_all()
  expect io.list_names("dir") == [".profile", ".shareline-notes", "a.part"]
}

type Place = Size where it < 20

test "a part is resumed with just the gaps that were last recorded" (pieces: List<Place>) {
  mirror = Mirror.create("dir")
  offer = offer_of("x".repeat(20))
  var part = mirror.begin("a", offer)
  for at in pieces + [0] {
    part.write(mirror.open_part("a"), at, "x")
    mirror.record(part)
  }

  expect mirror.begin("a", offer) == Part { ..part, is_resumed: true }
  expect not mirror.begin("a", offer_of("y".repeat(20))).is_resumed
    and io.list_names("dir").is_empty()
}

test "a part with no record is resumed only if it may be whole" {
  mirror = Mirror.create("dir")
  for sent in ["sum", "summer sun", "summer"] {
    mirror.open_part("a").write_at(0, sent)
    part = mirror.begin("a", offer_of("summer"))
    expect part.is_resumed == (sent == "summer") and part.gaps.is_empty() == part.is_resumed
  }
}
