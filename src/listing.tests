import file_details
import system { FakeDisk }

with Fs, Disk, FileInfo, FileControl = FakeDisk.new()

fn list_of(folder: Str) -> List<Text> {
  var walk = Walk(folder)
  while not walk.is_complete() { walk.step("files") }
  walk.files
}

fn make_brochures() {
  io.make_folders("files/spain/bare")
  io.make_folders("files/.old")
  for name in ["a.pdf", "spain/costa.pdf", "spain/.notes", ".draft.pdf", ".old/b.pdf"] {
    Fs.files["files/{name}"] = []
  }

  io.save("secret", "x")
  file_details.make_pipe("files/pipe", 0o644)
  file_details.make_symlink("spain", "files/es")
  file_details.make_symlink("../a.pdf", "files/spain/same.pdf")
  file_details.make_symlink("../secret", "files/outside")
  file_details.make_symlink("gone", "files/dangling")
  file_details.make_symlink("loop", "files/loop")
}

test "a list has the files, and the links to files inside the served folder, that aren't hidden" {
  make_brochures()
  expect list_of("") == ["a.pdf", "spain/costa.pdf", "spain/same.pdf"]
  expect list_of("spain") == ["costa.pdf", "same.pdf"] and list_of("spain/bare").is_empty()
}

test "only a folder that's inside, and isn't hidden, is listed" {
  make_brochures()
  for folder in [
    "..", ".", "none", ".old", "a.pdf", "a.pdf/x", "/spain", "spain/", "spain/..", "es", "es/bare",
    "a\0",
  ] {
    expect list_of(folder) fails :no_folder
  }
}

test "a folder that can't be listed in full is refused" {
  make_brochures()
  if each(true, false) {
    Fs.denied = ["files/spain/bare"]
  } else {
    deep = "{"x".repeat(199)}/".repeat(6)
    io.Folder.open_to_edit("files").make_folders(deep.trim_suffix("/"))
    expect list_of("") succeeds
    Fs.files["files/{deep}a"] = []
  }

  expect list_of("") fails :unlistable
}

test "a list reads back, even with a name that isn't UTF-8" {
  names: List<Text> = ["a b", "spain/line\nbreak", system.decode_file_name([0xe9, '.', 'x'])]
  expect decode(encode(names)) == names and decode([]) == []
}

test "a list is rejected if a name leads out, is hidden or is repeated" {
  for name in ["../x", "/x", "a/../../x", "", "a/", "a//b", ".", ".profile", "a/.git/x", "good"] {
    expect decode(encode(["good", name])) is none
  }

  expect decode("unfinished") is none
}

test "a list is rejected if it has over 10,000 names" {
  names = List.filled_by(10_001, number => "{number}")
  expect decode(encode(names)) is none and decode(encode(names[1..])) is not none
}
