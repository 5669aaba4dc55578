// A shell may add `./` before a name, and a slash after a folder's. These take them off again, and
// leave all else for the catalog and the list to refuse.

pub fn plain_name(name: Str) -> Str {
  var rest = name
  while rest.starts_with("./") { rest = rest.trim_prefix("./") }
  rest
}

// It's empty for all that's served.
pub fn plain_folder(folder: Str) -> Str {
  if folder.starts_with("/") { return folder }
  plain = plain_name(folder.trim_end_chars("/"))
  if plain == "." { "" } else { plain }
}

test "only a folder that's all dots and slashes, and doesn't lead up, means all that's served" {
  expect ["", ".", "./", ".//", "./.", "././"].all(folder => plain_folder(folder) == "")
  expect ["/", "//", "/.", "..", "./..", ".//a", ".a"].all(folder => plain_folder(folder) != "")
}

test "a file's name keeps its other slashes and dots" {
  expect plain_name("././a/./b/") == "a/./b/" and plain_name(".//a") == "/a"
  expect plain_name("../a") == "../a" and plain_name(".a") == ".a"
}
