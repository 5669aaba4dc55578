// The list of the files under a folder: how the server makes it, and how a caller reads it.
import io
import system
import ./wire { Refusal }

pub const max_size = wire.max_listed_files * (wire.max_name_size + 1)

// A name that only leads down from a folder, and has nothing hidden on the way.
pub type Name = Text where is_listable(it)

pub fn is_listable(name: Str) -> Bool {
  claim if result {
    system.is_safe_relative_path(name.bytes) and not name.starts_with(".")
  }

  not name.has(0) and name.split('/').all(part => not part.is_empty() and not part.starts_with("."))
}

// Either may be empty.
pub fn joined(folder: Str, name: Str) -> Text {
  if folder.is_empty() or name.is_empty() { "{folder}{name}" } else { "{folder}/{name}" }
}

pub fn encode(names: [Text]) -> List<u8> {
  names.flat_map(name => system.raw_name_bytes(name) + [0])
}

// Returns none unless a true server could have made the list.
pub fn decode(list: [u8]) -> List<Name>? {
  var names = List<Name>(), seen = Set<Text>(), rest = list
  while not rest.is_empty() {
    (bytes, after) = rest.cut(0)
    name = try Name.of(system.decode_file_name(bytes))
    if names.size == wire.max_listed_files or not seen.add(name) { return none }
    names.push(name)
    rest = try after
  }

  names
}

// A list is made one name at a time, so that a large folder doesn't hold up the pacing.
pub type Walk {
  folder: Text,                         // inside the served folder, or empty for all of it
  pub readonly files: List<Text> = [],  // relative to `folder`
  unvisited: List<Text> = [""],         // likewise, with the next one last
}

pub fn Walk.new(folder: Str) -> Walk { Walk { folder } }

pub fn Walk.is_complete(self) -> Bool { @unvisited.is_empty() }

pub fn Walk.step(edit self, root: Path) fails Refusal {
  name = @unvisited.pop() else return
  if name.is_empty() and not @has_folder(root) { fail :no_folder }

  is_file = @visit(root, name) catch e {
    Log.line("couldn't list a folder: {e}")
    fail :unlistable
  }

  if not is_file { return }
  if @files.size == wire.max_listed_files { fail :too_many }
  @files.push(name)
}

fn Walk.has_folder(self, root: Path) -> Bool fails Refusal {
  if not @folder.is_empty() and not is_listable(@folder) { return false }
  stat = io.Folder.open_to_read(root).stat(@folder) catch e {
    return if e.reason is :missing | :link | :invalid { false } else { fail :unlistable }
  }

  stat?.kind == :folder
}

// Returns whether the name is one for the list. If it's a folder's, what's in it is visited next.
fn Walk.visit(edit self, root: Path, name: Str) -> Bool fails io.Error {
  top = io.Folder.open_to_read(root)
  path = joined(@folder, name)
  stat = top.stat(path) else return false  // It has just been removed.
  if stat.kind is :folder {
    for child in reverse top.list_names(path) {
      if not child.starts_with(".") { @unvisited.push(joined(name, child)) }
    }
  }

  is_file = stat.kind is :file or (stat.kind is :link and leads_to_file(root, path))
  if is_file and system.raw_name_bytes(path).size > wire.max_name_size {
    fail top.error(path, :invalid)
  }

  is_file
}

// The runtime denies a link that leads out of the served folder, and a loop of links is invalid.
fn leads_to_file(root: Path, link: Str) -> Bool fails io.Error {
  stat = io.stat(root.inside(link) else return false) catch e {
    return if e.reason is :denied | :invalid { false } else { fail e }
  }

  stat?.kind == :file
}
