// The folder that a run copies into. Only this module touches it, through an open folder, which
// follows no link and can't be left.
import bytes { Bytes }
import codec
import cursor
import file_details
import io
import sha256 { Sha256 }
import tasks
import ./gaps { Gaps }
import ./listing { Name }
import ./wire { Offer }

// Files are checked a little at a time, so that blocks are acknowledged promptly meanwhile.
const digest_step = 1 << 18

// No listed name is hidden, so none can be one of these.
const own_prefix = ".shareline-"

pub data InUse {}

InUse is Shown {
  fn text(self) -> LogLine { "another run is using that folder" }
}

pub type Mirror { folder: io.Folder, lock: io.Lock }

// Shows that a file is in place, whole and checked. Only this module makes one.
pub type Checked { pub readonly name: Name, pub readonly was_saved: Bool }

// A file that's on its way, under a hidden name.
pub type Part {
  pub readonly name: Name,
  pub readonly offer: Offer,
  pub readonly gaps: Gaps,
  pub readonly is_resumed: Bool = false,
}

// What a part lacked a moment ago. It's only a hint, since every part is checked once it's whole.
data Record { offer: Offer, gaps: Gaps }
Record is Bytes { is_saved = true }

// Returns none if there's no such folder yet.
pub fn Mirror.open(path: Path) -> Mirror? {
  Mirror.lock(io.Folder.open_to_edit(path) catch io.Error { reason: :missing, .. } { return none })
}

pub fn Mirror.create(path: Path) -> Mirror { Mirror.lock(io.Folder.open_or_create(path)) }

fn Mirror.lock(take folder: io.Folder) -> Mirror {
  lock = folder.lock(0s) catch io.Error { reason: :busy, .. } { fail InUse {} }
  Mirror { folder, lock }
}

// Returns none if the file is missing, or differs from the offer.
pub fn Mirror.find_unchanged(self, name: Name, offer: Offer) -> Checked? fails io.Error {
  claim never uses files except [files.read]
  claim if succeeds and result is some(checked) {
    checked.name == name and not checked.was_saved and has_matched(name, offer)
  }

  old_copy = try @old_copy(name)
  if matches(old_copy, offer) { Checked { name, was_saved: false } } else { none }
}

// Whether the file at this path has just been opened, and found to match the offer.
spec fn has_matched(path: Str, offer: Offer) -> Bool {
  last matches(file, tried) returned true
    and tried == offer
    and any io.Folder.open(_, opened) returned its_file {
      opened == path and its_file.name == file.name
    }
}

fn Mirror.old_copy(self, name: Name) -> io.File? fails io.Error {
  @folder.open(name) catch io.Error { reason: :missing, .. } { none }
}

// Carries on with what has already arrived of this edition, if there's any.
pub fn Mirror.begin(self, name: Name, offer: Offer) -> Part fails io.Error {
  if @gaps_left(name, offer) is some(left) {
    return Part { name, offer, gaps: left, is_resumed: true }
  }

  @discard(name)
  Part { name, offer, gaps: gaps.all_of(offer.size) }
}

fn Mirror.gaps_left(self, name: Name, offer: Offer) -> Gaps? fails io.Error {
  stat = try @folder.stat(part_of(name))
  if stat.kind is not :file or stat.size > offer.size { return none }

  // A whole part has no record.
  saved = @folder.read(record_of(name)) catch e {
    return if e.reason is :missing and stat.size == offer.size { [] } else { none }
  }

  var fields = cursor.new(saved)
  record = try bytes.try_decode<Record>(fields.length_prefixed() catch _ { return none })
  fits = record.offer == offer and record.gaps.all(gap => gap.until <= offer.size)
  if fits { record.gaps } else { none }
}

// It's one write in place, which is too quick to hold up blocks. So the end of a longer record may
// be left after it.
pub fn Mirror.record(self, part: Part) fails io.Error {
  var saved = List<u8>()
  cursor.put_length_prefixed(edit saved, bytes.encode(Record {
    offer: part.offer,
    gaps: part.gaps,
  }))

  @folder.open_to_write(record_of(part.name), durable: false).write_at(0, saved)
}

pub fn Mirror.remove_record(self, name: Name) fails io.Error {
  @folder.remove(record_of(name), durable: false)
}

pub fn Mirror.open_part(self, name: Name) -> io.File fails io.Error {
  @folder.open_to_write(part_of(name), durable: false)
}

// `file` is from `open_part`. A piece that goes past the end is ignored.
pub fn Part.write(edit self, file: io.File, at: Size, piece: [u8]) fails io.Error {
  if at > @offer.size - piece.size { return }
  file.write_at(at, piece)
  @gaps = gaps.filled(@gaps, at, at + piece.size)
}

// Puts a whole part in place of the old copy. Returns none if it doesn't match the offer.
pub fn Mirror.install(self, name: Name, offer: Offer) -> Checked? fails io.Error {
  // Only this file's own part takes its place, and only once that has been checked.
  claim before io.Folder.rename(_, from, to, _, _) {
    to == name and from == part_of(name) and has_matched(from, offer)
  }

  claim before io.Folder.make_folders(_, parent, _, _) { name.starts_with("{parent}/") }
  claim before file_details.copy_permissions<io.File, io.File>(_, to, _) {
    any io.Folder.open(_, opened) returned file { opened == part_of(name) and identical(file, to) }
  }

  claim if succeeds and result is some(checked) {
    checked.name == name and checked.was_saved and io.Folder.rename returned _
  }

  part = @folder.open(part_of(name))
  if not matches(part, offer) { return none }
  if @old_copy(name) is some(old_copy) and not file_details.copy_permissions(old_copy, part) {
    fail old_copy.error(:denied)
  }

  if name.cut_last('/') is (parent, some(_)) { @folder.make_folders(parent) }
  @folder.rename(part_of(name), name)
  Checked { name, was_saved: true }
}

pub fn Mirror.discard(self, name: Name) fails io.Error {
  @remove_record(name)
  @folder.remove(part_of(name), durable: false)
}

// This includes those of earlier runs, whose files may no longer be listed.
pub fn Mirror.discard_all(self) fails io.Error {
  for name in @folder.list_names() {
    if name.starts_with(own_prefix) and (name.ends_with(".part") or name.ends_with(".gaps")) {
      @folder.remove(name, durable: false)
    }
  }

  @folder.sync()
}

pub spec fn is_own(name: Str) -> Bool { name.starts_with(".shareline-") }

fn part_of(name: Name) -> Text { own_name(name, "part") }

fn record_of(name: Name) -> Text { own_name(name, "gaps") }

// The name is hashed, since it may have folders, or be as long as the disk allows.
fn own_name(name: Name, kind: Str) -> Text { "{own_prefix}{codec.hex(sha256.sha256(name))}.{kind}" }

fn matches(file: io.File, offer: Offer) -> Bool fails io.Error {
  claim never uses files except [files.read]
  claim every contents: List<u8> {
    if succeeds and io.holds(file.name, contents) {
      result == (contents.size == offer.size and sha256.sha256_of(contents) == offer.digest)
    }
  }

  if file.size() != offer.size { return false }
  var hash = Sha256(), at = 0, buffer = List.filled(min(digest_step, offer.size + 1), u8(0))
  loop {
    invariant every contents: List<u8> {
      if io.holds(file.name, contents) {
        0 <= at <= contents.size and hash.has_input(contents[..at])
      }
    }

    count = file.read_at(at, edit buffer)
    hash.add(buffer[..count])
    at += count
    if count < buffer.size { return at == offer.size and hash.digest() == offer.digest }
    if not tasks.yield_now() { fail file.error(:canceled) }
  }
}
