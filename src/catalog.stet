// The files on offer. Each is kept open with its digest, so that a download carries on with the
// edition that it began with when a new one is renamed over it.
import file_details
import io
import sha256 { Sha256 }
import system
import ./wire { Offer, Refusal }

// Tests use smaller ones.
data Limits {
  // Digests are worked out a little at a time, so that a large file doesn't hold up the pacing.
  digest_step: Size = 1 << 20,
  max_unread: Size = 256,    // not counting those that are awaited
  max_awaited: Size = 2048,  // one for each download that the server takes
}

// A file that's dated within this time of the clock, before or after, may still be being written.
const settling_time = 5s

// A file can change without its size or time changing, so a digest isn't trusted for ever.
const digest_lifetime = 5m

// A failed digest is remembered for long enough that the callers who are waiting for it are told.
const failure_lifetime = 5s

// A caller that's waiting for a digest asks again well within this time.
const wait_lifetime = 5s

pub type EditionId = distinct Int

type Digest =
  | partial(hash: Sha256, done: Size)
  | whole(offer: Offer, expires: Duration)
  | failed(expires: Duration)

// `cp -p` can keep a file's size and date, but not the time when its inode last changed.
pub data Version { stat: system.Stat, inode_changed: system.FileTime }

// An open file, and what it was like when it was opened.
pub type Source { file: io.File, pub readonly version: Version }

pub type Lookup = changing | digesting | ready(EditionId, Offer)

type Edition { source: Source, digest: Digest, readers: Int = 0, awaited_until: Duration = 0s }

pub type Catalog {
  pub readonly root: Path,
  limits: Limits = Limits {},
  editions: Map<EditionId, Edition> = Map(),
  opened: Int = 0,
  is_turn_of_oldest: Bool = false,
}

pub fn Catalog.new(root: Path) -> Catalog { Catalog { root } }

// Whether the path only goes down from the folder, and has the mark that stops a link leading out.
pub spec fn is_inside(path: Path, folder: Path) -> Bool {
  any name: Text { system.is_joined_inside(path.bytes, folder.bytes, name) }
}

// A file whose digest isn't ready is kept open for `wait`, within which its caller asks again.
pub fn Catalog.look_up(
  edit self,
  name: [u8],
  now: Duration,
  wait: Duration = wait_lifetime,
) -> Lookup fails Refusal {
  // No file is offered within five seconds of its last change, before or after.
  claim if succeeds and result is :ready(id, _) {
    last io.File.stat returned seen
      and @version(id).stat == seen
      and last Clock.now returned time
      and (time.micros() - seen.modified.moment().micros()).abs() > 5_000_000
  }

  source = @open(name)
  version = source.version
  stat = version.stat
  if -settling_time <= Clock.now() - stat.modified.moment() <= settling_time { return :changing }

  id = @find(version, now) else @add(Edition { source, digest: :partial(Sha256(), 0) }, now)
  if stat.size <= @limits.digest_step {
    @edition(id).digest_more(@limits.digest_step, now) catch e {
      _ = @editions.swap_remove(id)
      fail refusal_for(e)
    }
  }

  match @edition(id).digest {
    :partial(_, _) => {
      @edition(id).awaited_until = max(@edition(id).awaited_until, now + wait)
      :digesting
    }
    :whole(offer, _) => :ready(id, offer)
    :failed(_) => fail :unreadable
  }
}

pub fn Catalog.version(self, id: EditionId) -> Version { @edition(id).source.version }

// Opens a file that was offered a while ago. Returns none if it's no longer that version. A run has
// too many offers to keep all their files open.
pub fn Catalog.reopen(self, name: [u8], version: Version) -> Source? fails Refusal {
  claim if succeeds and result is some(source) { source.version == version }

  source = @open(name)
  if source.version == version { source } else { none }
}

fn Catalog.open(self, name: [u8]) -> Source fails Refusal {
  path = @root.inside(system.decode_file_name(name)) else fail :not_found
  file = io.open(path) catch e { fail refusal_for(e) }
  stat = file.stat() catch e { fail refusal_for(e) }
  if stat.kind is not :file { fail :not_found }
  details = file_details.metadata_of(file) catch e { fail refusal_for(e) }
  Source { file, version: Version { stat, inode_changed: details.changed } }
}

// An edition stays open from this call until the matching `stop_reading`.
pub fn Catalog.start_reading(edit self, id: EditionId) { @edition(id).readers += 1 }

pub fn Catalog.stop_reading(edit self, id: EditionId) { @edition(id).readers -= 1 }

pub fn Catalog.read_block(self, id: EditionId, number: Size) -> List<u8> fails io.Error {
  // Once the block had been read, the file still had the size and time that it was opened with.
  claim if succeeds { io.File.read_exact returned _ }
  claim if succeeds {
    after io.File.read_exact returned _ { was_last_seen_as(@version(id).stat) }
  }

  @edition(id).source.read_unchanged(number * wire.block_size, wire.block_size)
}

spec fn was_last_seen_as(stat: system.Stat) -> Bool {
  last io.File.stat returned seen and seen.size == stat.size and seen.modified == stat.modified
}

// Fails if the file has changed. The digest can't be relied on to show that, since it may be the
// digest of a file that was only half written.
pub fn Source.read_unchanged(self, at: Int, size: Int) -> List<u8> fails io.Error {
  claim if succeeds { io.File.read_exact returned _ }
  claim if succeeds {
    after io.File.read_exact returned _ { was_last_seen_as(@version.stat) }
  }

  bytes = @read(at, size)
  latest = @file.stat()
  if latest.size != @version.stat.size or latest.modified != @version.stat.modified {
    fail @file.error(:changed)
  }

  bytes
}

// Returns `size` bytes, or as many as the file had left when it was opened.
fn Source.read(self, at: Int, size: Int) -> List<u8> fails io.Error {
  @file.read_exact(at, min(size, @version.stat.size - at)) else fail @file.error(:changed)
}

pub fn Catalog.is_preparing(self) -> Bool {
  @editions.any((_, edition) => edition.digest is :partial(_, _))
}

// Closes the files that nobody needs, and works on one unfinished digest. The smallest file takes
// turns with the oldest, so that neither small files nor large ones can hold the others up.
pub fn Catalog.maintain(edit self, now: Duration) {
  @editions.retain((_, edition) => edition.readers > 0 or not edition.has_expired(now))

  unfinished = @editions.keys().filter(id => @edition(id).digest is :partial(_, _))
  id = unfinished.min_by(each => {
    if @is_turn_of_oldest { Int(each) } else { @edition(each).size() }
  }) else return

  @is_turn_of_oldest = not @is_turn_of_oldest
  @edition(id).digest_more(@limits.digest_step, now) catch e {
    Log.line("couldn't work out a digest: {e}")
    @edition(id).digest = :failed(now + failure_lifetime)
  }
}

fn Catalog.edition(self, id: EditionId) -> edit Edition {
  @editions.get(id) else panic("an edition stays open while its id is in use")
}

fn Catalog.find(self, version: Version, now: Duration) -> EditionId? {
  for id, edition in @editions {
    if edition.source.version == version and not edition.has_expired(now) { return id }
  }

  none
}

fn Catalog.add(edit self, take edition: Edition, now: Duration) -> EditionId fails Refusal {
  // No room is made at the cost of a caller who's reading or waiting.
  claim every id, each in old @editions { @editions.has(id) or not each.is_needed(now) }

  awaited = @editions.count((_, each) => each.readers == 0 and each.is_needed(now))
  if edition.size() > @limits.digest_step and awaited >= @limits.max_awaited { fail :busy }

  unread = @editions.keys().filter(id => not @edition(id).is_needed(now))
  if unread.size >= @limits.max_unread and unread.min_by(id => Int(id)) is some(oldest) {
    _ = @editions.swap_remove(oldest)
  }

  @opened += 1
  @editions[EditionId(@opened)] = edition
  EditionId(@opened)
}

fn Edition.is_needed(self, now: Duration) -> Bool { @readers > 0 or now < @awaited_until }

fn Edition.has_expired(self, now: Duration) -> Bool {
  match @digest {
    :partial(_, _) => false
    :whole(_, expires) | :failed(expires) => now >= expires
  }
}

fn Edition.size(self) -> Int { @source.version.stat.size }

fn Edition.digest_more(edit self, step: Size, now: Duration) fails io.Error {
  :partial(hash_so_far, done) = @digest else return
  var hash = copy hash_so_far
  bytes = @source.read(done, step)
  hash.add(bytes)
  size = done + bytes.size
  @digest = if size < @size() {
    :partial(hash, size)
  } else {
    :whole(Offer { size, digest: hash.digest() }, now + digest_lifetime)
  }
}

fn refusal_for(error: io.Error) -> Refusal {
  match error.reason {
    :missing | :not_folder | :is_folder | :not_file | :invalid | :link => :not_found
    :too_many | :busy => :busy
    else => :unreadable
  }
}
