// What a run does next about each listed file, given the server's answers and the chores' outcomes.
import io
import ./chores { Outcome }
import ./link { CallError }
import ./listing { Name }
import ./mirror { Mirror, Part }
import ./tally { Tally }
import ./wire { Answer, Ask, Refusal, Tag, Wish }

// A file that's still changing is asked for this often, until this long after the rest are done.
const retry_interval = 1s
const grace = 30s

// What the parts lack is recorded whenever this much has arrived, so a kill wastes no more of it.
const max_unrecorded = 1 << 18

// A part's file is opened for its first piece, so only a few are open at once.
type Stage = awaiting_offer | resting | with_chores | arriving(part: Part, file: io.File?)

type Errand { attempt: u8 = 0, stage: Stage = :awaiting_offer }

pub type Errands {
  mirror: read Mirror,
  pub readonly tally: Tally,
  by_name: Map<Name, Errand>,  // for the files that aren't settled
  names: List<Name> = [],      // those of files 1, 2 and so on
  numbers: Map<Name, u16> = Map(),
  asks: List<Ask> = [],
  retries: Deque<(Duration, Name)> = Deque(),  // for those that are resting
  held_up: Set<Name> = Set(),  // those that the server has put off, which aren't among the rest
  released: Set<Name> = Set(),  // those that rejoined the rest when they began to arrive
  rest_done_at: Duration = 0s,
  unrecorded: Map<Name, Size> = Map(),  // how many bytes, for each part that's arriving
}
  claim every method { @tally.listed == old @tally.listed }

pub fn Errands.new(mirror: Mirror, names: [Name]) -> Errands {
  Errands { mirror, tally: Tally(names), by_name: Map.of(names, name => (name, Errand {})) }
}

// Call it with the list of each session. After a restart, that may have other names.
pub fn Errands.start(edit self, listed: [Name]) {
  // A file that has gone is numbered past the list's end, so the server says that it's missing.
  still_listed = Set.of(listed)
  @names = listed + @by_name.keys().filter(name => not still_listed.has(name))
  for at, name in @names { @numbers[name] = u16(at + 1) }

  @record_parts()
  @asks.clear()
  for name in @by_name.keys().sorted() {
    if @by_name[name].stage is :awaiting_offer | :arriving(_, _) { @start_again(name) }
  }
}

// Call it at every turn.
pub fn Errands.take_asks(edit self, now: Duration) -> List<Ask> {
  if @by_name.size > @held_up.size { @rest_done_at = now }
  while @retries.first() is some((due, _)) and due <= now {
    (_, name) = @retries.pop_front() else break
    @start_again(name)
  }

  replace(edit @asks, [])
}

fn Errands.start_again(edit self, name: Name) {
  @by_name[name] = Errand { attempt: @by_name[name].attempt +% 1 }
  @ask(name, :offer)
}

fn Errands.ask(edit self, name: Name, wish: Wish) {
  @asks.push(Ask { tag: Tag { file: @numbers[name], attempt: @by_name[name].attempt }, wish })
}

// An answer may come twice, or after its attempt has ended.
pub fn Errands.hear(edit self, answer: Answer, now: Duration) {
  name = copy @names.get(Int(answer.tag.file) - 1) else return
  edit errand = @by_name.get(name) else return
  if answer.tag.attempt != errand.attempt or errand.stage is :resting | :with_chores { return }
  match answer.news {
    :offer(offer) => if errand.stage is :awaiting_offer {
      errand.stage = :with_chores
      chores.compare(name, offer)
    }
    :piece(at, bytes) => @write(name, at, bytes) catch e {
      @ask(name, :no_more)
      @abandon_for(name, e)
    }
    :changing => @put_off(name, "it's still changing on the server", now)
    :refusal(:busy) => @put_off(name, "{Refusal.busy.message}", now)
    :refusal(refusal) => @abandon(name, "{refusal.message}")
  }
}

fn Errands.put_off(edit self, name: Name, reason: Str, now: Duration) {
  @held_up.add(name)
  if now - @rest_done_at >= grace { return @abandon(name, reason) }
  @record_parts()
  @by_name[name].stage = :resting
  @retries.push_back((now + retry_interval, name))
}

fn Errands.write(edit self, name: Name, at: Size, bytes: [u8]) fails io.Error {
  edit errand = @by_name[name]
  if edit errand.stage is :arriving(part, opened) {
    // It rejoins only once, or a file that kept starting and being put off would never fail.
    if @held_up.has(name) and @released.add(name) { @held_up.swap_remove(name) }
    file = opened.take() else @mirror.open_part(name)
    part.write(file, at, bytes)
    if not part.gaps.is_empty() {
      opened = file
      @unrecorded.get_or_insert(name, 0) += bytes.size
      if @unrecorded.values().sum() >= max_unrecorded { @record_parts() }
      return
    }

    file.close()
    @mirror.remove_record(name)
    @unrecorded.swap_remove(name)
    chores.install(part)
    errand.stage = :with_chores
  }
}

fn Errands.record_parts(edit self) {
  for name, _ in replace(edit @unrecorded, Map()) {
    if @by_name[name].stage is :arriving(part, _) {
      @mirror.record(part) catch e { Log.line("couldn't record what has arrived: {e}") }
    }
  }
}

pub fn Errands.follow(edit self, outcome: Outcome) {
  match outcome {
    :in_place(checked) => {
      @close(checked.name)
      @tally.note_in_place(checked)
    }
    :wanted(part) if part.is_resumed and part.gaps.is_empty() => chores.install(part)
    :wanted(part) => {
      @by_name[part.name].stage = :arriving(part, none)
      if not part.is_resumed { return @ask(part.name, :whole) }
      for gap in part.gaps { @ask(part.name, :span(gap)) }
    }
    :mismatched(part) => {
      if not part.is_resumed { return @abandon(part.name, "{CallError.changed}") }

      // What an earlier run left was damaged, or of another edition.
      @mirror.discard(part.name) catch e { return @abandon_for(part.name, e) }
      @start_again(part.name)
    }
    :failed(name, error) => @abandon_for(name, error)
  }
}

// Call it once the chores have ended. The parts stay for the next run.
pub fn Errands.give_up(edit self, reason: Str) {
  while chores.next_outcome() is some(outcome) {
    if outcome is not :wanted(_) { @follow(outcome) }
  }

  @record_parts()
  for name in @by_name.keys().sorted() {
    @close(name)
    @tally.note_failure(name, reason)
  }
}

fn Errands.abandon_for(edit self, name: Name, error: io.Error) { @abandon(name, error.unquoted()) }

// Its part goes at once, since it may be what has filled the disk.
fn Errands.abandon(edit self, name: Name, reason: Str) {
  @close(name)
  @mirror.discard(name) catch e { Log.line("couldn't remove a part: {e}") }
  @tally.note_failure(name, reason)
}

fn Errands.close(edit self, name: Name) {
  _ = @by_name.swap_remove(name)
  @held_up.swap_remove(name)
  @unrecorded.swap_remove(name)
}
