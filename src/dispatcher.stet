// Decides what's sent to whom, and when. It uses no ports, and times count from the server's start.
import random { Rng }
import ./detective { Detective, Verdict }
import ./download { Download, DownloadId, Downloads }
import ./groups { GroupId, Groups, Round }
import ./pause { Phase }
import ./reading { Reading }
import ./seal { Seal }
import ./steering
import ./urgency
import ./wire { Ack }

const steering_interval = 100ms

// Permission to send one block. Only this module makes one, and it can't be copied.
pub unique type Parcel { pub readonly to: DownloadId, pub readonly block: Size }

pub type Dispatcher {
  pub readonly downloads: Downloads = Map(),
  pub readonly groups: Groups = Groups(),
  pub readonly paused: Set<DownloadId> = Set(),
  detective: Detective = Detective(),
  started: Int = 0,
  rng: Rng,
  last_turn: Duration = 0s,
  steer_at: Duration = 0s,
}
  // No download is left without a group to send it.
  claim every id, _ in @downloads { @groups.seats.has(id) }

  // A new download can't be given the number of one that's in progress.
  claim every id, _ in @downloads { Int(id) <= @started }

  // A block stays owed until it's acknowledged or its download is ended.
  claim every method except [extend, acknowledge, end] { owes_the_same(old @downloads, @downloads) }

  // A download is urgent, or not, from its start to its end.
  claim every method {
    every id, download in @downloads {
      if (old @downloads).get(id) is some(before) { download.is_urgent == before.is_urgent }
    }
  }

  // A group earns only as time passes, and what it has been charged is never written off.
  claim every method except [
    start,
    adjust,
    dispatch,
    dispatch_group,
    serve_due,
    take_turns,
    offer_block,
  ] {
    every id, group in @groups.by_id {
      (old @groups).by_id.get(id) is some(before) and identical(group.allowance, before.allowance)
    }
  }
  claim every method except [dispatch, dispatch_group, serve_due, take_turns, offer_block] {
    @groups.kept_charges(old @groups)
  }

  // Only `adjust` changes a rate.
  claim every method except [adjust] {
    every id, group in @groups.by_id {
      if (old @groups).by_id.get(id) is some(before) {
        group.allowance.rate == before.allowance.rate
      }
    }
  }

  // The next steering is due by the end of each pause, and nothing else pauses a download.
  claim every id in @paused {
    @detective.pause_of(id) is some(planned) and @steer_at.micros() <= planned.resumes_at()
  }
  claim every method except [adjust] {
    identical(@paused, old @paused)
      and identical(@detective, old @detective)
      and @steer_at == old @steer_at
  }

  // New evidence comes from the traces of the two downloads that it names.
  claim every method { @groups.took_evidence_from(old @groups, old @downloads) }

// Whether `new` has all of the downloads, and each is owed just what it was.
spec fn owes_the_same(was: Downloads, new: Downloads) -> Bool {
  every id, download in was {
    new.has(id) and every block: Size { new[id].ledger.owes(block) == download.ledger.owes(block) }
  }
}

// Whether `new` has all of the downloads, with their ledgers untouched.
spec fn keeps_ledgers(was: Downloads, new: Downloads) -> Bool {
  every id, download in was { new.has(id) and identical(new[id].ledger, download.ledger) }
}

// Whether every download but this one is just as it was.
spec fn changes_only(id: DownloadId, was: Downloads, new: Downloads) -> Bool {
  every other: DownloadId { other == id or identical(new.get(other), was.get(other)) }
}

pub fn Dispatcher.new(seed: Int) -> Dispatcher { Dispatcher { rng: random.new(seed) } }

pub fn Dispatcher.start(
  edit self,
  block_count: Size,
  seal: Seal,
  now: Duration,
  is_open: Bool = false,
  is_urgent: Bool = false,
) -> DownloadId {
  claim not (old @downloads).has(result) and changes_only(result, old @downloads, @downloads)
  claim every block: Size {
    @downloads[result].ledger.owes(block) == (block < block_count)
  }

  claim @downloads[result].is_urgent == is_urgent
  claim @groups.earned_only_by_time(old @groups, now)

  @started += 1
  id = DownloadId(@started)
  @groups.isolate(id, now)
  @downloads[id] = Download(block_count, seal, now, is_open, is_urgent)
  id
}

// Gives an open download more blocks. It's still owed all that it was, and earns nothing by this.
pub fn Dispatcher.extend(edit self, id: DownloadId, blocks: Size) {
  claim changes_only(id, old @downloads, @downloads)
  claim identical(self, Dispatcher { ..old self, downloads: @downloads })
  claim every block: Size {
    was = (old @downloads)[id].ledger
    @downloads[id].ledger.owes(block)
      == (was.owes(block) or was.count <= block < was.count + blocks)
  }

  @downloads[id].extend(blocks)
}

pub fn Dispatcher.end(edit self, id: DownloadId) {
  claim not @downloads.has(id) and changes_only(id, old @downloads, @downloads)

  @downloads.swap_remove(id)
  @groups.remove(id)
}

pub fn Dispatcher.acknowledge(edit self, id: DownloadId, ack: Ack, now: Duration) {
  claim changes_only(id, old @downloads, @downloads)
  claim every block: Size {
    block == ack.block
      or @downloads[id].ledger.owes(block) == (old @downloads)[id].ledger.owes(block)
  }

  // The caller's stamp reaches nothing but its download, where `clock_offset_is_ignored` covers it.
  claim identical(@downloads[id], (old @downloads)[id].acknowledged(ack, now))
  claim identical(self, Dispatcher { ..old self, downloads: @downloads })

  @downloads[id].acknowledge(ack, now)
}

// The downloads that are complete, or whose callers have gone.
pub fn Dispatcher.finished(self, now: Duration) -> List<DownloadId> {
  claim every id in result { @downloads.has(id) }
  claim every id, download in @downloads {
    result.has(id)
      == ((not download.is_open and download.ledger.owes_nothing()) or download.is_abandoned(now))
  }

  @downloads.filter_map((id, download) => {
    is_complete = not download.is_open and download.ledger.is_complete()
    if is_complete or download.is_abandoned(now) { id } else { none }
  })
}

// Whether a group is allowed a block a second for each member that isn't paused. A million is far
// more downloads than the server takes.
spec fn Dispatcher.allows_enough(self, id: GroupId) -> Bool {
  sending = @groups.members(id).count(member => not @paused.has(member))
  if @groups.by_id.get(id) is some(group) and sending <= 1_000_000 {
    group.allowance.rate >= sending * wire.max_datagram_size
  }
}

spec fn Dispatcher.resumes_at(self, id: DownloadId) -> Int {
  if @detective.pause_of(id) is some(planned) { planned.resumes_at() } else { 0 }
}

// Brings the groups and their allowances up to date with what has been measured. Call it at every
// turn. Returns the verdicts of the trials that have just ended.
pub fn Dispatcher.adjust(edit self, now: Duration) -> List<Verdict> {
  claim keeps_ledgers(old @downloads, @downloads)
  claim @groups.earned_only_by_time(old @groups, now)

  // Every 100 ms, each group is given at least the least allowance. In between, nothing changes.
  claim if now >= old @steer_at {
    @steer_at <= now + 100ms and every group: GroupId { @allows_enough(group) }
  } else {
    @steer_at == old @steer_at
      and identical(@groups, old @groups)
      and identical(@paused, old @paused)
  }

  // A pause ends within 1.6 seconds. Its end is fixed when it begins, and no turn finds it overdue.
  claim every id in @paused { now.micros() < @resumes_at(id) }
  claim every id in @paused {
    if (old @paused).has(id) {
      @resumes_at(id) == (old self).resumes_at(id)
    } else {
      @resumes_at(id) <= max(now, 0s).micros() + 1_600_000
    }
  }

  @detective.note_gap(@last_turn, now)
  @last_turn = now
  if now < @steer_at { return [] }
  @steer_at = now.round_down(steering_interval) + steering_interval
  verdicts = @detective.review(@downloads, edit @groups, edit @rng, now)
  @paused = @detective.paused(now)
  phases = @detective.phases(now)
  rosters = @groups.rosters()
  for group, members in rosters {
    invariant @groups.carries_on_from(old @groups, now)
    invariant every id: GroupId { _rest.has(id) or @allows_enough(id) }

    rate = @steer(group, members, phases.get(members[0]), now)
    sending = members.count(id => not @paused.has(id))

    // No member is left out of the count.
    prove members == @groups.members(group)
    prove sending == @groups.members(group).count(member => not @paused.has(member))

    @groups.set_rate(group, steering.within_limits(rate, sending), now)
  }

  verdicts
}

// Returns a group's next rate. `phase` is that of its trial, if it's in one.
fn Dispatcher.steer(
  edit self,
  group: GroupId,
  members: [DownloadId],
  phase: Phase?,
  now: Duration,
) -> Int {
  claim keeps_ledgers(old @downloads, @downloads)
  claim @groups.carries_on_from(old @groups, now)

  urgency.review(members, edit @downloads)
  is_held = phase is some(current) and current.is_held()
  counted = @counted(members)
  is_on_break = not is_held and steering.takes_a_break(@readings(counted), now)
  for id in members {
    edit download = @downloads[id]
    is_skipped = is_held or is_on_break or download.is_idle()
    download.longest_gap = urgency.longest_gap(phase)
    edit meter = download.meter
    if is_skipped { meter.skip_reading(now) } else { meter.take_reading(now) }
    limit = steering.member_limit(meter.reading)
    download.set_limit(if members.size > 1 { limit } else { none }, now)
  }

  readings = @readings(counted)
  if is_held { return steering.held_rate(readings) }
  if is_on_break { return steering.break_rate(readings) }

  aim = if phase is some(:filling) {
    steering.filling_aim(readings)
  } else {
    steering.usual_aim(readings, @groups.wander(group, edit @rng, now))
  }

  lift = steering.lift(readings, @detective.pacesetter_rate(members, @downloads))
  steering.next_rate(readings, aim + lift)
}

// The members that a group's rate goes by. A paused download's share goes unused. If the others
// took it up, the queue wouldn't fall. An idle one keeps its old reading, which the others can't
// spend.
fn Dispatcher.counted(self, members: [DownloadId]) -> List<DownloadId> {
  unpaused = members.filter(id => not @paused.has(id))
  busy = unpaused.filter(id => not @downloads[id].is_idle())
  if busy.is_empty() { unpaused } else { busy }
}

fn Dispatcher.readings(self, members: [DownloadId]) -> List<Reading> {
  steering.still_heard(urgency.readings(members, @downloads))
}

spec fn Dispatcher.is_waiting(self, id: DownloadId, now: Duration) -> Bool {
  not @paused.has(id) and @downloads.get(id) is some(download) and download.is_ready(now)
}

// How many blocks it needs now to keep up the least rate.
spec fn Dispatcher.blocks_due(self, id: DownloadId, now: Duration) -> Int {
  if @downloads.get(id) is some(download) and download.is_due(now) { 1 } else { 0 }
}

spec fn Dispatcher.is_overlooked(self, id: DownloadId, now: Duration) -> Bool {
  @is_waiting(id, now) and @blocks_due(id, now) > 0
}

// Returns the blocks to send now, and charges each to its download's group.
pub fn Dispatcher.dispatch(edit self, now: Duration) -> List<Parcel> {
  claim owes_the_same(old @downloads, @downloads)
  claim @groups.earned_only_by_time(old @groups, now)
  claim every group: GroupId {
    @groups.charged(group)
      == (old @groups).charged(group) + result.count(parcel => @groups.includes(group, parcel.to))
  }

  // A download that's ready for a block waits only if it's paused, or its group's credit is spent.
  claim every id, _ in @downloads { not (@is_waiting(id, now) and @groups.can_afford(id)) }
  claim every _, group in @groups.by_id { group.allowance.as_of >= now }

  var parcels = List<Parcel>()
  @groups.earn(now)
  rosters = @groups.rosters()
  for group, members in rosters {
    invariant @groups.earned_only_by_time(old @groups, now)
    invariant every _, each in @groups.by_id { each.allowance.as_of >= now }
    invariant every id, seat in @groups.seats {
      _rest.has(seat.group) or not (@is_waiting(id, now) and @groups.has_credit(seat.group))
    }

    @dispatch_group(group, members, edit parcels, now)
  }

  // The slowest groups go first. On a line with little or no queue, a block that always followed a
  // faster group's burst would always be dropped.
  parcels.sort_by(parcel => @groups.rate_for(parcel.to))
  parcels
}

spec fn blocks_for(id: DownloadId, parcels: [Parcel]) -> Int {
  parcels.count(parcel => parcel.to == id)
}

// Whether only this group has spent anything since `was`, and it has paid for each new parcel.
spec fn Dispatcher.paid_for(
  self,
  group: GroupId,
  parcels: [Parcel],
  was: Dispatcher,
  earlier: [Parcel],
) -> Bool {
  identical(@groups.seats, was.groups.seats)
    and @groups.spent_only_from(group, was.groups)
    and every id: GroupId {
      @groups.charged(id) - was.groups.charged(id)
        == parcels.count(parcel => @groups.includes(id, parcel.to))
          - earlier.count(parcel => @groups.includes(id, parcel.to))
    }
}

// Urgent members go first, once every member has had what it needs to keep up the least rate.
fn Dispatcher.dispatch_group(
  edit self,
  group: GroupId,
  members: [DownloadId],
  edit parcels: List<Parcel>,
  now: Duration,
) {
  proved require every id in members { @groups.includes(group, id) }
  claim if @groups.has_credit(group) {
    every id in members { not @is_waiting(id, now) }
  }

  claim every id: DownloadId {
    members.has(id) or identical(@downloads.get(id), (old @downloads).get(id))
  }

  claim @paid_for(group, parcels, old self, old parcels)

  // While an urgent member is left waiting, one that gives way gets only a block that it was due.
  claim if any id in members { (old @downloads)[id].is_urgent and @is_waiting(id, now) } {
    every id in members {
      (old @downloads)[id].goes_first()
        or blocks_for(id, parcels) - blocks_for(id, old parcels) <= (old self).blocks_due(id, now)
    }
  }

  // Urgency starves nobody. While a member that's due is left waiting, nobody gets more than that.
  claim if (any id in members { (old @downloads)[id].is_urgent })
      and any id in members { @is_overlooked(id, now) } {
    every id in members {
      blocks_for(id, parcels) - blocks_for(id, old parcels) <= (old self).blocks_due(id, now)
    }
  }

  first = members.filter(id => @downloads[id].goes_first())
  if first.is_empty() { return @take_turns(group, :rest, members, edit parcels, now) }
  rest = members.filter(id => not @downloads[id].goes_first())
  @serve_due(group, members, edit parcels, now)
  @take_turns(group, :first, first, edit parcels, now)
  @take_turns(group, :rest, rest, edit parcels, now)
}

// Offers one block to each member that's due one, until the credit is spent.
fn Dispatcher.serve_due(
  edit self,
  group: GroupId,
  members: [DownloadId],
  edit parcels: List<Parcel>,
  now: Duration,
) {
  proved require every id in members { @groups.includes(group, id) }
  claim if @groups.has_credit(group) {
    every id in members { not @is_overlooked(id, now) }
  }

  claim every id: DownloadId {
    members.has(id) or identical(@downloads.get(id), (old @downloads).get(id))
  }

  claim @paid_for(group, parcels, old self, old parcels)
  claim every id in members {
    blocks_for(id, parcels) - blocks_for(id, old parcels) <= (old self).blocks_due(id, now)
  }

  for at, id in members {
    invariant @paid_for(group, parcels, old self, old parcels)
    invariant if @groups.has_credit(group) {
      every member in members[..at] { not @is_overlooked(member, now) }
    }

    invariant every member in members {
      blocks_for(member, parcels) - blocks_for(member, old parcels) + @blocks_due(member, now)
        <= (old self).blocks_due(member, now)
    }

    if @downloads[id].is_due(now) and @groups.can_afford(id) {
      _ = @offer_block(id, edit parcels, now)
    }
  }
}

// Offers the members a block in turn, until the credit is spent or none of them takes one.
fn Dispatcher.take_turns(
  edit self,
  group: GroupId,
  round: Round,
  members: [DownloadId],
  edit parcels: List<Parcel>,
  now: Duration,
) {
  proved require every id in members { @groups.includes(group, id) }
  claim if @groups.has_credit(group) {
    every id in members { not @is_waiting(id, now) }
  }

  claim every id: DownloadId {
    members.has(id) or identical(@downloads.get(id), (old @downloads).get(id))
  }

  claim @paid_for(group, parcels, old self, old parcels)
  claim every id: DownloadId {
    members.has(id) or blocks_for(id, parcels) == blocks_for(id, old parcels)
  }

  claim if not (old @groups).has_credit(group) {
    not @groups.has_credit(group)
      and every id: DownloadId { blocks_for(id, parcels) == blocks_for(id, old parcels) }
  }

  claim every id: DownloadId {
    if @is_overlooked(id, now) { (old self).is_overlooked(id, now) }
  }

  var passes = 0  // how many members in a row had nothing to send
  while passes < members.size and @groups.next_in_turn(group, round, members) is some(id) {
    invariant @paid_for(group, parcels, old self, old parcels)
    invariant passes == 0 or @groups.turn(group, round) < members.size
    invariant every at, member in members {
      if turns_ago(at, @groups.turn(group, round), members.size) < passes {
        not @is_waiting(member, now)
      }
    }

    if @offer_block(id, edit parcels, now) { passes = 0 } else { passes += 1 }
  }
}

// Returns whether the download took it.
fn Dispatcher.offer_block(
  edit self,
  id: DownloadId,
  edit parcels: List<Parcel>,
  now: Duration,
) -> Bool {
  if @paused.has(id) { return false }
  block = @downloads[id].send_next(now) else return false
  @groups.charge(id)
  parcels.push(Parcel { to: id, block })
  true
}

// How long ago the member at `at` had its turn, if the one at `latest` had the last.
spec fn turns_ago(at: Int, latest: Int, members: Int) -> Int {
  if at <= latest { latest - at } else { latest - at + members }
}
