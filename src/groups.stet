// Which group each download is in, and each group's allowance.
import random { Rng }
import ./allowance { Allowance, Rate }
import ./download { DownloadId, Downloads }
import ./pause { Evidence }
import ./steering { Wander }

pub type GroupId = distinct Int

// The members that go first take turns among themselves, and then the rest do.
pub type Round = first | rest

pub type Group {
  pub readonly allowance: Allowance,
  wander: Wander = Wander {},
  turns: [Size; 2] = [0; 2],  // for each round
}

pub data Seat { group: GroupId, evidence: Evidence? = none }

pub type Groups {
  pub readonly seats: Map<DownloadId, Seat> = Map(),
  pub readonly by_id: Map<GroupId, Group> = Map(),
  formed: Int = 0,
}
  // Every download has an allowance to be sent from.
  claim every _, seat in @seats { @by_id.has(seat.group) }

  // A new group can't take over another's number, and with it its account.
  claim every id, _ in @by_id { Int(id) <= @formed }

  // A download is only ever in company on evidence about itself.
  claim every id, seat in @seats {
    every other, other_seat in @seats {
      if other != id and other_seat.group == seat.group { seat.evidence is not none }
    }
  }
  claim every id, seat in @seats {
    if seat.evidence is some(evidence) { evidence.paused == id or evidence.helped == id }
  }

pub fn Groups.new() -> Groups { Groups {} }

// Puts a download in a new group of its own, which is also how each one starts.
pub fn Groups.isolate(edit self, id: DownloadId, now: Duration) {
  claim @seats.has(id) and @carries_on_from(old self, now)
  claim every each, seat in @seats {
    if each == id { seat.evidence is none } else { (old @seats).get(each) == seat }
  }

  group = @form(now)
  @seats[id] = Seat { group }
  @drop_empty()
}

// Moves these downloads to one new group. Anyone who's left in their old groups stays there.
pub fn Groups.gather(edit self, members: Map<DownloadId, Evidence>, now: Duration) {
  require members.all((id, evidence) => evidence.paused == id or evidence.helped == id)
  claim every id, seat in @seats {
    seat.evidence == members.get(id) or (old @seats).get(id) == seat
  }

  claim every id, _ in members { @includes(GroupId(@formed), id) }
  claim every id, seat in @seats {
    members.has(id) or ((old @seats).get(id) == seat and Int(seat.group) < @formed)
  }

  claim @carries_on_from(old self, now)

  group = @form(now)
  for id, evidence in members {
    invariant @by_id.has(group) and Int(group) <= @formed
    invariant every _, seat in @seats { seat.group != group or seat.evidence is not none }

    @seats[id] = Seat { group, evidence }
  }

  @drop_empty()
}

pub fn Groups.remove(edit self, id: DownloadId) {
  @seats.swap_remove(id)
  @drop_empty()
}

// A new group has no credit, and no rate until it's first steered.
fn Groups.form(edit self, now: Duration) -> GroupId {
  @formed += 1
  @by_id[GroupId(@formed)] = Group { allowance: Allowance(0, now) }
  GroupId(@formed)
}

fn Groups.drop_empty(edit self) {
  occupied = Set.of(@seats.map((_, seat) => seat.group))
  @by_id.retain((id, _) => occupied.has(id))
}

// Why a download that isn't alone is in its group.
pub fn Groups.evidence(self, id: DownloadId) -> Evidence {
  @seats[id].evidence else panic("a download that isn't alone has evidence")
}

// Whether each download's evidence is what it had before, or else comes from these traces.
pub spec fn Groups.took_evidence_from(self, was: Groups, downloads: Downloads) -> Bool {
  every id, seat in @seats {
    if seat.evidence is some(evidence) {
      was.seats.get(id)?.evidence == evidence or evidence.comes_from(downloads)
    }
  }
}

pub spec fn Groups.members(self, group: GroupId) -> [DownloadId] {
  @seats.entry_list().filter(entry => entry.value.group == group).map(entry => entry.key)
}

// The members of each group.
pub fn Groups.rosters(self) -> Map<GroupId, List<DownloadId>> {
  claim every group: GroupId { (result.get(group) else []) == @members(group) }
  claim every id, seat in @seats { result.get(seat.group) is some(members) and members.has(id) }

  var rosters = Map<GroupId, List<DownloadId>>()
  for id, seat in @seats { rosters.get_or_insert(seat.group, []).push(id) }
  rosters
}

pub fn Groups.wander(edit self, id: GroupId, edit rng: Rng, now: Duration) -> Wander {
  edit group = @by_id[id]
  if now >= group.wander.until { group.wander = Wander.pick(edit rng, now) }
  group.wander
}

pub fn Groups.set_rate(edit self, id: GroupId, rate: Rate, now: Duration) {
  claim @by_id[id].allowance.rate == rate
  claim every other: GroupId {
    other == id or identical(@by_id.get(other), (old @by_id).get(other))
  }

  claim @carries_on_from(old self, now)

  @by_id[id].allowance.set_rate(rate, now)
}

pub fn Groups.earn(edit self, now: Duration) {
  claim every _, group in @by_id { group.allowance.as_of >= now }
  claim @carries_on_from(old self, now)
  claim every id: GroupId { @charged(id) == (old self).charged(id) }

  for _, edit group in @by_id { group.allowance.earn(now) }
}

pub spec fn Groups.includes(self, group: GroupId, id: DownloadId) -> Bool {
  @seats.get(id) is some(seat) and seat.group == group
}

// How many blocks a group has been charged for.
pub spec fn Groups.charged(self, id: GroupId) -> Int {
  if @by_id.get(id) is some(group) { group.allowance.account.blocks } else { 0 }
}

// Whether a change that was made at `now` gave no group anything that time hadn't. Each has earned
// just what it would have by then at its old rate, and a new one has earned nothing.
pub spec fn Groups.earned_only_by_time(self, was: Groups, now: Duration) -> Bool {
  every id, group in @by_id {
    if was.by_id.get(id) is some(before) {
      group.allowance.earned_by(now) == before.allowance.earned_by(now)
        and before.allowance.as_of <= group.allowance.as_of <= max(before.allowance.as_of, now)
    } else {
      group.allowance.earned_by(now) == 0 and group.allowance.as_of == now
    }
  }
}

// Whether no group has been charged for a block, or let off one.
pub spec fn Groups.kept_charges(self, was: Groups) -> Bool {
  every id, _ in @by_id { @charged(id) == was.charged(id) }
}

// What holds of any regrouping or steering at `now`, and so of several in a row.
pub spec fn Groups.carries_on_from(self, was: Groups, now: Duration) -> Bool {
  opaque
  @earned_only_by_time(was, now)
    and @kept_charges(was)
    and @formed >= was.formed
    and (every id, _ in was.seats { @seats.has(id) })
    and every id, _ in @by_id { was.by_id.has(id) or Int(id) > was.formed }
}

proof fn changes_add_up(first: Groups, second: Groups, third: Groups, now: Duration) {
  about second.carries_on_from(first, now), third.carries_on_from(second, now)

  require second.carries_on_from(first, now), third.carries_on_from(second, now)

  claim third.carries_on_from(first, now)
}

pub fn Groups.rate_for(self, id: DownloadId) -> Rate { @by_id[@seats[id].group].allowance.rate }

// Whether the allowance of this download's group covers another block.
pub fn Groups.can_afford(self, id: DownloadId) -> Bool {
  @by_id[@seats[id].group].allowance.covers_a_block()
}

// Whether no other group has changed at all, and this one has earned nothing.
pub spec fn Groups.spent_only_from(self, id: GroupId, was: Groups) -> Bool {
  (every other: GroupId {
    other == id or identical(@by_id.get(other), was.by_id.get(other))
  })
    and if @by_id.get(id) is some(group) {
      was.by_id.get(id) is some(before)
        and group.allowance.account.earned == before.allowance.account.earned
        and group.allowance.rate == before.allowance.rate
        and group.allowance.as_of == before.allowance.as_of
    }
}

pub fn Groups.charge(edit self, id: DownloadId) {
  require @can_afford(id)
  claim @spent_only_from(@seats[id].group, old self)
  claim every group: GroupId {
    @charged(group) == (old self).charged(group) + if group == @seats[id].group { 1 } else { 0 }
  }

  @by_id[@seats[id].group].allowance.charge_a_block()
}

pub spec fn Groups.has_credit(self, id: GroupId) -> Bool {
  @by_id.get(id) is some(group) and group.allowance.covers_a_block()
}

// The position of the member that had the last turn.
pub spec fn Groups.turn(self, id: GroupId, round: Round) -> Int {
  if @by_id.get(id) is some(group) { group.turns[Int(round)] } else { 0 }
}

// The members take turns, so that they share the allowance equally. Returns none if it's used up.
pub fn Groups.next_in_turn(
  edit self,
  id: GroupId,
  round: Round,
  members: [DownloadId],
) -> DownloadId? {
  claim every each: GroupId { @charged(each) == (old self).charged(each) }
  claim @spent_only_from(id, old self)
  claim (result is not none) == (members.size > 0 and @has_credit(id))
  claim if result is some(member) {
    @turn(id, round) == ((old self).turn(id, round) + 1) % members.size
      and member == members[@turn(id, round)]
  }

  edit group = @by_id[id]
  if members.is_empty() or not group.allowance.covers_a_block() { return none }
  edit latest = group.turns[Int(round)]
  latest = (latest + 1) % members.size
  members[latest]
}
