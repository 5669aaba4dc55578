// Which group each download is in, and each group's allowance.
import random { Rng }
import ./allowance { Allowance, Rate }
import ./download { DownloadId }
import ./meter
import ./steering { Aim }

pub type GroupId = distinct Int

pub type Group {
  pub readonly allowance: Allowance,
  aim: Aim = Aim { queue: 0s, until: 0s },
  turns: Size = 0,
}

pub data Seat { group: GroupId }

pub type Groups {
  pub readonly seats: Map<DownloadId, Seat> = Map(),
  pub readonly by_id: Map<GroupId, Group> = Map(),
  formed: Int = 0,
}
  // Every download has an allowance to be sent from.
  claim every _, seat in @seats { @by_id.has(seat.group) }

pub fn Groups.new() -> Groups { Groups {} }

// A new download starts in a group of its own.
pub fn Groups.add(edit self, id: DownloadId, now: Duration) {
  @formed += 1
  @by_id[GroupId(@formed)] = Group { allowance: Allowance(meter.first_rate, now) }
  @seats[id] = Seat { group: GroupId(@formed) }
}

pub fn Groups.remove(edit self, id: DownloadId) {
  left = @seats.swap_remove(id) else return
  if not @seats.any((_, seat) => seat.group == left.group) { @by_id.swap_remove(left.group) }
}

// The members of each group.
pub fn Groups.rosters(self) -> Map<GroupId, List<DownloadId>> {
  var rosters = Map<GroupId, List<DownloadId>>()
  for id, seat in @seats { rosters.get_or_insert(seat.group, []).push(id) }
  rosters
}

pub fn Groups.wandering_aim(edit self, id: GroupId, edit rng: Rng, now: Duration) -> Duration {
  edit group = @by_id[id]
  if now >= group.aim.until { group.aim = Aim.pick(edit rng, now) }
  group.aim.queue
}

pub fn Groups.set_rate(edit self, id: GroupId, rate: Rate, now: Duration) {
  @by_id[id].allowance.set_rate(rate, now)
}

pub fn Groups.earn(edit self, now: Duration) {
  for _, edit group in @by_id { group.allowance.earn(now) }
}

// Whether the allowance of this download's group covers another block.
pub fn Groups.can_afford(self, id: DownloadId) -> Bool {
  @by_id[@seats[id].group].allowance.covers_a_block()
}

pub fn Groups.charge(edit self, id: DownloadId) {
  require @can_afford(id)

  @by_id[@seats[id].group].allowance.charge_a_block()
}

// The members take turns, so that they share the allowance equally. Returns none if it's used up.
pub fn Groups.next_in_turn(edit self, id: GroupId, members: [DownloadId]) -> DownloadId? {
  edit group = @by_id[id]
  if members.is_empty() or not group.allowance.covers_a_block() { return none }
  group.turns = (group.turns + 1) % members.size
  members[group.turns]
}
