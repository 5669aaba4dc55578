// Works out the groups. Matching delays make some groups suspects, and a trial with a pause
// decides. This module only reads the downloads, so it can't disturb their blocks.
import random { Rng }
import ./allowance
import ./download { Download, DownloadId, Downloads }
import ./groups { GroupId, Groups }
import ./likeness
import ./own_line
import ./pause { Evidence, Finding, Pause, Phase }
import ./steering
import ./trace { Level }
import ./urgency

// A group is compared with the others this often, except while it rests after a trial.
const comparison_interval = 1s
const rest = 2s

// A group with no suspects still has a trial this often, to check that it should stay together.
const audit_interval = 20s

// This bounds how long a review holds up the sending. The rest are left for the next one.
const max_compared_at_once = 32

// Groups that match this much worse than the best are left for a later trial.
const match_margin = 15

// The newest slots aren't compared, since their acknowledgments are still on the way.
const unsettled_slots = 1

// For this long after a split, its sides aren't put back together if they'd only split again.
const split_memory = 60s

// A trial's suspects try to keep up with its paused download for this long.
const pacesetter_memory = 45s

// `suspects` has every member of the groups that take part, including the one that's paused.
// `stalled` is the sending time that the server lost while the trial's allowances were held.
data Trial { pause: Pause, suspects: List<DownloadId>, stalled: Duration = 0s }

// What a trial showed of each suspect but the paused one.
pub data Verdict { pause: Pause, findings: List<(DownloadId, Finding)> }

spec fn Verdict.has(self, evidence: Evidence) -> Bool {
  any entry in @findings { entry.1 == :helped(evidence) }
}

// Whether this download was paused, was helped, or was already with the paused one.
spec fn Verdict.admits(self, id: DownloadId, was: Groups) -> Bool {
  id == @pause.paused
    or (any entry in @findings { entry.0 == id and entry.1 is :helped(_) })
    or (was.seats.get(id) is some(seat) and was.includes(seat.group, @pause.paused))
}

spec fn Verdict.comes_from(self, downloads: Downloads) -> Bool {
  every entry in @findings {
    if entry.1 is :helped(evidence) { evidence.comes_from(downloads) }
  }
}

data Schedule { compare_at: Duration, audit_at: Duration }

// A group as a review sees it. Its first witness's delays stand for all of them.
data Profile { id: GroupId, members: List<DownloadId>, levels: List<Level?>, is_on_trial: Bool }

// Another download, which is kept in mind for a while.
data Memory { of: DownloadId, until: Duration }

fn forget_stale(edit memories: Map<DownloadId, Memory>, downloads: Downloads, now: Duration) {
  memories.retain((id, memory) => {
    downloads.has(id) and downloads.has(memory.of) and now < memory.until
  })
}

pub type Detective {
  trials: Map<DownloadId, Trial> = Map(),  // by the download that each pauses
  pauses: List<Pause> = [],                // those of the open trials and the recent ones
  schedules: Map<GroupId, Schedule> = Map(),
  split_from: Map<DownloadId, Memory> = Map(),  // a member of the other side
  pacesetters: Map<DownloadId, Memory> = Map(),
}
  claim every id, trial in @trials { trial.pause.paused == id }

pub spec fn Detective.pause_of(self, id: DownloadId) -> Pause? { @trials.get(id)?.pause }

// Whether each pause is just as it was planned, or else is still to come.
spec fn Detective.extends_no_pause(self, was: Detective, now: Duration) -> Bool {
  every id, trial in @trials {
    was.pause_of(id) == trial.pause or trial.pause.phase(now) is :filling
  }
}

pub fn Detective.new() -> Detective { Detective {} }

// The phase of the trial that each suspect is in.
pub fn Detective.phases(self, now: Duration) -> Map<DownloadId, Phase> {
  var phases = Map<DownloadId, Phase>()
  for _, trial in @trials {
    for id in trial.suspects { phases[id] = trial.pause.phase(now) }
  }

  phases
}

// The downloads that are to be sent nothing for now.
pub fn Detective.paused(self, now: Duration) -> Set<DownloadId> {
  claim every id in result {
    @pause_of(id) is some(planned) and planned.phase(now) is :pausing
  }

  Set.of(@trials.keys().filter(id => @trials[id].pause.phase(now) is :pausing))
}

// The rate of the fastest download that these are suspected of sharing a queue with, or else 0.
pub fn Detective.pacesetter_rate(self, members: [DownloadId], downloads: Downloads) -> Int {
  members.filter_map(id => @pacesetters.get(id).map(memory => pace(downloads[memory.of]))).max()
    else 0
}

// Notes the time between two of the server's turns. A long gap is like a pause of every download.
pub fn Detective.note_gap(edit self, from: Duration, to: Duration) {
  claim every id: DownloadId { @pause_of(id) == (old self).pause_of(id) }

  lost = to - from - allowance.max_burst
  if lost <= 0s { return }
  for _, edit trial in @trials {
    if trial.pause.phase(from).is_held() or trial.pause.phase(to).is_held() {
      trial.stalled += lost
    }
  }
}

// Whether a regrouping made up no allowance and no evidence.
spec fn is_sound_regrouping(was: Groups, new: Groups, downloads: Downloads, now: Duration) -> Bool {
  new.carries_on_from(was, now) and new.took_evidence_from(was, downloads)
}

// Regroups by the trials that are over, parts the strays from their groups, and opens new ones.
pub fn Detective.review(
  edit self,
  downloads: Downloads,
  edit groups: Groups,
  edit rng: Rng,
  now: Duration,
) -> List<Verdict> {
  claim @extends_no_pause(old self, now)
  claim is_sound_regrouping(old groups, groups, downloads, now)

  @trials.retain((paused, _) => downloads.has(paused))
  @pauses.retain(
    each => downloads.has(each.paused) and trace.slot_at(now) < each.end() + pause.weighed_slots
  )
  for _, edit trial in @trials { trial.suspects.retain(id => downloads.has(id)) }
  forget_stale(edit @split_from, downloads, now)
  forget_stale(edit @pacesetters, downloads, now)

  var verdicts = List<Verdict>()
  for _, trial in @trials {
    invariant is_sound_regrouping(old groups, groups, downloads, now)

    if trial.pause.phase(now) is not :over { continue }
    verdict = @judge(trial, downloads, groups)
    regroup(verdict, edit groups, now)
    verdicts.push(verdict)
    for id in trial.suspects {
      @schedules[groups.seats[id].group] = Schedule {
        compare_at: now + rest,
        audit_at: now + audit_interval,
      }
    }
  }

  @trials.retain((_, trial) => trial.pause.phase(now) is not :over)
  @split_groups(downloads, edit groups, now)
  part_squeezed(downloads, edit groups, now)
  @part_strays(downloads, edit groups, now)
  @open_trials(downloads, groups, edit rng, now)
  verdicts
}

// Forms a group from the paused download and those that the pause helped.
fn regroup(verdict: Verdict, edit groups: Groups, now: Duration) {
  claim groups.carries_on_from(old groups, now)
  claim every id, seat in groups.seats {
    if seat.evidence is some(evidence) {
      (old groups).seats.get(id)?.evidence == evidence or verdict.has(evidence)
    }
  }

  // The paused download's group takes in only those it helped, and those it was already with.
  claim every id, seat in groups.seats {
    if groups.includes(seat.group, verdict.pause.paused) {
      verdict.admits(id, old groups)
    } else {
      (old groups).seats.get(id) == seat
    }
  }

  paused = verdict.pause.paused
  var members = Map<DownloadId, Evidence>()
  for (id, finding) in verdict.findings {
    invariant every member, evidence in members {
      groups.seats.get(member)?.evidence == evidence or verdict.has(evidence)
    }

    invariant every member, _ in members { verdict.admits(member, groups) }

    match finding {
      :helped(evidence) => {
        members[id] = evidence
        members[paused] = evidence
      }
      :not_helped => {}

      // Without news, those that were with the paused download stay with it.
      :unclear => if groups.seats[id].group == groups.seats[paused].group {
        members[id] = groups.evidence(id)
      }
    }
  }

  if members.is_empty() { return groups.isolate(paused, now) }
  if not members.has(paused) { members[paused] = groups.evidence(paused) }
  groups.gather(members, now)
}

fn Detective.judge(self, trial: Trial, downloads: Downloads, groups: Groups) -> Verdict {
  claim result.comes_from(downloads)

  others = trial.suspects.filter(id => id != trial.pause.paused)
  Verdict {
    pause: trial.pause,
    findings: others.map(id => (id, @finding(trial, id, downloads, groups))),
  }
}

fn Detective.finding(
  self,
  trial: Trial,
  suspect: DownloadId,
  downloads: Downloads,
  groups: Groups,
) -> Finding {
  claim if result is :helped(evidence) { evidence.comes_from(downloads) }

  tried = trial.pause
  finding = tried.effect_on(suspect, downloads)
  :helped(evidence) = finding else return finding

  if @split_from.get(suspect) is some(memory)
      and groups.seats[memory.of].group == groups.seats[tried.paused].group {
    // It's known to pass through that group's queue, and to have no room for that group's share.
    if pace(downloads[suspect]) < pace(downloads[tried.paused]) * 3 / 4 { return :unclear }

    // An urgent member would be given the suspect's share, which one side's line had no room for.
    other = downloads[memory.of]
    if other.is_urgent and other.is_among_urgent_and_ordinary() { return :unclear }
  }

  // A stall of the server shortens every queue, whether or not it's shared.
  if trial.stalled.micros() > evidence.helped_fall / 3 { return :unclear }

  // Trials run side by side, so the suspect may have been helped by another one's pause.
  levels = recent_levels(downloads[suspect], tried.end())
  has_rival = @pauses.any(rival => {
    rival.paused != tried.paused
      and rival.overlaps(tried)
      and likeness.compare(recent_levels(downloads[rival.paused], tried.end()), levels)
        is :alike(percent)
      and percent >= evidence.match_percent
  })

  if has_rival { :unclear } else { finding }
}

// Moves the members that are held back by a line of their own to a new group. This waits for
// nothing, not even the end of a trial. The squeezed ones go or stay with the first witness.
fn Detective.split_groups(edit self, downloads: Downloads, edit groups: Groups, now: Duration) {
  claim is_sound_regrouping(old groups, groups, downloads, now)

  for _, roster in groups.rosters() {
    invariant is_sound_regrouping(old groups, groups, downloads, now)

    members = urgency.witnesses(roster, downloads)
    if members.size < 2 { continue }
    held_back = own_line.held_back(members.map(id => own_line.Member {
      reading: downloads[id].meter.reading,
      levels: settled_levels(downloads[id], now),
    }))

    leaver = members[held_back.find(true) else continue]
    stayer = members[held_back.find(false) else panic("some member isn't held back")]
    var leavers = Map<DownloadId, Evidence>()
    for id in roster {
      invariant every member, evidence in leavers { groups.seats.get(member)?.evidence == evidence }

      is_leaving = held_back[members.find(id) else 0]
      if is_leaving { leavers[id] = groups.evidence(id) }
      other = if is_leaving { stayer } else { leaver }
      @split_from[id] = Memory { of: other, until: now + split_memory }
    }

    if leavers.size > 1 { groups.gather(leavers, now) } else { groups.isolate(leaver, now) }
  }
}

// Takes a squeezed member out of its group if it isn't in the others' queue. An urgent member's own
// line would otherwise hold it back. Its delays are so few that it takes a whole trace to tell.
fn part_squeezed(downloads: Downloads, edit groups: Groups, now: Duration) {
  claim is_sound_regrouping(old groups, groups, downloads, now)

  (from, until) = (trace.slot_at(now) - trace.kept_slots + 1, trace.slot_at(now) - unsettled_slots)
  for _, members in groups.rosters() {
    invariant is_sound_regrouping(old groups, groups, downloads, now)

    squeezed = members.filter(id => downloads[id].standing is :squeezed)
    if squeezed.is_empty() { continue }
    first = downloads[urgency.witnesses(members, downloads)[0]].trace.levels(from, until)
    for id in squeezed {
      if own_line.queue_apart(first, downloads[id].trace.levels(from, until)) {
        groups.isolate(id, now)
      }
    }
  }
}

// Takes a member out of its group if its delays have gone their own way. This doesn't wait for a
// trial, since the group's allowance may be flooding the member's line.
fn Detective.part_strays(self, downloads: Downloads, edit groups: Groups, now: Duration) {
  claim is_sound_regrouping(old groups, groups, downloads, now)

  on_trial = @phases(now)
  for group, roster in groups.rosters() {
    invariant is_sound_regrouping(old groups, groups, downloads, now)

    members = urgency.witnesses(roster, downloads)
    is_due = @schedules.get(group) is some(schedule) and now >= schedule.compare_at
    if not is_due or on_trial.has(members[0]) { continue }

    first = settled_levels(downloads[members[0]], now)
    strays =
      members.filter(id => likeness.compare(first, settled_levels(downloads[id], now)) is :unlike)
    if strays.size * 2 > members.size {
      groups.isolate(members[0], now)
    } else {
      for id in strays { groups.isolate(id, now) }
    }
  }
}

fn Detective.open_trials(
  edit self,
  downloads: Downloads,
  groups: Groups,
  edit rng: Rng,
  now: Duration,
) {
  claim @extends_no_pause(old self, now)

  @schedules.retain((id, _) => groups.by_id.has(id))
  on_trial = @phases(now)
  var profiles = groups.rosters().map((id, members) => Profile {
    id,
    members,
    levels: settled_levels(downloads[urgency.witnesses(members, downloads)[0]], now),
    is_on_trial: on_trial.has(members[0]),
  })

  for profile in profiles {
    _ = @schedules.get_or_insert(profile.id, Schedule {
      compare_at: now + rest,
      audit_at: now + audit_interval,
    })
  }

  profiles.sort_by(profile => @schedules[profile.id].compare_at)
  var compared = 0
  for at in 0..profiles.size {
    edit schedule = @schedules[profiles[at].id]
    if compared == max_compared_at_once or now < schedule.compare_at { break }
    if profiles[at].is_on_trial { continue }
    compared += 1
    schedule.compare_at = now + comparison_interval

    others = suspected_with(profiles, at) else continue
    needs_audit = profiles[at].members.size > 1 and now >= schedule.audit_at
    if others.is_empty() and not needs_audit { continue }

    involved = [at] + others
    suspects = involved.flat_map(each => profiles[each].members)
    if steering.are_crowded(suspects.map(id => downloads[id].meter.reading)) { continue }

    for each in involved { profiles[each].is_on_trial = true }
    trial = plan_trial(suspects, downloads, edit rng, now)
    @note_pacesetter(trial, downloads, now)
    @pauses.push(trial.pause)
    @trials[trial.pause.paused] = trial
  }
}

// The paused download is one of the fastest suspects, unless it was picked for going first.
fn pick_pacesetter(trial: Trial, downloads: Downloads) -> DownloadId {
  if not downloads[trial.pause.paused].is_among_urgent_and_ordinary() { return trial.pause.paused }
  trial.suspects.max_by(id => pace(downloads[id])) else panic("a trial has suspects")
}

// A new pacesetter doesn't replace a much faster one.
fn Detective.note_pacesetter(edit self, trial: Trial, downloads: Downloads, now: Duration) {
  pacesetter = pick_pacesetter(trial, downloads)

  for id in trial.suspects {
    if pace(downloads[pacesetter]) >= @pacesetter_rate([id], downloads) * 3 / 4 {
      @pacesetters[id] = Memory { of: pacesetter, until: now + pacesetter_memory }
    }
  }
}

// Returns the positions of the groups whose delays match those of the one at `at`. Returns none if
// one of them is in a trial, since two pauses on one line could be mistaken for each other.
fn suspected_with(profiles: [Profile], at: Int) -> List<Int>? {
  var matches = List<(Int, Int)>()
  for other, profile in profiles {
    if other != at and likeness.compare(profiles[at].levels, profile.levels) is :alike(percent) {
      matches.push((other, percent))
    }
  }

  best = matches.map(((_, percent)) => percent).max() else return []
  suspects =
    matches.filter(((_, percent)) => percent >= best - match_margin).map(((other, _)) => other)
  if suspects.any(other => profiles[other].is_on_trial) { none } else { suspects }
}

// Pauses one of the faster downloads, since their pauses show best. Which one is left to chance, so
// that an odd one can't spoil every trial. A group whose urgent members go first is preferred,
// since any other pause would take those away from the squeezed ones, which can't show that it
// helped.
fn plan_trial(
  take suspects: List<DownloadId>,
  downloads: Downloads,
  edit rng: Rng,
  now: Duration,
) -> Trial {
  rates = suspects.map(id => downloads[id].meter.reading.delivered)
  weighted = List.filled_by(suspects.size, at => {
    (downloads[suspects[at]].is_among_urgent_and_ordinary(), rates[at] * rng.between(75, 100))
  })

  at = weighted.find_max_by(weight => weight) else panic("a trial has suspects")
  Trial { pause: Pause.plan(suspects[at], rates[at], rates.sum(), now), suspects }
}

// Urgency is left out of it. A group that tried to have each member keep up with an urgent download
// would push other groups off a queue that they share.
fn pace(download: Download) -> Int {
  download.equal_share else download.meter.reading.delivered_lately
}

fn settled_levels(download: Download, now: Duration) -> List<Level?> {
  recent_levels(download, trace.slot_at(now) - unsettled_slots)
}

fn recent_levels(download: Download, until: Int) -> List<Level?> {
  download.trace.levels(until - pause.weighed_slots, until)
}
