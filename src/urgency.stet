// An urgent member squeezes the others in its group down to about a block a second. Their delays
// and losses are then too few to go by, so it has to stand for them.
import ./download { Download, DownloadId, Downloads }
import ./pause { Phase }
import ./reading { Reading }
import ./steering

// Where a member stands toward its group's urgent members. It's level if it's one, or there are
// none.
pub type Standing = level | catching_up | behind | squeezed

// How long a squeezed member may go without a block. A trial needs one on each side of its pause,
// to show whether the member is on another line.
pub fn longest_gap(phase: Phase?) -> Duration {
  if phase is some(:filling | :holding | :pausing) { 300ms } else { steering.longest_gap }
}

// Leaves out those that have fallen silent.
fn urgent_members(members: [DownloadId], downloads: Downloads) -> List<DownloadId> {
  members.filter(id => downloads[id].is_urgent and steering.is_heard(downloads[id].meter.reading))
}

// The fastest urgent member. A crowded group has none, since no pause would ever check it.
fn leader(members: [DownloadId], downloads: Downloads) -> Reading? {
  urgent = urgent_members(members, downloads).map(id => downloads[id].meter.reading)
  fastest = try urgent.max_by(reading => reading.delivered_lately)
  everyone = members.map(id => downloads[id].meter.reading)
  if steering.are_crowded([fastest]) or steering.are_crowded(everyone) { none } else { fastest }
}

// Notes the members' equal share, and their standings. Once no urgent member is left to hear from,
// the squeezed ones start afresh, or they'd be taken for a crowd and need ten seconds to fill the
// line.
pub fn review(members: [DownloadId], edit downloads: Downloads) {
  urgent = urgent_members(members, downloads)

  // What they leave unused as they fall silent mustn't cost the others their fresh start.
  if urgent.size > 0 and urgent.all(id => downloads[id].meter.reading.silent_for > 0s) { return }

  is_led = leader(members, downloads) is not none
  is_mixed = urgent.size > 0 and members.any(id => not downloads[id].is_urgent)
  share = if is_mixed { some(equal_share(members, downloads)) } else { none }
  for id in members {
    edit download = downloads[id]
    if urgent.is_empty() and download.standing is :squeezed and download.equal_share is some(rate) {
      download.meter.start_afresh(rate)
    }

    download.standing = if share is some(rate) {
      next_standing(download, rate, is_led)
    } else {
      :level
    }

    download.equal_share = share
  }
}

fn next_standing(download: Download, share: Int, is_led: Bool) -> Standing {
  if download.is_urgent { return :level }

  // A slow shop can match head office's queue. Only an equal share shows that its own line holds it
  // back, so a slower member is brought up to one before it has to give way.
  reading = download.meter.reading
  has_given_way = download.standing is :behind | :squeezed
  if not has_given_way and reading.delivered_lately < share * 9 / 10 { return :catching_up }

  is_slow = min(reading.delivered, reading.delivered_lately) < steering.crowded_rate
  if is_led and is_slow { :squeezed } else { :behind }
}

// What each busy member would get if none were urgent.
fn equal_share(members: [DownloadId], downloads: Downloads) -> Int {
  busy = members.filter(id => downloads[id].is_urgent or not downloads[id].is_idle())
  busy.sum(id => downloads[id].meter.reading.delivered_lately) / busy.size
}

// A squeezed member's reading has its own rates, and its leader's view of their line.
pub fn readings(members: [DownloadId], downloads: Downloads) -> List<Reading> {
  its_leader = leader(members, downloads)
  members.map(id => {
    own = downloads[id].meter.reading
    lent = its_leader else return own
    if downloads[id].standing is not :squeezed { return own }
    Reading {
      ..lent,
      delivered: own.delivered,
      resent: own.resent,
      delivered_lately: own.delivered_lately,
      resent_lately: own.resent_lately,
    }
  })
}

// The members whose delays and losses say which line they're on. The others are compared with the
// first, and it stands for the squeezed ones. So it's an urgent one if there is any, since the rest
// have ever fewer delays, and may be another shop's.
pub fn witnesses(members: [DownloadId], downloads: Downloads) -> List<DownloadId> {
  urgent = urgent_members(members, downloads)
  others = members.filter(id => not urgent.has(id) and downloads[id].standing is not :squeezed)
  if urgent.is_empty() and others.is_empty() { members } else { urgent + others }
}
