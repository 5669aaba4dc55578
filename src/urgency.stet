// An urgent member squeezes the others in its group down to about a block a second. Their delays
// and losses are then too few to go by, so it has to stand for them.
import ./download { Download, DownloadId, Downloads }
import ./meter { Reading }
import ./steering

fn is_heard_urgent(download: Download) -> Bool {
  download.is_urgent and steering.is_heard(download.meter.reading)
}

// The fastest urgent member, unless each is silent or itself too slow to go by.
pub fn leader(members: [DownloadId], downloads: Downloads) -> DownloadId? {
  members
    .filter(id => is_heard_urgent(downloads[id]))
    .filter(id => not steering.are_crowded([downloads[id].meter.reading]))
    .max_by(id => downloads[id].meter.reading.delivered_lately)
}

// Notes the members' equal share, and who is squeezed. Once no urgent member is left to hear from,
// the squeezed ones start afresh, or they'd be taken for a crowd and need ten seconds to fill the
// line.
pub fn review(members: [DownloadId], edit downloads: Downloads) {
  leaders_silence = leader(members, downloads).map(id => downloads[id].meter.reading.silent_for)

  // What a leader leaves unused as it falls silent mustn't cost the others their fresh start.
  if leaders_silence is some(silence) and silence > 0s { return }

  share = equal_share(members, downloads)
  for id in members {
    edit download = downloads[id]
    if share is none and download.is_squeezed and download.equal_share is some(rate) {
      download.meter.start_afresh(rate)
    }

    is_slow = download.meter.reading.delivered < steering.crowded_rate
    download.is_squeezed = leaders_silence is not none and is_slow and not download.is_urgent
    download.equal_share = share
  }
}

// What each busy member would get if none were urgent. Returns none if nobody is going first.
fn equal_share(members: [DownloadId], downloads: Downloads) -> Int? {
  if not members.any(id => is_heard_urgent(downloads[id])) { return none }
  if members.all(id => downloads[id].is_urgent) { return none }
  busy = members.filter(id => downloads[id].is_urgent or not downloads[id].is_idle())
  busy.sum(id => downloads[id].meter.reading.delivered_lately) / busy.size
}

// A squeezed member's reading has its own rates, and its leader's view of their line.
pub fn readings(members: [DownloadId], downloads: Downloads) -> List<Reading> {
  its_leader = leader(members, downloads)
  members.map(id => {
    own = downloads[id].meter.reading
    lender = its_leader else return own
    if not downloads[id].is_squeezed { return own }
    Reading {
      ..downloads[lender].meter.reading,
      delivered: own.delivered,
      resent: own.resent,
      delivered_lately: own.delivered_lately,
      resent_lately: own.resent_lately,
    }
  })
}
