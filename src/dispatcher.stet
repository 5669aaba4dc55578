// Decides what's sent to whom, and when. It uses no ports, and times count from the server's start.
import ./download { Download, DownloadId }
import ./groups { Groups }
import ./wire { Ack }

pub data Parcel { to: DownloadId, block: Size }

pub type Dispatcher {
  pub readonly downloads: Map<DownloadId, Download> = Map(),
  pub readonly groups: Groups = Groups(),
  started: Int = 0,
}

pub fn Dispatcher.new() -> Dispatcher { Dispatcher {} }

pub fn Dispatcher.start(edit self, block_count: Size, now: Duration) -> DownloadId {
  @started += 1
  id = DownloadId(@started)
  @groups.add(id, now)
  @downloads[id] = Download(block_count, now)
  id
}

pub fn Dispatcher.end(edit self, id: DownloadId) {
  @downloads.swap_remove(id)
  @groups.remove(id)
}

pub fn Dispatcher.acknowledge(edit self, id: DownloadId, ack: Ack, now: Duration) {
  @downloads[id].acknowledge(ack, now)
}

// The downloads that are complete, or whose callers have gone.
pub fn Dispatcher.finished(self, now: Duration) -> List<DownloadId> {
  @downloads.filter_map((id, download) => {
    if download.ledger.is_complete() or download.is_abandoned(now) { id } else { none }
  })
}

// Returns the blocks to send now, and charges each to its download's group.
pub fn Dispatcher.dispatch(edit self, now: Duration) -> List<Parcel> {
  var parcels = List<Parcel>()
  @groups.earn(now)
  for group, members in @groups.rosters() {
    var passes = 0  // how many members in a row had nothing to send
    while passes < members.size and @groups.next_in_turn(group, members) is some(id) {
      if @downloads[id].send_next(now) is some(block) {
        @groups.charge(id)
        parcels.push(Parcel { to: id, block })
        passes = 0
      } else {
        passes += 1
      }
    }
  }

  parcels
}
