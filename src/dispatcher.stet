// Decides what's sent to whom, and when. It uses no ports, and times count from the server's start.
import random { Rng }
import ./download { Download, DownloadId }
import ./groups { Groups }
import ./steering
import ./wire { Ack }

const steering_interval = 100ms

pub data Parcel { to: DownloadId, block: Size }

pub type Dispatcher {
  pub readonly downloads: Map<DownloadId, Download> = Map(),
  pub readonly groups: Groups = Groups(),
  started: Int = 0,
  rng: Rng,
  steer_at: Duration = 0s,
}

pub fn Dispatcher.new(seed: Int) -> Dispatcher { Dispatcher { rng: random.new(seed) } }

pub fn Dispatcher.start(edit self, block_count: Size, now: Duration) -> DownloadId {
  @started += 1
  id = DownloadId(@started)
  @groups.add(id, now)
  @downloads[id] = Download(block_count, now)
  id
}

pub fn Dispatcher.end(edit self, id: DownloadId) {
  @downloads.swap_remove(id)
  @groups.remove(id)
}

pub fn Dispatcher.acknowledge(edit self, id: DownloadId, ack: Ack, now: Duration) {
  @downloads[id].acknowledge(ack, now)
}

// The downloads that are complete, or whose callers have gone.
pub fn Dispatcher.finished(self, now: Duration) -> List<DownloadId> {
  @downloads.filter_map((id, download) => {
    if download.ledger.is_complete() or download.is_abandoned(now) { id } else { none }
  })
}

// Brings the allowances up to date with what has been measured. Call it at every turn.
pub fn Dispatcher.adjust(edit self, now: Duration) {
  if now < @steer_at { return }
  @steer_at = now + steering_interval
  for group, members in @groups.rosters() {
    for id in members { @downloads[id].meter.take_reading(now) }
    readings = members.map(id => @downloads[id].meter.reading)
    wandering = @groups.wandering_aim(group, edit @rng, now)
    aim = if steering.needs_draining(readings) { steering.draining_aim } else { wandering }
    @groups.set_rate(group, steering.next_rate(readings, aim), now)
  }
}

// Returns the blocks to send now, and charges each to its download's group.
pub fn Dispatcher.dispatch(edit self, now: Duration) -> List<Parcel> {
  var parcels = List<Parcel>()
  @groups.earn(now)
  for group, members in @groups.rosters() {
    var passes = 0  // how many members in a row had nothing to send
    while passes < members.size and @groups.next_in_turn(group, members) is some(id) {
      if @downloads[id].send_next(now) is some(block) {
        @groups.charge(id)
        parcels.push(Parcel { to: id, block })
        passes = 0
      } else {
        passes += 1
      }
    }
  }

  parcels
}
