// The access point holds packets, flags them in beacons, and sends them to tablets that are awake.
// It has no radio or clock. Its owner passes in the time and what was heard, and does the sending.

import ./beacon { BeaconBuffer, BeaconInterval }
import ./bitmap { Bitmap, TabletId, max_tablets }
import ./packet { Header, Kind, Membership, Packet, Power, Uptime }
import ./store { Refusal, SlotCount, Store }

pub data AccessPointSettings {
  // The store holds this many packets, and sets aside max_packet_size bytes for each.
  slot_count: SlotCount = 1024,
  max_packet_size: u32 = 1500,
  beacon_interval: BeaconInterval = 100ms,
}

pub data NoFreeId {}

NoFreeId is Shown {
  fn text(self) -> Text { "the access point already has {max_tablets} tablets" }
}

pub data NotJoined { tablet: TabletId }

NotJoined is Shown {
  fn text(self) -> Text { "tablet {@tablet} hasn't joined the access point" }
}

type Member { power: Power, last_arrival: Uptime }

pub type AccessPoint {
  pub readonly settings: AccessPointSettings,
  members: [Member?; max_tablets],
  store: Store,
  next_serial: u64,
  waiting: Bitmap,
}

// Sets aside all the memory that the access point will use.
pub fn AccessPoint.new(settings: AccessPointSettings = AccessPointSettings {}) -> AccessPoint {
  AccessPoint {
    settings,
    members: [none; max_tablets],
    store: Store.new(settings.slot_count, settings.max_packet_size),
    next_serial: 0,
    waiting: Bitmap.new(),
  }
}

// Adds a tablet, which counts as asleep. It gets the lowest free id, which keeps beacons short.
pub fn AccessPoint.join(edit self, now: Uptime) -> Membership fails NoFreeId {
  tablet = @members.find_where(member => member is none) else fail NoFreeId {}
  @members[tablet] = Member { power: :asleep, last_arrival: now }
  Membership { tablet, beacon_interval: @settings.beacon_interval }
}

// Returns what the access point believes of a tablet's radio, or none if it hasn't joined.
pub fn AccessPoint.power(self, tablet: TabletId) -> Power? { @members[tablet]?.power }

pub fn AccessPoint.is_holding(self, tablet: TabletId, kind: Kind) -> Bool {
  @store.has(tablet, kind)
}

// Accepts a packet for a tablet, and returns the header of any packet that was dropped to make
// room. A failure changes nothing.
pub fn AccessPoint.hold(
  edit self,
  tablet: TabletId,
  kind: Kind,
  payload: [u8],
  now: Uptime,
) -> Header? fails NotJoined | Refusal {
  edit member = @members[tablet] else fail NotJoined { tablet }
  header = Header { tablet, kind, serial: @next_serial, gap: now - member.last_arrival }
  displaced = @store.add(Packet { header, payload }, now)
  member.last_arrival = now
  @next_serial += 1

  @refresh(tablet)
  if displaced is some(dropped) { @refresh(dropped.tablet) }
  displaced
}

// Beacons are due at each multiple of the beacon interval.
pub fn AccessPoint.until_next_beacon(self, now: Uptime) -> BeaconInterval {
  interval = @settings.beacon_interval
  interval - now.micros().floor_mod(interval.micros()) * 1us
}

// Writes a beacon to be sent now at the start of `out`, and returns its size. One that's sent late
// doesn't delay the next.
pub fn AccessPoint.write_beacon(self, now: Uptime, edit out: BeaconBuffer) -> Size {
  beacon.write(@waiting, @until_next_beacon(now), edit out)
}

fn AccessPoint.refresh(edit self, tablet: TabletId) {
  @waiting.set(tablet, @store.has(tablet, :call) or @store.has(tablet, :background))
}
