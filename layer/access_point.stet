// The access point holds packets, flags them in beacons, and sends them to tablets that are awake.
// It has no radio or clock. Its owner passes in the time and what was heard, and does the sending.

import ./beacon { BeaconBuffer, BeaconInterval }
import ./bitmap { Bitmap, TabletId, max_tablets }
import ./packet { Frame, Header, Kind, Membership, Packet, Power, Tries, Uptime }
import ./store { Refusal, SlotCount, Store }

pub data AccessPointSettings {
  // The store holds this many packets, and sets aside max_packet_size bytes for each.
  slot_count: SlotCount = 1024,
  max_packet_size: u32 = 1500,
  beacon_interval: BeaconInterval = 100ms,
  // A tablet that misses this many frames in a row is taken to be asleep.
  max_tries: Tries = 7,
}

pub data NoFreeId {}

NoFreeId is Shown {
  fn text(self) -> Text { "the access point already has {max_tablets} tablets" }
}

pub data NotJoined { tablet: TabletId }

NotJoined is Shown {
  fn text(self) -> Text { "tablet {@tablet} hasn't joined the access point" }
}

type Member { power: Power, last_arrival: Uptime, misses: Int = 0 }

pub type AccessPoint {
  pub readonly settings: AccessPointSettings,
  members: [Member?; max_tablets],
  store: Store,
  next_serial: u64,
  waiting: Bitmap,
  // For each kind, the tablets that are awake and have a packet of it, and the one last sent to.
  ready: [Bitmap; 2],
  last_served: [TabletId; 2],
}

// Sets aside all the memory that the access point will use.
pub fn AccessPoint.new(settings: AccessPointSettings = AccessPointSettings {}) -> AccessPoint {
  AccessPoint {
    settings,
    members: [none; max_tablets],
    store: Store.new(settings.slot_count, settings.max_packet_size),
    next_serial: 0,
    waiting: Bitmap.new(),
    ready: [Bitmap.new(); 2],
    last_served: [max_tablets - 1; 2],
  }
}

// Adds a tablet, which counts as asleep. It gets the lowest free id, which keeps beacons short.
pub fn AccessPoint.join(edit self, now: Uptime) -> Membership fails NoFreeId {
  tablet = @members.find_where(member => member is none) else fail NoFreeId {}
  @members[tablet] = Member { power: :asleep, last_arrival: now }
  Membership { tablet, beacon_interval: @settings.beacon_interval }
}

// Removes a tablet, and returns how many packets were dropped with it. Its id will be given out
// again, so the tablet has to stop using it.
pub fn AccessPoint.leave(edit self, tablet: TabletId) -> Int fails NotJoined {
  if @members[tablet] is none { fail NotJoined { tablet } }
  var dropped = 0
  while @store.remove_first(tablet, :call) is not none { dropped += 1 }
  while @store.remove_first(tablet, :background) is not none { dropped += 1 }
  @members[tablet] = none
  @refresh(tablet)
  dropped
}

// Returns what the access point believes of a tablet's radio, or none if it hasn't joined.
pub fn AccessPoint.power(self, tablet: TabletId) -> Power? { @members[tablet]?.power }

pub fn AccessPoint.is_holding(self, tablet: TabletId, kind: Kind) -> Bool {
  @store.has(tablet, kind)
}

// Accepts a packet for a tablet, and returns the header of any packet that was dropped to make
// room. A failure changes nothing.
pub fn AccessPoint.hold(
  edit self,
  tablet: TabletId,
  kind: Kind,
  payload: [u8],
  now: Uptime,
) -> Header? fails NotJoined | Refusal {
  edit member = @members[tablet] else fail NotJoined { tablet }
  header = Header { tablet, kind, serial: @next_serial, gap: now - member.last_arrival }
  displaced = @store.add(Packet { header, payload }, now)
  member.last_arrival = now
  @next_serial += 1

  @refresh(tablet)
  if displaced is some(dropped) { @refresh(dropped.tablet) }
  displaced
}

// Drops the oldest packet of a kind if it was accepted before the cutoff, and returns its header.
// Packets never expire by themselves, so to clear out stale ones, call this until it returns none.
pub fn AccessPoint.drop_stale(edit self, kind: Kind, cutoff: Uptime) -> Header? {
  dropped = try @store.remove_stale(kind, cutoff)
  @refresh(dropped.tablet)
  dropped
}

// Beacons are due at each multiple of the beacon interval.
pub fn AccessPoint.until_next_beacon(self, now: Uptime) -> BeaconInterval {
  interval = @settings.beacon_interval
  interval - now.micros().floor_mod(interval.micros()) * 1us
}

// Writes a beacon to be sent now at the start of `out`, and returns its size. One that's sent late
// doesn't delay the next.
pub fn AccessPoint.write_beacon(self, now: Uptime, edit out: BeaconBuffer) -> Size {
  beacon.write(@waiting, @until_next_beacon(now), edit out)
}

// Takes a tablet's notice that it has woken, or is about to doze.
pub fn AccessPoint.hear_notice(edit self, tablet: TabletId, power: Power) fails NotJoined {
  edit member = @members[tablet] else fail NotJoined { tablet }
  member.power = power
  member.misses = 0
  @refresh(tablet)
}

// Returns what to send now. Its packet stays in the store until `frame_sent` is told that it was
// acknowledged.
pub fn AccessPoint.next_frame(self) -> Frame? {
  kind: Kind = if @ready[Int(Kind.call)].first() is none { :background } else { :call }
  ready = @ready[Int(kind)]
  tablet = try (ready.first_after(@last_served[Int(kind)]) else ready.first())
  held = @store.first(tablet, kind) else panic("a tablet that's ready has a packet")
  has_more = @store.has_several(tablet, kind) or (kind is :call and @store.has(tablet, :background))
  Frame { header: held.header, payload: held.payload, has_more }
}

// Records how the sending of a frame ended. It's fine if its packet has been dropped meanwhile.
pub fn AccessPoint.frame_sent(edit self, header: Header, was_acknowledged: Bool) {
  Header { tablet, kind, serial, .. } = header
  edit member = @members[tablet] else return
  @last_served[Int(kind)] = tablet
  if was_acknowledged {
    member.misses = 0
    if @store.first(tablet, kind)?.header.serial == serial { _ = @store.remove_first(tablet, kind) }
  } else if member.misses + 1 < @settings.max_tries {
    member.misses += 1
  } else {
    member.power = :asleep
  }

  @refresh(tablet)
}

// Brings a tablet's bits up to date, after any change to its packets or its power.
fn AccessPoint.refresh(edit self, tablet: TabletId) {
  has_call = @store.has(tablet, :call)
  has_background = @store.has(tablet, :background)
  is_awake = @power(tablet) == :awake
  @waiting.set(tablet, has_call or has_background)
  @ready[Int(Kind.call)].set(tablet, has_call and is_awake)
  @ready[Int(Kind.background)].set(tablet, has_background and is_awake)
}
