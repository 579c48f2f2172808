import dozemail {
  AccessPoint, AccessPointSettings, Beacon, DropReason, Dropped, Frame, Network, NetworkSettings,
  Notice, Power, Tablet, TabletId, Uptime,
}

pub fn with_tablets(
  count: Int,
  settings: AccessPointSettings = AccessPointSettings {},
) -> AccessPoint {
  var access_point = AccessPoint.new(1, settings)
  for _ in 0..count { _ = access_point.join(0s) }
  access_point
}

pub fn network_of(count: Int, slot_count: Int, seed: Int = 0) -> Network {
  access_point = AccessPointSettings { slot_count, max_packet_size: 16 }
  var network = Network.new(NetworkSettings { access_point, seed })
  for _ in 0..count { _ = network.add_tablet() }
  network
}

pub fn beacon_bytes(edit access_point: AccessPoint, now: Uptime) -> List<u8> {
  var buffer = [u8(0); dozemail.max_beacon_size]
  size = access_point.write_beacon(now, edit buffer)
  copy buffer[..size]
}

// Writes a beacon, and returns its size and the tablets that it flags.
pub fn beacon(edit access_point: AccessPoint, now: Uptime) -> (Int, List<Int>) {
  bytes = beacon_bytes(edit access_point, now)
  heard = Beacon.read(bytes)
  (bytes.size, List.filled_by(dozemail.max_tablets, id => id).filter(id => heard.flags(id)))
}

pub fn carry_beacon(edit access_point: AccessPoint, edit tablet: Tablet, now: Uptime) {
  tablet.hear_beacon(Beacon.read(beacon_bytes(edit access_point, now)), now)
}

pub fn carry_notice(edit access_point: AccessPoint, edit tablet: Tablet, now: Uptime) {
  notice = tablet.next_notice() else panic("the tablet has no notice")
  access_point.hear_notice(tablet.membership.tablet, notice)
  tablet.notice_sent(notice, was_acknowledged: true, now: now)
}

// Gives an access point from `with_tablets` a notice from the first tablet to have had this id.
pub fn notify(edit access_point: AccessPoint, tablet: TabletId, power: Power) {
  access_point.hear_notice(tablet, Notice { identity: 1, membership_number: u64(tablet), power })
}

// Sends and acknowledges all that can be sent, and returns what `describe` makes of each frame.
pub fn drain<T: Owned>(
  edit access_point: AccessPoint,
  now: Uptime,
  describe: fn(Frame) -> T,
) -> List<T> {
  var sent = List<T>()
  while access_point.next_frame(now) is some(frame) {
    sent.push(describe(frame))
    access_point.frame_sent(frame.header, was_acknowledged: true, now: now)
  }

  sent
}

pub fn report(answer: Dropped?) -> (u64, DropReason)? {
  answer.map(dropped => (dropped.header.serial, dropped.reason))
}
