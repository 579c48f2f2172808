import dozemail {
  AccessPoint, AccessPointSettings, Beacon, DropReason, Dropped, Notice, Tablet, Uptime,
}

pub fn with_tablets(
  count: Int,
  settings: AccessPointSettings = AccessPointSettings {},
) -> AccessPoint {
  var access_point = AccessPoint.new(1, settings)
  for _ in 0..count { _ = access_point.join(0s) }
  access_point
}

// Writes a beacon, and returns its size and the tablets that it flags.
pub fn beacon(edit access_point: AccessPoint, now: Uptime) -> (Int, List<Int>) {
  var out = [u8(0); dozemail.max_beacon_size]
  size = access_point.write_beacon(now, edit out)
  heard = Beacon.read(out[..size])
  (size, List.filled_by(dozemail.max_tablets, id => id).filter(id => heard.flags(id)))
}

pub fn carry_beacon(edit access_point: AccessPoint, edit tablet: Tablet, now: Uptime) {
  var buffer = [u8(0); dozemail.max_beacon_size]
  size = access_point.write_beacon(now, edit buffer)
  tablet.hear_beacon(Beacon.read(buffer[..size]), now)
}

pub fn carry_notice(edit access_point: AccessPoint, edit tablet: Tablet, now: Uptime) {
  notice = tablet.next_notice() else panic("the tablet has no notice")
  access_point.hear_notice(tablet.membership.tablet, notice)
  tablet.notice_sent(notice, was_acknowledged: true, now: now)
}

pub fn wake_first_tablet(edit access_point: AccessPoint) {
  access_point.hear_notice(0, Notice { identity: 1, membership_number: 0, power: :awake })
}

pub fn report(answer: Dropped?) -> (u64, DropReason)? {
  answer.map(dropped => (dropped.header.serial, dropped.reason))
}
