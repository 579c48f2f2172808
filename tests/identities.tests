// Tablets that hear an access point other than their own, as after a restart or next door.

import dozemail { AccessPoint, Beacon, Header, Kind, NotJoined, Tablet, Uptime }
import ./helpers { beacon, beacon_bytes, carry_beacon, carry_notice }

// Returns a tablet of the first access point that has a wake notice to send, and its first frame.
fn tablet_from_before_a_restart() -> (Tablet, Header) {
  var access_point = AccessPoint.new(identity: 1)
  var tablet = Tablet.new(access_point.join(0s), 0s)
  _ = access_point.hold(0, :call, "ring", 0s)
  carry_beacon(edit access_point, edit tablet, 0s)
  carry_notice(edit access_point, edit tablet, 1ms)
  frame = access_point.next_frame(2ms) else panic("a call is waiting")
  header = frame.header
  expect tablet.hear_frame(frame, 2ms) == :fresh and header.serial == 0
  access_point.frame_sent(header, was_acknowledged: true, now: 2ms)

  _ = access_point.hold(0, :call, "voice", 50ms)
  carry_beacon(edit access_point, edit tablet, 100ms)
  expect tablet.next_notice()?.power == :awake
  (tablet, header)
}

// Returns the second access point, which holds a packet of each kind, and the tablet they're for.
fn replacement_with_mail() -> (AccessPoint, Tablet) {
  var access_point = AccessPoint.new(identity: 2)
  var tablet = Tablet.new(access_point.join(0s), 0s)
  expect tablet.membership.identity == 2 and tablet.membership.tablet == 0
  for kind in Kind.all { _ = access_point.hold(0, kind, "private", 50ms) }
  carry_beacon(edit access_point, edit tablet, 100ms)
  (access_point, tablet)
}

test "an access point refuses a notice that's meant for another" {
  var edith = tablet_from_before_a_restart().0, replacement = replacement_with_mail().0
  expect carry_notice(edit replacement, edit edith, 101ms) fails NotJoined { tablet: 0 }
  expect replacement.power(0) == :asleep
}

test "reporting another access point's frame as sent neither removes a packet nor counts as a miss" {
  (_, header) = tablet_from_before_a_restart()
  var (replacement, walter) = replacement_with_mail()
  carry_notice(edit replacement, edit walter, 101ms)
  was_acknowledged = each(true, false)
  for _ in 0..7 { replacement.frame_sent(header, was_acknowledged, 102ms) }
  expect replacement.next_frame(102ms)?.header.serial == 0
}

test "a tablet that kept running takes none of the mail of the replacement's first tablet" {
  (before, _) = tablet_from_before_a_restart()
  var (replacement, walter) = replacement_with_mail()
  var edith = copy before
  carry_notice(edit replacement, edit walter, 101ms)
  for kind in Kind.all {
    frame = try replacement.next_frame(102ms)
    expect edith.hear_frame(frame, 102ms) == :for_another and edith == before
    expect walter.hear_frame(frame, 102ms) == :fresh and frame.header.kind == kind
    replacement.frame_sent(frame.header, was_acknowledged: true, now: 102ms)
  }
}

type Neighbor = absent | idle | busy

// A tablet misses its own beacon at 9s, and is called at 60s. Returns when it starts its wake
// notice, and each millisecond until then in which its radio is on.
fn wake_for_a_call(neighbor: Neighbor) -> (Uptime?, List<Uptime>) {
  var own = AccessPoint.new(identity: 1), other = AccessPoint.new(identity: 2)
  var tablet = Tablet.new(own.join(0s), 0s), radio_on = List<Uptime>()
  expect other.join(0s).tablet == tablet.membership.tablet
  if neighbor is :busy { _ = other.hold(0, :call, "ring", 0s) }

  for step in 0..62_000 {
    now = step * 1ms
    if now == 60s { _ = own.hold(0, :call, "ring", now) }
    tablet.tick(now)
    if not tablet.is_radio_on() { continue }
    if now % 100ms == 0s and now != 9s { carry_beacon(edit own, edit tablet, now) }
    if now % 100ms == 50ms and neighbor is not :absent {
      // The neighbor's clock is 50ms behind.
      tablet.hear_beacon(Beacon.read(beacon_bytes(edit other, now - 50ms)), now)
    }

    if tablet.next_notice()?.power == :awake { return (now, radio_on) }
    if tablet.is_radio_on() { radio_on.push(now) }
  }

  (none, radio_on)
}

test "a neighbor's beacons change neither when a tablet rings nor when its radio is on" {
  (woke, radio_on) = wake_for_a_call(each(Neighbor.all))
  expect woke == 60.4s
  expect radio_on == wake_for_a_call(:absent).1
}

// Runs a tablet for a minute, and returns each millisecond in which its radio is on.
fn minute_beside(
  edit other: AccessPoint,
  edit tablet: Tablet,
  is_in_earshot: Bool,
) -> List<Uptime> {
  var radio_on = List<Uptime>()
  for step in 0..60_000 {
    now = step * 1ms
    tablet.tick(now)
    if is_in_earshot and now % 100ms == 0s and tablet.is_radio_on() {
      carry_beacon(edit other, edit tablet, now)
    }

    expect tablet.next_notice() is none
    if tablet.is_radio_on() { radio_on.push(now) }
  }

  radio_on
}

test "a tablet that hears only another access point is as if out of range, until it joins that one" {
  var first = AccessPoint.new(identity: 1), second = AccessPoint.new(identity: 2)
  _ = second.hold(second.join(0s).tablet, :background, "news", 0s)
  membership = first.join(0s)
  expect membership.tablet == 0 and beacon(edit second, 0s).1 == [0]

  var stray = Tablet.new(membership, 0s), alone = Tablet.new(membership, 0s)
  radio_on = minute_beside(edit second, edit stray, is_in_earshot: true)
  expect radio_on == minute_beside(edit second, edit alone, is_in_earshot: false)
  expect radio_on.size * 1ms == 5.72s

  var joined = Tablet.new(second.join(60s), 60s)
  expect joined.membership.tablet == 1
  _ = second.hold(1, :call, "ring", 60s)
  expect beacon(edit second, 60s).1 == [0, 1]
  carry_beacon(edit second, edit joined, 60s)
  carry_notice(edit second, edit joined, 60s)
  expect joined.hear_frame(try second.next_frame(60s), 60s) == :fresh
}
