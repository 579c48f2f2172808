// Tablets that keep running after they've been removed, while their ids are given out again.

import dozemail { AccessPoint, AccessPointSettings, Beacon, NotJoined, Tablet, Uptime }

fn carry_beacon(access_point: AccessPoint, edit tablet: Tablet, now: Uptime) {
  var buffer = [u8(0); dozemail.max_beacon_size]
  size = access_point.write_beacon(now, edit buffer)
  tablet.hear_beacon(Beacon.read(buffer[..size]), now)
}

fn carry_notice(edit access_point: AccessPoint, edit tablet: Tablet, now: Uptime) {
  notice = tablet.next_notice() else panic("the tablet has no notice")
  access_point.hear_notice(tablet.membership.tablet, notice)
  tablet.notice_sent(notice, was_acknowledged: true, now: now)
}

test "a removed tablet can't fetch or hold up the call of the next one with its id" {
  var access_point = AccessPoint.new()
  var removed = Tablet.new(access_point.join(0s), 0s)
  _ = access_point.leave(0)
  var newcomer = Tablet.new(access_point.join(0s), 0s)
  expect removed.membership.tablet == 0 and newcomer.membership.tablet == 0
  _ = access_point.hold(0, :call, "ring", 0s)
  carry_beacon(access_point, edit removed, 100ms)
  carry_beacon(access_point, edit newcomer, 100ms)

  expect removed.phase == :waking
  expect carry_notice(edit access_point, edit removed, 101ms) fails NotJoined { tablet: 0 }
  expect access_point.power(0) == :asleep and access_point.next_frame() is none
  carry_notice(edit access_point, edit newcomer, 101ms)
  expect access_point.next_frame() is not none

  removed.hear_beacon(Beacon { until_next: 98ms, offset: 0, slice: [] }, 102ms)
  expect removed.phase == :leaving
  expect carry_notice(edit access_point, edit removed, 102ms) fails NotJoined { tablet: 0 }

  frame = try access_point.next_frame()
  expect removed.hear_frame(frame, 103ms) == :for_another
  expect newcomer.hear_frame(frame, 103ms) == :fresh
}

test "a frame that's on its way to a removed tablet does nothing to the next one with its id" {
  var access_point = AccessPoint.new(AccessPointSettings { max_tries: 1 })
  var removed = Tablet.new(access_point.join(0s), 0s)
  _ = access_point.hold(0, :call, "ring", 0s)
  carry_beacon(access_point, edit removed, 0s)
  carry_notice(edit access_point, edit removed, 1ms)
  sender = copy access_point
  in_flight = try sender.next_frame()

  _ = access_point.leave(0)
  var newcomer = Tablet.new(access_point.join(2ms), 2ms)
  _ = access_point.hold(0, :background, "news", 2ms)
  carry_beacon(access_point, edit newcomer, 100ms)
  carry_notice(edit access_point, edit newcomer, 101ms)

  expect newcomer.hear_frame(in_flight, 102ms) == :for_another
  access_point.frame_sent(in_flight.header, was_acknowledged: false)
  expect access_point.power(0) == :awake
}
