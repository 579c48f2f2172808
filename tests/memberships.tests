// Tablets that keep running after they've been removed, while their ids are given out again.

import dozemail {
  AccessPoint, AccessPointSettings, Beacon, Header, Kind, NotJoined, Power, Tablet, Uptime,
}
import random { Rng }
import ./helpers { carry_beacon, carry_notice }

test "a removed tablet can't fetch or hold up the call of the next one with its id" {
  var access_point = AccessPoint.new(identity: 1)
  var removed = Tablet.new(access_point.join(0s), 0s)
  _ = access_point.leave(0)
  var newcomer = Tablet.new(access_point.join(0s), 0s)
  expect removed.membership.tablet == 0 and newcomer.membership.tablet == 0
  _ = access_point.hold(0, :call, "ring", 0s)
  carry_beacon(edit access_point, edit removed, 100ms)
  carry_beacon(edit access_point, edit newcomer, 100ms)

  expect removed.phase == :waking
  expect carry_notice(edit access_point, edit removed, 101ms) fails NotJoined { tablet: 0 }
  expect access_point.power(0) == :asleep and access_point.next_frame(101ms) is none
  carry_notice(edit access_point, edit newcomer, 101ms)
  expect access_point.next_frame(101ms) is not none

  removed.hear_beacon(Beacon { identity: 1, until_next: 98ms, offset: 0, slice: [] }, 102ms)
  expect removed.phase == :leaving
  expect carry_notice(edit access_point, edit removed, 102ms) fails NotJoined { tablet: 0 }

  frame = try access_point.next_frame(103ms)
  expect removed.hear_frame(frame, 103ms) == :for_another
  expect newcomer.hear_frame(frame, 103ms) == :fresh
}

test "a frame that's on its way to a removed tablet does nothing to the next one with its id" {
  var access_point = AccessPoint.new(1, AccessPointSettings { max_tries: 1 })
  var removed = Tablet.new(access_point.join(0s), 0s)
  _ = access_point.hold(0, :call, "ring", 0s)
  carry_beacon(edit access_point, edit removed, 0s)
  carry_notice(edit access_point, edit removed, 1ms)
  sender = copy access_point
  in_flight = try sender.next_frame(1ms)

  _ = access_point.leave(0)
  var newcomer = Tablet.new(access_point.join(2ms), 2ms)
  _ = access_point.hold(0, :background, "news", 2ms)
  carry_beacon(edit access_point, edit newcomer, 100ms)
  carry_notice(edit access_point, edit newcomer, 101ms)

  expect newcomer.hear_frame(in_flight, 102ms) == :for_another
  access_point.frame_sent(in_flight.header, was_acknowledged: false, now: 102ms)
  expect access_point.power(0) == :awake
}

// Every tablet that has ever joined stays in range, and hears every frame. A packet's payload is
// the position in `tablets` of the one that it was accepted for.
data House {
  access_point: AccessPoint,
  // The access point as it was when it offered the frame that's now on its way.
  sender: AccessPoint,
  tablets: List<Tablet> = [],
  // For each id that's in use, its tablet's position.
  owners: Map<Int, Int> = Map(),
  delivered: Int = 0,
}

fn House.is_member(self, position: Int) -> Bool {
  @owners.get(@tablets[position].membership.tablet) == position
}

// Who the access point takes to be awake, and what it would send next.
fn House.beliefs(self) -> (Power?, Power?, Header?) {
  (@access_point.power(0), @access_point.power(1), @access_point.next_frame(0s)?.header)
}

fn House.leave_or_join(edit self, id: Int) {
  if @owners.swap_remove(id) is not none {
    _ = @access_point.leave(id)
  } else {
    membership = @access_point.join(0s)
    @owners[membership.tablet] = @tablets.size
    @tablets.push(Tablet.new(membership, 0s))
  }
}

fn House.let_speak(edit self, position: Int) {
  carry_beacon(edit @access_point, edit @tablets[position], 0s)
  if @tablets[position].next_notice() is none { return }
  if @is_member(position) {
    carry_notice(edit @access_point, edit @tablets[position], 0s)
  } else {
    before = @beliefs()
    expect carry_notice(edit @access_point, edit @tablets[position], 0s) fails NotJoined { .. }
    expect @beliefs() == before
  }
}

// Ends the sending of one frame and starts the next, so other steps happen while it's on its way.
fn House.send(edit self, was_acknowledged: Bool) {
  if @sender.next_frame(0s) is some(frame) {
    owner = Int(frame.payload[0])
    for position in 0..@tablets.size {
      before = copy @tablets[position]
      reception = @tablets[position].hear_frame(frame, 0s)
      expect (reception is :for_another) == (position != owner)
      expect position == owner or @tablets[position] == before
      if reception is :fresh { @delivered += 1 }
    }

    before = @beliefs()
    @access_point.frame_sent(frame.header, was_acknowledged, 0s)
    expect @is_member(owner) or @beliefs() == before
  }

  @sender = @access_point
}

fn House.take_random_step(edit self, edit rng: Rng) {
  id = rng.below(2)
  match rng.below(7) {
    0..=1 => @leave_or_join(id)
    2..=3 => if @owners.get(id) is some(owner) {
      _ = @access_point.hold(id, Kind.all[rng.below(2)], [u8(owner)], 0s)
    }
    4..=5 => @let_speak(@tablets.size - 1 - rng.below(min(@tablets.size, 4)))
    else => @send(rng.chance(0.5))
  }
}

test "however ids are passed on, only a packet's own tablet takes it, and only members are heard" {
  access_point = AccessPoint.new(1, AccessPointSettings { slot_count: 32, max_packet_size: 1 })
  var house = House { access_point, sender: access_point }, rng = random.new(each(0..8))
  house.leave_or_join(0)
  while house.tablets.size < 256 { house.take_random_step(edit rng) }
  expect house.delivered > 10
}
