// Packets that expire, and how the access point's owner is told of them.

import dozemail { AccessPoint, AccessPointSettings, Lifetime, Network, NotJoined, Uptime }
import ./helpers { beacon, drain, notify, report, with_tablets }

// Collects all that has expired, and returns the serials.
fn collect(edit access_point: AccessPoint, now: Uptime) -> List<u64> {
  var serials = List<u64>()
  while access_point.collect_expired(now) is some(header) { serials.push(header.serial) }
  serials
}

expect Lifetime.of(0s) is none and Lifetime.of(-1us) is none and Lifetime.of(1us) == 1us

test "a full store gives up its expired packets before it displaces any" {
  var access_point = with_tablets(2, AccessPointSettings { slot_count: 3 })
  _ = access_point.hold(0, :background, "news", 0s)
  for _ in 0..2 {
    _ = access_point.hold(0, :call, "voice", 0s, lifetime: 100ms)
  }

  var sooner = copy access_point
  expect report(sooner.hold(1, :background, "news", 99ms)) == (0, :displaced)

  expect report(access_point.hold(1, :background, "news", 100ms)) == (1, :expired)
  expect report(access_point.hold(1, :background, "news", 100ms)) == (2, :expired)
  expect report(access_point.hold(1, :background, "news", 100ms)) == (3, :displaced)
  expect collect(edit access_point, 100ms) == []
}

test "a lifetime that runs past the end of the clock never passes" {
  longest = Duration.from_ms(Int.max_value())
  var access_point = with_tablets(1)
  _ = access_point.hold(0, :call, "ring", 0s, lifetime: longest)
  _ = access_point.hold(0, :call, "ring", 1us, lifetime: longest)
  expect collect(edit access_point, longest - 1us) == []
  expect collect(edit access_point, longest) == [0]
}

test "a packet expires at the very instant that its lifetime has passed" {
  var access_point = with_tablets(1)
  _ = access_point.hold(0, :call, "ring", 40ms, lifetime: 160ms)
  expect beacon(edit access_point, 199.999ms) == (11, [0])
  expect collect(edit access_point, 199.999ms) == []
  expect beacon(edit access_point, 200ms) == (10, [])
  expect access_point.is_holding(0, :call)
  expect collect(edit access_point, 200ms) == [0]
  expect not access_point.is_holding(0, :call)

  _ = access_point.hold(0, :call, "ring", 300ms)
  notify(edit access_point, 0, :awake)
  expect access_point.next_frame(300ms)?.header.gap == 260ms
}

test "expired packets hold up no others, and don't count as being behind them" {
  var access_point = with_tablets(1, AccessPointSettings { call_lifetime: 200ms })
  _ = access_point.hold(0, :call, "ring", 0s, lifetime: 30s)
  _ = access_point.hold(0, :call, "voice", 0s)
  _ = access_point.hold(0, :call, "voice", 0s, lifetime: 1s)
  _ = access_point.hold(0, :background, "news", 0s, lifetime: 100ms)
  notify(edit access_point, 0, :awake)

  offered = drain(edit access_point, 500ms, frame => (frame.header.serial, frame.has_more))
  expect offered == [(0, true), (2, false)]
  expect collect(edit access_point, 500ms) == [3, 1]
}

test "a packet that expires on its way is delivered or reported, whichever comes first" {
  (was_acknowledged, was_collected) = (each(true, false), each(true, false))
  var access_point = with_tablets(1)
  notify(edit access_point, 0, :awake)
  _ = access_point.hold(0, :call, "voice", 0s, lifetime: 100ms)
  _ = access_point.hold(0, :call, "voice", 0s)
  in_flight = (try access_point.next_frame(99ms)).header
  expect in_flight.serial == 0

  if each(true, false) { expect beacon(edit access_point, 100ms) == (11, [0]) }
  if was_collected { expect collect(edit access_point, 100ms) == [0] }
  access_point.frame_sent(in_flight, was_acknowledged, 101ms)
  if not was_acknowledged and not was_collected { expect collect(edit access_point, 101ms) == [0] }
  expect collect(edit access_point, 101ms) == []
  expect access_point.next_frame(101ms)?.header.serial == 1
}

test "hanging up takes a tablet's packets of one kind, expired or not" {
  var access_point = with_tablets(2)
  for lifetime in [30s, 100ms, 30s] { _ = access_point.hold(0, :call, "ring", 0s, lifetime) }
  _ = access_point.hold(0, :background, "news", 0s)
  _ = access_point.hold(1, :call, "ring", 0s)
  if each(true, false) { _ = beacon(edit access_point, 1s) }

  expect access_point.withdraw(0, :call) == 3
  expect access_point.withdraw(0, :call) == 0
  expect beacon(edit access_point, 1s) == (11, [0, 1])
  expect collect(edit access_point, 1s) == []
  expect access_point.withdraw(0, :background) == 1
  expect beacon(edit access_point, 1s) == (11, [1])
  expect access_point.withdraw(2, :call) fails NotJoined { tablet: 2 }
}

test "a tablet that's removed takes its expired packets with it" {
  var access_point = with_tablets(1)
  for lifetime in [100ms, 30s] { _ = access_point.hold(0, :call, "ring", 0s, lifetime) }
  if each(true, false) { _ = beacon(edit access_point, 1s) }

  expect access_point.leave(0) == 2
  expect access_point.join(1s).tablet == 0
  expect beacon(edit access_point, 1s) == (10, [])
  expect collect(edit access_point, 1s) == []
}

test "voice for a tablet that's out of range keeps nothing out, and isn't there on its return" {
  var network = Network.new(), arrived = [0; 2], reported = 0, collected = 0
  for _ in 0..2 { _ = network.add_tablet() }
  network.set_loss(0, 1.0)
  for step in 0..1500 + 54 {
    time = if step < 1500 { step * 20ms } else { 60s + (step - 1500) * 10s }
    network.run_until(time, (frame, _) => { arrived[frame.header.tablet] += 1 })
    answer = if step < 1500 {
      network.hold(0, :call, "voice", lifetime: 200ms)
    } else {
      network.hold(1, :background, "news")
    }

    if answer is some(dropped) {
      expect dropped.reason == :expired
      reported += 1
    }
  }

  network.run_until(3600s, (frame, _) => { arrived[frame.header.tablet] += 1 })
  network.set_loss(0, 0.0)
  network.run_until(3610s, (frame, _) => { arrived[frame.header.tablet] += 1 })
  while network.collect_expired() is not none { collected += 1 }
  expect arrived == [0, 54] and reported == 477 and collected == 1023
}

// Calls a lone tablet at 60s, and returns the network at 120s, and when the call arrived.
fn call_a_lone_tablet(lifetime: Lifetime) -> (Network, Uptime?) {
  var network = Network.new(), arrived: Uptime? = none
  tablet = network.add_tablet()
  network.run_until(60s, (_, _) => {})
  _ = network.hold(tablet, :call, "ring", lifetime)
  network.run_until(120s, (_, now) => { arrived = now })
  (network, arrived)
}

expect call_a_lone_tablet(each(30s, 300.501ms)).1 == 60.3005s

test "a call that expires during a doze costs the tablet nothing" {
  var idle = Network.new()
  _ = idle.add_tablet()
  idle.run_until(120s, (_, _) => {})

  var (network, arrived) = call_a_lone_tablet(300ms)
  expect arrived is none and network.radio_time(0) == idle.radio_time(0)
  expect network.collect_expired()?.serial == 0
}

test "a call that expires while it's being fetched isn't sent, and the tablet soon dozes" {
  var (network, arrived) = call_a_lone_tablet(each(300.001ms, 300.4ms, 300.5ms))

  // The four beacons from 60s to 60.3s flag it.
  expect network.counts.beacon_bytes == network.counts.beacons * 10 + 4
  expect arrived is none and network.counts.frames == 0 and network.radio_time(0) < 400ms
  expect network.collect_expired()?.serial == 0
}

test "a packet that expires while the channel is busy takes no airtime" {
  var network = Network.new(), arrivals = List<Uptime>()
  tablet = network.add_tablet()
  _ = network.hold(tablet, :call, "voice", lifetime: 400us)
  network.run_until(501us, (_, now) => arrivals.push(now))
  _ = network.hold(tablet, :call, "voice")
  network.run_until(1s, (_, now) => arrivals.push(now))
  expect arrivals == [501us]
}

test "acknowledging a frame again removes neither an expired packet nor the one behind it" {
  var access_point = with_tablets(1)
  notify(edit access_point, 0, :awake)
  _ = access_point.hold(0, :call, "voice", 0s)
  _ = access_point.hold(0, :call, "voice", 0s, lifetime: 10ms)
  _ = access_point.hold(0, :call, "voice", 0s)
  first = (try access_point.next_frame(0s)).header
  for now in [2ms, 20ms] {
    access_point.frame_sent(first, was_acknowledged: true, now: now)
  }

  frame = try access_point.next_frame(20ms)
  expect frame.header.serial == 2 and not frame.has_more
  expect collect(edit access_point, 20ms) == [1]
}
