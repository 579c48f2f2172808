// How a tablet stays awake in a call, on a channel that loses nothing.

import dozemail {
  AccessPointSettings, Kind, Lifetime, Network, NetworkSettings, TabletSettings, Uptime,
}
import random
import ./helpers { network_of }

// Holds a call packet at each of the times, and counts those from `start` on that arrive promptly.
fn count_prompt(times: [Uptime], lifetime: Lifetime?, start: Uptime, limit: Duration) -> Int {
  var network = Network.new(), prompt = 0
  tablet = network.add_tablet()
  network.run_until(times[0], (_, _) => {})
  for at, time in times {
    _ = network.hold(tablet, :call, "voice", lifetime)
    network.run_until(times.get(at + 1) else (time + 2s), (frame, now) => {
      held_at = times[Int(frame.header.serial)]
      if held_at >= start and now - held_at <= limit { prompt += 1 }
    })
  }

  prompt
}

test "a voice packet that's early doesn't silence a call" {
  times = List.filled_by(1500, n => if n == 992 { 19.832s } else { n * 20ms })
  expect count_prompt(times, lifetime: none, start: 3s, limit: 1ms) == 1350
}

test "up to 10ms of jitter doesn't silence a call" {
  var rng = random.new(each(0..8))
  times = List.filled_by(1500, n => n * 20ms + rng.below(10_001) * 1us)
  expect count_prompt(times, lifetime: none, start: 3s, limit: 1ms) == 1350
}

test "a break that's just shorter than wake_cost doesn't silence a call" {
  times = List.filled_by(1500, n => n * 20ms + if n >= 500 { 179ms } else { 0s })
  expect count_prompt(times, lifetime: none, start: 3s, limit: 1ms) == 1350
}

test "a break that's exactly as long as the wait costs a doze" {
  var network = Network.new(), arrivals = List<Uptime>()
  tablet = network.add_tablet()
  for n in 0..600 {
    network.run_until(n * 20ms + if n >= 500 { 180ms } else { 0s }, (_, now) => arrivals.push(now))
    _ = network.hold(tablet, :call, "voice")
  }

  expect arrivals[499] == 9.98s and arrivals[500] == 11.1005s
}

test "a call that's missing every tenth packet loses no others" {
  offset = each(0..20) * 1ms
  times = List.filled_by(3500, n => n).filter(n => n % 10 != 9).map(n => offset + n * 20ms)
  expect count_prompt(times, lifetime: 200ms, start: 10s, limit: 1ms) == 2700
}

test "key frames don't freeze video" {
  var times = List<Uptime>()
  for n in 0..1500 {
    times.grow_by(if n % 50 == 0 { 17 } else { 4 }, n * 40ms)
  }

  expect count_prompt(times, lifetime: 200ms, start: 3s, limit: 5ms) == 6064
}

test "a tablet stays awake through a jittery conversation, and dozes after it" {
  var network = network_of(1, slot_count: 128), rng = random.new(1)
  var sent = List<Duration>(), prompt = 0
  for _ in 0..3000 {
    sent.push(network.now)
    _ = network.hold(0, :call, "voice")
    network.run_until(network.now + 15ms + rng.below(10_000) * 1us, (frame, now) => {
      if frame.header.serial >= 100 and now - sent[Int(frame.header.serial)] < 1ms { prompt += 1 }
    })
  }

  expect prompt == 2900
  during_call = network.radio_time(0)
  network.run_until(network.now + 10s, (_, _) => {})
  expect network.radio_time(0) - during_call < 240ms
}

test "bursts of background traffic don't make a tablet doze in mid-conversation" {
  var network = Network.new(), times = List<Duration>(), prompt = 0
  tablet = network.add_tablet()
  while network.now < 60s {
    if network.now % 20ms == 0s {
      _ = network.hold(tablet, :call, "voice")
      times.push(network.now)
    } else if network.now > 5s and network.now % 5s == 5ms {
      for _ in 0..20 { _ = network.hold(tablet, :background, "news") }
      times.grow_by(20, network.now)
    }

    network.run_until(network.now + 5ms, (frame, now) => {
      held_at = times[Int(frame.header.serial)]
      if frame.header.kind is :call and held_at >= 3s and now - held_at <= 20ms { prompt += 1 }
    })
  }

  expect prompt == 57s / 20ms
}

test "a background packet that's promised and then dropped doesn't end a conversation" {
  var network = Network.new(), heard = 0
  tablet = network.add_tablet()
  network.run_until(5ms, (_, _) => {})
  for _ in 0..160 {
    _ = network.hold(tablet, :call, "voice")
    if network.now == 3085ms { _ = network.hold(tablet, :background, "news") }

    // This is time for just one frame.
    network.run_until(network.now + 250us, (_, _) => { heard += 1 })
    _ = network.drop_stale(:background, network.now)
    network.run_until(network.now + 19.75ms, (_, _) => { heard += 1 })
  }

  expect heard == 160
}

test "a tablet stays awake for wake_cost after a call's last packet, and then dozes" {
  var network = Network.new()
  tablet = network.add_tablet()
  for n in 0..3000 {
    network.run_until(n * 20ms, (_, _) => {})
    _ = network.hold(tablet, :call, "voice")
  }

  at_last_packet = network.radio_time(tablet)
  for end in [60.18s, 60.5s] {
    network.run_until(end, (_, _) => {})
    expect network.radio_time(tablet) - at_last_packet == 200ms
  }
}

test "a lone call packet doesn't keep a tablet awake" {
  var network = Network.new(), rings = List<Uptime>()
  tablet = network.add_tablet()
  network.run_until(60s, (_, _) => {})
  _ = network.hold(tablet, :call, "ring")
  network.run_until(120s, (_, now) => rings.push(now))
  expect rings == [60.3005s] and network.radio_time(tablet) == 266.75ms
}

test "a call's first packet keeps a tablet awake if it comes soon after joining" {
  expect count_prompt([199ms, 1s], lifetime: none, start: 1s, limit: 1ms) == 1
  expect count_prompt([200ms, 1s], lifetime: none, start: 1s, limit: 1ms) == 0
}

// The beacon at 3.1s also flags 250 other tablets, which fill the channel until after the next one.
// By then the message for the tablet that's in a call has expired.
test "a tablet that's waiting for its turn to send a wake notice doesn't doze in mid-call" {
  var network = Network.new(), heard_at = List<Uptime>()
  tablet = network.add_tablet()
  for n in 0..=154 {
    network.run_until(n * 20ms, (_, _) => {})
    _ = network.hold(tablet, :call, "voice")
  }

  network.run_until(3.1s, (_, _) => {})
  _ = network.hold(tablet, :background, "news", lifetime: 100us)
  for _ in 0..250 { _ = network.hold(network.add_tablet(), :background, "news") }

  network.run_until(3.27s, (_, _) => {})
  _ = network.hold(tablet, :call, "voice")
  network.run_until(5s, (frame, now) => {
    if frame.header.tablet == tablet { heard_at.push(now) }
  })

  expect heard_at.size == 1 and heard_at[0] <= 3.271s
}

// The times are a few microseconds each, so that the channel is crowded, and each one can be
// checked.
test "whatever the traffic, a radio stays on for wake_cost after each packet of a call" (
  seed: Int,
) {
  var rng = random.new(seed)
  (airtime, wake_cost) = ((1 + rng.below(3)) * 1us, (1 + rng.below(80)) * 1us)
  beacon_interval = airtime + (1 + rng.below(20)) * 1us
  access_point = AccessPointSettings { slot_count: 64, max_packet_size: 0, beacon_interval }
  settings = TabletSettings { ring_limit: 40us, wake_cost, margin: rng.below(3) * 1us }
  var network = Network.new(NetworkSettings { access_point, airtime })
  for _ in 0..6 { _ = network.add_tablet(settings) }

  var gaps = List.filled(6, List<Duration>()), awake_until = [0s; 6]
  for _ in 0..1000 {
    (tablet, kind) = (rng.below(6), Kind.all[rng.below(2)])
    match rng.below(16) {
      0..=3 => _ = network.hold(tablet, kind, [], lifetime: (1 + rng.below(40)) * 1us)
      4 => _ = network.withdraw(tablet, kind)
      else => {}
    }

    start = network.now
    radio_times = List.filled_by(6, id => network.radio_time(id))
    network.run_until(start + 1us, (frame, now) => {
      if frame.header.kind is :background { return }
      id = frame.header.tablet
      gaps[id].push(frame.header.gap)
      is_under_way = gaps[id].last_items(16).any(gap => gap < wake_cost)
      awake_until[id] = if is_under_way { now + wake_cost } else { now }
    })

    for id in 0..6 {
      if start < awake_until[id] { expect network.radio_time(id) == radio_times[id] + 1us }
    }
  }
}
