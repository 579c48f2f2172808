// What background traffic does to a tablet's battery, and to its calls.

import dozemail { Network, TabletSettings }

// Sends a background packet every 150ms for ten minutes, and returns the share of the time that the
// radio was on.
fn radio_share_under_a_trickle(settings: TabletSettings) -> F64 {
  var network = Network.new(), arrived = 0
  tablet = network.add_tablet(settings)
  while network.now < 600s {
    _ = network.hold(tablet, :background, "news")
    network.run_until(network.now + 150ms, (_, _) => { arrived += 1 })
  }

  network.run_until(602s, (_, _) => { arrived += 1 })
  expect arrived == 4000
  network.radio_time(tablet).float_seconds() / 602.0
}

test "a trickle of background traffic lets a tablet doze, unless it's priced like a call" {
  expect radio_share_under_a_trickle(TabletSettings {}) < 0.01
  expect radio_share_under_a_trickle(TabletSettings { background_wake_cost: 200ms }) > 0.99
}

test "bursts of background traffic don't make a tablet doze in mid-conversation" {
  var network = Network.new(), held_at = List<Duration>(), prompt = 0
  tablet = network.add_tablet()
  while network.now < 60s {
    if network.now % 20ms == 0s {
      _ = network.hold(tablet, :call, "voice")
      held_at.push(network.now)
    } else if network.now > 5s and network.now % 5s == 5ms {
      for _ in 0..20 { _ = network.hold(tablet, :background, "news") }
      held_at.grow_by(20, network.now)
    }

    network.run_until(network.now + 5ms, (frame, now) => {
      held = held_at[Int(frame.header.serial)]
      if frame.header.kind is :call and held >= 3s and now - held <= 20ms { prompt += 1 }
    })
  }

  expect prompt == 57s / 20ms
}

test "a background packet that's promised and then dropped doesn't end a conversation" {
  var network = Network.new(), heard = 0
  tablet = network.add_tablet()
  network.run_until(5ms, (_, _) => {})
  for _ in 0..160 {
    _ = network.hold(tablet, :call, "voice")
    if network.now == 3085ms { _ = network.hold(tablet, :background, "news") }

    // This is time for just one frame.
    network.run_until(network.now + 250us, (_, _) => { heard += 1 })
    _ = network.drop_stale(:background, network.now)
    network.run_until(network.now + 19.75ms, (_, _) => { heard += 1 })
  }

  expect heard == 160
}
