// How long a tablet's radio is on when it isn't in a call.

import dozemail { Network, TabletSettings }

test "an idle tablet's radio is on for one margin in every nine beacons" {
  var network = Network.new()
  tablet = network.add_tablet()
  network.run_until(90s, (_, _) => {})
  expect network.radio_time(tablet) == 2ms * 100
  expect network.counts.beacons == 900 and network.counts.beacon_bytes == 900 * 10
}

// Sends a background packet every 150ms for ten minutes, and returns the share of the time that the
// radio was on.
fn radio_share_under_a_trickle(settings: TabletSettings) -> F64 {
  var network = Network.new(), arrived = 0
  tablet = network.add_tablet(settings)
  while network.now < 600s {
    _ = network.hold(tablet, :background, "news")
    network.run_until(network.now + 150ms, (_, _) => { arrived += 1 })
  }

  network.run_until(602s, (_, _) => { arrived += 1 })
  expect arrived == 4000
  network.radio_time(tablet).float_seconds() / 602.0
}

test "a trickle of background traffic lets a tablet doze, unless it's priced like a call" {
  expect radio_share_under_a_trickle(TabletSettings {}) < 0.01
  expect radio_share_under_a_trickle(TabletSettings { background_wake_cost: 200ms }) > 0.99
}
