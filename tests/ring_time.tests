// When a call rings within its limit, on a channel that loses nothing. README.md has the promise.

import dozemail { AccessPointSettings, Network, NetworkSettings, TabletSettings }
import random { Rng }
import ./helpers { network_of }

fn empty_network(airtime: Duration, beacon_interval: Duration = 100ms) -> Network {
  access_point = AccessPointSettings { slot_count: 32, max_packet_size: 4, beacon_interval }
  Network.new(NetworkSettings { access_point, airtime })
}

// Calls a tablet now, and returns how long it takes to ring.
fn time_to_ring(edit network: Network, tablet: Int) -> Duration {
  _ = network.hold(tablet, :call, "ring")
  called = network.now
  var delay: Duration? = none
  network.run_until(called + 5s, (frame, now) => {
    if frame.header.kind is :call { delay = now - called }
  })

  delay else panic("it never rang")
}

test "a call rings within the limit, whenever it comes" {
  ring_limit = each(104ms, 250ms, 1s, 1002ms)
  var network = Network.new()
  tablet = network.add_tablet(TabletSettings { ring_limit })
  for pause in 0..1000 {
    network.run_until(network.now + pause * 1037us, (_, _) => {})
    _ = network.hold(tablet, :call, "ring")
    var rings = 0
    network.run_until(network.now + ring_limit, (_, _) => { rings += 1 })
    expect rings == 1
  }

  expect network.counts.frames_to_dozing == 0 and network.counts.frames == 1000
}

test "a call rings in time through a flood that's more than the channel can carry" {
  var network = network_of(5, slot_count: 32), rings = 0
  for _ in 0..20 {
    _ = network.hold(4, :call, "ring")
    called = network.now
    for step in 0..10_370 {
      _ = network.hold(step % 4, :background, "update")
      network.run_until(network.now + 100us, (frame, now) => {
        if frame.header.kind is :call and now - called <= 1s { rings += 1 }
      })
    }
  }

  expect rings == 20
}

fn ring_after_a_beacon(airtime: Duration, margin: Duration, ring_limit: Duration) -> Duration {
  var network = empty_network(airtime)
  tablet = network.add_tablet(TabletSettings { ring_limit, margin })
  network.run_until(1us, (_, _) => {})
  time_to_ring(edit network, tablet)
}

// In each pair, a margin that's too short rings late, and one of three airtimes doesn't.
test ring_after_a_beacon {
  250us, 0s, 1s    => 1000.499ms
  250us, 750us, 1s => 900.499ms
  3ms, 2ms, 1004ms => 1005.999ms
  3ms, 9ms, 1004ms => 905.999ms
}

// The call just misses the access point's turn. It waits for the frame that's on the air, and after
// the doze for the beacon and the wake notice.
test "a lone tablet's worst case uses all three airtimes" {
  airtime = each(1us, 250us, 3ms, 33ms)
  shortfall = each(0s, 1us, 2us)
  var network = empty_network(airtime)

  // This is the shortest limit that lets it doze until the tenth beacon.
  ring_limit = 1s - shortfall
  tablet = network.add_tablet(TabletSettings { ring_limit, margin: airtime * 3 - shortfall })
  _ = network.hold(tablet, :background, "news")
  network.run_until(airtime * 2 + 1us, (_, _) => {})
  expect time_to_ring(edit network, tablet) - ring_limit == shortfall - 1us
}

test "five tablets that wake together need more than the default margin" {
  (margin, expected) = each((2ms, 1002.499ms), (250us * 13, 902.499ms))
  var network = empty_network(250us)
  for _ in 0..5 {
    _ = network.add_tablet(TabletSettings { margin, ring_limit: 1002ms })
  }

  network.run_until(1us, (_, _) => {})
  for other in 1..5 { _ = network.hold(other, :background, "news") }
  expect time_to_ring(edit network, 0) == expected
}

// Runs until `end`, with bursts of background traffic for any tablet, and counts the rings.
fn run_with_traffic(edit network: Network, end: Duration, traffic: Traffic, edit rng: Rng) -> Int {
  var rings = 0
  while network.now < end {
    for _ in 0..rng.below(4) {
      _ = network.hold(rng.below(traffic.tablet_count), :background, "news")
    }

    pause = (1 + rng.below(traffic.longest_pause.micros())) * 1us
    network.run_until(min(network.now + pause, end), (frame, _) => {
      if frame.header.kind is :call { rings += 1 }
    })
  }

  rings
}

data Traffic { tablet_count: Int, longest_pause: Duration }

// The times are a few microseconds each, so that random ones often land on an edge.
test "a call rings within the limit with the least margin that's promised to do" (seed: Int) {
  var rng = random.new(seed)
  for tablet_count in [1, 1, 2, 3, 5] {
    airtime = (1 + rng.below(4)) * 1us
    margin = airtime * if tablet_count == 1 { 3 } else { 2 * tablet_count + 3 }
    interval = margin + rng.below(20) * 1us
    ring_limit = interval + margin * 2 + rng.below(60) * 1us
    var network = empty_network(airtime, interval)
    for _ in 0..tablet_count {
      (wake_cost, background_wake_cost) = (rng.below(40) * 1us, rng.below(40) * 1us)
      _ = network.add_tablet(TabletSettings { ring_limit, margin, wake_cost, background_wake_cost })
    }

    traffic = Traffic { tablet_count, longest_pause: airtime * (2 << rng.below(6)) }
    for _ in 0..40 {
      _ = run_with_traffic(edit network, network.now + rng.below(100) * 1us, traffic, edit rng)
      _ = network.hold(rng.below(tablet_count), :call, "ring")
      expect run_with_traffic(edit network, network.now + ring_limit, traffic, edit rng) == 1
    }
  }
}
