// A `Network`'s own methods, settings and counts.

import dozemail { Kind, Network, NetworkSettings, NotJoined, RingLimitTooShort, TabletSettings }

test "a tablet whose doze notices were lost is tried seven times, and then left to wake" {
  var network = Network.new(), rings = List<Duration>()
  tablet = network.add_tablet()
  _ = network.hold(tablet, :background, "news")

  // This leaves time for the beacon, the wake notice and the frame.
  network.run_until(750us, (_, _) => {})
  network.set_loss(tablet, 1.0)
  network.run_until(10ms, (_, _) => {})
  expect network.access_point.power(tablet) == :awake and network.counts.frames == 1

  network.set_loss(tablet, 0.0)
  _ = network.hold(tablet, :call, "ring")
  network.run_until(1s, (_, now) => rings.push(now))
  expect network.access_point.power(tablet) == :asleep and rings.is_empty()
  expect network.counts.frames == 1 + 7 and network.counts.frames_to_dozing == 7

  network.run_until(2s, (_, now) => rings.push(now))
  expect rings == [1000.5ms] and network.counts.frames_to_dozing == 7
}

test "a tablet that's refused takes no id" {
  var network = Network.new()
  expect network.add_tablet(TabletSettings { ring_limit: 50ms }) fails RingLimitTooShort { .. }
  expect network.set_loss(0, 0.5) fails NotJoined { .. }
  expect network.add_tablet() == 0
}

test "a margin that's too long for any ring limit is refused" {
  longest = Duration.from_ms(Int.max_value())
  fits = (longest - 100ms) / 2
  var network = Network.new()
  settings = TabletSettings { ring_limit: longest, margin: each(longest, longest / 2, fits + 1us) }
  expect network.add_tablet(settings) fails RingLimitTooShort { .. }

  tablet = network.add_tablet(TabletSettings { ..settings, margin: fits })
  network.run_until(10s, (_, _) => {})
  expect network.radio_time(tablet) <= 10s
}

test "only packets of the given kind, from before the cutoff, are dropped as stale" {
  (kind, other) = each((Kind.background, Kind.call), (Kind.call, Kind.background))
  var network = Network.new(), heard = List<Text>()
  tablet = network.add_tablet()
  network.run_until(10ms, (_, _) => {})
  _ = network.hold(tablet, other, "other")
  expect network.drop_stale(kind, cutoff: 24h) is none

  _ = network.hold(tablet, kind, "stale")
  network.run_until(20ms, (_, _) => {})
  _ = network.hold(tablet, kind, "fresh")
  network.run_until(30ms, (_, _) => {})
  expect network.drop_stale(kind, cutoff: 10ms) is none
  expect network.drop_stale(kind, cutoff: 10ms + 1us)?.serial == 1
  expect network.drop_stale(kind, cutoff: 20ms) is none

  network.run_until(1s, (frame, _) => heard.push(frame.payload.utf8_lossy()))
  expect heard.sorted() == ["fresh", "other"]
}

test "a tablet that's added later listens for the next beacon" {
  var network = Network.new(), rings = List<Duration>()
  network.run_until(60.03s, (_, _) => {})
  tablet = network.add_tablet()
  _ = network.hold(tablet, :call, "ring")
  network.run_until(62s, (_, now) => rings.push(now))
  expect rings == [60.1005s]

  // It waited for that beacon, fetched the call, waited for more, and has woken for another beacon.
  expect network.radio_time(tablet) == 70ms + 500us + 200ms + 2ms
}

fn radio_time_under_loss(seed: Int) -> Duration {
  var network = Network.new(NetworkSettings { seed })
  network.set_loss(network.add_tablet(), 0.5)
  network.run_until(100s, (_, _) => {})
  network.radio_time(0)
}

test "the seed decides what's lost" {
  first = radio_time_under_loss(1)
  expect radio_time_under_loss(1) == first and radio_time_under_loss(2) != first
}

test "a call that's withdrawn doesn't ring, however far the tablet has got with fetching it" {
  var network = Network.new(), rings = 0
  tablet = network.add_tablet()
  _ = network.hold(tablet, :call, "ring")
  network.run_until(each(0us, 1us, 251us, 500us), (_, _) => { rings += 1 })
  expect network.withdraw(tablet, :call) == 1
  network.run_until(10s, (_, _) => { rings += 1 })
  expect rings == 0 and network.counts.frames == 0 and network.radio_time(tablet) < 130ms
  expect network.withdraw(1, :call) fails NotJoined { tablet: 1 }
}
