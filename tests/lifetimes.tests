// Packets that expire, and how the access point's owner is told of them.

import dozemail { AccessPoint, AccessPointSettings, DropReason, Dropped, Lifetime, Uptime }

fn with_tablets(count: Int, settings: AccessPointSettings = AccessPointSettings {}) -> AccessPoint {
  var access_point = AccessPoint.new(settings)
  for _ in 0..count { _ = access_point.join(0s) }
  access_point
}

// Collects all that has expired, and returns the serials.
fn collect(edit access_point: AccessPoint, now: Uptime) -> List<u64> {
  var serials = List<u64>()
  while access_point.collect_expired(now) is some(header) { serials.push(header.serial) }
  serials
}

fn report(answer: Dropped?) -> (u64, DropReason)? {
  answer.map(dropped => (dropped.header.serial, dropped.reason))
}

expect Lifetime.of(0s) is none and Lifetime.of(-1us) is none and Lifetime.of(1us) == 1us

test "a full store gives up its expired packets before it displaces any" {
  var access_point = with_tablets(2, AccessPointSettings { slot_count: 3 })
  _ = access_point.hold(0, :background, "news", 0s)
  for _ in 0..2 {
    _ = access_point.hold(0, :call, "voice", 0s, lifetime: 100ms)
  }

  var sooner = copy access_point
  expect report(sooner.hold(1, :background, "news", 99ms)) == (0, :displaced)

  expect report(access_point.hold(1, :background, "news", 100ms)) == (1, :expired)
  expect report(access_point.hold(1, :background, "news", 100ms)) == (2, :expired)
  expect report(access_point.hold(1, :background, "news", 100ms)) == (0, :displaced)
  expect collect(edit access_point, 100ms) == []
}

test "a lifetime that runs past the end of the clock never passes" {
  longest = Duration.from_ms(Int.max_value())
  var access_point = with_tablets(1)
  _ = access_point.hold(0, :call, "ring", 0s, lifetime: longest)
  _ = access_point.hold(0, :call, "ring", 1us, lifetime: longest)
  expect collect(edit access_point, longest - 1us) == []
  expect collect(edit access_point, longest) == [0]
}
