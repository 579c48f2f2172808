import ./packet { Header }

const membership = Membership { identity: 1, tablet: 3, number: 5, beacon_interval: 100ms }
const wake_notice = Notice { identity: 1, membership_number: 5, power: :awake }
const doze_notice = Notice { identity: 1, membership_number: 5, power: :asleep }

fn Tablet.hear(edit self, is_flagged: Bool, now: Uptime, until_next: Duration = 100ms) {
  slice = [if is_flagged { u8(0b1000) } else { 0b0100 }]
  @hear_beacon(Beacon { identity: 1, until_next, offset: 0, slice }, now)
}

fn Tablet.get(
  edit self,
  serial: u64,
  kind: Kind = :call,
  has_more: Bool = false,
  gap: Duration = 20ms,
  now: Uptime = 0s,
) -> Reception {
  header = Header { identity: 1, tablet: 3, membership_number: 5, kind, serial, gap }
  @hear_frame(Frame { header, payload: [], has_more }, now)
}

fn fetching() -> Tablet {
  var tablet = Tablet.new(membership, 0s)
  tablet.hear(is_flagged: true, now: 0s)
  tablet.notice_sent(wake_notice, true, 0s)
  tablet
}

test "an unflagged tablet dozes until just before the last beacon that would ring in time" {
  var tablet = Tablet.new(membership, 0s)
  tablet.hear(is_flagged: false, now: 0s)
  tablet.tick(897ms)
  expect not tablet.is_radio_on() and tablet.deadline == 898ms
  tablet.tick(898ms)
  expect tablet.is_radio_on()

  // This beacon is 30ms late.
  tablet.hear(is_flagged: false, now: 930ms, until_next: 70ms)
  expect tablet.deadline == 1898ms
}

test "a flagged tablet fetches all that's waiting, and gives notice before it dozes" {
  var tablet = fetching()
  expect tablet.get(1, has_more: true) == :fresh and tablet.phase == :fetching
  expect tablet.get(2) == :fresh
  tablet.tick(200ms)
  expect tablet.next_notice() == doze_notice and tablet.is_radio_on()
  tablet.notice_sent(doze_notice, true, 200ms)
  expect not tablet.is_radio_on()
}

test "a tablet stops waiting for a packet that's no longer flagged" {
  var tablet = fetching()
  tablet.hear(is_flagged: false, now: 100ms)
  expect tablet.next_notice() == doze_notice
}

test "a tablet stays awake for a stream, even through a beacon that doesn't flag it" {
  var tablet = fetching()
  for serial in 0..3 { _ = tablet.get(u64(serial)) }
  tablet.hear(is_flagged: false, now: 10ms)
  expect tablet.phase == :lingering and tablet.deadline == 200ms
}

test "a tablet stays awake for a stream only if the cost for its kind is more than the gap" {
  (cost, linger) = each((0s, 0s), (20ms, 0s), (21ms, 40ms))
  (kind, settings) = each(
    (Kind.call, TabletSettings { wake_cost: cost }),
    (Kind.background, TabletSettings { background_wake_cost: cost }),
  )
  var tablet = Tablet.new(membership, 0s, settings)
  for serial in 0..16 { _ = tablet.get(u64(serial), kind) }
  expect tablet.deadline == linger
}

test "a call is under way from one short gap, until it has had 16 long ones" {
  wake_cost = each(200ms, 0s)
  var tablet = Tablet.new(membership, 0s, TabletSettings { wake_cost }), waits = List<Duration>()
  for serial, gap in [30s, 200ms, 199ms] + List.filled(16, 30s) {
    _ = tablet.get(u64(serial), gap: gap)
    waits.push(tablet.linger(:call))
  }

  expect waits == [0s, 0s] + List.filled(16, wake_cost) + [0s]
}

fn wait_after_16(kind: Kind, gap: Duration, wake_cost: Span) -> Duration {
  var tablet = Tablet.new(membership, 0s, TabletSettings { wake_cost })
  for serial in 0..16 { _ = tablet.get(u64(serial), kind, gap: gap) }
  tablet.linger(kind)
}

test wait_after_16 {
  :call, 0s, 200ms        => 200ms
  :call, 20ms, 200ms      => 200ms
  :call, 150ms, 200ms     => 300ms
  :call, 0s, 0s           => 0s
  :call, 20ms, 0s         => 0s
  :call, 150ms, 0s        => 0s
  :background, 5ms, 200ms => 10ms
  :background, 0s, 200ms  => 0s
}

// A new tablet prices its waits as if it had heard gaps of 24h, and here picks twice that.
test "only gaps that were heard put a call under way, however high wake_cost is" {
  var tablet = Tablet.new(membership, 0s, TabletSettings { wake_cost: 100h })
  _ = tablet.get(0, gap: 1000h)
  expect tablet.linger(:call) == 48h
  _ = tablet.get(1, gap: 24h)
  expect tablet.linger(:call) == 100h
}

test "a repeat is recognized after a call has overtaken it, and teaches nothing" {
  var tablet = fetching()
  expect tablet.get(0, :background) == :fresh and tablet.get(1, :call, gap: 30s) == :fresh
  for _ in 0..16 {
    expect tablet.get(1, :call) == :repeat and tablet.get(0, :background, gap: 5ms) == :repeat
  }

  expect tablet.linger(:call) == 0s and tablet.linger(:background) == 0s
}

test "a tablet stays awake until the waits for both kinds have run out" {
  var tablet = fetching()
  for serial in 0..16 { _ = tablet.get(u64(serial), now: 700ms + serial * 20ms) }
  for serial in 16..32 {
    _ = tablet.get(u64(serial), :background, has_more: serial < 31, gap: 5ms, now: 1010ms)
  }

  expect tablet.linger(:call) == 200ms and tablet.linger(:background) == 10ms
  expect tablet.deadline == 1200ms
  expect tablet.get(32, :background, gap: 5ms, now: 1195ms) == :fresh
  expect tablet.deadline == 1205ms
}

test "a wait counts from the last frame of its kind, even a repeat with more behind it" {
  var tablet = fetching()
  for serial in 0..16 { _ = tablet.get(u64(serial)) }
  expect tablet.get(15, has_more: true, now: 30ms) == :repeat
  _ = tablet.get(16, :background, now: 31ms)
  expect tablet.deadline == 230ms
}

test "a tablet whose promised packet is gone stays awake for just the rest of its waits" {
  (now, deadline) = each<(Uptime, Uptime?)>((199ms, 200ms), (200ms, none))
  var tablet = fetching()
  for serial in 0..16 { _ = tablet.get(u64(serial), has_more: true) }
  tablet.hear(is_flagged: false, now: now)
  expect tablet.deadline == deadline and tablet.is_radio_on()
}

// A tablet hears 16 frames at 0s, and is flagged again. Returns what it does at the next beacon,
// which doesn't flag it.
fn after_a_flag_is_cleared(kind: Kind, gap: Duration, unanswered: Int, now: Uptime) -> Phase {
  var tablet = fetching()
  for serial in 0..16 { _ = tablet.get(u64(serial), kind, gap: gap) }
  tablet.hear(is_flagged: true, now: 1ms)
  for _ in 0..unanswered { tablet.notice_sent(wake_notice, false, 1ms) }
  tablet.hear(is_flagged: false, now: now)
  tablet.phase
}

test after_a_flag_is_cleared {
  :call, 20ms, 0, 199ms    => :lingering
  :call, 20ms, 0, 200ms    => :leaving
  :call, 150ms, 0, 299ms   => :lingering
  :call, 20ms, 1, 2ms      => :leaving
  :background, 5ms, 0, 2ms => :leaving
}

test "a kind that was never heard isn't waited for, even on a clock that's below zero" {
  var tablet = Tablet.new(membership, -5h)
  _ = tablet.get(0, each(Kind.all), gap: 30s, now: -5h)
  expect tablet.deadline == -5h
}

test "another tablet's frame is ignored" {
  var tablet = Tablet.new(Membership { ..membership, tablet: 4 }, 0s)
  expect tablet.get(1) == :for_another and tablet.phase == :listening
}

test "a frame that crosses a doze notice keeps the tablet awake" {
  var tablet = fetching()
  tablet.tick(1s)
  _ = tablet.get(1, has_more: true)
  tablet.notice_sent(doze_notice, true, 1s)
  expect tablet.phase == :fetching
}

test "a tablet that loses its access point still dozes" {
  var tablet = fetching()
  tablet.tick(104ms)
  for _ in 0..7 {
    expect tablet.next_notice() == doze_notice
    tablet.notice_sent(doze_notice, false, 104ms)
  }

  expect tablet.phase == :dozing and tablet.deadline == 1098ms
  tablet.tick(1098ms)
  expect tablet.phase == :listening and tablet.deadline == 1202ms
  tablet.tick(1202ms)
  expect tablet.phase == :dozing
}

test "a flagged tablet that isn't heard dozes only until the next beacon" {
  var tablet = Tablet.new(membership, 0s)
  tablet.hear(is_flagged: true, now: 0s)
  for _ in 0..7 { tablet.notice_sent(wake_notice, false, 2ms) }
  expect tablet.phase == :dozing and tablet.deadline == 98ms
}

test "a tablet that gives up within a margin of a beacon wakes for the one after" {
  (now, wake) = each((98ms - 1us, 98ms), (98ms, 198ms))
  var tablet = Tablet.new(membership, 0s, TabletSettings { max_tries: 1 })
  tablet.hear(is_flagged: true, now: 0s)
  tablet.notice_sent(wake_notice, false, now)
  expect tablet.phase == :dozing and tablet.deadline == wake
}

test "a tablet that isn't heard gives up, even if beacons come between its tries" {
  var tablet = Tablet.new(membership, 0s)
  for attempt in 0..7 {
    now = attempt * 20ms
    if now % 100ms == 0s { tablet.hear(is_flagged: true, now: now) }
    expect tablet.next_notice() == wake_notice
    tablet.notice_sent(wake_notice, false, now)
  }

  expect tablet.phase == :dozing and tablet.deadline == 198ms
}

test "a ring limit that the beacons can't meet is refused" {
  expect Tablet.new(membership, 0s, TabletSettings { ring_limit: 103ms }) fails RingLimitTooShort {
    ..,
  }

  var tablet = Tablet.new(membership, 0s, TabletSettings { ring_limit: 104ms })
  tablet.hear(is_flagged: false, now: 0s)
  expect tablet.deadline == 98ms
}
