// A tablet whose clock disagrees with the access point's. A `Network` has only one clock, so these
// tests carry the messages themselves, on a link that takes no time.

import dozemail { AccessPoint, AccessPointSettings, Beacon, Tablet, TabletSettings, Uptime }
import ./helpers { beacon_bytes }

data Link {
  access_point: AccessPoint,
  tablet: Tablet,
  // The tablet's clock starts at `offset`, and gains this many microseconds in each second.
  offset: Duration,
  drift: Int,
  // These times are by the access point's clock.
  now: Uptime = 0s,
  next_beacon: Uptime = 0s,
  radio_time: Duration = 0s,
  is_in_range: Bool = true,
  beacons_heard: Int = 0,
  rings: Int = 0,
}

fn Link.new(drift: Int, offset: Duration = 0s, wake_cost: Duration = 200ms) -> Link {
  var access_point = AccessPoint.new(1, AccessPointSettings { slot_count: 4, max_packet_size: 4 })
  tablet = Tablet.new(access_point.join(0s), offset, TabletSettings { wake_cost })
  Link { access_point, tablet, offset, drift }
}

fn Link.tablet_clock(self) -> Uptime { @offset + @now * (1_000_000 + @drift) / 1_000_000 }

// When the tablet's clock will reach its deadline.
fn Link.next_alarm(self) -> Uptime {
  deadline = @tablet.deadline else panic("every notice has been carried")
  max(@now, ((deadline - @offset).micros() * 1_000_000).ceil_div(1_000_000 + @drift) * 1us)
}

fn Link.run_for(edit self, length: Duration) {
  end = @now + length
  loop {
    next = min(min(@next_alarm(), @next_beacon), end)
    if @tablet.is_radio_on() { @radio_time += next - @now }
    @now = next
    if @now == end { return }

    @tablet.tick(@tablet_clock())
    if @now == @next_beacon { @carry_beacon() }
    @carry_notices_and_frames()
  }
}

fn Link.carry_beacon(edit self) {
  bytes = beacon_bytes(edit @access_point, @now)
  @next_beacon += 100ms
  if @is_in_range and @tablet.is_radio_on() {
    @tablet.hear_beacon(Beacon.read(bytes), @tablet_clock())
    @beacons_heard += 1
  }
}

fn Link.carry_notices_and_frames(edit self) {
  clock = @tablet_clock()
  if @tablet.next_notice() is some(notice) {
    @access_point.hear_notice(0, notice)
    @tablet.notice_sent(notice, was_acknowledged: true, now: clock)
  }

  while @access_point.next_frame(@now) is some(frame) {
    expect @tablet.is_radio_on()
    expect @tablet.hear_frame(frame, clock) == :fresh
    @rings += 1
    @access_point.frame_sent(frame.header, was_acknowledged: true, now: @now)
  }
}

// Over the 900ms from one beacon that it hears to the next, the 2ms margin covers a drift of 2222.
test "a tablet whose drift is within its margin hears every beacon that it wakes for" {
  drift = each(-2222, -50, 0, 50, 2222)
  var link = Link.new(drift, offset: each(0s, -5h - 1us, 1000h + 37ms))
  link.run_for(900ms * 1000 + 1ms)
  expect link.beacons_heard == 1 + 1000

  // A fast clock wakes it early, and a slow one uses up some of the margin.
  each_wait = 2ms + 898ms * drift / (1_000_000 + drift)
  expect (link.radio_time / 1000 - each_wait).abs() <= 2us
}

test "a tablet whose clock is too slow for its margin hears the beacon after" {
  var link = Link.new(drift: -2225)
  link.run_for(1s * 1000 + 1ms)
  expect link.beacons_heard == 1 + 1000
  expect (link.radio_time / 1000).ms() == 99
}

// Makes a thousand calls, and returns how many rang later than the limit.
fn Link.count_late_rings(edit self) -> Int {
  var late = 0
  for call in 1..=1000 {
    @run_for(call * 1037us)
    _ = @access_point.hold(0, :call, "ring", @now)
    @run_for(1s)
    if @rings < call {
      late += 1
      @run_for(100ms)
    }

    expect @rings == call
  }

  late
}

// A tablet that has lingered just past a beacon can go a whole second until it hears another, so
// the margin covers 2000. One whose wait ends as a beacon comes goes only 900ms.
test "a call rings within the limit for as long as the margin covers the drift" {
  drift = each(-2222, -2003, -2000, -50, 50, 2222)
  (wake_cost, covered) = each((3ms, 2000), (200ms, 2222))
  var link = Link.new(drift, offset: each(-5h - 1us, 1000h + 37ms), wake_cost: wake_cost)
  expect (link.count_late_rings() == 0) == (drift >= -covered)
}

test "a tablet that drifted while it was out of range rings when it's back, and gets in step" {
  var link = Link.new(drift: each(-1000, 1000))
  link.run_for(1s)
  link.is_in_range = false
  link.run_for(each(1..=20) * 5.03s)

  link.is_in_range = true
  _ = link.access_point.hold(0, :call, "ring", link.now)
  link.run_for(1s + 104ms * 2)
  expect link.rings == 1

  radio_time = link.radio_time
  link.run_for(9s)
  expect link.radio_time - radio_time < 10 * 3ms
}
