// Some of the limits that README.md warns of.

import dozemail { Network, Tablet, Uptime }
import ./helpers { carry_beacon, carry_notice, with_tablets }

test "a new tablet with an old membership takes a retried frame as fresh" {
  var access_point = with_tablets(0)
  var tablet = Tablet.new(access_point.join(0s), 0s)
  _ = access_point.hold(0, :background, "news", 0s)
  carry_beacon(edit access_point, edit tablet, 0s)
  carry_notice(edit access_point, edit tablet, 1ms)
  frame = try access_point.next_frame(2ms)
  expect tablet.hear_frame(frame, 2ms) == :fresh
  access_point.frame_sent(frame.header, was_acknowledged: false, now: 2ms)

  var restarted = Tablet.new(tablet.membership, 3ms)
  retry = try access_point.next_frame(3ms)
  expect tablet.hear_frame(retry, 3ms) == :repeat
  expect restarted.hear_frame(retry, 3ms) == :fresh
}

test "a tablet whose notices are heard, but whose frames are lost, is up until its packet goes" {
  var access_point = with_tablets(0), frames = 0, first_doze: Uptime? = none
  var tablet = Tablet.new(access_point.join(0s), 0s)
  _ = access_point.hold(0, :background, "news", 0s, lifetime: 60s)
  for step in 0..61_000 {
    now = step * 1ms
    tablet.tick(now)
    if now % 100ms == 0s and tablet.is_radio_on() {
      carry_beacon(edit access_point, edit tablet, now)
    }

    if tablet.next_notice() is not none { carry_notice(edit access_point, edit tablet, now) }
    if access_point.next_frame(now)?.header is some(header) {
      access_point.frame_sent(header, was_acknowledged: false, now: now)
      frames += 1
    }

    if not tablet.is_radio_on() {
      first_doze = now
      break
    }
  }

  expect first_doze == 60s and frames == 4200
  expect access_point.collect_expired(60s)?.serial == 0
}

// Every tablet but the first gets a minute of voice, and the first gets a message at 10s. Returns
// how long the first's radio was on in that minute, and when its message arrived.
fn message_among_calls(tablet_count: Int) -> (Duration, Uptime?) {
  var network = Network.new(), arrived: Uptime? = none
  for _ in 0..tablet_count { _ = network.add_tablet() }
  while network.now < 60s {
    if network.now == 10s { _ = network.hold(0, :background, "news") }
    for tablet in 1..tablet_count { _ = network.hold(tablet, :call, "voice", lifetime: 200ms) }
    network.run_until(network.now + 20ms, (frame, now) => {
      if frame.header.tablet == 0 { arrived = now }
    })
  }

  radio_time = network.radio_time(0)
  network.run_until(62s, (frame, now) => {
    if frame.header.tablet == 0 { arrived = now }
  })

  (radio_time, arrived)
}

test "others' calls can keep a tablet awake without its mail" {
  expect message_among_calls(71) == (49.224s, 60.17475s)
  expect message_among_calls(41).1 == 10.83025s
}
