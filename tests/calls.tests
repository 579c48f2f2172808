// Calls as they come from the internet, on a channel that loses nothing.

import dozemail { Lifetime, Network, Uptime }
import random

// Holds a call packet at each of the times, and counts those from `start` on that arrive promptly.
fn count_prompt(times: [Uptime], lifetime: Lifetime?, start: Uptime, limit: Duration) -> Int {
  var network = Network.new(), prompt = 0
  tablet = network.add_tablet()
  network.run_until(times[0], (_, _) => {})
  for at, time in times {
    _ = network.hold(tablet, :call, "voice", lifetime)
    network.run_until(times.get(at + 1) else (time + 2s), (frame, now) => {
      held = times[Int(frame.header.serial)]
      if held >= start and now - held <= limit { prompt += 1 }
    })
  }

  prompt
}

test "a voice packet that's early doesn't silence a call" {
  times = List.filled_by(1500, n => if n == 992 { 19.832s } else { n * 20ms })
  expect count_prompt(times, lifetime: none, start: 3s, limit: 1ms) == 1350
}

test "up to 10ms of jitter doesn't silence a call" {
  var rng = random.new(each(0..8))
  times = List.filled_by(1500, n => n * 20ms + rng.below(10_001) * 1us)
  expect count_prompt(times, lifetime: none, start: 3s, limit: 1ms) == 1350
}

test "a break that's just shorter than wake_cost doesn't silence a call" {
  times = List.filled_by(1500, n => n * 20ms + if n >= 500 { 179ms } else { 0s })
  expect count_prompt(times, lifetime: none, start: 3s, limit: 1ms) == 1350
}

test "a call that's missing every tenth packet loses no others" {
  offset = each(0..20) * 1ms
  times = List.filled_by(3500, n => n).filter(n => n % 10 != 9).map(n => offset + n * 20ms)
  expect count_prompt(times, lifetime: 200ms, start: 10s, limit: 1ms) == 2700
}

test "key frames don't freeze video" {
  var times = List<Uptime>()
  for n in 0..1500 {
    times.grow_by(if n % 50 == 0 { 17 } else { 4 }, n * 40ms)
  }

  expect count_prompt(times, lifetime: 200ms, start: 3s, limit: 5ms) == 6064
}

test "a tablet stays awake for wake_cost after a call's last packet, and then dozes" {
  var network = Network.new()
  tablet = network.add_tablet()
  for n in 0..3000 {
    network.run_until(n * 20ms, (_, _) => {})
    _ = network.hold(tablet, :call, "voice")
  }

  at_last_packet = network.radio_time(tablet)
  for end in [60.18s, 60.5s] {
    network.run_until(end, (_, _) => {})
    expect network.radio_time(tablet) - at_last_packet == 200ms
  }
}

test "a lone call packet doesn't keep a tablet awake" {
  var network = Network.new(), rings = List<Uptime>()
  tablet = network.add_tablet()
  network.run_until(60s, (_, _) => {})
  _ = network.hold(tablet, :call, "ring")
  network.run_until(120s, (_, now) => rings.push(now))
  expect rings == [60.3005s] and network.radio_time(tablet) == 266.75ms
}

test "a call's first packet keeps a tablet awake if it comes soon after joining" {
  expect count_prompt([199ms, 1s], lifetime: none, start: 1s, limit: 1ms) == 1
  expect count_prompt([200ms, 1s], lifetime: none, start: 1s, limit: 1ms) == 0
}

// The beacon at 3.1s also flags 250 other tablets, which fill the channel until after the next one.
// By then the message for the tablet that's in a call has expired.
test "a tablet that's waiting for its turn to send a wake notice doesn't doze in mid-call" {
  var network = Network.new(), heard_at = List<Uptime>()
  tablet = network.add_tablet()
  for n in 0..=154 {
    network.run_until(n * 20ms, (_, _) => {})
    _ = network.hold(tablet, :call, "voice")
  }

  network.run_until(3.1s, (_, _) => {})
  _ = network.hold(tablet, :background, "news", lifetime: 100us)
  for _ in 0..250 { _ = network.hold(network.add_tablet(), :background, "news") }

  network.run_until(3.27s, (_, _) => {})
  _ = network.hold(tablet, :call, "voice")
  network.run_until(5s, (frame, now) => {
    if frame.header.tablet == tablet { heard_at.push(now) }
  })

  expect heard_at.size == 1 and heard_at[0] <= 3.271s
}
