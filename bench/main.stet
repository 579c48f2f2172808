// Times an access point that has as many tablets as it can take.

import dozemail {
  AccessPoint, AccessPointSettings, Kind, Network, Notice, max_beacon_size, max_tablets,
}
import random

const slot_count = 4096
const payload = [u8(7); 160]

fn full_house() -> AccessPoint {
  var access_point = AccessPoint.new(1, AccessPointSettings { slot_count })
  for _ in 0..max_tablets { _ = access_point.join(0s) }
  access_point
}

// Nobody has left a full house, so each tablet's membership has the same number as its id.
fn wake(edit access_point: AccessPoint, tablet: Int) {
  access_point.hear_notice(tablet, Notice {
    identity: 1,
    membership_number: u64(tablet),
    power: :awake,
  })
}

// Each job returns a count, which is printed so that the compiler can't drop its work.
fn time<E>(name: Str, rounds: Int, job: fn(Int) -> Int fails E) fails E {
  start = Clock.monotonic()
  var total = 0
  for round in 0..rounds { total += job(round) }
  report(name, Clock.monotonic() - start, rounds, total)
}

fn report(name: Str, elapsed: Duration, rounds: Int, total: Int) {
  nanoseconds = elapsed.micros() * 1000 / rounds
  Console.print("{name}: {nanoseconds.with_commas()} ns (count {total})")
}

fn scattered(round: Int) -> Int { round * 811 % max_tablets }

fn time_delivery() {
  var access_point = full_house()
  for tablet in 0..max_tablets { wake(edit access_point, tablet) }
  time("hold, send and acknowledge a packet", 10_000_000, round => {
    _ = access_point.hold(scattered(round), Kind.all[round % 2], payload, round * 1us)
    if round < slot_count / 2 { return 0 }
    frame = access_point.next_frame(round * 1us) else panic("packets are waiting")
    size = frame.payload.size
    access_point.frame_sent(frame.header, was_acknowledged: true, now: round * 1us)
    size
  })
}

fn time_full_store() {
  var access_point = full_house()
  time("hold a packet in a full store", 10_000_000, round => {
    Int(access_point.hold(scattered(round), :background, payload, 0s) is not none)
  })

  var buffer = [u8(0); max_beacon_size]
  time("write the longest beacon", 10_000_000, round => {
    access_point.write_beacon(round * 1us, edit buffer) + buffer[round % max_beacon_size]
  })
}

// Every other tablet has one packet waiting.
fn time_download() {
  var access_point = full_house()
  for tablet in 1..max_tablets { _ = access_point.hold(tablet, :background, payload, 0s) }
  time("hold a download in a full store", 10_000_000, _ => {
    Int(access_point.hold(0, :background, payload, 0s) is not none)
  })
}

// Every tablet's packets change between one displacing and the next. Only the displacing is timed.
fn time_ranking() {
  rounds = 2000
  var access_point = full_house(), elapsed = 0s, displaced = 0
  for _ in 0..slot_count { _ = access_point.hold(0, :background, payload, 0s) }
  for _ in 0..rounds {
    for tablet in 1..max_tablets {
      _ = access_point.withdraw(tablet, :background)
      _ = access_point.hold(tablet, :background, payload, 0s)
    }

    start = Clock.monotonic()
    displaced += Int(access_point.hold(0, :background, payload, 0s) is not none)
    elapsed += Clock.monotonic() - start
  }

  report("rank every tablet again", elapsed, rounds, displaced)
}

// Tablet 0 keeps the store full of calls.
fn time_store_of_calls() {
  var access_point = full_house()
  for _ in 1..slot_count { _ = access_point.hold(0, :call, payload, 0s) }
  wake(edit access_point, 1)
  time("ring through a store that's full of calls", 500_000, _ => {
    _ = access_point.hold(0, :call, payload, 0s)
    displaced = access_point.hold(1, :call, payload, 0s)
    frame = access_point.next_frame(0s) else panic("a call is waiting")
    access_point.frame_sent(frame.header, was_acknowledged: true, now: 0s)
    Int(displaced is not none)
  })
}

// Nobody wakes, so each packet takes the slot of one that has expired.
fn time_expiry() {
  var access_point = full_house(), buffer = [u8(0); max_beacon_size]
  time("hold a packet, and let it expire", 10_000_000, round => {
    now = round * 1us
    if round % 100 == 0 { _ = access_point.write_beacon(now, edit buffer) }
    lifetime = (1 + scattered(round)) * 1us
    Int(access_point.hold(scattered(round), :call, payload, now, lifetime) is not none)
  })
}

fn time_simulation() {
  var network = Network.new(), rng = random.new(1)
  for _ in 0..max_tablets { network.set_loss(network.add_tablet(), 0.02) }
  time("simulate each second of three days", 72h / 1s, _ => {
    var delivered = 0
    for _ in 0..20 {
      _ = network.hold(rng.below(max_tablets), :background, payload)
    }

    network.run_until(network.now + 1s, (_, _) => { delivered += 1 })
    delivered
  })
}

fn main() {
  time_delivery()
  time_full_store()
  time_download()
  time_ranking()
  time_store_of_calls()
  time_expiry()
  time_simulation()
}
