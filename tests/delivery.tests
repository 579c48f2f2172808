// Whether packets arrive, from end to end, through loss and with tablets out of range.

import dozemail { AccessPoint, Dropped, Frame, Header, Kind }
import random
import ./helpers { network_of }

// This includes any that have arrived but whose acknowledgment was lost.
fn calls_held(take access_point: AccessPoint) -> Int {
  var count = 0
  while access_point.drop_stale(:call, cutoff: 24h) is not none { count += 1 }
  count
}

// What the owner of a network has been told, from which it knows what should still arrive.
data Ledger {
  loss: F64,
  owed: Map<u64, (Int, Kind, List<u8>)> = Map(),
  latest: Map<(Int, Kind), u64> = Map(),
  accepted: u64 = 0,
  delivered: Int = 0,
}

fn Ledger.record_accepted(edit self, tablet: Int, kind: Kind, take payload: List<u8>) {
  @owed[@accepted] = (tablet, kind, payload)
  @accepted += 1
}

fn Ledger.record_dropped(edit self, dropped: Header) {
  if @owed.swap_remove(dropped.serial) is none {
    // It had just arrived, but its acknowledgment was lost.
    expect @loss > 0.0 and @latest.get((dropped.tablet, dropped.kind)) == dropped.serial
  }
}

// If its acknowledgment was lost, it may have arrived, and so may later ones.
fn Ledger.record_expired(edit self, expired: Header) {
  expect @owed.swap_remove(expired.serial) is not none or @loss > 0.0
}

fn Ledger.record_delivered(edit self, frame: Frame) {
  header = frame.header
  expect @owed.swap_remove(header.serial) == (header.tablet, header.kind, copy frame.payload)
  if @latest.get((header.tablet, header.kind)) is some(serial) { expect serial < header.serial }
  @latest[(header.tablet, header.kind)] = header.serial
  @delivered += 1
}

test "every packet arrives once, intact and in order, or is reported as dropped" {
  loss = each(0.0, 0.2, 0.6)
  seed = each(0..4)
  stale_kind: Kind? = each(none, some(Kind.background), some(Kind.call))
  var network = network_of(6, slot_count: 24, seed: seed), rng = random.new(seed + 100)
  for tablet in 0..6 { network.set_loss(tablet, loss) }

  var ledger = Ledger { loss }, stale_count = 0
  for step in 0..=3000 {
    tablet = rng.below(6)
    kind: Kind = if rng.chance(0.2) { :call } else { :background }
    payload = rng.bytes(rng.below(17))
    {
      if network.hold(tablet, kind, payload) is some(dropped) {
        expect kind is :call or dropped.header.kind is :background
        ledger.record_dropped(dropped.header)
      }

      ledger.record_accepted(tablet, kind, payload)
    } catch :store_full {
      expect calls_held(network.access_point) == 24
    }

    if stale_kind is some(asked) and network.drop_stale(asked, network.now - 200ms) is some(stale) {
      expect stale.kind == asked
      ledger.record_dropped(stale)
      stale_count += 1
    }

    pause = if step == 3000 {
      5m
    } else {
      rng.below(if rng.chance(0.05) { 2000 } else { 9 }) * 1ms
    }

    network.run_until(network.now + pause, (frame, _) => ledger.record_delivered(frame))
  }

  expect ledger.owed.is_empty() and ledger.delivered > 1000
  expect stale_kind is none or stale_count > 0
  expect loss > 0.0 or network.counts.frames_to_dozing == 0
  expect loss > 0.0 or network.counts.frames == ledger.delivered
}

test "every packet with a lifetime arrives within it, or is reported once" {
  loss = each(0.0, 0.2, 0.6)
  seed = each(0..4)
  var network = network_of(6, slot_count: 24, seed: seed), rng = random.new(seed + 200)
  for tablet in 0..6 { network.set_loss(tablet, loss) }

  var ledger = Ledger { loss }, expiries = List<Duration>(), reported = Set<u64>()
  for step in 0..=3000 {
    (tablet, kind, payload) = (rng.below(6), Kind.all[rng.below(2)], rng.bytes(rng.below(17)))
    lifetime = (1 + rng.below(1 << rng.below(18))) * 125us
    {
      if network.hold(tablet, kind, payload, lifetime) is some(Dropped { header, reason }) {
        expect (reason is :expired) == (expiries[Int(header.serial)] <= network.now)
        expect reported.add(header.serial)
        if reason is :expired {
          ledger.record_expired(header)
        } else {
          ledger.record_dropped(header)
        }
      }

      ledger.record_accepted(tablet, kind, payload)
      expiries.push(network.now + lifetime)
    } catch :store_full {
      expect calls_held(network.access_point) == 24 and network.collect_expired() is none
    }

    pause = if step == 3000 { 5m } else { rng.below(30) * 1ms }
    network.run_until(network.now + pause, (frame, now) => {
      expect now < expiries[Int(frame.header.serial)]
      ledger.record_delivered(frame)
    })

    while step % 100 == 0 and network.collect_expired() is some(header) {
      expect expiries[Int(header.serial)] <= network.now and reported.add(header.serial)
      ledger.record_expired(header)
    }
  }

  expect ledger.owed.is_empty() and ledger.delivered > 100 and reported.size > 100
}

// Everything here happens at a multiple of the airtime, so each step has one transmission at most,
// and a radio that's on for a frame is on for its whole step.
test "a frame finds a radio off only after a loss, and every such frame is counted" {
  loss = each(0.0, 0.6, 0.8)
  var network = network_of(3, slot_count: 24), rng = random.new(7), unheard = 0
  for tablet in 0..3 { network.set_loss(tablet, loss) }
  for _ in 0..100s / 250us {
    if rng.chance(0.001) { _ = network.hold(rng.below(3), :background, "news") }
    target = network.access_point.next_frame(network.now)?.header.tablet else 0
    belief = network.access_point.power(target)
    (frames, radio_time) = (network.counts.frames, network.radio_time(target))
    var delivered = 0
    network.run_until(network.now + 250us, (_, _) => { delivered += 1 })

    if network.counts.frames > frames {
      expect network.counts.frames == frames + 1 and belief == :awake
      if network.radio_time(target) == radio_time {
        expect delivered == 0
        unheard += 1
      }
    }

    expect network.counts.frames_to_dozing == unheard
  }

  expect network.counts.frames > 300 and (unheard > 0) == (loss > 0.0)
}

test "a tablet that's out of range saves power, blocks nobody, and rings when it's back" {
  var network = network_of(2, slot_count: 8), heard = List<Text>()
  network.set_loss(0, 1.0)
  for number in 0..8 { _ = network.hold(0, :call, "a{number}") }
  _ = network.hold(1, :call, "b")
  network.run_until(100s, (frame, _) => heard.push(frame.payload.utf8_lossy()))
  expect heard == ["b"] and network.radio_time(0) < 11s

  network.set_loss(0, 0.0)
  network.run_until(101.1s, (frame, _) => heard.push(frame.payload.utf8_lossy()))
  expect heard.join(" ") == "b a0 a1 a2 a3 a4 a5 a6"
}

test "voice for a tablet that's out of range costs another tablet none of its call" {
  var network = network_of(2, slot_count: 1024), heard = List<Text>()
  network.set_loss(0, 1.0)
  for _ in 0..1500 {
    _ = network.hold(0, :call, "unheard") catch :store_full { none }
    network.run_until(network.now + 20ms, (_, _) => {})
  }

  network.run_until(60s, (_, _) => {})
  spoken = List.filled_by(3000, number => "voice {number}")
  for payload in spoken {
    _ = network.hold(1, :call, payload) catch :store_full { none }
    network.run_until(network.now + 20ms, (frame, _) => heard.push(frame.payload.utf8_lossy()))
  }

  network.run_until(125s, (frame, _) => heard.push(frame.payload.utf8_lossy()))
  expect heard.size == 3000 and heard == spoken
}

test "every tablet of a full access point can be called at once" {
  var network = network_of(2040, slot_count: 2040), rang = Set<Int>()
  for tablet in 0..2040 { _ = network.hold(tablet, :call, "ring") }
  network.run_until(2s, (frame, _) => { expect rang.add(frame.header.tablet) })
  expect rang.size == 2040 and network.counts.frames == 2040
}
