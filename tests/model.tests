// Compares the access point with a plain version, which keeps its packets in one list.

import dozemail {
  AccessPoint, AccessPointSettings, Beacon, Dropped, Header, Kind, Lifetime, NotJoined, Notice,
  Power,
}
import random { Rng }
import ./helpers { beacon_bytes }

// The tablets that get traffic. They're at the edges of the bitmap's bytes and words.
const busy_tablets = [0, 7, 63, 64, 2039]
const identity = 77
const max_packet_size = 3
const max_tries = 2

data Held { header: Header, payload: List<u8>, arrived: Duration, lifetime: Lifetime? }

fn Held.has_expired(self, now: Duration) -> Bool {
  @lifetime is some(span) and now - @arrived >= span
}

data Member {
  number: u64,
  power: Power = :asleep,
  misses: Int = 0,
  joined: Duration,
  last_arrivals: Map<Kind, Duration> = Map(),
}

data Plain {
  slot_count: Int,
  lifetimes: [Lifetime?; 2],
  members: Map<Int, Member>,
  held: List<Held> = [],
  accepted: u64 = 0,
  last_served: Map<Kind, Int> = Map(),
}

fn Plain.queue(self, tablet: Int, kind: Kind) -> List<Held> {
  @held.filter(held => held.header.tablet == tablet and held.header.kind == kind)
}

fn Plain.remove(edit self, header: Header?) { @held.retain(held => held.header != header) }

fn Plain.to_displace(self, tablet: Int, kind: Kind) -> Header? {
  background = @held.map(held => held.header).filter(header => header.kind is :background)
  first = background.min_by(header => {
    slots_used = @held.count(held => held.header.tablet == header.tablet)
    (-(slots_used + Int(header.tablet == tablet)), header.serial)
  })

  if first is some(header) { return header }
  if kind is :background { return none }
  var longest = List<Held>()
  for other in busy_tablets {
    if @queue(other, :call).size > longest.size { longest = @queue(other, :call) }
  }

  if longest.size - @queue(tablet, :call).size >= 2 { longest.last()?.header } else { none }
}

fn Plain.to_collect(self, now: Duration) -> Header? {
  expired = @held.filter(held => held.has_expired(now))
  expired.min_by(held => (held.arrived + (held.lifetime else 0s), held.header.serial))?.header
}

fn Plain.to_drop(self, tablet: Int, kind: Kind, now: Duration) -> Dropped? {
  if @to_collect(now) is some(header) { return Dropped { header, reason: :expired } }
  Dropped { header: try @to_displace(tablet, kind), reason: :displaced }
}

fn Plain.waiting_for(self, tablet: Int, now: Duration) -> List<Held> {
  @held.filter(held => held.header.tablet == tablet and not held.has_expired(now))
}

fn Plain.to_send(self, now: Duration) -> Held? {
  for kind in [Kind.call, Kind.background] {
    last_served = @last_served.get(kind) else -1
    for tablet in busy_tablets.sorted_by(id => id <= last_served) {
      if @members.get(tablet)?.power != :awake { continue }
      queue = @waiting_for(tablet, now).filter(held => held.header.kind == kind)
      if not queue.is_empty() { return queue[0] }
    }
  }

  none
}

// Each method takes one step in both versions, and expects the same outcome.
data Pair { real: AccessPoint, plain: Plain, in_flight: Header? = none }

fn Pair.new(slot_count: Int, call_lifetime: Lifetime?, background_lifetime: Lifetime?) -> Pair {
  var real = AccessPoint.new(identity, AccessPointSettings {
    slot_count,
    max_packet_size,
    max_tries,
    call_lifetime,
    background_lifetime,
  })

  numbers = List.filled_by(dozemail.max_tablets, _ => real.join(0s).number)
  members = Map.of(busy_tablets, tablet => (tablet, Member { number: numbers[tablet], joined: 0s }))
  Pair {
    real,
    plain: Plain { slot_count, lifetimes: [call_lifetime, background_lifetime], members },
  }
}

fn Pair.hold(edit self, tablet: Int, kind: Kind, payload: [u8], now: Duration, own: Lifetime?) {
  is_full = @plain.held.size == @plain.slot_count
  dropped = if is_full { @plain.to_drop(tablet, kind, now) } else { none }
  edit member = @plain.members.get(tablet) else {
    expect @real.hold(tablet, kind, payload, now, own) fails NotJoined { .. }
    return
  }

  if payload.size > max_packet_size {
    expect @real.hold(tablet, kind, payload, now, own) fails :too_large
  } else if is_full and dropped is none {
    expect @real.hold(tablet, kind, payload, now, own) fails :store_full
  } else {
    expect @real.hold(tablet, kind, payload, now, own) == dropped
    header = Header {
      identity,
      tablet,
      membership_number: member.number,
      kind,
      serial: @plain.accepted,
      gap: now - (member.last_arrivals.get(kind) else member.joined),
    }

    member.last_arrivals[kind] = now
    @plain.remove(dropped?.header)
    lifetime = own else @plain.lifetimes[Int(kind)]
    @plain.held.push(Held { header, payload, arrived: now, lifetime })
    @plain.accepted += 1
  }
}

fn Pair.hear_notice(edit self, tablet: Int, power: Power) {
  edit member = @plain.members.get(tablet) else return
  member = Member { ..member, power, misses: 0 }
  @real.hear_notice(tablet, Notice { identity, membership_number: member.number, power })
}

// Ends the sending of one frame and starts the next, so other steps happen while it's in flight.
fn Pair.send(edit self, was_acknowledged: Bool, now: Duration) {
  if @in_flight is some(header) {
    @real.frame_sent(header, was_acknowledged, now)
    if was_acknowledged { @plain.remove(header) }
    if edit @plain.members.get(header.tablet) is some(member)
        and member.number == header.membership_number {
      member.misses = if was_acknowledged { 0 } else { member.misses + 1 }
      if member.misses >= max_tries { member.power = :asleep }
      @plain.last_served[header.kind] = header.tablet
    }
  }

  @in_flight = @real.next_frame(now)?.header
}

fn Pair.drop_stale(edit self, kind: Kind, cutoff: Duration) {
  stale =
    @plain.held.first_where(held => held.header.kind == kind and held.arrived < cutoff)?.header
  expect @real.drop_stale(kind, cutoff) == stale
  @plain.remove(stale)
}

fn Pair.collect_expired(edit self, now: Duration) {
  expired = @plain.to_collect(now)
  expect @real.collect_expired(now) == expired
  @plain.remove(expired)
}

fn Pair.withdraw(edit self, tablet: Int, kind: Kind) {
  if not @plain.members.has(tablet) {
    expect @real.withdraw(tablet, kind) fails NotJoined { .. }
    return
  }

  withdrawn = @plain.queue(tablet, kind)
  expect @real.withdraw(tablet, kind) == withdrawn.size
  for held in withdrawn { @plain.remove(held.header) }
}

fn Pair.leave_or_rejoin(edit self, tablet: Int, now: Duration) {
  if busy_tablets.first_where(id => not @plain.members.has(id)) is some(absent) {
    membership = @real.join(now)
    expect membership.tablet == absent
    @plain.members[absent] = Member { number: membership.number, joined: now }
  } else {
    expect @real.leave(tablet) == @plain.held.count(held => held.header.tablet == tablet)
    @plain.held.retain(held => held.header.tablet != tablet)
    _ = @plain.members.swap_remove(tablet)
  }
}

fn Pair.take_random_step(edit self, edit rng: Rng, now: Duration, lifetime: Lifetime?) {
  tablet = busy_tablets[rng.below(busy_tablets.size)]
  kind = Kind.all[rng.below(2)]
  match rng.below(22) {
    0..=8 => @hold(tablet, kind, rng.bytes(rng.below(max_packet_size + 2)), now, lifetime)
    9..=12 => @hear_notice(tablet, Power.all[rng.below(2)])
    13..=17 => @send(rng.chance(0.6), now)
    18 => @drop_stale(kind, now - rng.below(20) * 1s)
    // This is rare, so that the largest store still fills up.
    19 => if rng.chance(0.1) { @withdraw(tablet, kind) }
    20 => @collect_expired(now)
    else => @leave_or_rejoin(tablet, now)
  }
}

fn Pair.expect_same_on_air(edit self, now: Duration) {
  bytes = beacon_bytes(edit @real, now)
  beacon = Beacon.read(bytes)
  expect beacon.identity == identity
  for tablet in busy_tablets {
    expect beacon.flags(tablet) == not @plain.waiting_for(tablet, now).is_empty()
    expect @real.power(tablet) == @plain.members.get(tablet)?.power
    for kind in Kind.all {
      expect @real.is_holding(tablet, kind)
        == @plain.held.any(held => held.header.tablet == tablet and held.header.kind == kind)
    }
  }

  expect beacon.slice.sum(byte => byte.count_ones()) == busy_tablets.count(id => beacon.flags(id))

  expected = @plain.to_send(now)
  expect @real.next_frame(now)?.header == expected?.header
  if @real.next_frame(now) is some(frame) and expected is some(next) {
    expect frame.payload == next.payload
    expect frame.has_more == (@plain.waiting_for(next.header.tablet, now).size > 1)
  }
}

test "the access point agrees with a plain list of packets" {
  slot_count = each(1, 2, 3, 5, 8, 40)
  var pair = Pair.new(slot_count, none, none), rng = random.new(slot_count)
  for step in 0..20_000 {
    pair.take_random_step(edit rng, step * 1s, lifetime: none)
    pair.expect_same_on_air(step * 1s)
  }
}

// The clock often stands still, so that expiries tie. Only some steps are followed by a look at
// what's on the air, since the other answers mustn't depend on that.
test "it agrees when packets have lifetimes" {
  slot_count = each(1, 2, 3, 5, 8, 40)
  settings: [Lifetime?; 2] = each([some(9us), none], [none, some(4us)])
  var pair = Pair.new(slot_count, settings[0], settings[1]), rng = random.new(slot_count)
  var now = -5ms
  for _ in 0..20_000 {
    now += rng.below(2) * 1us
    pair.take_random_step(edit rng, now, Lifetime.of((rng.below(40) - 15) * 1us))
    if rng.chance(0.3) { pair.expect_same_on_air(now) }
  }
}
