// The access point holds packets, flags them in beacons, and sends them to tablets that are awake.
// It has no radio or clock. Its owner passes in the time and what was heard, and does the sending.

part specs/access_point

import ./beacon { Beacon, BeaconBuffer, BeaconInterval, Identity }
import ./bitmap { Bitmap, TabletId, max_tablets }
import ./packet {
  Frame, Header, Kind, Lifetime, Membership, MembershipNumber, Notice, Packet, Power, Tries, Uptime,
}
import ./store {
  Dropped, Refusal, SlotCount, Store, adds_nothing, is_a_displaced_call, keeps_all_but, keeps_calls,
  keeps_other_queues, keeps_other_tablets, keeps_waiting_calls, leaves_each_a_call, only_sets_aside,
  removes, sets_nothing_aside,
}

pub data AccessPointSettings {
  // The store holds this many packets, and reserves max_packet_size bytes for each.
  slot_count: SlotCount = 1024,
  max_packet_size: u32 = 1500,
  beacon_interval: BeaconInterval = 100ms,
  // A tablet that misses this many frames in a row is taken to be asleep.
  max_tries: Tries = 7,
  // These are for packets that are given no lifetime of their own. With none, they never expire.
  call_lifetime: Lifetime? = none,
  background_lifetime: Lifetime? = none,
}

fn AccessPointSettings.lifetime(self, kind: Kind) -> Lifetime? {
  match kind {
    :call => @call_lifetime
    :background => @background_lifetime
  }
}

pub data NoFreeId {}

NoFreeId is Shown {
  fn text(self) -> Text { "the access point already has {max_tablets} tablets" }
}

pub data NotJoined { tablet: TabletId }

NotJoined is Shown {
  fn text(self) -> Text { "tablet {@tablet} hasn't joined the access point" }
}

type Member {
  number: MembershipNumber,
  power: Power,
  // For each kind, when its last packet was accepted, or else when the tablet joined.
  last_arrivals: [Uptime; 2],
  misses: Int = 0,
}

type Members = [Member?; max_tablets]

pub type AccessPoint {
  pub readonly identity: Identity,
  pub readonly settings: AccessPointSettings,
  members: Members,
  next_membership: MembershipNumber,
  // A `Network`'s claims speak of this.
  internal readonly store: Store,
  next_serial: u64,
  marks: Marks,
  // For each kind, the tablet that had the last turn.
  last_served: [TabletId; 2],
}
  claim @store.slot_count() == @settings.slot_count
  claim @store.max_packet_size == @settings.max_packet_size
  claim every pub method { @identity == old @identity }
  // A serial names just one packet.
  claim every slot in 0..@store.slot_count() {
    if @store.header_in(slot) is some(header) { header.serial < @next_serial }
  }
  claim every slot in 0..@store.slot_count() {
    every other in 0..slot {
      if @store.header_in(slot) is some(header) { @store.header_in(other)?.serial != header.serial }
    }
  }
  // A packet is only held for the membership that it was accepted for.
  claim every slot in 0..@store.slot_count() {
    if @store.header_in(slot) is some(header) {
      header.identity == @identity and @number_of(header.tablet) == header.membership_number
    }
  }
  claim every tablet in 0..max_tablets {
    @marks.queued.has(tablet)
      == (@store.holds_queued(tablet, :call) or @store.holds_queued(tablet, :background))
  }
  claim every tablet in 0..max_tablets {
    @members[tablet] is not none or not @has_packets_for(tablet)
  }
  claim every tablet in 0..max_tablets {
    every kind: Kind {
      @marks.ready[Int(kind)].has(tablet)
        == (@members[tablet]?.power == :awake and @store.holds_queued(tablet, kind))
    }
  }
  // Each of these says which packets it may remove or set aside.
  claim every pub method except [
    hold,
    collect_expired,
    drop_stale,
    withdraw,
    write_beacon,
    has_frame,
    frame_sent,
    leave,
  ] { identical(@store, old @store) }
  // A packet that has gone never comes back, and nor does its serial, so none is reported twice.
  claim every pub method except [hold] {
    adds_nothing(old @store, @store) and @next_serial == old @next_serial
  }
  // Only these set a packet aside, and they wait until it has expired. So none expires early,
  // unless the clock goes back.
  claim every pub method except [write_beacon, has_frame, frame_sent] {
    sets_nothing_aside(old @store, @store)
  }
  // Only a tablet's own notice makes the access point believe that it's awake.
  claim every pub method except [hear_notice] {
    every tablet in 0..max_tablets {
      @power(tablet) != :awake or (old self).power(tablet) == :awake
    }
  }
  // An id stays in use, by the same membership, until its tablet leaves.
  claim every pub method except [leave] {
    every tablet in 0..max_tablets {
      @number_of(tablet) == (old self).number_of(tablet) or (old self).power(tablet) is none
    }
  }
  // Only `join` starts a membership, so one that has ended never comes back.
  claim every pub method except [join] {
    @next_membership == old @next_membership and every tablet in 0..max_tablets {
      @number_of(tablet) == (old self).number_of(tablet) or @power(tablet) is none
    }
  }
  // Once a tablet has joined, only a new packet starts another gap.
  claim every pub method except [hold] {
    every tablet in 0..max_tablets {
      if @members[tablet] is some(after) and (old self).members[tablet] is some(before) {
        after.last_arrivals == before.last_arrivals
      }
    }
  }

// Reserves all the memory that the access point will use. Give a different identity to each
// access point in earshot, and at each restart.
pub fn AccessPoint.new(
  identity: Identity,
  settings: AccessPointSettings = AccessPointSettings {},
) -> AccessPoint {
  claim result.identity == identity and result.settings == settings
  claim every tablet in 0..max_tablets { result.power(tablet) is none }

  AccessPoint {
    identity,
    settings,
    members: [none; max_tablets],
    next_membership: 0,
    store: Store.new(settings.slot_count, settings.max_packet_size),
    next_serial: 0,
    marks: Marks {},
    last_served: [max_tablets - 1; 2],
  }
}

// Adds a tablet, which counts as asleep. It gets the lowest free id, which keeps beacons short.
pub fn AccessPoint.join(edit self, now: Uptime) -> Membership fails NoFreeId {
  claim never allocates
  claim if succeeds {
    result.identity == @identity and not @has_packets_for(result.tablet)
  }

  claim if succeeds {
    every kind: Kind { @gap_start(result.tablet, kind) == now }
  }

  // No tablet is given an id that's in use.
  claim if succeeds {
    (old self).power(result.tablet) is none and @power(result.tablet) == :asleep
  }

  // No number is given out twice.
  claim if succeeds {
    old @next_membership <= result.number < @next_membership
  } else {
    identical(self, old self)
  }

  claim if succeeds {
    every id in 0..max_tablets {
      @number_of(id)
        == if id == result.tablet { some(result.number) } else { (old self).number_of(id) }
    }
  }

  tablet = @members.find_where(member => member is none) else fail NoFreeId {}
  number = @next_membership
  @next_membership += 1
  @members[tablet] = Member { number, power: :asleep, last_arrivals: [now; 2] }
  Membership { identity: @identity, tablet, number, beacon_interval: @settings.beacon_interval }
}

// Removes a tablet, and returns how many packets were dropped with it. Its id will be given out
// again. If it keeps running, its notices are refused, and it takes no later tablet's frames.
pub fn AccessPoint.leave(edit self, tablet: TabletId) -> Int fails NotJoined {
  claim never allocates
  claim if succeeds { not @has_packets_for(tablet) }
  claim if succeeds {
    result == (old @store).count_for(tablet, :call) + (old @store).count_for(tablet, :background)
  }

  claim keeps_other_tablets(old @store, @store, tablet)
  claim every id in 0..max_tablets {
    @power(id) == if id == tablet { none } else { (old self).power(id) }
  }

  if @members[tablet] is none { fail NotJoined { tablet } }
  dropped = @store.remove_all(tablet, :call) + @store.remove_all(tablet, :background)
  @members[tablet] = none
  @marks.refresh(tablet, @store, @members)
  dropped
}

// Returns what the access point believes of a tablet's radio, or none if it hasn't joined.
pub fn AccessPoint.power(self, tablet: TabletId) -> Power? { @members[tablet]?.power }

// This includes packets that have expired, until they're reported.
pub fn AccessPoint.is_holding(self, tablet: TabletId, kind: Kind) -> Bool {
  @store.has(tablet, kind)
}

// Accepts a packet for a tablet, and returns any packet that was dropped to make room. Without a
// lifetime, it gets the one that's set for its kind. A failure changes nothing.
pub fn AccessPoint.hold(
  edit self,
  tablet: TabletId,
  kind: Kind,
  payload: [u8],
  now: Uptime,
  lifetime: Lifetime? = none,
) -> Dropped? fails NotJoined | Refusal {
  claim never allocates

  // What's refused.
  claim if fails { identical(self, old self) }
  claim if fails and @power(tablet) is not none and payload.size <= @settings.max_packet_size {
    @store.may_refuse(tablet, kind, now)
  }

  // What's stored.
  spec serial = old @next_serial
  spec usual = if kind is :call {
    old @settings.call_lifetime
  } else {
    old @settings.background_lifetime
  }

  claim if succeeds {
    @is_holding(tablet, kind)
      and @store.holds_packet(tablet, kind, serial, payload)
      and @store.gives_lifetime(serial, now, lifetime else usual)
      and measures_its_gap(old self, self, tablet, kind, now)
  }

  claim every slot in 0..@store.slot_count() {
    @store.header_in(slot) == (old @store).header_in(slot)
      or @store.header_in(slot)?.serial == serial
  }

  // What's given up for it.
  claim if succeeds and result is some(gone) {
    (old @store).may_drop(gone, tablet, kind, now) and removes(old @store, @store, gone.header)
  }

  // What's kept.
  claim if succeeds {
    keeps_all_but(old @store, @store, result?.header.serial)
      and (keeps_waiting_calls(old @store, @store, now) or is_a_displaced_call(result))
  }

  // What must never be lost, whatever the rules of displacing are.
  claim if kind is :background { keeps_waiting_calls(old @store, @store, now) }
  claim keeps_waiting_calls(old @store, @store, now) or (old @store).is_full_of_calls(now)
  claim leaves_each_a_call(old @store, @store, now)
  claim if succeeds and result is some(Dropped { header: dropped, reason: :displaced }) {
    (old @store).spares_an_only_packet(dropped.tablet, tablet)
  }

  edit member = @members[tablet] else fail NotJoined { tablet }
  header = Header {
    identity: @identity,
    tablet,
    membership_number: member.number,
    kind,
    serial: @next_serial,
    gap: now - member.last_arrivals[Int(kind)],
  }

  gone = @store.add(Packet { header, payload }, now, lifetime else @settings.lifetime(kind))
  member.last_arrivals[Int(kind)] = now
  @next_serial += 1

  @marks.refresh(tablet, @store, @members)
  if gone is some(dropped) { @marks.refresh(dropped.header.tablet, @store, @members) }
  gone
}

// Removes the packet that expired first, or on a tie the one with the lowest serial, and returns
// its header. To hear of them all, call this until it returns none.
pub fn AccessPoint.collect_expired(edit self, now: Uptime) -> Header? {
  claim never allocates
  claim keeps_all_but(old @store, @store, result?.serial)
  claim if result is some(header) {
    (old @store).is_next_to_report(header, now) and removes(old @store, @store, header)
  } else {
    not (old @store).has_any_expired(now)
  }

  expired = try @store.remove_expired(now)
  @marks.refresh(expired.tablet, @store, @members)
  expired
}

// Drops the oldest packet of a kind if it was accepted before the cutoff, and returns its header.
// It may have expired or not. To clear out all the stale ones, call this until it returns none.
pub fn AccessPoint.drop_stale(edit self, kind: Kind, cutoff: Uptime) -> Header? {
  claim never allocates
  claim keeps_all_but(old @store, @store, result?.serial)
  claim if result is some(dropped) {
    dropped.kind == kind and removes(old @store, @store, dropped)
  }

  claim if kind is :background { keeps_calls(old @store, @store) }

  dropped = try @store.remove_stale(kind, cutoff)
  @marks.refresh(dropped.tablet, @store, @members)
  dropped
}

// Removes all of a tablet's packets of one kind, as when a caller hangs up, and returns how many
// there were.
pub fn AccessPoint.withdraw(edit self, tablet: TabletId, kind: Kind) -> Int fails NotJoined {
  claim never allocates
  claim succeeds == ((old self).power(tablet) is not none)
  claim if fails { identical(self, old self) } else { not @is_holding(tablet, kind) }
  claim if succeeds { result == (old @store).count_for(tablet, kind) }
  claim keeps_other_queues(old @store, @store, tablet, kind)
  claim every id in 0..max_tablets { @power(id) == (old self).power(id) }

  if @members[tablet] is none { fail NotJoined { tablet } }
  count = @store.remove_all(tablet, kind)
  @marks.refresh(tablet, @store, @members)
  count
}

// Beacons are due at each multiple of the beacon interval.
pub fn AccessPoint.until_next_beacon(self, now: Uptime) -> BeaconInterval {
  interval = @settings.beacon_interval
  interval - now.micros().floor_mod(interval.micros()) * 1us
}

// Writes a beacon to be sent now at the start of `out`, and returns its size. One that's sent late
// doesn't delay the next.
pub fn AccessPoint.write_beacon(edit self, now: Uptime, edit out: BeaconBuffer) -> Size {
  claim never allocates
  claim only_sets_aside(old @store, @store, now)
  claim if (old @store).none_expired_early(now) { @store.none_expired_early(now) }
  claim Beacon.read(out[..result]).identity == @identity
  claim every tablet in 0..max_tablets {
    Beacon.read(out[..result]).flags(tablet) == @has_waiting_for(tablet, now)
  }

  @set_aside_all_expired(now)

  // With the expired ones set aside, the packets that are queued are just those that are waiting.
  beacon.write(@identity, @marks.queued, @until_next_beacon(now), edit out)
}

// Takes a tablet's notice that it has woken, or is about to doze. It fails if the notice is meant
// for another access point or its membership has ended, and then it shouldn't be acknowledged.
pub fn AccessPoint.hear_notice(edit self, tablet: TabletId, notice: Notice) fails NotJoined {
  claim never allocates
  claim succeeds
    == (notice.identity == @identity and (old self).number_of(tablet) == notice.membership_number)
  claim if succeeds { @power(tablet) == notice.power } else { identical(self, old self) }
  claim every other in 0..max_tablets {
    other == tablet or @power(other) == (old self).power(other)
  }

  edit member = @member_with(notice.identity, tablet, notice.membership_number)
    else fail NotJoined { tablet }
  member.power = notice.power
  member.misses = 0
  @marks.refresh(tablet, @store, @members)
}

// Returns what to send now. Its packet stays in the store until `frame_sent` is told that it was
// acknowledged.
pub fn AccessPoint.next_frame(self, now: Uptime) -> Frame? {
  claim never allocates

  // No packet is sent once it has expired, even as a retry, and those that are waiting keep their
  // order.
  claim if result?.header is some(header) {
    @store.is_waiting(header, now) and @store.is_at_front(header, now)
  }

  claim if result is some(frame) {
    frame.has_more == @store.has_waiting_besides(frame.header, now)
  }

  // Nothing is sent to a tablet that's known to be asleep.
  claim if result is some(frame) { @power(frame.header.tablet) == :awake }

  // Nor is anything sent for a membership that has ended.
  claim if result?.header is some(header) {
    header.identity == @identity and @number_of(header.tablet) == header.membership_number
  }

  // A frame carries a held packet, byte for byte.
  claim if result is some(Frame { header, payload, .. }) {
    @store.holds_packet(header.tablet, header.kind, header.serial, payload)
  }

  // Something is sent whenever it can be, and a call if there is one.
  claim every id in 0..max_tablets {
    if @can_send(id, :background, now) { result is not none }
  }

  claim every id in 0..max_tablets {
    if @can_send(id, :call, now) { result?.header.kind == :call }
  }

  Packet { header, payload } = try (@next_packet(:call, now) else @next_packet(:background, now))
  Frame { header, payload, has_more: @store.has_more(header, now) }
}

// A `Network` asks this at every event, so it mustn't step over the same expired packets each time.
internal fn AccessPoint.has_frame(edit self, now: Uptime) -> Bool {
  claim never allocates
  claim only_sets_aside(old @store, @store, now)
  claim if (old @store).none_expired_early(now) { @store.none_expired_early(now) }
  claim result
    == any id in 0..max_tablets { @can_send(id, :call, now) or @can_send(id, :background, now) }

  @set_aside_all_expired(now)
  (@marks.ready[Int(Kind.call)].first() else @marks.ready[Int(Kind.background)].first()) is not none
}

// Tablets take turns.
fn AccessPoint.next_packet(self, kind: Kind, now: Uptime) -> Packet? {
  claim if result is some(found) { found.header.kind == kind and @can_offer(found, now) }
  claim every id in 0..max_tablets {
    if @can_send(id, kind, now) { result is not none }
  }

  ready = @marks.ready[Int(kind)]
  @first_packet_from(ready.first_after(@last_served[Int(kind)]), kind, now)
    else @first_packet_from(ready.first(), kind, now)
}

// A tablet that's marked as ready may have nothing left that hasn't expired.
fn AccessPoint.first_packet_from(self, start: TabletId?, kind: Kind, now: Uptime) -> Packet? {
  proved require if start is some(tablet) { @marks.ready[Int(kind)].has(tablet) }

  claim if result is some(found) { found.header.kind == kind and @can_offer(found, now) }
  claim every id in 0..max_tablets {
    if @can_send(id, kind, now) and start is some(first) and first <= id { result is not none }
  }

  var next = start
  while next is some(tablet) {
    invariant if next is some(at) { @marks.ready[Int(kind)].has(at) }
    invariant every id in 0..max_tablets {
      if @can_send(id, kind, now) and start is some(first) and first <= id {
        next is some(at) and at <= id
      }
    }

    if @store.first(tablet, kind, now) is some(found) { return found }
    next = @marks.ready[Int(kind)].first_after(tablet)
  }

  none
}

// Records how the sending of a frame ended. It's fine if its packet has been dropped meanwhile, or
// its tablet has left. One that has expired, but hasn't been reported, can still be acknowledged.
// Another access point's frame changes nothing.
pub fn AccessPoint.frame_sent(edit self, header: Header, was_acknowledged: Bool, now: Uptime) {
  claim never allocates
  claim keeps_all_but(old @store, @store, if was_acknowledged { header.serial } else { none })
  claim if header.kind is :background or not was_acknowledged { keeps_calls(old @store, @store) }
  claim if (old @store).none_expired_early(now) { @store.none_expired_early(now) }

  // An acknowledged packet is gone, even if it has expired or another frame has gone on offer.
  claim if was_acknowledged and (old @store).is_at_front(header, now) {
    every slot in 0..@store.slot_count() { @store.header_in(slot)?.serial != header.serial }
  }

  claim if header.identity != @identity
      or (old self).number_of(header.tablet) != header.membership_number {
    identical(self, old self)
  }

  Header { identity, tablet, membership_number, kind, .. } = header
  max_tries = @settings.max_tries
  edit member = @member_with(identity, tablet, membership_number) else return
  if was_acknowledged {
    member.misses = 0
  } else if member.misses + 1 < max_tries {
    member.misses += 1
  } else {
    member.power = :asleep
    @marks.refresh(tablet, @store, @members)
  }

  @last_served[Int(kind)] = tablet
  @set_aside_all_expired(now)
  if was_acknowledged {
    @store.remove_sent(header)
    @marks.refresh(tablet, @store, @members)
  }
}

// Finds the member that a notice or a frame names, unless it's another access point's or has left.
fn AccessPoint.member_with(
  self,
  identity: Identity,
  tablet: TabletId,
  number: MembershipNumber,
) -> edit Member? {
  edit member = @members[tablet] else return none
  if identity == @identity and member.number == number { member } else { none }
}

// Catches up with the clock. `next_frame` can't, since it lends out the store, so it steps over
// whatever has expired since the last beacon or frame.
fn AccessPoint.set_aside_all_expired(edit self, now: Uptime) {
  claim only_sets_aside(old @store, @store, now) and @store.queues_nothing_expired(now)

  while @store.set_aside_one_expired(now) is some(tablet) {
    @marks.refresh(tablet, @store, @members)
  }
}

// What the store and the members say about each tablet, as bitmaps that are quick to search.
type Marks {
  // The tablets that have a packet queued. That may have expired, until it's set aside.
  queued: Bitmap = Bitmap.new(),
  // For each kind, the tablets that are awake and have a packet of it queued.
  ready: [Bitmap; 2] = [Bitmap.new(); 2],
}

// Brings a tablet's bits up to date, after any change to its packets or its power.
fn Marks.refresh(edit self, tablet: TabletId, store: Store, members: Members) {
  claim @queued.has(tablet)
    == (store.holds_queued(tablet, :call) or store.holds_queued(tablet, :background))
  claim every id in 0..max_tablets { id == tablet or @queued.has(id) == (old @queued).has(id) }
  claim every id in 0..max_tablets {
    every kind: Kind {
      @ready[Int(kind)].has(id)
        == if id == tablet {
          members[tablet]?.power == :awake and store.holds_queued(tablet, kind)
        } else {
          (old @ready)[Int(kind)].has(id)
        }
    }
  }

  has_call = store.has_queued(tablet, :call)
  has_background = store.has_queued(tablet, :background)
  is_awake = members[tablet]?.power == :awake
  @queued.set(tablet, has_call or has_background)
  @ready[Int(Kind.call)].set(tablet, has_call and is_awake)
  @ready[Int(Kind.background)].set(tablet, has_background and is_awake)
}
