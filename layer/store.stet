// The fixed store that all held packets share. Each packet takes one slot.
//
// A packet starts out queued for sending. Once it has expired, searches step over it, until
// `set_aside_one_expired` takes it out of their way. It keeps its slot until it's reported.

part specs/store_contents
part specs/store_expiry
part specs/store_counts
part specs/store_displacing
part specs/store_steps

import ./bitmap { TabletId, max_tablets }
import ./expiries { Expiries, Expiry }
import ./packet { Header, Kind, Lifetime, Packet, Uptime }
import ./queues { Queues, has_another }
import ./shares { Candidate, Shares }
import ./tournament { first_of }

// Slots share 32-bit links with the heads of the queues.
pub type SlotCount = Int where 1 <= it <= 1 << 31

pub type Refusal = too_large | store_full

Refusal is Shown {
  fn text(self) -> Text {
    match self {
      :too_large => "the packet is larger than max_packet_size"
      :store_full => "every slot of the store holds a call"
    }
  }
}

// A packet that gave up its slot to a new one.
pub data Dropped { header: Header, reason: DropReason }

pub type DropReason = expired | displaced

type Slot {
  header: Header,
  arrived: Uptime,
  size: u32,
  // The expiries know this too, but they're elsewhere in memory. Asking them about each packet that
  // has no lifetime makes delivering it about 9% slower.
  has_lifetime: Bool,
}

// Every slot is in two queues, which both have the packet that entered them first at the front.
pub type Store {
  slots: List<Slot>,
  payloads: List<u8>,
  pub readonly max_packet_size: Size,
  by_tablet: Queues,  // The order for sending, with other queues for packets that are set aside.
  by_kind: Queues,    // The order for dropping stale packets.
  shares: Shares,
  queued_expiries: Expiries,
  aside_expiries: Expiries,
}
  claim @by_tablet.item_count == @slots.size and @by_kind.item_count == @slots.size
  claim @by_tablet.queue_count() == tablet_queue_count
  claim @payloads.size == @slots.size * @max_packet_size
  claim every slot in @slots { slot.size <= @max_packet_size }
  // A slot is either free in both orders, or in the two queues that its header names.
  claim every at, slot in @slots {
    if @by_kind.queue_of(at) == free_queue {
      @by_tablet.queue_of(at) == free_queue
    } else {
      @by_kind.queue_of(at) == kind_queue(slot.header.kind)
        and @by_tablet.queue_of(at)
          == if @is_aside(at) {
            aside_queue(slot.header.tablet, slot.header.kind)
          } else {
            tablet_queue(slot.header.tablet, slot.header.kind)
          }
    }
  }
  claim @queued_expiries.seat_count == @slots.size and @aside_expiries.seat_count == @slots.size
  claim every slot in 0..@slots.size { @queued_expiries.of(slot) is none or not @is_aside(slot) }
  claim every at, slot in @slots {
    if @expiry_in(at) is some(expiry) {
      slot.has_lifetime and @header_in(at)?.serial == expiry.serial
    }
  }
  claim every tablet in 0..max_tablets { @shares.calls[tablet] == @count_for(tablet, :call) }
  claim every tablet in 0..max_tablets { @shares.slots_used[tablet] == @slots_used_by(tablet) }
  // A ranked tablet's candidate is one of its background packets, and none that's queued is older.
  claim every tablet in 0..max_tablets {
    if @shares.is_ranked(tablet) and @shares.candidate_of(tablet) is some(candidate) {
      @header_in(candidate.slot) is some(header)
        and (header.tablet, header.kind, header.serial) == (tablet, :background, candidate.serial)
    }
  }
  claim every slot in 0..@slots.size {
    if @header_in(slot) is some(Header { tablet, kind: :background, serial, .. })
        and @shares.is_ranked(tablet)
        and not @is_aside(slot) {
      @shares.candidate_of(tablet) is some(candidate) and candidate.serial <= serial
    }
  }
  // Packets are queued for sending in the order of their serials.
  claim every slot in 0..@slots.size {
    every other in 0..@slots.size {
      if @header_in(slot) is some(older)
          and @header_in(other) is some(newer)
          and slot != other
          and older.serial <= newer.serial
          and not @is_aside(slot) {
        @by_tablet.rank_of(slot) < @by_tablet.rank_of(other)
      }
    }
  }

// In both orders, queue 0 has the free slots.
const free_queue = 0

// After it, `by_kind` has a queue for each kind.
const kind_queue_count = 1 + 2

// `by_tablet` has a queue for each tablet and kind, and then as many again for what's set aside.
const sending_queue_count = 2 * max_tablets
const tablet_queue_count = 1 + 2 * sending_queue_count

fn kind_queue(kind: Kind) -> Size { 1 + Int(kind) }

fn tablet_queue(tablet: TabletId, kind: Kind) -> Size { 2 * tablet + kind_queue(kind) }

fn aside_queue(tablet: TabletId, kind: Kind) -> Size {
  sending_queue_count + tablet_queue(tablet, kind)
}

pub fn Store.new(slot_count: SlotCount, max_packet_size: u32) -> Store {
  claim result.slot_count() == slot_count
  claim every slot in 0..slot_count { result.header_in(slot) is none }

  header = Header {
    identity: 0,
    tablet: 0,
    membership_number: 0,
    kind: :background,
    serial: 0,
    gap: 0s,
  }

  Store {
    slots: List.filled(slot_count, Slot { header, arrived: 0s, size: 0, has_lifetime: false }),
    payloads: List.filled(slot_count * max_packet_size, u8(0)),
    max_packet_size,
    by_tablet: Queues.new(slot_count, tablet_queue_count),
    by_kind: Queues.new(slot_count, kind_queue_count),
    shares: Shares.new(),
    queued_expiries: Expiries.new(slot_count),
    aside_expiries: Expiries.new(slot_count),
  }
}

pub fn Store.has(self, tablet: TabletId, kind: Kind) -> Bool {
  claim result == @holds(tablet, kind)

  @has_queued(tablet, kind) or @by_tablet.first(aside_queue(tablet, kind)) is not none
}

pub fn Store.has_queued(self, tablet: TabletId, kind: Kind) -> Bool {
  claim result == @holds_queued(tablet, kind)

  @by_tablet.first(tablet_queue(tablet, kind)) is not none
}

// Whether any packet besides this one is waiting for its tablet.
pub fn Store.has_more(self, header: Header, now: Uptime) -> Bool {
  claim result == @has_waiting_besides(header, now)

  Kind.all.any(kind => {
    queue = tablet_queue(header.tablet, kind)
    @by_tablet.first_where(
      queue,
      slot => @slots[slot].header.serial != header.serial and not @is_due(slot, now),
    ) is not none
  })
}

// Returns the oldest packet of this kind that's waiting for the tablet.
pub fn Store.first(self, tablet: TabletId, kind: Kind, now: Uptime) -> Packet? {
  claim (result is not none) == @has_waiting(tablet, kind, now)
  claim if result is some(found) { found.header.tablet == tablet and found.header.kind == kind }
  claim if result?.header is some(header) { @is_waiting(header, now) and @is_at_front(header, now) }
  claim if result is some(found) {
    @holds_packet(tablet, kind, found.header.serial, found.payload)
  }

  slot = try @by_tablet.first_where(tablet_queue(tablet, kind), slot => not @is_due(slot, now))
  start = slot * @max_packet_size
  Packet { header: @slots[slot].header, payload: @payloads[start..start + @slots[slot].size] }
}

// Whether the slot has a packet that has expired, but is still queued.
fn Store.is_due(self, slot: Size, now: Uptime) -> Bool {
  @slots[slot].has_lifetime and @queued_expiries.get(slot) is some(expiry) and expiry.has_come(now)
}

// Copies a packet into the store, and returns any packet whose slot it took.
pub fn Store.add(edit self, packet: Packet, now: Uptime, lifetime: Lifetime?) -> Dropped?
    fails Refusal {
  proved require every slot in 0..@slot_count() {
    if @header_in(slot) is some(stored) { stored.serial < packet.header.serial }
  }

  spec new = packet.header

  claim @slot_count() == (old self).slot_count() and @max_packet_size == old @max_packet_size
  claim sets_nothing_aside(old self, self)

  // What's refused.
  claim if fails { identical(self, old self) }
  claim if fails and packet.payload.size <= @max_packet_size {
    @may_refuse(new.tablet, new.kind, now)
  }

  // What's stored.
  claim if succeeds {
    @holds_packet(new.tablet, new.kind, new.serial, packet.payload)
      and @gives_lifetime(new.serial, now, lifetime)
      and adds_only(old self, self, new)
  }

  // What's given up for it.
  claim if succeeds and result is some(gone) {
    (old self).may_drop(gone, new.tablet, new.kind, now) and removes(old self, self, gone.header)
  }

  // What's kept.
  claim leaves_each_a_call(old self, self, now)
  claim if succeeds {
    keeps_all_but(old self, self, result?.header.serial)
      and (keeps_waiting_calls(old self, self, now) or is_a_displaced_call(result))
      and differs_only_for(old self, self, new.tablet, result?.header.tablet)
  }

  Packet { header, payload } = packet
  if payload.size > @max_packet_size { fail :too_large }

  // The slot that was freed last is the likeliest to be in the cache.
  free = @by_kind.last(free_queue)
  expired = if free is none { @first_expired(now) } else { none }
  slot = free else expired else @slot_to_displace(header.tablet, header.kind) else fail :store_full
  reason: DropReason = if expired is none { :displaced } else { :expired }
  dropped = if free is none { some(Dropped { header: @release(slot), reason }) } else { none }
  @fill(slot, packet, now, lifetime)
  dropped
}

// Without `inline`, the compiler makes this a call, which slows every `hold` a little.
inline fn Store.fill(edit self, slot: Size, packet: Packet, now: Uptime, lifetime: Lifetime?) {
  proved require slot < @slots.size and @header_in(slot) is none
  proved require packet.payload.size <= @max_packet_size
  proved require every other in 0..@slots.size {
    if @header_in(other) is some(stored) { stored.serial < packet.header.serial }
  }

  claim @header_in(slot) == packet.header and changes_only(old self, self, slot)
  claim every at: Int { @byte_in(slot, at) == packet.payload.get(at) }
  claim @gives_lifetime(packet.header.serial, now, lifetime) and not @is_aside(slot)

  Packet { header, payload } = packet
  prove @by_tablet.queue_of(slot) == free_queue
  start = slot * @max_packet_size
  @payloads[start..start + payload.size].copy_from(payload)
  @slots[slot] = Slot {
    header,
    arrived: now,
    size: u32(payload.size),
    has_lifetime: lifetime is not none,
  }

  @by_tablet.move_to_back(slot, tablet_queue(header.tablet, header.kind))
  @by_kind.move_to_back(slot, kind_queue(header.kind))
  @shares.add_slot(header.tablet, header.kind)
  proof counts_a_move(
    old @by_tablet,
    @by_tablet,
    header.tablet,
    tablet_queue(header.tablet, header.kind),
    1,
  )
  if lifetime is some(span) {
    @queued_expiries.set(slot, Expiry {
      micros: now.micros() + span.micros(),
      serial: header.serial,
      slot,
    })
  }
}

// Finds the packet that expired first, if any has.
fn Store.first_expired(self, now: Uptime) -> Size? {
  claim if result is some(slot) { @expired_first(slot, now) } else { not @has_any_expired(now) }

  first_of(@aside_expiries.first(), @first_due(now))?.slot
}

// The same, among the packets that are still queued.
fn Store.first_due(self, now: Uptime) -> Expiry? {
  first = try @queued_expiries.first()
  if first.has_come(now) { first } else { none }
}

// Sets aside one queued packet that has expired, if there is one, and returns its tablet.
pub fn Store.set_aside_one_expired(edit self, now: Uptime) -> TabletId? {
  claim only_sets_aside(old self, self, now)
  claim differs_only_for(old self, self, result, none)
  claim if result is none { @queues_nothing_expired(now) }

  due = try @first_due(now)
  Header { tablet, kind, .. } = @slots[due.slot].header
  @by_tablet.move_to_back(due.slot, aside_queue(tablet, kind))
  @queued_expiries.set(due.slot, none)
  @aside_expiries.set(due.slot, due)
  tablet
}

// Chooses what a full store gives up for a new packet, when nothing has expired.
fn Store.slot_to_displace(edit self, tablet: TabletId, kind: Kind) -> Size? {
  proved require every slot in 0..@slots.size {
    @header_in(slot) is not none and not @is_aside(slot)
  }

  claim if result is some(slot) {
    @header_in(slot) is some(header) and @may_displace(header, tablet, kind)
  }

  claim if result is none { identical(self, old self) }
  claim if result is none and kind is :call { @has_its_share(tablet) }
  claim every slot in 0..@slots.size { @header_in(slot)?.kind != :background or result is not none }

  if @by_kind.first(kind_queue(:background)) is not none { return @background_to_displace(tablet) }
  if kind is :background { return none }

  // A call to a tablet that's out of range can fill the store, and the others still need room.
  giver = try @shares.call_giver(tablet)
  newest = @by_tablet.last(tablet_queue(giver, :call))

  // Nothing is set aside, so all the calls that were counted are queued.
  prove @by_tablet.length(aside_queue(giver, :call)) == 0
  proof has_another(@by_tablet, tablet_queue(giver, :call), newest)
  newest
}

// Finds the oldest background packet of the tablet that has to make room for the taker.
fn Store.background_to_displace(edit self, taker: TabletId) -> Size? {
  proved require every slot in 0..@slots.size { not @is_aside(slot) }

  claim if result is some(slot) {
    @header_in(slot) is some(header)
      and header.kind is :background
      and @is_first_to_go(header, taker)
  }

  claim every slot in 0..@slots.size { @header_in(slot)?.kind != :background or result is not none }

  @rank_tablets()
  @shares.first_to_go(taker)?.slot
}

// Ranks each tablet whose packets have changed since the last time.
fn Store.rank_tablets(edit self) {
  claim every tablet in 0..max_tablets { @shares.is_ranked(tablet) }

  while @shares.unranked.first() is some(tablet) {
    oldest = @by_tablet.first(tablet_queue(tablet, :background))
    @shares.rank(tablet, oldest.map(slot => Candidate { slot, serial: @slots[slot].header.serial }))
  }
}

// Removes a packet, if it's at the front of its queue or has been set aside.
pub fn Store.remove_sent(edit self, header: Header) {
  claim keeps_all_but(old self, self, header.serial)
  claim if (old self).is_within_reach(header) { frees(old self, self, header.serial) }

  claim adds_nothing(old self, self) and sets_nothing_aside(old self, self)
  claim differs_only_for(old self, self, header.tablet, none)
  claim if header.kind is :background { keeps_calls(old self, self) }

  Header { tablet, kind, serial, .. } = header
  if @by_tablet.first(tablet_queue(tablet, kind)) is some(front)
      and @slots[front].header.serial == serial {
    _ = @release(front)
    return
  }

  // A packet that expired while its frame was on its way is among the last to have been set aside.
  late =
    @by_tablet.last_where(aside_queue(tablet, kind), slot => @slots[slot].header.serial == serial)
  if late is some(slot) { _ = @release(slot) }
}

// Removes all of a tablet's packets of this kind, and returns how many there were.
pub fn Store.remove_all(edit self, tablet: TabletId, kind: Kind) -> Int {
  claim keeps_other_queues(old self, self, tablet, kind)
  claim adds_nothing(old self, self) and sets_nothing_aside(old self, self)
  claim differs_only_for(old self, self, tablet, none)
  claim not @holds(tablet, kind)
  claim result == (old self).count_for(tablet, kind)
  claim every other: Kind {
    other == kind or @count_for(tablet, other) == (old self).count_for(tablet, other)
  }

  var count = 0
  (queued, aside) = (tablet_queue(tablet, kind), aside_queue(tablet, kind))
  while (@by_tablet.first(queued) else @by_tablet.first(aside)) is some(slot) {
    invariant every other: Kind {
      (old self).count_for(tablet, other)
        == @count_for(tablet, other) + if other == kind { count } else { 0 }
    }

    _ = @release(slot)
    count += 1
  }

  count
}

// Removes the oldest packet of this kind, if it arrived before the cutoff.
pub fn Store.remove_stale(edit self, kind: Kind, cutoff: Uptime) -> Header? {
  claim keeps_all_but(old self, self, result?.serial)
  claim adds_nothing(old self, self) and sets_nothing_aside(old self, self)
  claim if result is some(dropped) { dropped.kind == kind and removes(old self, self, dropped) }
  claim differs_only_for(old self, self, result?.tablet, none)
  claim if kind is :background { keeps_calls(old self, self) }

  slot = try @by_kind.first(kind_queue(kind))
  if @slots[slot].arrived < cutoff { @release(slot) } else { none }
}

// Removes the packet that expired first, if any has.
pub fn Store.remove_expired(edit self, now: Uptime) -> Header? {
  claim keeps_all_but(old self, self, result?.serial)
  claim adds_nothing(old self, self) and sets_nothing_aside(old self, self)
  claim differs_only_for(old self, self, result?.tablet, none)
  claim if result is some(header) {
    (old self).is_next_to_report(header, now) and removes(old self, self, header)
  } else {
    not (old self).has_any_expired(now)
  }

  @release(try @first_expired(now))
}

fn Store.release(edit self, slot: Size) -> Header {
  proved require @header_in(slot) is not none

  claim @header_in(slot) is none and changes_only(old self, self, slot)

  header = @slots[slot].header
  is_aside = @slots[slot].has_lifetime and @aside_expiries.get(slot) is not none
  prove not is_aside or @by_tablet.queue_of(slot) == aside_queue(header.tablet, header.kind)
  prove is_aside or @by_tablet.queue_of(slot) == tablet_queue(header.tablet, header.kind)
  @by_tablet.move_to_back(slot, free_queue)
  @by_kind.move_to_back(slot, free_queue)
  @shares.remove_slot(header.tablet, header.kind)
  proof counts_a_move(
    old @by_tablet,
    @by_tablet,
    header.tablet,
    (old @by_tablet).queue_of(slot),
    -1,
  )
  if is_aside {
    @aside_expiries.set(slot, none)
  } else if @slots[slot].has_lifetime {
    @queued_expiries.set(slot, none)
  }

  header
}
