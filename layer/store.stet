// The fixed store that all held packets share. Each packet takes one slot.

import ./bitmap { TabletId, max_tablets }
import ./packet { Header, Kind, Packet, Uptime }
import ./queues { Queues }

// Slots share 32-bit links with the heads of the queues.
pub type SlotCount = Int where 1 <= it <= 1 << 31

pub type Refusal = too_large | store_full

Refusal is Shown {
  fn text(self) -> Text {
    match self {
      :too_large => "the packet is larger than max_packet_size"
      :store_full => "every slot of the store holds a call"
    }
  }
}

type Slot { header: Header, arrived: Uptime, size: Size }

// Every slot is in two queues, which both have their oldest packet first.
pub type Store {
  slots: List<Slot>,
  payloads: List<u8>,
  max_packet_size: Size,
  by_tablet: Queues,  // The order for sending.
  by_kind: Queues,    // The order for dropping.
  call_counts: [u32; max_tablets],
}

const free_queue = 0

fn kind_queue(kind: Kind) -> Size { 1 + Int(kind) }

fn tablet_queue(tablet: TabletId, kind: Kind) -> Size { 2 * tablet + kind_queue(kind) }

pub fn Store.new(slot_count: SlotCount, max_packet_size: u32) -> Store {
  header = Header { tablet: 0, kind: :background, serial: 0, gap: 0s }
  Store {
    slots: List.filled(slot_count, Slot { header, arrived: 0s, size: 0 }),
    payloads: List.filled(slot_count * max_packet_size, u8(0)),
    max_packet_size,
    by_tablet: Queues.new(slot_count, 1 + 2 * max_tablets),
    by_kind: Queues.new(slot_count, 1 + 2),
    call_counts: [0; max_tablets],
  }
}

pub fn Store.has(self, tablet: TabletId, kind: Kind) -> Bool {
  @by_tablet.first(tablet_queue(tablet, kind)) is not none
}

pub fn Store.has_several(self, tablet: TabletId, kind: Kind) -> Bool {
  queue = tablet_queue(tablet, kind)
  @by_tablet.first(queue) != @by_tablet.last(queue)
}

// Returns the tablet's oldest packet of this kind.
pub fn Store.first(self, tablet: TabletId, kind: Kind) -> Packet? {
  slot = try @by_tablet.first(tablet_queue(tablet, kind))
  start = slot * @max_packet_size
  Packet { header: @slots[slot].header, payload: @payloads[start..start + @slots[slot].size] }
}

// Copies a packet into the store, and returns the header of any packet that it displaced.
pub fn Store.add(edit self, packet: Packet, now: Uptime) -> Header? fails Refusal {
  Packet { header, payload } = packet
  if payload.size > @max_packet_size { fail :too_large }

  // The slot that was freed last is the likeliest to be in the cache.
  free = @by_kind.last(free_queue)
  slot = free else @slot_to_displace(header.tablet, header.kind) else fail :store_full
  displaced = if free is none { some(@release(slot)) } else { none }

  start = slot * @max_packet_size
  @payloads[start..start + payload.size].copy_from(payload)
  @slots[slot] = Slot { header, arrived: now, size: payload.size }
  @by_tablet.move_to_back(slot, tablet_queue(header.tablet, header.kind))
  @by_kind.move_to_back(slot, kind_queue(header.kind))
  if header.kind is :call { @call_counts[header.tablet] += 1 }
  displaced
}

// Chooses what a full store gives up for a new packet.
fn Store.slot_to_displace(self, tablet: TabletId, kind: Kind) -> Size? {
  if @by_kind.first(kind_queue(:background)) is some(oldest) { return oldest }
  if kind is :background or @has(tablet, :call) { return none }

  // A call to a tablet that's out of range can fill the store, and the others still have to ring.
  longest = try @call_counts.find_max_by(count => count)
  if @has_several(longest, :call) { @by_tablet.last(tablet_queue(longest, :call)) } else { none }
}

// Removes the packet that `first` returns.
pub fn Store.remove_first(edit self, tablet: TabletId, kind: Kind) -> Header? {
  @release(try @by_tablet.first(tablet_queue(tablet, kind)))
}

// Removes the oldest packet of this kind, if it arrived before the cutoff.
pub fn Store.remove_stale(edit self, kind: Kind, cutoff: Uptime) -> Header? {
  slot = try @by_kind.first(kind_queue(kind))
  if @slots[slot].arrived < cutoff { @release(slot) } else { none }
}

fn Store.release(edit self, slot: Size) -> Header {
  header = @slots[slot].header
  @by_tablet.move_to_back(slot, free_queue)
  @by_kind.move_to_back(slot, free_queue)
  if header.kind is :call { @call_counts[header.tablet] -= 1 }
  header
}
