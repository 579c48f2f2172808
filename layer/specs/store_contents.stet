// What a store's slots hold, and in what order. Its other spec functions are built on these.

part of store

pub spec fn Store.slot_count(self) -> Int { @slots.size }

pub spec fn Store.header_in(self, slot: Int) -> Header? {
  if @by_kind.queue_of(slot) == free_queue { none } else { @slots.get(slot)?.header }
}

// One byte of a slot's payload, or none past its end.
pub spec fn Store.byte_in(self, slot: Int, at: Int) -> u8? {
  size = try @slots.get(slot)?.size
  if 0 <= at < size { @payloads.get(slot * @max_packet_size + at) } else { none }
}

pub spec fn Store.holds(self, tablet: Int, kind: Kind) -> Bool {
  any slot in 0..@slot_count() {
    @header_in(slot) is some(header) and header.tablet == tablet and header.kind == kind
  }
}

pub spec fn Store.holds_packet(self, tablet: Int, kind: Kind, serial: u64, payload: [u8]) -> Bool {
  any slot in 0..@slot_count() {
    @header_in(slot) is some(header)
      and (header.tablet, header.kind, header.serial) == (tablet, kind, serial)
      and every at: Int { @byte_in(slot, at) == payload.get(at) }
  }
}

spec fn Store.is_ahead_of(self, slot: Int, header: Header) -> Bool {
  @header_in(slot) is some(stored)
    and stored.tablet == header.tablet
    and stored.kind == header.kind
    and stored.serial < header.serial
}

// One of the packets that are held for its tablet, of its kind, was accepted before it.
spec fn Store.holds_older_than(self, header: Header) -> Bool {
  any slot in 0..@slot_count() { @is_ahead_of(slot, header) }
}

// None of the packets that are held for its tablet, of its kind, was accepted after it.
spec fn Store.is_newest(self, header: Header) -> Bool {
  every slot in 0..@slot_count() {
    if @header_in(slot) is some(stored)
        and stored.tablet == header.tablet
        and stored.kind == header.kind {
      stored.serial <= header.serial
    }
  }
}
