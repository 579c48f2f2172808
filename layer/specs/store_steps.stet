// What one step keeps, removes and adds. Each of these compares a store before and after it.

part of store

pub spec fn keeps_slot(before: Store, after: Store, slot: Int) -> Bool {
  after.header_in(slot) == before.header_in(slot)
    and after.expiry_in(slot) == before.expiry_in(slot)
    and every at: Int { after.byte_in(slot, at) == before.byte_in(slot, at) }
}

spec fn changes_only(before: Store, after: Store, slot: Int) -> Bool {
  every other in 0..before.slot_count() {
    other == slot
      or (keeps_slot(before, after, other) and after.is_aside(other) == before.is_aside(other))
  }
}

// Every packet is still in its slot, byte for byte, unless it has this serial.
pub spec fn keeps_all_but(before: Store, after: Store, serial: u64?) -> Bool {
  every slot in 0..before.slot_count() {
    if before.header_in(slot) is some(header) and header.serial != serial {
      keeps_slot(before, after, slot)
    }
  }
}

pub spec fn keeps_other_tablets(before: Store, after: Store, tablet: TabletId) -> Bool {
  every slot in 0..before.slot_count() {
    if before.header_in(slot) is some(header) and header.tablet != tablet {
      keeps_slot(before, after, slot)
    }
  }
}

pub spec fn keeps_other_queues(before: Store, after: Store, tablet: TabletId, kind: Kind) -> Bool {
  every slot in 0..before.slot_count() {
    if before.header_in(slot) is some(header) and (header.tablet != tablet or header.kind != kind) {
      keeps_slot(before, after, slot)
    }
  }
}

// Every call that was waiting is still in its slot, byte for byte.
pub spec fn keeps_waiting_calls(before: Store, after: Store, now: Uptime) -> Bool {
  every slot in 0..before.slot_count() {
    if before.header_in(slot)?.kind == :call and not before.has_expired(slot, now) {
      keeps_slot(before, after, slot)
    }
  }
}

// Every call is still in its slot, byte for byte, even if it had expired.
pub spec fn keeps_calls(before: Store, after: Store) -> Bool {
  every slot in 0..before.slot_count() {
    if before.header_in(slot)?.kind == :call { keeps_slot(before, after, slot) }
  }
}

// Every tablet that had a call waiting still has one.
pub spec fn leaves_each_a_call(before: Store, after: Store, now: Uptime) -> Bool {
  every tablet in 0..max_tablets {
    after.has_waiting(tablet, :call, now) or not before.has_waiting(tablet, :call, now)
  }
}

// The packet was held, and its slot no longer has it.
pub spec fn removes(before: Store, after: Store, header: Header) -> Bool {
  any slot in 0..before.slot_count() {
    before.header_in(slot) == header and after.header_in(slot)?.serial != header.serial
  }
}

pub spec fn frees(before: Store, after: Store, serial: u64) -> Bool {
  any slot in 0..before.slot_count() {
    before.header_in(slot)?.serial == serial and after.header_in(slot) is none
  }
}

pub spec fn adds_nothing(before: Store, after: Store) -> Bool {
  every slot in 0..before.slot_count() {
    after.header_in(slot) is none or after.header_in(slot) == before.header_in(slot)
  }
}

// One slot now has this header, and the others have the headers that they had.
pub spec fn adds_only(before: Store, after: Store, header: Header) -> Bool {
  any slot in 0..before.slot_count() {
    every other in 0..before.slot_count() {
      after.header_in(other) == if other == slot { some(header) } else { before.header_in(other) }
    }
  }
}

pub spec fn sets_nothing_aside(before: Store, after: Store) -> Bool {
  every slot in 0..before.slot_count() {
    if after.is_aside(slot) {
      before.is_aside(slot) and after.expiry_in(slot) == before.expiry_in(slot)
    }
  }
}

// The same packets are held, and any that has been set aside had expired.
pub spec fn only_sets_aside(before: Store, after: Store, now: Uptime) -> Bool {
  every slot in 0..before.slot_count() {
    keeps_slot(before, after, slot)
      and after.has_expired(slot, now) == before.has_expired(slot, now)
  }
}

// Apart from these two, every tablet has the same kinds of packet queued as before.
pub spec fn differs_only_for(
  before: Store,
  after: Store,
  one: TabletId?,
  another: TabletId?,
) -> Bool {
  every tablet in 0..max_tablets {
    if one != tablet and another != tablet {
      every kind: Kind {
        after.holds_queued(tablet, kind) == before.holds_queued(tablet, kind)
      }
    }
  }
}
