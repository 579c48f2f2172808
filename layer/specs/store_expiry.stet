// Which of a store's packets have expired, which are set aside, and which are still waiting.

part of store

pub spec fn Store.expiry_in(self, slot: Int) -> Expiry? {
  @queued_expiries.of(slot) else @aside_expiries.of(slot)
}

// The packet with this serial expires just as the lifetime has passed, or never if there's none.
pub spec fn Store.gives_lifetime(self, serial: u64, start: Uptime, lifetime: Lifetime?) -> Bool {
  every slot in 0..@slot_count() {
    if @header_in(slot)?.serial == serial {
      if lifetime is some(span) {
        @expiry_in(slot) is some(expiry) and expiry.micros - start.micros() == span.micros()
      } else {
        @expiry_in(slot) is none
      }
    }
  }
}

// A packet that has been set aside stays expired, even if the clock goes back. Otherwise
// `none_expired_early` holds, and only the time counts.
pub spec fn Store.has_expired(self, slot: Int, now: Uptime) -> Bool {
  @expiry_in(slot) is some(expiry) and (expiry.micros <= now.micros() or @is_aside(slot))
}

pub spec fn Store.has_any_expired(self, now: Uptime) -> Bool {
  any slot in 0..@slot_count() { @has_expired(slot, now) }
}

// The slot's packet has expired. None did so sooner, or at the same time with a lower serial.
spec fn Store.expired_first(self, slot: Int, now: Uptime) -> Bool {
  first = @expiry_in(slot) else return false
  @has_expired(slot, now) and every other in 0..@slot_count() {
    if @has_expired(other, now) and @expiry_in(other) is some(rival) {
      first.micros < rival.micros or (first.micros == rival.micros and first.serial <= rival.serial)
    }
  }
}

pub spec fn Store.is_next_to_report(self, header: Header, now: Uptime) -> Bool {
  any slot in 0..@slot_count() { @header_in(slot) == header and @expired_first(slot, now) }
}

pub spec fn Store.is_aside(self, slot: Int) -> Bool { @aside_expiries.of(slot) is not none }

pub spec fn Store.holds_queued(self, tablet: Int, kind: Kind) -> Bool {
  any slot in 0..@slot_count() {
    @header_in(slot) is some(header)
      and header.tablet == tablet
      and header.kind == kind
      and not @is_aside(slot)
  }
}

// Every packet that has been set aside has reached the end of its lifetime by this time.
pub spec fn Store.none_expired_early(self, now: Uptime) -> Bool {
  every slot in 0..@slot_count() {
    if @is_aside(slot) {
      @expiry_in(slot) is some(expiry) and expiry.micros <= now.micros()
    }
  }
}

pub spec fn Store.queues_nothing_expired(self, now: Uptime) -> Bool {
  every slot in 0..@slot_count() { @is_aside(slot) == @has_expired(slot, now) }
}

pub spec fn Store.is_waiting(self, header: Header, now: Uptime) -> Bool {
  any slot in 0..@slot_count() { @header_in(slot) == header and not @has_expired(slot, now) }
}

pub spec fn Store.has_waiting(self, tablet: Int, kind: Kind, now: Uptime) -> Bool {
  any slot in 0..@slot_count() {
    @header_in(slot) is some(header)
      and header.tablet == tablet
      and header.kind == kind
      and not @has_expired(slot, now)
  }
}

pub spec fn Store.has_waiting_besides(self, header: Header, now: Uptime) -> Bool {
  any slot in 0..@slot_count() {
    @header_in(slot) is some(stored)
      and stored.tablet == header.tablet
      and stored.serial != header.serial
      and not @has_expired(slot, now)
  }
}

// The packet is held, and no older one of its kind is waiting for its tablet.
pub spec fn Store.is_at_front(self, header: Header, now: Uptime) -> Bool {
  (any slot in 0..@slot_count() { @header_in(slot) == header })
    and every slot in 0..@slot_count() { @has_expired(slot, now) or not @is_ahead_of(slot, header) }
}

// The same, but every older one has been set aside too.
pub spec fn Store.is_within_reach(self, header: Header) -> Bool {
  (any slot in 0..@slot_count() { @header_in(slot) == header })
    and every slot in 0..@slot_count() { @is_aside(slot) or not @is_ahead_of(slot, header) }
}
