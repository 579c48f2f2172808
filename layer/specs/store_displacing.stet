// What a full store may give up for a new packet, and when it may refuse one.

part of store

// Only a full store gives up a packet, and it displaces one only if none has expired.
pub spec fn Store.may_drop(self, dropped: Dropped, now: Uptime) -> Bool {
  (every slot in 0..@slot_count() { @header_in(slot) is not none }) and match dropped.reason {
    :expired => @is_next_to_report(dropped.header, now)
    :displaced => not @has_any_expired(now)
  }
}

// No background packet comes before this one in the order of displacing, with the new packet
// counted toward the taker.
pub spec fn Store.is_first_to_go(self, header: Header, taker: TabletId) -> Bool {
  claim if result and header.tablet != taker {
    every id in 0..max_tablets { @count_for(id, :background) <= @slots_used_by(header.tablet) }
  }

  most = @slots_used_by(header.tablet) + Int(header.tablet == taker)
  every slot in 0..@slot_count() {
    if @header_in(slot) is some(other) and other.kind is :background {
      theirs = @slots_used_by(other.tablet) + Int(other.tablet == taker)
      theirs < most or (theirs == most and header.serial <= other.serial)
    }
  }
}

// Every slot holds a call that's waiting.
pub spec fn Store.is_full_of_calls(self, now: Uptime) -> Bool {
  every slot in 0..@slot_count() {
    @header_in(slot)?.kind == :call and not @has_expired(slot, now)
  }
}

// The giver holds the most call packets, with the lowest id on a tie, and two more than the taker.
pub spec fn Store.must_give_up_a_call(self, giver: Int, taker: Int) -> Bool {
  most = @count_for(giver, :call)
  most >= @count_for(taker, :call) + 2 and every other in 0..max_tablets {
    if other < giver { @count_for(other, :call) < most } else { @count_for(other, :call) <= most }
  }
}

// No tablet holds two more call packets than this one.
pub spec fn Store.has_its_share(self, tablet: Int) -> Bool {
  every other in 0..max_tablets { @count_for(other, :call) <= @count_for(tablet, :call) + 1 }
}
