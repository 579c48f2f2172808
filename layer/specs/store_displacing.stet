// What a full store may give up for a new packet, and when it may refuse one.

part of store

// Only a full store gives up a packet, and it displaces one only if none has expired. The new
// packet is for the taker, and of this kind.
pub spec fn Store.may_drop(
  self,
  dropped: Dropped,
  taker: TabletId,
  kind: Kind,
  now: Uptime,
) -> Bool {
  (every slot in 0..@slot_count() { @header_in(slot) is not none }) and match dropped.reason {
    :expired => @is_next_to_report(dropped.header, now)
    :displaced => not @has_any_expired(now) and @may_displace(dropped.header, taker, kind)
  }
}

// A background packet goes in its turn. A call goes only for another call, and only if there's
// nothing but calls. It's its tablet's newest, and never its oldest.
spec fn Store.may_displace(self, header: Header, taker: TabletId, kind: Kind) -> Bool {
  if header.kind is :background { return @is_first_to_go(header, taker) }
  kind is :call
    and (every slot in 0..@slot_count() { @header_in(slot)?.kind == :call })
    and @must_give_up_a_call(header.tablet, taker)
    and @is_newest(header)
    and @holds_older_than(header)
}

// No background packet comes before this one in the order of displacing, with the new packet
// counted toward the taker.
spec fn Store.is_first_to_go(self, header: Header, taker: TabletId) -> Bool {
  claim if result and header.tablet != taker {
    every id in 0..max_tablets { @count_for(id, :background) <= @slots_used_by(header.tablet) }
  }

  most = @slots_used_by(header.tablet) + Int(header.tablet == taker)
  every slot in 0..@slot_count() {
    if @header_in(slot) is some(other) and other.kind is :background {
      theirs = @slots_used_by(other.tablet) + Int(other.tablet == taker)
      theirs < most or (theirs == most and header.serial <= other.serial)
    }
  }
}

// The giver holds the most call packets, with the lowest id on a tie, and two more than the taker.
spec fn Store.must_give_up_a_call(self, giver: Int, taker: Int) -> Bool {
  most = @count_for(giver, :call)
  most >= @count_for(taker, :call) + 2 and every other in 0..max_tablets {
    if other < giver { @count_for(other, :call) < most } else { @count_for(other, :call) <= most }
  }
}

pub spec fn is_a_displaced_call(dropped: Dropped?) -> Bool {
  dropped is some(Dropped { header, reason: :displaced }) and header.kind is :call
}

// No tablet loses its only packet to another while some tablet holds two background packets.
pub spec fn Store.spares_an_only_packet(self, giver: TabletId, taker: TabletId) -> Bool {
  giver == taker
    or @slots_used_by(giver) >= 2
    or every id in 0..max_tablets { @count_for(id, :background) < 2 }
}

// Only waiting calls keep a packet out, and they never keep a tablet's calls from their share.
pub spec fn Store.may_refuse(self, tablet: TabletId, kind: Kind, now: Uptime) -> Bool {
  @is_full_of_calls(now) and (kind is :background or @has_its_share(tablet))
}

// Every slot holds a call that's waiting.
pub spec fn Store.is_full_of_calls(self, now: Uptime) -> Bool {
  every slot in 0..@slot_count() {
    @header_in(slot)?.kind == :call and not @has_expired(slot, now)
  }
}

// No tablet holds two more call packets than this one.
spec fn Store.has_its_share(self, tablet: Int) -> Bool {
  every other in 0..max_tablets { @count_for(other, :call) <= @count_for(tablet, :call) + 1 }
}
