// The terms that an access point's claims are written in, besides the store's.

part of access_point

// The number of the membership that has this id, if one does.
pub spec fn AccessPoint.number_of(self, tablet: TabletId) -> MembershipNumber? {
  @members[tablet]?.number
}

// The time from which the gap of the tablet's next packet of this kind will count.
pub spec fn AccessPoint.gap_start(self, tablet: TabletId, kind: Kind) -> Uptime? {
  (try @members[tablet]).last_arrivals[Int(kind)]
}

// The packet that a step accepts has a gap that owes nothing to other tablets' packets, or to those
// of the other kind. It starts the next gap of its own tablet and kind, and no other.
spec fn measures_its_gap(
  before: AccessPoint,
  after: AccessPoint,
  tablet: TabletId,
  kind: Kind,
  now: Uptime,
) -> Bool {
  start = before.gap_start(tablet, kind) else return false
  is_measured = every slot in 0..after.store.slot_count() {
    if after.store.header_in(slot) is some(header) and header.serial == before.next_serial {
      header.gap == now - start
    }
  }

  is_measured and every id in 0..max_tablets {
    every which: Kind {
      after.gap_start(id, which)
        == if (id, which) == (tablet, kind) { some(now) } else { before.gap_start(id, which) }
    }
  }
}

// Whether any slot of the store holds a packet for the tablet.
pub spec fn AccessPoint.has_packets_for(self, tablet: TabletId) -> Bool {
  @store.holds(tablet, :call) or @store.holds(tablet, :background)
}

// Whether any of those hasn't expired.
pub spec fn AccessPoint.has_waiting_for(self, tablet: TabletId, now: Uptime) -> Bool {
  @store.has_waiting(tablet, :call, now) or @store.has_waiting(tablet, :background, now)
}

pub spec fn AccessPoint.can_send(self, tablet: TabletId, kind: Kind, now: Uptime) -> Bool {
  @members[tablet]?.power == :awake and @store.has_waiting(tablet, kind, now)
}

spec fn AccessPoint.can_offer(self, packet: Packet, now: Uptime) -> Bool {
  Packet { header, payload } = packet
  @power(header.tablet) == :awake
    and @store.is_waiting(header, now)
    and @store.is_at_front(header, now)
    and @store.holds_packet(header.tablet, header.kind, header.serial, payload)
}
