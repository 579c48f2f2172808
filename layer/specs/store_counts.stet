// How many of a store's slots each tablet is using. A packet counts until it leaves its slot, even
// if it has expired or been set aside.

part of store

// How many slots hold a packet of this kind for the tablet.
pub spec fn Store.count_for(self, tablet: TabletId, kind: Kind) -> Int {
  claim result >= 0 and (result > 0) == @holds(tablet, kind)

  @by_tablet.length(tablet_queue(tablet, kind)) + @by_tablet.length(aside_queue(tablet, kind))
}

pub spec fn Store.slots_used_by(self, tablet: TabletId) -> Int {
  claim result == @count_for(tablet, :call) + @count_for(tablet, :background)

  total_length(@by_tablet, tablet)
}

spec fn total_length(by_tablet: Queues, tablet: TabletId) -> Int {
  by_tablet.length(tablet_queue(tablet, :call))
    + by_tablet.length(aside_queue(tablet, :call))
    + by_tablet.length(tablet_queue(tablet, :background))
    + by_tablet.length(aside_queue(tablet, :background))
}

// A change to one of a tablet's four queues changes its total, and no other tablet's.
proof fn counts_a_move(before: Queues, after: Queues, tablet: TabletId, queue: Int, change: Int) {
  require any kind: Kind {
    queue == tablet_queue(tablet, kind) or queue == aside_queue(tablet, kind)
  }

  require every other in 1..tablet_queue_count {
    after.length(other) == before.length(other) + if other == queue { change } else { 0 }
  }

  claim every id in 0..max_tablets {
    total_length(after, id) == total_length(before, id) + if id == tablet { change } else { 0 }
  }
}
