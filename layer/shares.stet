// Counts the slots that each tablet is using, and knows whose background packet should give way.
//
// A change only marks its tablet as unranked, so that a store with room to spare spends no time on
// ranking.

import ./bitmap { Bitmap, TabletId, max_tablets }
import ./tournament { Entrant, Tournament, first_of }

// `oldest` is the serial of the tablet's oldest background packet.
data Share { tablet: TabletId, slots_used: Int, oldest: u64 }

pub Share is Entrant {
  fn seat(self) -> Size { @tablet }

  fn is_before(self, other: Share) -> Bool {
    @slots_used > other.slots_used or (@slots_used == other.slots_used and @oldest < other.oldest)
  }
}

pub type Shares {
  pub readonly slots_used: [u32; max_tablets],
  pub readonly unranked: Bitmap,
  ranking: Tournament<Share>,
}

pub fn Shares.new() -> Shares {
  Shares {
    slots_used: [0; max_tablets],
    unranked: Bitmap.new(),
    ranking: Tournament.new(max_tablets),
  }
}

pub fn Shares.add_slot(edit self, tablet: TabletId) {
  @slots_used[tablet] += 1
  @unranked.set(tablet, true)
}

pub fn Shares.remove_slot(edit self, tablet: TabletId) {
  @slots_used[tablet] -= 1
  @unranked.set(tablet, true)
}

// Ranks a tablet, given the serial of its oldest background packet. With none, it never gives way.
pub fn Shares.rank(edit self, tablet: TabletId, serial: u64?) {
  slots_used = @slots_used[tablet]
  @ranking.set(tablet, serial.map(oldest => Share { tablet, slots_used, oldest }))
  @unranked.set(tablet, false)
}

// Returns the tablet that gives way to a new packet, which counts toward the taker's slots.
pub fn Shares.giver(self, taker: TabletId) -> TabletId? {
  proved require every tablet in 0..max_tablets { not @unranked.has(tablet) }

  own = @ranking.get(taker).map(share => Share { ..share, slots_used: share.slots_used + 1 })
  first_of(own, @ranking.first())?.tablet
}
