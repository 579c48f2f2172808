// Counts the slots that each tablet is using, and knows whose packet a full store should give up.
// A packet counts for as long as it has its slot, even once it has expired.
//
// A change only marks its tablet as unranked, so that a store with room to spare spends no time on
// ranking.

import ./bitmap { Bitmap, TabletId, max_tablets }
import ./packet { Kind }
import ./tournament { Entrant, Tournament, first_of }

// The packet that a tablet would give up, which is its oldest background packet.
pub data Candidate { slot: Size, serial: u64 }

data Share { tablet: TabletId, slots_used: Int, candidate: Candidate }

pub Share is Entrant {
  fn seat(self) -> Size { @tablet }

  fn is_before(self, other: Share) -> Bool {
    @slots_used > other.slots_used
      or (@slots_used == other.slots_used and @candidate.serial < other.candidate.serial)
  }
}

pub type Shares {
  pub readonly slots_used: [u32; max_tablets],
  // How many of those hold calls.
  pub readonly calls: [u32; max_tablets],
  pub readonly unranked: Bitmap,
  ranking: Tournament<Share>,
}
  claim @ranking.seat_count == max_tablets
  claim every tablet in 0..max_tablets {
    if @is_ranked(tablet) and @ranking.of(tablet) is some(share) {
      share.slots_used == @slots_used[tablet]
    }
  }

pub spec fn Shares.is_ranked(self, tablet: TabletId) -> Bool { not @unranked.has(tablet) }

// The candidate that the tablet was last ranked with.
pub spec fn Shares.candidate_of(self, tablet: Int) -> Candidate? { @ranking.of(tablet)?.candidate }

pub fn Shares.new() -> Shares {
  claim every tablet in 0..max_tablets {
    result.slots_used[tablet] == 0
      and result.calls[tablet] == 0
      and result.candidate_of(tablet) is none
  }

  Shares {
    slots_used: [0; max_tablets],
    calls: [0; max_tablets],
    unranked: Bitmap.new(),
    ranking: Tournament.new(max_tablets),
  }
}

pub fn Shares.add_slot(edit self, tablet: TabletId, kind: Kind) {
  claim every id in 0..max_tablets {
    @is_ranked(id) == (id != tablet and (old self).is_ranked(id))
  }

  @slots_used[tablet] += 1
  if kind is :call { @calls[tablet] += 1 }
  @unranked.set(tablet, true)
}

pub fn Shares.remove_slot(edit self, tablet: TabletId, kind: Kind) {
  claim every id in 0..max_tablets {
    @is_ranked(id) == (id != tablet and (old self).is_ranked(id))
  }

  @slots_used[tablet] -= 1
  if kind is :call { @calls[tablet] -= 1 }
  @unranked.set(tablet, true)
}

// A tablet with no candidate has no background packet to give up.
pub fn Shares.rank(edit self, tablet: TabletId, oldest: Candidate?) {
  claim every id in 0..max_tablets {
    @is_ranked(id) == (id == tablet or (old self).is_ranked(id))
      and @candidate_of(id) == if id == tablet { oldest } else { (old self).candidate_of(id) }
  }

  slots_used = @slots_used[tablet]
  @ranking.set(tablet, oldest.map(candidate => Share { tablet, slots_used, candidate }))
  @unranked.set(tablet, false)
}

// Returns the candidate that makes room for a new packet, which counts toward the taker's slots.
pub fn Shares.first_to_go(self, taker: TabletId) -> Candidate? {
  proved require every tablet in 0..max_tablets { @is_ranked(tablet) }

  claim if result is some(first) {
    any giver in 0..max_tablets {
      @candidate_of(giver) == first and @must_give_up_its_candidate(giver, taker)
    }
  } else {
    every tablet in 0..max_tablets { @candidate_of(tablet) is none }
  }

  own = @ranking.get(taker).map(share => Share { ..share, slots_used: share.slots_used + 1 })
  first_of(own, @ranking.first())?.candidate
}

// Of the tablets that have a candidate, none uses more slots, or as many with an older candidate.
spec fn Shares.must_give_up_its_candidate(self, giver: TabletId, taker: TabletId) -> Bool {
  first = @candidate_of(giver) else return false
  most = Int(@slots_used[giver]) + Int(giver == taker)
  every other in 0..max_tablets {
    if @candidate_of(other) is some(rival) {
      theirs = Int(@slots_used[other]) + Int(other == taker)
      theirs < most or (theirs == most and first.serial <= rival.serial)
    }
  }
}

// Returns the tablet that holds the most calls (the lowest id on a tie), if that's at least two
// more than the taker holds.
pub fn Shares.call_giver(self, taker: TabletId) -> TabletId? {
  giver = @calls.find_max_by(count => count) else panic("every tablet has a count")
  if @calls[giver] >= Int(@calls[taker]) + 2 { giver } else { none }
}
