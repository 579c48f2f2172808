// Learns from the recent gaps between packets how long a tablet should wait for another.

const remembered = 16

// A wait is always priced over 16 gaps, with this one standing in for each that hasn't been heard.
// So a new tablet acts as if its traffic had been sparse, and one short gap can't decide its wait.
const assumed_gap = 24h

// `gaps` is a ring, and `recorded` counts the gaps that were really heard.
pub type RecentGaps { gaps: [Duration; remembered], recorded: Size }

// The gap that came this many before the latest, if there was one and it's still remembered.
pub spec fn RecentGaps.gap_at(self, age: Int) -> Duration? {
  if 0 <= age < min(@recorded, remembered) {
    @gaps[(@recorded - 1 - age) % remembered]
  } else {
    none
  }
}

pub fn RecentGaps.new() -> RecentGaps {
  claim every age in 0..16 { result.gap_at(age) is none }

  RecentGaps { gaps: [assumed_gap; remembered], recorded: 0 }
}

pub fn RecentGaps.record(edit self, gap: Duration) {
  claim @gap_at(0) == gap
  claim every age in 1..16 { @gap_at(age) == (old self).gap_at(age - 1) }

  @gaps[@recorded % remembered] = gap
  @recorded += 1
}

// Unlike pricing, this looks only at gaps that were heard. The limit can be longer than
// `assumed_gap`, and a tablet that has heard nothing still has no call under way.
pub fn RecentGaps.has_shorter_than(self, limit: Duration) -> Bool {
  claim result == any age in 0..16 { @gap_at(age) is some(gap) and gap < limit }

  @gaps.first_items(@recorded).any(gap => gap < limit)
}

// Returns how long to stay awake after a packet. The candidates are no time at all and twice each
// gap, which leaves room for jitter. The one that would have cost the least over the gaps wins.
pub fn RecentGaps.best_linger(self, wake_cost: Duration) -> Duration {
  claim result >= 0s

  var best = 0s, lowest_cost = @cost(0s, wake_cost)
  for gap in @gaps {
    // Waiting out a gap costs at least the gap, so most long ones needn't be priced.
    if gap <= 0s or gap >= lowest_cost { continue }
    cost = @cost(gap * 2, wake_cost)
    if cost < lowest_cost { (best, lowest_cost) = (gap * 2, cost) }
  }

  best
}

// A gap that's waited out costs its length. Any other costs the wasted wait, and then a wake-up.
fn RecentGaps.cost(self, linger: Duration, wake_cost: Duration) -> Duration {
  giving_up = linger + wake_cost
  var total = 0s
  for gap in @gaps {
    total += if gap <= linger { gap } else { giving_up }
  }

  total
}
