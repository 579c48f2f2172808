// The terms that a tablet's claims are written in.

part of tablet

// Dozing and waking.

// This counts in microseconds, which are exact in a claim, while a sum of times is clamped.
pub spec fn has_room_to_doze(membership: Membership, settings: TabletSettings) -> Bool {
  membership.beacon_interval.micros() + settings.margin.micros() * 2 <= settings.ring_limit.micros()
}

pub spec fn sets_no_past_deadline(before: Tablet, after: Tablet, now: Uptime) -> Bool {
  end = after.deadline else return true
  end >= now or before.deadline == end
}

// A step may start a doze that ends within the ring limit. It never lengthens one that has begun.
pub spec fn keeps_ring_limit(before: Tablet, after: Tablet, now: Uptime) -> Bool {
  if after.settings != before.settings { return false }
  if after.is_radio_on() { return true }
  if not before.is_radio_on() { return after.deadline == before.deadline }
  after.deadline is some(end) and end - now <= before.settings.ring_limit
}

// The radio is to stay on for a whole beacon interval from now, and a margin on each side of it.
pub spec fn Tablet.waits_for_a_beacon(self, now: Uptime) -> Bool {
  @is_radio_on() and @deadline == now + (@membership.beacon_interval + @settings.margin * 2)
}

// Any doze that a step starts is timed to end one margin before a beacon.
pub spec fn aims_at_a_beacon(before: Tablet, after: Tablet, now: Uptime) -> Bool {
  if after.is_radio_on() or not before.is_radio_on() { return true }
  if is_huge(now) or is_huge(after.beacon_time) or is_huge(after.settings.ring_limit) {
    return true
  }

  end = after.deadline else return false
  since_beacon = end.micros() + after.settings.margin.micros() - after.beacon_time.micros()
  end > now and since_beacon.floor_mod(after.membership.beacon_interval.micros()) == 0
}

// This is over 4,000 years. Sums of such times may be clamped.
spec fn is_huge(time: Duration) -> Bool { time.micros().abs() > 1 << 57 }

// The tablet dozes once this many more notices in a row have gone unanswered.
pub spec fn Tablet.tries_left(self) -> Int {
  @settings.max_tries - if @phase is :waking | :leaving { @failed_notices } else { 0 }
}

// The learned waits. Each runs for `linger(kind)` from the last frame of its kind.

spec fn Tablet.is_within_learned_wait(self, kind: Kind, now: Uptime) -> Bool {
  @linger_end(kind) is some(end) and now < end
}

// The wait for at least one kind of packet hasn't run out.
pub spec fn Tablet.expects_traffic(self, now: Uptime) -> Bool {
  any kind: Kind { @is_within_learned_wait(kind, now) }
}

// One of the last 16 call gaps is shorter than `wake_cost`. This checks `is_call_under_way`.
pub spec fn Tablet.has_a_short_call_gap(self) -> Bool {
  any age in 0..16 {
    @traffic[Int(Kind.call)].gaps.gap_at(age) is some(gap) and gap < @settings.wake_cost
  }
}

// The tablet isn't heading for a doze, and has no notice that has gone unanswered.
pub spec fn Tablet.is_staying_up(self) -> Bool {
  @phase is :fetching | :lingering or (@phase is :waking and @tries_left() == @settings.max_tries)
}

// A tablet that loses a promised packet sits out its waits. If it's still waking, it does that only
// for a call that's under way. This checks `should_linger`.
spec fn Tablet.has_reason_to_linger(self, now: Uptime) -> Bool {
  match @phase {
    :fetching => @expects_traffic(now)
    :waking => @is_staying_up() and @has_a_short_call_gap() and @is_within_learned_wait(:call, now)
    :dozing | :listening | :lingering | :leaving => false
  }
}

// The least wait. While a call is under way, a tablet stays up for `wake_cost` after each of its
// frames, whatever it has learned. These check `linger`, and each step that can start a doze, so
// they don't use `linger` themselves.

// A call is under way, and its last frame was heard less than `wake_cost` ago.
spec fn Tablet.is_within_wake_cost(self, now: Uptime) -> Bool {
  heard = @traffic[Int(Kind.call)].last_heard else return false
  @has_a_short_call_gap() and now < heard + @settings.wake_cost
}

// A tablet that's lingering doesn't plan to stop within that time.
spec fn Tablet.lingers_for_wake_cost(self) -> Bool {
  @phase is not :lingering or (@deadline is some(end) and not @is_within_wake_cost(end))
}

// A step doesn't start a tablet toward a doze within that time.
spec fn stays_up_for_wake_cost(before: Tablet, after: Tablet, now: Uptime) -> Bool {
  after.is_staying_up() or not before.is_staying_up() or not after.is_within_wake_cost(now)
}

// The names that importers' claims have for two of those. Nothing in this package uses them.

pub spec fn Tablet.is_in_a_call(self, now: Uptime) -> Bool { @is_within_wake_cost(now) }

pub spec fn Tablet.waits_out_its_call(self) -> Bool { @lingers_for_wake_cost() }
