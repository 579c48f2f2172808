// A tablet's side of the layer, which decides when its radio is on.
//
//   dozing -> listening -> waking -> fetching -> lingering -> leaving -> dozing
//
// A beacon that doesn't flag the tablet takes it straight from listening back to dozing. Like the
// access point, it has no radio or clock of its own.

part specs/tablet

import ./beacon { Beacon }
import ./gaps { RecentGaps }
import ./packet { Frame, Kind, Membership, Notice, Power, Tries, Uptime }

pub type Span = Duration where it >= 0s

pub data TabletSettings {
  // The longest that a call should wait for a dozing tablet.
  ring_limit: Span = 1s,
  // How long it's worth staying awake to spare one call packet from waiting out a doze. While a
  // call is under way, the tablet waits at least this long after each of its packets.
  wake_cost: Span = 200ms,
  // How long it's worth staying awake to spare one background packet.
  background_wake_cost: Span = 20ms,
  // The time that's allowed before a beacon for clock drift, and after it for fetching a call.
  // A lone tablet needs three transmissions' worth to ring within its limit. See README.md.
  margin: Span = 2ms,
  // How many notices in a row, of either kind, are sent without an answer.
  max_tries: Tries = 7,
}

pub data RingLimitTooShort { shortest: Duration }

RingLimitTooShort is Shown {
  fn text(self) -> Text {
    "with these beacons, ring_limit has to be at least {@shortest}"
  }
}

pub type Phase =
  | dozing     // The radio is off.
  | listening  // Waiting for a beacon.
  | waking     // Telling the access point that it's awake.
  | fetching   // Waiting for a packet that's known to be held.
  | lingering  // Waiting in case another packet comes.
  | leaving    // Telling the access point that it will doze.

// Only a fresh frame's payload should be passed on. A repeat still has to be acknowledged, and a
// frame for another mustn't be.
pub type Reception = fresh | repeat | for_another

// What a tablet has heard of one kind of packet.
type Traffic {
  last_serial: u64? = none,
  // When it last heard a frame, fresh or repeated.
  last_heard: Uptime? = none,
  gaps: RecentGaps = RecentGaps.new(),
}

pub type Tablet {
  pub readonly membership: Membership,
  pub readonly settings: TabletSettings,
  pub readonly phase: Phase,
  // When `tick` is next due. It's none while the tablet has a notice to send.
  pub readonly deadline: Uptime?,
  // Any stretch of this length has a beacon in it, however far the tablet's clock has drifted.
  beacon_window: Duration,
  // A time at which a beacon is due, by this tablet's clock.
  beacon_time: Uptime,
  failed_notices: Int = 0,
  traffic: [Traffic; 2] = [Traffic {}; 2],
}
  claim has_room_to_doze(@membership, @settings)
  claim (@deadline is none) == (@phase is :waking | :leaving)
  claim @beacon_window == @membership.beacon_interval + @settings.margin * 2
  claim every pub method {
    @membership == old @membership and @settings == old @settings
  }
  claim every pub method except [hear_beacon] { @beacon_time == old @beacon_time }
  // Only a beacon, or the end of the wait for one, lets a tablet that's listening doze.
  claim every pub method except [tick, hear_beacon] {
    @is_radio_on() or old @phase is not :listening
  }
  // A tablet that may have said that it's awake never dozes without sending another notice.
  claim every pub method except [notice_sent] {
    @phase is not :dozing | :listening or old @phase is :dozing | :listening
  }
  // A tablet that goes unanswered runs out of tries, whatever happens between them.
  claim 1 <= @tries_left() <= @settings.max_tries
  claim every pub method except [notice_sent] {
    @next_notice() is none or @tries_left() == (old self).tries_left()
  }
  claim every pub method except [hear_frame] { @traffic == old @traffic }
  claim every pub method {
    @lingers_for_wake_cost() or not (old self).lingers_for_wake_cost()
  }
  // Each of these says when it may give up on a call.
  claim every pub method except [tick, hear_beacon, notice_sent] {
    @is_staying_up() or not (old self).is_staying_up()
  }

// The tablet starts by listening for a beacon.
pub fn Tablet.new(
  membership: Membership,
  now: Uptime,
  settings: TabletSettings = TabletSettings {},
) -> Tablet fails RingLimitTooShort {
  claim succeeds == has_room_to_doze(membership, settings)
  claim if succeeds { result.is_radio_on() and result.settings == settings }
  claim if succeeds {
    result.membership == membership and not result.has_a_short_call_gap()
  }

  claim if succeeds {
    result.phase is :listening and result.waits_for_a_beacon(now)
  }

  beacon_window = membership.beacon_interval + settings.margin * 2

  // The margins are subtracted one at a time, as their sum may be clamped.
  if settings.ring_limit - settings.margin - settings.margin < membership.beacon_interval {
    fail RingLimitTooShort { shortest: beacon_window }
  }

  deadline = now + beacon_window
  Tablet { membership, settings, phase: :listening, deadline, beacon_window, beacon_time: now }
}

pub fn Tablet.is_radio_on(self) -> Bool { @phase is not :dozing }

// How long the tablet has learned to stay awake after its last packet of this kind.
pub fn Tablet.linger(self, kind: Kind) -> Duration {
  recent = @traffic[Int(kind)].gaps
  if kind is :background { return recent.best_linger(@settings.background_wake_cost) }

  // A call's next gap can be much longer than any so far, and a tablet can't know when it's over.
  cheapest = recent.best_linger(@settings.wake_cost)
  if @is_call_under_way() { max(cheapest, @settings.wake_cost) } else { cheapest }
}

// When that wait runs out, or none if the tablet has heard no frame of this kind.
fn Tablet.linger_end(self, kind: Kind) -> Uptime? {
  (try @traffic[Int(kind)].last_heard) + @linger(kind)
}

// When both waits have run out.
fn Tablet.awake_until(self, now: Uptime) -> Uptime {
  max(@linger_end(:call) else now, @linger_end(:background) else now)
}

fn Tablet.is_call_under_way(self) -> Bool {
  claim result == @has_a_short_call_gap()

  @traffic[Int(Kind.call)].gaps.has_shorter_than(@settings.wake_cost)
}

// Ends the current wait, if its deadline has come.
pub fn Tablet.tick(edit self, now: Uptime) {
  claim keeps_ring_limit(old self, self, now)
  claim sets_no_past_deadline(old self, self, now)
  claim aims_at_a_beacon(old self, self, now)
  claim if old @phase is :dozing and old @deadline is some(end) and now >= end { @is_radio_on() }

  // A tablet that wakes listens for long enough to hear a beacon, and no wait ends early.
  claim if old @phase is :dozing and @is_radio_on() {
    @phase is :listening and @waits_for_a_beacon(now)
  }

  claim (old @deadline is some(end) and now >= end) or identical(self, old self)

  // Time alone ends a call early only if neither a promised packet nor a beacon has come.
  claim if old @phase is not :fetching and (old self).lingers_for_wake_cost() {
    stays_up_for_wake_cost(old self, self, now)
  }

  // A tablet that has waited in vain doesn't wait again.
  claim if (old self).is_radio_on() and old @deadline is some(end) and now >= end {
    @phase is :dozing | :leaving
  }

  deadline = @deadline else return
  if now < deadline { return }
  match @phase {
    :dozing => @wait(:listening, until: now + @beacon_window)
    :listening => @doze(now, @longest_doze())
    :fetching | :lingering => @announce(:asleep)
    :waking | :leaving => {}
  }
}

pub fn Tablet.hear_beacon(edit self, heard: Beacon, now: Uptime) {
  claim keeps_ring_limit(old self, self, now)
  claim sets_no_past_deadline(old self, self, now)
  claim aims_at_a_beacon(old self, self, now)
  claim stays_up_for_wake_cost(old self, self, now)

  // A tablet heeds its own access point's beacons, and no others.
  spec is_own = heard.identity == old @membership.identity

  claim is_own or identical(self, old self)
  claim if is_own and heard.flags(@membership.tablet) {
    @is_radio_on() and @next_notice()?.power == :awake
  }

  // With nothing waiting, a tablet stays awake only for the time that it has learned.
  claim if is_own and not heard.flags(@membership.tablet) {
    if (old self).has_reason_to_linger(now) {
      @phase is :lingering and @deadline == @awake_until(now)
    } else {
      @phase is :dozing | :leaving or (old @phase is :lingering and @deadline == old @deadline)
    }
  }

  // No beacon cuts that time short, even if a packet that was promised has been dropped.
  claim if old @phase is :fetching | :lingering and (old self).expects_traffic(now) {
    @phase is not :dozing | :leaving
  }

  // Each beacon sets the schedule anew, so that drift doesn't add up.
  claim if is_own { @beacon_time == now + heard.until_next }

  if heard.identity != @membership.identity { return }
  @beacon_time = now + heard.until_next
  if heard.flags(@membership.tablet) {
    // Even a tablet that's awake says so again, as the access point may have given up on it.
    @announce(:awake)
  } else {
    match @phase {
      :listening => @doze(now, @longest_doze())
      :waking | :fetching if @should_linger(now) => @wait(:lingering, until: @awake_until(now))
      :waking | :fetching => @announce(:asleep)
      :dozing | :lingering | :leaving => {}
    }
  }
}

// Whether to stay awake for other packets, now that the one that was promised is gone.
fn Tablet.should_linger(self, now: Uptime) -> Bool {
  proved require @phase is :waking | :fetching

  claim result == @has_reason_to_linger(now)

  if @phase is :fetching { return now < @awake_until(now) }

  // A wake notice that's still waiting for the channel hasn't gone unanswered.
  @failed_notices == 0 and @is_call_under_way() and @linger_end(:call) is some(end) and now < end
}

pub fn Tablet.hear_frame(edit self, frame: Frame, now: Uptime) -> Reception {
  claim keeps_ring_limit(old self, self, now)
  claim sets_no_past_deadline(old self, self, now)
  claim if result is not :for_another {
    @is_staying_up() and (not frame.has_more or @waits_for_a_beacon(now))
  } else {
    identical(self, old self)
  }

  // A tablet takes just the frames of its own membership.
  claim (result is not :for_another)
    == (frame.header.identity == @membership.identity
      and frame.header.tablet == @membership.tablet
      and frame.header.membership_number == @membership.number)

  // Background packets never change the wait that's learned for calls, or the other way around.
  claim every kind: Kind {
    if kind == frame.header.kind and result is not :for_another {
      @traffic[Int(kind)].last_heard == now
    } else {
      @linger(kind) == (old self).linger(kind) and @traffic[Int(kind)] == (old @traffic)[Int(kind)]
    }
  }

  // It learns the gap of each fresh frame, and nothing from a repeat.
  spec at = Int(frame.header.kind)
  spec known = (old @traffic)[at].gaps

  claim if result is :fresh {
    @traffic[at].gaps.gap_at(0) == frame.header.gap
      and every age in 1..16 { @traffic[at].gaps.gap_at(age) == known.gap_at(age - 1) }
  } else {
    @traffic[at].gaps == known
  }

  // With nothing behind the frame, the tablet stays awake until both waits have run out.
  claim if result is not :for_another and not frame.has_more {
    @phase is :lingering
      and (@deadline == @linger_end(:call) or @deadline == @linger_end(:background))
  }

  claim if result is not :for_another and not frame.has_more and @deadline is some(end) {
    every kind: Kind {
      if @traffic[Int(kind)].last_heard is some(heard) { heard + @linger(kind) <= end }
    }
  }

  header = frame.header
  if header.identity != @membership.identity
      or header.tablet != @membership.tablet
      or header.membership_number != @membership.number {
    return :for_another
  }

  // A packet is only sent again while it's the oldest of its kind, so one serial each is enough.
  edit traffic = @traffic[Int(header.kind)]
  is_fresh = traffic.last_serial != header.serial
  if is_fresh {
    traffic.last_serial = header.serial
    traffic.gaps.record(header.gap)
  }

  traffic.last_heard = now
  if frame.has_more {
    @wait(:fetching, until: now + @beacon_window)
  } else {
    @wait(:lingering, until: @awake_until(now))
  }

  if is_fresh { :fresh } else { :repeat }
}

// Returns what the tablet has to tell the access point, if anything.
pub fn Tablet.next_notice(self) -> Notice? {
  claim if result is some(notice) {
    notice.identity == @membership.identity and notice.membership_number == @membership.number
  }

  power: Power = match @phase {
    :waking => :awake
    :leaving => :asleep
    :dozing | :listening | :fetching | :lingering => return none
  }

  Notice { identity: @membership.identity, membership_number: @membership.number, power }
}

// Records how the sending of a notice ended. It's ignored if the tablet has since changed its mind.
pub fn Tablet.notice_sent(edit self, notice: Notice, was_acknowledged: Bool, now: Uptime) {
  claim keeps_ring_limit(old self, self, now)
  claim sets_no_past_deadline(old self, self, now)
  claim aims_at_a_beacon(old self, self, now)
  claim if was_acknowledged { stays_up_for_wake_cost(old self, self, now) }
  claim if (old self).next_notice() != notice {
    identical(self, old self)
  } else if not was_acknowledged and (old self).tries_left() > 1 {
    @next_notice() == notice and @tries_left() == (old self).tries_left() - 1
  } else if was_acknowledged and notice.power is :awake {
    @phase is :fetching and @waits_for_a_beacon(now)
  } else {
    @phase is :dozing
  }

  // A tablet that gives up on a waiting packet is soon back for it.
  claim if (old self).next_notice()?.power == :awake and not @is_radio_on() {
    @deadline is some(end) and end - now <= @membership.beacon_interval
  }

  if @next_notice() != notice { return }
  if not was_acknowledged and @failed_notices + 1 < @settings.max_tries {
    @failed_notices += 1
    return
  }

  match notice.power {
    :awake if was_acknowledged => @wait(:fetching, until: now + @beacon_window)
    // A tablet that can hear but isn't heard would go flat if it stayed awake to try again.
    :awake => @doze(now, longest: @membership.beacon_interval)
    // Dozing unheard loses nothing, as the access point keeps a packet until it's acknowledged.
    :asleep => @doze(now, @longest_doze())
  }
}

fn Tablet.wait(edit self, phase: Phase, until: Uptime) {
  proved require phase is not :waking | :leaving

  @phase = phase
  @deadline = until
}

fn Tablet.announce(edit self, power: Power) {
  // A beacon that repeats or changes the notice isn't an answer, so the count carries on.
  if @next_notice() is none { @failed_notices = 0 }
  @phase = if power is :awake { :waking } else { :leaving }
  @deadline = none
}

// This leaves room within the ring limit for the margins on both sides of a beacon.
fn Tablet.longest_doze(self) -> Duration { @settings.ring_limit - @settings.margin * 2 }

// Starts the longest doze, up to `longest`, that ends one margin before a beacon.
fn Tablet.doze(edit self, now: Uptime, longest: Duration) {
  to_known_wake = @beacon_time - @settings.margin - now
  overshoot = (longest - to_known_wake).micros().floor_mod(@membership.beacon_interval.micros())
  @wait(:dozing, until: now + (longest - overshoot * 1us))
}
