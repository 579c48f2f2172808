// Simulates an access point and its tablets on one channel, which carries one transmission at a
// time and can lose any of them. It also shows how to drive the two sides from a real radio.

import random { Rng }
import ./access_point { AccessPoint, AccessPointSettings, NoFreeId, NotJoined }
import ./beacon { Beacon, max_beacon_size }
import ./bitmap { Bitmap, TabletId }
import ./packet { Frame, Header, Kind, Lifetime, Uptime }
import ./store {
  Dropped, Refusal, Store, keeps_all_but, keeps_calls, keeps_other_queues, keeps_waiting_calls,
}
import ./tablet { RingLimitTooShort, Tablet, TabletSettings }

pub type Probability = F64 where 0.0 <= it <= 1.0

pub data NetworkSettings {
  access_point: AccessPointSettings = AccessPointSettings {},
  // How long each transmission keeps the channel busy, along with its acknowledgment.
  airtime: Duration = 250us,
  // The same seed gives the same losses.
  seed: Int = 0,
} where 0s < airtime < access_point.beacon_interval

pub data AirCounts {
  beacons: Int = 0,
  beacon_bytes: Int = 0,
  frames: Int = 0,
  // Frames that found the radio off, because a tablet's notice or its acknowledgment was lost.
  frames_to_dozing: Int = 0,
}

type Station {
  tablet: Tablet,
  loss: Probability = 0.0,
  // This leaves out the time from `radio_on_since` until now.
  radio_time: Duration = 0s,
  radio_on_since: Uptime? = none,
  // Its one alarm that counts. That may be earlier than its deadline, but is never later.
  alarm: Uptime? = none,
}

fn Station.gets_through(self, edit rng: Rng) -> Bool { @loss == 0.0 or not rng.chance(@loss) }

type Alarm { time: Uptime, tablet: TabletId }

fn is_earlier(a: Alarm, b: Alarm) -> Bool { a.time < b.time }

pub type Network {
  pub readonly access_point: AccessPoint,
  pub readonly now: Uptime = 0s,
  pub readonly counts: AirCounts = AirCounts {},
  airtime: Duration,
  rng: Rng,
  stations: List<Station> = [],
  alarms: Heap<Alarm> = Heap(),
  radios_on: Bitmap = Bitmap.new(),
  with_notice: Bitmap = Bitmap.new(),
  last_speaker: TabletId = 0,
  is_tablets_turn: Bool = false,
  next_beacon: Uptime = 0s,
  busy_until: Uptime = 0s,
}
  claim every pub method except [hold, collect_expired, drop_stale, withdraw, run_until] {
    keeps_all_but((old self).store(), @store(), none)
  }

spec fn Network.store(self) -> Store { @access_point.store }

pub fn Network.new(settings: NetworkSettings = NetworkSettings {}) -> Network {
  Network {
    // It's alone on its channel, so any identity will do.
    access_point: AccessPoint.new(identity: 0, settings: settings.access_point),
    airtime: settings.airtime,
    rng: random.new(settings.seed),
  }
}

pub fn Network.add_tablet(edit self, settings: TabletSettings = TabletSettings {}) -> TabletId
    fails NoFreeId | RingLimitTooShort {
  membership = @access_point.join(@now)
  joined = Tablet.new(membership, @now, settings) catch too_short {
    _ = @access_point.leave(membership.tablet) catch _ { panic("it has just joined") }
    fail too_short
  }

  @stations.push(Station { tablet: joined })
  @follow(membership.tablet)
  membership.tablet
}

// Sets the chance that a transmission to or from a tablet is lost. At 1.0, it's out of range.
pub fn Network.set_loss(edit self, id: TabletId, loss: Probability) fails NotJoined {
  edit station = @stations.get(id) else fail NotJoined { tablet: id }
  station.loss = loss
}

// How long a tablet's radio has been on in all.
pub fn Network.radio_time(self, id: TabletId) -> Duration fails NotJoined {
  station = @stations.get(id) else fail NotJoined { tablet: id }
  station.radio_time + if station.radio_on_since is some(since) { @now - since } else { 0s }
}

// See `AccessPoint.hold`.
pub fn Network.hold(
  edit self,
  id: TabletId,
  kind: Kind,
  payload: [u8],
  lifetime: Lifetime? = none,
) -> Dropped? fails NotJoined | Refusal {
  claim if fails { identical(self, old self) } else { @access_point.is_holding(id, kind) }
  claim if succeeds {
    keeps_all_but((old self).store(), @store(), result?.header.serial)
  }

  claim if kind is :background { keeps_waiting_calls((old self).store(), @store(), @now) }
  claim keeps_waiting_calls((old self).store(), @store(), @now)
    or (old self).store().is_full_of_calls(@now)
  claim if @access_point.power(id) is not none
      and payload.size <= @access_point.settings.max_packet_size {
    succeeds or @store().is_full_of_calls(@now)
  }

  @access_point.hold(id, kind, payload, @now, lifetime)
}

// See `AccessPoint.collect_expired`.
pub fn Network.collect_expired(edit self) -> Header? {
  claim keeps_all_but((old self).store(), @store(), result?.serial)
  claim if result is some(header) {
    (old self).store().is_next_to_report(header, @now)
  } else {
    not (old self).store().has_any_expired(@now)
  }

  @access_point.collect_expired(@now)
}

// See `AccessPoint.drop_stale`.
pub fn Network.drop_stale(edit self, kind: Kind, cutoff: Uptime) -> Header? {
  claim keeps_all_but((old self).store(), @store(), result?.serial)
  claim if result is some(dropped) { dropped.kind == kind }
  claim if kind is :background { keeps_calls((old self).store(), @store()) }

  @access_point.drop_stale(kind, cutoff)
}

// See `AccessPoint.withdraw`.
pub fn Network.withdraw(edit self, id: TabletId, kind: Kind) -> Int fails NotJoined {
  claim if fails { identical(self, old self) } else { not @access_point.is_holding(id, kind) }
  claim keeps_other_queues((old self).store(), @store(), id, kind)

  @access_point.withdraw(id, kind)
}

// Runs everything that happens before `end`, and calls `deliver` when a tablet gets a new packet.
pub fn Network.run_until(edit self, end: Uptime, deliver: fn(Frame, Uptime)) {
  require end >= @now

  // A radio that's off hears nothing, and a packet only leaves the store once it has been heard.
  claim before Tablet.hear_frame(listener, _, _) { listener.is_radio_on() } except [deliver]
  claim before AccessPoint.frame_sent(_, header, was_acknowledged) {
    if was_acknowledged {
      last Tablet.hear_frame(_, frame, _) returned _ and frame.header == header
    }
  } except [deliver]

  // A frame is heard at the very time that it's offered, so its packet can't expire in between.
  claim before Tablet.hear_frame(_, frame, now) {
    last AccessPoint.next_frame(_, asked) returned offer
      and asked == now
      and offer?.header == frame.header
  } except [deliver]

  claim AccessPoint.hold never called except [deliver]
  claim AccessPoint.collect_expired never called except [deliver]
  claim AccessPoint.drop_stale never called except [deliver]
  claim AccessPoint.withdraw never called except [deliver]
  claim AccessPoint.leave never called except [deliver]

  loop {
    has_traffic = @with_notice.first() is not none or @access_point.has_frame(@now)
    next_transmission = max(@busy_until, if has_traffic { @now } else { @next_beacon })
    if @alarms.peek()?.time is some(time) and time <= next_transmission and time < end {
      @now = time
      @sound_alarm()
    } else if next_transmission < end {
      @now = next_transmission
      @transmit(deliver)
    } else {
      @now = end
      return
    }
  }
}

fn Network.sound_alarm(edit self) {
  alarm = @alarms.pop(is_earlier) else panic("an alarm is due")
  edit station = @stations[alarm.tablet]
  if station.alarm != alarm.time { return }
  station.alarm = none
  station.tablet.tick(@now)
  @follow(alarm.tablet)
}

// A beacon that's due goes first. Otherwise the access point and the tablets take turns.
fn Network.transmit(edit self, deliver: fn(Frame, Uptime)) {
  speaker = @with_notice.first_after(@last_speaker) else @with_notice.first()
  if @now >= @next_beacon {
    @send_beacon()
  } else if speaker is some(id) and (@is_tablets_turn or not @access_point.has_frame(@now)) {
    @send_notice(id)
    @last_speaker = id
    @is_tablets_turn = false
  } else if @access_point.has_frame(@now) {
    @send_frame(deliver)
    @is_tablets_turn = true
  } else {
    // What was to be sent expired while the channel was busy.
    return
  }

  @busy_until = @now + @airtime
}

fn Network.send_beacon(edit self) {
  var buffer = [u8(0); max_beacon_size]
  size = @access_point.write_beacon(@now, edit buffer)
  heard = Beacon.read(buffer[..size]) catch _ { panic("the channel damages nothing") }
  @next_beacon = @now + heard.until_next
  @counts.beacons += 1
  @counts.beacon_bytes += size

  var listener = @radios_on.first()
  while listener is some(id) {
    if @stations[id].gets_through(edit @rng) { @stations[id].tablet.hear_beacon(heard, @now) }
    @follow(id)
    listener = @radios_on.first_after(id)
  }
}

fn Network.send_notice(edit self, id: TabletId) {
  edit station = @stations[id]
  notice = station.tablet.next_notice() else panic("a speaker has a notice")
  was_heard = station.gets_through(edit @rng)
  if was_heard {
    @access_point.hear_notice(id, notice) catch _ { panic("no station leaves") }
  }

  station.tablet.notice_sent(notice, was_heard and station.gets_through(edit @rng), @now)
  @follow(id)
}

fn Network.send_frame(edit self, deliver: fn(Frame, Uptime)) {
  frame = @access_point.next_frame(@now) else panic("there's traffic")
  header = frame.header
  edit station = @stations[header.tablet]
  @counts.frames += 1
  if not station.tablet.is_radio_on() { @counts.frames_to_dozing += 1 }

  was_heard = station.tablet.is_radio_on() and station.gets_through(edit @rng)
  if was_heard and station.tablet.hear_frame(frame, @now) is :fresh { deliver(frame, @now) }
  @access_point.frame_sent(header, was_heard and station.gets_through(edit @rng), @now)
  @follow(header.tablet)
}

// Takes note of whatever a tablet has just decided.
fn Network.follow(edit self, id: TabletId) {
  edit station = @stations[id]
  is_on = station.tablet.is_radio_on()
  @radios_on.set(id, is_on)
  @with_notice.set(id, station.tablet.next_notice() is not none)

  if station.radio_on_since is some(since) { station.radio_time += @now - since }
  station.radio_on_since = if is_on { @now } else { none }

  deadline = station.tablet.deadline else return
  if station.alarm is some(alarm) and alarm <= deadline { return }
  station.alarm = deadline
  @alarms.push(Alarm { time: deadline, tablet: id }, is_earlier)
}
