// What an access point and its tablets exchange, apart from beacons.

import ./beacon { BeaconInterval, Identity }
import ./bitmap { TabletId }

// A reading of a clock that never goes back, counted from any start. Each device can have its own.
pub type Uptime = Duration

pub type Kind = call | background

// How long a packet is good for, from when it's accepted. If that's shorter than its tablet's ring
// limit, it can expire during a doze.
pub type Lifetime = Duration where it > 0s

// An id is given out again once its tablet has left, so the access point also numbers each join.
pub type MembershipNumber = u64

pub data Header {
  // Ids, membership numbers and serials are only unique within one access point.
  identity: Identity,
  tablet: TabletId,
  membership_number: MembershipNumber,
  kind: Kind,
  // The access point numbers the packets that it accepts, so that a repeat can be recognized.
  serial: u64,
  // The time since the access point accepted the tablet's previous packet of this kind, or since
  // it joined. The tablet can't measure this itself, as held packets reach it all at once.
  gap: Duration,
}

// The payload is borrowed from the access point's store.
pub data Packet { header: Header, payload: [u8] }

// A packet on its way to a tablet. `has_more` says that others are waiting behind it.
pub data Frame { header: Header, payload: [u8], has_more: Bool }

pub type Power = awake | asleep

// What a tablet tells the access point about its radio.
pub data Notice { identity: Identity, membership_number: MembershipNumber, power: Power }

// What a tablet is given when it joins.
pub data Membership {
  identity: Identity,
  tablet: TabletId,
  number: MembershipNumber,
  beacon_interval: BeaconInterval,
}

// How many times in a row something is sent without an answer before the sender gives up.
pub type Tries = Int where it >= 1
