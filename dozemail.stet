// A power-saving wireless layer. An access point holds packets for sleeping tablets, and flags them
// in its beacons. Each tablet fetches what's waiting, and learns when to doze.

pub module

import ./layer/access_point
import ./layer/beacon
import ./layer/bitmap
import ./layer/network
import ./layer/packet
import ./layer/store
import ./layer/tablet

pub const max_tablets = bitmap.max_tablets
pub const max_beacon_size = beacon.max_beacon_size

// The access point.
pub type AccessPoint = access_point.AccessPoint
pub type AccessPointSettings = access_point.AccessPointSettings
pub type Dropped = store.Dropped
pub type DropReason = store.DropReason
pub type Lifetime = packet.Lifetime
pub type SlotCount = store.SlotCount

// A tablet.
pub type Phase = tablet.Phase
pub type Reception = tablet.Reception
pub type Span = tablet.Span
pub type Tablet = tablet.Tablet
pub type TabletSettings = tablet.TabletSettings

// A simulation of both, on a channel that can lose things.
pub type AirCounts = network.AirCounts
pub type Network = network.Network
pub type NetworkSettings = network.NetworkSettings
pub type Probability = network.Probability

// What goes over the air.
pub type Beacon = beacon.Beacon
pub type BeaconBuffer = beacon.BeaconBuffer
pub type BeaconInterval = beacon.BeaconInterval
pub type Frame = packet.Frame
pub type Header = packet.Header
pub type Identity = beacon.Identity
pub type Kind = packet.Kind
pub type Membership = packet.Membership
pub type MembershipNumber = packet.MembershipNumber
pub type Notice = packet.Notice
pub type Power = packet.Power
pub type TabletId = bitmap.TabletId
pub type Tries = packet.Tries
pub type Uptime = packet.Uptime

// Failures.
pub type DamagedBeacon = beacon.DamagedBeacon
pub type NoFreeId = access_point.NoFreeId
pub type NotJoined = access_point.NotJoined
pub type Refusal = store.Refusal
pub type RingLimitTooShort = tablet.RingLimitTooShort
