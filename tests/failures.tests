// How failures read when they're shown as text.

import dozemail { DamagedBeacon, NoFreeId, NotJoined, Refusal, Tablet, TabletSettings }
import ./helpers { with_tablets }

test "the access point's failures say what's wrong" {
  (not_joined, no_free_id) = (NotJoined { tablet: 2 }, NoFreeId {})
  expect "{not_joined}" == "tablet 2 hasn't joined the access point"
  expect "{no_free_id}" == "the access point already has 2040 tablets"
  expect "{Refusal.too_large}" == "the packet is larger than max_packet_size"
  expect "{Refusal.store_full}" == "every slot of the store holds a call"
}

test "a ring limit that's too short is told the shortest that would do" {
  var access_point = with_tablets(0), message = ""
  membership = access_point.join(0s)
  _ = Tablet.new(membership, 0s, TabletSettings { ring_limit: 103ms }) catch too_short {
    message = "{too_short}"
  }

  expect message == "with these beacons, ring_limit has to be at least 104ms"
}

test "a damaged beacon's failure says what's wrong with it" {
  expect "{DamagedBeacon.wrong_size}" == "the beacon is cut short or has extra bytes"
  expect "{DamagedBeacon.outside_bitmap}" == "the beacon's slice runs past the end of the bitmap"
  expect "{DamagedBeacon.no_interval}" == "the beacon leaves no time before the next one"
}
