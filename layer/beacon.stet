// A beacon says whose it is, which tablets have packets waiting, and when the next beacon is due.
//
//   4 bytes   the microseconds until the next beacon, lowest byte first
//   1 byte    how many bytes of the bitmap come before the slice
//   1 byte    how many bytes the slice has
//   4 bytes   the access point's identity, lowest byte first
//   the rest  the slice, from the bitmap's first byte that isn't zero to its last
//
// Tablet t is bit t % 8 of the bitmap's byte t / 8. Checksums are left to the radio.

import ./bitmap { Bitmap, TabletId, bitmap_bytes, max_tablets }

const header_size = 10
pub const max_beacon_size = header_size + bitmap_bytes

pub type BeaconBuffer = [u8; max_beacon_size]

// The times that a beacon's four bytes can hold, which go up to about 71 minutes.
pub type BeaconInterval = Duration where 0s < it <= 4_294_967_295us

// Tells an access point from the others in earshot, and from any that it replaces.
pub type Identity = u32

// It borrows the bytes that it was read from.
pub data Beacon { identity: Identity, until_next: BeaconInterval, offset: u8, slice: [u8] }

pub type DamagedBeacon = wrong_size | outside_bitmap | no_interval

DamagedBeacon is Shown {
  fn text(self) -> Text {
    match self {
      :wrong_size => "the beacon is cut short or has extra bytes"
      :outside_bitmap => "the beacon's slice runs past the end of the bitmap"
      :no_interval => "the beacon leaves no time before the next one"
    }
  }
}

// Writes a beacon at the start of `out`, and returns its size.
pub fn write(
  identity: Identity,
  waiting: Bitmap,
  until_next: BeaconInterval,
  edit out: BeaconBuffer,
) -> Size {
  claim result <= max_beacon_size and Beacon.read(out[..result]).until_next == until_next
  claim Beacon.read(out[..result]).identity == identity
  claim every tablet in 0..max_tablets {
    Beacon.read(out[..result]).flags(tablet) == waiting.has(tablet)
  }

  // The slice is as short as it can be.
  claim result == header_size or (out[header_size] != 0 and out[result - 1] != 0)

  (start, end) = if waiting.first() is some(first) and waiting.last() is some(last) {
    (first / 8, last / 8 + 1)
  } else {
    (0, 0)
  }

  size = header_size + end - start
  out.store_le32(0, u32(until_next.micros()))
  out[4] = u8(start)
  out[5] = u8(end - start)
  out.store_le32(6, identity)
  out[header_size..size].copy_from(waiting.bytes()[start..end])
  size
}

pub fn Beacon.read(bytes: [u8]) -> Beacon fails DamagedBeacon {
  claim never panics

  if bytes.size < header_size or bytes.size != header_size + Int(bytes[5]) { fail :wrong_size }
  if Int(bytes[4]) + bytes[5] > bitmap_bytes { fail :outside_bitmap }
  micros = Int(bytes.load_le32(0))
  if micros == 0 { fail :no_interval }
  Beacon {
    identity: bytes.load_le32(6),
    until_next: micros * 1us,
    offset: bytes[4],
    slice: bytes[header_size..],
  }
}

// Whether the beacon says that packets are waiting for the tablet.
pub fn Beacon.flags(self, tablet: TabletId) -> Bool {
  claim never panics

  @slice.get(tablet / 8 - @offset) is some(byte) and (byte >> (tablet % 8)) & 1 == 1
}
