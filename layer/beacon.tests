import ./bitmap { max_tablets }

fn beacon_for(
  tablets: [TabletId],
  until_next: BeaconInterval = 258us,
  identity: Identity = 0x0908_0706,
) -> List<u8> {
  var waiting = Bitmap.new(), out = [u8(0xff); max_beacon_size]
  for tablet in tablets { waiting.set(tablet, true) }
  size = write(identity, waiting, until_next, edit out)
  copy out[..size]
}

test "the format, worked by hand" {
  expect beacon_for([]) == [2, 1, 0, 0, 0, 0, 6, 7, 8, 9]
  expect beacon_for([0]) == [2, 1, 0, 0, 0, 1, 6, 7, 8, 9, 0b1]
  expect beacon_for([801, 823]) == [2, 1, 0, 0, 100, 3, 6, 7, 8, 9, 0b10, 0, 0b1000_0000]
  expect beacon_for([2039]) == [2, 1, 0, 0, 254, 1, 6, 7, 8, 9, 0b1000_0000]
  expect beacon_for([0, 2039]).size == 265
}

test "a beacon flags just its tablets, in the shortest slice" (tablets: List<TabletId>) {
  bytes = beacon_for(tablets)
  beacon = Beacon.read(bytes)
  for tablet in 0..max_tablets { expect beacon.flags(tablet) == tablets.has(tablet) }
  expect beacon.slice.first() != 0 and beacon.slice.last() != 0
}

test "the shortest and longest intervals are read back" {
  interval = each(1us, 100ms, 4_294_967_295us)
  bytes = beacon_for([7], interval)
  expect Beacon.read(bytes).until_next == interval
}

test "the lowest and highest identities are read back" {
  identity = each<Identity>(0, 4_294_967_295)
  bytes = beacon_for(each<List<TabletId>>([], [0], [0, 2039]), identity: identity)
  expect Beacon.read(bytes).identity == identity
}

test "a damaged beacon is refused" {
  bytes = beacon_for(each<List<TabletId>>([], [0], [5, 90], [0, 2039]))
  for size in 0..bytes.size { expect Beacon.read(bytes[..size]) fails :wrong_size }
  expect Beacon.read([1, 0, 0, 0, 0, 0, 6, 7, 8, 9, 0]) fails :wrong_size
  expect Beacon.read([1, 0, 0, 0, 254, 2, 6, 7, 8, 9, 1, 1]) fails :outside_bitmap
  expect Beacon.read([0, 0, 0, 0, 0, 0, 6, 7, 8, 9]) fails :no_interval
}
