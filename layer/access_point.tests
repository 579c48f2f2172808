import ./beacon { Beacon, max_beacon_size }

fn with_tablets(count: Int, slot_count: SlotCount = 8) -> AccessPoint {
  var access_point = AccessPoint.new(AccessPointSettings { slot_count, max_packet_size: 8 })
  for _ in 0..count { _ = access_point.join(0s) }
  access_point
}

fn AccessPoint.flagged(self) -> List<Int> {
  var out = [u8(0); max_beacon_size]
  size = @write_beacon(0s, edit out)
  heard = Beacon.read(out[..size])
  List.filled_by(max_tablets, tablet => tablet).filter(tablet => heard.flags(tablet))
}

test "a tablet's bit is cleared when its last packet is displaced" {
  var access_point = with_tablets(3, slot_count: 2)
  expect access_point.flagged() == []
  _ = access_point.hold(0, :call, "ring", 0s)
  _ = access_point.hold(1, :background, "news", 0s)
  expect access_point.flagged() == [0, 1]
  expect access_point.hold(2, :call, "ring", 0s)?.tablet == 1
  expect access_point.flagged() == [0, 2]
}

test "a refused packet sets no bit" {
  var access_point = with_tablets(2, slot_count: 1)
  _ = access_point.hold(0, :call, "ring", 0s)
  expect access_point.hold(1, :background, "news", 0s) fails :store_full
  expect access_point.hold(1, :call, "far too long", 0s) fails :too_large
  expect access_point.hold(2, :call, "ring", 0s) fails NotJoined { tablet: 2 }
  expect access_point.flagged() == [0]
}

test "as many tablets can join as a beacon can flag" {
  var access_point = with_tablets(2039)
  expect access_point.join(0s).tablet == 2039 and access_point.power(2039) == :asleep
  expect access_point.join(0s) fails NoFreeId {}
}

test "a late beacon doesn't delay the next" {
  access_point = with_tablets(0)
  expect access_point.until_next_beacon(300ms) == 100ms
  expect access_point.until_next_beacon(303ms) == 97ms
  expect access_point.until_next_beacon(-3ms) == 3ms
}
