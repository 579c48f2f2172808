// Which packet a full store gives up for a new one.

import dozemail { AccessPoint, AccessPointSettings, DropReason, Kind, Network, Uptime }
import ./helpers { beacon, drain, notify, report, with_tablets }

// Sends a background packet to each of these tablets, in order.
fn with_mail(slot_count: Int, tablets: [Int]) -> AccessPoint {
  var access_point = with_tablets(4, AccessPointSettings { slot_count })
  for tablet in tablets { expect send(edit access_point, tablet) is none }
  access_point
}

fn send(
  edit access_point: AccessPoint,
  tablet: Int,
  kind: Kind = :background,
  now: Uptime = 0s,
) -> (u64, DropReason)? {
  report(access_point.hold(tablet, kind, "mail", now))
}

test "a download makes room at its own expense, and then for others" {
  var access_point = with_mail(4, [1, 0, 0, 0])
  expect send(edit access_point, 0) == (1, :displaced)
  expect send(edit access_point, 2) == (2, :displaced)
  expect beacon(edit access_point, 0s).1 == [0, 1, 2]

  notify(edit access_point, 0, :awake)
  offered = drain(edit access_point, 0s, frame => (frame.header.serial, frame.has_more))
  expect offered == [(3, true), (4, false)]
}

test "a call takes its slot from the tablet that holds the most" {
  var access_point = with_mail(4, [1, 0, 0, 0])
  expect send(edit access_point, 2, :call) == (1, :displaced)
}

test "a tie goes against the oldest packet, unless the new one breaks it" {
  (tablet, serial) = each((2, u64(0)), (0, u64(1)))
  var access_point = with_mail(4, [1, 0, 0, 1])
  expect send(edit access_point, tablet, each(Kind.all)) == (serial, :displaced)
}

test "with one packet each, the oldest goes, but a tablet's second replaces its first" {
  var access_point = with_mail(3, [2, 1, 0])
  expect send(edit access_point, 3) == (0, :displaced)
  expect beacon(edit access_point, 0s).1 == [0, 1, 3]
  expect send(edit access_point, 3) == (3, :displaced)
  expect beacon(edit access_point, 0s).1 == [0, 1, 3]
}

test "calls count toward what a tablet holds" {
  var access_point = with_mail(5, [1, 1, 0])
  for _ in 0..2 { _ = send(edit access_point, 0, :call) }
  expect send(edit access_point, 2) == (2, :displaced)
}

test "a tablet that holds only calls is passed over, for the one with the next most" {
  var access_point = with_mail(7, [2, 1, 1])
  for _ in 0..4 { _ = send(edit access_point, 0, :call) }
  expect send(edit access_point, each(0, 1, 3), each(Kind.all)) == (1, :displaced)
}

test "an old call is neither displaced nor used to break a tie" {
  (tablet, serial) = each((2, u64(1)), (0, u64(3)))
  var access_point = with_mail(4, [])
  _ = send(edit access_point, 0, :call)
  for id in [1, 1, 0] { _ = send(edit access_point, id) }
  expect send(edit access_point, tablet, each(Kind.all)) == (serial, :displaced)
}

test "an expired packet gives up its slot before a download does" {
  var access_point = with_mail(4, [])
  _ = access_point.hold(1, :background, "mail", 0s, lifetime: 100ms)
  for _ in 0..3 { _ = send(edit access_point, 0) }

  var sooner = copy access_point
  expect send(edit sooner, 2, now: 99ms) == (1, :displaced)
  expect send(edit access_point, 2, now: 100ms) == (0, :expired)
}

test "a download for a dozing tablet costs the other 39 none of their mail" {
  var network = Network.new(), displaced = List<u64>(), arrived = List.filled(40, List<u64>())
  for _ in 0..40 { _ = network.add_tablet() }
  network.run_until(1.01s, (_, _) => {})
  for tablet in 1..40 { expect network.hold(tablet, :background, "mail") is none }
  network.run_until(1.02s, (_, _) => {})
  for _ in 0..3000 {
    if network.hold(0, :background, "download") is some(dropped) {
      expect dropped.reason == :displaced
      displaced.push(dropped.header.serial)
    }
  }

  expect displaced == serials(39, 2053)
  network.run_until(10s, (frame, _) => arrived[frame.header.tablet].push(frame.header.serial))
  for tablet in 1..40 { expect arrived[tablet] == [u64(tablet - 1)] }
  expect arrived[0].size == 985 and arrived[0] == serials(2054, 3038)
}

fn serials(first: Int, last: Int) -> List<u64> {
  List.filled_by(last - first + 1, offset => u64(first + offset))
}

// A search through every slot for each packet would take too long to pass.
test "a large store is shared out evenly among as many tablets as can join" {
  (share, count) = (50, dozemail.max_tablets)
  var access_point =
    with_tablets(count, AccessPointSettings { slot_count: share * count, max_packet_size: 4 })
  for _ in 0..share * count { expect send(edit access_point, 0) is none }
  for serial in 0..share * (count - 1) {
    expect send(edit access_point, 1 + serial % (count - 1)) == (u64(serial), :displaced)
  }

  for tablet in 0..count { expect access_point.withdraw(tablet, :background) == share }
}

test "calls for a tablet that's out of range keep out everything but another tablet's call" {
  var network = Network.new(), arrivals = List<(Int, Uptime)>()
  for _ in 0..2 { _ = network.add_tablet() }
  network.set_loss(0, 1.0)
  for _ in 0..1024 {
    expect network.hold(0, :call, "voice") is none
    network.run_until(network.now + 20ms, (_, _) => {})
  }

  expect network.now == 20.48s
  expect network.hold(0, :call, "voice") fails :store_full
  expect network.hold(1, :background, "news") fails :store_full
  expect report(network.hold(1, :call, "ring")) == (1023, :displaced)
  network.run_until(30s, (frame, now) => arrivals.push((frame.header.tablet, now)))
  expect arrivals == [(1, 20.7005s)]
}
