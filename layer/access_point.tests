import /tests/helpers { beacon, drain, notify, with_tablets }

const small = AccessPointSettings { slot_count: 8, max_packet_size: 8 }

fn AccessPoint.flagged(edit self) -> List<Int> { beacon(edit self, 0s).1 }

test "a tablet's bit is cleared when its last packet is displaced" {
  var access_point = with_tablets(3, AccessPointSettings { ..small, slot_count: 2 })
  expect access_point.flagged() == []
  _ = access_point.hold(0, :call, "ring", 0s)
  _ = access_point.hold(1, :background, "news", 0s)
  expect access_point.flagged() == [0, 1]
  expect access_point.hold(2, :call, "ring", 0s)?.header.tablet == 1
  expect access_point.flagged() == [0, 2]
}

test "a refused packet sets no bit" {
  var access_point = with_tablets(2, AccessPointSettings { ..small, slot_count: 1 })
  _ = access_point.hold(0, :call, "ring", 0s)
  expect access_point.hold(1, :background, "news", 0s) fails :store_full
  expect access_point.hold(1, :call, "far too long", 0s) fails :too_large
  expect access_point.hold(2, :call, "ring", 0s) fails NotJoined { tablet: 2 }
  expect access_point.flagged() == [0]
}

test "as many tablets can join as a beacon can flag" {
  var access_point = with_tablets(2039, small)
  expect access_point.join(0s).tablet == 2039 and access_point.power(2039) == :asleep
  expect access_point.join(0s) fails NoFreeId {}
}

test "a late beacon doesn't delay the next" {
  access_point = with_tablets(0, small)
  expect access_point.until_next_beacon(300ms) == 100ms
  expect access_point.until_next_beacon(303ms) == 97ms
  expect access_point.until_next_beacon(-3ms) == 3ms
}

// Sends all that can be sent, and returns the payloads, with a + where more was promised.
fn AccessPoint.send_all(edit self) -> Text {
  sent = drain(
    edit self,
    0s,
    frame => frame.payload.utf8_lossy() + if frame.has_more { "+" } else { "" },
  )
  sent.join(" ")
}

test "packets are sent only while their tablet is awake" {
  var access_point = with_tablets(1, small)
  _ = access_point.hold(0, :call, "ring", 0s)
  expect access_point.send_all() == ""
  notify(edit access_point, 0, :awake)
  expect access_point.flagged() == [0]
  expect access_point.send_all() == "ring"
  expect access_point.flagged() == []

  _ = access_point.hold(0, :call, "hello", 0s)
  notify(edit access_point, 0, :asleep)
  expect access_point.send_all() == ""
}

test "calls go first, and tablets take turns" {
  var access_point = with_tablets(2, small)
  for payload in ["a1", "a2", "a3"] { _ = access_point.hold(0, :background, payload, 0s) }
  for payload in ["b1", "b2"] { _ = access_point.hold(1, :background, payload, 0s) }
  _ = access_point.hold(1, :call, "ring", 0s)
  for tablet in 0..2 { notify(edit access_point, tablet, :awake) }
  expect access_point.send_all() == "ring+ a1+ b1+ a2+ b2 a3"
}

test "a tablet that doesn't answer is taken to be asleep, and keeps its packet" {
  var access_point = with_tablets(1, small)
  _ = access_point.hold(0, :call, "ring", 0s)
  notify(edit access_point, 0, :awake)
  for _ in 0..7 {
    access_point.frame_sent(
      (try access_point.next_frame(0s)).header,
      was_acknowledged: false,
      now: 0s,
    )
  }

  expect access_point.next_frame(0s) is none and access_point.flagged() == [0]
  notify(edit access_point, 0, :awake)
  expect access_point.send_all() == "ring"
}

test "acknowledging a packet that was displaced in flight doesn't remove another" {
  var access_point = with_tablets(1, AccessPointSettings { ..small, slot_count: 1 })
  notify(edit access_point, 0, :awake)
  _ = access_point.hold(0, :background, "old", 0s)
  in_flight = (try access_point.next_frame(0s)).header
  _ = access_point.hold(0, :background, "new", 0s)
  access_point.frame_sent(in_flight, was_acknowledged: true, now: 0s)
  expect access_point.send_all() == "new"
}

test "a tablet that takes over an id gets none of the last one's packets" {
  var access_point = with_tablets(3, small)
  for kind in Kind.all { _ = access_point.hold(1, kind, "private", 0s) }
  expect access_point.leave(1) == 2
  expect access_point.leave(1) fails NotJoined { tablet: 1 }
  expect notify(edit access_point, 1, :awake) fails NotJoined { tablet: 1 }

  newcomer = access_point.join(0s)
  expect newcomer.tablet == 1
  access_point.hear_notice(1, Notice {
    identity: 1,
    membership_number: newcomer.number,
    power: :awake,
  })

  expect access_point.flagged() == [] and access_point.next_frame(0s) is none
}

test "dropping a stale packet clears its tablet's bit" {
  var access_point = with_tablets(2, small)
  _ = access_point.hold(0, :call, "ring", 1s)
  _ = access_point.hold(1, :call, "ring", 50s)
  expect access_point.drop_stale(:call, 30s)?.tablet == 0
  expect access_point.drop_stale(:call, 30s) is none
  expect access_point.flagged() == [1]
}

test "a store that's full of calls is shared out evenly" {
  var access_point = with_tablets(4, AccessPointSettings { ..small, slot_count: 5 })
  for _ in 0..5 { _ = access_point.hold(0, :call, "voice", 0s) }
  expect access_point.hold(1, :call, "voice", 0s)?.header.serial == 4
  expect access_point.hold(1, :call, "voice", 0s)?.header.serial == 3
  expect access_point.hold(1, :call, "voice", 0s) fails :store_full
  expect access_point.hold(2, :call, "voice", 0s)?.header.serial == 2
  expect access_point.hold(2, :call, "voice", 0s) fails :store_full

  // Tablets 0 and 1 tie, with two each.
  expect access_point.hold(3, :call, "voice", 0s)?.header.serial == 1
  expect access_point.hold(0, :call, "voice", 0s) fails :store_full
  expect access_point.hold(each(0..4), :background, "news", 0s) fails :store_full
}

test "a gap counts from the tablet's last packet of the same kind, or from when it joined" {
  var access_point = with_tablets(1, small), gaps = [0s; 4]
  _ = access_point.hold(0, :call, "voice", 100ms)
  _ = access_point.hold(0, :background, "news", 130ms)
  _ = access_point.hold(0, :call, "voice", 160ms)
  _ = access_point.hold(0, :background, "news", 170ms)
  for kind in Kind.all {
    while access_point.drop_stale(kind, 1s) is some(header) {
      gaps[Int(header.serial)] = header.gap
    }
  }

  expect gaps == [100ms, 130ms, 60ms, 40ms]
}

test "hanging up in mid-frame leaves the tablet awake, and its next call alone" {
  var access_point = with_tablets(1, small)
  notify(edit access_point, 0, :awake)
  for payload in ["ring", "voice"] { _ = access_point.hold(0, :call, payload, 0s) }
  _ = access_point.hold(0, :background, "news", 0s)
  in_flight = (try access_point.next_frame(0s)).header
  expect access_point.withdraw(0, :call) == 2

  _ = access_point.hold(0, :call, "again", 0s)
  access_point.frame_sent(in_flight, was_acknowledged: each(true, false), now: 0s)
  expect access_point.send_all() == "again+ news"
}
