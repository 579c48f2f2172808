// Adds a packet that arrives `serial` seconds in, and returns the serial that it displaced.
fn Store.put(edit self, tablet: TabletId, kind: Kind, serial: u8, payload: [u8] = []) -> u64? {
  header = Header { identity: 0, tablet, membership_number: 0, kind, serial, gap: 0s }
  @add(Packet { header, payload }, Int(serial) * 1s, lifetime: none)?.header.serial
}

test "a tablet's packets come out intact, oldest first" {
  var store = Store.new(3, 4)
  expect store.put(7, :call, 1, "ring") is none
  expect store.put(8, :call, 2, "") is none
  expect store.put(7, :call, 3, "hi") is none

  expect (try store.first(7, :call, 10s)).payload == "ring".bytes
  sent = (try store.first(7, :call, 10s)).header
  expect sent.serial == 1
  store.remove_sent(sent)
  expect (try store.first(7, :call, 10s)).payload == "hi".bytes
  expect (try store.first(8, :call, 10s)).payload.is_empty()
  expect store.first(7, :background, 10s) is none
}

test "a packet that's too large is refused, and displaces nothing" {
  var store = Store.new(1, 4)
  _ = store.put(1, :background, 1)
  expect store.put(1, :call, 2, "hello") fails :too_large
  expect store.has(1, :background)
}

test "a full store gives up a background packet of the tablet that holds the most" {
  var store = Store.new(3, 0)
  _ = store.put(1, :call, 1)
  _ = store.put(2, :background, 2)
  _ = store.put(1, :background, 3)
  expect store.put(3, each(Kind.all), 4) == 3
  expect store.has(1, :call) and store.has(2, :background) and not store.has(1, :background)
}

test "background traffic is refused by a store that's full of calls" {
  var store = Store.new(2, 0)
  for serial in 1..=2 { _ = store.put(1, :call, u8(serial)) }
  expect store.put(each(1, 2), :background, 3) fails :store_full
}

test "one tablet's calls can't stop others from ringing, and it keeps its own first packet" {
  var store = Store.new(3, 0)
  for serial in 1..=3 { _ = store.put(1, :call, u8(serial)) }
  expect store.put(1, :call, 4) fails :store_full
  expect store.put(2, :call, 5) == 3
  expect store.put(2, :call, 6) fails :store_full
  expect store.put(3, :call, 7) == 2
  expect store.put(4, :call, 8) fails :store_full
  expect store.first(1, :call, 10s)?.header.serial == 1
}

test "only a packet of the given kind, from before the cutoff, is stale" {
  var store = Store.new(3, 0)
  _ = store.put(1, :call, 1)
  _ = store.put(1, :background, 2)
  _ = store.put(1, :background, 3)
  expect store.remove_stale(:background, 3s)?.serial == 2
  expect store.remove_stale(:background, 3s) is none
  expect store.has(1, :call)
}
