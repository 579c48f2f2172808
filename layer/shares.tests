const older = Candidate { slot: 3, serial: 5 }
const newer = Candidate { slot: 1, serial: 6 }

// Tablets 0 and 2039 have leaves at different depths of the tree.
fn with_two_slots_each() -> Shares {
  var shares = Shares.new()
  for tablet in [0, 0, 2039, 2039] { shares.add_slot(tablet, :background) }
  shares.rank(0, newer)
  shares.rank(2039, older)
  shares
}

expect Shares.new().first_to_go(0) is none

test "a tie goes against the older packet, unless the new one breaks it" {
  expect with_two_slots_each().first_to_go(each(1, 2039)) == older
  expect with_two_slots_each().first_to_go(0) == newer
}

test "a tablet has to be ranked again after a change" {
  var shares = with_two_slots_each()
  expect shares.unranked.first() is none
  shares.remove_slot(2039, :background)
  expect shares.unranked.first() == 2039
  shares.rank(2039, older)
  expect shares.first_to_go(1) == newer
}

test "a tablet with no background packet is passed over" {
  var shares = with_two_slots_each()
  shares.add_slot(2039, :call)
  expect shares.unranked.first() == 2039
  shares.rank(2039, none)
  expect shares.first_to_go(each(1, 2039)) == newer
}

test "only a tablet that holds two more calls than the taker has to give one up" {
  var shares = with_two_slots_each()
  for tablet in [5, 5, 7, 7, 9] { shares.add_slot(tablet, :call) }
  expect shares.call_giver(0) == 5 and shares.call_giver(9) is none
  shares.remove_slot(5, :call)
  expect shares.call_giver(0) == 7
}
