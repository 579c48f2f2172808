import random
import ./expiries { Expiry }

// There are few times, so that many tie. The sizes give trees with leaves at one depth, and at two.
test "the first entrant is the least of a plain list" {
  slot_count = each(1, 2, 3, 7, 8, 9, 100)
  var tree = Tournament<Expiry>.new(slot_count)
  var plain = List<Expiry>()
  var rng = random.new(slot_count)
  for serial in 0..2000 {
    slot = rng.below(slot_count)
    plain.retain(expiry => expiry.slot != slot)
    if rng.chance(0.5) {
      expiry = Expiry { micros: rng.below(5) - 2, serial: u64(serial), slot }
      plain.push(expiry)
      tree.set(slot, expiry)
    } else {
      tree.set(slot, none)
    }

    expect tree.first() == plain.min_by(expiry => (expiry.micros, expiry.serial))
  }
}

expect Tournament<Expiry>.new(3).first() is none
