// Keeps up to one expiry for each of a fixed set of slots, and knows which comes first. A change
// takes logarithmic time.

import ./packet { Uptime }

// The time is in microseconds, since a sum of Durations could be clamped, and so come early.
pub data Expiry { micros: Int, serial: u64, slot: Size }

pub fn Expiry.has_come(self, now: Uptime) -> Bool { @micros <= now.micros() }

pub fn Expiry.is_before(self, other: Expiry) -> Bool {
  @micros < other.micros or (@micros == other.micros and @serial < other.serial)
}

pub fn earlier(a: Expiry?, b: Expiry?) -> Expiry? {
  first = a else return b
  if b is some(second) and second.is_before(first) { b } else { a }
}

// A tournament tree. The second half of `nodes` has a leaf for each slot, and each node before
// that, from the root at 1, has the earlier of its two children.
pub type Expiries { nodes: List<Expiry?>, pub readonly slot_count: Size }
  claim @slot_count >= 1 and @nodes.size == 2 * @slot_count
  claim every slot in 0..@slot_count {
    if @of(slot) is some(expiry) { expiry.slot == slot }
  }
  claim every node in 1..@slot_count { is_settled(@nodes, node) }

pub spec fn Expiries.of(self, slot: Int) -> Expiry? { node_at(@nodes, @slot_count + slot) }

spec fn node_at(nodes: [Expiry?], node: Int) -> Expiry? {
  if 0 <= node < nodes.size { nodes[node] } else { none }
}

spec fn is_settled(nodes: [Expiry?], node: Int) -> Bool {
  node_at(nodes, node) == earlier(node_at(nodes, 2 * node), node_at(nodes, 2 * node + 1))
}

pub fn Expiries.new(slot_count: Size) -> Expiries {
  require slot_count >= 1

  claim result.slot_count == slot_count
  claim every slot in 0..slot_count { result.of(slot) is none }

  Expiries { nodes: List.filled(2 * slot_count, none), slot_count }
}

pub fn Expiries.get(self, slot: Size) -> Expiry? { @nodes[@slot_count + slot] }

// Returns the earliest expiry, or on a tie the one with the lowest serial.
pub fn Expiries.first(self) -> Expiry? {
  claim if result is some(first) { first.slot < @slot_count and @of(first.slot) == first }
  claim every slot in 0..@slot_count {
    if @of(slot) is some(other) { result is some(first) and not other.is_before(first) }
  }

  proof comes_from_a_leaf(self, 1)
  prove every slot in 0..@slot_count {
    if @of(slot) is some(other) { @nodes[1] is some(root) and not other.is_before(root) }
  } by {
    never_beats_the_root(self, @slot_count + slot)
  }

  @nodes[1]
}

pub fn Expiries.set(edit self, slot: Size, expiry: Expiry?) {
  require slot < @slot_count
  proved require if expiry is some(given) { given.slot == slot }

  claim @slot_count == old @slot_count
  claim every other in 0..@slot_count {
    @of(other) == if other == slot { expiry } else { (old self).of(other) }
  }

  var node = @slot_count + slot
  @nodes[node] = expiry
  while node > 1 {
    invariant every other in 1..@slot_count { other == node / 2 or is_settled(@nodes, other) }

    node /= 2
    winner = earlier(@nodes[2 * node], @nodes[2 * node + 1])
    if @nodes[node] == winner { return }
    @nodes[node] = winner
  }
}

proof fn comes_from_a_leaf(tree: Expiries, node: Int) {
  require 1 <= node < tree.nodes.size
  decreases tree.nodes.size - node

  claim if tree.nodes[node] is some(expiry) {
    expiry.slot < tree.slot_count and tree.of(expiry.slot) == expiry
  }

  if node < tree.slot_count {
    comes_from_a_leaf(tree, 2 * node)
    comes_from_a_leaf(tree, 2 * node + 1)
  }
}

proof fn never_beats_the_root(tree: Expiries, node: Int) {
  require 1 <= node < tree.nodes.size
  decreases node

  claim if tree.nodes[node] is some(expiry) {
    tree.nodes[1] is some(root) and not expiry.is_before(root)
  }

  if node > 1 { never_beats_the_root(tree, node / 2) }
}
