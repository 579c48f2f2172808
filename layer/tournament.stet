// Keeps up to one entrant in each of a fixed set of seats, and knows which comes first. A change
// takes logarithmic time.

pub trait Entrant: Plain + Equal {
  seat(self) -> Size
  is_before(self, other: Self) -> Bool
}

pub fn first_of<T: Entrant>(a: T?, b: T?) -> T? {
  first = a else return b
  if b is some(second) and second.is_before(first) { b } else { a }
}

// The second half of `nodes` has a leaf for each seat, and each node before that, from the root at
// 1, has the first of its two children.
pub type Tournament<T: Entrant> { nodes: List<T?>, pub readonly seat_count: Size }
  claim @seat_count >= 1 and @nodes.size == 2 * @seat_count
  claim every seat in 0..@seat_count {
    if @of(seat) is some(entrant) { entrant.seat() == seat }
  }
  claim every node in 1..@seat_count { is_settled(@nodes, node) }

pub spec fn Tournament.of(self, seat: Int) -> T? { node_at(@nodes, @seat_count + seat) }

spec fn node_at<T: Entrant>(nodes: [T?], node: Int) -> T? {
  if 0 <= node < nodes.size { nodes[node] } else { none }
}

spec fn is_settled<T: Entrant>(nodes: [T?], node: Int) -> Bool {
  node_at(nodes, node) == first_of(node_at(nodes, 2 * node), node_at(nodes, 2 * node + 1))
}

pub fn Tournament.new(seat_count: Size) -> Tournament<T> {
  require seat_count >= 1

  claim result.seat_count == seat_count
  claim every seat in 0..seat_count { result.of(seat) is none }

  Tournament { nodes: List.filled(2 * seat_count, none), seat_count }
}

pub fn Tournament.get(self, seat: Size) -> T? { @nodes[@seat_count + seat] }

pub fn Tournament.first(self) -> T? {
  claim if result is some(first) { first.seat() < @seat_count and @of(first.seat()) == first }
  claim every seat in 0..@seat_count {
    if @of(seat) is some(other) { result is some(first) and not other.is_before(first) }
  }

  proof comes_from_a_leaf(self, 1)
  prove every seat in 0..@seat_count {
    if @of(seat) is some(other) { @nodes[1] is some(root) and not other.is_before(root) }
  } by {
    never_beats_the_root(self, @seat_count + seat)
  }

  @nodes[1]
}

pub fn Tournament.set(edit self, seat: Size, entrant: T?) {
  require seat < @seat_count
  proved require if entrant is some(given) { given.seat() == seat }

  claim @seat_count == old @seat_count
  claim every other in 0..@seat_count {
    @of(other) == if other == seat { entrant } else { (old self).of(other) }
  }

  var node = @seat_count + seat
  @nodes[node] = entrant
  while node > 1 {
    invariant every other in 1..@seat_count { other == node / 2 or is_settled(@nodes, other) }

    node /= 2
    winner = first_of(@nodes[2 * node], @nodes[2 * node + 1])
    if @nodes[node] == winner { return }
    @nodes[node] = winner
  }
}

proof fn comes_from_a_leaf<T: Entrant>(tree: Tournament<T>, node: Int) {
  require 1 <= node < tree.nodes.size
  decreases tree.nodes.size - node

  claim if tree.nodes[node] is some(entrant) {
    entrant.seat() < tree.seat_count and tree.of(entrant.seat()) == entrant
  }

  if node < tree.seat_count {
    comes_from_a_leaf(tree, 2 * node)
    comes_from_a_leaf(tree, 2 * node + 1)
  }
}

proof fn never_beats_the_root<T: Entrant>(tree: Tournament<T>, node: Int) {
  require 1 <= node < tree.nodes.size
  decreases node

  claim if tree.nodes[node] is some(entrant) {
    tree.nodes[1] is some(root) and not entrant.is_before(root)
  }

  if node > 1 { never_beats_the_root(tree, node / 2) }
}
