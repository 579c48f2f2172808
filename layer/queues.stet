// A fixed set of numbered items, each of which is always in exactly one of a fixed set of queues.
// Any item can be moved in constant time.

type Link { previous: u32, next: u32 }

// Each queue is a doubly linked ring through a head of its own, so a move has no special cases.
// `links` has the items, and then the heads.
pub type Queues { links: List<Link>, pub readonly item_count: Size }

// All the items start in queue 0, in order.
pub fn Queues.new(item_count: Size, queue_count: Size) -> Queues {
  require queue_count > 0, item_count + queue_count <= 1 << 32

  links = List.filled_by(item_count + queue_count, node => starting_link(node, item_count))
  Queues { links, item_count }
}

fn starting_link(node: Int, first_head: Int) -> Link {
  if node > first_head { return Link { previous: u32(node), next: u32(node) } }
  Link {
    previous: u32(if node == 0 { first_head } else { node - 1 }),
    next: u32(if node == first_head { 0 } else { node + 1 }),
  }
}

pub fn Queues.queue_count(self) -> Int { @links.size - @item_count }

pub fn Queues.first(self, queue: Size) -> Size? {
  require queue < @queue_count()

  @item_at(@links[@item_count + queue].next)
}

pub fn Queues.last(self, queue: Size) -> Size? {
  require queue < @queue_count()

  @item_at(@links[@item_count + queue].previous)
}

fn Queues.item_at(self, node: u32) -> Size? {
  if node < @item_count { Int(node) } else { none }
}

pub fn Queues.move_to_back(edit self, item: Size, queue: Size) {
  require item < @item_count, queue < @queue_count()

  Link { previous, next } = @links[item]
  @links[previous].next = next
  @links[next].previous = previous

  head = @item_count + queue
  back = @links[head].previous
  @links[item] = Link { previous: back, next: u32(head) }
  @links[back].next = u32(item)
  @links[head].previous = u32(item)
}
