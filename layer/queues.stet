// A fixed set of numbered items, each of which is always in exactly one of a fixed set of queues.
// Any item can be moved in constant time.

type Link { previous: u32, next: u32 }

// Ranks rise from a queue's head to its back, so every item can be reached from its head.
spec data Place { queue: Int, rank: Int }

// Each queue is a doubly linked ring through a head of its own, so a move has no special cases.
// `links` has the items, and then the heads.
pub type Queues {
  links: List<Link>,
  pub readonly item_count: Size,
  places: ProofOnly<List<Place>>,
  latest_place: ProofOnly<Place>,
}
  claim @item_count < @links.size <= 1 << 32 and @places.size == @links.size
  claim every node, link in @links {
    link.next < @links.size
      and @links[link.next].previous == node
      and @places[link.next].queue == @places[node].queue
  }
  claim every node, link in @links {
    link.previous < @links.size
      and @links[link.previous].next == node
      and (node >= @item_count or @places[link.previous].rank < @places[node].rank)
  }
  claim every node, place in @places {
    place.rank >= 0 and (node < @item_count or place.queue == node - @item_count)
  }
  claim every place in @places { place.rank <= @latest_place.rank }

pub spec fn Queues.queue_of(self, item: Int) -> Int { @places.get(item)?.queue else -1 }

// An item that was moved later has a higher rank.
pub spec fn Queues.rank_of(self, item: Int) -> Int { @places.get(item)?.rank else -1 }

pub spec fn Queues.length(self, queue: Int) -> Int {
  claim result >= 0 and (result > 0) == any item in 0..@item_count { @queue_of(item) == queue }

  @places[..@item_count].count(place => place.queue == queue)
}

// All the items start in queue 0, in order.
pub fn Queues.new(item_count: Size, queue_count: Size) -> Queues {
  require queue_count > 0, item_count + queue_count <= 1 << 32

  claim result.item_count == item_count and result.queue_count() == queue_count
  claim every item in 0..item_count { result.queue_of(item) == 0 }

  links = List.filled_by(item_count + queue_count, node => starting_link(node, item_count))
  Queues {
    links,
    item_count,
    places: proof_only(range_list(0, links.size).map(node => starting_place(node, item_count))),
    latest_place: proof_only(Place { queue: 0, rank: item_count }),
  }
}

spec fn starting_place(node: Int, first_head: Int) -> Place {
  if node < first_head {
    Place { queue: 0, rank: node + 1 }
  } else {
    Place { queue: node - first_head, rank: 0 }
  }
}

fn starting_link(node: Int, first_head: Int) -> Link {
  if node > first_head { return Link { previous: u32(node), next: u32(node) } }
  Link {
    previous: u32(if node == 0 { first_head } else { node - 1 }),
    next: u32(if node == first_head { 0 } else { node + 1 }),
  }
}

pub fn Queues.queue_count(self) -> Int { @links.size - @item_count }

pub fn Queues.first(self, queue: Size) -> Size? {
  require queue < @queue_count()

  claim @is_sample(result, queue)
  claim every item in 0..@item_count {
    if @queue_of(item) == queue { result is some(first) and @rank_of(first) <= @rank_of(item) }
  }

  prove every item in 0..@item_count { @is_within_front(item) } by { reaches_head(self, item) }

  @item_at(@links[@item_count + queue].next)
}

pub fn Queues.last(self, queue: Size) -> Size? {
  require queue < @queue_count()

  claim @is_sample(result, queue)
  claim every item in 0..@item_count {
    if @queue_of(item) == queue { result is some(last) and @rank_of(item) <= @rank_of(last) }
  }

  prove every item in 0..@item_count { @is_within_back(item) } by { reaches_back(self, item) }

  @item_at(@links[@item_count + queue].previous)
}

// Searches a queue from its front.
pub fn Queues.first_where(self, queue: Size, is_wanted: pure fn(Size) -> Bool) -> Size? {
  require queue < @queue_count()

  claim if result is some(item) { @is_sample(item, queue) and is_wanted(item) }
  claim every item in 0..@item_count {
    if @queue_of(item) == queue and is_wanted(item) {
      result is some(first) and @rank_of(first) <= @rank_of(item)
    }
  }

  var next = @first(queue)
  while next is some(item) {
    invariant if next is some(at) { @is_sample(at, queue) }
    invariant every other in 0..@item_count {
      if @queue_of(other) == queue and is_wanted(other) {
        next is some(at) and @rank_of(at) <= @rank_of(other)
      }
    }

    if is_wanted(item) { return item }
    proof skips_nothing(self, @links[item].next)
    next = @item_at(@links[item].next)
  }

  none
}

// Searches a queue from its back.
pub fn Queues.last_where(self, queue: Size, is_wanted: pure fn(Size) -> Bool) -> Size? {
  require queue < @queue_count()

  claim if result is some(item) { @is_sample(item, queue) and is_wanted(item) }
  claim every item in 0..@item_count {
    if @queue_of(item) == queue and is_wanted(item) {
      result is some(last) and @rank_of(item) <= @rank_of(last)
    }
  }

  var next = @last(queue)
  while next is some(item) {
    invariant if next is some(at) { @is_sample(at, queue) }
    invariant every other in 0..@item_count {
      if @queue_of(other) == queue and is_wanted(other) {
        next is some(at) and @rank_of(other) <= @rank_of(at)
      }
    }

    if is_wanted(item) { return item }
    proof skips_nothing(self, item)
    next = @item_at(@links[item].previous)
  }

  none
}

fn Queues.item_at(self, node: u32) -> Size? {
  if node < @item_count { Int(node) } else { none }
}

pub fn Queues.move_to_back(edit self, item: Size, queue: Size) {
  require item < @item_count, queue < @queue_count()

  claim @item_count == old @item_count and @queue_count() == (old self).queue_count()
  claim @queue_of(item) == queue
  claim every other in 0..@item_count {
    other == item or @queue_of(other) == (old self).queue_of(other)
  }

  claim every other in 0..@item_count {
    other == item
      or (@rank_of(other) == (old self).rank_of(other) and @rank_of(other) < @rank_of(item))
  }

  claim every other in 0..@queue_count() {
    @length(other)
      == (old self).length(other) + Int(other == queue) - Int(other == (old self).queue_of(item))
  }

  Link { previous, next } = @links[item]
  @links[previous].next = next
  @links[next].previous = previous

  head = @item_count + queue
  back = @links[head].previous
  @links[item] = Link { previous: back, next: u32(head) }
  @links[back].next = u32(item)
  @links[head].previous = u32(item)
  @latest_place = proof_only(Place { queue, rank: @latest_place.rank + 1 })
  @places = proof_only(@places[..item] + [@latest_place] + @places[item + 1..])
}

// Whether `found` is one of the queue's items, or else is none because the queue has no items.
pub spec fn Queues.is_sample(self, found: Size?, queue: Int) -> Bool {
  if found is some(item) { return item < @item_count and @queue_of(item) == queue }
  every item in 0..@item_count { @queue_of(item) != queue }
}

// A queue of two or more has an item besides any given one.
pub proof fn has_another(queues: Queues, queue: Int, item: Size?) {
  require queues.length(queue) >= 2

  claim any other in 0..queues.item_count { queues.queue_of(other) == queue and item != other }
}

// The front of the item's queue is an item too, and its rank is no higher.
spec fn Queues.is_within_front(self, item: Int) -> Bool {
  @links.get(@item_count + @queue_of(item)) is some(head)
    and head.next < @item_count
    and @rank_of(head.next) <= @rank_of(item)
}

proof fn reaches_head(queues: Queues, item: Int) {
  require 0 <= item < queues.item_count
  decreases queues.places[item].rank

  claim queues.is_within_front(item)

  previous = queues.links[item].previous
  if previous < queues.item_count { reaches_head(queues, previous) }
}

// The back of the item's queue is an item too, and its rank is no lower.
spec fn Queues.is_within_back(self, item: Int) -> Bool {
  @links.get(@item_count + @queue_of(item)) is some(head)
    and head.previous < @item_count
    and @rank_of(item) <= @rank_of(head.previous)
}

proof fn reaches_back(queues: Queues, item: Int) {
  require 0 <= item < queues.item_count
  decreases queues.latest_place.rank - queues.places[item].rank

  claim queues.is_within_back(item)

  next = queues.links[item].next
  if next < queues.item_count { reaches_back(queues, next) }
}

// No item of the same queue is ranked between a node and the one before it in their ring.
proof fn skips_nothing(queues: Queues, node: Int) {
  require 0 <= node < queues.links.size

  spec previous = queues.links[node].previous
  claim every item in 0..queues.item_count {
    if queues.queue_of(item) == queues.queue_of(node) and item != node and item != previous {
      (previous < queues.item_count and queues.rank_of(item) < queues.rank_of(previous))
        or (node < queues.item_count and queues.rank_of(node) < queues.rank_of(item))
    }
  } by {
    reaches_head(queues, item)
    reaches_back(queues, item)
    if node < queues.item_count { keeps_clear(queues, item, node) }
    if previous < queues.item_count { keeps_clear(queues, item, previous) }
  }
}

// An item is never ranked between another and the one before that.
proof fn keeps_clear(queues: Queues, item: Int, other: Int) {
  require 0 <= item < queues.item_count, 0 <= other < queues.item_count
  require item != other, queues.queue_of(item) == queues.queue_of(other)
  decreases queues.places[item].rank + queues.places[other].rank

  claim queues.rank_of(item) <= queues.rank_of(queues.links[other].previous)
    or queues.rank_of(other) < queues.rank_of(item)

  (before_item, before_other) = (queues.links[item].previous, queues.links[other].previous)
  if before_item < queues.item_count {
    reaches_head(queues, before_item)
    if before_item != other { keeps_clear(queues, before_item, other) }
  }

  if before_other < queues.item_count {
    reaches_head(queues, before_other)
    if before_other != item { keeps_clear(queues, before_other, item) }
    if before_item < queues.item_count { keeps_clear(queues, before_item, before_other) }
  }
}
