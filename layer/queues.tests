type Item = Int where 0 <= it < 5
type Queue = Int where 0 <= it < 3

test "they agree with plain lists" (moves: List<(Item, Queue)>) {
  var queues = Queues.new(5, 3)
  var lists: List<List<Int>> = [[0, 1, 2, 3, 4], [], []]
  for (item, destination) in moves {
    queues.move_to_back(item, destination)
    for edit list in lists { list.retain(other => other != item) }
    lists[destination].push(item)

    for queue, list in lists {
      expect queues.first(queue) == list.first() and queues.last(queue) == list.last()
      expect queues.first_where(queue, other => other < item)
        == list.first_where(other => other < item)
      expect queues.last_where(queue, other => other < item)
        == list.last_where(other => other < item)
    }
  }
}

expect Queues.new(0, 1).first(0) is none
