fn linger_after(gaps: [Duration], wake_cost: Duration = 200ms) -> Duration {
  var recent = RecentGaps.new()
  for gap in gaps { recent.record(gap) }
  recent.best_linger(wake_cost)
}

test "sparse traffic isn't worth waiting for" {
  expect linger_after([]) == 0s
  expect linger_after(List.filled(16, 30s)) == 0s
  expect linger_after(List.filled(16, 201ms)) == 0s
}

// A tablet needs only one, since it also waits `wake_cost` while a call is under way.
test "waiting is the cheapest choice once three of the gaps are those of voice" {
  expect linger_after([20ms, 20ms]) == 0s
  expect linger_after([20ms, 20ms, 20ms]) == 40ms
}

test "it waits through a burst, but not for the next burst" {
  expect linger_after(List.filled_by(16, i => if i % 4 == 0 { 10s } else { 5ms })) == 10ms
}

test "a stream that has ended is forgotten" {
  expect linger_after(List.filled(100, 20ms) + List.filled(14, 30s)) == 0s
}

test "the choice is the cheapest of all the candidates" (gaps_ms: [u8; 20], wake_ms: u8) {
  recent = gaps_ms[4..].map(gap => Int(gap))
  candidates = recent.map(gap => 2 * gap) + [0]
  chosen = linger_after(gaps_ms.map(gap => Int(gap) * 1ms), Int(wake_ms) * 1ms).ms()
  expect candidates.has(chosen)
  for other in candidates {
    expect plain_cost(recent, chosen, wake_ms) <= plain_cost(recent, other, wake_ms)
  }
}

fn plain_cost(gaps: [Int], linger: Int, wake_cost: Int) -> Int {
  gaps.sum(gap => min(gap, linger)) + wake_cost * gaps.count(gap => gap > linger)
}
