const policy = Policy { ceiling: 4, split_rate: 100, cool_down: 3s }

// Returns the number of shards after each second.
fn shard_counts(rates: [Size]) -> List<Int> {
  var current: ShardCount = 1, cooling = Cooling {}, counts = List<Int>()
  for rate in rates {
    plan = policy.plan(current, rate, 1s, cooling)
    cooling = if plan is :wait(longer) { longer } else { Cooling {} }
    if plan is :resize(count) { current = count }
    counts.push(current)
  }

  counts
}

test "a counter is split as soon as it's over the rate, up to the ceiling" {
  expect shard_counts([0, 100, 101, 200, 201, 1 << 56]) == [1, 1, 2, 2, 3, 4]
}

test "a merge waits for the whole cool-down, and a burst starts that again" {
  expect shard_counts([400, 0, 0, 0]) == [4, 4, 4, 1]
  expect shard_counts([400, 0, 0, 151, 0, 0, 0]) == [4, 4, 4, 4, 4, 4, 1]
}

test "a merge allows for the busiest second of the cool-down" {
  expect shard_counts([400, 100, 0, 0, 0, 0, 0]) == [4, 4, 4, 2, 2, 2, 1]
}

test "a rate that hovers at the line splits a counter once" {
  expect shard_counts([101, 99, 99, 99, 51, 101, 99]) == [2, 2, 2, 2, 2, 2, 2]
}
