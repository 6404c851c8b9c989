import cores
import runtime
import sim
import ./protocol { Increment }
import ./stripes { stripe_count }

with Stripes = stripes.new(), Journal = journal.new(), CoolDowns = new()

const window = 5s
const test_policy = Policy { ceiling: 4, split_rate: 20, cool_down: 3s }

fn new_counters() -> Counters { Counters.new(ceiling: 4, id_window: window, max_counters: 2) }

fn with_rebalancer(scenario: concurrent fn(Counters)) {
  counters = new_counters()
  tasks.cancel_when(() => scenario(counters), () => run(counters, test_policy))
}

fn view(id: Str) -> Increment { Increment { id, name: "views", amount: 1 } }

// This asks about a time long ago, so that looking doesn't make a stripe forget anything.
fn is_in_memory(id: Str) -> Bool {
  every_stripe = List.filled_by(stripe_count, stripe => stripe)
  every_stripe.any(stripe => {
    Stripes.recall(stripe, view(id), MonotonicTime.distant_past()) is not none
  })
}

test "a sweep leaves an id until its window ends, however the two line up" {
  // With a wait of 2ms, a sweep comes just before the resends, and 2ms before the window ends.
  wait = each(1ms, 2ms, 500ms, 999ms, 1s)
  with_rebalancer(counters => {
    sim.sleep(wait)
    for id in ["first", "second"] { expect counters.add(view(id), core: 0) == :counted }
    sim.sleep(window - 1ms)
    for id in ["first", "second"] { expect counters.add(view(id), core: 1) == :duplicate }
  })
}

test "once the traffic stops, every id is freed within a second of its window's end" {
  // There are enough to reach every stripe.
  ids = List.filled_by(1000, number => "r{number}")
  with_rebalancer(counters => {
    for _ in 0..2 {
      sim.sleep(1ms)
      for id in ids { expect counters.add(view(id), core: 0) == :counted }
      expect is_in_memory("r0")
      sim.sleep(window + 1s)
      expect not ids.any(id => is_in_memory(id))
    }
  })
}

// Sends that many increments in each second, and returns the number of shards after each.
fn shard_counts(counters: Counters, rates: [Int]) -> List<Int> {
  sim.sleep(500ms)
  var counts = List<Int>()
  for second, rate in rates {
    for turn in 0..rate {
      expect counters.add(view("{second}-{turn}"), core: turn) == :counted
    }

    sim.sleep(1s)
    counts.push(counters.read("views").shard_count)
  }

  counts
}

test "a counter is split in the second that it passes the rate, up to the ceiling" {
  with_rebalancer(counters => {
    expect shard_counts(counters, [20, 20, 21, 40, 41, 500]) == [1, 1, 2, 2, 3, 4]
  })
}

test "a merge waits for the whole cool-down, and a busy second starts that again" {
  with_rebalancer(counters => {
    expect shard_counts(counters, [80, 0, 0, 31, 0, 0, 0]) == [4, 4, 4, 4, 4, 4, 1]
  })
}

test "a rate includes what was counted by shards that have since been merged" {
  with_rebalancer(counters => {
    _ = counters.resize("views", 4, :rate)
    for turn in 0..61 { expect counters.add(view("r{turn}"), core: turn) == :counted }
    _ = counters.resize("views", each(1, 2, 3), :rate)
    sim.sleep(1.5s)
    expect counters.read("views").shard_count == 4
  })
}

// Counts that many increments for each name, and ends the interval.
fn count_interval(counters: Counters, counts: [(Text, Int)]) {
  for (name, count) in counts {
    for turn in 0..count {
      expect counters.add(Increment { id: "{name}{turn}", name, amount: 1 }, core: 0) == :counted
    }
  }

  counters.end_interval(ends_stretch: false)
}

fn rebalance_once(counters: Counters, interval: Duration = 1s) {
  _ = rebalance(counters, test_policy, interval, Map())
}

test "a late look at the traffic isn't taken for a higher rate" {
  counters = new_counters()
  count_interval(counters, [("views", 60), ("likes", 63)])
  rebalance_once(counters, interval: 3s)
  expect counters.read("views").shard_count == 1 and counters.read("likes").shard_count == 2
}

test "a pinned counter doesn't hold up the others" {
  counters = new_counters()
  _ = counters.resize("views", 1, :pin)
  count_interval(counters, [("views", 80), ("likes", 80)])
  rebalance_once(counters)
  expect counters.read("views").shard_count == 1 and counters.read("likes").shard_count == 4
}

test "a split that's refused for memory is made once there's room" {
  counters = new_counters()
  count_interval(counters, [("views", 80)])
  for is_short in [true, false] {
    runtime.simulate_memory_shortage(is_short)
    rebalance_once(counters)
    expect counters.read("views")
      == protocol.Reading { total: 80, shard_count: if is_short { 1 } else { 4 } }
  }
}

test "a pin that races with the rebalancer has the last word" {
  counters = new_counters()
  count_interval(counters, [("likes", 80), ("views", 80)])
  _ = simulate(only: [], () => cores.map([true, false], is_operator => {
    if is_operator {
      _ = counters.resize("views", 2, :pin)
    } else {
      // The pin can come after the routes were read, and before the split.
      rebalance_once(counters)
    }
  }))

  expect counters.read("views").shard_count == 2
}
