import sim
import ./protocol { Increment }
import ./stripes { stripe_count }

with Stripes = stripes.new(), Journal = journal.new()

const window = 5s
const test_policy = Policy { ceiling: 4, split_rate: 20, cool_down: 3s }

fn with_rebalancer(scenario: concurrent fn(Counters)) {
  counters = Counters.new(ceiling: 4, id_window: window, max_counters: 2)
  tasks.cancel_when(() => scenario(counters), () => run(counters, test_policy))
}

fn view(id: Str) -> Increment { Increment { id, name: "views", amount: 1 } }

// This asks about a time long ago, so that looking doesn't make a stripe forget anything.
fn is_in_memory(id: Str) -> Bool {
  every_stripe = List.filled_by(stripe_count, stripe => stripe)
  every_stripe.any(stripe => {
    Stripes.recall(stripe, view(id), MonotonicTime.distant_past()) is not none
  })
}

test "a sweep leaves an id until its window ends, however the two line up" {
  // With a wait of 2ms, a sweep comes just before the resends, and 2ms before the window ends.
  wait = each(1ms, 2ms, 500ms, 999ms, 1s)
  with_rebalancer(counters => {
    sim.sleep(wait)
    for id in ["first", "second"] { expect counters.add(view(id), core: 0) == :counted }
    sim.sleep(window - 1ms)
    for id in ["first", "second"] { expect counters.add(view(id), core: 1) == :duplicate }
  })
}

test "once the traffic stops, every id is freed within a second of its window's end" {
  // There are enough to reach every stripe.
  ids = List.filled_by(1000, number => "r{number}")
  with_rebalancer(counters => {
    for _ in 0..2 {
      sim.sleep(1ms)
      for id in ids { expect counters.add(view(id), core: 0) == :counted }
      expect is_in_memory("r0")
      sim.sleep(window + 1s)
      expect not ids.any(id => is_in_memory(id))
    }
  })
}
