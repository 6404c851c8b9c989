// Weighs the counters' state in this process. An ordinary test can't read how much memory it uses.
import runtime
import tasks
import /src/counters { Counters }
import /src/protocol { Increment }
import /src/stripes { Stripes }

fn memory() -> Int {
  _ = tasks.sleep(500ms)  // The runtime takes a moment to notice what has been freed.
  runtime.read(:memory_long_lived) else panic("the runtime knows its memory")
}

fn count(counters: Counters, id: Str, name: Str) {
  if counters.add(Increment { id, name, amount: 1 }, Random.below(64)) is not :counted {
    panic("an increment was refused")
  }
}

// Does what the rebalancer would, once every id's window has ended.
fn settle(counters: Counters) {
  _ = counters.take_traffic()
  counters.sweep(Clock.monotonic() + 1h)
}

// Each way to make the stripes hold more for a time, without making a counter.
type Flood = ids | splits | whole_pins | split_pins

fn grow(counters: Counters, flood: Flood, name: Str, shard_count: Int) {
  match flood {
    :ids => for turn in 0..64 { count(counters, "{name}-{turn}", name) }
    :splits => _ = counters.resize(name, shard_count, :rate)
    :whole_pins => _ = counters.resize(name, 1, :pin)
    :split_pins => _ = counters.resize(name, shard_count, :pin)
  }
}

// Once a flood is over, at least four fifths of the memory that it took is free again.
fn check_recovery(flood: Flood, shard_count: Int) {
  counters = Counters.new(ceiling: 64, id_window: 1m, max_counters: 10_000)
  names = List.filled_by(5000 + Random.below(5000), number => "n{number}")
  for name in names { count(counters, name, name) }
  settle(counters)

  before = memory()
  for name in names { grow(counters, flood, name, shard_count) }
  taken = memory() - before

  for name in names {
    counters.unpin(name)
    _ = counters.resize(name, 1, :rate)
  }

  settle(counters)
  for _ in 0..20 {
    if memory() - before <= taken / 5 { return }
  }

  kept = memory() - before
  panic("{flood} of {names.size} names, in {shard_count} shards, kept {kept} of {taken} bytes")
}

fn main() {
  for flood in Flood.all {
    for shard_count in [2 + Random.below(62), 64] {
      with Stripes = stripes.new() { check_recovery(flood, shard_count) }
    }
  }
}
