// Weighs the counters' state in this process. An ordinary test can't read how much memory it uses.
import runtime
import tasks
import server/config
import /src/counters { Counters }
import /src/journal { Journal }
import /src/memory_budget { Need }
import /src/policy { Policy }
import /src/protocol { Increment }
import /src/rebalancer { CoolDowns }
import /src/stripes { Stripes }

fn memory_now() -> Int {
  runtime.read(:memory_long_lived) else panic("the runtime knows its memory")
}

fn memory() -> Int {
  _ = tasks.sleep(500ms)  // The runtime takes a moment to notice what has been freed.
  memory_now()
}

fn count(counters: Counters, id: Str, name: Str) {
  if counters.add(Increment { id, name, amount: 1 }, Random.below(64)) is not :counted {
    panic("an increment was refused")
  }
}

// Does what the rebalancer would, once every id's window has ended.
fn settle(counters: Counters) { counters.sweep(Clock.monotonic() + 1h) }

// Each way to make the stripes hold more for a time, without making a counter.
type Flood = ids | splits | whole_pins | split_pins

fn grow(counters: Counters, flood: Flood, name: Str, shard_count: Int) {
  match flood {
    :ids => for turn in 0..64 { count(counters, "{name}-{turn}", name) }
    :splits => _ = counters.resize(name, shard_count, :rate)
    :whole_pins => _ = counters.resize(name, 1, :pin)
    :split_pins => _ = counters.resize(name, shard_count, :pin)
  }
}

// Once a flood is over, at least four fifths of the memory that it took is free again.
fn check_recovery(flood: Flood, shard_count: Int) {
  counters = Counters.new(ceiling: 64, id_window: 1m, max_counters: 10_000)
  names = List.filled_by(5000 + Random.below(5000), number => "n{number}")
  for name in names { count(counters, name, name) }
  settle(counters)

  before = memory()
  for name in names { grow(counters, flood, name, shard_count) }
  taken = memory() - before

  for name in names {
    counters.unpin(name)
    _ = counters.resize(name, 1, :rate)
  }

  settle(counters)
  for _ in 0..20 {
    if memory() - before <= taken / 5 { return }
  }

  kept = memory() - before
  panic("{flood} of {names.size} names, in {shard_count} shards, kept {kept} of {taken} bytes")
}

// A flood makes a counter every `spacing` increments, and then falls to `percent_left` of its rate.
// What's in use is then about what the counters and the ids within their window need.
fn check_expiry(id_size: Int, name_size: Int, spacing: Int, percent_left: Int) {
  counters = Counters.new(ceiling: 8, id_window: 1m, max_counters: 1_000_000)
  id_cost = id_size + name_size + 200
  id_count = 30_000_000 / id_cost
  before = memory()
  for number in 0..id_count {
    count(counters, number.zero_pad(id_size), (number / spacing).zero_pad(name_size))
  }

  ids_left = id_count * percent_left / 100
  for window in 1..=3 {
    ended = Clock.monotonic()
    for number in 0..ids_left {
      count(counters, (window * id_count + number).zero_pad(id_size), 0.zero_pad(name_size))
    }

    counters.sweep(ended + 1m)
  }

  needed = id_count / spacing * (name_size + 200) + ids_left * id_cost
  for _ in 0..20 {
    if memory() - before <= needed * 5 / 4 + 2_000_000 { return }
  }

  Log.line(
    "ids of {id_size} bytes made a name of {name_size} every {spacing}, and {percent_left}% went on"
  )
  panic("{memory() - before} bytes are in use, where {needed} would do")
}

// A second passes as a minute, so that each of the rebalancer's looks moves the report's period on.
type FastClock { start: MonotonicTime }

FastClock is Clock {
  forward now, monotonic_micros
  fn monotonic(self) -> MonotonicTime { @start + (Clock.monotonic() - @start) * 60 }
}

// Uses every name over and over for a few seconds, and returns the most memory that was in use.
fn peak_while_using(counters: Counters, names: [Text]) -> Int {
  var peak = 0
  for round in 0..8 {
    for number, name in names { count(counters, "{round}-{number}", name) }
    _ = tasks.sleep(300ms)
    peak = max(peak, memory_now())
  }

  peak
}

// A counter takes its room when it's accepted. However it's used afterward, only its ids take more,
// and here those expire at once.
fn check_use_takes_no_room(name_size: Int, shard_count: Int) {
  counters = Counters.new(ceiling: 64, id_window: 1ms, max_counters: 1_000_000)
  policy = Policy { ceiling: 64, split_rate: 1000, cool_down: 1h }
  name_count = 30_000_000 / (name_size + 150) / if shard_count > 1 { 64 } else { 1 }
  names = List.filled_by(name_count, number => number.zero_pad(name_size))

  empty = memory()
  for name in names { _ = counters.resize(name, shard_count, :rate) }
  accepted = memory()

  peak = with Clock = FastClock { start: Clock.monotonic() },
      Journal = journal.new(),
      CoolDowns = rebalancer.new() {
    tasks.cancel_when(
      () => peak_while_using(counters, names),
      () => rebalancer.run(counters, policy),
    )
  }

  // The rebalancer copies one stripe's names at a time. Of split counters it has three copies, for
  // their routes and cool-downs, where the stripes have 64.
  if peak - accepted > (accepted - empty) / if shard_count > 1 { 10 } else { 20 } {
    taken = "took {accepted - empty} bytes, and {peak - accepted} more in use"
    panic("{name_count} names of {name_size} bytes, in {shard_count} shards, {taken}")
  }
}

// The rest of the budget is arranged around the point where the server library refuses increments.
fn check_percent_for_increments() {
  limit = runtime.read(:memory_limit) else panic("the runtime has a memory limit")
  in_use = memory()
  for percent in [Need.increment.percent - 1, Need.increment.percent + 1] {
    has_room = config.has_memory_for_growth(limit * percent / 100 - in_use)
    if has_room != (percent < Need.increment.percent) { panic("the budget is wrong at {percent}%") }
  }
}

fn main() {
  check_percent_for_increments()
  for name_size in [8 + Random.below(120), 1024 - Random.below(896)] {
    for percent_left in [0, 1, 2 + Random.below(48)] {
      with Stripes = stripes.new() {
        check_expiry(
          id_size: 8 + Random.below(121),
          name_size,
          spacing: 20 + Random.below(80),
          percent_left,
        )
      }
    }
  }

  for name_size in [6 + Random.below(60), 1024 - Random.below(958)] {
    for shard_count in [1, 2 + Random.below(63)] {
      with Stripes = stripes.new() { check_use_takes_no_room(name_size, shard_count) }
    }
  }

  for flood in Flood.all {
    for shard_count in [2 + Random.below(62), 64] {
      with Stripes = stripes.new() { check_recovery(flood, shard_count) }
    }
  }
}
