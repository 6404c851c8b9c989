import concurrency_check { Call, Timing }
import runtime
import sim
import ./shards { max_total }

with Stripes = stripes.new()

fn new_counters() -> Counters { Counters.new(ceiling: 4, id_window: 1h, max_counters: 2) }

fn views(id: Str, amount: u64) -> Increment { Increment { id, name: "views", amount } }

fn Counters.shard_values(self) -> List<u64> {
  @row("views").filter_map(stripe => Stripes.shard(stripe, "views")?.value)
}

test "each core adds to its own shard of a split counter, and a merge adds them up" {
  counters = new_counters()
  expect counters.add(views("first", 100), core: 3) == :counted
  _ = counters.resize("views", 4, :rate)
  for core in 0..5 {
    expect counters.add(views("r{core}", u64(core) + 1), core) == :counted
  }

  expect counters.shard_values() == [106, 2, 3, 4]
  expect counters.read("views") == Reading { total: 115, shard_count: 4 }

  _ = counters.resize("views", 1, :rate)
  expect counters.add(views("last", 1), core: 3) == :counted
  expect counters.shard_values() == [116]
}

test "a counter's traffic is what all its shards counted, without resends or refusals" {
  counters = new_counters()
  expect counters.add(views("first", 100), core: 0) == :counted
  _ = counters.resize("views", 4, :rate)
  for core in 0..4 { expect counters.add(views("r{core}", 100), core) == :counted }
  expect counters.add(views("r0", 100), core: 1) == :duplicate
  expect counters.add(views("huge", max_total), core: 1) == :refused(:overflow)
  expect counters.take_traffic() == Map.of_pairs([("views", 5)])
  expect counters.take_traffic().is_empty()
}

test "an id is remembered across a split and a merge" {
  counters = new_counters()
  expect counters.add(views("r1", 5), core: 0) == :counted
  for count in [4, 2, 1] {
    _ = counters.resize("views", count, :rate)
    expect counters.add(views("r1", 5), core: count - 1) == :duplicate
    expect counters.read("views") == Reading { total: 5, shard_count: count }
  }
}

// An increment is counted by the whole counter if its name is new or its shard lacks room, and
// otherwise by one shard.
type Way = new_name | only_shard | one_of_four_shards | shard_without_room

test "an id is remembered for exactly its window, whichever way it was counted" {
  counters = new_counters()
  way = each(Way.all)
  if way != :new_name {
    _ = counters.resize("views", if way == :only_shard { 1 } else { 4 }, :rate)
  }

  amount = if way == :shard_without_room { max_total / 3 } else { 5 }
  expect counters.add(views("r1", amount), core: 1) == :counted

  sim.sleep(1h - 1ms)
  expect counters.add(views("r1", amount), core: 2) == :duplicate
  expect counters.read("views").total == amount

  // That resend didn't extend the window.
  sim.sleep(1ms)
  expect counters.add(views("r1", amount), core: 2) == :counted
  expect counters.read("views").total == 2 * amount
}

test "a shard that lacks room uses the others', up to the limit" {
  counters = new_counters()
  _ = counters.resize("views", 4, :rate)
  expect counters.add(views("r1", max_total - 2), core: 1) == :counted
  expect counters.add(views("r2", 3), core: 2) == :refused(:overflow)
  expect counters.add(views("r3", 2), core: 3) == :counted
  expect counters.add(views("r4", 1), core: each(0..4)) == :refused(:overflow)
  expect counters.read("views") == Reading { total: max_total, shard_count: 4 }
}

test "counters whose rows overlap keep their own totals" {
  counters = Counters.new(ceiling: 64, id_window: 1h, max_counters: 2)
  for name in ["a", "bb"] { _ = counters.resize(name, 64, :rate) }
  for core in 0..64 {
    for name in ["a", "bb"] {
      increment = Increment { id: "{name}{core}", name, amount: u64(name.size) }
      expect counters.add(increment, core) == :counted
    }
  }

  expect counters.read("a").total == 64 and counters.read("bb").total == 128
}

test "when memory is short, resends, reads and merges still work" {
  counters = new_counters()
  _ = counters.resize("views", 2, :rate)
  expect counters.add(views("r1", 5), core: 1) == :counted

  runtime.simulate_memory_shortage(true)
  expect counters.add(views("r1", 5), core: 0) == :duplicate
  expect counters.add(views("r2", 1), core: 0) == :refused(:full)
  expect counters.resize("views", 4, :rate) fails :full
  _ = counters.resize("views", 1, :rate)
  expect counters.read("views") == Reading { total: 5, shard_count: 1 }

  runtime.simulate_memory_shortage(false)
  expect counters.add(views("r2", 1), core: 0) == :counted
}

test "when memory is short, an id is still remembered for exactly its window" {
  counters = new_counters()
  expect counters.add(views("r1", 5), core: 0) == :counted
  runtime.simulate_memory_shortage(true)
  sim.sleep(1h - 1ms)
  expect counters.add(views("r1", 5), core: 0) == :duplicate
  expect counters.add(views("r1", 6), core: 0) == :refused(:id_reused)
  sim.sleep(1ms)
  expect counters.add(views("r1", 5), core: 0) == :refused(:full)
}

test "cores that race to make counters get just as many as the quota allows" {
  counters = new_counters()
  names = ["a", "b", "c", "d"]
  outcomes = simulate(only: [], () => {
    cores.map(names, name => counters.add(Increment { id: name, name, amount: 1 }, core: 0))
  })

  expect outcomes.count(outcome => outcome == :counted) == 2
  for index, name in names {
    expect (outcomes[index], counters.read(name).total) is (:counted, 1) | (:refused(:full), 0)
  }
}

// There are few ids, so that cores often race with the same one. Two halves overflow.
type Id = a | b | c | d
type Count = Int where 0 <= it <= 5
type Step = add(Id, Amount) | read | resize(Count, Cause) | unpin
type Steps = List<Step> where it.size <= 5

type Answer =
  | added(Outcome)
  | reading(Reading)
  | resized(from: Int, to: Int)
  | kept(ResizeError)
  | unpinned

table Amount | value: u64 {
  one        | 1
  half       | 9_223_372_036_854_775_808
  under_half | 9_223_372_036_854_775_807
}

fn Counters.run(self, step: Step, core: Size) -> Answer {
  match step {
    :add(id, amount) => :added(@add(views(id.name, amount.value), core))
    :read => :reading(@read("views"))
    :resize(count, cause) => {
      change = @resize("views", count, cause) catch reason { return :kept(reason) }
      :resized(change.from, change.to)
    }
    :unpin => {
      @unpin("views")
      :unpinned
    }
  }
}

// One counter as SPEC.md describes it, with no shards to keep.
data Model { counted: Map<Id, Amount> = Map(), shard_count: Int = 1, is_pinned: Bool = false }

fn Model.run(edit self, step: Step) -> Answer {
  total = @counted.values().sum(amount => i128(amount.value))
  match step {
    :add(id, amount) => {
      if @counted.get(id) is some(first) {
        return :added(if first == amount { :duplicate } else { :refused(:id_reused) })
      }

      if total + i128(amount.value) > 18_446_744_073_709_551_615 {
        return :added(:refused(:overflow))
      }

      @counted[id] = amount
      :added(:counted)
    }
    :read => :reading(Reading { total: u64(total), shard_count: @shard_count })
    :resize(count, cause) => {
      if @is_pinned and cause is :rate { return :kept(:pinned) }
      if count < 1 or count > 4 { return :kept(:bad_count) }
      if cause is :pin { @is_pinned = true }
      :resized(replace(edit @shard_count, count), count)
    }
    :unpin => {
      @is_pinned = false
      :unpinned
    }
  }
}

fn expect_some_order(scripts: [List<Step>]) {
  counters = new_counters()
  histories = simulate(
    only: [],
    () => cores.map(List.filled_by(scripts.size, core => core), core => {
      scripts[core].map(
        step => concurrency_check.call(step, Timing {}, each => counters.run(each, core))
      )
    }),
  )

  calls = concurrency_check.merge(histories)
  expect calls.all(call => call.result is not none)
  expect concurrency_check.find_violation(Model {}, calls, (model, call) => {
    call.result == model.run(call.request)
  }) is none
}

test "any steps on three cores fit some sequential order" (
  first: Steps,
  second: Steps,
  third: Steps,
) {
  expect_some_order([first, second, third])
}

test "resends, reads and resizes that race at the limit fit some sequential order" {
  expect_some_order([
    [:add(:a, :half), :resize(4, :rate), :add(:c, :one), :resize(1, :rate), :read],
    [:add(:a, :half), :add(:b, :under_half), :read, :read],
    [:read, :add(:b, :under_half), :add(:d, :half), :resize(3, :rate), :read],
  ])
}

test "a pin that races with a resize by rate is never undone by it" {
  expect_some_order([
    [:resize(3, :pin), :read, :unpin, :resize(1, :pin), :read],
    [:resize(4, :rate), :resize(1, :rate), :resize(2, :rate), :read],
  ])
}

// What the clients know: the amounts that they've sent, and those that were acknowledged.
type Tally { sent: Map<Text, u64> = Map(), acknowledged: Map<Text, u64> = Map() }

locked port Clients = Tally { send, acknowledge, allows }

fn Tally.send(edit self, id: Str, amount: u64) { @sent[id] = amount }

fn Tally.acknowledge(edit self, id: Str) { @acknowledged[id] = @sent[id] }

// Each amount is a different bit, so a total shows exactly which increments it holds. It must hold
// all that were acknowledged, and beyond those only ones that still await their answers.
fn Tally.allows(self, total: u64) -> Bool {
  acknowledged = @acknowledged.values().sum()
  (total & acknowledged) == acknowledged and (total & ~@sent.values().sum()) == 0
}

test "at every step of a split or a merge, the total is what was acknowledged"
    with Clients = Tally {} {
  counters = new_counters()
  sim.always(
    () => Clients.allows(counters.shard_values().sum()),
    () => {
      _ = simulate(only: [], () => cores.map([0, 1, 2, 3], core => {
        if core == 0 {
          for count in [4, 2, 3, 1] { _ = counters.resize("views", count, :rate) }
          return
        }

        // Each core shares an increment with the next. A bit is skipped, where a double would show.
        for number in core..core + 2 {
          amount = u64(1) << (2 * number)
          Clients.send("r{number}", amount)
          expect counters.add(views("r{number}", amount), core) is :counted | :duplicate
          Clients.acknowledge("r{number}")
        }
      }))
    },
  )

  expect counters.read("views") == Reading { total: 0b1_0101_0100, shard_count: 1 }
}
