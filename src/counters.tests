import concurrency_check { Call, Timing }
import runtime
import sim
import ./shards { max_total }

with Stripes = stripes.new()

fn new_counters() -> Counters { Counters.new(ceiling: 4, id_window: 1h, max_counters: 2) }

fn views(id: Str, amount: u64) -> Increment { Increment { id, name: "views", amount } }

fn Counters.shard_values(self) -> List<u64> {
  @row("views").filter_map(stripe => Stripes.shard(stripe, "views")?.value)
}

// Removes the counter.
fn Counters.take_total(self, name: Str) -> u64? { @remove(name, "ann", bill_id: name)?.total }

// Ends an interval, and returns what the rebalancer would be told of it.
fn Counters.next_traffic(self) -> Map<Text, Int> {
  @end_interval(ends_stretch: false)
  var visited = Map<Text, Int>()
  @each_active((name, _, increments) => { expect visited.put(name, increments) is none })
  visited
}

test "each core adds to its own shard of a split counter, and a merge adds them up" {
  counters = new_counters()
  expect counters.add(views("first", 100), core: 3) == :counted
  _ = counters.resize("views", 4, :rate)
  for core in 0..5 {
    expect counters.add(views("r{core}", u64(core) + 1), core) == :counted
  }

  expect counters.shard_values() == [106, 2, 3, 4]
  expect counters.read("views") == Reading { total: 115, shard_count: 4 }

  _ = counters.resize("views", 1, :rate)
  expect counters.add(views("last", 1), core: 3) == :counted
  expect counters.shard_values() == [116]
}

test "a counter's traffic is what all its shards counted, without resends or refusals" {
  counters = new_counters()
  expect counters.add(views("first", 100), core: 0) == :counted
  _ = counters.resize("views", 4, :rate)
  for core in 0..4 { expect counters.add(views("r{core}", 100), core) == :counted }
  expect counters.add(views("r0", 100), core: 1) == :duplicate
  expect counters.add(views("huge", max_total), core: 1) == :refused(:overflow)
  expect counters.next_traffic() == Map.of_pairs([("views", 5)])
  expect counters.next_traffic() == Map.of_pairs([("views", 0)])
  _ = counters.resize("views", 1, :rate)
  expect counters.next_traffic().is_empty()
}

test "an id is remembered across a split and a merge" {
  counters = new_counters()
  expect counters.add(views("r1", 5), core: 0) == :counted
  for count in [4, 2, 1] {
    _ = counters.resize("views", count, :rate)
    expect counters.add(views("r1", 5), core: count - 1) == :duplicate
    expect counters.read("views") == Reading { total: 5, shard_count: count }
  }
}

// An increment is counted by the whole counter if its name is new or its shard lacks room, and
// otherwise by one shard.
type Way = new_name | only_shard | one_of_four_shards | shard_without_room

test "an id is remembered for exactly its window, whichever way it was counted" {
  counters = new_counters()
  way = each(Way.all)
  if way != :new_name {
    _ = counters.resize("views", if way == :only_shard { 1 } else { 4 }, :rate)
  }

  amount = if way == :shard_without_room { max_total / 3 } else { 5 }
  expect counters.add(views("r1", amount), core: 1) == :counted

  sim.sleep(1h - 1ms)
  expect counters.add(views("r1", amount), core: 2) == :duplicate
  expect counters.read("views").total == amount

  // That resend didn't extend the window.
  sim.sleep(1ms)
  expect counters.add(views("r1", amount), core: 2) == :counted
  expect counters.read("views").total == 2 * amount
}

test "a shard that lacks room uses the others', up to the limit" {
  counters = new_counters()
  _ = counters.resize("views", 4, :rate)
  expect counters.add(views("r1", max_total - 2), core: 1) == :counted
  expect counters.add(views("r2", 3), core: 2) == :refused(:overflow)
  expect counters.add(views("r3", 2), core: 3) == :counted
  expect counters.add(views("r4", 1), core: each(0..4)) == :refused(:overflow)
  expect counters.read("views") == Reading { total: max_total, shard_count: 4 }
}

test "counters whose rows overlap keep their own totals" {
  counters = Counters.new(ceiling: 64, id_window: 1h, max_counters: 2)
  for name in ["a", "bb"] { _ = counters.resize(name, 64, :rate) }
  for core in 0..64 {
    for name in ["a", "bb"] {
      increment = Increment { id: "{name}{core}", name, amount: u64(name.size) }
      expect counters.add(increment, core) == :counted
    }
  }

  expect counters.read("a").total == 64 and counters.read("bb").total == 128
  expect counters.next_traffic() == Map.of_pairs([("a", 64), ("bb", 64)])
}

test "when memory is short, resends, reads and merges still work" {
  counters = new_counters()
  _ = counters.resize("views", 2, :rate)
  expect counters.add(views("r1", 5), core: 1) == :counted

  runtime.simulate_memory_shortage(true)
  expect counters.add(views("r1", 5), core: 0) == :duplicate
  expect counters.add(views("r2", 1), core: 0) == :refused(:full)
  expect counters.resize("views", 4, :rate) fails :full
  _ = counters.resize("views", 1, :rate)
  expect counters.read("views") == Reading { total: 5, shard_count: 1 }

  runtime.simulate_memory_shortage(false)
  expect counters.add(views("r2", 1), core: 0) == :counted
}

test "when memory is short, a pin is refused just if it would store more" {
  counters = new_counters()
  _ = counters.resize("views", 3, :rate)
  _ = counters.resize("likes", 1, :rate)

  runtime.simulate_memory_shortage(true)
  expect counters.resize("likes", 1, :pin) fails :full
  expect counters.resize("views", 4, :pin) fails :full
  expect counters.routes() == Map.of_pairs([("views", Route { shard_count: 3 })])
  for count in [3, 2, 1, 1] { expect counters.resize("views", count, :pin).to == count }
  counters.unpin("views")
  expect counters.routes().is_empty()
}

test "when memory is short, an id is still remembered for exactly its window" {
  counters = new_counters()
  expect counters.add(views("r1", 5), core: 0) == :counted
  runtime.simulate_memory_shortage(true)
  sim.sleep(1h - 1ms)
  expect counters.add(views("r1", 5), core: 0) == :duplicate
  expect counters.add(views("r1", 6), core: 0) == :refused(:id_reused)
  sim.sleep(1ms)
  expect counters.add(views("r1", 5), core: 0) == :refused(:full)
}

test "cores that race to make counters get just as many as the quota allows" {
  counters = new_counters()
  names = ["a", "b", "c", "d"]
  outcomes = simulate(only: [], () => {
    cores.map(names, name => counters.add(Increment { id: name, name, amount: 1 }, core: 0))
  })

  expect outcomes.count(outcome => outcome == :counted) == 2
  for index, name in names {
    expect (outcomes[index], counters.read(name).total) is (:counted, 1) | (:refused(:full), 0)
  }
}

test "traffic is neither lost nor doubled while increments race with intervals and resizes" {
  counters = new_counters()
  _ = counters.resize("views", 4, :rate)
  seen = simulate(only: [], () => cores.map([0, 1, 2], core => {
    var increments = 0
    if core == 0 {
      for count in [2, 4, 1] {
        increments += counters.next_traffic().get("views") else 0
        _ = counters.resize("views", count, :rate)
      }
    } else {
      // Among four shards, none has room for the large amount, so the whole counter takes it.
      for turn, amount in [1, max_total / 3, 1] {
        expect counters.add(views("r{core}-{turn}", amount), core) == :counted
      }
    }

    increments
  }))

  expect seen.sum() + (counters.next_traffic().get("views") else 0) == 6
  expect counters.busiest() == [Busy { name: "views", increments: 6 }]
}

test "a removal leaves nothing of a whole, split or pinned counter, and frees just its place" {
  counters = new_counters()
  for name in ["views", "likes"] { _ = counters.resize(name, 1, :rate) }
  _ = counters.resize("views", each(1, 4), each(Cause.all))
  for core in 0..4 { expect counters.add(views("r{core}", 3), core) == :counted }
  expect counters.add(Increment { id: "like", name: "likes", amount: 1 }, core: 0) == :counted
  counters.end_interval(ends_stretch: false)

  runtime.simulate_memory_shortage(true)
  expect counters.take_total("views") == 12
  expect counters.take_total("views") is none and counters.take_total("unused") is none
  runtime.simulate_memory_shortage(false)

  expect counters.shard_values().is_empty() and counters.routes().is_empty()
  expect counters.busiest() == [Busy { name: "likes", increments: 1 }]
  expect counters.read("likes") == Reading { total: 1, shard_count: 1 }
  _ = counters.resize("third", 1, :pin)
  expect counters.add(views("late", 1), core: 0) == :refused(:full)
}

test "a resend after a removal is a duplicate, and makes no counter" {
  counters = new_counters()
  expect counters.add(views("r1", 5), core: 0) == :counted
  expect counters.take_total("views") == 5
  expect counters.add(views("r1", 5), core: 1) == :duplicate
  expect counters.add(views("r1", 6), core: 1) == :refused(:id_reused)
  expect counters.take_total("views") is none
}

// There are few ids and names, so that cores often race with the same one. Two halves overflow.
type Id = a | b | c | d
type Name = views | likes
type Count = Int where 0 <= it <= 5
type Steps = List<Step> where it.size <= 5

// A window lasts for two ticks of the clock. A sweep is the rebalancer's, of expired ids.
type Step =
  | add(Id, Name, Amount)
  | read(Name)
  | resize(Name, Count, Cause)
  | unpin(Name)
  | remove(Name)
  | tick
  | sweep

type Answer =
  | added(Outcome)
  | reading(Reading)
  | resized(from: Int, to: Int)
  | kept(ResizeError)
  | removed(total: u64?)
  | done

table Amount | value: u64 {
  one        | 1
  half       | 9_223_372_036_854_775_808
  under_half | 9_223_372_036_854_775_807
}

// Time passes only at a tick, which one core can make in the middle of another's step.
locked type TickingClock { now: MonotonicTime }

port Ticks {
  tick()
}

TickingClock is Ticks {
  fn tick(edit self) { @now += 30m }
}

TickingClock is Clock {
  forward now, monotonic_micros
  fn monotonic(self) -> MonotonicTime { @now }
}

fn Counters.run(self, step: Step, core: Size) -> Answer {
  match step {
    :add(id, name, amount) => {
      return :added(@add(Increment { id: id.name, name: name.name, amount: amount.value }, core))
    }
    :read(name) => return :reading(@read(name.name))
    :resize(name, count, cause) => {
      change = @resize(name.name, count, cause) catch reason { return :kept(reason) }
      return :resized(change.from, change.to)
    }
    :unpin(name) => @unpin(name.name)
    :remove(name) => return :removed(@take_total(name.name))
    :tick => Ticks.tick()
    :sweep => @sweep(Clock.monotonic())
  }

  :done
}

// The service as SPEC.md describes it, with no shards to keep, and nothing ever forgotten. A name
// has a counter just when it has settings.
data Model { counted: List<Counted> = [], settings: Map<Name, Settings> = Map(), ticks: Int = 0 }
data Counted { id: Id, name: Name, amount: Amount, tick: Int, is_removed: Bool = false }
data Settings { shard_count: Int = 1, is_pinned: Bool = false }

fn Model.total(self, name: Name) -> i128 {
  @counted.sum(each => if each.name == name and not each.is_removed {
    i128(each.amount.value)
  } else {
    0
  })
}

fn Model.add(edit self, id: Id, name: Name, amount: Amount) -> Outcome {
  if @counted.first_where(each => each.id == id and @ticks - each.tick < 2) is some(first) {
    return if first.name == name and first.amount == amount {
      :duplicate
    } else {
      :refused(:id_reused)
    }
  }

  if @total(name) + i128(amount.value) > 18_446_744_073_709_551_615 { return :refused(:overflow) }
  @counted.push(Counted { id, name, amount, tick: @ticks })
  _ = @settings.get_or_insert(name, Settings {})
  :counted
}

fn Model.remove(edit self, name: Name) -> u64? {
  _ = try @settings.swap_remove(name)
  total = u64(@total(name))
  for edit each in @counted {
    if each.name == name { each.is_removed = true }
  }

  total
}

fn Model.run(edit self, step: Step) -> Answer {
  match step {
    :add(id, name, amount) => return :added(@add(id, name, amount))
    :read(name) => {
      shard_count = @settings.get(name)?.shard_count else 1
      return :reading(Reading { total: u64(@total(name)), shard_count })
    }
    :resize(name, count, cause) => {
      if @settings.get(name)?.is_pinned == true and cause is :rate { return :kept(:pinned) }
      if count < 1 or count > 4 { return :kept(:bad_count) }
      edit settings = @settings.get_or_insert(name, Settings {})
      if cause is :pin { settings.is_pinned = true }
      return :resized(replace(edit settings.shard_count, count), count)
    }
    :unpin(name) => if edit @settings.get(name) is some(settings) { settings.is_pinned = false }
    :remove(name) => return :removed(@remove(name))
    :tick => @ticks += 1
    :sweep => {}
  }

  :done
}

fn Counters.record(self, script: [Step], core: Size) -> List<Call<Step, Answer>> {
  script.map(step => concurrency_check.call(step, Timing {}, each => @run(each, core)))
}

// Runs `setup`, then each script on a core of its own, and then reads the totals.
fn expect_some_order(scripts: [List<Step>], setup: [Step] = []) {
  counters = new_counters()
  histories = with Clock, Ticks = TickingClock { now: Clock.monotonic() } {
    before = counters.record(setup, 0)
    during = simulate(only: [], () => {
      cores.map(
        List.filled_by(scripts.size, core => core),
        core => counters.record(scripts[core], core),
      )
    })

    during + [before, counters.record([:read(:views), :read(:likes)], 0)]
  }

  calls = concurrency_check.merge(histories)
  expect calls.all(call => call.result is not none)
  expect concurrency_check.find_violation(Model {}, calls, (model, call) => {
    call.result == model.run(call.request)
  }) is none

  // No answer shows a wrong route, which would only send increments to the wrong shards.
  for name in ["views", "likes"] {
    route = Stripes.route(any_stripe, name)
    expect route.shard_count == counters.read(name).shard_count
    for stripe in 0..stripe_count { expect Stripes.route(stripe, name) == route }
  }
}

test "any steps on three cores fit some sequential order" (
  first: Steps,
  second: Steps,
  third: Steps,
) {
  expect_some_order([first, second, third])
}

test "resends, reads and resizes that race at the limit fit some sequential order" {
  expect_some_order([
    [
      :add(:a, :views, :half),
      :resize(:views, 4, :rate),
      :add(:c, :views, :one),
      :resize(:views, 1, :rate),
      :read(:views),
    ],
    [:add(:a, :views, :half), :add(:b, :views, :under_half), :read(:views), :read(:views)],
    [
      :read(:views),
      :add(:b, :views, :under_half),
      :add(:d, :views, :half),
      :resize(:views, 3, :rate),
      :read(:views),
    ],
  ])
}

test "a pin that races with a resize by rate is never undone by it" {
  expect_some_order([
    [
      :resize(:views, 3, :pin),
      :read(:views),
      :unpin(:views),
      :resize(:views, 1, :pin),
      :read(:views),
    ],
    [
      :resize(:views, 4, :rate),
      :resize(:views, 1, :rate),
      :resize(:views, 2, :rate),
      :read(:views),
    ],
  ])
}

test "an unpin that races with a pin doesn't bring back the old route" {
  expect_some_order([[:unpin(:views), :unpin(:views)], [:resize(:views, 4, :pin)]], setup: [
    :resize(:views, 2, :pin),
  ])
}

test "an increment that races with a removal is in its total or the next counter's, just once" {
  expect_some_order(
    [
      [:remove(:views), :read(:views), :remove(:views)],
      [:add(:a, :views, :one), :add(:b, :views, :under_half), :add(:c, :views, :one)],
      [:add(:b, :views, :under_half), :add(:d, :likes, :one), :remove(:views)],
    ],
    setup: [:resize(:views, each(1, 4), :pin), :add(:a, :views, :one)],
  )
}

// With no names, both copies go to the whole counter. With both, each goes to one shard.
test "one id that races with two names is counted for just one of them" {
  existing: List<Name> = each([], [:views], [:views, :likes])
  expect_some_order(
    [
      [:add(:a, :views, :one), :add(:b, :likes, :one), :read(:likes)],
      [:add(:a, :likes, :one), :add(:b, :views, :one), :read(:views)],
      [:add(:a, :views, :one), :add(:b, :views, :one)],
    ],
    setup: existing.map(name => :resize(name, 4, :rate)),
  )
}

test "resends that race with the end of their window are counted once in the next" {
  // A shard has room for one, and only the whole counter has room for the other.
  resend = Step.add(:a, :views, each(Amount.one, :under_half))
  expect_some_order(
    [[resend, resend], [resend, :read(:views), resend], [:tick, :sweep, resend]],
    setup: [:resize(:views, 4, :rate), resend, :tick],
  )
}

test "a window starts when its id is counted, however long that was held up" {
  send = Step.add(:a, :views, :one)
  expect_some_order(
    [[send, :tick, send], [:tick, :read(:views)], [:tick, :read(:views)]],
    setup: each([], [Step.resize(:views, 4, :rate)]),
  )
}

// What the clients know: the amounts that they've sent, and those that were acknowledged.
type Tally { sent: Map<Text, u64> = Map(), acknowledged: Map<Text, u64> = Map() }

locked port Clients = Tally { send, acknowledge, allows }

fn Tally.send(edit self, id: Str, amount: u64) { @sent[id] = amount }

fn Tally.acknowledge(edit self, id: Str) { @acknowledged[id] = @sent[id] }

// Each amount is a different bit, so a total shows exactly which increments it holds. It must hold
// all that were acknowledged, and beyond those only ones that still await their answers.
fn Tally.allows(self, total: u64) -> Bool {
  acknowledged = @acknowledged.values().sum()
  (total & acknowledged) == acknowledged and (total & ~@sent.values().sum()) == 0
}

test "at every step of a split or a merge, the total is what was acknowledged"
    with Clients = Tally {} {
  counters = new_counters()
  sim.always(
    () => Clients.allows(counters.shard_values().sum()),
    () => {
      _ = simulate(only: [], () => cores.map([0, 1, 2, 3], core => {
        if core == 0 {
          for count in [4, 2, 3, 1] { _ = counters.resize("views", count, :rate) }
          return
        }

        // Each core shares an increment with the next. A bit is skipped, where a double would show.
        for number in core..core + 2 {
          amount = u64(1) << (2 * number)
          Clients.send("r{number}", amount)
          expect counters.add(views("r{number}", amount), core) is :counted | :duplicate
          Clients.acknowledge("r{number}")
        }
      }))
    },
  )

  expect counters.read("views") == Reading { total: 0b1_0101_0100, shard_count: 1 }
}

test "nothing is kept for saving unless that was asked for" {
  counters = new_counters()
  expect counters.add(views("r1", 5), core: 0) == :counted
  _ = counters.resize("views", 2, :pin)
  expect counters.take_changes() == Snapshot {}
}

test "the changes are the new ids, and the counters that were added to, pinned or unpinned"
    with Stripes = stripes.new(is_saving: true) {
  counters = new_counters()
  expect counters.add(views("r1", 5), core: 0) == :counted
  _ = counters.resize("views", 4, :rate)
  expect counters.add(views("r2", 7), core: 3) == :counted
  _ = counters.resize("likes", 3, :pin)
  changes = counters.take_changes()
  expect changes.ids.map(((id, receipt)) => "{id} {receipt.amount}").sorted() == ["r1 5", "r2 7"]
  expect changes.counters.sorted_by(state => state.total)
    == [CounterState { name: "likes", total: 0, pin: 3 }, CounterState { name: "views", total: 12 }]

  expect counters.add(views("r1", 5), core: 0) == :duplicate
  _ = counters.resize("views", 1, :rate)
  for name in ["likes", "unused"] { counters.unpin(name) }
  expect counters.take_changes()
    == Snapshot { counters: [CounterState { name: "likes", total: 0 }] }
}

test "a removed counter is among the changes as that, unless its name has been used again"
    with Stripes = stripes.new(is_saving: true) {
  counters = new_counters()
  expect counters.add(views("r1", 5), core: 0) == :counted
  _ = counters.resize("likes", 3, :pin)
  if each(false, true) { _ = counters.take_changes() }
  expect counters.take_total("views") == 5 and counters.take_total("likes") == 0
  expect counters.add(views("r2", 2), core: 0) == :counted
  changes = counters.take_changes()
  expect changes.counters == [CounterState { name: "views", total: 2 }]
  expect changes.removed == ["likes"]

  expect counters.take_total("likes") is none and counters.take_changes() == Snapshot {}
}

test "a removal and its bill are taken together, and the bill stays until it's dropped"
    with Stripes = stripes.new(is_saving: true) {
  counters = new_counters()
  expect counters.add(views("r1", 5), core: 0) == :counted
  taken = simulate(only: [], () => cores.map([true, false], is_operator => {
    if not is_operator { return List.filled_by(2, _ => counters.take_changes()) }
    _ = counters.remove("views", "ann", bill_id: "b1")
    []
  }))

  bill = Bill { id: "b1", name: "views", total: 5, operator: "ann" }
  for changes in taken[1] + [counters.take_changes()] {
    expect changes.unlogged_bills == if changes.removed.is_empty() { none } else { [bill] }
  }

  expect counters.unlogged_bills() == [bill]
  counters.drop_bill("b1")
  expect counters.take_changes() == Snapshot { unlogged_bills: [] }
}

test "changes that are taken while cores race have totals of just the ids so far"
    with Stripes = stripes.new(is_saving: true) {
  counters = new_counters()
  _ = counters.resize("views", 4, :rate)
  taken = simulate(only: [], () => cores.map([0, 1, 2], core => {
    if core == 0 { return List.filled_by(3, _ => counters.take_changes()) }
    for turn in 0..2 {
      expect counters.add(views("r{core}-{turn}", u64(1) << (2 * core + turn)), core) == :counted
    }

    []
  }))

  var total: u64 = 0
  for changes in taken[0] + [counters.take_changes()] {
    for (_, receipt) in changes.ids { total += receipt.amount }
    expect changes.counters.map(state => state.total)
      == if changes.ids.is_empty() { [] } else { [total] }
  }

  expect total == 0b11_1100
}

test "a restored counter has its total and its pin, and counts once toward the quota" {
  counters = new_counters()
  for total in [u64(3), max_total - 1] { counters.restore(CounterState { name: "views", total }) }
  counters.restore(CounterState { name: "views", total: max_total - 1, pin: 4 })
  expect counters.restore(CounterState { name: "likes", total: 0, pin: 5 }) fails :bad_count
  expect counters.read("views") == Reading { total: max_total - 1, shard_count: 4 }
  expect counters.resize("views", 1, :rate) fails :pinned
  expect counters.next_traffic() == Map.of_pairs([("views", 0)])
  expect counters.add(views("r1", 2), core: 1) == :refused(:overflow)

  _ = counters.resize("likes", 1, :pin)
  expect counters.resize("third", 1, :pin) fails :full
  counters.restore(CounterState { name: "third", total: 9 })
  expect counters.read("third") == Reading { total: 9, shard_count: 1 }
}

test "a restored removal frees its place once, and isn't saved again"
    with Stripes = stripes.new(is_saving: true) {
  counters = new_counters()
  for name in ["views", "likes"] { counters.restore(CounterState { name, total: 3 }) }
  for name in ["views", "views", "unused"] { counters.restore_removal(name) }
  expect counters.take_changes() == Snapshot {}
  expect counters.read("views").total == 0 and counters.read("likes").total == 3
  _ = counters.resize("third", 1, :pin)
  expect counters.resize("views", 1, :pin) fails :full
}

test "a part never has a counter as its removal left it" {
  counters = new_counters()
  expect counters.add(views("r1", 5), core: 0) == :counted
  _ = simulate(only: [], () => cores.map([true, false], is_operator => {
    if is_operator {
      expect counters.take_total("views") == 5
    } else {
      expect counters.each_part(part => part.counters.all(state => state.total == 5))
    }
  }))
}

test "the parts have every counter and id that stays, while others come and go" {
  counters = Counters.new(ceiling: 4, id_window: 10s, max_counters: 10_000)
  names = List.filled_by(6000, number => "n{number}")
  for name in names[..3000] {
    _ = counters.add(Increment { id: name, name, amount: 1 }, core: 0)
  }

  for name in names[..200] { _ = counters.resize(name, 4, :rate) }
  sim.sleep(5s)
  for name in names {
    _ = counters.add(Increment { id: "{name}+", name, amount: 2 }, core: 1)
  }

  var totals = Map<Text, u64>(), ids = Set<Text>(), parts = 0
  moment = each(1, 3)
  expect counters.each_part(part => {
    for state in part.counters { totals[state.name] = state.total }
    for (id, _) in part.ids { ids.add(id) }

    // The first stripe is only partly read, when shards and ids are removed from its tables.
    parts += 1
    if parts == moment {
      for name in names[..200] {
        _ = counters.resize(name, 1, :rate) catch _ { return false }
      }

      counters.sweep(Clock.monotonic() + 6s)
    }

    true
  })

  for number, name in names {
    expect totals.get(name) == (if number < 3000 { 3 } else { 2 }) and ids.has("{name}+")
  }
}
