import sim
import tasks
import ./billing { Billing }
import ./policy { Policy }
import ./protocol { Increment }

with Stripes = stripes.new(),
  Journal = journal.new(),
  CoolDowns = rebalancer.new(),
  Billing = billing.new(),
  Saves = saves.new()

// The scenario starts half way between two of the rebalancer's looks. Three increments in a second
// split a counter.
fn with_rebalancer(scenario: concurrent fn(Counters)) {
  counters = Counters.new(ceiling: 4, id_window: 1h, max_counters: 15)
  tasks.cancel_when(
    () => {
      sim.sleep(500ms)
      scenario(counters)
    },
    () => tasks.cancel_when(
      () => rebalancer.run(counters, Policy { ceiling: 4, split_rate: 2, cool_down: 2s }),
      () => billing.run(counters),
    ),
  )
}

fn count(counters: Counters, id: Str, name: Str, core: Size = 0) {
  expect counters.add(Increment { id, name, amount: 7 }, core) == :counted
}

fn busy_lines(counters: Counters) -> List<Text> {
  report(counters).lines().filter(line => line.starts_with("busy")).map(line => copy line)
}

test "traffic stays in the report for one to two minutes" {
  with_rebalancer(counters => {
    for turn in 0..5 { count(counters, "early{turn}", "early") }
    for second in 0..119 {
      count(counters, "steady{second}", "steady")
      sim.sleep(1s)
    }

    expect busy_lines(counters) == ["busy steady 119 in 119s", "busy early 5 in 119s"]
    sim.sleep(1s)
    expect busy_lines(counters) == ["busy steady 59 in 60s"]
  })
}

// There are more names than the report lists, and the first few are often split.
type Name = Int where 0 <= it < 15
type HotName = Int where 0 <= it < 3
type Core = Int where 0 <= it < 4
type Count = Int where 1 <= it <= 4
type Steps = List<Step> where it.size <= 12

type Step =
  | add(List<Name>, Core)
  | add_on_every_core(HotName)
  | pin(HotName, Count)
  | unpin(HotName)
  | remove(HotName)
  | wait(Pause)

table Pause | seconds: Int {
  second    | 1
  stretch   | 59
}

// The report as README.md describes it, from the name and the second of every increment.
fn expected_busy_lines(counted: [(Text, Int)], now: Int) -> List<Text> {
  start = max(now / 60 - 1, 0) * 60
  var totals = Map<Text, Int>()
  for (name, second) in counted {
    if start <= second < now { totals.increment(name) }
  }

  sorted = totals.keys().sorted().sorted_by(name => -totals[name])
  sorted.first_items(10).map(name => "busy {name} {totals[name]} in {now - start}s")
}

fn expect_exact_reports(steps: [Step]) {
  with_rebalancer(counters => {
    var counted = List<(Text, Int)>(), now = 0, id_count = 0
    for step in steps + [:wait(:second)] {
      var sent = List<(Name, Size)>()
      match step {
        :add(names, core) => for name in names { sent.push((name, core)) }
        :add_on_every_core(name) => for core in 0..4 { sent.push((name, core)) }
        :pin(name, count) => expect pin("n{name}", count, "ann", counters) == "ok\n"
        :unpin(name) => counters.unpin("n{name}")
        :remove(name) => {
          _ = remove("n{name}", "ann", counters)
          counted.retain(((each, _)) => each != "n{name}")
        }
        :wait(pause) => {
          sim.sleep(pause.seconds * 1s)
          now += pause.seconds
        }
      }

      for (name, core) in sent {
        id_count += 1
        count(counters, "r{id_count}", "n{name}", core)
        counted.push(("n{name}", now))
      }

      expect busy_lines(counters) == expected_busy_lines(counted, now)
    }
  })
}

test "the busiest names are the first ten of a full sort, whatever is split, merged or removed" (
  steps: Steps,
) {
  expect_exact_reports(steps)
}

test "a merge keeps the traffic of this second, this minute and the last" {
  expect_exact_reports([
    :pin(0, 4),
    :add_on_every_core(0),
    :wait(:stretch),
    :wait(:second),
    :add_on_every_core(0),
    :wait(:second),
    :add_on_every_core(0),
    :pin(0, each(1, 2, 3)),
    :unpin(0),
    :wait(:stretch),
    :wait(:stretch),
  ])
}

test "a split counter is ranked by all its shards, though no one of them is busy" {
  others = List<Name>.filled_by(12, number => number + 3)
  expect_exact_reports([:pin(0, 4), :add_on_every_core(0), :add(others + others, 0)])
}
