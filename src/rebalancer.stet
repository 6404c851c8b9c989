// Watches each counter's rate, and splits or merges it as the policy says.
import tasks
import ./counters { Counters }
import ./journal { Journal }
import ./policy { Cooling, Policy }
import ./stripes { Stripes }

const period = 1s

// The counters that are cooling, from one look to the next.
pub locked port CoolDowns = CoolingCounters { exchange, forget }

pub type CoolingCounters { by_name: Map<Text, Cooling> = Map() }

pub fn new() -> CoolingCounters { CoolingCounters {} }

fn CoolingCounters.exchange(edit self, take next: Map<Text, Cooling>) -> Map<Text, Cooling> {
  replace(edit @by_name, next)
}

// The next counter of a name that's removed mustn't inherit its cool-down.
fn CoolingCounters.forget(edit self, name: Str) { @by_name.swap_remove(name) }

// Takes the counters that were cooling before this interval, and returns those that are after it.
fn rebalance(
  counters: Counters,
  policy: Policy,
  interval: Duration,
  was_cooling: Map<Text, Cooling>,
) -> Map<Text, Cooling> {
  var cooling = Map<Text, Cooling>()

  // This includes a split counter that has gone silent, which still has to be merged.
  counters.each_active((name, route, increments) => {
    if route.is_pinned { return }
    rate = increments * 1000 / interval.ms()
    match policy.plan(route.shard_count, rate, interval, was_cooling.get(name) else Cooling {}) {
      :keep => {}
      :wait(longer) => cooling[name] = longer
      :resize(count) => {
        change = counters.resize(name, count, :rate) catch reason {
          match reason {
            :pinned => return  // An operator got there first.
            :full => return    // It's tried again in the next interval.
            :bad_count => panic("a plan stays within the ceiling")
          }
        }

        journal.record(change)
      }
    }
  })

  cooling
}

// Returns once it's canceled.
pub fn run(counters: Counters, policy: Policy) {
  // Ids are forgotten as of a time that has really come.
  claim before Stripes.forget_expired(_, now) { Clock.monotonic returned now }

  // It never pins, so it can't resize a pinned counter either.
  claim before Counters.resize(_, _, count, cause) {
    cause is :rate and 1 <= count <= policy.ceiling
  }

  var since = Clock.monotonic()
  while tasks.sleep(period) is :woke {
    now = Clock.monotonic()
    interval = now - replace(edit since, now)
    counters.end_interval(ends_stretch: Journal.add_interval(interval))
    was_cooling = CoolDowns.exchange(Map())
    _ = CoolDowns.exchange(rebalance(counters, policy, interval, was_cooling))
    counters.sweep(now)
  }
}
