// Watches each counter's rate, and splits or merges it as the policy says.
import tasks
import ./counters { Counters }
import ./journal { Journal }
import ./policy { Cooling, Policy }
import ./stripes { Route, Stripes }

const period = 1s

// Takes the counters that were cooling before this interval, and returns those that are after it.
fn rebalance(
  counters: Counters,
  policy: Policy,
  take traffic: Map<Text, Int>,
  interval: Duration,
  was_cooling: Map<Text, Cooling>,
) -> Map<Text, Cooling> {
  routes = counters.routes()

  // A split counter that has gone silent still has to be merged.
  for name, _ in routes { _ = traffic.get_or_insert(name, 0) }

  var cooling = Map<Text, Cooling>()
  for name, increments in traffic {
    route = routes.get(name) else Route {}
    if route.is_pinned { continue }
    rate = increments * 1000 / interval.ms()
    match policy.plan(route.shard_count, rate, interval, was_cooling.get(name) else Cooling {}) {
      :keep => {}
      :wait(longer) => cooling[name] = longer
      :resize(count) => {
        change = counters.resize(name, count, :rate) catch reason {
          match reason {
            :pinned => continue  // An operator got there first.
            :full => continue    // It's tried again in the next interval.
            :bad_count => panic("a plan stays within the ceiling")
          }
        }

        journal.record(change)
      }
    }
  }

  cooling
}

// Returns once it's canceled.
pub fn run(counters: Counters, policy: Policy) {
  // Ids are forgotten as of a time that has really come.
  claim before Stripes.forget_expired(_, now) { Clock.monotonic returned now }

  // It never pins, so it can't resize a pinned counter either.
  claim before Counters.resize(_, _, count, cause) {
    cause is :rate and 1 <= count <= policy.ceiling
  }

  var cooling = Map<Text, Cooling>(), since = Clock.monotonic()
  while tasks.sleep(period) is :woke {
    now = Clock.monotonic()
    interval = now - replace(edit since, now)
    traffic = counters.take_traffic()
    Journal.add_traffic(traffic, interval)
    cooling = rebalance(counters, policy, traffic, interval, cooling)
    counters.sweep(now)
  }
}
