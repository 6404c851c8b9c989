// Decides how many shards a counter should have. Rates are in increments a second.
import ./shards { ShardCount }

pub type SplitRate = Int where it >= 1
pub data Policy { ceiling: ShardCount, split_rate: SplitRate, cool_down: Duration }

// How long a counter has been cool without a break, and its highest rate in that time.
pub data Cooling { duration: Duration = 0s, peak_rate: Size = 0 }
pub type Plan = keep | wait(Cooling) | resize(ShardCount)

// The fewest shards that keep each at or under the split rate, as far as the ceiling allows.
fn Policy.shards_for(self, rate: Int) -> ShardCount {
  rate.ceil_div(@split_rate).clamp(1, @ceiling)
}

// A split is immediate. A merge waits for the cool-down, and leaves each shard at half of the split
// rate at most, so that a rate near the line doesn't split and merge by turns.
//
// `rate` is for the last `interval`, and `cooling` is from the last plan, if that was to wait.
pub fn Policy.plan(
  self,
  current: ShardCount,
  rate: Size,
  interval: Duration,
  cooling: Cooling,
) -> Plan {
  claim if result is :resize(count) { 1 <= count <= @ceiling and count != current }

  // A counter is split just when its shards are too busy and it may have more.
  claim (result is :resize(count) and count > current)
    == (rate > current * @split_rate and current < @ceiling)

  // A split gives it enough shards, or all that it may have.
  claim if result is :resize(count) and count > current {
    rate <= count * @split_rate or count == @ceiling
  }

  // A merge never comes early, or leaves the counter hot.
  claim if result is :resize(count) and count < current <= @ceiling {
    cooling.duration + interval >= @cool_down
      and 2 * max(rate, cooling.peak_rate) <= count * @split_rate
  }

  // The time and the peak that the next plan goes by are true ones.
  claim if result is :wait(next) {
    next.duration == cooling.duration + interval and next.peak_rate == max(rate, cooling.peak_rate)
  }

  // While fewer shards would do, the cool-down goes on. Starting it again would put off the merge.
  claim if current > 1 and 2 * max(rate, cooling.peak_rate) <= (current - 1) * @split_rate {
    result is not :keep
  }

  // A split counter that has been cool for long enough is made whole.
  claim if current > 1
      and 2 * max(rate, cooling.peak_rate) <= @split_rate
      and cooling.duration + interval >= @cool_down {
    result == :resize(1)
  }

  needed = @shards_for(rate)
  if needed > current { return :resize(needed) }

  cooled = Cooling {
    duration: cooling.duration + interval,
    peak_rate: max(rate, cooling.peak_rate),
  }

  enough = @shards_for(2 * cooled.peak_rate)
  if enough >= current { return :keep }
  if cooled.duration < @cool_down { :wait(cooled) } else { :resize(enough) }
}
