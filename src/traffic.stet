// Counts increments, whatever their amounts, for the rebalancer's rates and the operators' report.

const listed_names = 10

// What one shard has counted lately. An interval is the time between two of the rebalancer's looks,
// and a stretch is about a minute of them. The report covers the current stretch and the previous.
pub data Traffic {
  pending: Int = 0,   // in the interval that's under way
  latest: Int = 0,    // in the last whole interval
  current: Int = 0,   // in the current stretch's whole intervals
  previous: Int = 0,  // in the previous stretch
}

pub const one_increment: Traffic = Traffic { pending: 1 }

// This runs in `atomic` blocks, where a panic would lose every total. So a count stops at the
// largest Int, which would take centuries to reach.
pub fn Traffic.add(edit self, more: Traffic) {
  @pending = @pending.saturating_add(more.pending)
  @latest = @latest.saturating_add(more.latest)
  @current = @current.saturating_add(more.current)
  @previous = @previous.saturating_add(more.previous)
}

pub fn Traffic.end_interval(edit self, ends_stretch: Bool) {
  @latest = replace(edit @pending, 0)
  @current += @latest
  if ends_stretch { @previous = replace(edit @current, 0) }
}

pub fn Traffic.reported(self) -> Int { @previous + @current }

pub data Busy { name: Text, increments: Int }

// The busiest name comes first, and a tie goes by name.
fn Busy.is_before(self, name: Str, increments: Int) -> Bool {
  (-@increments, @name[..]) < (-increments, name)
}

// Puts the name in its place, if it had any increments and is among the busiest.
pub fn rank(edit top: List<Busy>, name: Str, increments: Int) {
  if increments == 0 { return }
  if top.get(listed_names - 1) is some(last) and last.is_before(name, increments) { return }
  place = top.partition_point(other => other.is_before(name, increments))
  top.insert(place, Busy { name, increments })
  top.truncate(listed_names)
}
