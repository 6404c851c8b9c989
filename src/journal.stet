// Records the splits, the merges and the report's period, for the log and the operators' report.
import logging
import ./counters { Change }
import ./traffic { Busy }

const listed_changes = 20
const stretch_length = 1m

// The cores that serve clients never use this, so writing a long report doesn't hold them up.
pub locked port Journal = History { add_change, add_interval, report }

pub type History {
  splits: Int = 0,
  merges: Int = 0,
  latest_changes: Deque<(Moment, Change)> = Deque(),

  // The lengths of the two stretches that the report covers. It has the last full one too, so that
  // it isn't empty as a new one begins.
  previous: Duration = 0s,
  current: Duration = 0s,
}

pub fn new() -> History { History {} }

fn kind_of(change: Change) -> LogLine {
  if change.is_split() { "split" } else { "merge" }
}

// Does nothing for a change that left the number of shards as it was.
pub fn record(change: Change) {
  if change.from == change.to { return }
  Journal.add_change(Clock.now(), change)
  logging.info(kind_of(change), [
    ("name", "{change.name}"),
    ("from", "{change.from}"),
    ("to", "{change.to}"),
    ("total", "{change.total}"),
    ("cause", "{change.cause.name}"),
  ])
}

fn History.add_change(edit self, time: Moment, change: Change) {
  if change.is_split() { @splits += 1 } else { @merges += 1 }
  @latest_changes.push_back((time, change))
  if @latest_changes.size > listed_changes { @latest_changes.pop_front() }
}

// Returns true if that interval ends the current stretch.
fn History.add_interval(edit self, interval: Duration) -> Bool {
  @current += interval
  if @current < stretch_length { return false }
  @previous = replace(edit @current, 0s)
  true
}

fn History.report(self, busiest: [Busy]) -> Text {
  var text = "splits {@splits}\nmerges {@merges}\n"
  for (time, change) in @latest_changes {
    text.add("{kind_of(change)} {change.name} from {change.from} to {change.to}")
    text.add(" by {change.cause.name} at {time}\n")
  }

  seconds = (@previous + @current).seconds()
  for busy in busiest {
    text.add("busy {busy.name} {busy.increments} in {seconds}s\n")
  }

  text
}
