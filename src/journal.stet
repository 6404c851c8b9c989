// Records the splits, the merges and the traffic, for the log and the operators' report.
import logging
import ./counters { Change }

const listed_changes = 20
const listed_names = 10
const stretch_length = 1m

// The cores that serve clients never use this, so a long report doesn't hold them up.
pub locked port Journal = History { add_change, add_traffic, report }

// How many increments each name had in a stretch of time.
type Stretch { increments: Map<Text, Int> = Map(), length: Duration = 0s }

pub type History {
  splits: Int = 0,
  merges: Int = 0,
  latest_changes: Deque<(Moment, Change)> = Deque(),

  // The last full stretch is kept too, so that the report isn't empty as a new one begins.
  previous: Stretch = Stretch {},
  current: Stretch = Stretch {},
}

pub fn new() -> History { History {} }

fn kind_of(change: Change) -> LogLine {
  if change.is_split() { "split" } else { "merge" }
}

// Does nothing for a change that left the number of shards as it was.
pub fn record(change: Change) {
  if change.from == change.to { return }
  Journal.add_change(Clock.now(), change)
  logging.info(kind_of(change), [
    ("name", "{change.name}"),
    ("from", "{change.from}"),
    ("to", "{change.to}"),
    ("total", "{change.total}"),
    ("cause", "{change.cause.name}"),
  ])
}

fn History.add_change(edit self, time: Moment, change: Change) {
  if change.is_split() { @splits += 1 } else { @merges += 1 }
  @latest_changes.push_back((time, change))
  if @latest_changes.size > listed_changes { @latest_changes.pop_front() }
}

fn History.add_traffic(edit self, traffic: Map<Text, Int>, interval: Duration) {
  for name, increments in traffic { @current.increments.get_or_insert(name, 0) += increments }
  @current.length += interval
  if @current.length >= stretch_length { @previous = replace(edit @current, Stretch {}) }
}

data Busy { name: Text, increments: Int }

// The busiest name comes first, and a tie goes by name.
fn rank(edit top: List<Busy>, name: Str, increments: Int) {
  place = top.partition_point(other => (-other.increments, other.name[..]) < (-increments, name))
  if place == listed_names { return }
  top.insert(place, Busy { name, increments })
  top.truncate(listed_names)
}

fn History.busiest(self) -> List<Busy> {
  var top = List<Busy>()
  for name, increments in @current.increments {
    rank(edit top, name, increments + (@previous.increments.get(name) else 0))
  }

  for name, increments in @previous.increments {
    if not @current.increments.has(name) { rank(edit top, name, increments) }
  }

  top
}

fn History.report(self) -> Text {
  var text = "splits {@splits}\nmerges {@merges}\n"
  for (time, change) in @latest_changes {
    text.add("{kind_of(change)} {change.name} from {change.from} to {change.to}")
    text.add(" by {change.cause.name} at {time}\n")
  }

  seconds = (@previous.length + @current.length).seconds()
  for busy in @busiest() {
    text.add("busy {busy.name} {busy.increments} in {seconds}s\n")
  }

  text
}
