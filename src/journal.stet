// Records the splits and merges.
import logging
import ./counters { Change }

// Does nothing for a change that left the number of shards as it was.
pub fn record(change: Change) {
  if change.from == change.to { return }
  logging.info(if change.is_split() { "split" } else { "merge" }, [
    ("name", "{change.name}"),
    ("from", "{change.from}"),
    ("to", "{change.to}"),
    ("total", "{change.total}"),
    ("cause", "{change.cause.name}"),
  ])
}
