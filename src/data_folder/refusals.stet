// The reasons that a folder gives for refusing a start.
import io
import runtime
import tasks
import ../counters { CounterState }
import ../memory_budget { Budget, Need }
import ../startup { refuse }

// This file is made once the data file has its first record. A data file that's gone or empty after
// that would otherwise be taken for a new one.
const marker_name = "started"

// A server that has just been killed may take a moment to let go.
pub fn lock_or_refuse(path: Path) -> io.Lock {
  io.lock("{path}/", 1s) catch io.Error { reason: :busy, .. } {
    refuse("another server is using {path}")
  }
}

pub fn mark_as_started(path: Path) {
  io.save("{path}/{marker_name}", "") catch e { refuse("{e}") }
}

// Call this for a folder that has no records.
pub fn refuse_unless_new(path: Path) {
  if io.exists("{path}/{marker_name}") { refuse("the saved data in {path} is missing") }
}

// What fitted a limit once is never refused under it, though it may not take quite the same room.
pub fn refuse_unless_it_fits(budget: Budget, need: Need, earlier_limit: Int?) {
  limit = runtime.read(:memory_limit) else return
  had_more_memory = limit < (earlier_limit else Int.max_value())
  if had_more_memory and not budget.allows(need) {
    refuse("the saved data doesn't fit the memory limit")
  }
}

pub fn refuse_pin(state: CounterState) -> never {
  // `Log.line` would cut a long name short.
  io.print_error("{state.name} is pinned at {state.pin else 1} shards, which is above --max-shards")
  tasks.quit(2)
}
