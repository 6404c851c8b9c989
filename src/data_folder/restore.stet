// Puts back what the data file holds. It's read twice, since only its last record can tell which
// ids have expired.
import error
import server/wal
import ../counters { CounterState, Counters }
import ../receipt_queue { Receipt }
import ../stripes { Bill }
import ./records { Record, Recorder }
import ./refusals { refuse_pin, refuse_unless_it_fits, refuse_unless_new }

const file_name = "counters"

// How things stood at the last record.
pub data LastRun { run_time: Duration = 0s, memory_limit: Int? = none }

// What has to wait for the last record. A pin that was lifted later mustn't take memory, or be held
// against the ceiling.
type Replay {
  last: LastRun? = none,
  pinned: Map<Text, CounterState> = Map(),
  bills: List<Bill> = [],
}

fn Replay.apply(edit self, counters: Counters, record: Record) {
  @last = LastRun {
    run_time: max(@last?.run_time else 0s, record.run_time),
    memory_limit: record.memory_limit,
  }

  if record.unlogged_bills is some(latest) { @bills = latest }
  for name in record.removed {
    @pinned.swap_remove(name)
    counters.restore_removal(name)
  }

  for state in record.counters {
    if state.pin is none { @pinned.swap_remove(state.name) } else { @pinned[state.name] = state }
    counters.restore(CounterState { ..state, pin: none })
  }

  if record.vacant_room is some(room) { counters.restore_vacant_room(room) }
}

// Restores the counters, their pins, the vacant room and the bills that may not be logged, without
// changing the folder.
pub fn all_but_ids(path: Path, counters: Counters) -> LastRun {
  var replay = Replay {}
  wal.read(path, file_name, encoded => {
    record = Record.decode(encoded) else return false
    replay.apply(counters, record) catch _ { return false }

    // This goes by the record's own limit. Under that, counters that were removed later may seem
    // to take too much, since the runtime is slow to notice what has been freed.
    refuse_unless_it_fits(counters.budget, :all_restored_data, record.memory_limit)
    true
  }) catch error.Error { cause: :missing, .. } {}

  if replay.last is none { refuse_unless_new(path) }
  last = replay.last else LastRun {}
  for bill in replay.bills { counters.restore_bill(bill) }
  for _, state in replay.pinned {
    counters.restore(state) catch _ { refuse_pin(state) }
    refuse_unless_it_fits(counters.budget, :restored_counters, last.memory_limit)
  }

  refuse_unless_it_fits(counters.budget, :restored_counters, last.memory_limit)
  last
}

// Restores the ids that were still within their windows, and opens the data file for writing.
pub fn ids(path: Path, recorder: Recorder, last: LastRun) -> wal.Writer {
  counters = recorder.counters
  writer = wal.open(path, file_name, encoded => {
    record = Record.decode(encoded) else return false
    for saved in record.ids {
      if saved.expires <= last.run_time { continue }
      expires = recorder.origin + saved.expires
      counters.restore_id(saved.id, Receipt { name: saved.name, amount: saved.amount, expires })
    }

    refuse_unless_it_fits(counters.budget, :all_restored_data, last.memory_limit)
    true
  })

  counters.sort_restored_ids()
  writer
}
