// Keeps the counters and the ids in a folder, as a log with a record for each round of saving. Once
// the log has grown, a checkpoint of what's in memory replaces it.
import error
import io
import runtime
import tasks
import server/wal { Wal }
import ./counters { CounterState, Counters, Snapshot }
import ./data_folder/checkpoints
import ./data_folder/records { Record, Recorder }
import ./data_folder/saver
import ./memory_budget { Budget, Need, RoomForCores }
import ./receipt_queue { Receipt }
import ./saves { Saves }
import ./startup { refuse }
import ./stripes { Bill }

const log_name = "counters"

// This file is made once the log has its first record. A log that's gone or empty after that would
// otherwise be taken for a new one.
const marker_name = "started"

const budget = Budget.new(is_saving: true)

// How things stood at the last record.
data LastRun { run_time: Duration = 0s, memory_limit: Int? = none }

// What fitted a limit once is never refused under it, though it may not take quite the same room.
fn LastRun.refuse_unless_it_fits(self, need: Need) {
  limit = runtime.read(:memory_limit) else return
  had_more_memory = limit < (@memory_limit else Int.max_value())
  if had_more_memory and not budget.allows(need) {
    refuse("the saved data doesn't fit the memory limit")
  }
}

// Restores the counters, their pins and the bills that may not be logged, without changing the
// folder.
fn restore_counters(path: Path, counters: Counters) -> LastRun {
  var last = LastRun {}, has_records = false, pinned = Map<Text, CounterState>()
  var bills = List<Bill>()
  wal.read(path, log_name, encoded => {
    record = Record.decode(encoded) else return false
    has_records = true
    last = LastRun {
      run_time: max(last.run_time, record.run_time),
      memory_limit: record.memory_limit,
    }

    if record.unlogged_bills is some(latest) { bills = latest }
    for name in record.removed {
      pinned.swap_remove(name)
      counters.restore_removal(name)
    }

    for state in record.counters {
      // A pin that was lifted later mustn't take memory, or be held against the ceiling.
      if state.pin is none { pinned.swap_remove(state.name) } else { pinned[state.name] = state }
      counters.restore(CounterState { ..state, pin: none }) catch _ { return false }
    }

    if record.vacant_room is some(room) { counters.restore_vacant_room(room) }

    // This goes by the record's own limit. Under that, counters that were removed later may seem
    // to take too much, since the runtime is slow to notice what has been freed.
    last.refuse_unless_it_fits(:all_restored_data)
    true
  }) catch error.Error { cause: :missing, .. } {}

  if not has_records and io.exists("{path}/{marker_name}") {
    refuse("the saved data in {path} is missing")
  }

  for bill in bills { counters.restore_bill(bill) }
  for name, state in pinned {
    counters.restore(state) catch _ {
      // The log would cut a long name short.
      io.print_error("{name} is pinned at {state.pin else 1} shards, which is above --max-shards")
      tasks.quit(2)
    }

    last.refuse_unless_it_fits(:restored_counters)
  }

  last.refuse_unless_it_fits(:restored_counters)

  last
}

// Restores the ids that were still within their windows, and opens the log for writing.
fn restore_ids(recorder: Recorder, path: Path, last: LastRun) -> wal.Writer {
  log = wal.open(path, log_name, encoded => {
    record = Record.decode(encoded) else return false
    for saved in record.ids {
      if saved.expires <= last.run_time { continue }
      receipt = Receipt {
        name: saved.name,
        amount: saved.amount,
        expires: recorder.origin + saved.expires,
      }

      recorder.counters.restore_id(saved.id, receipt)
    }

    last.refuse_unless_it_fits(:all_restored_data)
    true
  })

  recorder.counters.sort_restored_ids()
  log
}

// Returns once all that was restored is safely on the disk, or returns false if it's canceled.
fn get_ready(path: Path) -> Bool {
  // Otherwise a server that kept crashing might never finish one, and the log would keep growing.
  if wal.is_checkpoint_due() { _ = wal.checkpoint_now() }

  if not saves.wait(Saves.ask()) { return false }
  io.save("{path}/{marker_name}", "") catch e { refuse("{e}") }
  true
}

// Restores what the folder holds, and then saves the changes on this thread while `serve` runs. The
// log grows by at least `checkpoint_size` bytes between checkpoints.
pub fn with_data(
  path: Path,
  counters: Counters,
  checkpoint_size: Size,
  wanted_cores: Int,
  serve: fn(RoomForCores) fails error.Error,
) {
  io.make_folders(path)

  // A server that has just been killed may take a moment to let go.
  _lock = io.lock("{path}/", 1s) catch io.Error { reason: :busy, .. } {
    refuse("another server is using {path}")
  }

  // Left to itself, damage would have an exit code of its own.
  last = restore_counters(path, counters) catch e { refuse("{path}: {e}") }
  beside_counters = budget.cores_that_fit(:cores_beside_counters, wanted_cores)
  recorder = Recorder { counters, origin: Clock.monotonic() - last.run_time }
  var log = restore_ids(recorder, path, last) catch e { refuse("{path}: {e}") }
  beside_all_data = budget.cores_that_fit(:cores_beside_all_data, wanted_cores)
  log.set_checkpoint_size(checkpoint_size)
  with Wal = edit log {
    tasks.cancel_when(
      () => tasks.cancel_when(
        () => if get_ready(path) {
          serve(RoomForCores { beside_counters, beside_all_data })

          // Otherwise the next start would log the last few bills again.
          _ = saves.wait(Saves.ask())
        },
        () => tasks.cancel_when(
          () => saver.run(recorder),
          () => checkpoints.drop_stale_data(recorder),
        ),
      ),
      () => wal.run_writer(
        checkpoint => checkpoints.write(recorder, checkpoint),
        encoded => Record.decode(encoded) is not none,
      ),
    )
  }
}
