// Keeps the counters and the ids in a folder, as a log with a record for each round of saving. Once
// the log has grown, a checkpoint of what's in memory replaces it.
//
// Times in the log are run times: how long servers have run on this folder, in all. That needs no
// date, which can be changed, and it never runs faster than real time, so no window ends early.
import bytes { Bytes }
import error
import io
import runtime
import tasks
import server/wal { Wal }
import ./counters { CounterState, Counters, Snapshot }
import ./memory_budget { Budget, Need, RoomForCores }
import ./peak { Peak }
import ./receipt_queue { Receipt }
import ./saves { Saves }
import ./startup { refuse }
import ./stripes { Bill }
import ./vacancies { Room }

const log_name = "counters"

// This file is made once the log has its first record. A log that's gone or empty after that would
// otherwise be taken for a new one.
const marker_name = "started"

// While any id is within its window, the run time is saved about this often, even if nothing
// changes.
const clock_period = 500ms

// Fewer ids than this take too little of the folder to be worth a checkpoint when they expire.
const many_ids = 10_000

// Removed counters are worth a checkpoint once they took this many bytes, and an eighth of the
// memory that's in use.
const many_removed_bytes = 1_000_000

const budget = Budget.new(is_saving: true)

data SavedId { id: Str, name: Str, amount: u64, expires: Duration }

// A counter's state replaces any earlier one. So totals don't depend on ids that have expired.
// A list of bills replaces any earlier one too, and so does the vacant room.
data Record is Bytes {
  run_time: Duration,
  memory_limit: Int? = none,
  counters: List<CounterState>,
  removed: List<Text> = [],
  ids: List<SavedId>,
  unlogged_bills: List<Bill>? = none,
  vacant_room: Room? = none,
}

// How things stood at the last record.
data LastRun { run_time: Duration = 0s, memory_limit: Int? = none }

// What fitted a limit once is never refused under it, though it may not take quite the same room.
fn LastRun.refuse_unless_it_fits(self, need: Need) {
  limit = runtime.read(:memory_limit) else return
  had_more_memory = limit < (@memory_limit else Int.max_value())
  if had_more_memory and not budget.allows(need) {
    refuse("the saved data doesn't fit the memory limit")
  }
}

// `origin` is when the run time would have been 0, had the server never stopped.
type Folder { counters: Counters, origin: MonotonicTime }

fn Folder.encode(self, take snapshot: Snapshot) -> List<u8> {
  ids = snapshot.ids.map(((id, receipt)) => SavedId {
    id,
    name: receipt.name,
    amount: receipt.amount,
    expires: receipt.expires - @origin,
  })

  bytes.encode(Record {
    run_time: Clock.monotonic() - @origin,
    memory_limit: runtime.read(:memory_limit),
    counters: take snapshot.counters,
    removed: take snapshot.removed,
    ids,
    unlogged_bills: take snapshot.unlogged_bills,
    vacant_room: @counters.vacant_room(),
  })
}

// Restores the counters, their pins and the bills that may not be logged, without changing the
// folder.
fn restore_counters(path: Path, counters: Counters) -> LastRun {
  var last = LastRun {}, has_records = false, pinned = Map<Text, CounterState>()
  var bills = List<Bill>()
  wal.read(path, log_name, encoded => {
    record = bytes.try_decode<Record>(encoded) else return false
    has_records = true
    last = LastRun {
      run_time: max(last.run_time, record.run_time),
      memory_limit: record.memory_limit,
    }

    if record.unlogged_bills is some(latest) { bills = latest }
    for name in record.removed {
      pinned.swap_remove(name)
      counters.restore_removal(name)
    }

    for state in record.counters {
      // A pin that was lifted later mustn't take memory, or be held against the ceiling.
      if state.pin is none { pinned.swap_remove(state.name) } else { pinned[state.name] = state }
      counters.restore(CounterState { ..state, pin: none }) catch _ { return false }
    }

    if record.vacant_room is some(room) { counters.restore_vacant_room(room) }

    // This goes by the record's own limit. Under that, counters that were removed later may seem
    // to take too much, since the runtime is slow to notice what has been freed.
    last.refuse_unless_it_fits(:all_restored_data)
    true
  }) catch error.Error { cause: :missing, .. } {}

  if not has_records and io.exists("{path}/{marker_name}") {
    refuse("the saved data in {path} is missing")
  }

  for bill in bills { counters.restore_bill(bill) }
  for name, state in pinned {
    counters.restore(state) catch _ {
      // The log would cut a long name short.
      io.print_error("{name} is pinned at {state.pin else 1} shards, which is above --max-shards")
      tasks.quit(2)
    }

    last.refuse_unless_it_fits(:restored_counters)
  }

  last.refuse_unless_it_fits(:restored_counters)

  last
}

// Restores the ids that were still within their windows, and opens the log for writing.
fn Folder.restore_ids(self, path: Path, last: LastRun) -> wal.Writer {
  log = wal.open(path, log_name, encoded => {
    record = bytes.try_decode<Record>(encoded) else return false
    for saved in record.ids {
      if saved.expires <= last.run_time { continue }
      receipt = Receipt { name: saved.name, amount: saved.amount, expires: @origin + saved.expires }
      @counters.restore_id(saved.id, receipt)
    }

    last.refuse_unless_it_fits(:all_restored_data)
    true
  })

  @counters.sort_restored_ids()
  log
}

// Returns false if it's canceled first.
fn write(record: [u8]) -> Bool {
  claim if result {
    last wal.write(record) returned number and wal.wait_synced(number) returned true
  }

  number = wal.write(record) catch reason { saves.give_up("{reason}") }
  if wal.wait_synced(number) { return true }
  if not tasks.is_canceled() { saves.give_up("a write didn't reach the disk") }
  false
}

// Returns once it's canceled.
fn Folder.save_changes(self) {
  var saved_at = MonotonicTime.distant_past(), had_ids = true
  saves.run_rounds(clock_period, () => {
    changes = @counters.take_changes()
    if changes != Snapshot {} {
      had_ids = true
    } else if had_ids and Clock.monotonic() - saved_at >= clock_period {
      had_ids = @counters.id_count() > 0
    } else {
      return true
    }

    saved_at = Clock.monotonic()
    write(@encode(changes))
  })
}

// Returns false if it's canceled. The rounds go on meanwhile, and a restart reads their records
// after these.
fn Folder.write_checkpoint(self, checkpoint: wal.Checkpoint) -> Bool {
  claim before Saves.ask() { Counters.each_part returned true }
  claim if result {
    last Saves.ask returned ticket and saves.wait(ticket) returned true
  }

  // This also sees that the log is never empty, even with no counters.
  checkpoint.put(@encode(Snapshot { unlogged_bills: @counters.unlogged_bills() }))
  is_whole = @counters.each_part(part => {
    if part != Snapshot {} { checkpoint.put(@encode(part)) }
    checkpoint.yield_now()
  })

  // A total above may hold increments that no round has saved, so their ids have to be saved first.
  is_whole and saves.wait(Saves.ask())
}

// A log that has stopped growing would keep a flood's ids long after their windows, and removed
// counters too, which a restart needs memory for. This returns once it's canceled.
fn Folder.shrink_after_floods(self) {
  var peak = Peak.new(), dropped_bytes = 0
  while tasks.sleep(1s) is :woke {
    count = @counters.id_count()
    peak.note(count)
    removed_bytes = @counters.removed_bytes()
    in_use = runtime.read(:memory_long_lived) else 0
    if (peak.size >= many_ids and peak.try_reset(count))
        or removed_bytes - dropped_bytes >= max(many_removed_bytes, in_use / 8) {
      dropped_bytes = removed_bytes
      _ = wal.checkpoint_now()
    }
  }
}

// Returns once all that was restored is safely on the disk, or returns false if it's canceled.
fn get_ready(path: Path) -> Bool {
  // Otherwise a server that kept crashing might never finish one, and the log would keep growing.
  if wal.is_checkpoint_due() { _ = wal.checkpoint_now() }

  if not saves.wait(Saves.ask()) { return false }
  io.save("{path}/{marker_name}", "") catch e { refuse("{e}") }
  true
}

// Restores what the folder holds, and then saves the changes on this thread while `serve` runs. The
// log grows by at least `checkpoint_size` bytes between checkpoints.
pub fn with_data(
  path: Path,
  counters: Counters,
  checkpoint_size: Size,
  wanted_cores: Int,
  serve: fn(RoomForCores) fails error.Error,
) {
  io.make_folders(path)

  // A server that has just been killed may take a moment to let go.
  _lock = io.lock("{path}/", 1s) catch io.Error { reason: :busy, .. } {
    refuse("another server is using {path}")
  }

  // Left to itself, damage would have an exit code of its own.
  last = restore_counters(path, counters) catch e { refuse("{path}: {e}") }
  beside_counters = budget.cores_that_fit(:cores_beside_counters, wanted_cores)
  folder = Folder { counters, origin: Clock.monotonic() - last.run_time }
  var log = folder.restore_ids(path, last) catch e { refuse("{path}: {e}") }
  beside_all_data = budget.cores_that_fit(:cores_beside_all_data, wanted_cores)
  log.set_checkpoint_size(checkpoint_size)
  with Wal = edit log {
    tasks.cancel_when(
      () => tasks.cancel_when(
        () => if get_ready(path) {
          serve(RoomForCores { beside_counters, beside_all_data })

          // Otherwise the next start would log the last few bills again.
          _ = saves.wait(Saves.ask())
        },
        () => tasks.cancel_when(() => folder.save_changes(), () => folder.shrink_after_floods()),
      ),
      () => wal.run_writer(
        checkpoint => folder.write_checkpoint(checkpoint),
        encoded => bytes.try_decode<Record>(encoded) is not none,
      ),
    )
  }
}
