// Keeps the counters and the ids in a folder, as a log with a record for each round of saving. Once
// the log has grown, a checkpoint of what's in memory replaces it.
//
// Times in the log are run times: how long servers have run on this folder, in all. That needs no
// date, which can be changed, and it never runs faster than real time, so no window ends early.
import bytes { Bytes }
import error
import io
import tasks
import server/wal { Wal }
import ./counters { CounterState, Counters, Snapshot }
import ./peak { Peak }
import ./receipts { Receipt }
import ./saves { Saves }

const log_name = "counters"

// While any id is within its window, the run time is saved about this often, even if nothing
// changes.
const clock_period = 500ms

// Fewer ids than this take too little of the folder to be worth a checkpoint when they expire.
const many_ids = 10_000

data SavedId { id: Str, name: Str, amount: u64, expires: Duration }

// A counter's state replaces any earlier one. So totals don't depend on ids that have expired.
data Record is Bytes { run_time: Duration, counters: List<CounterState>, ids: List<SavedId> }

// `origin` is when the run time would have been 0, had the server never stopped.
type Folder { counters: Counters, origin: MonotonicTime }

fn Folder.encode(self, take snapshot: Snapshot) -> List<u8> {
  ids = snapshot.ids.map(((id, receipt)) => SavedId {
    id,
    name: receipt.name,
    amount: receipt.amount,
    expires: receipt.expires - @origin,
  })

  bytes.encode(Record {
    run_time: Clock.monotonic() - @origin,
    counters: take snapshot.counters,
    ids,
  })
}

// Restores the counters and their pins, without changing the folder. Returns the last run time.
fn restore_counters(path: Path, counters: Counters) -> Duration {
  var run_time = 0s, pinned = Map<Text, CounterState>()
  wal.read(path, log_name, encoded => {
    record = bytes.try_decode<Record>(encoded) else return false
    run_time = max(run_time, record.run_time)
    for state in record.counters {
      // A pin that was lifted later mustn't take memory, or be held against the ceiling.
      if state.pin is none { pinned.swap_remove(state.name) } else { pinned[state.name] = state }
      counters.restore(CounterState { ..state, pin: none }) catch _ { return false }
    }

    true
  }) catch error.Error { cause: :missing, .. } {}

  for name, state in pinned {
    counters.restore(state) catch _ {
      // The log would cut a long name short.
      io.print_error("{name} is pinned at {state.pin else 1} shards, which is above --max-shards")
      tasks.quit(2)
    }
  }

  run_time
}

// Restores the ids that were within their windows at `run_time`, and opens the log for writing.
fn Folder.restore_ids(self, path: Path, run_time: Duration) -> wal.Writer {
  log = wal.open(path, log_name, encoded => {
    record = bytes.try_decode<Record>(encoded) else return false
    for saved in record.ids {
      if saved.expires <= run_time { continue }
      receipt = Receipt { name: saved.name, amount: saved.amount, expires: @origin + saved.expires }
      @counters.restore_id(saved.id, receipt)
    }

    true
  })

  @counters.sort_restored_ids()
  log
}

// Returns false if it's canceled first.
fn write(record: [u8]) -> Bool {
  number = wal.write(record) catch reason { saves.give_up("{reason}") }
  if wal.wait_synced(number) { return true }
  if not tasks.is_canceled() { saves.give_up("a write didn't reach the disk") }
  false
}

// Returns once it's canceled.
fn Folder.save_changes(self) {
  var saved_at = MonotonicTime.distant_past(), had_ids = true
  saves.run_rounds(clock_period, () => {
    changes = @counters.take_changes()
    if not changes.counters.is_empty() {
      had_ids = true
    } else if had_ids and Clock.monotonic() - saved_at >= clock_period {
      had_ids = @counters.id_count() > 0
    } else {
      return true
    }

    saved_at = Clock.monotonic()
    write(@encode(changes))
  })
}

// Returns false if it's canceled. The rounds go on meanwhile, and a restart reads their records
// after these.
fn Folder.write_checkpoint(self, checkpoint: wal.Checkpoint) -> Bool {
  is_whole = @counters.each_part(part => {
    if part != Snapshot {} { checkpoint.put(@encode(part)) }
    checkpoint.yield_now()
  })

  // A total above may hold increments that no round has saved, so their ids have to be saved first.
  is_whole and saves.wait(Saves.ask())
}

// A log that has stopped growing would keep a flood's ids long after their windows. This returns
// once it's canceled.
fn Folder.shrink_after_floods(self) {
  var peak = Peak.new()
  while tasks.sleep(1s) is :woke {
    count = @counters.id_count()
    peak.note(count)
    if peak.size >= many_ids and peak.try_reset(count) { _ = wal.checkpoint_now() }
  }
}

// Checkpoints that are due after each of a run of crashes would otherwise never be made.
fn catch_up() -> Bool {
  if wal.is_checkpoint_due() { _ = wal.checkpoint_now() }
  saves.wait(Saves.ask())
}

// Restores what the folder holds, and then saves the changes on this thread while `serve` runs. The
// log grows by at least `checkpoint_size` bytes between checkpoints.
pub fn with_data(
  path: Path,
  counters: Counters,
  checkpoint_size: Size,
  serve: fn() fails error.Error,
) {
  io.make_folders(path)

  // A server that has just been killed may take a moment to let go.
  _lock = io.lock("{path}/", 1s) catch io.Error { reason: :busy, .. } {
    Log.line("another server is using {path}")
    tasks.quit(1)
  }

  run_time = restore_counters(path, counters)
  folder = Folder { counters, origin: Clock.monotonic() - run_time }
  var log = folder.restore_ids(path, run_time)
  log.set_checkpoint_size(checkpoint_size)
  with Wal = edit log {
    tasks.cancel_when(
      () => tasks.cancel_when(
        () => if catch_up() { serve() },
        () => tasks.cancel_when(() => folder.save_changes(), () => folder.shrink_after_floods()),
      ),
      () => wal.run_writer(
        checkpoint => folder.write_checkpoint(checkpoint),
        encoded => bytes.try_decode<Record>(encoded) is not none,
      ),
    )
  }
}
