// Adds a record to the data file for each round of saving.
import tasks
import server/wal
import ../counters { Snapshot }
import ../saves
import ./records { Recorder }

// While any id is within its window, the run time is saved about this often, even if nothing
// changes.
const clock_period = 500ms

// Returns false if it's canceled first.
fn write(record: [u8]) -> Bool {
  claim if result {
    last wal.write(record) returned number and wal.wait_synced(number) returned true
  }

  number = wal.write(record) catch reason { saves.give_up("{reason}") }
  if wal.wait_synced(number) { return true }
  if not tasks.is_canceled() { saves.give_up("a write didn't reach the disk") }
  false
}

// Returns once it's canceled.
pub fn run(recorder: Recorder) {
  var saved_at = MonotonicTime.distant_past(), had_ids = true
  saves.run_rounds(clock_period, () => {
    changes = recorder.counters.take_changes()
    if changes != Snapshot {} {
      had_ids = true
    } else if had_ids and Clock.monotonic() - saved_at >= clock_period {
      had_ids = recorder.counters.id_count() > 0
    } else {
      return true
    }

    saved_at = Clock.monotonic()
    write(recorder.encode(changes))
  })
}
