// Keeps the counters and the ids in a folder. Its data file has a record for each round of saving,
// and once that has grown, a checkpoint of what's in memory replaces it. The parts of that job are
// in data_folder/, and this puts them in order.
import error
import io
import tasks
import server/wal { Wal }
import ./counters { Counters }
import ./data_folder/checkpoints
import ./data_folder/records { Record, Recorder }
import ./data_folder/refusals { lock_or_refuse, mark_as_started }
import ./data_folder/restore
import ./data_folder/saver
import ./memory_budget { RoomForCores }
import ./saves { Saves }
import ./startup { refuse }

// Restores what the folder holds, and then saves the changes on this thread while `serve` runs. The
// data file grows by at least `checkpoint_size` bytes between checkpoints.
pub fn with_data(
  path: Path,
  counters: Counters,
  checkpoint_size: Size,
  wanted_cores: Int,
  serve: fn(RoomForCores) fails error.Error,
) {
  io.make_folders(path)
  _lock = lock_or_refuse(path)

  // Left to itself, damage would have an exit code of its own.
  last = restore.all_but_ids(path, counters) catch e { refuse("{path}: {e}") }
  beside_counters = counters.budget.cores_that_fit(:cores_beside_counters, wanted_cores)

  recorder = Recorder { counters, origin: Clock.monotonic() - last.run_time }
  var writer = restore.ids(path, recorder, last) catch e { refuse("{path}: {e}") }
  beside_all_data = counters.budget.cores_that_fit(:cores_beside_all_data, wanted_cores)

  writer.set_checkpoint_size(checkpoint_size)
  with Wal = edit writer {
    while_saving(recorder, () => if get_ready(path) {
      serve(RoomForCores { beside_counters, beside_all_data })

      // Otherwise the next start would log the last few bills again.
      _ = saves.wait(Saves.ask())
    })
  }
}

// `work` waits for rounds of saving, and those wait for the file's writer. So the writer starts
// first and stops last, and the rounds are only canceled once `work` has ended.
fn while_saving(recorder: Recorder, work: fn() fails error.Error) {
  tasks.cancel_when(
    () => tasks.cancel_when(work, () => keep_file_current(recorder)),
    () => run_writer(recorder),
  )
}

// Neither of these waits for the other, so their order doesn't matter.
fn keep_file_current(recorder: Recorder) {
  tasks.cancel_when(() => saver.run(recorder), () => checkpoints.drop_stale_data(recorder.counters))
}

fn run_writer(recorder: Recorder) {
  wal.run_writer(
    checkpoint => checkpoints.write(recorder, checkpoint),
    encoded => Record.decode(encoded) is not none,
  )
}

// Returns once all that was restored is safely on the disk, or returns false if it's canceled.
fn get_ready(path: Path) -> Bool {
  // Otherwise a server that kept crashing might never finish one, and the file would keep growing.
  if wal.is_checkpoint_due() { _ = wal.checkpoint_now() }

  if not saves.wait(Saves.ask()) { return false }
  mark_as_started(path)
  true
}
