// Replaces the data file's records with a checkpoint of what's in memory.
import runtime
import tasks
import server/wal
import ../counters { Counters, Snapshot }
import ../peak { Peak }
import ../saves { Saves }
import ./records { Recorder }

// Fewer ids than this take too little of the folder to be worth a checkpoint when they expire.
const many_ids = 10_000

// Removed counters are worth a checkpoint once they took this many bytes, and an eighth of the
// memory that's in use.
const many_removed_bytes = 1_000_000

// Returns false if it's canceled. The rounds go on meanwhile, and a restart reads their records
// after these.
pub fn write(recorder: Recorder, checkpoint: wal.Checkpoint) -> Bool {
  claim before Saves.ask() { Counters.each_part returned true }
  claim if result {
    last Saves.ask returned ticket and saves.wait(ticket) returned true
  }

  // This also sees that the file is never empty, even with no counters.
  checkpoint.put(recorder.encode(Snapshot { unlogged_bills: recorder.counters.unlogged_bills() }))
  is_whole = recorder.counters.each_part(part => {
    if part != Snapshot {} { checkpoint.put(recorder.encode(part)) }
    checkpoint.yield_now()
  })

  // A total above may hold increments that no round has saved, so their ids have to be saved first.
  is_whole and saves.wait(Saves.ask())
}

// Asks for a checkpoint once many ids have expired, or many counters have been removed. A file that
// has stopped growing would otherwise keep them, and a restart would need memory for the counters.
// This returns once it's canceled.
pub fn drop_stale_data(counters: Counters) {
  var peak = Peak.new(), dropped_bytes = 0
  while tasks.sleep(1s) is :woke {
    count = counters.id_count()
    peak.note(count)
    removed_bytes = counters.removed_bytes()
    in_use = runtime.read(:memory_long_lived) else 0
    if (peak.size >= many_ids and peak.try_reset(count))
        or removed_bytes - dropped_bytes >= max(many_removed_bytes, in_use / 8) {
      dropped_bytes = removed_bytes
      _ = wal.checkpoint_now()
    }
  }
}
