// The format of the data file's records.
//
// Their times are run times: how long servers have run on this folder, in all. That needs no date,
// which can be changed, and it never runs faster than real time, so no window ends early.
import bytes { Bytes }
import runtime
import ../counters { CounterState, Counters, Snapshot }
import ../stripes { Bill }
import ../vacancies { Room }

pub data SavedId { id: Str, name: Str, amount: u64, expires: Duration }

// A counter's state replaces any earlier one. So totals don't depend on ids that have expired.
// A list of bills replaces any earlier one too, and so does the vacant room.
pub data Record is Bytes {
  run_time: Duration,
  memory_limit: Int? = none,
  counters: List<CounterState>,
  removed: List<Text> = [],
  ids: List<SavedId>,
  unlogged_bills: List<Bill>? = none,
  vacant_room: Room? = none,
}

pub fn Record.decode(encoded: [u8]) -> Record? { bytes.try_decode<Record>(encoded) }

// `origin` is when the run time would have been 0, had the server never stopped.
pub data Recorder { counters: Counters, origin: MonotonicTime }

pub fn Recorder.encode(self, take snapshot: Snapshot) -> List<u8> {
  ids = snapshot.ids.map(((id, receipt)) => SavedId {
    id,
    name: receipt.name,
    amount: receipt.amount,
    expires: receipt.expires - @origin,
  })

  bytes.encode(Record {
    run_time: Clock.monotonic() - @origin,
    memory_limit: runtime.read(:memory_limit),
    counters: take snapshot.counters,
    removed: take snapshot.removed,
    ids,
    unlogged_bills: take snapshot.unlogged_bills,
    vacant_room: @counters.vacant_room(),
  })
}
