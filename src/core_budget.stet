// Decides how many cores there's memory for.
import runtime
import serving
import ./counters { max_memory_percent_for_new_names }

// A busy core takes up to 200 KB. This is in pages of 4 KB.
const pages_per_core = 50

// The cores' memory comes out of the room for new names, so they get a third of that at most.
pub fn leaving_room_for_names(wanted: Int, reserved_pages: Int) -> Int {
  limit = runtime.read(:memory_limit) else return wanted
  room = limit / 4096 * max_memory_percent_for_new_names / 100 - reserved_pages
  min(wanted, max(room / 3 / pages_per_core, 1))
}

// Keeps the cores, the reserved pages and all that's in use now within that percent of the memory.
pub fn staying_under(percent: Int, wanted: Int, reserved_pages: Int) -> Int {
  var count = wanted
  while count > 1 and serving.lasts_past(percent, reserved_pages + count * pages_per_core) {
    count -= 1
  }

  count
}
