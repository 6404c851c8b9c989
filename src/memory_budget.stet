// How the memory limit is shared out.
//
// Every increment needs room for its id. Ids expire, but counters, pins and cores may keep their
// memory for good. So each of those stops short of the point where increments are refused.
import runtime
import serving
import server/config

// The runtime counts memory in pages of this many bytes.
pub const page_size = 4096
pub type Pages = Int

// The data file's buffers take over 3 MB during a checkpoint.
const pages_for_saving = 1000

// A busy core takes up to 200 KB.
const pages_per_core = 50

// Each need is met until that percent of the memory limit is in use, by anything. Most also leave
// the pages for saving free, if the server saves.
pub table Need          | percent: Int | leaves_room_to_save: Bool {
  new_name              | 50           | true

  // A refill is a new name that takes a removed counter's room, so it needs little or no more
  // memory. One whose table might double stops sooner, so that the tables can't use up the others'
  // margin. The first two leave out the ids, which only hold the room that's kept for them anyway.
  refill_in_full_table  | 55           | true
  refill                | 60           | true
  refill_beside_ids     | 65           | true

  split_or_pin          | 60           | true
  increment             | 70           | false

  // A restart goes by these once its counters and pins are back, and before its ids are. Its data
  // is only refused under a lower memory limit than the last run's.
  restored_counters     | 60           | true
  cores_beside_counters | 62           | true

  // Its ids will expire, so they only have to leave it room to work.
  all_restored_data     | 75           | false
  cores_beside_all_data | 85           | true
}

// Only what a restart brings back along with its ids may pass the point where increments stop.
claim every need: Need {
  need is :increment | :all_restored_data | :cores_beside_all_data
    or need.percent < Need.increment.percent
}

// The server library fixes this percent, since it stops tasks a little above it. test/memory.stet
// checks that the table has the same.
pub fn allows_increment() -> Bool { config.has_memory_for_growth() }

type ReservedPages = Pages where 0 <= it <= pages_for_saving

pub type Budget { pub readonly reserved_pages: ReservedPages }

pub fn Budget.new(is_saving: Bool) -> Budget {
  Budget { reserved_pages: if is_saving { pages_for_saving } else { 0 } }
}

// `more` is added to the memory that's in use. It's negative to leave some of that out.
pub inline fn Budget.allows(self, need: Need, more: Pages = 0) -> Bool {
  reserved = if need.leaves_room_to_save { @reserved_pages } else { 0 }
  not serving.lasts_past(need.percent, more + reserved)
}

// How many cores fitted at two moments of a restart.
pub data RoomForCores { beside_counters: Int, beside_all_data: Int }

// How many of the cores would fit beside all that's in use now.
pub fn Budget.cores_that_fit(self, need: Need, wanted: Int) -> Int {
  var count = wanted
  while count > 1 and not @allows(need, count * pages_per_core) { count -= 1 }
  count
}

// Decides how many cores serve clients. Their memory comes out of the room for new names, so they
// get a third of that at most. After a restart, they also have to fit beside its data.
pub fn Budget.core_count(self, wanted: Int, restart: RoomForCores?) -> Int {
  limit = runtime.read(:memory_limit) else return wanted
  room_for_names = limit / page_size * Need.new_name.percent / 100 - @reserved_pages
  count = min(wanted, max(room_for_names / 3 / pages_per_core, 1))
  room = restart else return count
  min(count, min(room.beside_counters, room.beside_all_data))
}

// How many bytes of requests may wait for the disk. There are a few copies of their ids and names,
// so this is well below the room that's left for ids.
pub fn room_for_waiting_requests() -> Int {
  most = 2_000_000
  limit = runtime.read(:memory_limit) else return most
  min(limit / 128, most)
}
