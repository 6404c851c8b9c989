// The arithmetic of a sharded counter.
//
// A shard takes an increment without looking at the others, and yet the total mustn't pass the
// limit. So the distance to the limit is shared out too, as each shard's `room`. An increment that
// doesn't fit in its shard's room is decided by the whole counter.

pub const max_total = u64.max_value()
pub const max_shards = 64

pub type ShardCount = Int where 1 <= it <= max_shards

pub type Shard { pub readonly value: u64, pub readonly room: u64 }
  claim @value + @room <= max_total

// Returns false if the shard lacks room, although the others may have enough.
pub fn Shard.try_add(edit self, amount: u64) -> Bool {
  claim result == (amount <= old @room)
  claim @value == old @value + if result { amount } else { 0 }
  claim @value + @room == old @value + old @room

  if amount > @room { return false }
  @room -= amount
  @value += amount
  true
}

// All of one counter's shards, gathered together.
pub type Counter { pub readonly shards: List<Shard>, pub readonly ceiling: ShardCount }
  claim 1 <= @shards.size <= @ceiling
  claim @shards.sum(shard => shard.value) + @shards.sum(shard => shard.room) == max_total

pub fn Counter.new(ceiling: ShardCount) -> Counter {
  claim result.total() == 0 and result.shards.size == 1 and result.ceiling == ceiling

  Counter { shards: deal(0, 1), ceiling }
}

// Puts a counter back together. The checks fail if a shard was lost, or taken twice.
pub fn Counter.of(take shards: List<Shard>, ceiling: ShardCount) -> Counter {
  require 1 <= shards.size <= ceiling
  require shards.sum(shard => i128(shard.value)) + shards.sum(shard => i128(shard.room))
    == max_total
  claim result.shards == shards and result.ceiling == ceiling

  Counter { shards, ceiling }
}

pub fn Counter.total(self) -> u64 {
  claim result == @shards.sum(shard => shard.value)

  @shards.sum(shard => shard.value)
}

// Puts the whole total in the first shard, and shares the room evenly.
fn deal(total: u64, count: ShardCount) -> List<Shard> {
  claim result.size == count
  claim result.sum(shard => shard.value) == total
  claim result.sum(shard => shard.room) == max_total - total

  room = max_total - total
  share = room / u64(count)
  var shards = List.filled(count, Shard { value: 0, room: share })
  shards[0] = Shard { value: total, room: share + room % u64(count) }
  shards
}

// Adds to the total, wherever the room is. Returns false if the total would pass the limit.
pub fn Counter.try_add(edit self, amount: u64) -> Bool {
  claim result == (old @total() + amount <= 18_446_744_073_709_551_615)
  claim @total() == old @total() + if result { amount } else { 0 }
  claim @shards.size == old @shards.size and @ceiling == old @ceiling

  total = @total().checked_add(amount) else return false
  @shards = deal(total, @shards.size)
  true
}

// Splits or merges the counter. Returns false if it can't have that many shards.
pub fn Counter.try_resize(edit self, count: Int) -> Bool {
  claim result == (1 <= count <= @ceiling)
  claim @shards.size == if result { count } else { old @shards.size }
  claim @total() == old @total() and @ceiling == old @ceiling

  if not (1 <= count <= @ceiling) { return false }
  @shards = deal(@total(), count)
  true
}

// The counter after one of its shards has taken an increment by itself.
pub spec fn Counter.with_shard(self, index: Int, shard: Shard) -> Counter {
  opaque

  require 0 <= index < @shards.size
  require shard.value + shard.room == @shards[index].value + @shards[index].room
  claim result.ceiling == @ceiling and result.shards == @shards.with_item_at(index, shard)
  claim result.shards.sum(each => each.value)
    == @shards.sum(each => each.value) - @shards[index].value + shard.value

  Counter { shards: @shards.with_item_at(index, shard), ceiling: @ceiling }
}

// Whatever one shard accepts by itself, the whole counter could have accepted.
pub proof fn a_shard_never_overflows_its_counter(counter: Counter, index: Int, amount: u64) {
  require 0 <= index < counter.shards.size and amount <= counter.shards[index].room
  claim counter.total() + amount <= 18_446_744_073_709_551_615
}
