type Count = Int where -1 <= it <= 9
type Step = add(amount: u64, shard: u8) | resize(Count)

// Tries one shard and then the whole counter, as the server does.
fn add_at(edit counter: Counter, index: Int, amount: u64) -> Bool {
  var shards = copy counter.shards
  if not shards[index].try_add(amount) { return counter.try_add(amount) }
  counter = Counter.of(shards, counter.ceiling)
  true
}

test "a counter agrees with one wide number" (steps: List<Step>) {
  var counter = Counter.new(8), total = i128(0), count = 1
  for step in steps {
    match step {
      :add(amount, shard) => {
        fits = total + i128(amount) <= 18_446_744_073_709_551_615
        expect add_at(edit counter, Int(shard) % count, amount) == fits
        if fits { total += i128(amount) }
      }
      :resize(wanted) => {
        expect counter.try_resize(wanted) == (1 <= wanted <= 8)
        if 1 <= wanted <= 8 { count = wanted }
      }
    }

    expect i128(counter.total()) == total and counter.shards.size == count
  }
}

test "the last few units can be added at any shard" {
  var counter = Counter.new(max_shards)
  expect counter.try_resize(max_shards) and counter.try_add(max_total - 3)
  for index in [63, 5, 0] { expect add_at(edit counter, index, 1) }
  expect not add_at(edit counter, each(0..max_shards), 1)
  expect counter.total() == max_total
}

test "a split gives each shard an even share of the room" {
  var counter = Counter.new(4)
  expect counter.try_add(max_total - 42) and counter.try_resize(4)
  expect counter.shards.map(shard => shard.room) == [12, 10, 10, 10]
}
