// Finds receipts by their ids, and forgets them in the order that they came.
import siphash
import ./peak { Peak }
import ./receipt_queue { Receipt, ReceiptQueue }

// About what a receipt takes besides its id and its name, allowing for tables that double.
const receipt_overhead = 150

pub type ReceiptTable {
  queue: ReceiptQueue = ReceiptQueue.new(),

  // The number of the latest receipt whose id has that hash. The numbers wrap around.
  latest: Map<u64, u64> = Map(),
  first_number: u64 = 0,
  hash_key: [u8; 16],

  peak: Peak = Peak.new(),
}
  claim every at in 0..@queue.items.size {
    @latest.get(hash(@hash_key, @queue.items[at].0)) is some(number)
      and at <= number -% @first_number < @queue.items.size
  }

  claim every hashed, number in @latest {
    number -% @first_number < @queue.items.size
      and hash(@hash_key, @queue.items[number -% @first_number].0) == hashed
  }

  // No id is there twice.
  claim every later in 0..@queue.items.size {
    every at in 0..later { @queue.items[at].0 != @queue.items[later].0 }
  }

fn hash(key: [u8; 16], id: [u8]) -> u64 {
  claim never panics
  claim terminates

  siphash.siphash13(key, 0, id)
}

pub spec fn ReceiptTable.by_id(self, id: Str) -> Receipt? {
  @queue.items.first_where(item => item.0 == id)?.1
}

pub fn ReceiptTable.new() -> ReceiptTable {
  claim every id: Text { result.by_id(id) is none }

  var hash_key = [u8(0); 16]
  for at, byte in Random.bytes(16) { hash_key[at] = byte }
  ReceiptTable { hash_key }
}

pub fn ReceiptTable.size(self) -> Size { @queue.size() }

// About how many bytes it takes. This runs in `atomic` blocks, so it stops at the largest Size.
pub fn ReceiptTable.memory(self) -> Size {
  @queue.text_size().saturating_add(@size().saturating_mul(receipt_overhead)).to_size_clamped()
}

pub fn ReceiptTable.item_at(self, at: Size) -> (Text, Receipt) { @queue.item_at(at) }

pub fn ReceiptTable.get(self, id: Str) -> Receipt? {
  claim never panics
  claim result == @by_id(id)

  if @size() == 0 { return none }
  last = (try @latest.get(hash(@hash_key, id))) -% @first_number

  // It's the first one that's tried, unless two ids have the same hash.
  for at in reverse 0..Int(last) + 1 {
    if @queue.id_at(at) == id.bytes { return @queue.item_at(at).1 }
  }

  none
}

pub fn ReceiptTable.add(edit self, id: Str, name: Str, amount: u64, expires: MonotonicTime) {
  proved require @by_id(id) is none
  claim never panics
  claim @by_id(id) == Receipt { name, amount, expires }
  claim every other: Text { other == id or @by_id(other) == (old self).by_id(other) }

  @latest[hash(@hash_key, id)] = @first_number +% u64(@queue.size())
  @queue.push(id, name, amount, expires)
  @peak.note(@queue.size())
}

pub fn ReceiptTable.add_if_new(edit self, id: Str, receipt: Receipt) {
  claim @by_id(id) == ((old self).by_id(id) else receipt)
  claim every other: Text { other == id or @by_id(other) == (old self).by_id(other) }

  if @get(id) is none { @add(id, receipt.name, receipt.amount, receipt.expires) }
}

fn ReceiptTable.forget_first(edit self) {
  require @size() > 0
  claim never panics
  claim @queue.items == (old @queue.items)[1..]
  claim every id: Text {
    @by_id(id) == if id == (old @queue.items)[0].0 { none } else { (old self).by_id(id) }
  }

  first_hash = hash(@hash_key, @queue.id_at(0))
  if @latest.get(first_hash) == @first_number { @latest.swap_remove(first_hash) }
  @queue.pop()
  @first_number +%= 1
}

pub fn ReceiptTable.forget_expired(edit self, now: MonotonicTime) {
  claim never panics
  claim every id: Text {
    @by_id(id) == (old self).by_id(id)
      or (@by_id(id) is none and (old self).by_id(id) is some(was) and was.expires <= now)
  }

  while @size() > 0 and @queue.expiry_at(0) <= now { @forget_first() }
}

pub fn ReceiptTable.sort_by_expiry(edit self) {
  claim every id: Text { @by_id(id) == (old self).by_id(id) }

  var items = List.filled_by(@size(), at => @queue.item_at(at))
  items.sort_by_int(item => (item.1.expires - MonotonicTime.distant_future()).micros())
  var sorted = ReceiptTable { hash_key: @hash_key }
  prove every item in @queue.items { items.has(item) }
  for at, item in items {
    invariant every id: Text { sorted.by_id(id) is none or sorted.by_id(id) == @by_id(id) }

    invariant every done in 0..at { sorted.by_id(items[done].0) is not none }

    sorted.add_if_new(item.0, item.1)
  }

  self = sorted
}

pub fn ReceiptTable.free_spare_room(edit self) {
  claim never panics
  claim every id: Text { @by_id(id) == (old self).by_id(id) }

  if not @peak.try_reset(@queue.size(), quarters_left: 3) { return }
  @queue.shrink_to_fit()
  @latest.shrink_to_fit()
}
