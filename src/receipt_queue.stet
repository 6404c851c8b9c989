// A queue of receipts, whose ids and names are packed into large blocks.
//
// As separate texts, they would share the allocator's pages with the names of counters, and one
// such name would keep a whole page in use long after its ids had expired.

// The allocator keeps each size apart, and no name is as large as the smallest block. It gives the
// largest pages of its own. A short queue has small blocks, since its first and last are part
// empty.
table next_block_size(block_count: Size) -> Size {
  0..=3 => 1280
  4..=9 => 4096
  else  => 16_384
}

pub data Receipt { name: Text, amount: u64, expires: MonotonicTime }

// The id and then the name are in the block of that number. The numbers wrap around.
type Entry {
  block: u64,
  start: Size,
  name_start: Size,
  end: Size,
  amount: u64,
  expires: MonotonicTime,
}

pub type ReceiptQueue {
  entries: Deque<Entry> = Deque(),
  blocks: Deque<List<u8>> = Deque(),
  first_block: u64 = 0,
  spare_bytes: Size = 0,  // in the last block
  pub readonly items: ProofOnly<List<(Text, Receipt)>> = proof_only([]),
}
  claim @items.size == @entries.size
  claim every at in 0..@entries.size {
    @entries[at].block -% @first_block < @blocks.size
      and @entries[at].spells(@items[at], @blocks[@entries[at].block -% @first_block])
  }
  claim every later in 0..@entries.size {
    every at in 0..later {
      @entries[at].block -% @first_block <= @entries[later].block -% @first_block
    }
  }

spec fn Entry.spells(self, item: (Text, Receipt), block: [u8]) -> Bool {
  @start <= @name_start <= @end <= block.size
    and block[@start..@name_start] == item.0.bytes
    and block[@name_start..@end] == item.1.name.bytes
    and @amount == item.1.amount
    and @expires == item.1.expires
}

pub fn ReceiptQueue.new() -> ReceiptQueue {
  claim result.items.size == 0

  ReceiptQueue {}
}

pub fn ReceiptQueue.size(self) -> Size {
  claim result == @items.size

  @entries.size
}

pub fn ReceiptQueue.text_size(self) -> Int {
  var sum = 0
  for block in @blocks { sum = sum.saturating_add(block.size) }
  sum
}

fn ReceiptQueue.block_of(self, entry: Entry) -> [u8] { @blocks[Int(entry.block -% @first_block)] }

pub fn ReceiptQueue.id_at(self, at: Size) -> [u8] {
  require at < @size()
  claim never panics
  claim result == @items[at].0.bytes

  entry = @entries[at]
  @block_of(entry)[entry.start..entry.name_start]
}

pub fn ReceiptQueue.expiry_at(self, at: Size) -> MonotonicTime {
  require at < @size()
  claim never panics
  claim result == @items[at].1.expires

  @entries[at].expires
}

pub fn ReceiptQueue.item_at(self, at: Size) -> (Text, Receipt) {
  require at < @size()
  claim never panics
  claim result == @items[at]

  entry = @entries[at]
  id = @id_at(at).utf8() else panic("an id is text")
  name = @block_of(entry)[entry.name_start..entry.end].utf8() else panic("a name is text")
  (id, Receipt { name, amount: entry.amount, expires: entry.expires })
}

fn ReceiptQueue.add_block(edit self, needed: Size) {
  claim never panics
  claim @items == old @items and @blocks.size > 0 and @spare_bytes >= needed

  @spare_bytes = max(needed, next_block_size(@blocks.size))
  var block = List<u8>()
  block.reserve(@spare_bytes)
  @blocks.push_back(block)
}

pub fn ReceiptQueue.push(edit self, id: Str, name: Str, amount: u64, expires: MonotonicTime) {
  claim never panics
  claim @items == old @items + [(id, Receipt { name, amount, expires })]

  needed = id.size + name.size
  if @blocks.is_empty() or needed > @spare_bytes { @add_block(needed) }
  @spare_bytes -= needed

  last = @blocks.size - 1
  start = @blocks[last].size
  @blocks[last].extend(id)
  @blocks[last].extend(name)
  @entries.push_back(Entry {
    block: @first_block +% u64(last),
    start,
    name_start: start + id.size,
    end: start + needed,
    amount,
    expires,
  })

  @items = proof_only(@items + [(id, Receipt { name, amount, expires })])
}

pub fn ReceiptQueue.pop(edit self) {
  require @size() > 0
  claim never panics
  claim @items == (old @items)[1..]

  spec before = self
  @entries.pop_front()
  @items = proof_only(@items[1..])
  prove every at in 0..@entries.size { @entries[at] == before.entries[at + 1] }
  if @entries.first()?.block != @first_block {
    @blocks.pop_front()
    @first_block +%= 1
  }
}

pub fn ReceiptQueue.shrink_to_fit(edit self) {
  claim never panics
  claim @items == old @items

  @entries.shrink_to_fit()
  @blocks.shrink_to_fit()

  // Otherwise a trickle of ids could keep a large block for a long time.
  @spare_bytes = 0
}
