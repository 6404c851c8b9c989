// Remembers the increments that were counted, so that one that's sent again isn't counted again.
import ./peak { Peak }
import ./protocol { Increment, Outcome }

pub data Receipt { name: Text, amount: u64, expires: MonotonicTime }

pub type Receipts {
  pub readonly by_id: Map<Text, Receipt> = Map(),
  oldest_first: Deque<Text> = Deque(),

  // The ids from earlier runs, with the next to expire at the end. Their windows may be longer than
  // this run's, so in one queue they would keep the ids behind them from expiring.
  restored: List<Text> = [],

  peak: Peak = Peak.new(),
}
  // The queues have each remembered id once, and no others. One that they lacked would never be
  // freed.
  claim every id: Text {
    @oldest_first.items().count_of(id) + @restored.count_of(id)
      == if @by_id.has(id) { 1 } else { 0 }
  }

pub fn Receipts.new() -> Receipts {
  claim result.by_id.is_empty()

  Receipts {}
}

// Returns the answer to an increment whose id has been seen, or none if the id is new.
pub fn Receipts.recall(self, increment: Increment) -> Outcome? {
  claim match @by_id.get(increment.id) {
    none => result is none
    some(first) if first.name == increment.name and first.amount == increment.amount => {
      result == :duplicate
    }
    some(_) => result == :refused(:id_reused)
  }

  receipt = try @by_id.get(increment.id)

  // To acknowledge a different increment would promise a total that doesn't include it.
  if receipt.name != increment.name or receipt.amount != increment.amount {
    return :refused(:id_reused)
  }

  :duplicate
}

pub fn Receipts.remember(edit self, increment: Increment, expires: MonotonicTime) {
  require not @by_id.has(increment.id)
  claim never panics
  claim @recall(increment) == :duplicate and @by_id[increment.id].expires == expires
  claim every id: Text { id == increment.id or @by_id.get(id) == (old @by_id).get(id) }

  @by_id[increment.id] = Receipt { name: increment.name, amount: increment.amount, expires }
  @oldest_first.push_back(increment.id)
  @peak.note(@by_id.size)
}

// Brings back an id from an earlier run. They can come in any order, and more than once, so call
// `sort_restored` after the last.
pub fn Receipts.restore(edit self, id: Str, receipt: Receipt) {
  claim @by_id.get(id) == ((old @by_id).get(id) else receipt)
  claim every other: Text { other == id or @by_id.get(other) == (old @by_id).get(other) }

  if @by_id.has(id) { return }
  @by_id[id] = receipt
  @restored.push(id)
  @peak.note(@by_id.size)
}

pub fn Receipts.sort_restored(edit self) {
  claim @by_id == old @by_id

  @restored.sort_by_int(id => (MonotonicTime.distant_future() - @by_id[id].expires).micros())
}

// No id has been forgotten within its window, and no receipt has been added or changed.
pub spec fn Receipts.is_left_of(self, earlier: Receipts, now: MonotonicTime) -> Bool {
  (every id, receipt in earlier.by_id { receipt.expires <= now or @by_id.get(id) == receipt })
    and every id, receipt in @by_id { earlier.by_id.get(id) == receipt }
}

pub fn Receipts.forget_expired(edit self, now: MonotonicTime) {
  claim never panics
  claim @is_left_of(old self, now)

  while @oldest_first.first() is some(id) {
    receipt = @by_id.get(id) else panic("each id in the queue has a receipt")
    if receipt.expires > now { break }
    @by_id.swap_remove(id)
    @oldest_first.pop_front()
  }

  while @restored.last() is some(id) {
    receipt = @by_id.get(id) else panic("each restored id has a receipt")
    if receipt.expires > now { break }
    @by_id.swap_remove(id)
    @restored.pop()
  }
}

pub fn Receipts.free_spare_room(edit self) {
  claim @by_id == old @by_id

  if not @peak.try_reset(@by_id.size) { return }
  @by_id.shrink_to_fit()
  @oldest_first.shrink_to_fit()
  @restored.shrink_to_fit()
}
