// Remembers the increments that were counted, so that one that's sent again isn't counted again.
import ./protocol { Increment, Outcome }
import ./receipt_queue { Receipt }
import ./receipt_table { ReceiptTable }

pub type Receipts {
  counted: ReceiptTable,

  // The ids from earlier runs. Their windows may be longer than this run's, so in one table they
  // would keep the ids behind them from expiring.
  restored: ReceiptTable,
}
  claim every id: Text { @counted.by_id(id) is none or @restored.by_id(id) is none }

pub fn Receipts.new() -> Receipts {
  claim every id: Text { result.by_id(id) is none }

  Receipts { counted: ReceiptTable.new(), restored: ReceiptTable.new() }
}

pub spec fn Receipts.by_id(self, id: Str) -> Receipt? {
  @counted.by_id(id) else @restored.by_id(id)
}

fn Receipts.get(self, id: Str) -> Receipt? { @counted.get(id) else @restored.get(id) }

pub fn Receipts.size(self) -> Size { @restored.size() + @counted.size() }

pub fn Receipts.memory(self) -> Size { (@restored.memory() + @counted.memory()).to_size_clamped() }

// A receipt only ever moves toward the start, as those before it expire.
pub fn Receipts.item_at(self, at: Size) -> (Text, Receipt) {
  if at < @restored.size() {
    @restored.item_at(at)
  } else {
    @counted.item_at(at - @restored.size())
  }
}

// Returns the answer to an increment whose id has been seen, or none if the id is new.
pub fn Receipts.recall(self, increment: Increment) -> Outcome? {
  claim never panics
  claim match @by_id(increment.id) {
    none => result is none
    some(first) if first.name == increment.name and first.amount == increment.amount => {
      result == :duplicate
    }
    some(_) => result == :refused(:id_reused)
  }

  receipt = try @get(increment.id)

  // To acknowledge a different increment would promise a total that doesn't include it.
  if receipt.name != increment.name or receipt.amount != increment.amount {
    return :refused(:id_reused)
  }

  :duplicate
}

pub fn Receipts.remember(edit self, increment: Increment, expires: MonotonicTime) {
  require @recall(increment) is none
  claim never panics
  claim @by_id(increment.id) == Receipt { name: increment.name, amount: increment.amount, expires }
  claim every id: Text { id == increment.id or @by_id(id) == (old self).by_id(id) }

  @counted.add(increment.id, increment.name, increment.amount, expires)
}

// Brings back an id from an earlier run. They can come in any order, and more than once, so call
// `sort_restored` after the last.
pub fn Receipts.restore(edit self, id: Str, receipt: Receipt) {
  claim @by_id(id) == ((old self).by_id(id) else receipt)
  claim every other: Text { other == id or @by_id(other) == (old self).by_id(other) }

  if @counted.get(id) is none { @restored.add_if_new(id, receipt) }
}

pub spec fn Receipts.is_same_as(self, other: Receipts) -> Bool {
  every id: Text { @by_id(id) == other.by_id(id) }
}

pub fn Receipts.sort_restored(edit self) {
  claim @is_same_as(old self)

  @restored.sort_by_expiry()
}

// No id has been forgotten within its window, and no receipt has been added or changed.
pub spec fn Receipts.is_left_of(self, earlier: Receipts, now: MonotonicTime) -> Bool {
  every id: Text {
    @by_id(id) == earlier.by_id(id)
      or (@by_id(id) is none and earlier.by_id(id) is some(was) and was.expires <= now)
  }
}

pub fn Receipts.forget_expired(edit self, now: MonotonicTime) {
  claim never panics
  claim @is_left_of(old self, now)

  @counted.forget_expired(now)
  @restored.forget_expired(now)
}

pub fn Receipts.free_spare_room(edit self) {
  claim @is_same_as(old self)

  @counted.free_spare_room()
  @restored.free_spare_room()
}
