// What can be done to a counter, from any core. Each change or read is one `atomic` block.
//
// A name hashes to its home stripe, and the counter's shards are in that stripe and those after it.
// The stripes that it would fill at the ceiling are its row, so a block that holds the row has the
// whole counter to itself. A request id hashes to the stripe that remembers it.
part panic_proofs, snapshots, storage_proofs

import cores
import serving
import server/config
import ./memory_budget { Budget, Need }
import ./protocol { Increment, Outcome, Reading }
import ./receipt_queue { Receipt }
import ./shards { Counter, Shard, ShardCount }
import ./stripes { Bill, Route, Stripe, Stripes, any_stripe, ledger_stripe, stripe_count }
import ./traffic { Busy, Traffic }
import ./vacancies { Room }

// Knows which stripes to use. The counters themselves are behind the Stripes port.
pub type Counters {
  hasher: cores.Stripes,
  ceiling: ShardCount,
  id_window: Duration,
  max_counters: Size,
  pub readonly budget: Budget,
} where hasher.n == stripe_count

type StripeIndex = Int where 0 <= it < stripe_count

pub fn Counters.new(
  ceiling: ShardCount,
  id_window: Duration,
  max_counters: Size,
  budget: Budget = Budget.new(is_saving: false),
) -> Counters {
  Counters { hasher: cores.Stripes.new(stripe_count), ceiling, id_window, max_counters, budget }
}

fn Counters.stripe_of(self, key: Str) -> StripeIndex {
  claim never panics
  claim terminates

  @hasher.stripe_of(key)
}

fn Counters.stripe_of_shard(self, name: Str, index: Size) -> StripeIndex {
  (@stripe_of(name) + index) % stripe_count
}

spec fn Counters.is_row(self, row: [StripeIndex], name: Str) -> Bool {
  row.size == @ceiling and every index, stripe in row { stripe == @stripe_of_shard(name, index) }
}

fn Counters.row(self, name: Str) -> List<StripeIndex> {
  claim @is_row(result, name)

  home = @stripe_of(name)
  List.filled_by(@ceiling, index => (home + index) % stripe_count)
}

// Every counter has a shard in its home stripe. The caller has to hold that.
fn Counters.has(self, row: [StripeIndex], name: Str) -> Bool {
  proved require @is_row(row, name)
  claim last Stripes.shard(@stripe_of(name), name) returned first and result == (first is not none)

  Stripes.shard(row[0], name) is not none
}

// The caller has to hold the row, here and in `scatter`.
fn Counters.gather(self, row: [StripeIndex], name: Str) -> Counter {
  proved require @is_row(row, name)
  claim before Counters.assemble(_, found) { last find_shards(row, name) returned found }
  claim last Counters.assemble(self, _) returned counter and result == counter
  claim result.ceiling == @ceiling

  @assemble(find_shards(row, name))
}

fn find_shards(row: [StripeIndex], name: Str) -> List<Shard> {
  var found = List<Shard>()
  for stripe in row {
    if Stripes.shard(stripe, name) is some(shard) { found.push(shard) }
  }

  found
}

// Panics if the shards don't make up a whole counter. storage_proofs.stet shows that they do.
fn Counters.assemble(self, take found: List<Shard>) -> Counter {
  if found.is_empty() { Counter.new(@ceiling) } else { Counter.of(found, @ceiling) }
}

// `more` is added to the first shard's traffic.
fn Counters.scatter(self, row: [StripeIndex], name: Str, counter: Counter, more: Traffic) {
  proved require @is_row(row, name) and counter.ceiling == @ceiling

  for index, stripe in row {
    added = if index == 0 { more } else { Traffic {} }
    Stripes.set_shard(stripe, name, counter.shards.get(index), added)
  }
}

// Takes away every shard of the name, and their traffic. The caller has to hold the row.
fn Counters.erase(self, row: [StripeIndex], name: Str) {
  proved require @is_row(row, name)

  for stripe in row { Stripes.set_shard(stripe, name, none, Traffic {}) }
}

// Adds up the traffic of the name's shards in those stripes.
fn traffic_in(part_of_row: [StripeIndex], name: Str) -> Traffic {
  var sum = Traffic {}
  for stripe in part_of_row {
    if Stripes.traffic_of(stripe, name) is some(more) { sum.add(more) }
  }

  sum
}

// Returns false if the name is new and there's no room for it. Otherwise the caller, which has
// to hold the row and the ledger's stripe, must go on to store the counter.
fn Counters.try_admit(self, row: [StripeIndex], name: Str) -> Bool {
  proved require @is_row(row, name)

  // A counter that exists is never refused, and a new one only for lack of room.
  claim last Stripes.shard(@stripe_of(name), name) returned first
    and result
      == (first is not none or Stripes.try_admit(ledger_stripe, @max_counters) returned true)
  claim result
    or Counters.has_memory_for(self, _, name) returned false
    or Stripes.try_admit(ledger_stripe, @max_counters) returned false
  claim before Stripes.try_admit(_, _, admitted) {
    admitted == name and Counters.has_memory_for(self, _, name) returned true
  }

  if Stripes.shard(row[0], name) is not none { return true }
  @has_memory_for(row[0], name) and Stripes.try_admit(ledger_stripe, @max_counters, name)
}

// The caller has to hold the new name's home stripe and the ledger's.
fn Counters.has_memory_for(self, home: StripeIndex, name: Str) -> Bool {
  claim result or serving.lasts_past(50, @budget.reserved_pages) returned true

  // Only a name that fits in what removals have left is accepted past half. None is past 60%
  // without the ids, or past 65% with them.
  claim if result {
    serving.lasts_past(50, @budget.reserved_pages) returned false
      or (last Stripes.vacancies(ledger_stripe) returned left
        and left.fits(name)
        and serving.lasts_past(65, @budget.reserved_pages) returned false
        and last Stripes.pages_of_ids returned id_pages
        and last serving.lasts_past(percent, pages) returned false
        and percent <= 60
        and pages == @budget.reserved_pages - id_pages)
  }

  if @budget.allows(:new_name) { return true }
  if not Stripes.vacancies(ledger_stripe).fits(name) { return false }
  if not @budget.allows(:refill_beside_ids) { return false }
  need: Need = if Stripes.might_double(home) { :refill_in_full_table } else { :refill }
  @budget.allows(need, -Stripes.pages_of_ids(any_stripe))
}

// How many times the amount has gone into a total, by one shard or by the whole counter.
spec fn times_added() -> Int {
  (if Stripes.try_add returned true { 1 } else { 0 }) + Counters.scatter.calls.size
}

// The id is looked up and remembered in the same block as the amount is added, since two copies of
// a datagram can reach two cores at once. The clock is read there too, or a wait for the locks
// would come out of the id's window.
pub fn Counters.add(self, increment: Increment, core: Size) -> Outcome {
  // An id that's still known gets the stripe's answer, and changes nothing. Any other is either
  // added once, remembered and acknowledged, or else refused with nothing changed.
  claim last Stripes.recall returned known and match known {
    some(answer) => result == answer and times_added() == 0 and not Stripes.remember called
    none if result is :counted => times_added() == 1 and Stripes.remember called
    none =>
      result is :refused(:overflow | :full) and times_added() == 0 and not Stripes.remember called
  }

  // Every core asks the same stripe about an id, which is then remembered for the whole window.
  claim before Stripes.recall(stripe, asked, now) {
    stripe == @stripe_of(increment.id) and asked == increment and last Clock.monotonic returned now
  }

  claim before Stripes.remember(stripe, counted, expires) {
    last Stripes.recall(stripe, counted, now) returned none and expires == now + @id_window
  }

  // Just its amount is added, to just its counter. The cores take a counter's shards in turn.
  claim Stripes.try_add.calls.size <= 1
  claim before Stripes.try_add(stripe, name, amount) {
    last Stripes.route(_, increment.name) returned route
      and stripe == @stripe_of_shard(name, core % route.shard_count)
      and name == increment.name
      and amount == increment.amount
  }

  claim before Counters.scatter(_, _, name, stored, _) {
    last Counters.gather(self, _, increment.name) returned found
      and name == increment.name
      and stored.total() == found.total() + increment.amount
      and stored.shards.size == found.shards.size
  }

  // It goes into the traffic once too. `Stripe.try_add` claims that for one shard.
  claim before Counters.scatter(_, _, _, _, more) { more == Traffic { pending: 1 } }

  // A new id is refused only if the whole total would pass the limit, or there's no room.
  claim if result is :refused(:overflow) {
    Stripes.recall returned some(_)
      or (last Counters.gather(self, _, increment.name) returned found
        and found.total() + increment.amount > 18_446_744_073_709_551_615)
  }

  claim if result is :refused(:full) {
    Stripes.recall returned some(_)
      or config.has_memory_for_growth returned false
      or Counters.try_admit(self, _, increment.name) returned false
  }

  if not memory_budget.allows_increment() {
    // No id is forgotten early to make room, so a resend can still be acknowledged.
    now = Clock.monotonic()
    return Stripes.recall(@stripe_of(increment.id), increment, now) else :refused(:full)
  }

  @add_to_shard(increment, core) else @add_to_counter(increment)
}

// The usual way, which locks only this core's shard and the id. Returns none, having counted
// nothing, if the name is new, the shard lacks room, or a merge or a removal has just taken it.
fn Counters.add_to_shard(self, increment: Increment, core: Size) -> Outcome? {
  id_stripe = @stripe_of(increment.id)
  route = Stripes.route(id_stripe, increment.name)
  shard_stripe = @stripe_of_shard(increment.name, core % route.shard_count)
  atomic Stripes[id_stripe, shard_stripe] {
    now = Clock.monotonic()
    if Stripes.recall(id_stripe, increment, now) is some(outcome) { return outcome }
    if not Stripes.try_add(shard_stripe, increment.name, increment.amount) { return none }
    Stripes.remember(id_stripe, increment, now + @id_window)
  }

  :counted
}

fn Counters.add_to_counter(self, increment: Increment) -> Outcome {
  id_stripe = @stripe_of(increment.id)
  row = @row(increment.name)

  // As in `read`, the proof that the locks are held needs the keys in this form.
  others: List<StripeIndex> = [ledger_stripe, id_stripe]
  atomic Stripes[row[0], ..others, ..row] {
    now = Clock.monotonic()
    if Stripes.recall(id_stripe, increment, now) is some(outcome) { return outcome }
    var counter = @gather(row, increment.name)
    if not counter.try_add(increment.amount) { return :refused(:overflow) }
    if not @try_admit(row, increment.name) { return :refused(:full) }
    @scatter(row, increment.name, counter, traffic.one_increment)
    Stripes.remember(id_stripe, increment, now + @id_window)
  }

  :counted
}

pub fn Counters.read(self, name: Str) -> Reading {
  claim never uses Stripes except [Stripes.shard]
  claim last Counters.gather(self, _, name) returned found
    and result.total == found.total()
    and result.shard_count == found.shards.size
  claim 1 <= result.shard_count <= @ceiling

  row = @row(name)

  // The home stripe is in the row already. The proof that the locks are held needs it named.
  counter = atomic Stripes[row[0], ..row] { @gather(row, name) }
  Reading { total: counter.total(), shard_count: counter.shards.size }
}

pub type Cause = rate | pin
pub type ResizeError = bad_count | pinned | full
pub data Change { name: Text, from: Int, to: Int, total: u64, cause: Cause }

pub fn Change.is_split(self) -> Bool { @to > @from }

// The caller has to hold every stripe.
fn reroute(name: Str, route: Route) {
  claim before Stripes.set_route(_, routed, given) { routed == name and given == route }
  claim every stripe in 0..stripe_count { Stripes.set_route(stripe) called }

  for stripe in 0..stripe_count { Stripes.set_route(stripe, name, route) }
}

// Moves the values and reroutes the increments as one step. Once a counter is resized by a pin,
// only another pin can resize it, until it's unpinned.
pub fn Counters.resize(self, name: Str, count: Int, cause: Cause) -> Change fails ResizeError {
  // A split or a merge never changes a total, or touches another counter.
  claim before Counters.scatter(_, _, stored_name, stored, _) {
    last Counters.gather(self, _, name) returned found
      and stored_name == name
      and stored.total() == found.total()
      and stored.shards.size == count
  }

  claim before reroute(routed, route) {
    routed == name and route.shard_count == count and route.is_pinned == (cause is :pin)
  }

  // It's done in full or not at all.
  claim Counters.scatter.calls.size == if succeeds { 1 } else { 0 }
  claim reroute.calls.size == if succeeds { 1 } else { 0 }

  // Nothing more is stored, be it a shard or a route, unless it leaves room for increments.
  claim before Counters.scatter(_, _, _, stored, _) {
    last Counters.gather(self, _, name) returned found
      and last Stripes.route(any_stripe, name) returned was
      and if stored.shards.size > found.shards.size or (cause is :pin and was == Route {}) {
        last Stripes.pages_to_grow(_, name, _) returned pages
          and serving.lasts_past(60, pages + @budget.reserved_pages) returned false
      }
  }

  // It's refused for just these reasons.
  claim last Stripes.route(any_stripe, name) returned route
    and (fails :pinned) == (route.is_pinned and cause is :rate)
  claim fails :pinned or (fails :bad_count) == not (1 <= count <= @ceiling)
  claim if fails :full {
    Counters.try_admit returned false
      or (serving.lasts_past(60, _) returned true
        and last Counters.gather returned found
        and last Stripes.route(any_stripe, name) returned was
        and (count > found.shards.size or (cause is :pin and was == Route {})))
  }

  claim if succeeds {
    last Counters.gather(self, _, name) returned found
      and result == Change { name, from: found.shards.size, to: count, total: found.total(), cause }
  }

  row = @row(name)
  atomic Stripes {
    route = Stripes.route(any_stripe, name)
    if route.is_pinned and cause is not :pin { fail :pinned }
    var counter = @gather(row, name)
    from = counter.shards.size
    if not counter.try_resize(count) { fail :bad_count }

    // Even a pin of one shard takes memory, for a route in every stripe.
    if count > from or (cause is :pin and route == Route {}) {
      pages = Stripes.pages_to_grow(any_stripe, name, max(count - from, 0))
      if not @budget.allows(:split_or_pin, pages) { fail :full }
    }

    if not @try_admit(row, name) { fail :full }

    // The traffic of the shards that are merged away still counts, for the rate and the report.
    @scatter(row, name, counter, traffic_in(row[counter.shards.size..], name))
    reroute(name, Route { shard_count: counter.shards.size, is_pinned: cause is :pin })
    Change { name, from, to: counter.shards.size, total: counter.total(), cause }
  }
}

// The counter keeps its shards until its rate calls for a change.
pub fn Counters.unpin(self, name: Str) {
  claim reroute.calls.size == 1
  claim before reroute(routed, route) {
    last Stripes.route(any_stripe, name) returned was
      and routed == name
      and route.shard_count == was.shard_count
      and not route.is_pinned
  }

  atomic Stripes {
    reroute(name, Route { ..Stripes.route(any_stripe, name), is_pinned: false })
  }
}

// Returns a bill for the counter's last total, or none if the name has no counter. Its ids stay for
// their windows, or a resend of an increment that's in that total would be counted again.
pub fn Counters.remove(self, name: Str, operator: Str, bill_id: Str) -> Bill? {
  // It's done in full if the name has a counter. Otherwise nothing changes.
  claim last Counters.has(self, _, name) returned exists and exists == (result is not none)
  claim Counters.erase.calls.size == if result is none { 0 } else { 1 }
  claim reroute.calls.size == Counters.erase.calls.size
  claim Stripes.release.calls.size == Counters.erase.calls.size
  claim Stripes.mark_unsaved.calls.size == Counters.erase.calls.size
  claim Stripes.keep_bill.calls.size == Counters.erase.calls.size

  // The bill is for all that the counter had just before it went, and is kept for the log.
  claim if result is some(bill) {
    last Counters.gather(self, _, name) returned found
      and bill == Bill { id: bill_id, name, total: found.total(), operator }
      and Stripes.keep_bill(ledger_stripe, bill) called
  }

  claim before Counters.gather(_, _, _) { Counters.erase never called }

  // It touches no other counter, and no id.
  claim before Stripes.set_shard(_, erased, shard, _) { erased == name and shard is none }
  claim before reroute(routed, route) { routed == name and route == Route {} }
  claim before Stripes.release(stripe, _) { stripe == ledger_stripe }
  claim before Stripes.mark_unsaved(_, marked) { marked == name }
  claim never uses Stripes except [
    Stripes.shard,
    Stripes.set_shard,
    Stripes.set_route,
    Stripes.release,
    Stripes.mark_unsaved,
    Stripes.keep_bill,
  ]

  row = @row(name)
  atomic Stripes {
    if not @has(row, name) { return none }
    bill = Bill { id: bill_id, name, total: @gather(row, name).total(), operator }
    @erase(row, name)
    reroute(name, Route {})
    Stripes.release(ledger_stripe, name)
    Stripes.mark_unsaved(ledger_stripe, name)
    Stripes.keep_bill(ledger_stripe, bill)
    bill
  }
}

pub fn Counters.unlogged_bills(self) -> List<Bill> { Stripes.bills(ledger_stripe) }

// Call this once the log has the bill.
pub fn Counters.drop_bill(self, id: Str) { Stripes.drop_bill(ledger_stripe, id) }

// Returns the routes of the counters that are split or pinned.
pub fn Counters.routes(self) -> Map<Text, Route> { Stripes.routes(any_stripe) }

// This and the next two functions go a stripe at a time, so that clients hardly wait. A merge moves
// traffic between stripes, so they have to run on the same thread as the resizes and removals.
pub fn Counters.end_interval(self, ends_stretch: Bool) {
  for stripe in 0..stripe_count { Stripes.end_interval(stripe, ends_stretch) }
}

// Visits each counter that's split or pinned, or that was used in the last whole interval, with
// the number of its increments then. Only one stripe's names are copied at a time.
//
// `visit` can't wait, or a name might be removed meanwhile, and a resize would bring it back.
pub fn Counters.each_active(self, visit: nonblocking fn(Str, Route, Int)) {
  routes = @routes()
  for stripe in 0..stripe_count {
    for busy in Stripes.latest_traffic(stripe) {
      if not routes.has(busy.name) { visit(busy.name, Route {}, busy.increments) }
    }
  }

  for name, route in routes { visit(name, route, traffic_in(@row(name), name).latest) }
}

// Returns the names with the most increments in the current stretch and the previous one.
pub fn Counters.busiest(self) -> List<Busy> {
  routes = @routes()
  var top = List<Busy>()

  // A stripe has only a part of a split counter's traffic. But a name that loses its place to that
  // part would lose it to the whole too.
  for stripe in 0..stripe_count {
    for busy in Stripes.busiest(stripe) {
      if not routes.has(busy.name) { traffic.rank(edit top, busy.name, busy.increments) }
    }
  }

  for name, _ in routes {
    traffic.rank(edit top, name, traffic_in(@row(name), name).reported())
  }

  top
}

// A stripe forgets old ids whenever it looks one up. This frees them once the traffic has stopped,
// and gives back the room that ids, splits and pins no longer need.
pub fn Counters.sweep(self, now: MonotonicTime) {
  for stripe in 0..stripe_count {
    Stripes.forget_expired(stripe, now)
    Stripes.free_spare_room(stripe)
  }
}

// No two shards of a counter share a stripe, or its lock.
pub proof fn shards_have_their_own_stripes(counters: Counters, name: Str, first: Int, second: Int) {
  require 0 <= first < second < shards.max_shards
  claim counters.stripe_of_shard(name, first) != counters.stripe_of_shard(name, second)
}
