// The state that the cores share. It's divided into stripes, each with a lock of its own.
part ledger

import ./memory_budget { Pages, page_size }
import ./peak { Peak }
import ./protocol { Increment, Outcome }
import ./receipt_queue { Receipt, ReceiptQueue }
import ./receipts { Receipts }
import ./shards { Shard, ShardCount }
import ./traffic { Busy, Traffic }
import ./vacancies { Room, Vacancies }

// No two shards of a counter are in the same stripe.
pub const stripe_count = shards.max_shards

// For a question that one stripe can answer for all. They have the same routes, and about as many
// shards and ids.
pub const any_stripe = 0

// How many entries are copied at a time for a checkpoint. That's 75 KB of the longest.
const part_size = 64

// The first argument of each operation picks the stripe.
pub locked port Stripes = Stripe {
  shard,
  set_shard,
  try_add,
  route,
  set_route,
  routes,
  traffic_of,
  end_interval,
  latest_traffic,
  busiest,
  recall,
  remember,
  forget_expired,
  free_spare_room,
  pages_to_grow,
  might_double,
  pages_of_ids,
  take_unsaved_ids,
  restore_id,
  sort_restored,
  id_count,
  names_before,
  ids_before,

  // These are in ledger.stet.
  try_admit,
  release,
  vacancies,
  restore_vacancies,
  keep_bill,
  drop_bill,
  bills,
  mark_unsaved,
  take_unsaved,
}

// How many shards a counter's increments have to choose from, and whether an operator fixed that.
pub data Route { shard_count: ShardCount = 1, is_pinned: Bool = false }

type ExtraShards = Int where 0 <= it < shards.max_shards

// A shard's traffic is stored with it, so its room is taken when the shard is accepted. A separate
// table of the names in use would grow into the room that's left for request ids.
type Slot { shard: Shard, traffic: Traffic = Traffic {} }

pub type Stripe {
  shards: Map<Text, Slot> = Map(),
  shards_peak: Peak = Peak.new(),

  // Every stripe has the same routes, so that no one lock is in the way of a hot counter. The
  // default route isn't stored.
  routes: Map<Text, Route> = Map(),
  routes_peak: Peak = Peak.new(),

  receipts: Receipts,

  is_saving: Bool,
  unsaved_ids: ReceiptQueue = ReceiptQueue.new(),

  ledger: Ledger? = none,  // only in `ledger_stripe`
}
  claim every method except [set_shard, try_add, end_interval] { @shards == old @shards }
  claim every method except [remember, take_unsaved_ids] {
    identical(@unsaved_ids, old @unsaved_ids)
  }
  claim every method except [set_route, mark_unsaved, take_unsaved, keep_bill, drop_bill] {
    identical(contents(@ledger).unsaved, contents(old @ledger).unsaved)
  }
  claim every method except [keep_bill, drop_bill] {
    identical(contents(@ledger).unlogged_bills, contents(old @ledger).unlogged_bills)
  }
  claim every method except [set_route] { @routes == old @routes }
  claim every method except [
    recall,
    remember,
    forget_expired,
    free_spare_room,
    restore_id,
    sort_restored,
  ] { identical(@receipts, old @receipts) }

// With `is_saving`, something has to keep calling `take_unsaved` and `take_unsaved_ids`.
pub fn new(is_saving: Bool = false) -> List<Stripe> {
  List.filled_by(stripe_count, _ => Stripe { receipts: Receipts.new(), is_saving })
}

pub fn Stripe.shard(self, _stripe: Int, name: Str) -> Shard? { @shards.get(name)?.shard }

// A shard that's replaced keeps its traffic, and `more` is added to that.
pub fn Stripe.set_shard(edit self, _stripe: Int, name: Str, shard: Shard?, more: Traffic) {
  if shard is some(kept) {
    edit slot = @shards.get_or_insert(name, Slot { shard: kept })
    slot.shard = kept
    slot.traffic.add(more)
  } else {
    @shards.swap_remove(name)
  }

  @shards_peak.note(@shards.size)
}

// Returns false if the counter has no shard here, or if that shard lacks room.
pub fn Stripe.try_add(edit self, stripe: Int, name: Str, amount: u64) -> Bool {
  claim never allocates

  // A name's traffic gains one for an increment that's counted, and nothing for any other.
  claim every other: Text {
    (result and other == name) or @traffic_of(stripe, other) == (old self).traffic_of(stripe, other)
  }

  claim if result {
    (old self).traffic_of(stripe, name) is some(was)
      and @traffic_of(stripe, name)
        == Traffic { ..was, pending: min(was.pending + 1, Int.max_value()) }
  }

  edit slot = @shards.get(name) else return false
  if not slot.shard.try_add(amount) { return false }
  slot.traffic.add(traffic.one_increment)
  true
}

fn Stripe.route(self, _stripe: Int, name: Str) -> Route { @routes.get(name) else Route {} }

fn Stripe.set_route(edit self, stripe: Int, name: Str, route: Route) {
  claim @route(stripe, name) == route
  claim every other: Text {
    other == name or @route(stripe, other) == (old self).route(stripe, other)
  }

  claim if @is_saving
      and stripe == ledger_stripe
      and (route.is_pinned or (old self).route(stripe, name).is_pinned) {
    contents(@ledger).unsaved.names == contents(old @ledger).unsaved.names + [name]
  } else {
    identical(@ledger, old @ledger)
  }

  if @is_saving and stripe == ledger_stripe {
    was_pinned = @routes.get(name) is some(was) and was.is_pinned
    if was_pinned or route.is_pinned { open(edit @ledger).unsaved.names.push(name) }
  }

  if route == Route {} { @routes.swap_remove(name) } else { @routes[name] = route }
  @routes_peak.note(@routes.size)
}

fn Stripe.routes(self, _stripe: Int) -> Map<Text, Route> { @routes }

fn Stripe.traffic_of(self, _stripe: Int, name: Str) -> Traffic? { @shards.get(name)?.traffic }

fn Stripe.end_interval(edit self, _stripe: Int, ends_stretch: Bool) {
  claim never allocates
  claim every name: Text { @shard(0, name) == (old self).shard(0, name) }

  for _, edit slot in @shards { slot.traffic.end_interval(ends_stretch) }
}

// Returns the names that had increments here in the last whole interval, and how many.
fn Stripe.latest_traffic(self, _stripe: Int) -> List<Busy> {
  @shards.filter_map((name, slot) => {
    if slot.traffic.latest > 0 { Busy { name, increments: slot.traffic.latest } } else { none }
  })
}

fn Stripe.busiest(self, _stripe: Int) -> List<Busy> {
  var top = List<Busy>()
  for name, slot in @shards { traffic.rank(edit top, name, slot.traffic.reported()) }
  top
}

// Returns the answer to an increment whose id is still within its window, or none for any other.
fn Stripe.recall(edit self, _stripe: Int, increment: Increment, now: MonotonicTime) -> Outcome? {
  claim @receipts.is_left_of(old @receipts, now)
  claim (result is none) == (@receipts.by_id(increment.id) is none)
  claim result is none or result == (old @receipts).recall(increment)
  claim if (old @receipts).by_id(increment.id) is some(first) and now < first.expires {
    result is not none
  }

  @receipts.forget_expired(now)
  @receipts.recall(increment)
}

fn Stripe.remember(edit self, _stripe: Int, increment: Increment, expires: MonotonicTime) {
  claim @receipts.recall(increment) == :duplicate
    and @receipts.by_id(increment.id)?.expires == expires
  claim every id: Text {
    id == increment.id or @receipts.by_id(id) == (old @receipts).by_id(id)
  }

  // A counted id waits to be saved just as it's remembered, and pushes no other out.
  claim @receipts.by_id(increment.id) is some(kept)
    and @unsaved_ids.items
      == old @unsaved_ids.items + if @is_saving { [(increment.id, kept)] } else { [] }

  // allow(slow-guard): checking that the id is new only loops if two ids have the same hash.
  @receipts.remember(increment, expires)
  if @is_saving {
    @unsaved_ids.push(increment.id, increment.name, increment.amount, expires)
  }
}

fn Stripe.take_unsaved_ids(edit self, _stripe: Int) -> ReceiptQueue {
  claim identical(result, old @unsaved_ids)

  replace(edit @unsaved_ids, ReceiptQueue.new())
}

fn Stripe.restore_id(edit self, _stripe: Int, id: Str, receipt: Receipt) {
  claim @receipts.by_id(id) == ((old @receipts).by_id(id) else receipt)
  claim every other: Text {
    other == id or @receipts.by_id(other) == (old @receipts).by_id(other)
  }

  @receipts.restore(id, receipt)
}

fn Stripe.sort_restored(edit self, _stripe: Int) {
  claim @receipts.is_same_as(old @receipts)

  @receipts.sort_restored()
}

fn Stripe.id_count(self, _stripe: Int) -> Size { @receipts.size() }

// Returns the last few entries before that position, and the position of the first of them.
//
// A table can be read like that from its end to its start, while it changes. An entry only ever
// moves toward the start, into the place of one that's removed, so none is missed.
fn entries_before<T: Owned>(
  position: Size,
  size: Size,
  entry_at: fn(Size) -> T,
) -> (Size, List<T>) {
  end = min(position, size)
  start = max(end - part_size, 0)
  (start, List.filled_by(end - start, n => entry_at(start + n)))
}

fn Stripe.names_before(self, _stripe: Int, position: Size) -> (Size, List<Text>) {
  entries_before(position, @shards.size, at => copy @shards.key_at(at))
}

fn Stripe.ids_before(self, _stripe: Int, position: Size) -> (Size, List<(Text, Receipt)>) {
  entries_before(position, @receipts.size(), at => @receipts.item_at(at))
}

fn Stripe.forget_expired(edit self, _stripe: Int, now: MonotonicTime) {
  claim @receipts.is_left_of(old @receipts, now)

  @receipts.forget_expired(now)
}

fn Stripe.free_spare_room(edit self, _stripe: Int) {
  claim @receipts.is_same_as(old @receipts)

  @receipts.free_spare_room()
  if @shards_peak.try_reset(@shards.size) { @shards.shrink_to_fit() }
  if @routes_peak.try_reset(@routes.size) { @routes.shrink_to_fit() }
}

// The most that one more entry can add to a table of that size. A table that's full doubles, which
// takes under 128 bytes for each entry.
fn pages_to_insert(table_size: Size, name: Str) -> Pages {
  table_size.ceil_div(page_size / 128) + name.size.ceil_div(page_size)
}

// About the most memory that a route and some more shards can take, in all the stripes together.
fn Stripe.pages_to_grow(self, _stripe: Int, name: Str, more_shards: ExtraShards) -> Pages {
  more_routes = if @routes.has(name) { 0 } else { stripe_count }
  more_routes * pages_to_insert(@routes.size, name)
    + more_shards * pages_to_insert(@shards.size, name)
}

// A table doubles as it passes a power of two, unless it has held more shards than it does.
fn Stripe.might_double(self, _stripe: Int) -> Bool {
  @shards.size.is_power_of_two() and @shards.size >= @shards_peak.size
}

// About how much memory the ids take, in all the stripes together.
fn Stripe.pages_of_ids(self, _stripe: Int) -> Size {
  @receipts.memory() / (page_size / stripe_count)
}
