// Copies counters and ids out of the stripes, to be saved, and puts them back after a restart.
part of counters

// All that a restart keeps of a counter. `pin` is its number of shards, if it's pinned.
pub data CounterState { name: Text, total: u64, pin: Int? = none }

// No name is both among the counters and removed.
pub data Snapshot {
  counters: List<CounterState> = [],
  removed: List<Text> = [],
  ids: List<(Text, Receipt)> = [],
  unlogged_bills: List<Bill>? = none,  // all of them, or none if they haven't changed
}

// Returns none if the name has no counter. The caller has to hold the row.
fn Counters.state_of(self, row: [StripeIndex], name: Str) -> CounterState? {
  proved require @is_row(row, name)
  claim last Counters.has(self, _, name) returned exists and exists == (result is not none)
  claim if result is some(state) {
    last Counters.gather(self, _, name) returned found
      and last Stripes.route(_, name) returned route
      and state.name == name
      and state.total == found.total()
      and state.pin == if route.is_pinned { found.shards.size } else { none }
  }

  if not @has(row, name) { return none }
  counter = @gather(row, name)
  pin = if Stripes.route(row[0], name).is_pinned { counter.shards.size } else { none }
  CounterState { name, total: counter.total(), pin }
}

// Returns the ids that were counted since the last call, and each counter that has changed or gone.
//
// It's one block, so that the totals hold just the increments whose ids have been taken. If a total
// were saved without one of those ids, or an id without its total, a crash and a resend would count
// that increment twice or never. For the same reason, a removal is taken with its bill.
pub fn Counters.take_changes(self) -> Snapshot {
  atomic Stripes {
    unsaved = Stripes.take_unsaved(ledger_stripe)
    var ids = List<(Text, Receipt)>(), names = Set.of(unsaved.names)
    for stripe in 0..stripe_count {
      queue = Stripes.take_unsaved_ids(stripe)
      for at in 0..queue.size() { ids.push(queue.item_at(at)) }
    }

    for (_, receipt) in ids { names.add(receipt.name) }
    var changes = Snapshot { ids }
    if unsaved.has_bills { changes.unlogged_bills = @unlogged_bills() }
    for name in names {
      match @state_of(@row(name), name) {
        some(state) => changes.counters.push(state)
        none => changes.removed.push(name)
      }
    }

    changes
  }
}

// Visits every counter and id that's there throughout, in small parts, so that it takes little
// memory and clients hardly wait. The parts are from different moments, and may overlap. Returns
// false as soon as `visit` does.
pub fn Counters.each_part(self, visit: fn(take Snapshot) -> Bool) -> Bool {
  for stripe in 0..stripe_count {
    var position: Size = Size.max_items()
    while position > 0 {
      (start, names) = Stripes.names_before(stripe, position)
      position = start
      counters = names.filter(name => @stripe_of(name) == stripe).filter_map(name => {
        row = @row(name)
        atomic Stripes[row[0], ..row] { @state_of(row, name) }
      })

      if not visit(Snapshot { counters }) { return false }
    }

    position = Size.max_items()
    while position > 0 {
      (start, ids) = Stripes.ids_before(stripe, position)
      position = start
      if not visit(Snapshot { ids }) { return false }
    }
  }

  true
}

pub fn Counters.id_count(self) -> Int {
  var count = 0
  for stripe in 0..stripe_count { count += Stripes.id_count(stripe) }
  count
}

// About how much memory the counters that have been removed took, in all.
pub fn Counters.removed_bytes(self) -> Int { Stripes.vacancies(ledger_stripe).ever_left }

pub fn Counters.vacant_room(self) -> Room { Stripes.vacancies(ledger_stripe).room() }

pub fn Counters.restore_vacant_room(self, room: Room) {
  Stripes.restore_vacancies(ledger_stripe, room)
}

// Makes the counter as it was saved, whatever the quota of names. Nothing here is refused for lack
// of memory either, so the caller has to watch that. A later call can replace a state, unless that
// had a pin.
pub fn Counters.restore(self, state: CounterState) fails ResizeError {
  claim before Counters.scatter(_, _, stored_name, stored, _) {
    stored_name == state.name
      and stored.total() == state.total
      and stored.shards.size == (state.pin else 1)
  }

  claim before reroute(routed, route) {
    routed == state.name and route.is_pinned and state.pin == route.shard_count
  }

  // It's done in full, unless the pin is one that this server doesn't allow.
  claim fails == (state.pin is some(pinned) and not (1 <= pinned <= @ceiling))
  claim Counters.scatter.calls.size == if succeeds { 1 } else { 0 }
  claim reroute.calls.size == if succeeds and state.pin is not none { 1 } else { 0 }

  name = state.name
  var counter = Counter.new(@ceiling)
  if not counter.try_add(state.total) { panic("an empty counter has room for any amount") }
  if state.pin is some(count) and not counter.try_resize(count) { fail :bad_count }

  row = @row(name)
  atomic Stripes[ledger_stripe, row[0], ..row] {
    if Stripes.shard(row[0], name) is none {
      _ = Stripes.try_admit(ledger_stripe, Size.max_items(), name)
    }

    @scatter(row, name, counter, Traffic {})
  }

  if state.pin is not none {
    atomic Stripes {
      reroute(name, Route { shard_count: counter.shards.size, is_pinned: true })
    }
  }
}

// Takes away a counter that an earlier call restored without a pin. The name needn't have one,
// since a checkpoint may already lack it.
pub fn Counters.restore_removal(self, name: Str) {
  claim before Counters.erase(_, _, erased) { erased == name }
  claim last Counters.has(self, _, name) returned exists
    and Counters.erase.calls.size == if exists { 1 } else { 0 }
  claim Stripes.release.calls.size == Counters.erase.calls.size

  row = @row(name)
  atomic Stripes[ledger_stripe, row[0], ..row] {
    if not @has(row, name) { return }
    @erase(row, name)
    Stripes.release(ledger_stripe, name)

    // The run that saved this may have given the table's room to later names.
    Stripes.free_spare_room(row[0])
  }
}

pub fn Counters.restore_bill(self, bill: Bill) { Stripes.keep_bill(ledger_stripe, bill) }

// Call `sort_restored_ids` after the last.
pub fn Counters.restore_id(self, id: Str, receipt: Receipt) {
  Stripes.restore_id(@stripe_of(id), id, receipt)
}

pub fn Counters.sort_restored_ids(self) {
  for stripe in 0..stripe_count { Stripes.sort_restored(stripe) }
}
