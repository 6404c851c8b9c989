// Proves that the stripes keep each counter as it was stored, through any sequence of gathers,
// scatters, erasures and adds to one shard. The server runs nothing in this file.
//
// It supposes that those steps come one after another. The `atomic` blocks see to that.
part of counters

// The real stripes without their locks, so that a proof can follow what a step does to them.
type Unlocked { stripes: List<Stripe> } where stripes.size == stripe_count

Unlocked is Stripes {
  forward route,
    set_route,
    routes,
    traffic_of,
    end_interval,
    latest_traffic,
    busiest,
    recall,
    remember,
    forget_expired,
    free_spare_room,
    pages_to_grow,
    try_admit,
    release,
    vacancies,
    restore_vacancies,
    might_double,
    pages_of_ids,
    mark_unsaved,
    take_unsaved,
    take_unsaved_ids,
    keep_bill,
    drop_bill,
    bills,
    restore_id,
    sort_restored,
    id_count,
    names_before,
    ids_before

  fn shard(self, stripe: Int, name: Str) -> Shard? { @stripes[stripe].shard(stripe, name) }

  fn set_shard(edit self, stripe: Int, name: Str, shard: Shard?, more: Traffic) {
    @stripes[stripe].set_shard(stripe, name, shard, more)
  }

  fn try_add(edit self, stripe: Int, name: Str, amount: u64) -> Bool {
    @stripes[stripe].try_add(stripe, name, amount)
  }
}

spec fn Unlocked.at(self, stripe: StripeIndex, name: Str) -> Shard? {
  @stripes[stripe].shard(stripe, name)
}

// `stored` has the counters as the code above thinks of them.
pub type Storage { counters: Counters, state: Unlocked, stored: ProofOnly<SpecMap<Text, Counter>> }
  claim every _, counter in @stored { counter.ceiling == @counters.ceiling }

  // Each shard is in its place, and there are no others.
  claim every name: Text {
    every index in 0..stripe_count {
      @state.at(@counters.stripe_of_shard(name, index), name)
        == @stored.get(name)?.shards.get(index)
    }
  }

spec fn Storage.total(self, name: Str) -> Int {
  if @stored.get(name) is some(counter) { counter.shards.sum(shard => shard.value) } else { 0 }
}

pub fn Storage.new(counters: Counters) -> Storage {
  claim result.stored.size() == 0

  Storage {
    counters,
    state: Unlocked { stripes: stripes.new() },
    stored: proof_only(SpecMap<Text, Counter>()),
  }
}

spec fn Unlocked.shards_in(self, row: [StripeIndex], name: Str) -> [Shard] {
  row.filter_map(stripe => @at(stripe, name))
}

proof fn shards_come_in_order(state: Unlocked, row: [StripeIndex], name: Str, expected: [Shard]) {
  require expected.size <= row.size
  require every index, stripe in row { state.at(stripe, name) == expected.get(index) }
  claim state.shards_in(row, name) == expected

  if row.size > 0 {
    shards_come_in_order(
      state,
      row[..row.size - 1],
      name,
      expected[..min(expected.size, row.size - 1)],
    )
  }
}

fn Unlocked.find_shards(edit self, row: [StripeIndex], name: Str) -> List<Shard> {
  claim never panics
  claim identical(self, old self) and result == @shards_in(row, name)

  with Stripes = edit self { find_shards(row, name) }
}

// These are the two calls that `Counters.gather` is proved to make.
pub fn Storage.gather(edit self, name: Str) -> Counter {
  claim never panics
  claim identical(self, old self)
  claim match @stored.get(name) {
    some(counter) => result == counter
    none => result.total() == 0 and result.shards.size == 1
  }

  row = @counters.row(name)
  proof shards_come_in_order(@state, row, name, @stored.get(name)?.shards else [])
  @counters.assemble(@state.find_shards(row, name))
}

fn Unlocked.scatter(
  edit self,
  counters: Counters,
  row: [StripeIndex],
  name: Str,
  counter: Counter,
  more: Traffic,
) {
  proved require counters.is_row(row, name) and counter.ceiling == counters.ceiling
  claim never panics
  claim every index, stripe in row { @at(stripe, name) == counter.shards.get(index) }
  claim every stripe in 0..stripe_count {
    every other: Text {
      (other == name and row.has(stripe)) or @at(stripe, other) == (old self).at(stripe, other)
    }
  }

  prove every second in 0..row.size {
    every first in 0..second { row[first] != row[second] }
  }

  with Stripes = edit self { counters.scatter(row, name, counter, more) }
}

pub fn Storage.scatter(edit self, name: Str, counter: Counter, more: Traffic) {
  proved require counter.ceiling == @counters.ceiling
  claim never panics
  claim @stored == (old @stored).with_entry(name, counter)

  @state.scatter(@counters, @counters.row(name), name, counter, more)
  @stored = proof_only(@stored.with_entry(name, counter))
}

fn Unlocked.erase(edit self, counters: Counters, row: [StripeIndex], name: Str) {
  proved require counters.is_row(row, name)
  claim never panics
  claim every stripe in row { @at(stripe, name) is none }
  claim every stripe in 0..stripe_count {
    every other: Text {
      (other == name and row.has(stripe)) or @at(stripe, other) == (old self).at(stripe, other)
    }
  }

  with Stripes = edit self { counters.erase(row, name) }
}

// No shard is left behind for the name's next counter to find, and every other counter is as it
// was.
pub fn Storage.erase(edit self, name: Str) {
  claim never panics
  claim not @stored.has(name)
  claim every other: Text {
    other == name or @stored.get(other) == (old @stored).get(other)
  }

  @state.erase(@counters, @counters.row(name), name)
  @stored = proof_only(@stored.without(name))
}

fn Unlocked.add_at(edit self, stripe: StripeIndex, name: Str, amount: u64) -> Bool {
  claim never panics
  claim result == ((old self).at(stripe, name) is some(was) and amount <= was.room)
  claim if result {
    (old self).at(stripe, name) is some(was)
      and @at(stripe, name) is some(shard)
      and shard.value == was.value + amount
      and shard.room == was.room - amount
  }

  claim every each in 0..stripe_count {
    every other: Text {
      (result and other == name and each == stripe)
        or @at(each, other) == (old self).at(each, other)
    }
  }

  with Stripes = edit self { Stripes.try_add(stripe, name, amount) }
}

// The index may come from a route that's out of date, so the counter needn't have that shard.
pub fn Storage.try_add(edit self, name: Str, index: StripeIndex, amount: u64) -> Bool {
  claim never panics
  claim @total(name) == (old self).total(name) + if result { amount } else { 0 }
  claim @total(name) <= 18_446_744_073_709_551_615
  claim @stored.get(name)?.shards.size == (old @stored).get(name)?.shards.size
  claim every other: Text {
    other == name or @stored.get(other) == (old @stored).get(other)
  }

  stripe = @counters.stripe_of_shard(name, index)
  spec before = @stored
  was_added = @state.add_at(stripe, name, amount)
  prove if was_added { before.has(name) and index < before[name].shards.size }
  @stored = proof_only(
    if was_added and @state.at(stripe, name) is some(shard) {
      @stored.with_entry(name, @stored[name].with_shard(index, shard))
    } else {
      @stored
    }
  )

  was_added
}
