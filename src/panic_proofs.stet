// A panic in an `atomic` block would stop the server, and lose every total. This proves that the
// blocks don't panic, on the real locked stripes, whatever other cores do between them. So each
// holds the locks of the stripes that it uses, and no id is remembered twice.
//
// That leaves the check in `Counters.assemble`, which storage_proofs.stet covers. The server runs
// nothing in this file.
//
// `stet prove` may say that these `except` lists aren't needed, but the proofs fail without them.
part of counters

// All of `add` is too much for one claim. An `except` list only lets off the panics that are
// written in those functions, so four claims can share the work:
//
//     Panics in                            Are ruled out by
//     `find_shards`                        the first claim here
//     `Counters.scatter`                   the second
//     `Stripe.remember`, for one shard     `add_to_shard_remembers_once`
//     `Stripe.remember`, for a counter     `add_to_counter_remembers_once`
//     everything else                      both claims here
pub fn add_never_panics(
  counters: Counters,
  take state: List<Stripe>,
  increment: Increment,
  core: Size,
) {
  proved require state.size == stripe_count
  claim never panics except [Counters.assemble, Stripe.remember, Counters.scatter]
  claim never panics except [Counters.assemble, Stripe.remember, find_shards]

  with Stripes = state { _ = counters.add(increment, core) }
}

// `Stripe.remember` panics if it already has the id.
pub fn add_to_shard_remembers_once(
  counters: Counters,
  take state: List<Stripe>,
  increment: Increment,
  core: Size,
) {
  proved require state.size == stripe_count
  claim never panics

  with Stripes = state { _ = counters.add_to_shard(increment, core) }
}

pub fn add_to_counter_remembers_once(
  counters: Counters,
  take state: List<Stripe>,
  increment: Increment,
) {
  proved require state.size == stripe_count
  claim never panics except [Counters.assemble, find_shards, Counters.scatter]

  with Stripes = state { _ = counters.add_to_counter(increment) }
}

pub fn read_never_panics(counters: Counters, take state: List<Stripe>, name: Str) {
  proved require state.size == stripe_count
  claim never panics except [Counters.assemble]

  with Stripes = state { _ = counters.read(name) }
}

pub fn resize_never_panics(
  counters: Counters,
  take state: List<Stripe>,
  name: Str,
  count: Int,
  cause: Cause,
) fails ResizeError {
  proved require state.size == stripe_count
  claim never panics except [Counters.assemble]

  with Stripes = state { _ = counters.resize(name, count, cause) }
}

pub fn unpin_never_panics(counters: Counters, take state: List<Stripe>, name: Str) {
  proved require state.size == stripe_count
  claim never panics

  with Stripes = state { counters.unpin(name) }
}

// That the count of counters includes this one is checked at run time.
pub fn remove_never_panics(
  counters: Counters,
  take state: List<Stripe>,
  name: Str,
  operator: Str,
  bill_id: Str,
) {
  proved require state.size == stripe_count
  claim never panics except [Counters.assemble, Stripe.release]

  with Stripes = state { _ = counters.remove(name, operator, bill_id) }
}

pub fn sweep_never_panics(counters: Counters, take state: List<Stripe>, now: MonotonicTime) {
  proved require state.size == stripe_count
  claim never panics

  with Stripes = state { counters.sweep(now) }
}

pub fn take_changes_never_panics(counters: Counters, take state: List<Stripe>) {
  proved require state.size == stripe_count
  claim never panics except [Counters.assemble]

  with Stripes = state { _ = counters.take_changes() }
}
