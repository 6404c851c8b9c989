// A panic in an `atomic` block would stop the server, and lose every total. This proves that the
// blocks don't panic, on the real locked stripes, whatever other cores do between them. So each
// holds the locks of the stripes that it uses, and no id is remembered twice.
//
// That leaves the check in `Counters.assemble`, which storage_proofs.stet covers. The server runs
// nothing in this file.
//
// `stet prove` may say that `Counters.assemble` needn't be listed. Without it the claims are false.
part of counters

// All of `add` is too much for one proof. The next four cover what this one leaves out.
pub fn add_never_panics(
  counters: Counters,
  take state: List<Stripe>,
  increment: Increment,
  core: Size,
) {
  proved require state.size == stripe_count
  claim never panics except [
    Counters.assemble,
    Counters.add_to_counter,
    Counters.try_admit,
    Counters.has_memory_for,
    Counters.scatter,
    find_shards,
    Stripe.remember,
  ]

  with Stripes = state { _ = counters.add(increment, core) }
}

pub fn add_to_shard_never_panics(
  counters: Counters,
  take state: List<Stripe>,
  increment: Increment,
  core: Size,
) {
  proved require state.size == stripe_count
  claim never panics

  with Stripes = state { _ = counters.add_to_shard(increment, core) }
}

// This takes three proofs. Apart from `Counters.assemble`, no function is left out of them all.
pub fn add_to_counter_never_panics(
  counters: Counters,
  take state: List<Stripe>,
  increment: Increment,
) {
  proved require state.size == stripe_count
  claim never panics except [
    Counters.assemble,
    find_shards,
    Counters.try_admit,
    Counters.has_memory_for,
    Counters.scatter,
  ]

  with Stripes = state { _ = counters.add_to_counter(increment) }
}

pub fn gathering_to_add_never_panics(
  counters: Counters,
  take state: List<Stripe>,
  increment: Increment,
) {
  proved require state.size == stripe_count
  claim never panics except [
    Counters.assemble,
    Counters.add_to_counter,
    Stripe.remember,
    Counters.scatter,
  ]

  with Stripes = state { _ = counters.add_to_counter(increment) }
}

pub fn scattering_to_add_never_panics(
  counters: Counters,
  take state: List<Stripe>,
  increment: Increment,
) {
  proved require state.size == stripe_count
  claim never panics except [
    Counters.assemble,
    Counters.add_to_counter,
    Stripe.remember,
    find_shards,
  ]

  with Stripes = state { _ = counters.add_to_counter(increment) }
}

pub fn read_never_panics(counters: Counters, take state: List<Stripe>, name: Str) {
  proved require state.size == stripe_count
  claim never panics except [Counters.assemble]

  with Stripes = state { _ = counters.read(name) }
}

pub fn resize_never_panics(
  counters: Counters,
  take state: List<Stripe>,
  name: Str,
  count: Int,
  cause: Cause,
) fails ResizeError {
  proved require state.size == stripe_count
  claim never panics except [Counters.assemble]

  with Stripes = state { _ = counters.resize(name, count, cause) }
}

pub fn unpin_never_panics(counters: Counters, take state: List<Stripe>, name: Str) {
  proved require state.size == stripe_count
  claim never panics

  with Stripes = state { counters.unpin(name) }
}

// That the count of counters includes this one is checked at run time.
pub fn remove_never_panics(
  counters: Counters,
  take state: List<Stripe>,
  name: Str,
  operator: Str,
  bill_id: Str,
) {
  proved require state.size == stripe_count
  claim never panics except [Counters.assemble, Stripe.release]

  with Stripes = state { _ = counters.remove(name, operator, bill_id) }
}

pub fn sweep_never_panics(counters: Counters, take state: List<Stripe>, now: MonotonicTime) {
  proved require state.size == stripe_count
  claim never panics

  with Stripes = state { counters.sweep(now) }
}

pub fn take_changes_never_panics(counters: Counters, take state: List<Stripe>) {
  proved require state.size == stripe_count
  claim never panics except [Counters.assemble]

  with Stripes = state { _ = counters.take_changes() }
}
