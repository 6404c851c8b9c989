// What can be done to a counter, from any core.
import cores
import ./protocol { Increment, Outcome }
import ./stripes { Stripes }

// Knows which stripes to use. The counters themselves are behind the Stripes port.
pub type Counters { hasher: cores.Stripes, id_window: Duration }

pub fn Counters.new(id_window: Duration) -> Counters {
  Counters { hasher: cores.Stripes.new(stripes.stripe_count), id_window }
}

// The id is looked up and remembered in the same step as the amount is added, since two copies of a
// datagram can reach two cores at once.
pub fn Counters.add(self, increment: Increment) -> Outcome {
  now = Clock.monotonic()
  id_stripe = @hasher.stripe_of(increment.id)
  home = @hasher.stripe_of(increment.name)
  atomic Stripes[id_stripe, home] {
    if Stripes.recall(id_stripe, increment, now) is some(outcome) { return outcome }
    if not Stripes.try_add(home, increment.name, increment.amount) { return :refused(:overflow) }
    Stripes.remember(id_stripe, increment, now + @id_window)
  }

  :counted
}

pub fn Counters.total(self, name: Str) -> u64 { Stripes.total(@hasher.stripe_of(name), name) }
