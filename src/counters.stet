// What can be done to a counter, from any core.
import cores
import ./protocol { Increment, Outcome }
import ./stripes { Stripes }

// Knows which stripes to use. The counters themselves are behind the Stripes port.
pub type Counters { hasher: cores.Stripes }

pub fn Counters.new() -> Counters { Counters { hasher: cores.Stripes.new(stripes.stripe_count) } }

pub fn Counters.add(self, increment: Increment) -> Outcome {
  home = @hasher.stripe_of(increment.name)
  if Stripes.try_add(home, increment.name, increment.amount) {
    :counted
  } else {
    :refused(:overflow)
  }
}

pub fn Counters.total(self, name: Str) -> u64 { Stripes.total(@hasher.stripe_of(name), name) }
