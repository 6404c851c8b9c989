// The state that the cores share. It's divided into stripes, each with a lock of its own.
import ./protocol { Increment, Outcome }
import ./receipts { Receipts }

pub const stripe_count = 64

// The first argument of each operation picks the stripe.
pub locked port Stripes = Stripe { total, try_add, recall, remember }

pub type Stripe { totals: Map<Text, u64> = Map(), receipts: Receipts = Receipts.new() }

pub fn new() -> List<Stripe> { List.filled_by(stripe_count, _ => Stripe {}) }

fn Stripe.total(self, _stripe: Int, name: Str) -> u64 { @totals.get(name) else 0 }

// Returns false if the total would overflow.
fn Stripe.try_add(edit self, stripe: Int, name: Str, amount: u64) -> Bool {
  @totals[name] = @total(stripe, name).checked_add(amount) else return false
  true
}

// Returns the answer to an increment whose id is still within its window, or none for any other.
fn Stripe.recall(edit self, _stripe: Int, increment: Increment, now: MonotonicTime) -> Outcome? {
  @receipts.forget_expired(now)
  @receipts.recall(increment)
}

fn Stripe.remember(edit self, _stripe: Int, increment: Increment, expires: MonotonicTime) {
  @receipts.remember(increment, expires)
}
