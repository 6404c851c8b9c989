// What's kept once for the whole server: the count of counters, the room that removals have left,
// the bills that aren't logged yet, and the operators' changes that aren't saved yet.
//
// It has to change in the same step as the counters, and an `atomic` block can only hold the locks
// of one port. So one stripe keeps it.
part of stripes

pub const ledger_stripe = 0

// What the log says of a removal. No two removals have the same `id`.
pub data Bill { id: Text, name: Text, total: u64, operator: Text }

// The names that were pinned, unpinned or removed since the last save, and whether a bill has come
// or gone.
pub data Unsaved { names: List<Text> = [], has_bills: Bool = false }

type Ledger {
  counter_count: Size = 0,
  vacancies: Vacancies = Vacancies.new(),
  unlogged_bills: Map<Text, Bill> = Map(),
  unsaved: Unsaved = Unsaved {},
}

// The ledger is made by its first change. Were it made with the stripes, the proofs couldn't rule
// out a panic for lack of one, since they don't know which stripe answers a call.
fn open(edit ledger: Ledger?) -> edit Ledger {
  if ledger is none { ledger = Ledger {} }
  ledger else panic("it has just been made")
}

spec fn contents(ledger: Ledger?) -> Ledger { ledger else Ledger {} }

// Counts a new counter, unless there are too many.
fn Stripe.try_admit(edit self, _stripe: Int, max_counters: Size, name: Str) -> Bool {
  claim result == (contents(old @ledger).counter_count < max_counters)
  claim contents(@ledger).counter_count
    == contents(old @ledger).counter_count + if result { 1 } else { 0 }

  edit ledger = open(edit @ledger)
  if ledger.counter_count >= max_counters { return false }
  ledger.counter_count += 1
  ledger.vacancies.fill(name)
  true
}

// Frees the place of a counter that's removed.
fn Stripe.release(edit self, _stripe: Int, name: Str) {
  claim contents(@ledger).counter_count == contents(old @ledger).counter_count - 1

  edit ledger = open(edit @ledger)
  if ledger.counter_count == 0 { panic("every counter was counted when it was made") }
  ledger.counter_count -= 1
  ledger.vacancies.add(name)
}

fn Stripe.vacancies(self, _stripe: Int) -> Vacancies { @ledger?.vacancies else Vacancies.new() }

fn Stripe.restore_vacancies(edit self, _stripe: Int, room: Room) {
  open(edit @ledger).vacancies.restore(room)
}

fn Stripe.keep_bill(edit self, _stripe: Int, bill: Bill) {
  claim identical(contents(@ledger).unsaved, Unsaved {
    ..contents(old @ledger).unsaved,
    has_bills: @is_saving,
  })

  claim every id: Text {
    contents(@ledger).unlogged_bills.get(id)
      == if id == bill.id { bill } else { contents(old @ledger).unlogged_bills.get(id) }
  }

  edit ledger = open(edit @ledger)
  ledger.unlogged_bills[bill.id] = bill
  ledger.unsaved.has_bills = @is_saving
}

fn Stripe.drop_bill(edit self, _stripe: Int, id: Str) {
  claim identical(contents(@ledger).unsaved, Unsaved {
    ..contents(old @ledger).unsaved,
    has_bills: @is_saving,
  })

  claim every other: Text {
    other == id
      or contents(@ledger).unlogged_bills.get(other)
        == contents(old @ledger).unlogged_bills.get(other)
  }

  edit ledger = open(edit @ledger)
  ledger.unlogged_bills.swap_remove(id)
  ledger.unsaved.has_bills = @is_saving
}

fn Stripe.bills(self, _stripe: Int) -> List<Bill> { @ledger?.unlogged_bills.values() else [] }

fn Stripe.mark_unsaved(edit self, _stripe: Int, name: Str) {
  claim contents(@ledger).unsaved.names
    == if @is_saving {
      contents(old @ledger).unsaved.names + [name]
    } else {
      contents(old @ledger).unsaved.names
    }

  if @is_saving { open(edit @ledger).unsaved.names.push(name) }
}

fn Stripe.take_unsaved(edit self, _stripe: Int) -> Unsaved {
  claim identical(result, contents(old @ledger).unsaved)

  replace(edit open(edit @ledger).unsaved, Unsaved {})
}
