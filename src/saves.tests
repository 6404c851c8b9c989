import cores
import sim

// How many changes have been made, and how many of those are on the disk.
type Counts { made: Int = 0, saved: Int = 0 }

locked port Changes = Counts { make, save, counts }

fn Counts.make(edit self) -> Int {
  @made += 1
  @made
}

fn Counts.save(edit self, count: Int) { @saved = count }

fn Counts.counts(self) -> Counts { self }

with Saves = new(is_saving: true), Changes = Counts {}

fn save_slowly() -> Bool {
  taken = Changes.counts().made
  if tasks.sleep(10ms) is not :woke { return false }
  Changes.save(taken)
  true
}

test "a ticket isn't saved before its change, though cores race with the rounds" {
  _ = simulate(only: [], () => cores.map([0, 1, 2], core => {
    if core == 0 {
      return tasks.limit_waits(20s, () => run_rounds(1h, save_slowly))
    }

    for _ in 0..2 {
      change = Changes.make()
      expect wait(Saves.ask()) and Changes.counts().saved >= change
    }
  }))
}

test "all the changes that are made during one round share the next" {
  start = Clock.monotonic()
  tasks.cancel_when(
    () => tasks.each_index(100, _ => {
      sim.sleep(5ms)
      expect wait(Saves.ask()) and Clock.monotonic() - start == 20ms
    }),
    () => run_rounds(1h, save_slowly),
  )
}

test "a round that fails saves no ticket" {
  ticket = Saves.ask()
  run_rounds(1h, () => false)
  expect not Saves.is_saved(ticket)
}

test "without saving, nothing waits" with Saves = new() { expect wait(Saves.ask()) }
