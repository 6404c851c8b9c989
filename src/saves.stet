// Makes replies wait for the disk. Saving goes in rounds, each of which takes all the changes so
// far, so any number of requests share one write.
import tasks

const max_wait = 30s

pub locked port Saves = Rounds { ask, is_asked, begin, finish, is_saved }

// Stands for every change that was made before it was asked for.
pub type Ticket { round: Int }

pub type Rounds { is_saving: Bool, begun: Int = 0, finished: Int = 0, is_wanted: Bool = false }
  claim 0 <= @finished <= @begun

const round_wanted = tasks.Notify.new()
const round_finished = tasks.Notify.new()

// Without `is_saving`, nothing ever has to wait.
pub fn new(is_saving: Bool = false) -> Rounds { Rounds { is_saving } }

// A round that has begun may have missed the caller's change, so the ticket is for the next.
pub fn Rounds.ask(edit self) -> Ticket {
  claim if @is_saving { result.round > @begun and @is_wanted }

  if not @is_saving { return Ticket { round: 0 } }
  if not replace(edit @is_wanted, true) { round_wanted.wake_all() }
  Ticket { round: @begun + 1 }
}

fn Rounds.is_asked(self) -> Bool { @is_wanted }

fn Rounds.begin(edit self) {
  @begun += 1
  @is_wanted = false
}

fn Rounds.finish(edit self) {
  @finished = @begun
  round_finished.wake_all()
}

fn Rounds.is_saved(self, ticket: Ticket) -> Bool {
  claim if result { @finished >= ticket.round }

  ticket.round <= @finished
}

// Returns true once the ticket's changes are on the disk, or false if this task is canceled.
pub fn wait(ticket: Ticket) -> Bool {
  claim if result { Saves.is_saved(ticket) returned true }

  if round_finished.wait_until(max_wait, () => Saves.is_saved(ticket)) { return true }

  // A write to a disk that has hung blocks the thread that saves, so only a waiter can tell.
  if not tasks.is_canceled() { give_up("the disk isn't answering") }
  false
}

// Memory has changes that the disk may never get, so nothing more can be acknowledged.
pub fn give_up(reason: LogLine) -> never {
  Log.line("can't save any more: {reason}")
  tasks.quit(1)
}

// Calls `save` for each round, and at least once a `period`. It has to take the changes and save
// them, or else return false, which ends the rounds.
pub fn run_rounds(period: Duration, save: fn() -> Bool) {
  while not tasks.is_canceled() {
    Saves.begin()
    if not save() { return }
    Saves.finish()
    _ = round_wanted.wait_until(period, () => Saves.is_asked())
  }
}
