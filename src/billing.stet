// Writes each removal's bill to the log, which is what's billed from if the reply is lost.
//
// The log and the folder can't be written as one step. So a bill is saved with its removal, and is
// kept until the log has taken its line. A restart logs those that are left, perhaps for the second
// time. No line is written before its removal is saved, so a crash never undoes one that's logged.
import runtime
import system { LogField, LogRecord }
import tasks
import ./counters { Counters }
import ./protocol
import ./saves { Saves, Ticket }
import ./stripes { Bill }

// How long a removal waits for a stalled log, before it's refused.
const patience = 2s

const poll_period = 5ms
const retry_period = 1s

const changed = tasks.Notify.new()

pub locked port Billing = Backlog { push, first, pop, mark_stalled, is_stalled }

type Queued { bill: Bill, ticket: Ticket }

pub type Backlog { queue: Deque<Queued> = Deque(), is_first_stuck: Bool = false }

pub fn new() -> Backlog { Backlog {} }

fn Backlog.push(edit self, take queued: Queued) {
  @queue.push_back(queued)
  changed.wake_all()
}

fn Backlog.first(self) -> Queued? { @queue.first() }

fn Backlog.pop(edit self) {
  @queue.pop_front()
  @is_first_stuck = false
  changed.wake_all()
}

fn Backlog.mark_stalled(edit self) {
  if not replace(edit @is_first_stuck, true) { changed.wake_all() }
}

fn Backlog.is_stalled(self) -> Bool { @is_first_stuck }

// The bill is logged once it's saved, whatever becomes of the caller.
pub fn submit(take bill: Bill) { Billing.push(Queued { bill, ticket: Saves.ask() }) }

// Logs the bills that the last run left. It doesn't wait for a log that has stalled.
pub fn log_restored(counters: Counters) {
  for bill in counters.unlogged_bills() { submit(bill) }
  _ = changed.wait_until(() => Billing.first() is none or Billing.is_stalled())
}

// Returns false if the log is stalled, and stays so.
pub fn wait_out_log_stall() -> Bool { changed.wait_until(patience, () => not Billing.is_stalled()) }

// Returns true once every bill that's saved is in the log, or false if this task is canceled.
pub fn wait_until_logged() -> Bool {
  changed.wait_until(() => not (Billing.first() is some(next) and Saves.is_saved(next.ticket)))
}

// `logging.info` would cut a long name short.
fn print(bill: Bill) {
  digits: LogLine = "{bill.total}"
  fields = [
    LogField.text("name", bill.name),
    LogField.line("total", digits),
    LogField.text("operator", bill.operator),
    LogField.text("bill", bill.id),
  ]
  Log.record(LogRecord.new("remove", :info, fields, max_text_bytes: protocol.max_datagram_size))
}

// Returns false if it's canceled.
fn stall(time: Duration) -> Bool {
  Billing.mark_stalled()
  tasks.sleep(time) is :woke
}

// Returns true once the line has left this process. A server's log holds back what its reader isn't
// ready for, and drops what it can't write. It doesn't say which, so any loss may be this line.
fn try_log(bill: Bill) -> Bool {
  claim print(bill) called

  lost = runtime.read(:log_lost)
  print(bill)
  while runtime.read(:log_behind_ms) is some(behind) and behind > 0 {
    if not stall(poll_period) { return false }
  }

  runtime.read(:log_lost) == lost
}

// Returns false if it's canceled first.
fn settle(counters: Counters, queued: Queued) -> Bool {
  claim before try_log(bill) {
    bill == queued.bill and saves.wait(queued.ticket) returned true
  }

  claim before Counters.drop_bill(_, id) { id == queued.bill.id and try_log returned true }
  claim if result { try_log returned true }

  if not saves.wait(queued.ticket) { return false }
  while not try_log(queued.bill) {
    if not stall(retry_period) { return false }
  }

  counters.drop_bill(queued.bill.id)
  true
}

// Returns once it's canceled.
pub fn run(counters: Counters) {
  while changed.wait_for_item(() => Billing.first()) is :ok(queued) {
    if not settle(counters, queued) { return }
    Billing.pop()
  }
}
