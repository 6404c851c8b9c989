// Answers clients' datagrams. Each core runs this with a socket of its own.
import error
import logging
import net
import rate_limit { Bucket, BucketLimit }
import tasks
import ./counters { Counters }
import ./outbox { Outbox }
import ./protocol { Increment, Request }

// A hot counter at its limit refuses increments faster than a log could take them.
const overflow_log_limit = BucketLimit { n: 10, per: 1s, burst: 100 }

type Worker { counters: Counters, core: Size, overflow_lines: Bucket, unlogged_overflows: Int = 0 }

fn Worker.log_overflow(edit self, increment: Increment) {
  if @overflow_lines.try_take(overflow_log_limit, Clock.monotonic()) is not :allowed {
    @unlogged_overflows += 1
    return
  }

  logging.warn("refused an overflow", [
    ("name", "{increment.name}"),
    ("id", "{increment.id}"),
    ("amount", "{increment.amount}"),
    ("unlogged_before", "{@unlogged_overflows}"),
  ])
  @unlogged_overflows = 0
}

fn Worker.answer(edit self, request: Request) -> Text {
  // An increment is only acknowledged with the outcome that it had, and nothing else is counted.
  claim Counters.add.calls.size == if request is :add(_) { 1 } else { 0 }
  claim match request {
    :add(increment) => last Counters.add(_, increment) returned outcome
      and result == protocol.outcome_reply(increment.id, outcome)
    :get(id, name) =>
      last Counters.read(_, name) returned reading and result == protocol.total_reply(id, reading)
    :malformed(id) => result == protocol.outcome_reply(id, :refused(:malformed))
  }

  match request {
    :add(increment) => {
      outcome = @counters.add(increment, @core)
      if outcome is :refused(:overflow) { @log_overflow(increment) }
      protocol.outcome_reply(increment.id, outcome)
    }
    :get(id, name) => protocol.total_reply(id, @counters.read(name))
    :malformed(id) => protocol.outcome_reply(id, :refused(:malformed))
  }
}

// Gives `send` each request's sender, its reply and its size. Returns once it's canceled.
fn answer_each(
  socket: net.Socket,
  counters: Counters,
  core: Size,
  send: fn(net.Peer, take Text, Size),
) {
  overflow_lines = Bucket.full(overflow_log_limit, Clock.monotonic())
  var worker = Worker { counters, core, overflow_lines }
  var datagram = List<u8>()
  while not tasks.is_canceled() {
    datagram.clear()
    match Udp.receive(socket, edit datagram, protocol.max_datagram_size) {
      :ok(_, sender) => {
        request = protocol.parse_request(datagram) else continue
        send(sender, worker.answer(request), datagram.size)
      }
      :refused | :timed_out | :canceled => {}
      :closed | :malformed => fail error.unavailable("the UDP socket failed")
    }
  }
}

pub fn serve(socket: net.Socket, counters: Counters, core: Size) {
  // A reply that can't be sent is like one that's lost: the client asks again.
  answer_each(socket, counters, core, (to, reply, _) => { _ = Udp.reply(socket, to, reply) })
}

// Sends no reply until the changes behind it are saved. That goes for a read or a resend too, which
// may have seen a change that another core has only just made.
pub fn serve_saving(socket: net.Socket, counters: Counters, core: Size, core_count: Int) {
  claim never uses Udp.reply except [outbox.send_when_saved]

  with Outbox = outbox.new(core_count) {
    tasks.cancel_when(
      () => answer_each(socket, counters, core, outbox.hold),
      () => outbox.send_when_saved(socket),
    )
  }
}
