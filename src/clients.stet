// Answers clients' datagrams. Each core runs this with a socket of its own.
import error
import net
import tasks
import ./counters { Counters }
import ./protocol { Request }

fn answer(counters: Counters, core: Size, request: Request) -> Text {
  match request {
    :add(increment) => protocol.outcome_reply(increment.id, counters.add(increment, core))
    :get(id, name) => protocol.total_reply(id, counters.read(name))
    :malformed(id) => protocol.outcome_reply(id, :refused(:malformed))
  }
}

// Returns once it's canceled.
pub fn serve(socket: net.Socket, counters: Counters, core: Size) {
  var datagram = List<u8>()
  while not tasks.is_canceled() {
    datagram.clear()
    match Udp.receive(socket, edit datagram, protocol.max_datagram_size) {
      :ok(_, sender) => {
        request = protocol.parse_request(datagram) else continue

        // A reply that can't be sent is like one that's lost: the client asks again.
        _ = Udp.reply(socket, sender, answer(counters, core, request))
      }
      :refused | :timed_out | :canceled => {}
      :closed | :malformed => fail error.unavailable("the UDP socket failed")
    }
  }
}
