// Holds one core's replies until the changes behind them are saved, while it takes more requests.
import net
import tasks
import ./memory_budget
import ./saves { Saves, Ticket }

// About what a waiting request takes besides its id and name, in its reply and its unsaved change.
const request_overhead = 200

const changed = tasks.Notify.new()

pub shared port Outbox = Replies { push, pop, has_room }

type Held { to: net.Peer, reply: Text, ticket: Ticket, size: Int }

pub type Replies { held: Deque<Held> = Deque(), room: Int }

// The room is divided among that many cores.
pub fn new(core_count: Int) -> Replies {
  Replies { room: memory_budget.room_for_waiting_requests().ceil_div(core_count) }
}

fn Replies.push(edit self, take held: Held) {
  @room -= held.size
  @held.push_back(held)
  changed.core_local().wake_all()
}

fn Replies.pop(edit self) -> Held? {
  held = try @held.pop_front()
  @room += held.size
  changed.core_local().wake_all()
  held
}

fn Replies.has_room(self) -> Bool { @room > 0 }

// Returns once there's room for another. Requests wait in the socket meanwhile, so a slow disk
// can't make them fill the memory.
pub fn hold(to: net.Peer, take reply: Text, request_size: Size) {
  claim before Outbox.push(held) {
    held.to == to
      and held.reply == reply
      and last Saves.ask returned ticket
      and held.ticket == ticket
  }

  Outbox.push(Held { to, reply, ticket: Saves.ask(), size: request_size + request_overhead })
  _ = changed.core_local().wait_until(() => Outbox.has_room())
}

// Returns false if it's canceled first.
fn send(socket: net.Socket, held: Held) -> Bool {
  claim before Udp.reply(_, to, reply) {
    to == held.to and reply == held.reply and saves.wait(held.ticket) returned true
  }

  if not saves.wait(held.ticket) { return false }
  _ = Udp.reply(socket, held.to, held.reply)
  true
}

// Returns once it's canceled. The replies that are left are like ones that were lost.
pub fn send_when_saved(socket: net.Socket) {
  claim never uses Udp.reply except [send]

  while changed.core_local().wait_for_item(() => Outbox.pop()) is :ok(held) {
    if not send(socket, held) { return }
  }
}
