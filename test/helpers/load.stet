// Requests from many clients at once, for the scripts.
import net
import tasks
import ./client { add, connect, name_of }

// A rate is in requests a second, from all the clients together.
pub type Pace =
  | flat_out
  | on_average(Int)  // makes up for a stall
  | at_most(Int)     // doesn't, since the extra ids would take the room that a test is measuring

// Each client waits for a reply before it sends again. Ids are padded to `id_size`.
pub data Load { clients: Int = 32, pace: Pace = :flat_out, id_size: Int = 0 }

pub fn steady(rate: Int, id_size: Int = 0) -> Load {
  Load { clients: 8, pace: :at_most(rate), id_size }
}

fn Pace.time_for(self, requests: Int) -> Duration {
  match self {
    :flat_out => 0s
    :on_average(rate) | :at_most(rate) => requests * 1s / rate
  }
}

// Calls `send` with each number below `count`, and returns those for which it returned true. A
// client stops if it's canceled, or at its first false unless it `persists`.
pub fn send_many(
  port: net.Port,
  count: Int,
  load: Load = Load {},
  persists: Bool = false,
  send: concurrent fn(net.Socket, Int) -> Bool,
) -> List<Int> {
  tasks
    .map_index(load.clients, client => {
      socket = connect(port)
      var done = List<Int>(), due = Clock.monotonic() + load.pace.time_for(client)
      for number in client..count by load.clients {
        early = due - Clock.monotonic()
        if early > 0s { _ = tasks.sleep(early) }
        if tasks.is_canceled() { break }
        if send(socket, number) { done.push(number) } else if not persists { break }

        due += load.pace.time_for(load.clients)
        if load.pace is :at_most(_) { due = max(due, Clock.monotonic() - 20ms) }
      }

      done
    })
    .flatten()
}

// Adds 1 to each name, and returns those that were counted.
pub fn offer(port: net.Port, id_prefix: Str, names: [Text], load: Load) -> List<Text> {
  counted = send_many(port, names.size, load, persists: true, (socket, index) => {
    add(socket, name_of(id_prefix, index, load.id_size), names[index]) == "counted"
  })

  counted.map(index => names[index])
}

// Adds 1 to the names in turn, `count` times in all. Every increment has to be counted.
pub fn keep_adding(port: net.Port, id_prefix: Str, names: [Text], count: Int, load: Load) {
  _ = send_many(port, count, load, (socket, turn) => {
    id = name_of(id_prefix, turn, load.id_size)
    name = names[turn % names.size]
    reply = tasks.uncanceled(1m, () => add(socket, id, name))
    if reply != "counted" {
      panic("with {names.size} names of {name.size} bytes, increment {turn} got {reply}")
    }

    true
  })
}
