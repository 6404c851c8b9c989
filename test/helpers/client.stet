// One client's requests, for the scripts.
import net
import tasks

pub fn connect(port: net.Port) -> net.Socket {
  :ok(socket) = Udp.connect("127.0.0.1", port) else panic("no socket")
  socket
}

// Sends a request until it's answered, as a client should, and returns the reply's words. With a
// short id window, a resend could count twice, so such a caller waits longer before one.
pub fn ask(
  socket: net.Socket,
  verb: Str,
  id: Str,
  operands: Str,
  patience: Duration = 1s,
) -> List<Text> {
  for _ in 0..20 {
    if ask_once(socket, verb, id, operands, patience) is some(words) { return words }
  }

  panic("no reply to {id}")
}

pub fn ask_once(
  socket: net.Socket,
  verb: Str,
  id: Str,
  operands: Str,
  patience: Duration,
) -> List<Text>? {
  _ = Udp.write(socket, "{verb} {id} {operands}")
  loop {
    var reply = List<u8>()
    if tasks.limit_waits(patience, () => Udp.receive(socket, edit reply, 2048)) is not :ok(_, _) {
      return none
    }

    words: List<Text> = reply.utf8_lossy().words().map(word => copy word)
    if words[1] == id { return words }
  }
}

// Adds 1 to the name. Returns `counted`, `duplicate` or the reason for a refusal.
pub fn add(socket: net.Socket, id: Str, name: Str) -> Text {
  ask(socket, "add", id, "{name} 1", patience: 30s)[2]
}

pub fn name_of(prefix: Str, number: Int, size: Int) -> Text {
  prefix + number.zero_pad(size - prefix.size)
}
