// Requests from many clients at once, for the scripts.
import net
import tasks
import ./client { connect }

// Calls `send` with each number below `count`, from many clients at once. A client stops when that
// returns false. Returns the numbers for which it returned true.
pub fn send_many(
  port: net.Port,
  count: Int,
  client_count: Int = 32,
  send: concurrent fn(net.Socket, Int) -> Bool,
) -> List<Int> {
  tasks
    .map_index(client_count, client => {
      socket = connect(port)
      var done = List<Int>()
      for number in client..count by client_count {
        if not send(socket, number) { break }
        done.push(number)
      }

      done
    })
    .flatten()
}
