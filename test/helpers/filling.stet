// Fills the built server's memory with counters, for the scripts. Each has a total of 1.
import net
import tasks
import ./client { add, name_of }
import ./load { Load, send_many }

// Makes names until they're refused, and returns them.
pub fn make_names(port: net.Port, prefix: Str, name_size: Int, load: Load) -> List<Text> {
  made = send_many(port, 1_000_000, load, (socket, number) => {
    add(socket, name_of(prefix, number, load.id_size), name_of(prefix, number, name_size))
      == "counted"
  })

  made.map(number => name_of(prefix, number, name_size))
}

// Makes about as many names as the server will ever accept, and returns them. Their ids take room
// for a while too, so it goes in rounds, with a `pause` for those to expire. It ends with a round
// that adds under `few` names, or by default a twentieth.
pub fn fill(
  port: net.Port,
  name_size: Int,
  load: Load = Load {},
  pause: Duration = 2s,
  few: Int? = none,
) -> List<Text> {
  var names = List<Text>()
  loop {
    made = make_names(port, "a{names.size}-", name_size, load)
    is_full = made.size < (few else (names.size / 20 + 1))
    names.extend(made)
    _ = tasks.sleep(pause)
    if is_full { break }
  }

  if names.size < 3000 {
    panic("only {names.size} names of {name_size} bytes were accepted")
  }

  names
}
