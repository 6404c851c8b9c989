// Operators' commands, for the scripts.
import net
import streams
import tasks

pub const token = "0123456789abcdef"

// Returns the lines of the reply, without the `ok` that ends it.
pub fn operate(port: net.Port, command: Str) -> List<Text> {
  exchange(port, command) catch e { panic("{command}: {e}") }
}

fn exchange(port: net.Port, command: Str) -> List<Text> {
  connection = net.connect("127.0.0.1", port)
  connection.add("auth {token}\n{command}\n")
  var reader = streams.LineReader.new(4096), lines = List<Text>()
  for _ in 0..2 {
    loop {
      if not connection.next_line(edit reader) { panic("the control connection was closed") }
      line = reader.line().utf8_lossy()
      if line == "ok" { break }
      if line.starts_with("refused") { panic("{command}: {line}") }
      lines.push(line)
    }
  }

  lines
}

// Pins one name after another, until that's refused for lack of room. Returns how many it pinned.
pub fn pin_until_full(port: net.Port, names: [Text], shard_count: Int) -> Int {
  connection = net.connect("127.0.0.1", port)
  var reader = streams.LineReader.new(4096)
  for sent, command in ["auth {token}"] + names.map(name => "pin {name} {shard_count}") {
    connection.add("{command}\n")
    if not connection.next_line(edit reader) { panic("the control connection was closed") }
    reply = reader.line().utf8_lossy()
    if reply == "refused full" { return sent - 1 }
    if reply != "ok" { panic("a pin got {reply}") }
  }

  panic("the pins never filled the memory")
}

fn next_line(connection: net.Conn, edit reader: streams.LineReader) -> Text {
  if not connection.next_line(edit reader) { panic("the control connection was closed") }
  reader.line().utf8_lossy()
}

// Each name has to have that total, or else no counter. Many operators remove them at once.
pub fn remove_all(port: net.Port, names: [Text], total: Int?) {
  tasks.each_index(min(names.size, 32), operator => {
    connection = net.connect("127.0.0.1", port)
    var reader = streams.LineReader.new(4096)
    connection.add("auth {token}\n")
    if next_line(connection, edit reader) != "ok" { panic("the sign-in failed") }
    for index in operator..names.size by 32 {
      connection.add("remove {names[index]}\n")
      expected: List<Text> = match total {
        some(amount) => ["removed {names[index]} {amount}", "ok"]
        none => ["refused unknown"]
      }

      for line in expected {
        reply = next_line(connection, edit reader)
        if reply != line { panic("removal {index} got {reply}") }
      }
    }
  }) catch e {
    panic("removing: {e}")
  }
}
