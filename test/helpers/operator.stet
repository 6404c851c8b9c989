// Operators' commands, for the scripts.
import error
import net
import streams
import tasks
import ./server

pub type Operator { connection: net.Conn, reader: streams.LineReader }

// `commands` go along with the token, without waiting for its reply.
pub fn sign_in(port: net.Port, commands: [Text] = []) -> Operator {
  connection = net.connect("127.0.0.1", port)
  var operator = Operator { connection, reader: streams.LineReader.new(4096) }
  operator.send((["auth {server.token}"] + commands).join("\n"))
  operator.check_reply(["ok"])
  operator
}

pub fn Operator.send(self, command: Str) { @connection.add("{command}\n") }

pub fn Operator.next_line(edit self) -> Text {
  if not tasks.limit_waits(1m, () => @connection.next_line(edit @reader)) {
    fail error.unavailable("the control connection was closed")
  }

  @reader.line().utf8_lossy()
}

pub fn Operator.check_reply(edit self, expected: [Text]) {
  for line in expected {
    reply = @next_line()
    if reply != line { panic("an operator got {reply}, and not {line}") }
  }
}

// Returns the lines of the reply, without the `ok` that ends it.
pub fn operate(port: net.Port, command: Str) -> List<Text> {
  var lines = List<Text>()
  {
    var operator = sign_in(port, [command])
    loop {
      line = operator.next_line()
      if line == "ok" { return lines }
      if line.starts_with("refused") { panic("{command}: {line}") }
      lines.push(line)
    }
  } catch e {
    panic("{command}: {e}")
  }
}

// Pins one name after another, until that's refused for lack of room. Returns how many it pinned.
pub fn pin_until_full(port: net.Port, names: [Text], shard_count: Int) -> Int {
  var operator = sign_in(port)
  for pinned, name in names {
    operator.send("pin {name} {shard_count}")
    reply = operator.next_line()
    if reply == "refused full" { return pinned }
    if reply != "ok" { panic("a pin got {reply}") }
  }

  panic("the pins never filled the memory")
}

// Each name has to have that total, or else no counter. Many operators remove them at once.
pub fn remove_all(port: net.Port, names: [Text], total: Int?) {
  tasks.each_index(min(names.size, 32), first => {
    var operator = sign_in(port)
    for index in first..names.size by 32 {
      operator.send("remove {names[index]}")
      match total {
        some(amount) => operator.check_reply(["removed {names[index]} {amount}", "ok"])
        none => operator.check_reply(["refused unknown"])
      }
    }
  }) catch e {
    panic("removing: {e}")
  }
}
