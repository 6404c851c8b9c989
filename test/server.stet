// Starts the built server and talks to it, for the scripts.
import exec
import net
import streams
import tasks

pub const token = "0123456789abcdef"

// Sends a request until it's answered, as a client should, and returns the reply's words. With a
// short id window, a resend could count twice, so such a caller waits longer before one.
pub fn ask(
  socket: net.Socket,
  verb: Str,
  id: Str,
  operands: Str,
  patience: Duration = 1s,
) -> List<Text> {
  for _ in 0..20 {
    _ = Udp.write(socket, "{verb} {id} {operands}")
    loop {
      var reply = List<u8>()
      if tasks.limit_waits(patience, () => Udp.receive(socket, edit reply, 2048)) is not :ok(_, _) {
        break
      }

      words: List<Text> = reply.utf8_lossy().words().map(word => copy word)
      if words[1] == id { return words }
    }
  }

  panic("no reply to {id}")
}

pub fn connect(port: net.Port) -> net.Socket {
  :ok(socket) = Udp.connect("127.0.0.1", port) else panic("no socket")
  socket
}

// Returns the lines of the reply, without the `ok` that ends it.
pub fn operate(port: net.Port, command: Str) -> List<Text> {
  exchange(port, command) catch e { panic("{command}: {e}") }
}

fn exchange(port: net.Port, command: Str) -> List<Text> {
  connection = net.connect("127.0.0.1", port)
  connection.add("auth {token}\n{command}\n")
  var reader = streams.LineReader.new(4096), lines = List<Text>()
  for _ in 0..2 {
    loop {
      if not connection.next_line(edit reader) { panic("the control connection was closed") }
      line = reader.line().utf8_lossy()
      if line == "ok" { break }
      if line.starts_with("refused") { panic("{command}: {line}") }
      lines.push(line)
    }
  }

  lines
}

// Runs `check` against a new server, and then stops it.
pub fn with_server(port: net.Port, options: [Text], check: fn(), memory: Setting = "32M") {
  program = Env.get("PROGRAM") else panic("PROGRAM isn't set")
  address = "127.0.0.1:{port}"
  var arguments: List<Text> = ["--listen", address, "--control", address]
  arguments.extend(options)
  start = exec.Start {
    output: :pipe,
    error: :inherit,
    settings: [
      exec.EnvVar { name: "OPERATORS", value: "ann:0123456789abcdef" },
      exec.EnvVar { name: "STET_CORES", value: "4" },
      exec.EnvVar { name: "STET_MEMORY", value: memory },
    ],
  }

  :started(server) =
    exec.start(exec.any_program(program, arguments), start) else panic("the server didn't start")

  // It prints a line for each of its two ports.
  output = Exec.stream(server, :output) else panic("the server has no output")
  var reader = streams.LineReader.new(4096)
  for _ in 0..2 {
    if not output.next_line(edit reader) { panic("the server didn't start") }
  }

  check()
  if exec.stop(server, :term, 10s) is not :exited(0) { panic("the server didn't stop cleanly") }
}

pub fn wait_until(what: Str, is_done: fn() -> Bool) {
  for _ in 0..600 {
    if is_done() { return }
    _ = tasks.sleep(100ms)
  }

  panic("gave up waiting for {what}")
}
