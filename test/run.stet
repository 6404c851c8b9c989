// Checks the built server, for what a simulation can't show: real sockets and real cores.
import exec
import net
import settings
import streams
import tasks

const token = "0123456789abcdef"

// Sends a request until it's answered, as a client should, and returns the reply's words.
fn ask(socket: net.Socket, verb: Str, id: Str, operands: Str) -> List<Text> {
  for _ in 0..20 {
    _ = Udp.write(socket, "{verb} {id} {operands}")
    loop {
      var reply = List<u8>()
      if tasks.limit_waits(1s, () => Udp.receive(socket, edit reply, 2048)) is not :ok(_, _) {
        break
      }

      words: List<Text> = reply.utf8_lossy().words().map(word => copy word)
      if words[1] == id { return words }
    }
  }

  panic("no reply to {id}")
}

fn connect(port: net.Port) -> net.Socket {
  :ok(socket) = Udp.connect("127.0.0.1", port) else panic("no socket")
  socket
}

// Returns the lines of the reply, without the `ok` that ends it.
fn operate(port: net.Port, command: Str) -> List<Text> {
  connection = net.connect("127.0.0.1", port)
  connection.add("auth {token}\n{command}\n")
  var reader = streams.LineReader.new(4096), lines = List<Text>()
  for _ in 0..2 {
    loop {
      if not connection.next_line(edit reader) { panic("the control connection was closed") }
      line = reader.line().utf8_lossy()
      if line == "ok" { break }
      if line.starts_with("refused") { panic("{command}: {line}") }
      lines.push(line)
    }
  }

  lines
}

fn main() {
  program = Env.get("PROGRAM") else panic("PROGRAM isn't set")
  port = settings.port("PORT") else panic("PORT isn't set")
  command =
    exec.any_program(program, ["--listen", "127.0.0.1:{port}", "--control", "127.0.0.1:{port}"])
  start = exec.Start {
    output: :pipe,
    error: :inherit,
    settings: [exec.EnvVar { name: "OPERATORS", value: "ann:0123456789abcdef" }],
  }

  :started(server) = exec.start(command, start) else panic("the server didn't start")

  // It prints a line for each of its two ports.
  output = Exec.stream(server, :output) else panic("the server has no output")
  var reader = streams.LineReader.new(4096)
  for _ in 0..2 {
    if not output.next_line(edit reader) { panic("the server didn't start") }
  }

  _ = operate(port, "pin views 4")
  tasks.each_index(100, client => { _ = ask(connect(port), "add", "r{client}", "views 1") })
  if ask(connect(port), "get", "last", "views")[2..].join(" ") != "100 split 4" {
    panic("wrong total")
  }

  if exec.stop(server, :term, 10s) is not :exited(0) { panic("the server didn't stop cleanly") }
}
