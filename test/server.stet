// Starts the built server and talks to it, for the scripts.
import exec
import net
import streams
import tasks

pub const token = "0123456789abcdef"

// Sends a request until it's answered, as a client should, and returns the reply's words. With a
// short id window, a resend could count twice, so such a caller waits longer before one.
pub fn ask(
  socket: net.Socket,
  verb: Str,
  id: Str,
  operands: Str,
  patience: Duration = 1s,
) -> List<Text> {
  for _ in 0..20 {
    if ask_once(socket, verb, id, operands, patience) is some(words) { return words }
  }

  panic("no reply to {id}")
}

pub fn ask_once(
  socket: net.Socket,
  verb: Str,
  id: Str,
  operands: Str,
  patience: Duration,
) -> List<Text>? {
  _ = Udp.write(socket, "{verb} {id} {operands}")
  loop {
    var reply = List<u8>()
    if tasks.limit_waits(patience, () => Udp.receive(socket, edit reply, 2048)) is not :ok(_, _) {
      return none
    }

    words: List<Text> = reply.utf8_lossy().words().map(word => copy word)
    if words[1] == id { return words }
  }
}

pub fn connect(port: net.Port) -> net.Socket {
  :ok(socket) = Udp.connect("127.0.0.1", port) else panic("no socket")
  socket
}

// Returns the lines of the reply, without the `ok` that ends it.
pub fn operate(port: net.Port, command: Str) -> List<Text> {
  exchange(port, command) catch e { panic("{command}: {e}") }
}

fn exchange(port: net.Port, command: Str) -> List<Text> {
  connection = net.connect("127.0.0.1", port)
  connection.add("auth {token}\n{command}\n")
  var reader = streams.LineReader.new(4096), lines = List<Text>()
  for _ in 0..2 {
    loop {
      if not connection.next_line(edit reader) { panic("the control connection was closed") }
      line = reader.line().utf8_lossy()
      if line == "ok" { break }
      if line.starts_with("refused") { panic("{command}: {line}") }
      lines.push(line)
    }
  }

  lines
}

// Pins one name after another, until that's refused for lack of room. Returns how many it pinned.
pub fn pin_until_full(port: net.Port, names: [Text], shard_count: Int) -> Int {
  connection = net.connect("127.0.0.1", port)
  var reader = streams.LineReader.new(4096)
  for sent, command in ["auth {token}"] + names.map(name => "pin {name} {shard_count}") {
    connection.add("{command}\n")
    if not connection.next_line(edit reader) { panic("the control connection was closed") }
    reply = reader.line().utf8_lossy()
    if reply == "refused full" { return sent - 1 }
    if reply != "ok" { panic("a pin got {reply}") }
  }

  panic("the pins never filled the memory")
}

pub data Machine {
  memory: Setting = "32M",
  cores: Setting = "4",
  limits: List<exec.ResourceLimit> = [],
}

// Returns without waiting for the server to listen.
pub fn launch(
  port: net.Port,
  options: [Text],
  machine: Machine = Machine {},
  log: exec.Stdio = :inherit,
) -> exec.Child {
  program = Env.get("PROGRAM") else panic("PROGRAM isn't set")
  address = "127.0.0.1:{port}"
  var arguments: List<Text> = ["--listen", address, "--control", address]
  arguments.extend(options)
  setup = exec.Start {
    output: :pipe,
    error: log,
    limits: machine.limits,
    settings: [
      exec.EnvVar { name: "OPERATORS", value: "ann:0123456789abcdef" },
      exec.EnvVar { name: "STET_CORES", value: machine.cores },
      exec.EnvVar { name: "STET_MEMORY", value: machine.memory },
    ],
  }

  :started(server) =
    exec.start(exec.any_program(program, arguments), setup) else panic("the server didn't start")
  server
}

pub fn start(
  port: net.Port,
  options: [Text],
  machine: Machine = Machine {},
  log: exec.Stdio = :inherit,
) -> exec.Child {
  server = launch(port, options, machine, log)

  // It prints a line for each of its two ports.
  output = Exec.stream(server, :output) else panic("the server has no output")
  var reader = streams.LineReader.new(4096)
  for _ in 0..2 {
    if not output.next_line(edit reader) { panic("the server didn't start") }
  }

  server
}

pub fn stop(server: exec.Child) {
  if exec.stop(server, :term, 10s) is not :exited(0) { panic("the server didn't stop cleanly") }
}

pub fn kill(server: exec.Child) {
  if exec.stop(server, :kill, 10s) is not :killed(9) { panic("the server had already stopped") }
}

pub fn check_exit(server: exec.Child, code: Int) {
  end = tasks.limit_waits(1m, () => exec.wait_for_end(server))
  if end != :exited(code) { panic("the server didn't exit with {code}") }
}

// Runs `check` against a new server, and then stops it.
pub fn with_server(port: net.Port, options: [Text], check: fn(), memory: Setting = "32M") {
  server = start(port, options, Machine { memory })
  check()
  stop(server)
}

pub fn wait_until(what: Str, is_done: fn() -> Bool) {
  for _ in 0..600 {
    if is_done() { return }
    _ = tasks.sleep(100ms)
  }

  panic("gave up waiting for {what}")
}
