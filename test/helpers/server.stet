// Starts and stops the built server, for the scripts.
import exec
import io
import net
import streams
import tasks

pub const token = "0123456789abcdef"

pub data Machine {
  memory: Setting = "32M",
  cores: Setting = "4",
  limits: List<exec.ResourceLimit> = [],
}

// Returns without waiting for the server to listen.
pub fn launch(
  port: net.Port,
  options: [Text],
  machine: Machine = Machine {},
  log: exec.Stdio = :inherit,
) -> exec.Child {
  program = Env.get("PROGRAM") else panic("PROGRAM isn't set")
  address = "127.0.0.1:{port}"
  var arguments: List<Text> = ["--listen", address, "--control", address]
  arguments.extend(options)
  setup = exec.Start {
    output: :pipe,
    error: log,
    limits: machine.limits,
    settings: [
      exec.EnvVar { name: "OPERATORS", value: "ann:0123456789abcdef" },
      exec.EnvVar { name: "STET_CORES", value: machine.cores },
      exec.EnvVar { name: "STET_MEMORY", value: machine.memory },
    ],
  }

  :started(server) =
    exec.start(exec.any_program(program, arguments), setup) else panic("the server didn't start")
  server
}

// Returns the line that it prints for each of its two ports.
pub fn wait_for_ports(server: exec.Child) -> List<Text> {
  output = Exec.stream(server, :output) else panic("the server has no output")
  var reader = streams.LineReader.new(4096)
  List.filled_by(2, _ => {
    if not output.next_line(edit reader) { panic("the server didn't start") }
    reader.line().utf8_lossy()
  })
}

pub fn start(
  port: net.Port,
  options: [Text],
  machine: Machine = Machine {},
  log: exec.Stdio = :inherit,
) -> exec.Child {
  server = launch(port, options, machine, log)
  _ = wait_for_ports(server)
  server
}

pub fn stop(server: exec.Child) {
  if exec.stop(server, :term, 10s) is not :exited(0) { panic("the server didn't stop cleanly") }
}

pub fn kill(server: exec.Child) {
  if exec.stop(server, :kill, 10s) is not :killed(9) { panic("the server had already stopped") }
}

pub fn check_exit(server: exec.Child, code: Int) {
  end = tasks.limit_waits(1m, () => exec.wait_for_end(server))
  if end != :exited(code) { panic("the server didn't exit with {code}") }
}

// Runs `check` against a new server, and then stops it.
pub fn with_server(port: net.Port, options: [Text], check: fn(), memory: Setting = "32M") {
  server = start(port, options, Machine { memory })
  check()
  stop(server)
}

pub fn wait_until(what: Str, is_done: fn() -> Bool) {
  for _ in 0..600 {
    if is_done() { return }
    _ = tasks.sleep(100ms)
  }

  panic("gave up waiting for {what}")
}

pub fn folder_size(folder: Path) -> Int {
  io.list(folder).sum(entry => entry.stat.size) catch e { panic("{e}") }
}

// Returns all that a server writes to the pipe, once it has ended.
pub fn read_pipe(pipe: net.Conn) -> Text {
  var reader = streams.LineReader.new(4096), log = ""
  while pipe.next_line(edit reader) { log.add("{reader.line().utf8_lossy()}\n") }
  log
}
