// Checks what operators get from the built server while nothing reads its log.
import exec
import io
import net
import settings
import tasks
import ./helpers/client { ask, connect }
import ./helpers/load { Load, keep_adding }
import ./helpers/operator { Operator, operate, sign_in }
import ./helpers/server { kill, read_pipe, start, stop }

// Returns the server, and the pipe that its log goes to.
fn start_with_pipe(port: net.Port, options: [Text]) -> (exec.Child, net.Conn) {
  :ok(pipe, server_end) = Exec.pipe() else panic("no pipe")
  running = start(port, options, log: :conn(server_end.id()))
  Net.close(server_end)
  (running, pipe)
}

fn check_answer(port: net.Port, verb: Str, id: Str, operands: Str, expected: Str) {
  reply = ask(connect(port), verb, id, operands).join(" ")
  if reply != expected { panic("a client got {reply}, and not {expected}") }
}

fn line_within(edit operator: Operator, patience: Duration) -> Text? {
  tasks.limit_waits(patience, () => operator.next_line()) catch e {
    if e.cause is :timed_out { return none }
    fail e
  }
}

// Makes 3,000 counters, and removes one at a time until a reply doesn't come. Returns the names
// that it asked to remove.
fn remove_until_stalled(port: net.Port, edit operator: Operator) -> List<Text> {
  names = List.filled_by(3000, number => "n{number}")
  keep_adding(port, "new", names, names.size, Load {})
  for index, name in names {
    operator.send("remove {name}")
    reply = line_within(edit operator, 2s) else return names[..=index]
    if reply != "removed {name} 1" { panic("a removal got {reply}") }
    operator.check_reply(["ok"])
  }

  panic("no reply waited for the log")
}

// Returns the name in each `remove` line, whose total has to be 1.
fn billed_names(log: Str) -> List<Text> {
  log.lines().filter(line => line.contains("remove")).map(line => {
    ["info: remove name=", name, " total=1 operator=", "ann", " bill=", _, ""] =
      line.split('"').list()[..] else panic("the log has {line}")
    copy name
  })
}

fn check_waiting_and_refusing(port: net.Port, options: [Text]) {
  (running, pipe) = start_with_pipe(port, options)
  check_answer(port, "add", "r1", "kept 1", "ok r1 counted")
  var first = sign_in(port)
  removed = remove_until_stalled(port, edit first)

  var second = sign_in(port)
  sent = Clock.monotonic()
  second.send("remove kept")
  second.check_reply(["refused try_later"])
  waited = Clock.monotonic() - sent
  if not (1.9s <= waited <= 4s) { panic("the refusal came after {waited}") }

  second.send("pin kept 2")
  second.check_reply(["ok"])
  check_answer(port, "get", "g", "kept", "total g 1 split 2")
  if line_within(edit first, 100ms) is some(early) { panic("{early} came before its log line") }

  (_, log) = tasks.all(
    () => {
      first.check_reply(["removed {removed[removed.size - 1]} 1", "ok"])
      second.send("remove kept")
      second.check_reply(["removed kept 1", "ok"])
      stop(running)
    },
    () => read_pipe(pipe),
  )

  if billed_names(log) != removed + ["kept"] { panic("the bills aren't one for each removal") }
}

fn check_a_kill(port: net.Port) {
  options: List<Text> = ["--data", "killed"]
  (running, pipe) = start_with_pipe(port, options)
  check_answer(port, "add", "r1", "a 5", "ok r1 counted")
  _ = operate(port, "pin a 4")
  var operator = sign_in(port)
  removed = remove_until_stalled(port, edit operator)
  stalled = removed[removed.size - 1]
  kill(running)
  if billed_names(read_pipe(pipe)) + [stalled] != removed {
    panic("the pipe's bills aren't those of the removals that were answered")
  }

  restarted = start(port, options, log: :file("restart.log", :truncate))
  if not billed_names(io.read("restart.log").utf8_lossy()).has(stalled) {
    panic("the restart didn't log the stalled removal")
  }

  check_answer(port, "get", "g", stalled, "total g 0 whole 1")
  check_answer(port, "get", "g", "a", "total g 5 split 4")
  check_answer(port, "add", "r1", "a 5", "ok r1 duplicate")
  stop(restarted)
}

fn main() {
  port = settings.port("PORT") else panic("PORT isn't set")
  check_waiting_and_refusing(port, [])
  check_waiting_and_refusing(port, ["--data", "stalled"])
  check_a_kill(port)
}
