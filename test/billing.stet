// Kills the built server during removals, and checks that each counter that went is in the log.
import exec
import io
import net
import settings
import tasks
import ./helpers/client { ask, ask_once, connect }
import ./helpers/load { Load, keep_adding, send_many }
import ./helpers/operator { sign_in }
import ./helpers/server { kill, read_pipe, start, stop }

// Returns their names. Each has a total of 1.
fn make_counters(port: net.Port, count: Int) -> List<Text> {
  names = List.filled_by(count, number => "n{number}")
  keep_adding(port, "new", names, count, Load { id_size: 36 })
  names
}

// Sends all the commands at once. Returns once they've all worked, or one is refused, or the
// replies stop for a second.
fn try_removing(port: net.Port, names: [Text]) {
  {
    var operator = tasks.limit_waits(1s, () => sign_in(port, names.map(name => "remove {name}")))
    for _ in 0..2 * names.size {
      if tasks.limit_waits(1s, () => operator.next_line()).starts_with("refused") { return }
    }
  } catch _ {}  // The server may be killed at any point.
}

// Restarts the server. Each name has to read 1, or else have that total in the log.
fn check_bills(port: net.Port, folder: Str, names: [Text], earlier_log: Str) {
  file: Path = "./{folder}-restart.log"
  restarted = start(port, ["--data", folder], log: :file(file, :truncate))
  log = earlier_log + io.read(file).utf8_lossy()
  billed = Set.of(log.lines().filter_map(line => {
    ["info:", "remove", name, "total=1", `operator="ann"`, ..] =
      line.words().list()[..] else return none
    copy name
  }))

  right = send_many(port, names.size, (socket, index) => {
    ask(socket, "get", "g{index}", names[index])[2] == "1" or billed.has("name=\"{names[index]}\"")
  })

  if right.size != names.size {
    panic("in {folder}, a counter has gone and isn't in the log")
  }

  stop(restarted)
}

fn check_a_kill(port: net.Port, folder: Str) {
  file: Path = "./{folder}.log"
  running = start(port, ["--data", folder], log: :file(file, :truncate))
  names = make_counters(port, 1600)
  _ = tasks.all(
    () => {
      _ = tasks.sleep(5ms + Random.below(36) * 1ms)
      kill(running)
    },
    () => tasks.each_index(16, operator => try_removing(port, names.chunk(operator, 100))),
    () => {
      socket = connect(port)
      var turn = 0
      while ask_once(socket, "add", "r{turn}", "other 1", 100ms) is not none { turn += 1 }
    },
  )

  check_bills(port, folder, names, io.read(file).utf8_lossy())
}

type Reader = stalled | gone

// What happens while the log's reader takes nothing. `runs` is how many times the server is
// started.
data Outage { reader: Reader, runs: Int, has_checkpoint: Bool, is_killed: Bool }

fn check_an_outage(port: net.Port, folder: Str, outage: Outage) {
  Log.line("{folder} has {outage}")
  var names = List<Text>(), log = ""
  for run in 0..outage.runs {
    :ok(pipe, server_end) = Exec.pipe() else panic("no pipe")
    if outage.reader is :gone { Net.close(pipe) }
    running = start(port, ["--data", folder], log: :conn(server_end.id()))
    Net.close(server_end)
    if run == 0 { names = make_counters(port, 3000) }

    // Each run has its own names, so that none is `unknown`.
    try_removing(port, names.chunk(run, names.size / outage.runs))

    // 4 MB of ids set off a checkpoint.
    count = if outage.has_checkpoint { 4500 } else { 1 }
    keep_adding(port, "{run}-", ["o".repeat(1000)], count, Load {})

    _ = Exec.signal(running, if outage.is_killed { :kill } else { :term }, group: false)
    end = tasks.limit_waits(20s, () => exec.wait_for_end(running))
    if end != if outage.is_killed { :killed(9) } else { :exited(0) } { panic("it didn't stop") }
    if outage.reader is :stalled { log.add(read_pipe(pipe)) }
  }

  check_bills(port, folder, names, log)
}

fn main() {
  port = settings.port("PORT") else panic("PORT isn't set")
  check_an_outage(port, "stalled", Outage {
    reader: :stalled,
    runs: 1,
    has_checkpoint: false,
    is_killed: true,
  })

  for reader in Reader.all {
    for has_checkpoint in [false, true] {
      outage = Outage {
        reader,
        runs: 1 + Random.below(2),
        has_checkpoint,
        is_killed: Random.below(2) == 0,
      }

      check_an_outage(port, "{reader.name}-{has_checkpoint}", outage)
    }
  }

  for turn in 0..20 { check_a_kill(port, "kill-{turn}") }
}
