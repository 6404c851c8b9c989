// Checks saving at full size, and measures it. The gate doesn't run this. It takes about five
// minutes, and leaves its folders behind, so after `stet build`, run it in an empty folder:
//
//     PROGRAM=PROJECT/tmp/main PORT=7400 stet run PROJECT/slow/saving.stet
import net
import settings
import tasks
import /test/crashes
import /test/full_restart
import /test/helpers/client { add, ask }
import /test/helpers/load { Load, send_many }
import /test/helpers/server { Machine, folder_size, kill, start, stop }

const machine = Machine { memory: "2GB" }

// Adds 1 to that many names in turn, with ids of 36 bytes.
fn add_in_turn(port: net.Port, count: Int, name_count: Int) {
  begun = Clock.monotonic()
  counted = send_many(port, count, Load { clients: 256 }, (socket, number) => {
    add(socket, number.zero_pad(36), "name{number % name_count}") == "counted"
  })

  if counted.size != count { panic("an increment was refused") }
  Log.line("{count * 1000 / (Clock.monotonic() - begun).ms()} a second, to {name_count} names")
}

// Returns how long the restart took.
fn check_restart(port: net.Port, options: [Text], name_count: Int, total: Int) -> Duration {
  begun = Clock.monotonic()
  restarted = start(port, options, machine)
  taken = Clock.monotonic() - begun
  right = send_many(port, name_count, (socket, number) => {
    ask(socket, "get", "g{number}", "name{number}")[2] == "{total}"
  })

  if right.size != name_count { panic("a total is wrong") }
  kill(restarted)
  Log.line("{name_count} counters restarted in {taken}")
  taken
}

fn check_a_long_history(port: net.Port) {
  options: List<Text> = ["--data", "history", "--id-window", "1s"]
  running = start(port, options, machine)
  (_, largest) = tasks.race(
    () => add_in_turn(port, 10_000_000, name_count: 100),
    () => {
      var most = 0
      while tasks.sleep(20ms) is :woke {
        most = max(most, tasks.uncanceled(10s, () => folder_size("history")))
      }

      most
    },
  )

  kill(running)
  Log.line("the folder had at most {largest} bytes")
  if largest > 200_000_000 { panic("the folder was too large") }
  if check_restart(port, options, 100, total: 100_000) >= 5s { panic("the restart was too slow") }
}

fn check_a_million_counters(port: net.Port, folder: Str, id_window: Str) {
  options: List<Text> = ["--data", folder, "--id-window", id_window]
  running = start(port, options, machine)
  add_in_turn(port, 1_000_000, name_count: 1_000_000)
  kill(running)
  _ = check_restart(port, options, 1_000_000, total: 1)
}

fn main() {
  port = settings.port("PORT") else panic("PORT isn't set")
  for options in [List<Text>(), ["--data", "rate"]] {
    running = start(port, options, machine)
    add_in_turn(port, 2_000_000, name_count: 1)
    stop(running)
  }

  check_a_million_counters(port, "million", id_window: "1s")
  check_a_million_counters(port, "million-ids", id_window: "1h")
  check_a_long_history(port)
  crashes.check_kills_under_load(port, "kills", increments_each: 20_000)
  full_restart.check_restart_when_full(port, name_size: 20, rate: 4000, seconds: 60)
}
