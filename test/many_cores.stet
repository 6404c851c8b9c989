// Checks that a new server with little memory works on many cores.
import io
import net
import settings
import ./helpers/client { add, ask, connect }
import ./helpers/load { Load, send_many }
import ./helpers/operator { operate }
import ./helpers/server { Machine, start, stop }

const memory_limits: List<Setting> = ["16MB", "18MB", "24MB", "32MB", "50MB"]
const other_core_counts: List<Setting> = ["2", "5", "9", "13", "17", "21", "30", "41", "52", "63"]

fn check_first_requests(port: net.Port) {
  socket = connect(port)
  if add(socket, "1", "a") != "counted" { panic("the first increment was refused") }
  _ = operate(port, "pin a 4")
  if ask(socket, "get", "g", "a")[2..].join(" ") != "1 split 4" { panic("the first read is wrong") }
  _ = send_many(
    port,
    500,
    Load { clients: 500 },
    (client, number) => add(client, number.zero_pad(36), "a") == "counted",
  )
  if ask(socket, "get", "h", "a")[2] != "501" { panic("a client wasn't counted") }
}

fn options_for(is_saving: Bool) -> List<Text> {
  if is_saving { ["--data", "data-{Random.below(1 << 60)}"] } else { [] }
}

fn check_too_many_cores(port: net.Port, machine: Machine, is_saving: Bool) {
  running = start(port, options_for(is_saving), machine, log: :file("log", :truncate))
  check_first_requests(port)
  stop(running)
  if not io.read("log").contains("of {machine.cores} cores") {
    panic("the log doesn't say how many cores it uses")
  }
}

// Returns how many names a new server takes from many clients, while all their ids are remembered.
fn capacity(port: net.Port, machine: Machine, is_saving: Bool) -> Int {
  running = start(port, options_for(is_saving), machine)
  check_first_requests(port)
  made = send_many(
    port,
    1_000_000,
    Load { clients: 128 },
    (socket, number) => add(socket, "new-{number}", number.zero_pad(200)) == "counted",
  )
  if add(connect(port), "last", "a") != "counted" { panic("the names took the increments' room") }
  stop(running)
  made.size
}

// However many cores there are, they leave a fair part of the room that one would.
fn check_room(port: net.Port, machine: Machine, is_saving: Bool) {
  on_one = capacity(port, Machine { ..machine, cores: "1" }, is_saving)
  on_many = capacity(port, machine, is_saving)
  Log.line("{machine.memory} holds {on_one} names on one core, and {on_many} on {machine.cores}")
  if on_one < 1000 or 4 * on_many < on_one { panic("that's too few") }
}

fn main() {
  port = settings.port("PORT") else panic("PORT isn't set")
  core_counts: List<Setting> = ["24", "32", "64"]
  for cores in core_counts {
    check_too_many_cores(port, Machine { memory: "16MB", cores }, is_saving: true)
  }

  check_too_many_cores(port, Machine { memory: "24MB", cores: "64" }, is_saving: true)
  check_too_many_cores(port, Machine { memory: "16MB", cores: "64" }, is_saving: false)
  for is_saving in [false, true] {
    for memory in memory_limits {
      for cores in [other_core_counts[Random.below(other_core_counts.size)], "256"] {
        check_room(port, Machine { memory, cores }, is_saving)
      }
    }
  }
}
