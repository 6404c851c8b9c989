// Checks that a new server with little memory works on many cores.
import io
import net
import settings
import ./full_restart { add, send_many }
import ./server { Machine, ask, connect, operate, start, stop }

fn check_first_requests(port: net.Port) {
  socket = connect(port)
  if add(socket, "1", "a") != "counted" { panic("the first increment was refused") }
  _ = operate(port, "pin a 4")
  if ask(socket, "get", "g", "a")[2..].join(" ") != "1 split 4" { panic("the first read is wrong") }
  _ = send_many(
    port,
    500,
    client_count: 500,
    (client, number) => add(client, number.zero_pad(36), "a") == "counted",
  )
  if ask(socket, "get", "h", "a")[2] != "501" { panic("a client wasn't counted") }
}

fn options_for(machine: Machine, is_saving: Bool) -> List<Text> {
  if is_saving { ["--data", "{machine.memory}-{machine.cores}"] } else { [] }
}

fn check_too_many_cores(port: net.Port, machine: Machine, is_saving: Bool) {
  running = start(port, options_for(machine, is_saving), machine, log: :file("log", :truncate))
  check_first_requests(port)
  stop(running)
  if not io.read("log").contains("of {machine.cores} cores") {
    panic("the log doesn't say how many cores it uses")
  }
}

fn main() {
  port = settings.port("PORT") else panic("PORT isn't set")
  core_counts: List<Setting> = ["24", "32", "64"]
  for cores in core_counts {
    check_too_many_cores(port, Machine { memory: "16MB", cores }, is_saving: true)
  }

  check_too_many_cores(port, Machine { memory: "24MB", cores: "64" }, is_saving: true)
  check_too_many_cores(port, Machine { memory: "16MB", cores: "64" }, is_saving: false)
}
