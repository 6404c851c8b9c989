// Starts the built server where it lacks a port, with bad options, and on ports that the system
// chooses.
import io
import net
import settings
import tasks
import ./helpers/client { add, ask, ask_once, connect }
import ./helpers/operator { operate, sign_in }
import ./helpers/server { check_exit, launch, start, stop, wait_for_ports }

// Returns once it's canceled.
fn add_in_vain(port: net.Port) {
  socket = connect(port)
  while tasks.sleep(100us) is :woke {
    if ask_once(socket, "add", "r1", "n 1", 1ms) is not none { panic("an increment was answered") }
  }
}

// Returns once it's canceled.
fn pin_in_vain(port: net.Port) {
  while tasks.sleep(100us) is :woke {
    _ = sign_in(port, ["pin n 4"]) catch _ { continue }
    panic("an operator was answered")
  }
}

fn check_refused_starts(port: net.Port, folder: Str, keep_trying: concurrent fn(net.Port)) {
  tasks.cancel_when(
    () => for options in [List<Text>(), ["--data", folder]] {
      for _ in 0..40 { check_exit(launch(port, options), 1) }
    },
    () => tasks.each_index(8, _ => keep_trying(port)),
  )
}

fn check_untouched(port: net.Port, folder: Str) {
  running = start(port, ["--data", folder])
  if ask(connect(port), "get", "g", "n")[2..].join(" ") != "0 whole 1" {
    panic("a refused start changed a counter")
  }

  stop(running)
}

fn port_after(prefix: Str, line: Str) -> net.Port {
  number = line.strip_prefix(prefix)?.to_int() else panic("the server printed {line}")
  net.Port.of(number) else panic("{number} isn't a port")
}

fn check_chosen_ports() {
  running = launch(0, [])
  lines = wait_for_ports(running)
  socket = connect(port_after("counting on 127.0.0.1:", lines[0]))
  if add(socket, "r1", "a") != "counted" { panic("an increment was refused") }
  _ = operate(port_after("control on 127.0.0.1:", lines[1]), "pin a 2")
  stop(running)
}

fn check_bad_option(option: Text, value: Text) {
  check_exit(launch(0, ["--data", "unmade", option, value], log: :file("log", :truncate)), 2)
  if not io.read("log").cut('\n').0.contains(option) { panic("the refusal doesn't name {option}") }
  if io.exists("unmade") { panic("a start with a bad {option} made its folder") }
}

fn main() {
  check_chosen_ports()
  check_bad_option("--max-shards", "0")
  check_bad_option("--max-shards", "65")
  check_bad_option("--split-rate", "0")
  check_bad_option("--id-window", "0s")
  check_bad_option("--cool-down", "0s")

  port = settings.port("PORT") else panic("PORT isn't set")
  _control = net.listen("127.0.0.1", port + 1)
  check_refused_starts(port + 1, "no-control", add_in_vain)
  check_untouched(port, "no-control")

  _listen = net.listen_udp("127.0.0.1", port + 2)
  check_refused_starts(port + 2, "no-listen", pin_in_vain)
  check_untouched(port, "no-listen")
}
