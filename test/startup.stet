// Starts the built server where it lacks a port.
import net
import settings
import tasks
import ./helpers/client { ask, ask_once, connect }
import ./helpers/operator { sign_in }
import ./helpers/server { check_exit, launch, start, stop }

// Returns once it's canceled.
fn add_in_vain(port: net.Port) {
  socket = connect(port)
  while tasks.sleep(100us) is :woke {
    if ask_once(socket, "add", "r1", "n 1", 1ms) is not none { panic("an increment was answered") }
  }
}

// Returns once it's canceled.
fn pin_in_vain(port: net.Port) {
  while tasks.sleep(100us) is :woke {
    _ = sign_in(port, ["pin n 4"]) catch _ { continue }
    panic("an operator was answered")
  }
}

fn check_refused_starts(port: net.Port, folder: Str, keep_trying: concurrent fn(net.Port)) {
  tasks.cancel_when(
    () => for options in [List<Text>(), ["--data", folder]] {
      for _ in 0..40 { check_exit(launch(port, options), 1) }
    },
    () => tasks.each_index(8, _ => keep_trying(port)),
  )
}

fn check_untouched(port: net.Port, folder: Str) {
  running = start(port, ["--data", folder])
  if ask(connect(port), "get", "g", "n")[2..].join(" ") != "0 whole 1" {
    panic("a refused start changed a counter")
  }

  stop(running)
}

fn main() {
  port = settings.port("PORT") else panic("PORT isn't set")
  _control = net.listen("127.0.0.1", port + 1)
  check_refused_starts(port + 1, "no-control", add_in_vain)
  check_untouched(port, "no-control")

  _listen = net.listen_udp("127.0.0.1", port + 2)
  check_refused_starts(port + 2, "no-listen", pin_in_vain)
  check_untouched(port, "no-listen")
}
