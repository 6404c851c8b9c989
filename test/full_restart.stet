// Checks that the built server keeps counting while it saves with its memory full, and that it then
// restarts. slow/saving.stet does so for longer.
import net
import settings
import tasks
import ./helpers/client { add, ask, connect }
import ./helpers/filling { fill }
import ./helpers/load { Load, keep_adding, send_many }
import ./helpers/operator { operate, pin_until_full }
import ./helpers/server { Machine, check_exit, folder_size, kill, launch, start, stop, wait_until }

// Fills the memory with counters, and then with ids. With `has_pins`, pins take their share too.
pub fn check_restart_when_full(
  port: net.Port,
  name_size: Int,
  rate: Int,
  seconds: Int,
  has_pins: Bool = false,
) {
  folder = "full-{name_size}"
  machine = Machine { memory: "40MB" }
  first = start(port, ["--data", folder, "--id-window", "1s"], machine)
  names = fill(port, name_size)
  pin_count = if has_pins { pin_until_full(port, names, 8) } else { 0 }
  keep_adding(port, "use", names, rate * seconds, Load { pace: :on_average(rate) })
  kill(first)

  options: List<Text> = ["--data", folder, "--id-window", "1h"]
  second = start(port, options, machine)
  _ = tasks.sleep(2s)
  kept = send_many(
    port,
    1_000_000,
    (socket, turn) => add(socket, "kept{turn}", names[turn % names.size]) == "counted",
  )
  if kept.size < 1000 { panic("there was room for only {kept.size} ids") }
  kill(second)

  // The counters are too much for the first limit, and the ids for the second.
  check_exit(launch(port, options, Machine { memory: "16MB" }), 1)
  check_exit(launch(port, options, Machine { memory: "30MB" }), 1)

  var totals = List.filled(names.size, 1)
  for turn in 0..rate * seconds { totals[turn % names.size] += 1 }
  for turn in kept { totals[turn % names.size] += 1 }
  third = start(port, options, Machine { ..machine, cores: "16" })
  right = send_many(
    port,
    names.size,
    (socket, index) => ask(socket, "get", "g{index}", names[index])[2] == "{totals[index]}",
  )
  known = send_many(
    port,
    kept.size,
    (socket, index) => add(socket, "kept{kept[index]}", names[kept[index] % names.size])
      == "duplicate",
  )
  if right.size != names.size or known.size != kept.size { panic("a total or an id was lost") }
  if operate(port, "report").count(line => line.ends_with(" 8 pinned")) != pin_count {
    panic("a pin was lost")
  }

  stop(third)
  Log.line(
    "{names.size} names of {name_size} bytes, {pin_count} pins and {kept.size} ids came back"
  )
}

// Once a flood's ids have expired, the folder is small again, and a lower limit will do.
fn check_shrinking(port: net.Port) {
  options: List<Text> = ["--data", "flood", "--id-window", "5s"]
  first = start(port, options, Machine { memory: "256M" })
  _ = send_many(
    port,
    60_000,
    (socket, number) => add(socket, number.zero_pad(128), "views") == "counted",
  )

  // The last checkpoint may have up to 10,000 ids, of about 145 bytes each. The flood took 9 MB.
  wait_until("a small folder", () => folder_size("flood") < 2_000_000)
  kill(first)

  second = start(port, options, Machine { memory: "16MB" })
  if ask(connect(port), "get", "g", "views")[2] != "60000" { panic("wrong total") }
  stop(second)
}

// The counters and pins take all that they may, and the ids almost nothing. The largest increments
// then set off one checkpoint after another, on few cores and on many.
fn check_room_while_saving(port: net.Port) {
  options: List<Text> = ["--data", "tight", "--id-window", "1ms"]
  var running = start(port, options, Machine { memory: "20MB" })
  names = fill(port, 1024)
  _ = pin_until_full(port, names, 8)
  for round in 0..2 {
    keep_adding(port, "{round}-", names, 20_000, Load { id_size: 128 })
    kill(running)
    running = start(port, options, Machine { memory: "20MB", cores: "64" })
  }

  stop(running)
}

fn main() {
  port = settings.port("PORT") else panic("PORT isn't set")
  _ = tasks.all(
    () => check_restart_when_full(port, name_size: 20, rate: 4000, seconds: 3),
    () => check_restart_when_full(port + 1, name_size: 1024, rate: 500, seconds: 3, has_pins: true),
    () => check_shrinking(port + 2),
    () => check_room_while_saving(port + 3),
  )
}
