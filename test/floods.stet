// Floods the built server with ids, making counters as it goes, and checks that the ids' room is
// then free for names of another length. slow/floods.stet does so at full size.
import net
import settings
import tasks
import ./helpers/client { add, connect, name_of }
import ./helpers/filling { fill }
import ./helpers/load { send_many, steady }
import ./helpers/server { Machine, start, stop }

// Filling ends with a round that adds under `few_names`.
pub data Trial { machine: Machine, window: Duration, is_saving: Bool, few_names: Int = 50 }

// One increment in 50 makes a counter. It ends once the memory is full, or as full as it will get.
fn flood(port: net.Port, name_size: Int, window: Duration) {
  end = Clock.monotonic() + window
  _ = send_many(port, 10_000_000, (socket, number) => {
    is_new = number % 50 == 49
    name = name_of("f", if is_new { number } else { 0 }, name_size)
    reply = add(socket, name_of("{name_size}-", number, 36), name)
    (is_new or reply == "counted") and Clock.monotonic() < end
  })
}

// Returns how many names a new server takes after floods with names of those sizes.
fn capacity(port: net.Port, trial: Trial, flood_sizes: [Int], name_size: Int) -> Int {
  var options: List<Text> = ["--id-window", "{trial.window}"]
  if trial.is_saving { options.append(["--data", "flooded-{port}"]) }
  running = start(port, options, trial.machine)
  for size in flood_sizes {
    flood(port, size, trial.window)
    _ = tasks.sleep(trial.window + 2s)
  }

  if add(connect(port), "q", "short") != "counted" { panic("a short name was refused") }
  names = fill(port, name_size, steady(8000), trial.window + 2s, trial.few_names)
  stop(running)
  names.size
}

// This uses the next port too.
pub fn check_floods(port: net.Port, trial: Trial, flood_sizes: [Int], name_size: Int) {
  (fresh, flooded) = tasks.all(
    () => capacity(port, trial, [], name_size),
    () => capacity(port + 1, trial, flood_sizes, name_size),
  )

  Log.line("{flooded} names of {name_size} bytes fit after the floods, and {fresh} without them")
  if 5 * flooded < 4 * fresh { panic("that's too few") }
}

fn main() {
  port = settings.port("PORT") else panic("PORT isn't set")
  trial = Trial {
    machine: Machine { memory: "40MB" },
    window: 1s,
    is_saving: Random.below(2) == 0,
    few_names: 500,
  }

  check_floods(port, trial, [1000, 700, 500, 400, 200, 100], name_size: 300)
}
