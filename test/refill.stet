// Checks that removed counters' room goes to new names in a server that's in use. slow/refill.stet
// does so at full size.
import net
import settings
import tasks
import ./helpers/client { name_of }
import ./helpers/filling { fill }
import ./helpers/load { keep_adding, offer, steady }
import ./helpers/operator { remove_all }
import ./helpers/server { Machine, kill, start, stop }

const id_size = 36

pub type Restart = no_restart | after_stop | after_kill

pub data Trial {
  machine: Machine,
  window: Duration,
  name_size: Int = 20,
  few_names: Int = 50,  // filling ends with a round that adds fewer
  removed_percent: Int,
  rate: Int = 1000,  // one counter's increments a second. A burst has three times that
  burst_size: Int = 0,
  restart: Restart,
}

fn keep_using(port: net.Port, name: Str, rate: Int, time: Duration) {
  keep_adding(
    port,
    "{Random.below(1 << 60)}-",
    [name],
    time.ms() * rate / 1000,
    steady(rate, id_size),
  )
}

// Offers each name up to three times, and returns how many were accepted.
fn offer_new_names(port: net.Port, trial: Trial, count: Int) -> Int {
  var left = List.filled_by(count, number => name_of("b", number, trial.name_size))
  for round in 0..3 {
    accepted = Set.of(offer(port, "new{round}-", left, steady(2 * trial.rate, id_size)))
    left.retain(name => not accepted.has(name))
    if left.is_empty() { break }
    _ = tasks.sleep(trial.window + 2s)
  }

  count - left.size
}

pub fn check_refill(port: net.Port, trial: Trial) {
  options: List<Text> = ["--data", "refill-{port}", "--id-window", "{trial.window}"]
  var running = start(port, options, trial.machine)
  names = fill(port, trial.name_size, steady(8000), trial.window + 2s, trial.few_names)
  removed = names.size * trial.removed_percent / 100
  remove_all(port, names[..removed], total: 1)

  hot = names[removed]
  _ = offer(port, "burst", List.filled(trial.burst_size, hot), steady(3 * trial.rate, id_size))
  keep_using(port, hot, trial.rate, trial.window + 2s)
  if trial.restart is not :no_restart {
    if trial.restart is :after_kill { kill(running) } else { stop(running) }
    running = start(port, options, trial.machine)
  }

  keep_using(port, hot, trial.rate, trial.window + 2s)
  accepted = tasks.cancel_when(
    () => offer_new_names(port, trial, removed),
    () => keep_using(port, hot, trial.rate, 1h),
  )
  Log.line(
    "{accepted} names of {trial.name_size} bytes took the room of {removed} ({trial.removed_percent}%), with a burst of {trial.burst_size} and {trial.restart}"
  )
  if 10 * accepted < 9 * removed { panic("that's too few") }
  stop(running)
}

// Whatever the names' size, the steady traffic's ids take about 4% of the memory.
fn draw_trial() -> Trial {
  name_size = if Random.below(2) == 0 { 16 + Random.below(100) } else { 1024 - Random.below(900) }
  rate = 330_000 / (name_size + 220)
  Trial {
    machine: Machine { memory: "24MB" },
    window: 3s,
    name_size,
    few_names: rate,
    removed_percent: 5 + Random.below(30),
    rate,
    burst_size: Random.below(30 * rate),
    restart: Restart.all[Random.below(3)],
  }
}

// The window is shorter than at full size, and the rate higher, so the ids take as large a share.
fn main() {
  port = settings.port("PORT") else panic("PORT isn't set")
  trial = Trial {
    machine: Machine { memory: "24MB" },
    window: 3s,
    few_names: 1500,
    removed_percent: 20,
    rate: 2000,
    restart: :no_restart,
  }

  _ = tasks.all(
    () => check_refill(port + 2, draw_trial()),
    () => check_refill(port, trial),
    () => check_refill(port + 1, Trial {
      ..trial,
      removed_percent: 5,
      burst_size: 60_000,
      restart: :after_stop,
    }),
  )
}
