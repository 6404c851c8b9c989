// Removes counters from the built server under load, and checks that their memory goes to new
// names. slow/removal.stet does the second at full size.
import net
import settings
import tasks
import ./helpers/client { add, ask, connect, name_of }
import ./helpers/filling { make_names }
import ./helpers/load { Load, keep_adding, offer, send_many, steady }
import ./helpers/operator { operate, remove_all }
import ./helpers/server { Machine, folder_size, kill, start, stop, wait_until }

fn check_totals(port: net.Port, names: [Text]) {
  right = send_many(
    port,
    names.size,
    (socket, index) => ask(socket, "get", "g{index}", names[index])[2] == "1",
  )
  if right.size != names.size { panic("a total was lost") }
}

fn check_replaced(removed: [Text], made: [Text]) {
  Log.line("{made.size} names took the room of {removed.size}")
  if removed.size < 1000 or 10 * made.size < 9 * removed.size { panic("that's too few") }
}

pub fn check_replacing_all(port: net.Port, machine: Machine) {
  options: List<Text> = ["--data", "all", "--id-window", "1s"]
  first = start(port, options, machine)
  removed = make_names(port, "a", name_size: 20, steady(4000))
  remove_all(port, removed, total: 1)
  _ = tasks.sleep(5s)
  made = make_names(port, "b", name_size: 20, steady(4000))
  check_replaced(removed, made)
  kill(first)

  second = start(port, options, machine)
  check_totals(port, made)
  remove_all(port, removed, total: none)
  stop(second)
}

// Every third name goes, again and again, which frees no whole table or page. That has to leave
// room for increments, and the same settings still have to restart.
pub fn check_turnover(port: net.Port, machine: Machine, name_size: Int, rounds: Int) {
  options: List<Text> = ["--data", "turnover-{name_size}", "--id-window", "1ms"]
  first = start(port, options, machine)
  var names = make_names(port, "a", name_size, steady(8000))
  for round in 0..rounds {
    var removed = List<Text>(), kept = List<Text>()
    for index, name in names {
      if index % 3 == 0 { removed.push(name) } else { kept.push(name) }
    }

    remove_all(port, removed, total: 1)

    // A name whose table would have to double may be refused, while others still fit.
    offered = List.filled_by(2 * removed.size, number => name_of("b{round}-", number, name_size))
    made = offer(port, "{round}-", offered, Load { clients: 8 })
    check_replaced(removed, made)
    names = kept + made
  }

  used = send_many(port, names.size, (socket, index) => {
    ask(socket, "add", index.zero_pad(128), "{names[index]} 0", patience: 30s)[2] == "counted"
  })

  if used.size != names.size { panic("an increment was refused") }
  kill(first)
  second = start(port, options, machine)
  check_totals(port, names)
  stop(second)
}

// Soon after most counters have gone, the folder is small again, and a lower limit will do.
fn check_shrinking(port: net.Port) {
  options: List<Text> = ["--data", "shrunk", "--id-window", "1ms"]
  first = start(port, options, Machine { memory: "256M" })
  names = List.filled_by(20_000, number => name_of("a", number, 1024))
  keep_adding(port, "r", names, names.size, Load { clients: 8 })
  remove_all(port, names[..16_000], total: 1)
  wait_until("a small folder", () => folder_size("shrunk") < 12_000_000)
  kill(first)

  second = start(port, options, Machine { memory: "25MB" })
  check_totals(port, names[16_000..])
  stop(second)
}

fn check_removal_with_memory_full_of_ids(port: net.Port) {
  running = start(port, ["--data", "ids", "--id-window", "1h"], Machine { memory: "20MB" })
  name = "n".repeat(1024)
  counted = send_many(
    port,
    1_000_000,
    (socket, number) => add(socket, number.zero_pad(128), name) == "counted",
  )
  remove_all(port, [name], total: counted.size)
  if add(connect(port), 0.zero_pad(128), name) != "duplicate" { panic("an id was forgotten") }
  stop(running)
}

// Pins the counter and removes it, over and over. Returns the sum of its totals once it's canceled.
fn keep_billing(port: net.Port) -> Int {
  var billed = 0
  while tasks.sleep(5ms) is :woke {
    reply = tasks.uncanceled(1m, () => {
      _ = operate(port, "pin hot {Random.below(8) + 1}")
      operate(port, "remove hot")
    })

    billed += (reply[0].cut_last(' ').1?.to_int() else panic("no total"))
  }

  billed
}

// Each increment is sent twice, and its counter is often removed in between.
fn check_billing_under_load(port: net.Port) {
  options: List<Text> = ["--data", "billed", "--id-window", "1h"]
  first = start(port, options, Machine { memory: "256M" })
  (_, billed) = tasks.race(
    () => send_many(port, 20_000, (socket, number) => {
      add(socket, "r{number}", "hot") == "counted"
        and add(socket, "r{number}", "hot") == "duplicate"
    }),
    () => keep_billing(port),
  )

  kill(first)
  second = start(port, options, Machine { memory: "256M" })
  left = ask(connect(port), "get", "g", "hot")[2]
  if billed == 0 or left != "{20_000 - billed}" { panic("{billed} were billed, and {left} left") }
  stop(second)
}

fn main() {
  port = settings.port("PORT") else panic("PORT isn't set")
  machine = Machine { memory: "24MB" }
  _ = tasks.all(
    () => check_replacing_all(port, machine),
    () => check_turnover(port + 1, machine, name_size: 20, rounds: 4),
    () => check_turnover(port + 2, machine, name_size: 1024, rounds: 4),
    () => check_removal_with_memory_full_of_ids(port + 3),
    () => check_shrinking(port + 4),
  )
  check_billing_under_load(port)
}
