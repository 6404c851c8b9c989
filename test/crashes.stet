// Kills the built server, damages its folder and fills its disk. slow/saving.stet does the first at
// full size.
import exec
import io
import net
import settings
import tasks
import ./helpers/client { ask, ask_once, connect }
import ./helpers/server { Machine, check_exit, kill, launch, start, stop, wait_until }

type Progress { acknowledged: Int = 0 }

shared port Clients = Progress { acknowledge, count }

fn Progress.acknowledge(edit self) { @acknowledged += 1 }

fn Progress.count(self) -> Int { @acknowledged }

// Keeps sending a request while the server is down.
fn insist(socket: net.Socket, verb: Str, id: Str, operands: Str) -> List<Text> {
  for _ in 0..1000 {
    if ask_once(socket, verb, id, operands, 100ms) is some(words) { return words }
    _ = tasks.sleep(20ms)
  }

  panic("no reply to {id}")
}

fn keep_reading(port: net.Port, final_total: Int) {
  socket = connect(port)
  var last = 0, turn = 0
  while last < final_total {
    turn += 1
    floor = max(last, Clients.count())
    last = insist(socket, "get", "g{turn}", "hot")[2].to_int() else panic("no total")
    if last < floor { panic("a read gave {last}, after {floor}") }
  }
}

// Eight clients add to one counter, through ten kills. Every third is followed by another during
// the start.
pub fn check_kills_under_load(port: net.Port, folder: Str, increments_each: Int) {
  options: List<Text> = [
    "--data",
    folder,
    "--split-rate",
    "100",
    "--cool-down",
    "1s",
    "--id-window",
    "1h",
  ]
  total = 8 * increments_each
  with Clients = Progress {} {
    (last_server, _, _) = tasks.all(
      () => {
        var running = start(port, options, Machine { memory: "256M" })
        for turn in 0..10 {
          moment = (turn * total + Random.below(total)) / 10
          while Clients.count() < moment and tasks.sleep(1ms) is :woke {}
          kill(running)
          if turn % 3 == 0 {
            starting = launch(port, options, Machine { memory: "256M" })
            _ = tasks.sleep(Random.below(40) * 1ms)
            kill(starting)
          }

          running = start(port, options, Machine {
            memory: "256M",
            cores: if turn % 2 == 0 { "2" } else { "4" },
          })
        }

        running
      },
      () => tasks.each_index(8, client => {
        socket = connect(port)
        for turn in 0..increments_each {
          reply = insist(socket, "add", "c{client}-{turn}", "hot 1")
          if reply[0] != "ok" { panic("an increment got {reply}") }
          Clients.acknowledge()
        }
      }),
      () => keep_reading(port, total),
    )

    if ask(connect(port), "get", "last", "hot")[2] != "{total}" { panic("wrong total") }
    stop(last_server)
  }
}

fn check_a_thousand_totals(socket: net.Socket) {
  for number in 0..1000 {
    if ask(socket, "get", "g{number}", "n{number.zero_pad(3)}")[2] != "1" {
      panic("name {number} is wrong")
    }
  }
}

fn check_damage(port: net.Port) {
  first = start(port, ["--data", "original"])
  check_exit(launch(port, ["--data", "original"]), 1)
  socket = connect(port)
  for number in 0..1000 {
    if ask(socket, "add", "r{number}", "n{number.zero_pad(3)} 1")[0] != "ok" {
      panic("it was refused")
    }
  }

  stop(first)
  io.make_folders("damaged")
  for name in io.list_names("original") {
    var contents = io.read("original/{name}")
    if contents.find_bytes("n009") is some(at) { contents[at + 1] = '7' }
    io.save("damaged/{name}", contents)
  }

  check_exit(launch(port, ["--data", "damaged"]), 1)
  again = start(port, ["--data", "original"])
  check_a_thousand_totals(socket)
  stop(again)
}

// A limit on the size of a file stands in for a full disk.
fn check_a_full_disk(port: net.Port) {
  limit = exec.ResourceLimit { resource: :file_size, soft: 300_000, hard: 300_000 }
  limited = start(port, ["--data", "full"], Machine { limits: [limit] })
  socket = connect(port)
  name = "n".repeat(200)
  var acknowledged = 0
  while ask_once(socket, "add", "r{acknowledged}", "{name} 1", 5s) is some(["ok", ..]) {
    acknowledged += 1
    if acknowledged > 2000 { panic("the disk never filled") }
  }

  check_exit(limited, 1)
  again = start(port, ["--data", "full"])
  _ = ask(socket, "add", "r{acknowledged}", "{name} 1")
  if ask(socket, "get", "last", name)[2] != "{acknowledged + 1}" { panic("wrong total") }
  stop(again)
}

fn main() {
  port = settings.port("PORT") else panic("PORT isn't set")
  check_kills_under_load(port, "kills", increments_each: 3000)
  check_damage(port)
  check_a_full_disk(port)
}
