// Checks that the built server keeps counting once the counters have filled their share of the
// memory, and all of them are in use. slow/crowd.stet keeps that up for minutes.
import net
import settings
import tasks
import ./helpers/client { ask, connect }
import ./helpers/filling { fill }
import ./helpers/load { Load, keep_adding }
import ./helpers/operator { operate }
import ./helpers/server { with_server }

fn busy_names(port: net.Port) -> List<Text> {
  operate(port, "report").filter_map(line => copy (try line.strip_prefix("busy ")).cut(' ').0)
}

// Makes the first name hot for five seconds.
fn heat(port: net.Port, names: [Text], rate: Int) {
  keep_adding(port, "hot", names[..1], 5 * rate, Load { clients: 1, pace: :on_average(rate) })
  _ = tasks.sleep(2s)
  if busy_names(port)[0] != names[0] { panic("the hot name isn't first in the report") }
}

// Uses all the names, while an operator asks for reports, and then checks every total. With a
// `hot_rate`, the first name has that many more increments a second, near the end.
pub fn check_counting(port: net.Port, names: [Text], rate: Int, seconds: Int, hot_rate: Int = 0) {
  load = Load { clients: 1, pace: :on_average(rate) }
  _ = tasks.all(
    () => keep_adding(port, "r", names, rate * seconds, load),
    () => for _ in 0..seconds / 2 {
      _ = tasks.sleep(2s)
      if busy_names(port).size != 10 { panic("the report lacks busy names") }
    },
    () => if hot_rate > 0 {
      _ = tasks.sleep((seconds - 7) * 1s)
      heat(port, names, hot_rate)
    },
  )

  socket = connect(port)
  for index, name in names {
    turns = (rate * seconds - index).ceil_div(names.size)
    expected = 1 + turns + if index == 0 { 5 * hot_rate } else { 0 }
    total = ask(socket, "get", "g{index}", name)[2]
    if total != "{expected}" { panic("name {index} has {total}, and not {expected}") }
  }
}

pub fn check_a_hot_name_in_a_crowd(port: net.Port, seconds: Int) {
  with_server(
    port,
    ["--id-window", "1s", "--split-rate", "100", "--cool-down", "2s"],
    () => check_counting(
      port,
      fill(port, 20, Load { clients: 1 }),
      rate: 4000,
      seconds,
      hot_rate: 1000,
    ),
    memory: "40MB",
  )
}

fn main() {
  port = settings.port("PORT") else panic("PORT isn't set")

  // Every name is used each second. The window is so short that ids take almost no room.
  for name_size in [1024, 200] {
    with_server(port, ["--id-window", "1ms"], () => {
      names = fill(port, name_size, Load { clients: 1 })
      check_counting(port, names, rate: names.size, seconds: 3)
    })
  }

  check_a_hot_name_in_a_crowd(port, seconds: 7)
}
