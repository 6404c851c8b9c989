// Keeps full servers counting for three minutes, through two turns of the report's period. The gate
// doesn't run this. After `stet build`, run:
//
//     PROGRAM=tmp/main PORT=7400 stet run slow/crowd.stet
import net
import settings
import tasks
import /test/crowd
import /test/helpers/filling { fill }
import /test/helpers/load { Load }
import /test/helpers/server { with_server }

const seconds = 180

fn check_crowd(port: net.Port, memory: Setting, name_size: Int, rate: Int) {
  with_server(
    port,
    ["--id-window", "1s"],
    () => crowd.check_counting(port, fill(port, name_size, Load { clients: 1 }), rate, seconds),
    memory,
  )
}

fn main() {
  port = settings.port("PORT") else panic("PORT isn't set")
  _ = tasks.all(
    () => check_crowd(port, "100MB", name_size: 40, rate: 4000),
    () => check_crowd(port + 1, "40MB", name_size: 20, rate: 4000),
    () => check_crowd(port + 2, "40MB", name_size: 200, rate: 4000),
    () => check_crowd(port + 3, "40MB", name_size: 1024, rate: 500),
    () => crowd.check_a_hot_name_in_a_crowd(port + 4, seconds),
  )
}
