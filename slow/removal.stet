// Checks at full size that removed counters' memory goes to new names. The gate doesn't run this.
// It takes about five minutes, and leaves its folders behind, so after `stet build`, run it in an
// empty folder:
//
//     PROGRAM=PROJECT/tmp/main PORT=7400 stet run PROJECT/slow/removal.stet
import settings
import /test/removal
import /test/helpers/server { Machine }

fn main() {
  port = settings.port("PORT") else panic("PORT isn't set")
  machine = Machine { memory: "40MB" }
  removal.check_replacing_all(port, machine)
  for name_size in [12, 20, 1024] { removal.check_turnover(port, machine, name_size, rounds: 20) }
}
