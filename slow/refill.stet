// Checks at full size that removed counters' room goes to new names in a server that's in use. The
// gate doesn't run this. It takes about five minutes, and leaves its folders behind, so after
// `stet build`, run it in an empty folder:
//
//     PROGRAM=PROJECT/tmp/main PORT=7400 stet run PROJECT/slow/refill.stet
import settings
import tasks
import /test/refill { Trial, check_refill }
import /test/helpers/server { Machine }

fn main() {
  port = settings.port("PORT") else panic("PORT isn't set")
  fifth = Trial {
    machine: Machine { memory: "40MB" },
    window: 10s,
    removed_percent: 20,
    restart: :no_restart,
  }

  burst = Trial { ..fifth, removed_percent: 5, burst_size: 150_000 }
  _ = tasks.all(
    () => check_refill(port, fifth),
    () => check_refill(port + 1, Trial { ..fifth, restart: :after_stop }),
    () => check_refill(port + 2, burst),
    () => check_refill(port + 3, Trial { ..burst, restart: :after_stop }),
  )
}
