// Checks at full size that floods of ids give their room back. The gate doesn't run this. It takes
// about ten minutes, and leaves its folders behind, so after `stet build`, run it in an empty
// folder:
//
//     PROGRAM=PROJECT/tmp/main PORT=7400 stet run PROJECT/slow/floods.stet
import settings
import tasks
import /test/floods { Trial, check_floods }
import /test/helpers/server { Machine }

fn main() {
  port = settings.port("PORT") else panic("PORT isn't set")
  trial = Trial { machine: Machine { memory: "40MB" }, window: 10s, is_saving: false }
  saving = Trial { ..trial, is_saving: true }
  long = [1000, 700, 500, 400, 200, 100]
  short = [100, 80, 60, 45, 30, 20]
  _ = tasks.all(
    () => check_floods(port, trial, long, name_size: 300),
    () => check_floods(port + 2, saving, long, name_size: 300),
    () => check_floods(port + 4, trial, short, name_size: 40),
    () => check_floods(port + 6, saving, short, name_size: 40),
  )
}
