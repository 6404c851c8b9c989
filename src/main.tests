// These tests run the real main on a simulated network and clock.
import codec
import net
import tasks
import server/scenarios {
  checkpoint, close, connect_to, count_files_containing, kill, move_clock, power_loss,
  read_file_bytes, remove_file, run_command, send_sigterm, set_disk_fault, start, udp_connect_to,
  wait, write_bytes, write_file,
}

with scenarios

const token = "0123456789abcdef"
const limit = "18446744073709551615"

fn with_server(scenario: fn()) { with_settings(["OPERATORS=ann:{token}"], scenario) }

fn with_settings(extra: [Text], max_counters: Int = 3, scenario: fn()) {
  var settings: List<Text> = [
    "--listen",
    "127.0.0.1:8090",
    "--control",
    "127.0.0.1:9000",
    "--split-rate",
    "20",
    "--max-counters",
    "{max_counters}",
  ]
  settings.extend(extra)
  scenarios.run(main, settings: settings, scenario)
}

// Sends lines to the control port on a new connection, and returns the replies.
fn control(lines: Str) -> Text {
  connect_to("operator", 9000)
  reply = write_bytes("operator", lines, 100ms).bytes().utf8_lossy()
  close("operator")
  reply
}

// Signs in, and returns the reply to one command.
fn operate(command: Str) -> Text {
  replies = control("auth {token}\n{command}\n")
  replies.strip_prefix("ok\n") else panic("the sign-in failed")
}

// Sends a datagram, and returns the reply, which is empty if none came.
fn send(datagram: Str, client: Str = "client") -> Text {
  udp_connect_to(client, 8090)
  write_bytes(client, datagram, 100ms).bytes().utf8_lossy()
}

// For three seconds, each client adds 1 to the counter ten times a second.
fn heat(name: Str, client_count: Int) {
  tasks.each_index(client_count, client => {
    for turn in 0..30 {
      _ = tasks.sleep(100ms)
      id = "{name}-{client}-{turn}"
      expect send("add {id} {name} 1", "client-{client}") == "ok {id} counted\n"
    }
  })
}

test "clients share a total for each name" {
  with_server(() => {
    expect send("get r1 views") == "total r1 0 whole 1\n"
    expect send("add r2 views 2") == "ok r2 counted\n"
    expect send("add r3 views 3", client: "other") == "ok r3 counted\n"
    expect send("add r4 likes 1") == "ok r4 counted\n"
    expect send("get r5 views") == "total r5 5 whole 1\n"
  })
}

test "a total can reach the 64-bit limit, and can't pass it" {
  with_server(() => {
    expect send("add r1 views 1") == "ok r1 counted\n"
    expect send("add r2 views {limit}") == "refused r2 overflow\n"
    expect send("add r3 views 18446744073709551614") == "ok r3 counted\n"
    expect send("add r4 views 1") == "refused r4 overflow\n"
    expect send("get r5 views") == "total r5 {limit} whole 1\n"
  })
}

test "an overflow is logged, and a flood of them is summed up" {
  with_server(() => {
    since = checkpoint()
    expect send("add first views {limit}") == "ok first counted\n"
    for turn in 0..150 {
      expect send("add r{turn} views 7") == "refused r{turn} overflow\n"
    }

    expect since.was_logged(`refused an overflow name="views" id="r0" amount=7 unlogged_before=0`)

    // The first 100 are logged, and then one for each 100 ms that the flood lasts.
    logged = since.log_lines().count(line => line.contains("overflow"))
    expect 100 <= logged <= 100 + (checkpoint().at - since.at) / 100

    wait(1s)
    expect send("add last views 7") == "refused last overflow\n"
    unlogged =
      since.log_lines().filter_map(line => (try line.cut_text("unlogged_before=").1).to_int())
    expect unlogged.size + unlogged.sum() == 151
  })
}

test "an increment that's sent again within its window is counted once" {
  with_server(() => {
    expect send("add r1 views 2") == "ok r1 counted\n"
    expect send("add r1 views 2") == "ok r1 duplicate\n"
    wait(59s)
    expect send("add r1 views 2", client: "new port") == "ok r1 duplicate\n"
    expect send("get r2 views") == "total r2 2 whole 1\n"

    wait(1s)
    expect send("add r1 views 2") == "ok r1 counted\n"
    expect send("get r3 views") == "total r3 4 whole 1\n"
  })
}

test "a later increment of a name has the whole window too" {
  with_server(() => {
    expect send("add r1 views 1") == "ok r1 counted\n"
    expect send("add r2 views 2") == "ok r2 counted\n"
    wait(59.5s)
    expect send("add r2 views 2") == "ok r2 duplicate\n"
    wait(500ms)
    expect send("add r2 views 2") == "ok r2 counted\n"
    expect send("get r3 views") == "total r3 5 whole 1\n"
  })
}

test "an id that comes back with another name or amount is refused" {
  with_server(() => {
    expect send("add r1 views 2") == "ok r1 counted\n"
    since = checkpoint()
    expect send("add r1 views 3") == "refused r1 id_reused\n"
    expect send("add r1 likes 2") == "refused r1 id_reused\n"
    expect not since.was_logged("overflow")
    expect send("get r2 views") == "total r2 2 whole 1\n"
    expect send("get r3 likes") == "total r3 0 whole 1\n"
  })
}

test "a resend at the limit gets the same verdict as the first time" {
  with_server(() => {
    expect send("add r1 views {limit}") == "ok r1 counted\n"
    expect send("add r1 views {limit}") == "ok r1 duplicate\n"
    for _ in 0..2 { expect send("add r2 views 1") == "refused r2 overflow\n" }
  })
}

test "once there are too many counters, only a new name is refused" {
  with_server(() => {
    expect send("get r0 unused") == "total r0 0 whole 1\n" and operate("unpin unused") == "ok\n"
    expect operate("pin a 8") == "ok\n"
    for name in ["a", "b", "c"] {
      expect send("add {name}1 {name} 1") == "ok {name}1 counted\n"
    }

    expect send("add r1 d 1") == "refused r1 full\n"
    expect operate("pin d 2") == "refused full\n"
    expect send("get r2 d") == "total r2 0 whole 1\n"
    expect send("add r1 c 1") == "ok r1 counted\n" and operate("pin c 2") == "ok\n"
  })
}

test "a bad request is refused, and any other datagram is ignored" {
  with_server(() => {
    expect send("add r1 views many") == "refused r1 malformed\n"
    expect send("ok r1 counted") == ""
    expect send("add r2 views 1{" ".repeat(3000)}") == ""
    expect send("get r3 views") == "total r3 0 whole 1\n"
  })
}

test "a datagram can have 2,048 bytes, and no more" {
  with_server(() => {
    expect send("add r1 a 1".pad_end(2048)) == "ok r1 counted\n"
    expect send("add r2 a 1".pad_end(2049)) == ""
    expect send("get g a") == "total g 1 whole 1\n"
  })
}

test "a pin splits or merges a counter, and that's logged" {
  with_server(() => {
    since = checkpoint()
    expect send("add r1 views 5") == "ok r1 counted\n"
    expect operate("pin views 8") == "ok\n"
    expect send("add r2 views 2") == "ok r2 counted\n"
    expect send("get r3 views") == "total r3 7 split 8\n"
    expect operate("pin views 1") == "ok\n"
    expect send("get r4 views") == "total r4 7 whole 1\n"
    expect since.was_logged(`split name="views" from=1 to=8 total=5 cause="pin"`)
    expect since.was_logged(`merge name="views" from=8 to=1 total=7 cause="pin"`)
    expect since.was_logged(`pin name="views" shards=8 operator="ann"`)
  })
}

test "a hot counter is split, and is merged once it has cooled" {
  with_server(() => {
    since = checkpoint()
    heat("likes", client_count: 1)
    heat("views", client_count: 5)
    expect send("get r1 views") == "total r1 150 split 3\n"
    expect send("get r2 likes") == "total r2 30 whole 1\n"

    wait(8s)
    expect send("get r3 views") == "total r3 150 split 3\n"
    wait(14s)
    expect send("get r4 views") == "total r4 150 whole 1\n"
    expect since.was_logged(`split name="views" from=1`)
    expect since.was_logged(`to=1 total=150 cause="rate"`)
    expect not since.was_logged("likes")
  })
}

test "a pinned counter ignores its rate, until it's unpinned" {
  with_server(() => {
    expect operate("pin views 1") == "ok\n" and operate("pin sale 4") == "ok\n"
    heat("views", client_count: 5)
    expect send("get r1 views") == "total r1 150 whole 1\n"
    wait(1m)
    expect send("get r2 sale") == "total r2 0 split 4\n"

    expect operate("unpin views") == "ok\n" and operate("unpin sale") == "ok\n"
    heat("views", client_count: 5)
    expect send("get r3 views") == "total r3 300 split 3\n"
    expect send("get r4 sale") == "total r4 0 split 4\n"
    wait(8s)
    expect send("get r5 sale") == "total r5 0 whole 1\n"
  })
}

test "the report has the splits, the merges, the busiest names and the shard counts" {
  with_server(() => {
    for command in ["pin sale 4", "pin sale 4", "pin sale 2"] { expect operate(command) == "ok\n" }
    expect send("add r1 likes 1000") == "ok r1 counted\n"
    heat("views", client_count: 3)
    wait(2s)
    report = operate("report")
    expect report.lines().map(line => line.cut_text(" at ").0) == [
      "splits 2",
      "merges 1",
      "split sale from 1 to 4 by pin",
      "merge sale from 4 to 2 by pin",
      "split views from 1 to 2 by rate",
      "busy views 90 in 5s",
      "busy likes 1 in 5s",
      "shards sale 2 pinned",
      "shards views 2 auto",
      "ok",
    ]
  })
}

test "a pin has to be from one to the ceiling" {
  with_server(() => {
    for count in [-1, 0, 9, 1000] { expect operate("pin views {count}") == "refused bad_count\n" }
    expect operate("pin views many\npin views 2") == "refused malformed\n"
    expect operate("pin {"v".repeat(3000)} 2") == "refused malformed\n"
    expect send("get r1 views") == "total r1 0 whole 1\n"
  })
}

test "the ceiling, the cool-down and the window are the ones that were asked for" {
  settings: List<Text> = [
    "--max-shards",
    "2",
    "--cool-down",
    "20s",
    "--id-window",
    "2m",
    "OPERATORS=ann:{token}",
  ]
  with_settings(settings, () => {
    expect send("add r1 views 1") == "ok r1 counted\n"
    expect operate("pin views 3") == "refused bad_count\n"

    // This is enough traffic for three shards.
    heat("views", client_count: 5)
    wait(18s)
    expect send("get r2 views") == "total r2 151 split 2\n"
    wait(4s)
    expect send("get r3 views") == "total r3 151 whole 1\n"

    wait(90s)
    expect send("add r1 views 1") == "ok r1 duplicate\n"
    wait(5s)
    expect send("add r1 views 1") == "ok r1 counted\n"
  })
}

test "only an operator can pin or get a report" {
  with_server(() => {
    expect control("pin views 2\n") == "refused unauthorized\n"
    expect control("auth {token}0\npin views 2\n") == "refused unauthorized\n"
    expect control("auth\npin views 2\n") == "refused unauthorized\n"
    expect control("report\n") == "refused unauthorized\n"
    expect send("pin views 2") == "" and send("report") == ""
    expect send("get r1 views") == "total r1 0 whole 1\n"
  })
}

test "a removal gives the total and is logged, and the name then starts from 0" {
  with_server(() => {
    since = checkpoint()
    expect send("add r1 views:0107 5") == "ok r1 counted\n"
    expect send("add r2 views:0107 7") == "ok r2 counted\n"
    expect send("add r3 other 1") == "ok r3 counted\n"
    expect operate("remove views:0107") == "removed views:0107 12\nok\n"
    expect send("get g views:0107") == "total g 0 whole 1\n"
    expect operate("remove views:0107") == "refused unknown\n"
    expect since.log_lines()
        .filter(line => line.contains("remove"))
        .map(line => copy line.cut_text(" bill=").0)
      == [`info: remove name="views:0107" total=12 operator="ann"`]

    expect send("add r4 views:0107 2") == "ok r4 counted\n"
    expect send("get g views:0107") == "total g 2 whole 1\n"
    expect send("get g other") == "total g 1 whole 1\n"
  })
}

test "the longest name is logged whole when it's removed" {
  name = "n".repeat(1023) + "z"
  with_server(() => {
    since = checkpoint()
    expect send("add r1 {name} {limit}") == "ok r1 counted\n"
    expect operate("remove {name}") == "removed {name} {limit}\nok\n"
    expect since.was_logged("remove name=\"{name}\" total={limit} operator=\"ann\"")
  })
}

test "a removal's line escapes quotes and backslashes, and names the operator who signed in" {
  other_token = "fedcba9876543210"
  name = `a"b\c`
  with_settings(["OPERATORS=ann:{token},ops2:{other_token}"], () => {
    since = checkpoint()
    expect send("add r1 {name} 3") == "ok r1 counted\n"
    expect control("auth {other_token}\nremove {name}\n") == "ok\nremoved {name} 3\nok\n"
    expect since.was_logged(`remove name="a\x22b\x5cc" total=3 operator="ops2" bill="`)
  })
}

test "a removal frees a place in a full server at once" {
  with_settings(["OPERATORS=ann:{token}"], max_counters: 2, () => {
    expect send("add r1 a 0") == "ok r1 counted\n" and send("add r2 b 1") == "ok r2 counted\n"
    expect send("add r3 c 1") == "refused r3 full\n"
    expect operate("remove c\nremove a") == "refused unknown\nremoved a 0\nok\n"
    expect send("add r4 c 1") == "ok r4 counted\n"
    expect send("add r5 a 1") == "refused r5 full\n"
  })
}

test "a removal takes a counter's pin and traffic out of the report, and leaves its splits" {
  with_server(() => {
    expect operate("pin a 4") == "ok\n" and send("add r1 a {limit}") == "ok r1 counted\n"
    wait(1s)
    expect operate("report").contains("busy a 1")
    expect operate("remove a") == "removed a {limit}\nok\n"
    for _ in 0..2 {
      expect operate("report").lines().map(line => line.cut_text(" at ").0)
        == ["splits 1", "merges 0", "split a from 1 to 4 by pin", "ok"]
      wait(15s)
    }

    expect send("add r2 a 1") == "ok r2 counted\n"
    expect send("get g a") == "total g 1 whole 1\n"
  })
}

test "the rebalancer doesn't bring back a hot counter that was removed" {
  with_server(() => {
    heat("views", client_count: 5)
    expect operate("remove views") == "removed views 150\nok\n"
    wait(15s)
    expect operate("remove views") == "refused unknown\n"
    expect operate("report").contains("merges 0")
  })
}

test "a new counter doesn't inherit the cool-down of one that was removed" {
  with_server(() => {
    expect operate("pin a 4\nunpin a") == "ok\nok\n"
    wait(8s)
    expect operate("remove a\npin a 4\nunpin a") == "removed a 0\nok\nok\nok\n"
    wait(8s)
    expect send("get g a") == "total g 0 split 4\n"
    wait(3s)
    expect send("get g a") == "total g 0 whole 1\n"
  })
}

test "only an operator can remove a counter, and only by one good name" {
  with_server(() => {
    expect send("add r1 a 5") == "ok r1 counted\n"
    expect control("remove a\n") == "refused unauthorized\n"
    expect control("auth {token}0\nremove a\n") == "refused unauthorized\n"
    for command in ["remove", "remove a b", "remove a\u{7}", "remove {"a".repeat(1025)}"] {
      expect operate("{command}\nremove a") == "refused malformed\n"
    }

    expect send("remove r2 a") == ""
    expect send("get g a") == "total g 5 whole 1\n"
  })
}

test "nothing that's sent or logged depends on the token" {
  // The guesses are close to the first, and nothing like the second.
  secret = each(token, "zyxwvutsrqponmlkjihgfedcba")
  with_settings(["OPERATORS=ann:{secret}"], () => {
    since = checkpoint()
    for guess in ["0123456789abcdeF", "X123456789abcdef", "0123456789abcde", "ann"] {
      expect control("auth {guess}\nreport\n") == "refused unauthorized\n"
    }

    expect control("auth {secret}\npin views 1\nunpin views\nreport\n")
      == "ok\nok\nok\nsplits 0\nmerges 0\nok\n"
    expect control("auth {secret}\nauth {secret}\n") == "ok\nrefused malformed\n"
    expect not since.log_lines().any(line => line.contains(secret[..8]))
  })
}

test "an operator is disconnected after a minute's silence, and not sooner" {
  with_server(() => {
    for operator in ["silent", "active"] {
      connect_to(operator, 9000)
      expect write_bytes(operator, "auth {token}\n", 100ms).bytes().utf8_lossy() == "ok\n"
    }

    wait(50s)
    expect write_bytes("active", "unpin a\n", 100ms).bytes().utf8_lossy() == "ok\n"
    for (patience, is_closed) in [(9s, false), (2s, true)] {
      heard = write_bytes("silent", "", patience)
      expect heard.bytes().is_empty() and heard.is_closed() == is_closed
    }

    wait(10s)
    expect write_bytes("active", "unpin a\n", 100ms).bytes().utf8_lossy() == "ok\n"
  })
}

test "a client that has gone away doesn't stop the server" {
  // That's how the system reports a reply that couldn't be delivered. It's set before the server
  // starts, since the test's own client would take it otherwise.
  Udp.receive.answer_next(:refused)
  with_server(() => { expect send("get r1 views") == "total r1 0 whole 1\n" })
}

test "SIGTERM stops the server cleanly" {
  with_server(() => {
    since = checkpoint()
    send_sigterm()
    expect since.exit_codes() == [0] and checkpoint().at - since.at < 1000
  })
}

// The options for a server that saves its data.
fn saving(extra: [Text] = []) -> List<Text> {
  ports: List<Text> = ["--listen", "127.0.0.1:8090", "--control", "127.0.0.1:9000"]
  ports + ["--data", "kept/votes", "OPERATORS=ann:{token}"] + extra
}

fn with_data(extra: [Text] = [], scenario: fn()) {
  scenarios.run(main, settings: saving(extra), scenario)
}

type Stop = kill | power_loss | sigterm

fn restart(stop: Stop, extra: [Text] = []) {
  match stop {
    :kill => kill()
    :power_loss => power_loss()
    :sigterm => send_sigterm()
  }

  start(saving(extra))
}

test "totals and ids outlast a restart" {
  stop = each(Stop.all)
  with_data(() => {
    expect send("add r1 votes 5") == "ok r1 counted\n"
    expect send("add r2 votes 7") == "ok r2 counted\n"
    restart(stop)
    expect send("get g votes") == "total g 12 whole 1\n"
    expect send("add r1 votes 5") == "ok r1 duplicate\n"
    expect send("add r2 votes 8") == "refused r2 id_reused\n"
    expect send("add r3 votes 1") == "ok r3 counted\n"

    since = checkpoint()
    restart(:sigterm)
    expect since.exit_codes() == [0]
    expect send("get g votes") == "total g 13 whole 1\n"
    expect send("add r3 votes 1") == "ok r3 duplicate\n"
  })
}

test "pins and unpins outlast a restart, and the report starts afresh" {
  stop = each(Stop.all)
  with_data(() => {
    for command in ["pin a 4", "pin b 3", "unpin b"] { expect operate(command) == "ok\n" }
    expect send("add r1 a 18446744073709551614") == "ok r1 counted\n"
    restart(stop)
    wait(2s)
    expect operate("report") == "splits 0\nmerges 0\nshards a 4 pinned\nok\n"
    expect send("get g b") == "total g 0 whole 1\n"
    expect send("add r2 a 2") == "refused r2 overflow\n"
    expect send("add r3 a 1") == "ok r3 counted\n"
    restart(stop)
    expect send("get g a") == "total g {limit} split 4\n"
  })
}

test "a counter that its rate split starts whole, and is split again" {
  with_data(["--split-rate", "20"], () => {
    heat("views", client_count: 5)
    expect send("get g views") == "total g 150 split 3\n"
    restart(:kill, ["--split-rate", "20", "--id-window", "1s"])
    expect send("get g views") == "total g 150 whole 1\n"
    wait(1m)
    heat("views", client_count: 5)
    expect send("get g views") == "total g 300 split 3\n"
  })
}

test "a lower ceiling refuses a start if a pin is above it, and a lower quota keeps every counter" {
  with_data(() => {
    for command in ["pin a 4", "pin c 8", "unpin c", "unpin d"] {
      expect operate(command) == "ok\n"
    }

    expect send("add r1 b 0") == "ok r1 counted\n"
    expect send("add r2 c 9") == "ok r2 counted\n"
    kill()
    refused = refused_start(["--max-shards", "2"])
    expect refused.exit_code == 2 and refused.stderr.starts_with("a is pinned at 4 shards")

    start(saving(["--max-counters", "3", "--max-shards", "4"]))
    expect send("add r3 d 1") == "refused r3 full\n"
    restart(:kill, ["--max-counters", "1"])
    expect send("add r4 c 1") == "ok r4 counted\n"
    expect send("add r5 d 1") == "refused r5 full\n"
    expect send("get g c") == "total g 10 whole 1\n"
    expect send("get g a") == "total g 0 split 4\n"
  })
}

test "an id keeps the window that it was counted with, whatever the date says" {
  stop = each(Stop.all)
  jump = each(0s, 1h, -1h)
  with_data(["--id-window", "10s"], () => {
    expect send("add r1 n 1") == "ok r1 counted\n"
    move_clock(jump)
    restart(stop, ["--id-window", "3s"])
    expect send("add r2 other 1") == "ok r2 counted\n"
    wait(6s)
    expect send("add r1 n 1") == "ok r1 duplicate\n"
    expect send("add r2 other 1") == "ok r2 counted\n"
    wait(4s)
    expect send("add r1 n 1") == "ok r1 counted\n"
    expect send("get g n") == "total g 2 whole 1\n"

    restart(stop, ["--id-window", "3s"])
    expect send("add r1 n 1") == "ok r1 duplicate\n"
    expect send("get g n") == "total g 2 whole 1\n"
  })
}

test "an id that was forgotten while the server was idle stays forgotten" {
  with_data(["--id-window", "5s"], () => {
    expect send("add r1 n 1") == "ok r1 counted\n"
    wait(3s)
    restart(:power_loss, ["--id-window", "1h"])
    wait(4s)
    restart(:power_loss, ["--id-window", "1h"])
    expect send("add r1 n 1") == "ok r1 counted\n"
  })
}

test "no reply is sent before the disk has what it shows" {
  with_data(() => {
    set_disk_fault(:slow(2s))
    expect send("add r1 n 1") == "" and send("add r1 n 1", "resender") == ""
    expect send("get g n", "reader") == ""
    expect control("auth {token}\npin n 2\n").count("ok") <= 1
    set_disk_fault(:ok)
    wait(5s)
    expect send("get g n", "late reader") == "total g 1 split 2\n"
  })
}

// This server makes a checkpoint every few records.
fn with_checkpoints(extra: [Text] = [], scenario: fn()) {
  scenarios.run(() => {
    run(checkpoint_size: 1) catch _ { return 1 }
    0
  }, settings: saving(extra), scenario)
}

test "a checkpoint keeps totals, pins and ids, and drops the ids that have expired" {
  stop = each(Stop.all)
  with_checkpoints(["--id-window", "20s"], () => {
    expect send("add expired views 5") == "ok expired counted\n"
    for command in ["pin sale 4", "pin likes 2", "unpin likes"] {
      expect operate(command) == "ok\n"
    }

    wait(15s)
    expect send("add recent sale 7") == "ok recent counted\n"
    wait(6s)
    for turn in 0..20 { expect send("add r{turn} views 1") == "ok r{turn} counted\n" }
    expect count_files_containing("expired") == 0 and count_files_containing("recent") > 0

    restart(stop, ["--max-counters", "3"])
    expect send("add recent sale 7") == "ok recent duplicate\n"
    expect send("get g views") == "total g 25 whole 1\n"
    expect send("get g sale") == "total g 7 split 4\n"
    expect send("get g likes") == "total g 0 whole 1\n"
    expect send("add new fourth 1") == "refused new full\n"
  })
}

// Returns none if no reply came. Each request has a client of its own, so that a late reply isn't
// taken for another's.
fn read_total(id: Str) -> u64? {
  ["total", _, total, ..] = send("get {id} n", id).words().list()[..] else return none
  total.to_u64()
}

// Each amount is a different bit, so a total shows exactly which increments it holds.
fn add_bit(bit: Int, client: Str) -> Bool {
  send("add r{bit} n {1 << (2 * bit)}", "{client}-{bit}").starts_with("ok r{bit} ")
}

test "whatever fails, nothing that was acknowledged or read is lost, and a resend counts once" {
  set_time_limit(120s)
  with_checkpoints(["--id-window", "24h"], () => {
    expect operate("pin n 2") == "ok\n" and operate("pin lifted 2") == "ok\n"
    (acknowledged, reads, replies) = simulate(
      () => tasks.all(
        () => tasks
          .map_index(3, client => {
            List.filled_by(2, turn => add_bit(2 * client + turn, "first"))
          })
          .flatten(),
        () => List.filled_by(2, turn => read_total("read{turn}") else 0),
        () => control("auth {token}\npin n 3\nunpin lifted\n").count("ok"),
      )
    )

    restart(:power_loss, ["--id-window", "24h"])
    kept = read_total("kept") else panic("no total")
    for bit, is_acknowledged in acknowledged {
      expect not is_acknowledged or (kept & (u64(1) << (2 * bit))) != 0
    }

    expect reads.all(total => (kept & total) == total)
    report = operate("report")
    expect report.contains("shards n 3 pinned")
      or (replies < 2 and report.contains("shards n 2 pinned"))
    expect replies < 3 or not report.contains("lifted")

    for bit in 0..6 { expect add_bit(bit, "again") }
    expect read_total("last") == 0b0101_0101_0101
  })
}

test "whatever fails during a restart, the next one has everything" {
  set_time_limit(120s)
  with_checkpoints(["--id-window", "24h"], () => {
    expect operate("pin n 2") == "ok\n" and add_bit(0, "first") and add_bit(1, "first")
    simulate(() => {
      restart(:kill, ["--id-window", "24h"])
      _ = add_bit(2, "first")
    })

    restart(:power_loss, ["--id-window", "24h"])
    for bit in 0..3 { expect add_bit(bit, "again") }
    expect send("get g n") == "total g 21 split 2\n"
    expect send("add r0 n 1") == "ok r0 duplicate\n"
  })
}

test "a removal outlasts a restart, with the pin and the place that it freed" {
  stop = each(Stop.all)
  with_data(["--max-counters", "2"], () => {
    expect send("add r1 a 5") == "ok r1 counted\n" and operate("pin a 4") == "ok\n"
    expect send("add r2 b 3") == "ok r2 counted\n"
    expect operate("remove a\nremove b") == "removed a 5\nok\nremoved b 3\nok\n"
    expect send("add r3 b 2") == "ok r3 counted\n"
    restart(stop, ["--max-counters", "2", "--max-shards", "2"])
    expect operate("report") == "splits 0\nmerges 0\nok\n"
    expect send("add r1 a 5") == "ok r1 duplicate\n"
    expect send("get g a") == "total g 0 whole 1\n" and operate("remove a") == "refused unknown\n"
    expect send("get g b") == "total g 2 whole 1\n"
    expect send("add r4 c 1") == "ok r4 counted\n"
    expect send("add r5 d 1") == "refused r5 full\n"
  })
}

test "a removal's reply waits for the disk, and not for the commands behind it" {
  with_data(() => {
    for name in ["a", "b"] { expect send("add {name} {name} 5") == "ok {name} counted\n" }
    connect_to("operator", 9000)
    expect write_bytes("operator", "auth {token}\n", 100ms).bytes().utf8_lossy() == "ok\n"
    set_disk_fault(:slow(2s))
    expect write_bytes("operator", "remove a\nremove b\n", 1s).bytes().is_empty()
    expect write_bytes("operator", "", 20s).bytes().utf8_lossy() == "removed a 5\nok\n"
  })
}

test "a checkpoint has nothing of a removed counter, once its ids have expired" {
  stop = each(Stop.all)
  with_checkpoints(["--id-window", "1s"], () => {
    expect send("add r1 finished 5") == "ok r1 counted\n" and operate("pin finished 4") == "ok\n"
    expect operate("remove finished") == "removed finished 5\nok\n"
    wait(2s)
    for turn in 0..20 { expect send("add v{turn} views 1") == "ok v{turn} counted\n" }
    expect count_files_containing("finished") == 0
    restart(stop)
    expect operate("remove finished\nremove views") == "refused unknown\nremoved views 20\nok\n"
  })
}

test "whatever fails, an acknowledged removal stays done, and no increment is billed twice" {
  set_time_limit(120s)
  with_checkpoints(["--id-window", "24h"], () => {
    expect operate("pin n 2") == "ok\n" and add_bit(0, "first")
    expect send("add other other 7") == "ok other counted\n"
    (_, replies) = simulate(
      () => tasks.all(
        () => tasks.each_index(2, client => { _ = add_bit(client + 1, "first") }),
        () => control("auth {token}\nremove n\n"),
      )
    )

    restart(:power_loss, ["--id-window", "24h"])
    for bit in 0..3 { expect add_bit(bit, "again") }
    kept = read_total("kept") else panic("no total")
    is_pinned = operate("report").contains("shards n 2 pinned")
    if replies.words().list()[..] is ["ok", "removed", "n", total, "ok"] {
      expect not is_pinned and total.to_u64() == 0b01_0101 - kept
    }

    // Whether or not it was acknowledged, the pin and the first increment go together.
    expect if is_pinned { kept == 0b01_0101 } else { (kept & ~0b01_0100) == 0 }
    expect send("get g other") == "total g 7 whole 1\n"
  })
}

// Adds up the totals in the log's `remove` lines. A line that's repeated counts once.
fn billed_since(since: scenarios.Checkpoint) -> u64 {
  totals = Set.of(since.log_lines()).filter_map(line => {
    ["info:", "remove", _, total, ..] = line.words().list()[..] else return none
    total.trim_prefix("total=").to_u64()
  })

  totals.sum()
}

test "whatever fails, each increment is billed once by the log, or is still in its counter" {
  set_time_limit(120s)
  with_checkpoints(["--id-window", "24h"], () => {
    since = checkpoint()
    expect add_bit(0, "first")
    _ = simulate(
      () => tasks.all(
        () => tasks.each_index(2, client => { _ = add_bit(client + 1, "first") }),
        () => control("auth {token}\nremove n\nremove n\n"),
      )
    )

    restart(:power_loss, ["--id-window", "24h"])
    for bit in 0..3 { expect add_bit(bit, "again") }
    expect read_total("kept") == 0b01_0101 - billed_since(since)
  })
}

test "the log tells two removals of one name and total apart, even across a restart" {
  stop = each(Stop.all)
  with_data(() => {
    since = checkpoint()
    for turn in 0..4 {
      expect send("add r{turn} n 5") == "ok r{turn} counted\n"
      expect operate("remove n") == "removed n 5\nok\n"
      if turn % 2 == 1 { restart(stop) }
    }

    expect billed_since(since) == 20

    // Only a crash makes it repeat a line.
    expect stop != :sigterm or since.log_lines().count(line => line.contains("remove")) == 4
  })
}

// What the last build without removals saved for `add r1 a 5`, `pin a 4` and `add r2 b 3`.
const earlier_data: List<Text> = [
  "0a323138343231333439362031200a0a313039313834323230392031352084d103a6459d9167e260601b0000",
  "004019071b0a0a323232333233363435382035302084d103a6459d9167e2a103df30d5692d964161e005a104",
  "df30cc39d85d0df94161054272311b245e95d61b000000401aa0bb010a0a3133353535363230353720313137",
  "2084d103a6459d9167e2a103df30d5692d9641610405601b000000401a429d020a0a31343537353036393330",
  "203136352084d103a6459d9167e2a103df30d5692d964162e003a104df30cc39d85d0df94162034272321bfb",
  "4a4b96d61b000000401a78a7020a0a32303639363639363237203d3233340a",
]

test "a folder from before there were removals opens, and its counters can be removed" {
  scenarios.run(
    main,
    autostart: false,
    settings: saving(),
    files: [("kept/votes/started", "")],
    () => {
      write_file(data_files[0], codec.from_hex(earlier_data.join("")) else panic("it's hex"))
      write_file(data_files[1], "\n{"-".repeat(62)}\n")
      start(saving())
      expect send("get g a") == "total g 5 split 4\n" and send("add r2 b 3") == "ok r2 duplicate\n"
      expect operate("remove a") == "removed a 5\nok\n"
      restart(:kill)
      expect operate("remove a\nremove b") == "refused unknown\nremoved b 3\nok\n"
    },
  )
}

// Runs a server that's expected not to start, and returns its exit code and its log.
fn refused_start(extra: [Text] = []) -> scenarios.CommandResult {
  run_command(saving(extra).filter(word => not word.has('=')).join(" "))
}

const data_files: List<Text> = ["kept/votes/counters.0", "kept/votes/counters.1"]

test "a second server on the folder is refused, and the first goes on" {
  with_data(() => {
    expect send("add r1 n 1") == "ok r1 counted\n"
    second = refused_start()
    expect second.exit_code == 1 and second.stderr.contains("another server")
    expect send("add r2 n 1") == "ok r2 counted\n"
    restart(:kill)
    expect send("get g n") == "total g 2 whole 1\n"
  })
}

test "a folder that can't be made is refused" {
  scenarios.run(main, autostart: false, settings: saving(), files: [("kept", "a file")], () => {
    refused = refused_start()
    expect refused.exit_code == 1 and refused.stderr.contains("kept")
  })
}

test "a start that can't have either port, for any reason, takes nothing from the other" {
  reason = each(net.ListenError.all)
  has_udp = each(true, false)
  data_option = each("", "--data kept")
  scenarios.run(main, autostart: false, settings: ["OPERATORS=ann:{token}"], () => {
    // The scene has listeners of its own.
    wait(10ms)
    accepts = Net.accept.calls.size
    if has_udp {
      Net.listen.answer_next(:failed(reason))
    } else {
      Udp.listen.answer_next(:failed(reason))
    }

    refused = simulate(
      only: [],
      () => run_command("--listen 127.0.0.1:8090 --control 127.0.0.1:9000 {data_option}"),
    )

    // A --listen that's no address is a bad option.
    expect refused.exit_code
      == if not has_udp and reason is :not_an_address | :bad_path { 2 } else { 1 }
    expect refused.stderr.contains(if has_udp { "9000" } else { "8090" })
    expect Udp.receive never called and Net.accept.calls.size == accepts
    expect refused.stdout == ""
  })
}

type Damage = changed_byte | emptied | removed

test "damage is refused, and the start that finds it changes nothing" {
  damage = each(Damage.all)
  is_clean = each(true, false)
  with_data(() => {
    for turn in 0..20 {
      expect send("add r{turn} name{turn} 1") == "ok r{turn} counted\n"
    }

    if is_clean { send_sigterm() } else { kill() }
    for file in data_files {
      var contents = read_file_bytes(file) else panic("a data file is missing")
      match damage {
        :changed_byte => {
          if contents.find_bytes("name9") is some(at) { contents[at] = 'N' }
          write_file(file, contents)
        }
        :emptied => write_file(file, "")
        :removed => remove_file(file)
      }
    }

    before = data_files.map(file => read_file_bytes(file))
    refused = refused_start()
    expect refused.exit_code == 1 and refused.stderr.contains("can't start")
    expect data_files.map(file => read_file_bytes(file)) == before
  })
}

test "a server that can't save stops within a minute, and has acknowledged nothing more" {
  fault: scenarios.DiskFault = each(:full, :error, :slow(2m))
  with_data(["--id-window", "1h"], () => {
    expect send("add r1 n 1") == "ok r1 counted\n"
    since = checkpoint()
    set_disk_fault(fault)

    // The data file has a little room in hand, which a full disk doesn't take away.
    var acknowledged = 1
    while send("add r{acknowledged + 1} {"n".repeat(1000)} 1") != "" { acknowledged += 1 }
    wait(59s)
    expect since.exit_codes() == [1] and since.was_logged("can't save")

    set_disk_fault(:ok)
    power_loss()
    start(saving())
    expect send("get g n") == "total g 1 whole 1\n"
    expect send("add r{acknowledged + 1} {"n".repeat(1000)} 1").starts_with("ok")
    expect send("get g {"n".repeat(1000)}") == "total g {acknowledged} whole 1\n"
  })
}
