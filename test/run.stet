// Checks the built server, for what a simulation can't show: real sockets, cores and memory.
import net
import settings
import tasks
import ./helpers/client { ask, connect }
import ./helpers/operator { operate, pin_until_full }
import ./helpers/server { wait_until, with_server }

type Progress { sent: Int = 0, acknowledged: Int = 0 }

shared port Clients = Progress { send, acknowledge, now }

fn Progress.send(edit self) { @sent += 1 }

fn Progress.acknowledge(edit self) { @acknowledged += 1 }

fn Progress.now(self) -> Progress { self }

// Sends each increment from two ports at once, so that the copies often reach different cores.
fn run_client(port: net.Port, client: Int, increments: Int) {
  sockets = [connect(port), connect(port)]
  for turn in 0..increments {
    Clients.send()
    tasks.each_index(2, index => {
      reply = ask(sockets[index], "add", "c{client}-{turn}", "views 1")
      if reply[0] != "ok" { panic("an increment got {reply}") }
    })

    Clients.acknowledge()

    before = Clients.now()
    total = ask(sockets[0], "get", "g{turn}", "views")[2].to_int() else panic("no total")
    if not (before.acknowledged <= total <= Clients.now().sent) { panic("a read was inexact") }
  }
}

fn check_totals_while_resizing(port: net.Port) {
  with Clients = Progress {} {
    tasks.cancel_when(
      () => tasks.each_index(40, client => run_client(port, client, 1000)),
      () => {
        while tasks.sleep(20ms) is :woke {
          tasks.uncanceled(10s, () => { _ = operate(port, "pin views {Random.below(64) + 1}") })
        }
      },
    )
  }

  if ask(connect(port), "get", "last", "views")[2] != "40000" { panic("wrong total") }
}

fn check_rebalancing(port: net.Port) {
  socket = connect(port)
  var total = 0
  wait_until("a split", () => {
    for _ in 0..50 {
      total += 1
      _ = ask(socket, "add", "s{total}", "sale 1")
    }

    ask(socket, "get", "hot{total}", "sale")[2..4].join(" ") == "{total} split"
  })

  wait_until(
    "a merge",
    () => ask(socket, "get", "cool", "sale")[2..].join(" ") == "{total} whole 1",
  )
  if not operate(port, "report").any(line => line.starts_with("merge sale")) {
    panic("the report lacks the merge")
  }
}

// Floods the server with the longest ids and names, until it has no room for another.
fn check_full_memory(port: net.Port) {
  socket = connect(port)
  if ask(socket, "add", "first", "views 1")[0] != "ok" { panic("the first increment was refused") }
  var number = 0
  loop {
    number += 1
    reply = ask(socket, "add", number.zero_pad(128), "{number.zero_pad(1024)} 18446744073709551615")
    if reply[2] == "full" { break }
    if reply[0] != "ok" or number > 32_000 { panic("name {number} got {reply}") }
  }

  if ask(socket, "add", "second", "views 1")[0] != "ok" { panic("an old counter was refused") }
  if ask(socket, "get", "last", 1.zero_pad(1024))[2] != "18446744073709551615" {
    panic("wrong total")
  }

  wait_until(
    "a full report",
    () => operate(port, "report").count(line => line.starts_with("busy")) == 10,
  )
}

// Fills the memory with the ids of one counter. They're short, so their tables are most of it.
fn check_recovery_from_a_flood(port: net.Port) {
  tasks.each_index(20, client => {
    flooder = connect(port)
    for turn in 0..20_000 {
      reply = ask(flooder, "add", "{client}-{turn}", "v 1")
      if reply[2] == "full" { return }
      if reply[0] != "ok" { panic("an increment got {reply}") }
    }

    panic("the ids never filled the memory")
  })

  socket = connect(port)
  if ask(socket, "add", "late", "likes 1")[2] != "full" { panic("a new name had room") }

  // Nothing reaches the other stripes from here on, so only the rebalancer can free their ids.
  wait_until("room for a new name", () => ask(socket, "add", "late", "likes 1")[0] == "ok")
}

fn is_split(socket: net.Socket, name: Str) -> Bool { ask(socket, "get", name, name)[3] == "split" }

// Makes thousands of names hot for a moment, which is more than there's room to split.
fn check_recovery_from_splits(port: net.Port) {
  socket = connect(port)
  names = List.filled_by(3000, number => "n{number}")
  for name in names {
    for turn in 0..4 {
      wait_until("an increment", () => ask(socket, "add", "{name}-{turn}", "{name} 1")[0] == "ok")
    }
  }

  wait_until("a split", () => names.any(name => is_split(socket, name)))
  wait_until("every merge", () => not names.any(name => is_split(socket, name)))
  wait_until("room for a new name", () => ask(socket, "add", "late", "likes 1")[0] == "ok")
}

// However many counters are pinned, there's room for thousands of ids, and an operator can undo it.
fn check_room_after_pins(port: net.Port, name_size: Int, shard_count: Int) {
  Log.line("pinning names of {name_size} bytes at {shard_count} shards")
  socket = connect(port)
  names = List.filled_by(1_800_000 / (name_size + 200), number => number.zero_pad(name_size))
  for number, name in ["views"] + names {
    if ask(socket, "add", "{number}", "{name} 1")[0] != "ok" { panic("a name was refused") }
  }

  _ = pin_until_full(port, names, shard_count) catch e { panic("pinning: {e}") }
  for turn in 0..5000 {
    if ask(socket, "add", "v{turn}", "views 1")[0] != "ok" { panic("increment {turn} was refused") }
  }

  if operate(port, "report").count(line => line.starts_with("shards")) < 50 {
    panic("pins were refused while there was room")
  }

  _ = operate(port, "unpin {names[0]}")
}

fn main() {
  port = settings.port("PORT") else panic("PORT isn't set")
  with_server(
    port,
    ["--max-shards", "64", "--id-window", "1h"],
    () => check_totals_while_resizing(port),
  )

  for saving in [List<Text>(), ["--data", "hot"]] {
    with_server(
      port,
      saving + ["--split-rate", "20", "--cool-down", "1s"],
      () => check_rebalancing(port),
    )
  }

  with_server(port, ["--id-window", "1h"], () => check_full_memory(port))
  with_server(port, ["--id-window", "15s"], () => check_recovery_from_a_flood(port))
  with_server(
    port,
    ["--split-rate", "1", "--cool-down", "3s", "--id-window", "1s"],
    () => check_recovery_from_splits(port),
  )

  // Short names take their room in tables, which double, and long ones take it bit by bit.
  for name_size in [4 + Random.below(30), 1024 - Random.below(990)] {
    for shard_count in [1, 2 + Random.below(63)] {
      with_server(
        port,
        ["--max-shards", "64", "--id-window", "1h"],
        () => check_room_after_pins(port, name_size, shard_count),
      )
    }
  }
}
