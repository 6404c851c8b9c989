// Talks to an operator, a line at a time. This is on TCP, and apart from the clients' port, so that
// commands keep their order and nobody can aim a long reply at a forged address.
import logging
import net
import uuid
import server/auth_throttle
import server/config
import server/listener
import ./billing
import ./counters { Counters }
import ./journal { Journal }
import ./protocol
import ./rebalancer { CoolDowns }
import ./saves { Saves }
import ./stripes { Stripes }

const max_line_size = protocol.max_datagram_size

pub const options: listener.Options = listener.Options { files_per_connection: 0 }

type Command = pin(name: Text, count: Int) | unpin(name: Text) | remove(name: Text) | report

fn parse_command(line: [u8]) -> Command? {
  match line.words().list() {
    ["pin", name, count] => :pin(try protocol.parse_name(name), try count.to_int())
    ["unpin", name] => :unpin(try protocol.parse_name(name))
    ["remove", name] => :remove(try protocol.parse_name(name))
    ["report"] => :report
    else => none
  }
}

// Returns the operator's name, if the first line has their token.
fn sign_in(edit connection: listener.Connection, tokens: config.Tokens) -> Text? {
  claim if succeeds and result is some(operator) {
    auth_throttle.verify_token_text(_, _, tokens) returned :valid(operator)
  }

  line = connection.read_line(max_line_size).utf8_lossy()
  outcome: auth_throttle.Outcome<Text> = match line.words().list() {
    ["auth", token] => auth_throttle.verify_token_text(connection.socket, token, tokens)
    else => :invalid
  }

  match outcome {
    :valid(operator) => {
      connection.send("ok\n")
      return operator
    }
    :invalid => connection.send("refused unauthorized\n")
    :try_later => connection.send("refused try_later\n")
  }

  none
}

pub fn handle_connection(
  edit connection: listener.Connection,
  tokens: config.Tokens,
  counters: Counters,
) {
  claim before run_command(_, operator, _) { sign_in(_, tokens) returned some(operator) }
  claim never uses Stripes except [run_command]
  claim never uses Journal except [run_command]
  claim never uses run_command except [run_and_save]

  operator = sign_in(edit connection, tokens) else return
  loop {
    connection.mark_idle()
    line = connection.read_line(max_line_size)

    // A bad line closes the connection, since the peer may be speaking some other protocol.
    command = parse_command(line) else return connection.send("refused malformed\n")
    if command is :remove(name) {
      connection.send(remove_and_log(name, operator, counters))

      // A removal's total can't be asked for again, so it isn't held back for later commands.
      connection.flush()
    } else {
      connection.send(run_and_save(command, operator, counters))
    }
  }
}

// Returns the reply once the removal is saved and its bill is in the log.
fn remove_and_log(name: Str, operator: Str, counters: Counters) -> Text {
  if not billing.wait_for_room() { return "refused try_later\n" }
  reply = run_and_save(:remove(name), operator, counters)
  if not billing.wait_until_logged() { fail listener.EndReason.aborted }
  reply
}

// Returns the reply once the changes behind it are saved.
fn run_and_save(command: Command, operator: Str, counters: Counters) -> Text {
  claim after run_command(_, _, _) returned _ { Saves.ask called }
  claim if succeeds {
    last Saves.ask returned ticket and saves.wait(ticket) returned true
  }

  reply = run_command(command, operator, counters)
  if not saves.wait(Saves.ask()) { fail listener.EndReason.aborted }
  reply
}

fn run_command(command: Command, operator: Str, counters: Counters) -> Text {
  // Only the counter that was named is removed, and the operator is told the total that it had.
  claim before Counters.remove(_, name) { command is :remove(named) and name == named }
  claim if command is :remove(name) {
    Counters.remove.calls.size == 1
      and last Counters.remove(_, name, operator) returned removed
      and result == removal_reply(name, removed?.total)
  }

  claim after Counters.remove(_, _) returned some(bill) { billing.submit(bill) called }

  match command {
    :pin(name, count) => {
      change = counters.resize(name, count, :pin) catch reason { return "refused {reason.name}\n" }
      logging.info("pin", [("name", "{name}"), ("shards", "{count}"), ("operator", "{operator}")])
      journal.record(change)
    }
    :unpin(name) => {
      counters.unpin(name)
      logging.info("unpin", [("name", "{name}"), ("operator", "{operator}")])
    }
    :remove(name) => {
      removed = counters.remove(name, operator, bill_id: "{uuid.v4(Random.bytes(16))}")
      if removed is some(bill) {
        CoolDowns.forget(name)
        billing.submit(bill)
      }

      return removal_reply(name, removed?.total)
    }
    :report => return report(counters)
  }

  "ok\n"
}

fn removal_reply(name: Str, last_total: u64?) -> Text {
  total = last_total else return "refused unknown\n"
  "removed {name} {total}\nok\n"
}

// The history, and then each counter that's split or pinned now.
fn report(counters: Counters) -> Text {
  var text = Journal.report(counters.busiest())
  routes = counters.routes()
  for name in routes.keys().sorted() {
    route = routes[name]
    text.add(
      "shards {name} {route.shard_count} {if route.is_pinned { "pinned" } else { "auto" }}\n"
    )
  }

  text + "ok\n"
}

pub fn send_goodbye(socket: net.Conn, reason: listener.EndReason) {
  match reason {
    :full => _ = Net.write(socket, "refused try_later\n")
    :too_long => _ = Net.write(socket, "refused malformed\n")
    :draining | :idle | :stopped(_) | :closed | :aborted => {}
  }
}
