// Talks to an operator, a line at a time. This is on TCP, and apart from the clients' port, so that
// commands keep their order and nobody can aim a long reply at a forged address.
import logging
import net
import uuid
import server/auth_throttle
import server/config
import server/listener
import ./billing
import ./counters { Counters }
import ./journal { Journal }
import ./protocol
import ./rebalancer { CoolDowns }
import ./saves { Saves }
import ./stripes { Stripes }

const max_line_size = protocol.max_datagram_size

pub const options: listener.Options = listener.Options { files_per_connection: 0 }

type Command = pin(name: Text, count: Int) | unpin(name: Text) | remove(name: Text) | report

fn parse_command(line: [u8]) -> Command? {
  match line.words().list() {
    ["pin", name, count] => :pin(try protocol.parse_name(name), try count.to_int())
    ["unpin", name] => :unpin(try protocol.parse_name(name))
    ["remove", name] => :remove(try protocol.parse_name(name))
    ["report"] => :report
    else => none
  }
}

// Returns the operator's name, if the first line has their token.
fn sign_in(edit connection: listener.Connection, tokens: config.Tokens) -> Text? {
  claim if succeeds and result is some(operator) {
    auth_throttle.verify_token_text(_, _, tokens) returned :valid(operator)
  }

  line = connection.read_line(max_line_size).utf8_lossy()
  outcome: auth_throttle.Outcome<Text> = match line.words().list() {
    ["auth", token] => auth_throttle.verify_token_text(connection.socket, token, tokens)
    else => :invalid
  }

  match outcome {
    :valid(operator) => {
      connection.send("ok\n")
      return operator
    }
    :invalid => connection.send("refused unauthorized\n")
    :try_later => connection.send("refused try_later\n")
  }

  none
}

pub fn handle_connection(
  edit connection: listener.Connection,
  tokens: config.Tokens,
  counters: Counters,
) {
  claim before run_command(_, _, operator, _) { sign_in(_, tokens) returned some(operator) }
  claim never uses Stripes except [run_command]
  claim never uses Journal except [run_command]

  operator = sign_in(edit connection, tokens) else return
  loop {
    connection.mark_idle()
    line = connection.read_line(max_line_size)

    // A bad line closes the connection, since the peer may be speaking some other protocol.
    command = parse_command(line) else return connection.send("refused malformed\n")
    run_command(edit connection, command, operator, counters)
  }
}

fn run_command(
  edit connection: listener.Connection,
  command: Command,
  operator: Str,
  counters: Counters,
) {
  // Only the counter that was named is removed.
  claim never uses Counters.remove except [remove]
  claim remove.calls.size == if command is :remove(_) { 1 } else { 0 }
  claim before remove(name, remover, _) {
    command is :remove(named) and name == named and remover == operator
  }

  // A reply waits for the disk after its command has run.
  claim never uses Stripes except [pin, unpin, report, remove]
  claim before listener.Connection.send(_, _) {
    (after pin(_) returned reply { once_saved(reply) returned _ })
      and (after unpin(_) returned reply { once_saved(reply) returned _ })
      and (after report(_) returned reply { once_saved(reply) returned _ })
  }

  claim before listener.Connection.send(_, reply) {
    (last once_saved returned saved and reply == saved.bytes)
      or (last remove returned removed and reply == removed.bytes)
  }

  match command {
    :pin(name, count) => connection.send(once_saved(pin(name, count, operator, counters)))
    :unpin(name) => connection.send(once_saved(unpin(name, operator, counters)))
    :report => connection.send(once_saved(report(counters)))
    :remove(name) => {
      connection.send(remove(name, operator, counters))

      // A removal's total can't be asked for again, so it isn't held back for later commands.
      connection.flush()
    }
  }
}

// Returns the reply once the changes behind it are saved.
fn once_saved(take reply: Text) -> Text {
  claim if succeeds {
    last Saves.ask returned ticket and saves.wait(ticket) returned true and result == reply
  }

  if not saves.wait(Saves.ask()) { fail listener.EndReason.aborted }
  reply
}

fn pin(name: Str, count: Int, operator: Str, counters: Counters) -> Text {
  change = counters.resize(name, count, :pin) catch reason { return "refused {reason.name}\n" }
  logging.info("pin", [("name", "{name}"), ("shards", "{count}"), ("operator", "{operator}")])
  journal.record(change)
  "ok\n"
}

fn unpin(name: Str, operator: Str, counters: Counters) -> Text {
  counters.unpin(name)
  logging.info("unpin", [("name", "{name}"), ("operator", "{operator}")])
  "ok\n"
}

// Billing relies on this order: the counter is removed, that's saved with its bill, the bill is
// logged, and only then is the reply returned.
fn remove(name: Str, operator: Str, counters: Counters) -> Text {
  // Only a stalled log stops it, and the operator is told the total that the counter had.
  claim last billing.wait_out_log_stall returned can_log
    and Counters.remove.calls.size == if can_log { 1 } else { 0 }
  claim before Counters.remove(_, removed, remover) { removed == name and remover == operator }
  claim every Counters.remove(_) returned removed {
    fails or result == removal_reply(name, removed?.total)
  }

  claim after Counters.remove(_, _) returned some(bill) { billing.submit(bill) called }
  claim before billing.wait_until_logged() {
    (after Counters.remove(_) returned _ { once_saved returned _ })
      and (after billing.submit(_) returned _ { once_saved returned _ })
  }

  claim if succeeds {
    after Counters.remove(_) returned _ { billing.wait_until_logged returned true }
  }

  if not billing.wait_out_log_stall() { return "refused try_later\n" }
  removed = counters.remove(name, operator, bill_id: "{uuid.v4(Random.bytes(16))}")
  if removed is some(bill) {
    CoolDowns.forget(name)
    billing.submit(bill)
  }

  reply = once_saved(removal_reply(name, removed?.total))
  if not billing.wait_until_logged() { fail listener.EndReason.aborted }
  reply
}

fn removal_reply(name: Str, last_total: u64?) -> Text {
  total = last_total else return "refused unknown\n"
  "removed {name} {total}\nok\n"
}

// The history, and then each counter that's split or pinned now.
fn report(counters: Counters) -> Text {
  var text = Journal.report(counters.busiest())
  routes = counters.routes()
  for name in routes.keys().sorted() {
    route = routes[name]
    text.add(
      "shards {name} {route.shard_count} {if route.is_pinned { "pinned" } else { "auto" }}\n"
    )
  }

  text + "ok\n"
}

pub fn send_goodbye(socket: net.Conn, reason: listener.EndReason) {
  match reason {
    :full => _ = Net.write(socket, "refused try_later\n")
    :too_long => _ = Net.write(socket, "refused malformed\n")
    :draining | :idle | :stopped(_) | :closed | :aborted => {}
  }
}
