// A UDP counting service. README.md describes its protocol.
import cli
import cores
import net
import serving
import tasks
import server/config
import server/listener
import ./billing { Billing }
import ./clients
import ./counters { Counters }
import ./data_folder
import ./data_folder/restore
import ./data_folder/saver
import ./journal { Journal }
import ./memory_budget { Budget, RoomForCores }
import ./operators
import ./policy { Policy, SplitRate }
import ./rebalancer { CoolDowns }
import ./saves { Saves }
import ./shards { ShardCount }
import ./startup { Startup }
import ./stripes { Stripes }

// Shards are only changed by the steps that storage_proofs.stet covers.
claim never uses Stripes.set_shard except [Counters.scatter, Counters.erase]
claim never uses Stripes.try_add except [Counters.add]
claim never uses Counters.scatter except [Counters.add, Counters.resize, Counters.restore]

// Ids are only remembered and forgotten by functions whose claims say when.
claim never uses Stripes.remember except [Counters.add]
claim never uses Stripes.recall except [Counters.add]
claim never uses Stripes.forget_expired except [rebalancer.run]

// Only an operator who has signed in can pin, unpin or remove a counter.
claim never uses Stripes.set_route except [
  Counters.resize,
  Counters.unpin,
  Counters.remove,
  Counters.restore,
]

claim never uses Counters.resize except [operators.handle_connection, rebalancer.run]
claim never uses Counters.unpin except [operators.handle_connection]
claim never uses Counters.remove except [operators.handle_connection]
claim never uses Counters.erase except [Counters.remove, Counters.restore_removal]
claim never uses Stripes.release except [Counters.remove, Counters.restore_removal]

// A bill is only logged or dropped by the step whose claims say when.
claim never uses billing.try_log except [billing.settle]
claim never uses Stripes.drop_bill except [billing.settle]

// What was saved is only put back from the folder.
claim never uses Counters.restore except [restore.all_but_ids]
claim never uses Counters.restore_removal except [restore.all_but_ids]
claim never uses Counters.restore_bill except [restore.all_but_ids]
claim never uses Stripes.restore_vacancies except [restore.all_but_ids]
claim never uses Stripes.restore_id except [restore.ids]

// Only the rounds of saving take the changes, or say that they're saved.
claim never uses Stripes.take_unsaved except [saver.run]
claim never uses Stripes.take_unsaved_ids except [saver.run]
claim never uses Saves.finish except [saver.run]

// Traffic only ages on the thread that resizes, so a merge never finds some shards a step behind.
claim never uses Stripes.end_interval except [rebalancer.run]

// Requests are only read once the operators' thread has said that both ports are open.
claim never uses Udp.receive except [serve_clients]
claim never uses Startup.finish except [serve_operators]

type Span = Duration where it > 0s

// Counts increments that arrive over UDP. Set OPERATORS to NAME:TOKEN pairs, with commas between.
data Options is cli.Cli {
  listen: net.Address,             // where clients send datagrams
  control: net.Address,            // where operators connect, over TCP
  max_shards: ShardCount = 8,      // the most shards that a counter may have
  split_rate: SplitRate = 10_000,  // the most increments a second for one shard
  cool_down: Span = 10s,           // how long a counter has to stay cool before a merge
  id_window: Span = 60s,           // how long a request id is remembered
  max_counters: Size = 1_000_000,  // the most names that may have counters
  data: cli.File?,                 // the folder that keeps totals, ids and pins through a restart
}

// Every core listens at the same port, and the system divides the senders among them.
fn serve_clients(options: Options, core: Size, core_count: Int, counters: Counters) {
  claim before Udp.receive(_, _, _) { startup.wait_until_finished returned true }

  _serving = serving.begin()
  socket = net.listen_udp(options.listen.host, options.listen.port) catch e {
    // Left to itself, a lack of descriptors would have an exit code of its own.
    if e.cause is :setting { fail e }
    startup.refuse("{e}")
  }

  Startup.add_socket(net.LocalPort.of_socket(socket) else panic("an open UDP socket has a port"))
  tasks.cancel_when(
    () => {
      if not startup.wait_until_finished() { return }
      if options.data is none {
        clients.serve(socket, counters, core)
      } else {
        clients.serve_saving(socket, counters, core, core_count)
      }
    },
    () => { _ = Signal.wait_for_term() },
  )
}

fn serve_operators(
  options: Options,
  tokens: config.Tokens,
  counters: Counters,
  policy: Policy,
  core_count: Int,
) {
  // Nobody is served until both ports are open.
  claim before Startup.finish() {
    startup.wait_for_sockets(core_count) returned some(_) and net.listen returned _
  }

  claim before listener.serve_on(_, _) { Startup.finish called }

  client_port = startup.wait_for_sockets(core_count) else return
  _serving = serving.begin()
  socket = net.listen(options.control.host, options.control.port) catch e { startup.refuse("{e}") }
  port = net.LocalPort.of_conn(socket) else panic("an open TCP socket has a port")
  billing.log_restored(counters)
  Startup.finish()
  Console.line("counting on {options.listen.line_with_port(client_port)}")
  Console.line("control on {options.control.line_with_port(port)}")
  listener.serve_on(
    socket,
    operators.options,
    () => Net.accept(socket),
    connection => operators.handle_connection(edit connection, tokens, counters),
    operators.send_goodbye,
    background: () => rebalancer.run(counters, policy),
  )
}

fn serve(
  options: Options,
  tokens: config.Tokens,
  counters: Counters,
  wanted_cores: Int,
  restart: RoomForCores?,
) {
  core_count = counters.budget.core_count(wanted_cores, restart)
  if core_count < wanted_cores {
    Log.line("there's only memory for {core_count} of {wanted_cores} cores")
  }

  policy = Policy {
    ceiling: options.max_shards,
    split_rate: options.split_rate,
    cool_down: options.cool_down,
  }

  // The first thread is main's own, which is left to the saving, if there is any.
  first = if options.data is none { 0 } else { 1 }

  // Operators and the rebalancer share a thread of their own, so that clients don't wait for them.
  // A removal and a rebalance rely on that to keep out of each other's way.
  cores.each(first + core_count + 1, thread => {
    // Each core adds as itself. Otherwise they would all contend for one shard of a split counter.
    claim before Counters.add(_, _, adding_core) { adding_core == thread - first }

    core = Size.of(thread - first) else return
    if core < core_count {
      serve_clients(options, core, core_count, counters)
    } else {
      tasks.cancel_when(
        () => serve_operators(options, tokens, counters, policy, core_count),
        () => billing.run(counters),
      )
    }
  })
}

fn run(checkpoint_size: Size) {
  options = cli.read<Options>("counters")
  tokens = config.tokens_from_env("OPERATORS")
  is_saving = options.data is not none
  budget = Budget.new(is_saving)
  counters = Counters.new(options.max_shards, options.id_window, options.max_counters, budget)
  wanted_cores = config.core_count(options.listen.port, at_most: stripes.stripe_count)
  with Stripes = stripes.new(is_saving),
      Journal = journal.new(),
      CoolDowns = rebalancer.new(),
      Billing = billing.new(),
      Startup = startup.new(),
      Saves = saves.new(is_saving) {
    match options.data {
      some(folder) => data_folder.with_data(
        folder.path(),
        counters,
        checkpoint_size,
        wanted_cores,
        room_for_cores => serve(options, tokens, counters, wanted_cores, room_for_cores),
      )
      none => serve(options, tokens, counters, wanted_cores, restart: none)
    }
  }
}

// The exit code is 2 for a bad option or setting, and 1 for any other failure.
fn main() { run(checkpoint_size: 4_000_000) }
