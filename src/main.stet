// A UDP counting service. README.md describes its protocol.
import cli
import cores
import net
import serving
import tasks
import server/config
import ./clients
import ./counters { Counters }
import ./shards { ShardCount }
import ./stripes { Stripes }

type Span = Duration where it > 0s

// Counts increments that arrive over UDP.
data Options is cli.Cli {
  listen: net.Address,         // where clients send datagrams
  max_shards: ShardCount = 8,  // the most shards that a counter may have
  id_window: Span = 60s,       // how long a request id is remembered
}

// Every core listens at the same port, and the system divides the senders among them.
fn serve_clients(address: net.Address, core: Size, counters: Counters) {
  _serving = serving.begin()
  socket = net.listen_udp(address.host, address.port)
  if core == 0 {
    port = net.LocalPort.of_socket(socket) else panic("an open UDP socket has a port")
    Console.line("counting on {address.line_with_port(port)}")
  }

  tasks.cancel_when(
    () => clients.serve(socket, counters, core),
    () => { _ = Signal.wait_for_term() },
  )
}

// The exit code is 2 for a bad option, and 1 for any other failure.
fn main() {
  options = cli.read<Options>("counters")
  counters = Counters.new(options.max_shards, options.id_window)
  core_count = config.core_count(options.listen.port, at_most: stripes.stripe_count)
  with Stripes = stripes.new() {
    cores.each(core_count, core => serve_clients(options.listen, core, counters))
  }
}
