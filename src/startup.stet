// Keeps every thread from serving until the server has both of its ports, since a start that lacks
// one is refused. Each core opens its UDP socket first, and then the operators' thread listens.
import tasks

const changed = tasks.Notify.new()

pub locked port Startup = Progress { add_socket, client_port, finish, is_finished }

pub type Progress { socket_ports: List<Int> = [], has_both_ports: Bool = false }

pub fn new() -> Progress { Progress {} }

fn Progress.add_socket(edit self, port: Int) {
  @socket_ports.push(port)
  changed.wake_all()
}

fn Progress.client_port(self, core_count: Int) -> Int? {
  if @socket_ports.size == core_count { @socket_ports.first() } else { none }
}

fn Progress.finish(edit self) {
  @has_both_ports = true
  changed.wake_all()
}

fn Progress.is_finished(self) -> Bool { @has_both_ports }

// Returns the clients' port once every core has a socket there, or none if this task is canceled.
pub fn wait_for_sockets(core_count: Int) -> Int? {
  :ok(port) = changed.wait_for_item(() => Startup.client_port(core_count)) else return none
  port
}

// Returns false if this task is canceled first.
pub fn wait_until_finished() -> Bool { changed.wait_until(() => Startup.is_finished()) }

pub fn refuse(reason: LogLine) -> never {
  Log.line("can't start: {reason}")
  tasks.quit(1)
}
