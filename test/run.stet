// Checks the built server, for what a simulation can't show: real sockets and real cores.
import exec
import net
import settings
import tasks

// Sends a request until it's answered, as a client should, and returns the reply's words.
fn ask(socket: net.Socket, verb: Str, id: Str, operands: Str) -> List<Text> {
  for _ in 0..20 {
    _ = Udp.write(socket, "{verb} {id} {operands}")
    loop {
      var reply = List<u8>()
      if tasks.limit_waits(1s, () => Udp.receive(socket, edit reply, 2048)) is not :ok(_, _) {
        break
      }

      words: List<Text> = reply.utf8_lossy().words().map(word => copy word)
      if words[1] == id { return words }
    }
  }

  panic("no reply to {id}")
}

fn connect(port: net.Port) -> net.Socket {
  :ok(socket) = Udp.connect("127.0.0.1", port) else panic("no socket")
  socket
}

fn main() {
  program = Env.get("PROGRAM") else panic("PROGRAM isn't set")
  port = settings.port("PORT") else panic("PORT isn't set")
  command = exec.any_program(program, ["--listen", "127.0.0.1:{port}"])
  :started(server) = exec.start(command, exec.Start { output: :pipe, error: :inherit })
    else panic("the server didn't start")
  if Exec.stream(server, :output)?.next() is none { panic("the server didn't start") }

  tasks.each_index(100, client => { _ = ask(connect(port), "add", "r{client}", "views 1") })
  if ask(connect(port), "get", "last", "views")[2] != "100" { panic("wrong total") }
  if exec.stop(server, :term, 10s) is not :exited(0) { panic("the server didn't stop cleanly") }
}
