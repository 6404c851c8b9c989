// Checks the built server's list of the busiest names, among few names and among very many.
import net
import settings
import tasks
import ./helpers/client { ask, connect }
import ./helpers/operator { operate }
import ./helpers/server { with_server }

// Adds 1 to each name, and returns the report's names and figures two seconds later.
fn busiest_after(port: net.Port, names: [Text]) -> List<Text> {
  socket = connect(port)
  for turn, name in names {
    if ask(socket, "add", "r{turn}", "{name} 1")[0] != "ok" { panic("{name} was refused") }
  }

  _ = tasks.sleep(2s)
  operate(port, "report").filter_map(line => match line.words().list() {
    ["busy", name, figure, "in", _] => "{name} {figure}"
    ["busy", ..] => panic("the report has the line {line}")
    else => none
  })
}

fn check_busiest(port: net.Port, names: [Text], expected: [Text]) {
  listed = busiest_after(port, names)
  if listed != expected { panic("the report listed {listed}, and not {expected}") }
}

fn check_a_few_names(port: net.Port) {
  check_busiest(port, ["a", "a", "a", "c", "c", "b", "b"], ["a 3", "b 2", "c 2"])
}

fn check_a_thousand_names(port: net.Port) {
  names = List.filled_by(1000, number => "n{number.zero_pad(3)}")
  check_busiest(port, names + ["n999"], ["n999 2"] + names[..9].map(name => "{name} 1"))
}

fn check_leaders_in_a_crowd(port: net.Port) {
  var names = List<Text>()
  for number in 0..50_000 {
    names.push("n{number.zero_pad(5)}")
    names.push(if number % 5 < 3 { "viral" } else { "sale" })
  }

  runners_up = List.filled_by(8, number => "n{number.zero_pad(5)} 1")
  check_busiest(port, names, ["viral 30000", "sale 20000"] + runners_up)
  for (name, total) in [("viral", "30000"), ("sale", "20000")] {
    if ask(connect(port), "get", "last", name)[2] != total { panic("{name} has the wrong total") }
  }
}

fn main() {
  port = settings.port("PORT") else panic("PORT isn't set")
  with_server(port, [], () => check_a_few_names(port))
  with_server(port, [], () => check_a_thousand_names(port))
  with_server(port, [], () => check_leaders_in_a_crowd(port), memory: "256M")
}
