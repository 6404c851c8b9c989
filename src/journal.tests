fn History.add_second(edit self, traffic: [(Text, Int)]) {
  @add_traffic(Map.of_pairs(copy traffic), 1s)
}

expect new().report() == "splits 0\nmerges 0\n"

test "every change is counted, and the latest twenty are listed" {
  var history = new()
  for number in 0..25 {
    change = Change {
      name: "c{number}",
      from: 2,
      to: if number < 24 { 4 } else { 1 },
      total: 0,
      cause: :rate,
    }

    history.add_change(Moment.epoch(), change)
  }

  report = history.report()
  lines = report.lines()
  expect lines[..2] == ["splits 24", "merges 1"] and lines.size == 22
  expect lines[2] == "split c5 from 2 to 4 by rate at 1970-01-01T00:00:00.000Z"
  expect lines[21] == "merge c24 from 2 to 1 by rate at 1970-01-01T00:00:00.000Z"
}

test "traffic stays in the report for one to two minutes" {
  var history = new()
  history.add_second([("early", 5), ("steady", 1)])
  for _ in 0..118 { history.add_second([("steady", 1)]) }
  expect history.report().ends_with("busy steady 119 in 119s\nbusy early 5 in 119s\n")
  history.add_second([])
  expect history.report() == "splits 0\nmerges 0\nbusy steady 59 in 60s\n"
}

type Name = Int where 0 <= it < 15

test "the busiest names are the first ten of a full sort" (earlier: List<Name>, later: List<Name>) {
  var history = new(), totals = Map<Text, Int>()
  for (names, interval) in [(earlier, 1m), (later, 1s)] {
    var traffic = Map<Text, Int>()
    for name in names {
      traffic.increment("n{name}")
      totals.increment("n{name}")
    }

    history.add_traffic(traffic, interval)
  }

  everyone = totals.map((name, increments) => Busy { name, increments })
  sorted = everyone.sorted_by(busy => busy.name[..]).sorted_by(busy => -busy.increments)
  expect history.busiest() == sorted.first_items(10)
}
