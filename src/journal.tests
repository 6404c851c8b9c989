expect new().report(busiest: []) == "splits 0\nmerges 0\n"

test "every change is counted, and the latest twenty are listed" {
  var history = new()
  for number in 0..25 {
    change = Change {
      name: "c{number}",
      from: 2,
      to: if number < 24 { 4 } else { 1 },
      total: 0,
      cause: :rate,
    }

    history.add_change(Moment.epoch(), change)
  }

  report = history.report(busiest: [])
  lines = report.lines()
  expect lines[..2] == ["splits 24", "merges 1"] and lines.size == 22
  expect lines[2] == "split c5 from 2 to 4 by rate at 1970-01-01T00:00:00.000Z"
  expect lines[21] == "merge c24 from 2 to 1 by rate at 1970-01-01T00:00:00.000Z"
}
