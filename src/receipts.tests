type Id = a | b | c
type Seconds = Int where 0 <= it <= 12
type Step = send(Id, is_large: Bool) | wait(Seconds)

fn Receipts.ids(self) -> List<Text> { List.filled_by(@size(), at => @item_at(at).0) }

test "receipts agree with a list of everything that was counted" (steps: List<Step>) {
  start = Clock.monotonic()
  var receipts = Receipts.new(), counted = List<(Id, u64, Int)>(), second = 0
  for step in steps {
    match step {
      :wait(seconds) => second += seconds
      :send(id, is_large) => {
        amount: u64 = if is_large { 9 } else { 1 }
        increment = Increment { id: id.name, name: "views", amount }
        now = start + second * 1s
        receipts.forget_expired(now)
        receipts.free_spare_room()
        recent = counted.filter(((_, _, at)) => second - at < 10)
        expect receipts.size() == recent.size

        if recent.first_where(each => each.0 == id) is some(first) {
          expected: Outcome = if first.1 == amount { :duplicate } else { :refused(:id_reused) }
          expect receipts.recall(increment) == expected
        } else {
          expect receipts.recall(increment) is none
          receipts.remember(increment, now + 10s)
          counted.push((id, amount, second))
        }
      }
    }
  }
}

test "the ids that outlast a flood are kept, and still expire, once its room is freed" {
  start = Clock.monotonic()
  var receipts = Receipts.new()
  for number in 0..100 {
    receipts.remember(Increment { id: "r{number}", name: "views", amount: 1 }, start + number * 1s)
  }

  receipts.forget_expired(start + 96s)
  receipts.free_spare_room()
  expect receipts.ids() == ["r97", "r98", "r99"]
  receipts.forget_expired(start + 98s)
  expect receipts.ids() == ["r99"]
}

test "each restored id expires at its own time, and holds up no newer one" (
  windows: List<Seconds>,
  new_window: Seconds,
) {
  start = Clock.monotonic()
  var receipts = Receipts.new()
  for _ in 0..2 {
    for number, window in windows {
      receipts.restore("r{number}", Receipt {
        name: "views",
        amount: 1,
        expires: start + window * 1s,
      })
    }
  }

  receipts.sort_restored()
  receipts.remember(
    Increment { id: "r{windows.size}", name: "views", amount: 1 },
    start + new_window * 1s,
  )
  for second in 0..=12 {
    receipts.forget_expired(start + second * 1s)
    receipts.free_spare_room()
    for number, window in windows + [new_window] {
      expect (receipts.get("r{number}") is not none) == (second < window)
    }
  }
}
