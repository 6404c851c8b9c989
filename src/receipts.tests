type Id = a | b | c
type Seconds = Int where 0 <= it <= 12
type Step = send(Id, is_large: Bool) | wait(Seconds)

test "receipts agree with a list of everything that was counted" (steps: List<Step>) {
  start = Clock.monotonic()
  var receipts = Receipts.new(), counted = List<(Id, u64, Int)>(), second = 0
  for step in steps {
    match step {
      :wait(seconds) => second += seconds
      :send(id, is_large) => {
        amount: u64 = if is_large { 9 } else { 1 }
        increment = Increment { id: id.name, name: "views", amount }
        now = start + second * 1s
        receipts.forget_expired(now)
        receipts.free_spare_room()
        recent = counted.filter(((_, _, at)) => second - at < 10)
        expect receipts.by_id.size == recent.size

        if recent.first_where(each => each.0 == id) is some(first) {
          expected: Outcome = if first.1 == amount { :duplicate } else { :refused(:id_reused) }
          expect receipts.recall(increment) == expected
        } else {
          expect receipts.recall(increment) is none
          receipts.remember(increment, now + 10s)
          counted.push((id, amount, second))
        }
      }
    }
  }
}

test "the ids that outlast a flood are kept, and still expire, once its room is freed" {
  start = Clock.monotonic()
  var receipts = Receipts.new()
  for number in 0..100 {
    receipts.remember(Increment { id: "r{number}", name: "views", amount: 1 }, start + number * 1s)
  }

  receipts.forget_expired(start + 96s)
  receipts.free_spare_room()
  expect receipts.peak.size == 3 and receipts.by_id.keys().sorted() == ["r97", "r98", "r99"]
  receipts.forget_expired(start + 98s)
  expect receipts.by_id.keys() == ["r99"]
}
