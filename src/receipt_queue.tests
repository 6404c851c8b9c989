type NameSize = Int where 0 <= it <= 512
type Count = Int where 1 <= it <= 40
type Step = push(Count, NameSize) | pop(Count) | shrink
type Steps = List<Step> where it.size <= 12

test "a queue agrees with a list, and keeps no block that it doesn't need" (steps: Steps) {
  var queue = ReceiptQueue { first_block: u64.max_value() - 2 }, pushed: u64 = 0
  var expected = List<(Text, Receipt)>()
  for step in steps {
    match step {
      :push(count, name_size) => for _ in 0..count {
        pushed += 1
        receipt = Receipt {
          name: "é".repeat(name_size),
          amount: pushed,
          expires: Clock.monotonic(),
        }

        queue.push("r{pushed}", receipt.name, receipt.amount, receipt.expires)
        expected.push(("r{pushed}", receipt))
      }
      :pop(count) => for _ in 0..min(count, expected.size) {
        queue.pop()
        expected.remove(0)
      }
      :shrink => queue.shrink_to_fit()
    }

    expect List.filled_by(queue.size(), at => queue.item_at(at)) == expected
    expect queue.blocks.size == Set.of(queue.entries.map(entry => entry.block)).size
  }
}
