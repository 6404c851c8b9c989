test "ids are found and forgotten while their numbers wrap around, and leave nothing behind" {
  start = Clock.monotonic()
  var receipts = ReceiptTable { hash_key: [7; 16], first_number: u64.max_value() - 50 }
  for number in 0..100 {
    id = "r{number}"
    if receipts.get(id) is none { receipts.add(id, "views", u64(number), start + number * 1s) }
  }

  for second in [9, 60, 96] {
    receipts.forget_expired(start + second * 1s)
    receipts.free_spare_room()
    for number in 0..100 {
      expect receipts.get("r{number}")?.amount == if number > second { u64(number) } else { none }
    }
  }

  expect receipts.peak.size == 3 and receipts.latest.size == 3
}
