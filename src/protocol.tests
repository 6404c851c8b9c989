expect parse_request("add r1 views 5\n") == :add(Increment { id: "r1", name: "views", amount: 5 })
expect parse_request("get r1  café\r\n") == :get("r1", "café")

test "an amount is any unsigned 64-bit number" (amount: u64) {
  expect parse_request("add r1 a {amount}") == :add(Increment { id: "r1", name: "a", amount })
}

test "a request with bad operands is malformed" {
  datagram = each(
    "add r1",
    "add r1 views",
    "add r1 views -1",
    "add r1 views 1.5",
    "add r1 views 18446744073709551616",
    "add r1 views 1\nadd r2 views 1",
    "get r1",
    "get r1 views likes",
    "get r1 \u{1b}[2J",
  )
  expect parse_request(datagram) == :malformed("r1")
}

test "ids and names can be as long as their limits, and no longer" {
  id = "i".repeat(128)
  name = "n".repeat(1024)
  expect parse_request("get {id} {name}") == :get(id, name)
  expect parse_request("get {id} {name}n") == :malformed(id)
  expect parse_request("get {id}i {name}") is none
}

test "a datagram with no command or no id is ignored" {
  expect parse_request(each("", "add", "hello there", "ADD r1 views 1", "get \0 views")) is none
}

test "no reply can be taken for a request" (outcome: Outcome, reading: Reading) {
  expect parse_request(outcome_reply("add", outcome)) is none
  expect parse_request(total_reply("get", reading)) is none
}

test "any bytes can be parsed" (operands: List<u8>) {
  _ = parse_request(concat([each("", "add ", "get r1 "), operands]))
}

expect total_reply("r1", Reading { total: 7, shard_count: 1 }) == "total r1 7 whole 1\n"
expect total_reply("r1", Reading { total: 7, shard_count: 2 }) == "total r1 7 split 2\n"
