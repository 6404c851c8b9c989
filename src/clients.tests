import ./stripes { Stripes, stripe_count }

with Stripes = stripes.new()

test "workers on different cores add to different shards of a split counter" {
  counters = Counters.new(ceiling: 4, id_window: 1h, max_counters: 1)
  _ = counters.resize("views", 4, :rate)
  for core in 0..4 {
    overflow_lines = Bucket.full(overflow_log_limit, Clock.monotonic())
    var worker = Worker { counters, core, overflow_lines }
    increment = Increment { id: "r{core}", name: "views", amount: u64(core) + 1 }
    expect worker.answer(:add(increment)) == "ok r{core} counted\n"
  }

  shards = List.filled_by(stripe_count, stripe => Stripes.shard(stripe, "views"))
  expect shards.filter_map(shard => shard?.value).sorted() == [1, 2, 3, 4]
}
