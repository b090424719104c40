import random

fn totals(tally: Tally) -> Map<List<u64>, u64> {
  var found = Map<List<u64>, u64>()
  for shard in tally.shards {
    shard.each((key, value) => { expect found.put(copy key, value) is none })
  }

  found
}

test "a tally agrees with a map, however far it has to grow" {
  var rng = random.new(1), model = Map<List<u64>, u64>()
  width = each(1, 2, 3)
  var tally = Tally.new(width, each(0, 3000)), outboxes = List.filled(3, Outbox.new())
  for _ in 0..4 {
    for edit outbox in outboxes {
      outbox.clear()
      for _ in 0..500 {
        key = List.filled_by(
          width,
          k => u64(if k == 0 { 1 + rng.below(2000) } else { rng.below(2) }),
        )
        value = u64(rng.below(3))
        outbox.post(key, value)
        model.get_or_insert(key, 0) += value
      }
    }

    tally.collect(outboxes, outbox => outbox)
    expect totals(tally) == model
  }
}
