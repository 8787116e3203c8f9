import ./samples { position_at, run_at }

fn batcher_with(first: [Str], second: [Str]) -> Batcher {
  var batcher = Batcher.new(2, BatchLimits { max_entries: 2, max_bytes: 5 })
  for at, text in first { batcher.add(0, run_at(at * 10, text)) }
  for at, text in second { batcher.add(1, run_at(at * 10, text)) }
  batcher
}

fn Batcher.drain(edit self) -> List<Text> {
  var batches = List<Text>()
  while @has_entries() {
    batch = @next_batch()
    batches.push(batch.by_source.map(runs => runs.map(run => run.entry.text).join(",")).join("|"))
    @confirm(batch)
  }

  batches
}

test "a busy source takes turns with the others" {
  var batcher = batcher_with(["a", "b", "c", "d", "e"], ["x"])
  expect batcher.has_full_batch() and not batcher.has_room(0) and batcher.has_room(1)
  expect batcher.drain() == ["a,b|", "c|x", "d,e|"]
  expect not batcher.has_full_batch() and batcher.has_room(0)
}

test "a batch keeps to its size, and a larger entry goes alone" {
  var batcher = batcher_with(["abc", "de", "fgh", "too large"], [])
  expect batcher.drain() == ["abc,de|", "fgh|", "too large|"]
}

test "an entry that's added during a send isn't confirmed with it" {
  var batcher = batcher_with(["a"], [])
  batch = batcher.next_batch()
  batcher.advance(0, position_at(10))
  batcher.add(0, run_at(10, "b"))
  batcher.advance(0, position_at(20))
  batcher.confirm(batch)
  expect batcher.safe_position(0) == position_at(10)
  expect batcher.drain() == ["b|"]
}
