// Makes batches out of all the sources' backlogs. A source is known by its index.
import ./backlog { Backlog }
import ./folding { Run }
import ./positions { Position }

pub type Limit = Size where it >= 1

// `max_bytes` counts the entries' texts. An entry that's over it goes in a batch of its own.
pub data BatchLimits { max_entries: Limit, max_bytes: Limit }

pub data Batch { by_source: List<List<Run>> }

pub type Batcher {
  limits: BatchLimits,
  pub readonly backlogs: List<Backlog>,
  first: Size = 0,  // The sources take turns to go first, so that a busy one can't starve the rest.
}

pub fn Batcher.new(source_count: Size, limits: BatchLimits) -> Batcher {
  Batcher { limits, backlogs: List.filled(source_count, Backlog.new()) }
}

pub fn Batcher.add(edit self, source: Size, take run: Run) { @backlogs[source].add(run) }

// The run is now the last of that source's, and no other source has changed.
pub spec fn Batcher.has_added(self, before: Batcher, source: Size, run: Run) -> Bool {
  @backlogs.size == before.backlogs.size and every index, was in before.backlogs {
    if index == source {
      @backlogs[index].waiting.map(item => item.run) == was.waiting.map(item => item.run) + [run]
    } else {
      @backlogs[index] == was
    }
  }
}

pub fn Batcher.advance(edit self, source: Size, position: Position) {
  @backlogs[source].advance(position)
}

// A source may read ahead by two batches: one that's being sent, and the next.
pub fn Batcher.has_room(self, source: Size) -> Bool {
  backlog = @backlogs[source]
  backlog.waiting.size < 2 * @limits.max_entries and backlog.bytes < 2 * @limits.max_bytes
}

pub fn Batcher.has_entries(self) -> Bool { @backlogs.any(each => not each.waiting.is_empty()) }

pub fn Batcher.has_full_batch(self) -> Bool {
  @backlogs.sum(each => each.waiting.size) >= @limits.max_entries
    or @backlogs.sum(each => each.bytes) >= @limits.max_bytes
}

// The runs stay in their backlogs until the batch is confirmed.
pub fn Batcher.next_batch(self) -> Batch {
  // A batch has each source's own oldest runs, in order.
  claim result.by_source.size == @backlogs.size
  claim every source, runs in result.by_source { are_oldest(runs, @backlogs[source]) }

  var by_source = List.filled(@backlogs.size, List<Run>()), entries = 0, bytes = 0
  for turn in 0..@backlogs.size {
    source = (@first + turn) % @backlogs.size
    var runs = List<Run>()
    for item in @backlogs[source].waiting {
      size = item.run.entry.text.size
      if entries >= @limits.max_entries or (entries > 0 and bytes + size > @limits.max_bytes) {
        break
      }

      runs.push(item.run)
      entries += 1
      bytes += size
    }

    by_source[source] = runs
  }

  Batch { by_source }
}

pub spec fn are_oldest(runs: [Run], backlog: Backlog) -> Bool {
  runs.size <= backlog.waiting.size and every at, run in runs { run == backlog.waiting[at].run }
}

// `batch` has to be the latest from `next_batch`.
pub fn Batcher.confirm(edit self, batch: Batch) {
  require batch.by_source.size == @backlogs.size

  // Only as many runs are forgotten as the batch had.
  claim @backlogs.size == old @backlogs.size
  claim every source, runs in batch.by_source {
    @backlogs[source].waiting == (old @backlogs)[source].waiting[runs.size..]
  }

  for source, runs in batch.by_source { @backlogs[source].confirm(runs.size) }
  @first = if @first + 1 < @backlogs.size { @first + 1 } else { 0 }
}

pub fn Batcher.safe_position(self, source: Size) -> Position? { @backlogs[source].safe_position() }
