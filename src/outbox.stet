// What the tasks share: readers add runs, the sender confirms them, and the saver reads positions.
import tasks
import ./batching { Batch, Batcher }
import ./folding { Run }
import ./positions { Position }

const entries_added = tasks.Notify.new()
const room_made = tasks.Notify.new()

pub shared port Outbox = State {
  add,
  advance,
  close,
  has_room,
  readiness,
  next_batch,
  confirm,
  safe_position,
}

pub type State { batcher: Batcher, is_closed: Bool = false }
  claim every method except [add, confirm] {
    @batcher.backlogs.map(each => each.waiting) == (old @batcher.backlogs).map(each => each.waiting)
  }

pub type Readiness = empty | filling | due | finished

pub fn State.new(take batcher: Batcher) -> State { State { batcher } }

pub fn State.add(edit self, source: Size, take run: Run) {
  claim @batcher.has_added(old @batcher, source, old run)

  @batcher.add(source, run)
  entries_added.wake_all()
}

pub fn State.advance(edit self, source: Size, position: Position) {
  @batcher.advance(source, position)
}

// Says that no more runs will be added.
pub fn State.close(edit self) {
  @is_closed = true
  entries_added.wake_all()
}

pub fn State.has_room(self, source: Size) -> Bool { @batcher.has_room(source) }

pub fn State.readiness(self) -> Readiness {
  if not @batcher.has_entries() {
    return if @is_closed { :finished } else { :empty }
  }

  if @is_closed or @batcher.has_full_batch() { :due } else { :filling }
}

pub fn State.next_batch(self) -> Batch {
  claim result.by_source.size == @batcher.backlogs.size
  claim every source, runs in result.by_source {
    batching.are_oldest(runs, @batcher.backlogs[source])
  }

  @batcher.next_batch()
}

pub fn State.confirm(edit self, batch: Batch) {
  claim every source, runs in batch.by_source {
    @batcher.backlogs[source].waiting == (old @batcher.backlogs)[source].waiting[runs.size..]
  }

  @batcher.confirm(batch)
  room_made.wake_all()
}

pub fn State.safe_position(self, source: Size) -> Position? {
  // It never passes an unconfirmed entry of that source, and keeps up once there are none.
  claim if result is some(safe) {
    every item in @batcher.backlogs[source].waiting {
      safe.point.offset <= item.run.entry.start.offset
    }
  }

  claim if @batcher.backlogs[source].waiting.is_empty() {
    result == @batcher.backlogs[source].reached
  }

  @batcher.safe_position(source)
}

// Returns false if the task is canceled.
pub fn wait_for_room(source: Size) -> Bool {
  room_made.wait_until(() => Outbox.has_room(source)) and tasks.yield_now()
}

// Waits for an entry, and then up to `fill_time` for a full batch. Returns none if there will be no
// more, or if the task is canceled.
pub fn wait_for_batch(fill_time: Duration) -> Batch? {
  _ = entries_added.wait_until(() => Outbox.readiness() is not :empty)
  _ = entries_added.wait_until(fill_time, () => Outbox.readiness() is not :filling)
  if tasks.is_canceled() or Outbox.readiness() is :finished { none } else { Outbox.next_batch() }
}
