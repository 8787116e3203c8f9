// Runs a reader for each source beside the sender, and saves their positions.
import tasks
import ./batching { Batch, BatchLimits, Batcher }
import ./collector { Collector }
import ./config { Config }
import ./outbox { Outbox }
import ./positions { Positions }
import ./reader { Reader }

const max_attempts = 5

pub data Worker {
  setup: Config,
  destination: Collector,
  state_folder: Path,
  started_from: Positions,
}

// Returns false if it left something unshipped or unsaved, after logging why.
pub fn Worker.run(self) -> Bool {
  limits = BatchLimits { max_entries: @setup.batch_entries, max_bytes: @setup.batch_bytes }
  with Outbox = outbox.State.new(Batcher.new(@setup.sources.size, limits)) {
    (is_read, _) = tasks.all(() => @read_sources(), () => @send_batches()) catch e {
      Log.line("logship: a batch wasn't confirmed, and is left for the next run: {e}")
      (false, ())
    }

    positions.save(@state_folder, @safe_positions()) catch e {
      Log.line("logship: can't save the positions: {e}")
      return false
    }

    is_read
  }
}

fn Worker.read_sources(self) -> Bool {
  results = tasks.map_index(@setup.sources.size, index => {
    saved = @started_from.by_source.get(@setup.sources[index].position_key())
    var source = Reader.new(@setup, index, saved)
    source.read_to_end()
  })

  Outbox.close()
  not results.has(false)
}

fn Worker.send_batches(self) {
  while outbox.wait_for_batch(@setup.batch_wait_ms) is some(batch) { @ship(batch) }
}

fn Worker.ship(self, batch: Batch) {
  // A batch leaves the outbox only after the collector has confirmed that very batch.
  claim before Outbox.confirm(confirmed) { Collector.deliver(_, confirmed, _) returned _ }

  @destination.deliver(batch, max_attempts)
  Outbox.confirm(batch)
}

// A source that has left the config keeps its position, in case it comes back.
fn Worker.safe_positions(self) -> Positions {
  var safe = @started_from
  for index, source in @setup.sources {
    if Outbox.safe_position(index) is some(position) {
      safe.by_source[source.position_key()] = position
    }
  }

  safe
}
