// Runs a reader for each source, a sender and a saver, all at once.
import tasks
import ./batching { Batch, BatchLimits, Batcher }
import ./collector { Collector }
import ./config { Config }
import ./outbox { Outbox }
import ./positions { Position, Positions }
import ./reader { Reader }
import ./rotation { LogFiles }

const save_interval = 1s
const attempts_when_run_once = 5

pub data Worker {
  setup: Config,
  logs: Frozen<List<LogFiles>>,
  destination: Collector,
  state_folder: Path,
  started_from: Positions,
  runs_once: Bool,  // Otherwise it follows the sources until it's canceled.
}

// Returns false if it left something unshipped or unsaved, after logging why.
pub fn Worker.run(self) -> Bool {
  // A source's index means the same to its reader, to its log and to the collector.
  proved require @setup.has_logs(@logs)
  proved require @destination.source_names == @setup.sources.map(source => source.name)

  claim never uses Outbox.confirm except [Worker.ship]
  claim never uses Outbox.add except [Reader.hand_over]
  claim never uses Outbox.advance except [Reader.hand_over]

  limits = BatchLimits { max_entries: @setup.batch_entries, max_bytes: @setup.batch_bytes }
  with Outbox = outbox.State.new(Batcher.new(@setup.sources.size, limits)) { @ship_and_save() }
}

fn Worker.ship_and_save(self) -> Bool {
  claim before positions.save(_, saved) { @are_safe(saved) }

  is_shipped = tasks.cancel_when(() => @read_and_send(), () => @keep_saving())
  tasks.uncanceled(forever, () => positions.save(@state_folder, @safe_positions())) catch e {
    Log.line("logship: can't save the positions: {e}")
    return false
  }

  is_shipped
}

fn Worker.read_and_send(self) -> Bool {
  (is_read, _) = tasks.all(() => @read_sources(), () => @send_batches()) catch e {
    Log.line("logship: a batch wasn't confirmed, and is left for the next run: {e}")
    return false
  }

  is_read and not tasks.is_canceled()
}

fn Worker.read_sources(self) -> Bool {
  results = tasks.map_index(@setup.sources.size, index => {
    saved = @started_from.get(@setup.sources[index].position_key())
    var source = Reader.new(@setup, @logs, index, saved)
    if @runs_once { return source.read_to_end() }
    source.follow()
    false
  })

  Outbox.close()
  not results.has(false)
}

fn Worker.send_batches(self) {
  claim before Collector.deliver(destination, sent, _) {
    destination.source_names == @destination.source_names
      and last Outbox.next_batch returned next
      and identical(next, sent)
  }

  while outbox.wait_for_batch(@setup.batch_wait_ms) is some(batch) { @ship(batch) }
}

fn Worker.ship(self, batch: Batch) {
  // A batch leaves the outbox only after the collector has confirmed that very batch.
  claim before Outbox.confirm(confirmed) { Collector.deliver(_, confirmed, _) returned _ }

  @destination.deliver(batch, if @runs_once { attempts_when_run_once } else { Int.max_value() })
  Outbox.confirm(batch)
}

// Shipping goes on while saves fail, since an old position only means repeats after a restart.
fn Worker.keep_saving(self) {
  var saved = @started_from, is_failing = false
  while tasks.sleep(save_interval) is :woke {
    safe = @safe_positions()
    if safe == saved { continue }
    positions.save(@state_folder, safe) catch e {
      if not is_failing and not tasks.is_canceled() {
        Log.line("logship: can't save the positions, and will keep trying: {e}")
      }

      is_failing = true
      continue
    }

    saved = safe
    is_failing = false
  }
}

spec fn Worker.are_safe(self, saved: Positions) -> Bool {
  @are_safe_since(@started_from.by_source, saved.by_source)
    and @are_safe_since(@started_from.in_empty_file, saved.in_empty_file)
}

// Each is what this run started from, or what the outbox has called safe for that very source.
spec fn Worker.are_safe_since(
  self,
  first: Map<Text, Position>,
  saved: Map<Text, Position>,
) -> Bool {
  every key, position in saved {
    first.get(key) == position
      or any Outbox.safe_position(index) returned safe {
        safe == position
          and @setup.sources.get(index) is some(source)
          and key == "{source.name}/{source.file}"
      }
  }
}

// A source that has left the config keeps its position, in case it comes back.
fn Worker.safe_positions(self) -> Positions {
  claim @are_safe(result)

  var safe = @started_from
  for index, source in @setup.sources {
    if Outbox.safe_position(index) is some(position) { safe.put(source.position_key(), position) }
  }

  safe
}
