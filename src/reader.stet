// The task that moves one source's entries from its files to the outbox.
import io
import tasks
import ./assembler { Assembler, Point }
import ./config { Config }
import ./mask
import ./outbox { Outbox }
import ./pipeline { Pipeline }
import ./positions { Position }
import ./rotation { LogFiles }
import ./tail { Tail }

const poll_interval = 200ms
const max_read_bytes = 64 << 10

pub type Reader { source: Size, name: Text, read_bytes: Size, log: Tail, stages: Pipeline }
  claim every method {
    @source == old @source
      and identical(@log.files, old @log.files)
      and @stages.entries.rules == old @stages.entries.rules
      and @stages.entries.private_names() == (old @stages.entries).private_names()
  }

pub fn Reader.new(
  setup: Config,
  logs: Frozen<List<LogFiles>>,
  source: Size,
  saved: Position?,
) -> Reader {
  // It has its own source's file and rules, and all the private fields.
  claim result.source == source and result.stages.entries.rules == setup.sources[source].rules
  claim identical(result.log.files, logs[source])
  claim result.stages.entries.private_names() == mask.names_of(setup.private_fields)
  claim result.stages.oldest_offset() == (saved?.point.offset else 0)

  own = setup.sources[source]
  point = saved?.point else Point {}
  var entries = Assembler.new(own.rules, setup.private_fields, setup.batch_bytes, point)

  // An earlier version may have moved on to this file without ending the line.
  if saved?.file.start == point.offset and entries.end_file(leaves_gap: false) {
    report_cut_line(own.name)
  }

  Reader {
    source,
    name: own.name,
    read_bytes: min(max_read_bytes, setup.batch_bytes),
    log: if saved is some(from) {
      Tail.resume(logs, source, from.file, point.offset)
    } else {
      Tail.new(logs, source)
    },
    stages: Pipeline.new(entries, own.quiet_ms, setup.fold_ms),
  }
}

// Reads to the end of the log. Returns false if it couldn't.
pub fn Reader.read_to_end(edit self) -> Bool {
  is_finished = @catch_up() catch e {
    @report(e)
    false
  }

  if is_finished {
    @stages.flush(Clock.monotonic())
    @hand_over()
  }

  is_finished
}

// Keeps reading until it's canceled. What it still holds then is read again by the next run.
pub fn Reader.follow(edit self) {
  var is_failing = false
  loop {
    is_failing = {
      if not @catch_up() { return }
      false
    } catch e {
      if not is_failing { @report(e) }
      true
    }

    @stages.note_caught_up(Clock.monotonic())
    @hand_over()
    if tasks.sleep(poll_interval) is not :woke { return }
  }
}

// Returns false if it's canceled first.
fn Reader.catch_up(edit self) -> Bool {
  while outbox.wait_for_room(@source) {
    match @log.read(@read_bytes) {
      :bytes(bytes) => @stages.feed(bytes, Clock.monotonic())
      :moved_on(move) => {
        @report_losses(move)
        if @stages.end_file(move.leaves_gap(), Clock.monotonic()) { report_cut_line(@name) }
      }
      :caught_up => return true
    }

    @hand_over()
  }

  false
}

fn Reader.hand_over(edit self) {
  // A run goes to the source whose lines it was made of.
  claim before Outbox.add(source, run) {
    source == old @source and (old @stages.entries).has_made(run.entry)
  }

  // Every run is added, and no position passes a run that has yet to be.
  claim Outbox.add.calls.size == (old @stages.ready).size
  claim before Outbox.add(_, run) { (old @stages.ready).get(Outbox.add.calls.size) == run }
  claim before Outbox.advance(source, position) {
    source == old @source
      and position.point.offset <= (old @stages).resume_offset()
      and every at, run in old @stages.ready {
        at < Outbox.add.calls.size or position.point.offset <= run.entry.start.offset
      }
  }

  pipeline.Output { runs, resume } = @stages.take_output()
  for run in take runs {
    @advance_to(run.entry.start)
    Outbox.add(@source, run)
  }

  @advance_to(resume)
}

// A point in a file that's been left behind is skipped, and the earlier position stands.
fn Reader.advance_to(self, point: Point) {
  if @log.mark_at(point.offset) is some(file) { Outbox.advance(@source, Position { point, file }) }
}

fn Reader.report_losses(self, move: tail.Move) {
  if move.is_lost {
    Log.line("logship: {@name}: its file was truncated or lost, along with any unread lines")
  }

  for file in move.passed_over {
    (name, why) = (file.name, file.reason.name)
    Log.line("logship: {@name}: passed over {name}, which is {why}, so its lines aren't shipped")
  }
}

fn report_cut_line(source: Str) {
  Log.line("logship: {source}: a line was cut short at the end of a file")
}

fn Reader.report(self, problem: io.Error) {
  if not tasks.is_canceled() { Log.line("logship: {@name}: {problem}") }
}
