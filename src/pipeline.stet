// Turns one source's bytes into runs that are ready to ship, and decides when to stop waiting.
import ./assembler { Assembler, Point }
import ./folding { Folder, Run }

pub type Pipeline {
  pub readonly entries: Assembler,
  quiet_after: Duration,
  max_fold_time: Duration,
  folder: Folder = Folder.new(),
  ready: List<Run> = [],
  last_heard: MonotonicTime = MonotonicTime.distant_past(),
  run_began: MonotonicTime = MonotonicTime.distant_past(),
}
  claim if @folder.current is some(run) { @entries.holds_nothing_before(run.entry.start.offset) }
  claim @entries.has_only_own_lines()
  claim if @folder.current is some(run) { @entries.has_made(run.entry) }
  claim every run in @ready { @entries.has_made(run.entry) }
  claim every method {
    @entries.rules == old @entries.rules
      and @entries.private_names() == (old @entries).private_names()
  }

// Starting again at `resume` would give everything that comes after `runs`.
pub data Output { runs: List<Run>, resume: Point }

pub fn Pipeline.new(
  take entries: Assembler,
  quiet_after: Duration,
  max_fold_time: Duration,
) -> Pipeline {
  proved require entries.has_only_own_lines()

  Pipeline { entries, quiet_after, max_fold_time }
}

pub fn Pipeline.feed(edit self, bytes: [u8], now: MonotonicTime) {
  heard_before = @entries.own_end
  @entries.feed(bytes)
  if @entries.own_end != heard_before { @last_heard = now }
  @fold(now)
}

pub fn Pipeline.skip_gap(edit self, now: MonotonicTime) {
  @entries.skip_gap()
  @flush(now)
}

// Only a source with nothing left to read can be quiet. Time that's spent behind a slow collector
// mustn't cut an entry in two.
pub fn Pipeline.note_caught_up(edit self, now: MonotonicTime) {
  if now - @last_heard >= @quiet_after { @flush(now) } else { @fold(now) }
}

pub fn Pipeline.flush(edit self, now: MonotonicTime) {
  @entries.close_entry()
  @fold(now)
  @end_run()
}

pub fn Pipeline.take_output(edit self) -> Output {
  claim every run in result.runs { @entries.has_made(run.entry) }

  // The resume point never passes an entry that's still being joined or counted.
  claim @entries.holds_nothing_before(result.resume.offset)
  claim if @folder.current is some(run) { result.resume.offset <= run.entry.start.offset }

  resume = @folder.current?.entry.start else @entries.resume_point()
  Output { runs: replace(edit @ready, []), resume }
}

fn Pipeline.fold(edit self, now: MonotonicTime) {
  for entry in @entries.take_closed() {
    if @folder.add(entry) is some(ended) { @ready.push(ended) }
    if @folder.current?.count == 1 { @run_began = now }
  }

  if now - @run_began >= @max_fold_time { @end_run() }
}

fn Pipeline.end_run(edit self) {
  if @folder.end_run() is some(run) { @ready.push(run) }
}
