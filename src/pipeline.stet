// Turns one source's bytes into runs that are ready to ship, and decides when to stop waiting.
import ./assembler { Assembler, Entry, Point }
import ./folding { Folder, Run }

pub type Pipeline {
  pub readonly entries: Assembler,
  quiet_after: Duration,
  max_fold_time: Duration,
  folder: Folder = Folder.new(),
  pub readonly ready: List<Run> = [],
  last_heard: MonotonicTime = MonotonicTime.distant_past(),
  run_began: MonotonicTime = MonotonicTime.distant_past(),
}
  claim if @folder.current is some(run) { @entries.holds_nothing_before(run.entry.start.offset) }
  claim are_in_order(@ready, @resume_offset())
  // Nothing that it gives later begins before a point that it has given.
  claim every method except [count] { @oldest_offset() >= (old self).oldest_offset() }
  claim @entries.has_only_own_lines()
  claim if @folder.current is some(run) { @entries.has_made(run.entry) }
  claim every run in @ready { @entries.has_made(run.entry) }
  claim every method {
    @entries.rules == old @entries.rules
      and @entries.private_names() == (old @entries).private_names()
  }

pub spec fn are_in_order(runs: [Run], end: Int) -> Bool {
  every later, run in runs {
    run.entry.start.offset <= end
      and every earlier in 0..later { runs[earlier].entry.start.offset <= run.entry.start.offset }
  }
}

// Where the oldest entry begins that's still being joined or counted.
pub spec fn Pipeline.resume_offset(self) -> Int {
  if @folder.current is some(run) { run.entry.start.offset } else { @entries.oldest_offset() }
}

pub spec fn Pipeline.oldest_offset(self) -> Int {
  if @ready.first() is some(run) { run.entry.start.offset } else { @resume_offset() }
}

// Starting again at `resume` would give everything that comes after `runs`.
pub data Output { runs: List<Run>, resume: Point }

pub fn Pipeline.new(
  take entries: Assembler,
  quiet_after: Duration,
  max_fold_time: Duration,
) -> Pipeline {
  proved require entries.has_only_own_lines()

  Pipeline { entries, quiet_after, max_fold_time }
}

pub fn Pipeline.feed(edit self, bytes: [u8], now: MonotonicTime) {
  heard_before = @entries.own_end
  @entries.feed(bytes)
  if @entries.own_end != heard_before { @last_heard = now }
  @fold(now)
}

// Returns true if that cuts a tagged line of its own short, and the line isn't omitted.
pub fn Pipeline.end_file(edit self, leaves_gap: Bool, now: MonotonicTime) -> Bool {
  is_cut_short = @entries.end_file(leaves_gap)
  if is_cut_short { @last_heard = now }
  if leaves_gap { @flush(now) } else { @fold(now) }
  is_cut_short and not @entries.is_omitting()
}

// Only a source with nothing left to read can be quiet. Time that's spent behind a slow collector
// mustn't cut an entry in two.
pub fn Pipeline.note_caught_up(edit self, now: MonotonicTime) {
  if now - @last_heard >= @quiet_after { @flush(now) } else { @fold(now) }
}

pub fn Pipeline.flush(edit self, now: MonotonicTime) {
  @entries.close_entry()
  @fold(now)
  @end_run()
}

pub fn Pipeline.take_output(edit self) -> Output {
  claim result.runs == old @ready and @ready.is_empty()
  claim result.resume.offset == (old self).resume_offset()
  claim every run in result.runs { @entries.has_made(run.entry) }

  // The resume point never passes an entry that's still being joined or counted.
  claim @entries.holds_nothing_before(result.resume.offset)
  claim if @folder.current is some(run) { result.resume.offset <= run.entry.start.offset }

  resume = @folder.current?.entry.start else @entries.resume_point()
  Output { runs: replace(edit @ready, []), resume }
}

fn Pipeline.fold(edit self, now: MonotonicTime) {
  // Every closed entry ends up in a run.
  claim @texts() == (old self).texts() + (old @entries.closed).map(entry => entry.text)

  closed = @entries.take_closed()
  for at, entry in closed {
    invariant at == closed.size or @has_no_run_after(closed[at].start.offset)

    @count(entry, now)
  }

  if now - @run_began >= @max_fold_time { @end_run() }
}

fn Pipeline.count(edit self, take entry: Entry, now: MonotonicTime) {
  proved require @entries.has_made(entry) and @entries.holds_nothing_before(entry.start.offset)
  proved require @has_no_run_after(entry.start.offset)
  claim @has_no_run_after((old entry).start.offset)
  claim @oldest_offset() >= min((old self).oldest_offset(), (old entry).start.offset)
  claim @texts() == (old self).texts() + [(old entry).text]

  if @folder.add(entry) is some(ended) { @ready.push(ended) }
  if @folder.current?.count == 1 { @run_began = now }
}

// The texts that its runs stand for.
spec fn Pipeline.texts(self) -> [Text] {
  @ready.flat_map(run => folding.unfolded(run)) + folding.unfolded(@folder.current)
}

spec fn Pipeline.has_no_run_after(self, offset: Int) -> Bool {
  (every run in @ready { run.entry.start.offset <= offset })
    and if @folder.current is some(run) { run.entry.start.offset <= offset }
}

fn Pipeline.end_run(edit self) {
  claim @texts() == (old self).texts()

  if @folder.end_run() is some(run) { @ready.push(run) }
}
