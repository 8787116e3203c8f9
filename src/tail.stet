// Follows a log as it grows and is rotated, and gives its files' bytes as one stream.
part finding

import io
import system { FileTime }
import tasks
import ./contents { Contents, Opener }
import ./copies { Finished }
import ./fingerprint { Fingerprint, checked_bytes }
import ./mark { Mark }
import ./rotation { Changed, LogFile, LogFiles, Version }

// How long a rotated file may still grow once the next file has its first bytes.
const rotation_grace = 1s

// After a pause this long, it looks for a copy before it reads on. To look before every read would
// keep it from catching up with a busy file.
const long_pause = 100ms

pub type Reading =
  | bytes(List<u8>)
  | moved_on(Move)  // The next bytes come from the start of a later file.
  | caught_up

pub data Move {
  is_lost: Bool,                  // The file that's left may have had bytes that weren't read.
  passed_over: List<PassedOver>,  // the files between that one and the next, in the order of names
}

pub data PassedOver { name: Text, reason: Unreadable }

// A .gz doesn't unpack whole, or the file is compressed in a form that's never read.
pub type Unreadable = damaged | compressed

pub fn Move.leaves_gap(self) -> Bool { @is_lost or not @passed_over.is_empty() }

type State = not_opened | open(Contents) | lost

// Leads from the marked file or its copy, if that's listed, to the next with any text. It goes past
// the gzipped ones that have none.
data Way {
  from: Mark,
  own: LogFile?,
  damaged: List<LogFile>,
  empty: List<LogFile>,
  next: LogFile,
  last: LogFile,  // the last of all the log's files
}

pub type Tail {
  pub readonly files: LogFiles,
  all_logs: Frozen<List<LogFiles>>,
  offset: Size,
  mark: Frozen<Mark>?,  // shared with the position of each entry that's waiting
  state: State = :not_opened,
  opener: Opener = Opener.new(),
  last_read: MonotonicTime = MonotonicTime.distant_past(),
  before_grace: List<Version> = [],  // the log's files in order, as they were before the last grace
}

// Starts at the beginning of the current file.
pub fn Tail.new(all_logs: Frozen<List<LogFiles>>, index: Size) -> Tail {
  Tail { files: all_logs[index], all_logs, offset: 0, mark: none }
}

pub fn Tail.resume(
  all_logs: Frozen<List<LogFiles>>,
  index: Size,
  mark: Frozen<Mark>,
  offset: Size,
) -> Tail {
  require mark.covers(offset)

  // With nothing left to read of a gzipped file, there's no need to unpack it again.
  var opener = Opener.new()
  if mark.is_gzipped() and mark.ends_at(offset) { opener.trust(mark.version(), mark.fingerprint()) }
  Tail { files: all_logs[index], all_logs, offset, mark, opener }
}

// Returns the mark for resuming at this offset, or none if that's in an earlier file.
pub fn Tail.mark_at(self, offset: Size) -> Frozen<Mark>? {
  mark = try @mark
  if mark.covers(offset) { mark } else { none }
}

// After a failure, it can be called again and nothing is skipped.
pub fn Tail.read(edit self, max_bytes: Size) -> Reading {
  loop {
    return @try_to_read(max_bytes) catch Changed(_) { continue }
  }
}

fn Tail.try_to_read(edit self, max_bytes: Size) -> Reading {
  if @state is :not_opened { @open() }
  var expected_inode: Int? = none
  loop {
    if @read_current(max_bytes) is some(bytes) { return :bytes(bytes) }
    way = @way_on() else return :caught_up

    // It moves on only when two looks agree, so that it doesn't act on half of a rotation, and
    // late writes to the old file are read.
    if expected_inode != way.next.stat.inode and not @has_had_grace(way) {
      expected_inode = way.next.stat.inode
      seen = @files.in_order().map(file => file.version())
      if tasks.sleep(rotation_grace) is not :woke { fail io.error(@files.folder, :canceled) }
      @before_grace = seen
      if @state is :lost { @open() }  // It may be back, as when a disk is mounted late.
      continue
    }

    if @move_on(way) is some(move) { return :moved_on(move) }
  }
}

// Returns none if the next file has just been truncated or rewritten.
fn Tail.move_on(edit self, way: Way) -> Move? {
  var file = try @opener.open(@files, way.next, Fingerprint {})
  var mark = first_mark(edit file, way.next.stat, @offset) else {
    @opener.forget(way.next.version())
    return none
  }

  if mark.has_read_nothing() { return none }
  (move, named) = @describe_move(way)
  mark.come_after(way.from, @left_file(way), way.skipped() + named, way.last)
  @begin_file(file, mark)
  move
}

fn Way.skipped(self) -> List<Version> { (@damaged + @empty).map(file => file.version()) }

// One grace serves for every file that was complete before it, and was followed by the same one.
fn Tail.has_had_grace(self, way: Way) -> Bool {
  skipped = Set.of(way.skipped())
  @state is :open(_)
    and @mark is some(mark)
    and @before_grace.find(mark.version()) is some(place)
    and @before_grace[place + 1..].first_where(version => not skipped.has(version))?.inode
      == way.next.stat.inode
}

fn Tail.left_file(self, way: Way) -> Finished? {
  mark = way.from
  if @state is :lost { return none }
  if way.own is some(own) and own.stat.inode != mark.inode { return Finished.of(own.version()) }
  mark.as_finished()
}

// Says what going this way would leave behind, and which compressed files that names.
fn Tail.describe_move(self, way: Way) -> (Move, List<Version>) {
  mark = way.from
  compressed = @files.compressed()

  // If it's gone, a file that can't be unpacked and has its very time is taken to be its copy.
  is_finished = @state is not :lost
    or mark.has_read_nothing()
    or (mark.ends_at(@offset)
      and (compressed + way.damaged).any(file => file.stat.modified == mark.modified))
  damaged = way.damaged.filter(file => way.own is not none or file.stat.modified != mark.modified)
  left_at = if mark.is_gzipped() { mark.turn_time() } else { mark.modified }
  between = compressed.filter(file => {
    left_at < file.stat.modified <= way.next.stat.modified and not mark.has_finished(file)
  })

  var passed_over = between.map(file => PassedOver { name: file.name, reason: :compressed })
    + damaged.map(file => PassedOver { name: file.name, reason: :damaged })
  passed_over.sort_by(file => file.name[..])
  (Move { is_lost: not is_finished, passed_over }, between.map(file => file.version()))
}

fn Tail.open(edit self) {
  if copy @mark is some(mark) {
    @state = if mark.has_read_nothing() { :lost } else { @find_marked(mark) }
    return
  }

  rotated = @files.rotated()
  opened = io.open(@files.path(@files.names.file))
  stat = opened.stat()
  if stat.kind is not :file { fail opened.error(:not_file) }
  var file = Contents.plain(opened)
  var mark = first_mark(edit file, stat, @offset) else panic("any plain file begins with no bytes")
  mark.skip_rotated(rotated, @files, edit @opener)
  @begin_file(file, mark)
}

// This looks at the first bytes at once. The next read may be long in coming, and a mark of no
// bytes couldn't tell that the file had been copied and truncated by then.
fn first_mark(edit file: Contents, stat: io.Stat, start: Size) -> Mark? {
  first = try file.read(0, checked_bytes, Fingerprint {})
  Mark.new(Version.of(stat), is_gzipped: file is :gzipped(_), start: start, read: first.end)
}

fn Tail.begin_file(edit self, take file: Contents, mark: Mark) {
  @mark = Frozen.of(mark)
  @state = :open(file)
}

// Returns none at the file's end, or if the file is lost.
fn Tail.read_current(edit self, max_bytes: Size) -> List<u8>? {
  if Clock.monotonic() - @last_read >= long_pause { @leave_if_refilled() }
  @last_read = Clock.monotonic()
  loop {
    :open(file) = edit @state else return none
    mark = copy (@mark else panic("an open file has a mark"))
    if file.read(@offset - mark.start, max_bytes, mark.fingerprint()) is some(piece) {
      @mark = Frozen.of(mark.with_piece(piece, is_gzipped: file is :gzipped(_), files: @files))
      @offset += piece.bytes.size
      return if piece.bytes.is_empty() { none } else { piece.bytes }
    }

    @opener.forget(mark.version())
    @state = @find_marked(mark)  // It may have been copied before it was truncated.
  }
}

fn Tail.way_on(edit self) -> Way? {
  saved = copy (try @mark)
  is_open = @state is :open(_)
  if is_open and @files.is_current(saved.inode) { return none }
  listed = @files.in_order()
  @opener.note(listed)
  others = listed.filter(file => not is_open or file.stat.inode != saved.inode)
  mark = saved.with_copies(others, @files, edit @opener)

  // If its file is lost, one of those copies may yet turn out to be its own.
  if is_open { @mark = Frozen.of(mark) }
  own = @own_file(mark, listed)
  later = @files.files_after(listed, own?.stat.inode, mark.turn_time(), mark.finished_versions())
  Search { damaged, empty, found } = @first_with_text(later)
  next = try found
  last = listed.last() else panic("the next file is listed")
  Way { from: mark, own, damaged, empty, next, last }
}

// The first of some files that has any text, and those that came before it.
data Search { found: LogFile?, damaged: List<LogFile>, empty: List<LogFile> }

fn Tail.first_with_text(edit self, files: [LogFile]) -> Search {
  var damaged = List<LogFile>(), empty = List<LogFile>()
  for file in files {
    size = if file.is_gzipped {
      @opener.fingerprint(@files, file)?.text_size
    } else {
      file.stat.size
    }

    match size {
      none => damaged.push(file)
      some(0) => empty.push(file)
      some(_) => return Search { found: file, damaged, empty }
    }
  }

  Search { found: none, damaged, empty }
}

fn Tail.have_text(edit self, files: [LogFile]) -> Bool { @first_with_text(files).found is not none }
