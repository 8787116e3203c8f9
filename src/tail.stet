// Follows a log as it grows and is rotated, and gives its files' bytes as one stream.
import crc
import io
import json { Json }
import system { FileTime }
import tasks
import ./rotation { LogFiles, Version }

// How many of the bytes last read are compared, to notice that a file has been rewritten.
const checked_bytes = 1024

// How long a rotated file may still grow once the next file has its first bytes.
const rotation_grace = 1s

// After a pause this long, it looks for a copy before it reads on. To look before every read would
// keep it from catching up with a busy file.
const long_pause = 100ms

// Identifies one of the stream's files, whatever it's renamed to. A source's first file may be
// empty. Any file would match that, so after a restart its mark says only when the source began.
pub data Mark is Json {
  inode: Int,
  modified: FileTime,
  start: Size,             // the offset in the stream of the file's first byte
  size: Size = 0,          // how much of the file has been read
  checksum: u64 = 0,       // of the last `checked_bytes` of that
  is_whole: Bool = false,  // whether that was all that it had at the time `modified`
  // A write after its rotation can make a file newer than those that follow it. So `turn` keeps the
  // time that it had before, and `done` has the earlier files that seem to follow this one.
  turn: FileTime? = none,
  done: List<Version> = [],
}

pub type Reading =
  | bytes(List<u8>)
  | moved_on(Move)  // The next bytes come from the start of a later file.
  | caught_up

pub data Move {
  is_lost: Bool,            // The file that's left may have had bytes that weren't read.
  passed_over: List<Text>,  // the compressed files between that one and the next
}

pub fn Move.leaves_gap(self) -> Bool { @is_lost or not @passed_over.is_empty() }

type State = not_opened | open(io.File) | lost

pub type Tail {
  pub readonly files: LogFiles,
  all_logs: Frozen<List<LogFiles>>,
  offset: Size,
  mark: Mark?,
  state: State = :not_opened,
  last_read: MonotonicTime = MonotonicTime.distant_past(),
  before_grace: List<Version> = [],  // the log's files in order, as they were before the last grace
}

// Starts at the beginning of the current file.
pub fn Tail.new(all_logs: Frozen<List<LogFiles>>, index: Size) -> Tail {
  Tail { files: all_logs[index], all_logs, offset: 0, mark: none }
}

pub fn Tail.resume(
  all_logs: Frozen<List<LogFiles>>,
  index: Size,
  mark: Mark,
  offset: Size,
) -> Tail {
  require mark.covers(offset)

  Tail { files: all_logs[index], all_logs, offset, mark }
}

pub fn Mark.covers(self, offset: Size) -> Bool { @start <= offset <= @start + @size }

fn Mark.ends_at(self, offset: Size) -> Bool { @is_whole and offset == @start + @size }

fn Mark.version(self) -> Version { Version { inode: @inode, modified: @modified, size: @size } }

// Returns the mark for resuming at this offset, or none if that's in an earlier file.
pub fn Tail.mark_at(self, offset: Size) -> Mark? {
  mark = try @mark
  if mark.covers(offset) { mark } else { none }
}

// After a failure, it can be called again and nothing is skipped.
pub fn Tail.read(edit self, max_bytes: Size) -> Reading {
  if @state is :not_opened { @open() }
  var expected_inode: Int? = none
  loop {
    if @read_current(max_bytes) is some(bytes) { return :bytes(bytes) }
    next = @next_file() else return :caught_up

    // It moves on only when two looks agree, so that it doesn't act on half of a rotation, and
    // late writes to the old file are read.
    if expected_inode != next.stat.inode and not @has_had_grace(next) {
      expected_inode = next.stat.inode
      seen = @files.in_order().map(entry => Version.of(entry.stat))
      if tasks.sleep(rotation_grace) is not :woke { fail io.error(@files.folder, :canceled) }
      @before_grace = seen
      if @state is :lost { @open() }  // It may be back, as when a disk is mounted late.
      continue
    }

    file = io.open(@files.path(next.name))
    if file.stat().inode != next.stat.inode { continue }
    mark = first_mark(file, next.stat, @offset, @finished_files())
    if mark.size == 0 { continue }  // It has just been truncated.
    move = @describe_move(next.stat.modified)
    @begin_file(file, mark)
    return :moved_on(move)
  }
}

// One grace serves for every file that was complete before it, and was followed by the same one.
fn Tail.has_had_grace(self, next: io.Entry) -> Bool {
  @state is :open(_)
    and @mark is some(mark)
    and @before_grace.find(mark.version()) is some(place)
    and @before_grace.get(place + 1)?.inode == next.stat.inode
}

fn Tail.finished_files(self) -> List<Version> {
  mark = @mark else panic("there's a next file only after a marked one")
  if @state is :lost { mark.done } else { mark.done + [mark.version()] }
}

// Says what a move to a file with this time would leave behind.
fn Tail.describe_move(self, next_modified: FileTime) -> Move {
  mark = @mark else panic("there's a next file only after a marked one")
  compressed = @files.compressed()

  // If it's gone, a compressed file's time may still show that it had been read to its end.
  is_finished = @state is not :lost
    or mark.size == 0
    or (mark.ends_at(@offset) and compressed.any(file => file.modified == mark.modified))
  between = compressed.filter(file => mark.modified < file.modified <= next_modified)
  Move { is_lost: not is_finished, passed_over: between.map(file => file.name) }
}

fn Tail.open(edit self) {
  if @mark is some(mark) {
    @state = if mark.size == 0 { :lost } else { @find_marked(mark) }
    return
  }

  earlier = @files.rotated().map(entry => Version.of(entry.stat))  // A new source skips these.
  file = io.open(@files.path(@files.names.file))
  stat = file.stat()
  if stat.kind is not :file { fail file.error(:not_file) }
  mark = first_mark(file, stat, @offset, earlier)
  @begin_file(file, mark)
}

// This looks at the first bytes at once. The next read may be long in coming, and a mark of no
// bytes couldn't tell that the file had been copied and truncated by then.
fn first_mark(file: io.File, stat: io.Stat, start: Size, finished: [Version]) -> Mark {
  var bytes = List.filled(checked_bytes, u8(0))
  size = file.read_at(0, edit bytes)
  checksum = crc.crc64(0, bytes[..size])
  done = finished.filter(version => version.modified >= stat.modified)
  Mark { inode: stat.inode, modified: stat.modified, start, size, checksum, done }
}

fn Tail.begin_file(edit self, take file: io.File, mark: Mark) {
  @mark = mark
  @state = :open(file)
}

// Returns none at the file's end, or if the file is lost.
fn Tail.read_current(edit self, max_bytes: Size) -> List<u8>? {
  if Clock.monotonic() - @last_read >= long_pause { @leave_if_refilled() }
  @last_read = Clock.monotonic()
  loop {
    :open(file) = @state else return none
    edit mark = @mark else panic("an open file has a mark")
    stat = file.stat()
    at = @offset - mark.start
    overlap = min(at, checked_bytes)  // These are read again, for the next checksum.
    var bytes = List.filled(overlap + (stat.size - at).clamp(0, max_bytes), u8(0))
    size = file.read_at(at - overlap, edit bytes) - overlap

    // This test comes after the read, so that it vouches for what was read.
    if size >= 0 and mark.matches(file) {
      if stat.modified != mark.modified {
        mark.turn = if @files.is_current(stat.inode) { none } else { mark.turn else mark.modified }
      }

      bytes.truncate(overlap + size)
      mark.inode = stat.inode
      mark.modified = stat.modified
      if at + size > mark.size {
        mark.size = at + size
        mark.checksum = crc.crc64(0, bytes.last_items(checked_bytes))
      }

      mark.is_whole = mark.size == stat.size
      @offset += size
      return if size == 0 { none } else { bytes.split_off(overlap) }
    }

    @state = @find_marked(copy mark)  // It may have been copied before it was truncated.
  }
}

// A file that's truncated may get the marked bytes again, as from a banner or a repeated line. All
// that shows it is a new copy which goes on differently.
fn Tail.leave_if_refilled(edit self) {
  :open(file) = @state else return
  mark = @mark else panic("an open file has a mark")
  modified = file.stat().modified
  if modified == mark.modified { return }
  is_refilled = @files.rotated().any(entry => {
    if not mark.is_older_than(entry) or entry.stat.modified > modified { return false }
    other = io.open(@files.path(entry.name))
    mark.matches(other) and not has_end_of(file, other)
  })

  if is_refilled { @state = find_copy(@files, mark) }
}

fn has_end_of(file: io.File, other: io.File) -> Bool {
  end = other.size()
  size = min(end, checked_bytes)
  file.read_exact(end - size, size) == other.read_exact(end - size, size)
}

fn Tail.next_file(self) -> io.Entry? {
  mark = try @mark
  turn = mark.turn else mark.modified
  if @state is :lost { return @files.file_after(none, turn, mark.done) }
  if @files.is_current(mark.inode) { return none }
  @files.file_after(mark.inode, turn, mark.done)
}

fn Mark.matches(self, file: io.File) -> Bool {
  size = min(@size, checked_bytes)
  file.read_exact(@size - size, size) is some(bytes) and crc.crc64(0, bytes) == @checksum
}

fn Mark.is_older_than(self, entry: io.Entry) -> Bool {
  entry.stat.modified >= @modified and not @done.has(Version.of(entry.stat))
}

// Looks for the marked file, and then for a rotated copy of it. It may have any name but another
// log's, whose file can be given its inode once it's removed, and can begin as it did.
fn Tail.find_marked(self, mark: Mark) -> State {
  same = @files.in_order().filter(entry => entry.stat.inode == mark.inode)
  found = first_match(@files, mark, same + @files.strays(mark.inode, @all_logs))
  if found is :lost { find_copy(@files, mark) } else { found }
}

// It prefers the first copy that was made after the mark. Many files begin alike, so if the mark
// has only a beginning, that has to be the first file of any kind that was rotated since.
fn find_copy(files: LogFiles, mark: Mark) -> State {
  rotated = files.rotated()
  var newer = rotated.filter(entry => mark.is_older_than(entry))
  if mark.size <= checked_bytes {
    newer.truncate(1)
    is_first_compressed = files.compressed().any(file => {
      file.modified >= mark.modified and newer.all(entry => file.modified < entry.stat.modified)
    })

    if is_first_compressed { return :lost }
  }

  older = rotated.filter(entry => not mark.is_older_than(entry))
  first_match(files, mark, newer + older.reversed())
}

fn first_match(files: LogFiles, mark: Mark, entries: [io.Entry]) -> State {
  for entry in entries {
    file = io.open(files.path(entry.name))
    if mark.matches(file) { return :open(file) }
  }

  :lost
}
