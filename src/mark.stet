// What a source remembers of the file that it's reading, so as to know that file again, and to tell
// which files come after it.
import format { Flat }
import json { Json }
import system { FileTime }
import ./contents { Opener, Piece }
import ./copies { Finished }
import ./fingerprint { Fingerprint }
import ./rotation { LogFile, LogFiles, Version }

// Identifies one of the stream's files, whatever it's renamed to. A source's first file may be
// empty. Any file would match that, so after a restart its mark says only when the source began.
//
// Files are read in the order of their times, but a late write or gzipping can make one newer than
// those that follow it. The last three fields make up for that, and only this module uses them.
pub type Mark {
  pub readonly inode: Int,
  pub readonly modified: FileTime,
  pub readonly start: Size,   // the offset in the stream of the file's first byte
  read: Flat<Fingerprint>,    // as much of the file's text as has been read
  is_whole: Bool = false,     // whether that was all that it had at the time `modified`
  gzipped_size: Int? = none,  // its size on disk, if it's gzipped
  // A time that no later file is before, where `modified` won't do for that.
  turn: FileTime? = none,
  // The earlier files that could pass for later ones, or for a copy of the previous one.
  done: List<Finished> = [],
  // The file before this one, until a copy of it that was given a later time is in `done`.
  previous: Finished? = none,
}

pub Mark is Json

pub fn Mark.new(file: Version, is_gzipped: Bool, start: Size, read: Fingerprint) -> Mark {
  Mark {
    inode: file.inode,
    modified: file.modified,
    start,
    read: Flat(read),
    gzipped_size: if is_gzipped { file.disk_size } else { none },
  }
}

pub fn Mark.fingerprint(self) -> Fingerprint { @read.value }

pub fn Mark.version(self) -> Version {
  disk_size = @gzipped_size else @fingerprint().text_size
  Version { inode: @inode, modified: @modified, disk_size }
}

pub fn Mark.is_gzipped(self) -> Bool { @gzipped_size is not none }

pub fn Mark.has_read_nothing(self) -> Bool { @fingerprint().text_size == 0 }

// Many files begin alike, so a match says little if no more than the first KiB has been read.
pub fn Mark.has_only_beginning(self) -> Bool {
  @fingerprint().text_size <= fingerprint.checked_bytes
}

pub fn Mark.covers(self, offset: Size) -> Bool {
  @start <= offset <= @start + @fingerprint().text_size
}

pub fn Mark.ends_at(self, offset: Size) -> Bool {
  @is_whole and offset == @start + @fingerprint().text_size
}

pub fn Mark.as_finished(self) -> Finished {
  Finished.of(@version(), if @is_gzipped() { none } else { @fingerprint().checksum })
}

pub fn Mark.turn_time(self) -> FileTime { @turn else @modified }

pub fn Mark.previous_text(self) -> Fingerprint? { @previous?.fingerprint() }

pub fn Mark.finished_versions(self) -> Set<Version> { copies.versions(@done) }

pub fn Mark.has_finished(self, file: LogFile) -> Bool {
  @done.any(finished => finished.version() == file.version())
}

// Whether the file may have been rotated since the mark, as one with the mark's very time may.
pub fn Mark.may_precede(self, file: LogFile) -> Bool {
  file.stat.modified >= @modified and not @has_finished(file)
}

// Whether an earlier file with this time belongs in `done`.
fn Mark.may_mistake(self, time: FileTime) -> Bool {
  time >= @turn_time() or (@previous is some(previous) and time >= previous.modified())
}

// The four functions below are all that set `turn`, `done` and `previous`.

// A new source begins at this file, and skips those that have already been rotated.
pub fn Mark.skip_rotated(edit self, rotated: [LogFile], files: LogFiles, edit opener: Opener) {
  last_plain = rotated.last_where(file => not file.is_gzipped and file.stat.inode != @inode)
  @previous = last_plain.map(file => Finished.skipped(file, files, edit opener))
  @done = rotated
    .filter(file => @may_mistake(file.stat.modified))
    .map(file => Finished.skipped(file, files, edit opener))
}

// The source has moved to this file from the one that `before` marks, which is `left` unless it's
// lost. The log's last file comes last whatever its time, and has to keep its place if it's
// rotated, so this one's turn is no later than that.
pub fn Mark.come_after(
  edit self,
  before: Mark,
  left: Finished?,
  passed: [Version],
  last_file: LogFile,
) {
  turn = max(before.turn_time(), last_file.stat.modified)
  @turn = if turn < @modified { turn } else { none }
  @previous = left else before.previous

  var finished = before.done + passed.map(version => Finished.of(version))
  if left is some(file) { finished.push(file) }
  @done = finished.filter(file => @may_mistake(file.modified()))
}

// A piece has been read. If the file has had a late write since it was rotated, it keeps its turn.
pub fn Mark.with_piece(self, piece: Piece, is_gzipped: Bool, files: LogFiles) -> Mark {
  stat = piece.stat
  read = if piece.end.text_size > @fingerprint().text_size { piece.end } else { @fingerprint() }
  var turn = @turn
  if stat.modified != @modified {
    turn = if files.is_current(stat.inode) { none } else { @turn_time() }
  }

  Mark {
    ..self,
    inode: stat.inode,
    modified: stat.modified,
    read: Flat(read),
    is_whole: read.text_size == piece.text_size,
    gzipped_size: if is_gzipped { stat.size } else { none },
    turn,
  }
}

// The files have been listed again, and finished ones may have been gzipped since.
pub fn Mark.with_copies(self, listed: [LogFile], files: LogFiles, edit opener: Opener) -> Mark {
  var latest = copy self
  later = listed.filter(file => file.stat.modified >= @turn_time())
  if not later.any(file => file.is_gzipped) { return latest }
  copies.follow_kept_times(edit latest.done, later, files, edit opener)
  if @previous is some(previous)
      and latest.done.has(previous)  // Otherwise it was found with its time kept.
      and copies.later_copy(previous, listed, latest.finished_versions(), files, edit opener)
        is some(file) {
    latest.done.push(Finished.of(file.version()))
    latest.previous = none
  }

  latest
}
