// Keeps track of finished files when they're gzipped, which changes their inodes and sizes.
import format { Flat }
import io
import system { FileTime }
import ./contents { Opener }
import ./fingerprint { Fingerprint }
import ./rotation { LogFile, LogFiles, Version }

// A file that isn't to be read, or not again. Only a plain one has the checksum of its end, since
// only its size on disk is the size of its text.
pub data Finished { file: Flat<Version>, checksum: u64? = none }

pub fn Finished.of(version: Version, checksum: u64? = none) -> Finished {
  Finished { file: Flat(version), checksum }
}

// A file from before the source began. It's never shipped, so it mustn't hold the source up if it
// can't be read.
pub fn Finished.skipped(file: LogFile, files: LogFiles, edit opener: Opener) -> Finished {
  if file.is_gzipped { return Finished.of(file.version()) }
  text = opener.fingerprint(files, file) catch io.Error { reason: :denied, .. } { none }
  Finished.of(file.version(), text?.checksum)
}

pub fn Finished.version(self) -> Version { @file.value }

pub fn Finished.modified(self) -> FileTime { @file.value.modified }

pub fn Finished.fingerprint(self) -> Fingerprint? {
  Fingerprint { text_size: try Size.of(@version().disk_size), checksum: try @checksum }
}

pub fn versions(files: [Finished]) -> Set<Version> { Set.of(files.map(file => file.version())) }

// Replaces each file that has been gzipped with the one that has its time and its text. Files may
// be alike in both, and even be given its inode, so each takes the first that no other has taken.
pub fn follow_kept_times(
  edit done: [Finished],
  listed: [LogFile],
  files: LogFiles,
  edit opener: Opener,
) {
  var taken = versions(done.filter(file => file.checksum is none))
  for edit file in done {
    text = file.fingerprint() else continue
    found = listed.first_where(other => {
      other.stat.modified == file.modified()
        and (other.is_gzipped or other.version() == file.version())
        and not taken.has(other.version())
        and opener.fingerprint(files, other) == text
    }) else continue

    taken.add(found.version())
    if found.is_gzipped { file = Finished.of(found.version()) }
  }
}

// Finds what a file became if it was gzipped and given a later time. There's no such copy while the
// file is still listed, or one with its very time, however much a later file is like it.
pub fn later_copy(
  file: Finished,
  listed: [LogFile],
  done: Set<Version>,
  files: LogFiles,
  edit opener: Opener,
) -> LogFile? {
  text = try file.fingerprint()
  gzipped = listed.filter(other => other.is_gzipped and not done.has(other.version()))
  if listed.any(other => other.version() == file.version()) { return none }
  if gzipped.any(other => other.stat.modified == file.modified()) { return none }
  gzipped.first_where(other => {
    other.stat.modified > file.modified() and opener.fingerprint(files, other) == text
  })
}
