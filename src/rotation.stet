// Finds the files that a log has been rotated to, and puts them in order.
import file_details
import io
import json { Json }
import system { FileTime }
import ./log_names { Names, is_compressed, is_gzipped, without_ending }

// A log's current file, and its earlier ones, which are beside it.
pub data LogFiles { folder: Path, names: Names }

// A file that's read in its turn, unless it's gzipped and turns out to be damaged.
pub data LogFile { name: Text, stat: io.Stat, is_gzipped: Bool = false }

// A file has been renamed, removed or rewritten since it was listed, so it takes another look.
pub data Changed {}

// A file on disk as it was at one moment, whatever it's renamed to. Its text has a Fingerprint.
pub data Version { inode: Int, modified: FileTime, disk_size: Int }

pub Version is Json { disk_size as "size" }

pub fn Version.of(stat: io.Stat) -> Version {
  Version { inode: stat.inode, modified: stat.modified, disk_size: stat.size }
}

pub fn LogFile.version(self) -> Version { Version.of(@stat) }

pub fn LogFiles.path(self, name: Str) -> Path { "{@folder}/{name}" }

pub fn LogFiles.open(self, file: LogFile) -> io.File {
  opened = io.open(@path(file.name)) catch io.Error { reason: :missing, .. } { fail Changed {} }
  if opened.stat().inode != file.stat.inode { fail Changed {} }
  opened
}

// Lists the rotated files, oldest first, and then the current one. Empty plain files are left out,
// since the service may still be writing to the one before.
pub fn LogFiles.in_order(self) -> List<LogFile> {
  // This comes first, so that a rotation in the meantime can't leave out a file before it.
  current = @plain_file(@names.file)
  var files = @rotated()
  if current is some(file) and file.stat.size > 0 { files.push(file) }
  files
}

pub fn LogFiles.rotated(self) -> List<LogFile> {
  var files = @list_rotated(name => not is_never_read(name), name => @rotated_file(name))
  files.sort_by(file => (file.stat.modified, @names.rank(file.name)))
  files
}

fn LogFiles.rotated_file(self, name: Str) -> LogFile? {
  if is_gzipped(name) {
    // Until the plain one is removed, this may still be being made from it.
    return if @plain_file(without_ending(name)) is none { @gzipped_file(name) } else { none }
  }

  file = try @plain_file(name)
  if file.stat.size > 0 { file } else { none }
}

fn is_never_read(name: Str) -> Bool { is_compressed(name) and not is_gzipped(name) }

pub fn LogFiles.is_named_before(self, file: LogFile, other: LogFile) -> Bool {
  @names.rank(file.name) < @names.rank(other.name)
}

// It lists the names until two lists agree, so that no file is hidden by being renamed or gzipped
// in the meantime.
fn LogFiles.list_rotated(
  self,
  is_wanted: fn(Str) -> Bool,
  look_up: fn(Str) -> LogFile? fails io.Error,
) -> List<LogFile> {
  var names = List<Text>(), files = List<LogFile>()
  loop {
    listed = io.list_names(@folder).filter(name => is_wanted(name) and @names.is_rotated(name))
    if listed == names { return files }
    names = listed
    files = names.filter_map(name => look_up(name))
  }
}

fn LogFiles.plain_file(self, name: Str) -> LogFile? {
  stat = try io.stat(@path(name))
  if stat.kind is :file { LogFile { name, stat } } else { none }
}

// A link that can't be followed stands for itself, so that it's named and doesn't hold up shipping.
fn LogFiles.gzipped_file(self, name: Str) -> LogFile? {
  var stat = try @own_stat(name)
  if stat.kind is :link and @link_target(name) is some(target) { stat = target }
  if stat.kind is :folder { none } else { LogFile { name, stat, is_gzipped: true } }
}

fn LogFiles.link_target(self, name: Str) -> io.Stat? {
  {
    // Following one that leaves the folder would be denied, with a notice on standard error.
    target = file_details.link_target(@path(name))
    if target.starts_with("/") or target.starts_with("../") { none } else { io.stat(@path(name)) }
  } catch io.Error { reason: :missing | :denied | :invalid, .. } {
    none
  }
}

// Doesn't follow a link.
fn LogFiles.own_stat(self, name: Str) -> io.Stat? {
  own = try file_details.metadata(@path(name), follow: false)
  io.Stat {
    kind: own.kind,
    size: own.size,
    modified: own.modified,
    device: own.device,
    inode: own.inode,
  }
}

// Returns the files beside this log that have this inode, under a name that none of the logs has.
pub fn LogFiles.strays(self, inode: Int, all_logs: [LogFiles]) -> List<LogFile> {
  io.list(@folder)
    .filter(entry => {
      entry.stat.inode == inode
        and entry.stat.kind is :file
        and not all_logs.any(
          log => log.names.has(entry.name) and io.is_same_file(log.folder, @folder)
        )
    })
    .map(entry => LogFile { name: entry.name, stat: entry.stat })
}

pub fn LogFiles.is_current(self, inode: Int) -> Bool { io.stat(@path(@names.file))?.inode == inode }

// Returns the files that come after the one with this inode, whose turn was at this time. It goes
// by the time alone if that file is gone or has been written since.
pub fn LogFiles.files_after(
  self,
  in_order: [LogFile],
  inode: Int?,
  turn: FileTime,
  done: Set<Version>,
) -> List<LogFile> {
  own_place =
    in_order.find_last_where(file => inode == file.stat.inode and file.stat.modified == turn)
  var later = List<LogFile>()
  for place, file in in_order {
    if inode == file.stat.inode { continue }
    is_later = if own_place is some(own) { place > own } else { file.stat.modified >= turn }
    if file.name == @names.file or (is_later and not done.has(file.version())) { later.push(file) }
  }

  later
}

// Lists the files that are compressed in a form that's never read. A link goes by its own time,
// since following one may fail, and that would hold up shipping.
pub fn LogFiles.compressed(self) -> List<LogFile> {
  @list_rotated(is_never_read, name => @compressed_file(name))
}

fn LogFiles.compressed_file(self, name: Str) -> LogFile? {
  stat = try @own_stat(name)
  if stat.kind is :folder { none } else { LogFile { name, stat } }
}
