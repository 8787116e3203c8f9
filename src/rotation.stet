// Finds the files that a log has been rotated to, and puts them in order.
import file_details
import io
import system { FileTime }
import ./log_names { Names, is_compressed }

// A log's current file, and its earlier ones, which are beside it.
pub data LogFiles { folder: Path, names: Names }

// A rotated file that's been compressed. These are never read.
pub data Compressed { name: Text, modified: FileTime }

// A file as it was at one moment, whatever it's renamed to.
pub data Version { inode: Int, modified: FileTime, size: Int }

pub fn Version.of(stat: io.Stat) -> Version {
  Version { inode: stat.inode, modified: stat.modified, size: stat.size }
}

pub fn LogFiles.path(self, name: Str) -> Path { "{@folder}/{name}" }

// Lists the rotated files, oldest first, and then the current one. Empty files are left out, since
// the service may still be writing to the one before.
pub fn LogFiles.in_order(self) -> List<io.Entry> {
  // This comes first, so that a rotation in the meantime can't leave out a file before it.
  current = @entry_with_bytes(@names.file)
  var files = @rotated()
  if current is some(file) { files.push(file) }
  files
}

pub fn LogFiles.rotated(self) -> List<io.Entry> {
  var files = List<io.Entry>()
  for name in io.list_names(@folder) {
    if is_compressed(name) or not @names.is_rotated(name) { continue }
    if @entry_with_bytes(name) is some(file) { files.push(file) }
  }

  // If two have the same time, the one with the higher number is older.
  files.sort_by(file => (file.stat.modified, ~(file.name.cut_last('.').1?.to_u64() else 0)))
  files
}

fn LogFiles.entry_with_bytes(self, name: Str) -> io.Entry? {
  stat = try io.stat(@path(name))
  if stat.kind is :file and stat.size > 0 { io.Entry { name, stat } } else { none }
}

// Returns the files beside this log that have this inode, under a name that none of the logs has.
pub fn LogFiles.strays(self, inode: Int, all_logs: [LogFiles]) -> List<io.Entry> {
  io.list(@folder).filter(entry => {
    entry.stat.inode == inode
      and entry.stat.kind is :file
      and not all_logs.any(
        log => log.names.has(entry.name) and io.is_same_file(log.folder, @folder)
      )
  })
}

pub fn LogFiles.is_current(self, inode: Int) -> Bool { io.stat(@path(@names.file))?.inode == inode }

// Returns the file that comes after the one with this inode, whose turn was at this time. It goes
// by the time alone if that file is gone or has been written since.
pub fn LogFiles.file_after(self, inode: Int?, turn: FileTime, done: [Version]) -> io.Entry? {
  files = @in_order()
  own_place = files.find_last_where(file => inode == file.stat.inode and file.stat.modified == turn)
  for place, file in files {
    if inode == file.stat.inode { continue }
    is_later = if own_place is some(own) { place > own } else { file.stat.modified >= turn }
    if file.name == @names.file or (is_later and not done.has(Version.of(file.stat))) {
      return file
    }
  }

  none
}

pub fn LogFiles.compressed(self) -> List<Compressed> {
  var names = List<Text>(), files = List<Compressed>()
  loop {
    // It lists them until two lists agree, so that a rotation in the meantime can't hide one.
    listed = io.list_names(@folder).filter(name => is_compressed(name) and @names.is_rotated(name))
    if listed == names { return files }
    names = listed
    files = names.filter_map(name => @compressed_file(name))
  }
}

// A link goes by its own time, since following one may fail, and that would hold up shipping.
fn LogFiles.compressed_file(self, name: Str) -> Compressed? {
  file = try file_details.metadata(@path(name), follow: false)
  if file.kind is :folder { none } else { Compressed { name, modified: file.modified } }
}
