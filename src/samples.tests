import system { FileTime }
import ./assembler { Entry, Point }
import ./fingerprint { Fingerprint }
import ./folding { Run }
import ./mark { Mark }
import ./positions { Position }
import ./rotation { Version }

pub fn position_at(offset: Size, text_size: Size = 1000) -> Position {
  version = Version { inode: 1, modified: FileTime.from_seconds(0), disk_size: text_size }
  file = Mark.new(version, is_gzipped: false, start: 0, read: Fingerprint { text_size })
  Position { point: Point { offset }, file: Frozen.of(file) }
}

pub fn run_at(offset: Size, text: Str) -> Run {
  entry = Entry { start: Point { offset }, end: offset + text.size, text, is_continued: false }
  Run { entry, count: 1 }
}
