import format { Flat }
import system { FileTime }
import ./assembler { Entry, Point }
import ./fingerprint { Fingerprint }
import ./folding { Run }
import ./positions { Position }
import ./tail { Mark }

pub fn position_at(offset: Size, text_size: Size = 1000) -> Position {
  file = Mark {
    inode: 1,
    modified: FileTime.from_seconds(0),
    start: 0,
    read: Flat(Fingerprint { text_size }),
  }

  Position { point: Point { offset }, file: Frozen.of(file) }
}

pub fn run_at(offset: Size, text: Str) -> Run {
  entry = Entry { start: Point { offset }, end: offset + text.size, text, is_continued: false }
  Run { entry, count: 1 }
}
