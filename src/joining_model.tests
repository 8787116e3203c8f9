// Draws rules and logs for the assembler's tests, and has a model of joining, which sees the whole
// log.
import random
import ./line_rules { Rules }
import ./mask { Masker }

// The logs' lines are made of `pieces`. `fits` lists their bytes that may come at each place.
pub table Beginning | pattern: Str | fits: Str {
  space             | " "          | " "
  tab               | "\t"         | "\t"
  digit             | "%d"         | "19"
  two_digits        | "%d%d"       | "19,19"
  letter            | "%a"         | "adpinPINT"
  letter_digit      | "%a %d"      | "adpinPINT, ,19"
  percent           | "%%d"        | "%,d"
  word              | "add"        | "a,d,d"
}

pub table DrawnTag | text: Str {
  untagged         | ""
  letter           | "a"
  bar              | "a| "
  accent           | "é|"
}

pub type Beginnings = List<Beginning> where it.size <= 3

pub data DrawnRules {
  tag: DrawnTag,
  starts: Beginnings,
  continues: Beginnings,
  backslash: Bool,
  omit: Beginnings,
}

pub fn DrawnRules.without_omit(self) -> DrawnRules { DrawnRules { ..self, omit: [] } }

pub fn DrawnRules.rules(self) -> Rules {
  Rules {
    tag: @tag.text,
    starts: @starts.map(beginning => beginning.pattern),
    continues: @continues.map(beginning => beginning.pattern),
    backslash: @backslash,
    omit: @omit.map(beginning => beginning.pattern),
  }
}

const pieces: List<Text> = [
  " ",
  "\t",
  "1",
  "19",
  "a",
  "a 1",
  "add",
  "%",
  "%d",
  "\\",
  "\r",
  "é",
  "😀",
  "a| ",
  "é|",
  "pin=",
  "PIN: ",
  "pi",
  "n=",
  "'",
  "T(",
  ")",
  "\0",
  "\u{feff}",
]

pub fn draw_log(edit rng: random.Rng, tag: Str) -> List<u8> {
  var log = List<u8>()
  for _ in 0..rng.below(25) {
    while rng.below(4) == 0 { log.extend(["\0", "\u{feff}"][rng.below(2)]) }
    log.extend(if rng.below(3) > 0 { tag.bytes } else { tag.bytes[..rng.below(tag.size + 1)] })
    for _ in 0..rng.below(5) {
      piece = pieces[rng.below(pieces.size)].bytes
      log.extend(if rng.below(8) > 0 { piece } else { piece[..rng.below(piece.size)] })
    }

    log.extend(["\n", "\n", "\r\n", "\\\n"][rng.below(4)])
  }

  log
}

// A log that's cut into files anywhere, each of which may begin with padding.
pub data PaddedFiles {
  stream: List<u8> = [],
  starts: List<Int> = [],   // of the files after the first
  offsets: List<Int> = [],  // where each byte of the log is in the stream
}

pub fn draw_files(edit rng: random.Rng, log: [u8]) -> PaddedFiles {
  var files = PaddedFiles {}, file_start = 0
  for at, byte in log {
    // The log's own padding stays in the middle of a file.
    while at > 0 and byte is not 0 | 0xef and rng.below(5) == 0 {
      if files.stream.size > file_start { files.starts.push(files.stream.size) }
      file_start = files.stream.size
      for _ in 0..rng.below(4) { files.stream.extend(["\0", "\u{feff}"][rng.below(2)]) }
    }

    files.offsets.push(files.stream.size)
    files.stream.push(byte)
  }

  files
}

fn Beginning.begins(self, line: [u8]) -> Bool {
  places = @fits.split(',').list()
  line.size >= places.size and every at, place in places { place.bytes.has(line[at]) }
}

fn DrawnRules.joins(self, earlier: [u8], line: [u8]) -> Bool {
  line.is_empty()
    or (@backslash and earlier.ends_with("\\"))
    or @continues.any(beginning => beginning.begins(line))
    or not (@starts.is_empty() or @starts.any(beginning => beginning.begins(line)))
}

// `is_kept` has an item for each byte of `plain`.
pub data ModelEntry { start: Int, end: Int, plain: List<u8>, is_kept: List<Bool> }

pub fn DrawnRules.entries_in(self, log: [u8]) -> List<ModelEntry> {
  var entries = List<ModelEntry>(), end = 0
  while log[end..].cut('\n') is (written, some(_)) {
    var rest = written
    while (rest.strip_prefix("\0") else rest.strip_prefix("\u{feff}")) is some(less) { rest = less }
    start = end + written.size - rest.size
    end += written.size + 1
    line = (rest.strip_suffix("\r") else rest).strip_prefix(@tag.text) else continue
    is_kept = not @omit.any(beginning => beginning.begins(line))
    if edit entries.last() is some(entry) and @joins(entry.plain, line) {
      entry.plain.extend(concat(["\n", line]))
      entry.is_kept.grow_by(1 + line.size, is_kept)
      entry.end = end
    } else if not line.is_empty() {
      entries.push(ModelEntry { start, end, plain: line, is_kept: List.filled(line.size, is_kept) })
    }
  }

  entries.filter(entry => entry.is_kept[0])
}

// Each entry gets a new masker, which says what it would hide if nothing were omitted.
pub fn ModelEntry.shipped(self) -> Text {
  var masker = Masker.new(["pin"]), whole = List<u8>(), kept = List<u8?>()
  for at, byte in @plain {
    masker.feed([byte], edit whole)
    if @is_kept[at] {
      kept.push(if masker.memory().is_hiding { none } else { byte })
    }
  }

  if @is_kept.all(is_kept => is_kept) { return whole.utf8_lossy() }
  var text = List<u8>()
  for at, shown in kept {
    if shown is some(byte) {
      text.push(byte)
    } else if at == 0 or kept[at - 1] is not none {
      text.extend("***")
    }
  }

  text.utf8_lossy()
}
