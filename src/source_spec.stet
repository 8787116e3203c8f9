// Which bytes of a stream belong to a source. This goes by the stream alone, and knows nothing of
// reads or entries.

// `first_line` stands for the part of the first line that came before `bytes`, as it may after a
// restart. It's none if that line is another source's.
pub spec data Stream { tag: List<u8>, first_line: List<u8>?, bytes: List<u8> }

pub spec fn Stream.plus(self, more: [u8]) -> Stream { Stream { ..self, bytes: @bytes + more } }

pub spec fn byte_order_mark() -> [u8] { [0xef, 0xbb, 0xbf] }

pub spec fn is_padding(bytes: [u8]) -> Bool { bytes == [0] or bytes == byte_order_mark() }

pub spec fn after_padding(bytes: [u8]) -> [u8] {
  claim result.size <= bytes.size
  claim not result.starts_with([0]) and not result.starts_with(byte_order_mark())

  if bytes.starts_with([0]) { return after_padding(bytes[1..]) }
  if bytes.starts_with(byte_order_mark()) { after_padding(bytes[3..]) } else { bytes }
}

// Whatever comes next, none of this line is padding.
pub spec fn has_begun(line: [u8]) -> Bool {
  line != [0] and not byte_order_mark().starts_with(line)
}

// What has come since the last line break, without the padding at its start.
pub spec fn Stream.last_line(self) -> List<u8>? {
  decreases @bytes.size

  last = @bytes.last() else return @first_line
  if last == '\n' { return [] }
  line = (try Stream { ..self, bytes: @bytes[..@bytes.size - 1] }.last_line()) + [last]
  if is_padding(line) { [] } else { line }
}

pub spec fn Stream.is_at_line_start(self) -> Bool { @last_line() is some(line) and line.size == 0 }

// Each byte that comes after the tag, in a line that begins with the tag, other than CR and LF.
pub spec fn Stream.own_bytes(self) -> [u8] { @own_in_ended_lines() + @own_in_last_line() }

pub spec fn Stream.own_in_ended_lines(self) -> [u8] {
  decreases @bytes.size

  last = @bytes.last() else return []
  before = Stream { ..self, bytes: @bytes[..@bytes.size - 1] }
  if last == '\n' {
    before.own_in_ended_lines() + before.own_in_last_line()
  } else {
    before.own_in_ended_lines()
  }
}

pub spec fn Stream.own_in_last_line(self) -> [u8] {
  line = @last_line() else return []
  if line.starts_with(@tag) { without_breaks(line[@tag.size..]) } else { [] }
}

pub spec fn without_breaks(text: [u8]) -> [u8] { text.filter(byte => byte is not '\r' | '\n') }

// What more of the last line adds to the source's bytes.
pub spec fn Stream.own_part(self, more: [u8]) -> [u8] {
  line = @last_line() else return []
  if (line + more).starts_with(@tag) {
    without_breaks(more[max(0, @tag.size - line.size)..])
  } else {
    []
  }
}

// None of `more` would be padding, if it came next.
pub spec fn Stream.keeps(self, more: [u8]) -> Bool {
  line = @last_line() else return true
  has_begun(line)
    or (line.size == 0 and not more.starts_with([0]) and not more.starts_with(byte_order_mark()))
}

pub proof fn line_grows(stream: Stream, more: [u8]) {
  require not more.has('\n') and stream.keeps(more)
  claim if stream.last_line() is some(line) {
    stream.plus(more).last_line() == line + more
  } else {
    stream.plus(more).last_line() is none
  }

  claim stream.plus(more).own_bytes() == stream.own_bytes() + stream.own_part(more)

  keeps_every_byte(stream, more)
  size = stream.tag.size
  if stream.last_line() is some(line) and line.size >= size {
    prove (line + more)[size..] == line[size..] + more
  }
}

proof fn keeps_every_byte(stream: Stream, more: [u8]) {
  require not more.has('\n') and stream.keeps(more)
  claim if stream.last_line() is some(line) {
    stream.plus(more).last_line() == line + more
  } else {
    stream.plus(more).last_line() is none
  }

  claim stream.plus(more).own_in_ended_lines() == stream.own_in_ended_lines()

  if more.last() is some(last) {
    less = more[..more.size - 1]
    keeps_every_byte(stream, less)
  }
}

// Padding leaves a line at its start, and adds none of the source's bytes.
pub proof fn padding_adds_nothing(stream: Stream, padding: [u8]) {
  require stream.last_line() is some(line) and line.size == 0
  require is_padding(padding)
  claim stream.plus(padding).last_line() is some(line) and line.size == 0
  claim stream.plus(padding).own_bytes() == stream.own_bytes()
}

// The same goes for all the padding that a line begins with.
pub proof fn all_padding_adds_nothing(stream: Stream, line: [u8], size: Size) {
  require stream.is_at_line_start() and size == line.size - after_padding(line).size
  claim stream.plus(line[..size]).is_at_line_start()
  claim stream.plus(line[..size]).own_bytes() == stream.own_bytes()
  decreases line.size

  if size > 0 {
    first = if line.starts_with([0]) { 1 } else { 3 }
    padding_adds_nothing(stream, line[..first])
    all_padding_adds_nothing(stream.plus(line[..first]), line[first..], size - first)
  }
}

// A line's end adds none either, and starts another line if it has an LF.
pub proof fn ending_adds_nothing(stream: Stream, ending: [u8]) {
  require ending == ['\r'] or ending == ['\n'] or ending == ['\r', '\n']
  claim stream.plus(ending).own_bytes() == stream.own_bytes()
  claim if ending.has('\n') {
    stream.plus(ending).last_line() is some(line) and line.size == 0
  }

  less = ending[..ending.size - 1]
  prove (stream.bytes + ending)[..stream.bytes.size + less.size] == stream.bytes + less
  if less.size > 0 { ending_adds_nothing(stream, less) }
}
