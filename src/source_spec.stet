// Which bytes of a stream belong to a source. This goes by the stream alone, and knows nothing of
// reads or entries.

// `first_line` stands for the part of the first line that came before `bytes`, as it may after a
// restart. It's none if that line is another source's.
pub spec data Stream { tag: List<u8>, first_line: List<u8>?, bytes: List<u8> }

pub spec fn Stream.plus(self, more: [u8]) -> Stream { Stream { ..self, bytes: @bytes + more } }

// What has come since the last line break.
pub spec fn Stream.last_line(self) -> List<u8>? {
  decreases @bytes.size

  last = @bytes.last() else return @first_line
  if last == '\n' { return [] }
  (try Stream { ..self, bytes: @bytes[..@bytes.size - 1] }.last_line()) + [last]
}

pub spec fn Stream.is_in_own_line(self) -> Bool {
  @last_line() is some(line) and line.starts_with(@tag)
}

// Each byte that comes after the tag, in a line that begins with the tag, other than CR and LF.
pub spec fn Stream.own_bytes(self) -> [u8] {
  decreases @bytes.size

  last = @bytes.last() else return []
  before = Stream { ..self, bytes: @bytes[..@bytes.size - 1] }
  before.own_bytes() + if before.is_in_own_line() { without_breaks([last]) } else { [] }
}

pub spec fn without_breaks(text: [u8]) -> [u8] { text.filter(byte => byte is not '\r' | '\n') }

// What more of the last line adds to the source's bytes.
pub spec fn Stream.own_part(self, more: [u8]) -> [u8] {
  line = @last_line() else return []
  if (line + more).starts_with(@tag) {
    without_breaks(more[max(0, @tag.size - line.size)..])
  } else {
    []
  }
}

pub proof fn line_grows(stream: Stream, more: [u8]) {
  require not more.has('\n')
  claim if stream.last_line() is some(line) {
    stream.plus(more).last_line() == line + more
  } else {
    stream.plus(more).last_line() is none
  }

  claim stream.plus(more).own_bytes() == stream.own_bytes() + stream.own_part(more)

  if more.last() is some(last) {
    less = more[..more.size - 1]
    line_grows(stream, less)
    prove (stream.bytes + more)[..stream.bytes.size + less.size] == stream.bytes + less
    if stream.last_line() is some(line) and (line + less).starts_with(stream.tag) {
      prove (line + more).starts_with(stream.tag)
    }
  }
}
