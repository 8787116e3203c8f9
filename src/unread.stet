// Keeps the bytes that a source has been given and has yet to read, and skips their padding.
//
// Padding is the NULs and byte-order marks at the start of a line or a file. A service that doesn't
// append leaves NULs there after a truncation. It's never read, but offsets count it.
import ./source_spec { Stream, after_padding }

const byte_order_mark = "\u{feff}"

pub type Unread {
  pub readonly offset: Size,  // how far the source has read
  // Between reads, these are bytes that mean nothing until more arrive: the start of a line that's
  // too short to classify, part of a character, or a CR.
  pub readonly bytes: List<u8> = [],
  // Where a file begins among them, if that's in the middle of a line and more padding may come.
  pub readonly file_start: Size? = none,
  // The size of the padding that has been taken out of them, and that `offset` has yet to pass.
  removed: Size = 0,
  // all that has been read, with a line break where a file ends one
  pub readonly stream: ProofOnly<Stream>,
}
  claim if @file_start is some(start) { start <= @bytes.size }

// All that it has been given, less the padding that it has removed at the starts of files.
pub spec fn Unread.given(self) -> [u8] { @stream.bytes + @bytes }

pub spec fn Unread.given_size(self) -> Int { @offset + @bytes.size + @removed }

pub fn Unread.new(offset: Size, stream: ProofOnly<Stream>) -> Unread { Unread { offset, stream } }

// Whether these bytes may yet turn out to be padding, when more come.
pub fn may_be_padding(bytes: [u8]) -> Bool { byte_order_mark.bytes.starts_with(bytes) }

// Returns the size of all the padding that the bytes begin with.
fn padding_size(bytes: [u8]) -> Size {
  claim result <= bytes.size and bytes[result..] == after_padding(bytes)

  var size = 0
  loop {
    match bytes[size..] {
      [0, ..] => size += 1
      [0xef, 0xbb, 0xbf, ..] => size += byte_order_mark.size
      else => return size
    }
  }
}

// Says that the next bytes begin a file, in the middle of a line.
pub fn Unread.begin_file(edit self) { @file_start = @bytes.size }

// Adds the bytes, less any padding at a file's start. That's removed to join the line's two halves.
pub fn Unread.add(edit self, more: [u8]) {
  @bytes.extend(more)
  start = copy (@file_start else return)
  size = padding_size(@bytes[start..])
  @bytes.remove_range(start, start + size)
  @removed += size
  if not may_be_padding(@bytes[start..]) { @end_padding() }
}

// Says that the file has no more padding, so that what follows can be read.
pub fn Unread.end_padding(edit self) {
  // If no bytes wait ahead of it, it's passed now, so that an entry's start is after it.
  if @file_start.take() == 0 { @pass([]) }
}

// Hands over the bytes, to be passed or put back. Returns none while more padding may come, since a
// restart from inside that wouldn't know to skip the rest.
pub fn Unread.take_all(edit self) -> List<u8>? {
  if @file_start is none { replace(edit @bytes, []) } else { none }
}

// Moves the offset past bytes that have been read, and past any padding that was among them.
pub fn Unread.pass(edit self, bytes: [u8]) {
  @offset += bytes.size + replace(edit @removed, 0)
  @stream = proof_only(@stream.plus(bytes))
}

// Passes the padding at a line's start, and returns its size.
pub fn Unread.pass_padding(edit self, line: [u8]) -> Size {
  // That leaves the line at its start, and adds none of the source's bytes.
  claim if (old @stream).is_at_line_start() {
    @stream.is_at_line_start() and @stream.own_bytes() == (old @stream).own_bytes()
  }

  size = padding_size(line)
  proof if @stream.is_at_line_start() { source_spec.all_padding_adds_nothing(@stream, line, size) }
  if size > 0 { @pass(line[..size]) }
  size
}

// Keeps the bytes that can't be read yet.
pub fn Unread.put_back(edit self, rest: [u8]) { @bytes.extend(rest) }

// Records for the proofs that a file's end has ended the line.
pub fn Unread.end_line(edit self) { @stream = proof_only(@stream.plus(['\n'])) }
