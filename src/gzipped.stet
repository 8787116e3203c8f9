// Reads the text of a gzipped file, a piece at a time and only into memory.
import gzip
import io
import system
import tasks
import ./fingerprint { Fingerprint, checked_from }

const piece_bytes = 64 << 10

// A file that's cut off counts as damaged once it has been still for this long.
const patience = 5s
const poll_interval = 200ms

pub type Unpacker {
  pub readonly file: io.File,
  file_offset: Size = 0,
  decompressor: gzip.Decompressor,
  window: List<u8> = [],  // the latest of the text, with enough for a fingerprint
  window_start: Size = 0,
}

fn new_decompressor() -> gzip.Decompressor { gzip.Decompressor.new(:gzip, system.no_limit) }

pub fn Unpacker.new(take file: io.File) -> Unpacker {
  Unpacker { file, decompressor: new_decompressor() }
}

// Returns fewer bytes only at the text's end, or where the file is cut off or damaged. A checksum
// comes last, so only `check` can vouch for them. To go back, it has to start again.
pub fn Unpacker.read(edit self, at: Size, size: Size) -> List<u8> {
  claim if succeeds { result.size <= size }

  if at < @window_start { @rewind() }
  while @unpacked_size() < at + size {
    has_more = @unpack_more(keep_from: at) catch gzip.Error(_) { false }
    if not has_more { break }
  }

  @window[min(at - @window_start, @window.size)..].first_items(size)
}

pub fn Unpacker.fingerprint_at(edit self, size: Size) -> Fingerprint? {
  from = checked_from(size)
  bytes = @read(from, size - from)
  if bytes.size == size - from { Fingerprint.of(size, bytes) } else { none }
}

fn Unpacker.rewind(edit self) {
  @file_offset = 0
  @decompressor = new_decompressor()
  @window.clear()
  @window_start = 0
}

fn Unpacker.unpacked_size(self) -> Size { @window_start + @window.size }

// Adds a piece to the window. Returns false once it has used all that the file has so far.
fn Unpacker.unpack_more(edit self, keep_from: Size) -> Bool {
  passed = min(keep_from - @window_start, checked_from(@window.size))
  @window.remove_range(0, passed)
  @window_start += passed
  loop {
    if not tasks.yield_now() { fail @file.error(:canceled) }
    piece = @decompressor.read(piece_bytes)
    @window.extend(piece)
    if not piece.is_empty() { return true }
    @decompressor.push(@file.next_at(edit @file_offset) else return false)
  }
}

// Unpacks the rest of the file, and returns its text's fingerprint, or none if it's damaged. One
// that's cut off may still be being written, so this waits for more of it.
pub fn Unpacker.check(edit self, still_since: MonotonicTime) -> Fingerprint? {
  claim if succeeds and result is not none { gzip.Decompressor.finish returned _ }

  var stat = @file.stat(), deadline = still_since + patience
  loop {
    {
      while @unpack_more(keep_from: @unpacked_size()) {}
      @decompressor.finish()
      return Fingerprint.of(@unpacked_size(), @window)
    } catch gzip.Error(reason) {
      if reason is not :truncated { return none }
    }

    was = replace(edit stat, @file.stat())
    if stat != was { deadline = Clock.monotonic() + patience }
    if Clock.monotonic() >= deadline { return none }
    if tasks.sleep(poll_interval) is not :woke { fail @file.error(:canceled) }
  }
}
