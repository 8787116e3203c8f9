// Reads the text of a log's file in the same way, whether it's plain or gzipped.
import io
import ./fingerprint { Fingerprint, checked_from }
import ./gzipped { Unpacker }
import ./rotation { Changed, LogFile, LogFiles, Version }

pub type Contents = plain(io.File) | gzipped(Verified)

// A gzipped file that was found to unpack whole. Only an Opener can make one.
pub type Verified { unpacker: Unpacker, version: Version, whole: Fingerprint }

pub data Piece {
  bytes: List<u8>,
  end: Fingerprint,  // of the text as far as their end
  stat: io.Stat,
  text_size: Int,
}

// Returns none if the file has been rewritten since `known` was read.
pub fn Contents.read(edit self, at: Size, max_bytes: Size, known: Fingerprint) -> Piece? {
  match edit self {
    :plain(file) => read_plain(file, at, max_bytes, known)
    :gzipped(file) => file.read(at, max_bytes)
  }
}

fn read_plain(file: io.File, at: Size, max_bytes: Size, known: Fingerprint) -> Piece? {
  stat = file.stat()
  overlap = at - checked_from(at)  // These are read again, for the next checksum.
  var bytes = List.filled(overlap + (stat.size - at).clamp(0, max_bytes), u8(0))
  size = file.read_at(at - overlap, edit bytes) - overlap

  // This test comes after the read, so that it vouches for what was read.
  if size < 0 or not begins_with(file, known) { return none }
  bytes.truncate(overlap + size)
  end = Fingerprint.of(at + size, bytes)
  Piece { bytes: bytes.split_off(overlap), end, stat, text_size: stat.size }
}

fn Verified.read(edit self, at: Size, max_bytes: Size) -> Piece? {
  var bytes = List<u8>(), end = @whole
  if at < @whole.text_size {
    (from, to) = (checked_from(at), min(at + max_bytes, @whole.text_size))
    var unpacked = @unpacker.read(from, to - from)
    if unpacked.size < to - from { return none }
    end = Fingerprint.of(to, unpacked)
    bytes = unpacked.split_off(at - from)
  }

  stat = @unpacker.file.stat()
  if Version.of(stat) == @version {
    Piece { bytes, end, stat, text_size: @whole.text_size }
  } else {
    none
  }
}

pub fn begins_with(file: io.File, start: Fingerprint) -> Bool {
  fingerprint_at(file, start.text_size) == start
}

fn fingerprint_at(file: io.File, size: Size) -> Fingerprint? {
  from = checked_from(size)
  Fingerprint.of(size, try file.read_exact(from, size - from))
}

type Verdict = unchecked(since: MonotonicTime) | whole(Fingerprint) | damaged

// Opens a log's files. It remembers which gzipped ones are whole, so that each is checked once.
pub type Opener { verdicts: Map<Version, Verdict> = Map() }

pub fn Opener.new() -> Opener { Opener {} }

// Notes when each gzipped file was first seen as it is now, and forgets those that have gone.
pub fn Opener.note(edit self, listed: [LogFile]) {
  unchecked = Verdict.unchecked(Clock.monotonic())
  @verdicts = Map.of(listed.filter(file => file.is_gzipped), file => {
    (file.version(), @verdicts.get(file.version()) else unchecked)
  })
}

// Takes an earlier run's word for it.
pub fn Opener.trust(edit self, version: Version, whole: Fingerprint) {
  @verdicts[version] = :whole(whole)
}

pub fn Opener.forget(edit self, version: Version) { _ = @verdicts.swap_remove(version) }

// Returns none if the file's text doesn't begin with `start`, or if it's damaged.
pub fn Opener.open(edit self, files: LogFiles, file: LogFile, start: Fingerprint) -> Contents? {
  verdict = @verdicts.get(file.version()) else :unchecked(Clock.monotonic())
  if file.stat.kind is not :file or (file.is_gzipped and verdict is :damaged) { return none }
  opened = files.open(file)
  if not file.is_gzipped {
    return if begins_with(opened, start) { :plain(opened) } else { none }
  }

  // The start is compared first, since that usually takes far less unpacking.
  var unpacker = Unpacker.new(opened)
  if verdict != :whole(start) and unpacker.fingerprint_at(start.text_size) != start { return none }
  whole = match verdict {
    :unchecked(since) => try @check(files, file, edit unpacker, since)
    :whole(known) => known
    :damaged => return none
  }

  :gzipped(Verified { unpacker, version: file.version(), whole })
}

fn Opener.check(
  edit self,
  files: LogFiles,
  file: LogFile,
  edit unpacker: Unpacker,
  still_since: MonotonicTime,
) -> Fingerprint? {
  found = unpacker.check(still_since)
  if Version.of(unpacker.file.stat()) != file.version() { fail Changed {} }
  @verdicts[file.version()] = if found is some(whole) { :whole(whole) } else { :damaged }

  // That may have taken long, and a file that was cut off may have been replaced.
  if io.stat(files.path(file.name))?.inode != file.stat.inode { fail Changed {} }
  found
}

// Returns the fingerprint of all the text that the file had when it was listed, or none if it's
// damaged.
pub fn Opener.fingerprint(edit self, files: LogFiles, file: LogFile) -> Fingerprint? {
  if @verdicts.get(file.version()) is some(:whole(known)) { return known }
  match try @open(files, file, Fingerprint {}) {
    :plain(opened) => fingerprint_at(opened, file.stat.size) else fail Changed {}
    :gzipped(opened) => opened.whole
  }
}
