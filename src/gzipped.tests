import system { FakeDisk }

with Fs, Disk, FileInfo, FileControl = FakeDisk.new()

fn unpacker_of(packed: [u8]) -> Unpacker {
  io.save("a.gz", packed)
  Unpacker.new(io.open("a.gz"))
}

fn checked(packed: [u8]) -> Fingerprint? {
  var unpacker = unpacker_of(packed)
  unpacker.check(Clock.monotonic())
}

type Offset = Int where 0 <= it <= 200_000
type Reads = List<(Offset, Offset)> where it.size <= 5

test "reads in any order give the text of all the members, and keep little of it" (reads: Reads) {
  text = List.filled_by(30_000, number => "{number} ").join("")
  var unpacker =
    unpacker_of(gzip.compress(text[..70_000]) + gzip.compress("") + gzip.compress(text[70_000..]))
  for (at, size) in reads {
    expect unpacker.read(at, size) == text.bytes[min(at, text.size)..].first_items(size)
  }

  expect unpacker.check(Clock.monotonic()) == Fingerprint.of(text.size, text)
  expect unpacker.read(text.size - 6, 100) == "29999 ".bytes and unpacker.window.size <= piece_bytes
}

test "a file that isn't gzip, has a wrong checksum or has more after it is damaged at once" {
  good = gzip.compress("one\n")
  var wrong = copy good
  wrong[good.size - each(1, 5)] ^= 1
  began = Clock.monotonic()
  for packed in [concat(["plain text\n"]), wrong, good + wrong, concat([good, "more"])] {
    expect checked(packed) is none
  }

  expect checked(good + [0, 0]) == Fingerprint.of(4, "one\n")
  expect Clock.monotonic() - began < 1s
}

test "a file that's cut off anywhere is damaged after five seconds" {
  good = gzip.compress("one\n")
  began = Clock.monotonic()
  expect checked(good[..each(0..good.size)]) is none
  expect 5s <= Clock.monotonic() - began < 6s
}

test "a check waits for as long as the file keeps growing" {
  good = gzip.compress("one\n")
  var unpacker = unpacker_of("")
  (found, _) = tasks.all(
    () => unpacker.check(Clock.monotonic()),
    () => for byte in good {
      _ = tasks.sleep(4s)
      io.open_to_write("a.gz").add([byte])
    },
  )
  expect found == Fingerprint.of(4, "one\n")
}
