import file_details
import gzip
import json
import random
import system { FakeDisk }
import ./log_names { Names }

with Fs, Disk, FileInfo, FileControl = FakeDisk.new()

fn logs() -> Frozen<List<LogFiles>> {
  Frozen.of([
    LogFiles { folder: "logs", names: Names { file: "a.log", patterns: ["a-*.log"] } },
    LogFiles { folder: "./logs", names: Names { file: "b.log" } },
    LogFiles { folder: "other", names: Names { file: "any other name" } },
  ])
}

fn write(name: Str, text: [u8]) {
  io.make_folders("logs")
  io.open_to_write("logs/{name}").add(text)
}

fn rename(from: Str, to: Str) { io.rename("logs/{from}", "logs/{to}") }
fn let_time_pass() { _ = tasks.sleep(1s) }  // Otherwise two writes may have the same time.
fn truncate() { io.open_to_write("logs/a.log").resize(0) }

// Reads all that there is, in small pieces.
fn Tail.rest(edit self, max_bytes: Size = 3) -> Text {
  var text = ""
  loop {
    match @read(max_bytes) {
      :bytes(bytes) => text.add(bytes.utf8_lossy())
      :moved_on(move) => {
        if move.is_lost { text.add("(gap)") }
        for file in move.passed_over { text.add("({file.name})") }
      }
      :caught_up => return text
    }
  }
}

fn Tail.restarted(self, offset: Size) -> Tail {
  Tail.resume(logs(), 0, @mark_at(offset) else panic("it's in the current file"), offset)
}

// A tail that has read "one ". Each test runs with it still open, and with it restarted.
fn after_one() -> Tail {
  write("a.log", "one ")
  var tail = Tail.new(logs(), 0)
  expect tail.rest() == "one "
  if each(false, true) { tail.restarted(4) } else { tail }
}

test "it follows a file that grows" {
  var tail = after_one()
  long = "0123456789".repeat(150)
  write("a.log", long)
  expect tail.rest() == long and tail.rest() == ""

  var earlier = tail.restarted(2)
  expect earlier.rest() == "e {long}"
}

test "a file may appear later, and older ones aren't read" {
  write("a.log.1", "old ")
  var tail = Tail.new(logs(), 0)
  expect tail.rest() fails io.Error { reason: :missing, .. }
  write("a.log", "one ")
  expect tail.rest() == "one "
}

test "a renamed file is read until the next one has bytes" {
  var tail = after_one()
  other_name = if tail.state is :open(_) { "any other name" } else { "a.log and any more" }
  name = each("a.log.1", "a.log-2027-01-06", other_name)
  rename("a.log", name)
  write("a.log", "")
  expect tail.rest() == ""
  write(name, "two ")
  write("a.log", "three")
  expect tail.rest() == "two three"
  expect tail.mark_at(7) is none

  var again = tail.restarted(9)
  expect again.rest() == "hree"
}

test "no file is skipped after several rotations" {
  write("a.log.11", "old ")
  var tail = after_one()
  write("a.log", "two ")
  rename("a.log", "a.log.10")
  write("a.log.9", "three ")
  write("a.log.8", "four ")
  let_time_pass()
  write("a.log.7.gz", "packed ")
  write("a.log", "five")
  expect tail.rest() == "two three four (a.log.7.gz)five"
}

test "a file that's copied and truncated is finished from the copy" {
  var tail = after_one()
  write("a.log", "two ")
  io.copy_file("logs/a.log", "logs/a.log.1")
  truncate()
  write("a.log", "three is longer")
  expect tail.rest() == "two three is longer"
}

test "a file that's copied and truncated before its first read is shipped from the copy" {
  var tail = after_one()
  rename("a.log", "a.log.2")
  write("a.log", "two ")
  expect tail.read(3) is :moved_on(_)
  io.copy_file("logs/a.log", "logs/a.log.1")
  truncate()
  write("a.log", "three")
  expect tail.rest() == "two three"
}

test "a file that's rewritten is read from its start, even if it's longer" {
  var tail = after_one()
  truncate()
  text = each("2", "two ", "two is longer")
  write("a.log", text)
  expect tail.rest() == "(gap){text}"
}

test "a removed file is finished if it's open, and otherwise leaves a gap" {
  var tail = after_one()
  was_open = tail.state is :open(_)
  write("a.log", "two ")
  io.remove("logs/a.log")
  write("a.log.1", "three ")
  write("a.log", "four")
  expect tail.rest() == if was_open { "two three four" } else { "(gap)three four" }
}

test "a file that was only out of sight is picked up where it was left" {
  var tail = after_one()
  io.rename("logs/a.log", "elsewhere")
  expect tail.rest() == ""
  io.rename("elsewhere", "logs/a.log")
  write("a.log", "two")
  expect tail.rest() == "two"
}

// A rename stands in for what a real disk does, which is to give a new file a removed one's inode.
test "another log's file isn't read, even if it has the marked inode and bytes" {
  var tail = after_one().restarted(4)
  name = each("b.log", "b.log.1")
  rename("a.log", name)
  write(name, "of b ")
  write("a.log", "two")
  expect tail.rest() == "(gap)two"
}

table NewName | text: Str   | is_like_log: Bool {
  numbered    | "a.log.1"   | true
  suffixed    | "a.log.old" | true
  longer      | "a.logs"    | true
  shorter     | "a.lo"      | false
  patterned   | "a-1.log"   | true
  same_stem   | "a-1.txt"   | false
  prefixed    | "old.a.log" | false
  unrelated   | "other.log" | false
}

test "only an open file or more than a KiB vouches for a name that's unlike the log's" {
  name = each(NewName.all)
  size = each(1, 1024, 1025)
  restarts = each(false, true)
  write("a.log", "x".repeat(size))
  var tail = Tail.new(logs(), 0)
  expect tail.rest(max_bytes: 500).size == size
  if restarts { tail = tail.restarted(size) }

  rename("a.log", name.text)
  write(name.text, " more ")
  write("a.log", "mine")
  is_followed = name.is_like_log or size > 1024 or not restarts
  expect tail.rest() == if is_followed { " more mine" } else { "(gap)mine" }
}

// Replaces the log with a file that has its time and is passed over, and returns that one's name.
// Each test runs with a damaged .gz, and with a form that's never read.
fn make_unreadable() -> Text {
  name: Text = each("a.log.1.gz", "a.log.1.xz")
  replace_file("a.log", name, "packed", keeps_time: true)
  name
}

test "a file that's made unreadable leaves a gap only if some of it wasn't read" {
  write("a.log", "one two ")
  var tail = Tail.new(logs(), 0)
  (read_size, resumed_at, expected) =
    each((8, 8, "three"), (8, 4, "(gap)three"), (4, 4, "(gap)three"))
  _ = tail.read(read_size)
  _ = make_unreadable()
  write("a.log", "three")
  var again = tail.restarted(resumed_at)
  expect again.rest() == expected
}

test "a file that grew before it was made unreadable is named" {
  var tail = after_one()
  was_open = tail.state is :open(_)
  let_time_pass()
  write("a.log", "two ")
  name = make_unreadable()
  write("a.log", "three")
  expect tail.rest() == if was_open { "two three" } else { "(gap)({name})three" }
}

test "only this log's compressed files are named, even if they're empty or can't be reached" {
  var tail = after_one()
  rename("a.log", "a.log.9")
  let_time_pass()
  for name in ["a.log.gz", "b.log.1.gz", "a.log.1.zip", "a.log.1.gz.gz"] { write(name, "packed") }
  io.make_folders("logs/a.log.2.gz")
  write("a.log-2027-01-06.zst", "")
  file_details.make_symlink("a.log.3.xz", "logs/a.log.3.xz")
  write("a.log", "two")
  expect tail.rest() == "(a.log-2027-01-06.zst)(a.log.3.xz)two"
}

fn write_at_time(name: Str, text: [u8], seconds: Int) {
  write(name, text)
  time = FileTime.from_seconds(seconds)
  file_details.set_times("logs/{name}", time, time)
}

// Reads all that there is, and restarts from a saved mark after each piece.
fn Tail.rest_with_restarts(edit self) -> Text {
  var text = ""
  loop {
    match @read(3) {
      :bytes(bytes) => text.add(bytes.utf8_lossy())
      :moved_on(move) => expect not move.leaves_gap()
      :caught_up => return text
    }

    saved = json.encode(@mark else panic("it has read something"))
    self = Tail.resume(logs(), 0, Frozen.of(json.decode<Mark>(saved)), @offset)
  }
}

// A file that's written after the last is rotated, and whether the tail then catches up.
data Period { length: Seconds, is_read: Bool }
type Seconds = Int where 1 <= it <= 3
type Periods = List<Period> where it.size <= 6
type LateTime = Int where 1 <= it <= 20

test "whenever the file being read gets a late write, each file is read once and in order" (
  periods: Periods,
  late_by: LateTime,
  restarts: Bool,
) {
  write_at_time("a.log.20", "old ", 99)
  write_at_time("a.log", "first ", 100)
  var tail = Tail.new(logs(), 0)
  var text = tail.rest(), expected = "first late ", now = 100
  rename("a.log", "a.log.10")
  write_at_time("a.log.10", "late ", 100 + late_by)
  for number, period in periods {
    if number > 0 { rename("a.log", "a.log.{10 - number}") }
    now += period.length
    write_at_time("a.log", "file {number} ", now)
    expected.add("file {number} ")
    if period.is_read {
      text.add(if restarts { tail.rest_with_restarts() } else { tail.rest() })
    }
  }

  expect text + tail.rest() == expected
}

// Ways to name rotated files. The # is a number that goes up or down by one with each rotation.
table Scheme       | written: Str                 | first: Int | step: Int {
  logrotate        | "a.log.#"                    | 12         | -1
  dashed_count     | "a.log-#"                    | 12         | -1
  long_count       | "a.log_#"                    | 1_000_002  | -1
  count_in_a_day   | "a.log.2027-01-06.#"         | 12         | -1
  count_after_date | "a.log.20270106.#"           | 12         | -1
  short_date       | "a.log.#"                    | 20270108   | 1
  unix_time        | "a.log-#"                    | 999999998  | 1
  nanoseconds      | "a.log.2027010712000000000#" | 8          | 1
  dashed_date      | "a.log-2027-1-#"             | 8          | 1
  dotted_date      | "a.log.2027.01.#"            | 8          | 1
  month            | "a.log.2027.#"               | 7          | 1
  hour             | "a.log.2027-01-06_#"         | 8          | 1
  time_of_day      | "a.log.20270106.#"           | 120008     | 1
  pattern          | "a-#.log"                    | 8          | 1
  dated_pattern    | "a-2027-01-06T12.#.log"      | 8          | 1
}

data TiedFile { is_later: Bool, is_gzipped: Bool }
type TiedFiles = List<TiedFile> where it.size <= 5

test "however files are named, and whichever have one time, each is read once and in order" (
  files: TiedFiles,
  restarts: Bool,
) {
  scheme = each(Scheme.all)
  write_at_time(scheme.written.replace("#", "{scheme.first - scheme.step}"), "old ", 100)
  write_at_time("a.log", "first ", 100)
  var tail = Tail.new(logs(), 0), expected = "", now = 100
  expect tail.rest() == "first "
  for number, file in files {
    name = scheme.written.replace("#", "{scheme.first + number * scheme.step}")
    rename("a.log", name)
    if file.is_gzipped { gzip_file(name) }
    if file.is_later { now += 1 }
    write_at_time("a.log", "file {number} ", now)
    expected.add("file {number} ")
  }

  if restarts { tail = tail.restarted(tail.offset) }
  expect (if restarts { tail.rest_with_restarts() } else { tail.rest() }) == expected
}

type Change = line | rename | copy_and_truncate | catch_up | restart
type Changes = List<Change> where it.size <= 30

// Each file begins with the banner. It gets a line of its own before it's rotated, since nothing
// could tell a copy of the banner alone from a backup.
test "files that begin alike are each read once and in order, however they're rotated" (
  changes: Changes,
  has_long_banner: Bool,
) {
  banner = "banner ".repeat(if has_long_banner { 200 } else { 1 })
  write("a.log.100", "{banner}old ")
  let_time_pass()
  write("a.log", banner)
  var tail = Tail.new(logs(), 0)
  var text = tail.rest(), expected = copy banner
  for number, change in changes {
    let_time_pass()
    if change is :line | :rename | :copy_and_truncate {
      write("a.log", "line {number} ")
      expected.add("line {number} ")
    }

    match change {
      :line => {}
      :rename => rename("a.log", "a.log.{99 - number}")
      :copy_and_truncate => {
        io.copy_file("logs/a.log", "logs/a.log.{99 - number}")
        truncate()
      }
      :catch_up => text.add(tail.rest())
      :restart => tail = tail.restarted(tail.offset)
    }

    if change is :rename | :copy_and_truncate {
      write("a.log", banner)
      expected.add(banner)
    }
  }

  expect text + tail.rest() == expected
}

type FileCount = Int where 1 <= it <= 40

test "it waits one grace for any number of rotated files" (count: FileCount) {
  var tail = after_one(), expected = ""
  for number in 0..count {
    rename("a.log", "a.log.{99 - number}")
    write("a.log", "file {number} ")
    expected.add("file {number} ")
  }

  began = Clock.monotonic()
  expect tail.rest() == expected
  expect rotation_grace <= Clock.monotonic() - began < rotation_grace * 2
}

test "a file that has been written since the last grace gets one of its own" {
  var tail = after_one()
  rename("a.log", "a.log.2")
  write("a.log.1", "two ")
  write("a.log", "three")
  expect tail.read(100) is :moved_on(_)
  write("a.log.1", "late ")
  began = Clock.monotonic()
  expect tail.rest() == "two late three"
  expect Clock.monotonic() - began >= rotation_grace
}

type AreDamaged = List<Bool> where it.size <= 4

// The last rotated file is left as it is, as logrotate's delaycompress does.
test "files that begin alike are each read whole or named, whichever are damaged" (
  are_damaged: AreDamaged,
  is_copied: Bool,
) {
  write_at_time("a.log", "banner ", 100)
  var first_run = Tail.new(logs(), 0)
  expect first_run.rest() == "banner "
  var tail = first_run.restarted(7), expected = ""
  for number, is_damaged in are_damaged + [false] {
    name = "a.log.{9 - number}"
    write("a.log", "line {number} ")
    if is_copied {
      io.copy_file("logs/a.log", "logs/{name}")
      truncate()
    } else {
      rename("a.log", name)
    }

    write_at_time("a.log", "banner ", 101 + number)
    write_at_time(name, "", 101 + number)
    if is_damaged {
      write_at_time("{name}.gz", "packed", 101 + number)
      io.remove("logs/{name}")
      expected.add(if number == 0 { "(gap)({name}.gz)" } else { "({name}.gz)" })
    } else {
      expected.add(if number == 0 { "line 0 " } else { "banner line {number} " })
    }
  }

  // A move names its files in the order of their names, so only the words are compared.
  expect sorted_words(tail.rest()) == sorted_words("{expected}banner ")
}

fn sorted_words(text: Str) -> List<Text> {
  text.replace(")", ") ").words().map(word => "{word}").sorted()
}

fn replace_file(from: Str, to: Str, bytes: [u8], keeps_time: Bool) {
  write(to, bytes)
  time = io.open("logs/{from}").stat().modified
  if keeps_time { file_details.set_times("logs/{to}", time, time) }
  io.remove("logs/{from}")
}

fn gzip_file(name: Str, keeps_time: Bool = true) {
  replace_file(name, "{name}.gz", gzip.compress(io.read("logs/{name}")), keeps_time)
}

test "a file that's gzipped while it's being read is finished once" {
  var tail = after_one()
  let_time_pass()
  write("a.log", "two ")
  rename("a.log", "a.log.1")
  gzip_file("a.log.1")
  write("a.log", "three")
  expect tail.rest() == "two three"
}

test "what a service writes to an open file after it's gzipped is read once" {
  write("a.log", "one ")
  var tail = Tail.new(logs(), 0)
  expect tail.rest() == "one "
  still_open = io.open_to_write("logs/a.log")
  rename("a.log", "a.log.1")
  gzip_file("a.log.1")
  let_time_pass()
  still_open.add("late ")
  write("a.log", "two")
  expect tail.rest() == "late two"
}

test "a gzipped file that's unpacked in place while it's being read is finished once" {
  var tail = after_one()
  rename("a.log", "a.log.2")
  write("a.log.1.gz", gzip.compress("two "))
  expect tail.read(3) is :moved_on(_) and tail.read(3) is :bytes(_)
  if each(false, true) { tail = tail.restarted(7) }
  replace_file("a.log.1.gz", "a.log.1", "two ", keeps_time: true)
  write("a.log", "three")
  expect tail.rest() == " three"
}

test "a gzipped file that's changed while it's being read is checked again" {
  var tail = after_one()
  rename("a.log", "a.log.2")
  write("a.log.1.gz", gzip.compress("two "))
  expect tail.read(3) is :moved_on(_) and tail.read(3) is :bytes(_)
  (added, expected) =
    each((gzip.compress("more "), " more three"), (concat(["junk"]), "(gap)(a.log.1.gz)three"))
  let_time_pass()
  write("a.log.1.gz", added)
  write("a.log", "three")
  expect tail.rest() == expected
}

test "a file isn't taken for a removed one that had its time and its size" {
  write_at_time("a.log.2", "old ", 100)
  write_at_time("a.log", "one ", 100)
  var tail = Tail.new(logs(), 0)
  expect tail.rest() == "one "
  io.remove("logs/a.log.2")
  rename("a.log", "a.log.2")
  write_at_time("a.log.1.gz", gzip.compress("two "), 100)
  expect tail.rest() == "two "
}

test "a gzipped file with no text doesn't hide the copy that follows it" {
  write_at_time("a.log", "one ", 100)
  var first_run = Tail.new(logs(), 0)
  expect first_run.rest() == "one "
  var tail = first_run.restarted(4)
  write_at_time("a.log.2.gz", gzip.compress(""), 100)
  write_at_time("a.log.1.gz", gzip.compress("one two "), 100)
  io.remove("logs/a.log")
  expect tail.rest() == "two "
}

test "a new file isn't taken for a gzipped one whose inode and text it has" {
  var tail = after_one().restarted(4)
  inode = io.open("logs/a.log").stat().inode
  if each(false, true) { let_time_pass() }
  rename("a.log", "a.log.1")
  gzip_file("a.log.1")
  write("a.log", "one two")
  expect io.open("logs/a.log").stat().inode == inode
  expect tail.rest() == "one two"
}

test "a file that's newer than the current one doesn't hide it once that's rotated" {
  write_at_time("a.log", "one ", 100)
  var tail = Tail.new(logs(), 0)
  expect tail.rest() == "one "
  rename("a.log", "a.log.4")
  write_at_time("a.log.3.gz", gzip.compress("two "), 400)
  write_at_time("a.log.2.gz", gzip.compress("three "), 500)
  write_at_time("a.log", "four ", 300)
  expect tail.read(3) is :moved_on(_)
  if each(false, true) { tail = tail.restarted(4) }
  rename("a.log", "a.log.1")
  write_at_time("a.log", "five", 600)
  expect tail.rest() == "two four three five"
}

test "the file being read keeps its place if it's gzipped after later ones were written" {
  var tail = after_one()
  (own, next) = each(
    ("a.log.2", "a.log.1"),
    ("a.log-2027-01-05", "a.log-2027-01-06"),
    ("a.log.20270105", "a.log.20270106"),
    ("a.log-2", "a.log-1"),
    ("a-9.log", "a-10.log"),
  )
  write("a.log", "two ")
  rename("a.log", own)
  write(next, "three ")
  write("a.log", "four")
  let_time_pass()
  gzip_file(own, keeps_time: false)
  expect tail.rest() == "two three four"
}

test "a later file that begins as a removed one did is shipped whole" {
  var tail = after_one().restarted(4)
  let_time_pass()
  write("a.log.2", "two ")
  write("a.log.1", "one three ")
  io.remove("logs/a.log")
  if each(false, true) { gzip_file("a.log.1") }
  expect tail.rest() == "(gap)two one three "
}

test "a late write to the previous file doesn't hide the copy of the one being read" {
  write("a.log.2", "old ")
  let_time_pass()
  var tail = after_one().restarted(4)
  let_time_pass()
  write("a.log.2", "late ")
  let_time_pass()
  write("a.log", "two ")
  rename("a.log", "a.log.1")
  gzip_file("a.log.1")
  expect tail.rest() == "two old late "
}

test "if all are gzipped with new times, only a file before the previous one comes again" {
  for (name, text) in [("a.log.3", "older "), ("a.log.2", "old ")] {
    write(name, text)
    let_time_pass()
  }

  var tail = after_one()
  write("a.log", "two ")
  rename("a.log", "a.log.1")
  for name in ["a.log.3", "a.log.2", "a.log.1"] {
    let_time_pass()
    gzip_file(name, keeps_time: false)
  }

  write("a.log", "three")
  expect tail.rest() == "two older three"
}

test "a file that's spoiled after its check is passed over, even if its time and size stay" {
  var tail = after_one()
  rename("a.log", "a.log.2")
  let_time_pass()
  write_at_time("a.log.1.gz", gzip.compress("two "), 4_000_000_000)
  write("a.log", "three")
  (text, _) = tasks.all(
    () => tail.rest(),
    () => {
      _ = tasks.sleep(rotation_grace / 2)
      io.open_to_write("logs/a.log.1.gz").write_at(0, "junk")
      write_at_time("a.log.1.gz", "", 4_000_000_000)
    },
  )

  expect text == "(a.log.1.gz)three"
}

test "a new source doesn't ship the file before its first, even if that's gzipped later" {
  first = each("", "banner ")
  write("a.log.1", "banner old ")
  let_time_pass()
  write("a.log", first)
  var tail = Tail.new(logs(), 0)
  expect tail.rest() == first
  if each(false, true) { tail = tail.restarted(first.size) }
  let_time_pass()
  gzip_file("a.log.1", keeps_time: false)
  let_time_pass()
  write("a.log", "one ")
  expect tail.rest() == "one "
}

type Delays = List<Delay> where it.size <= 8
type Delay = at_once | after_a_write | after_a_read | at_next_rotation | never_gzipped

// The source catches up between one rotation and the next. Files are often just like each other.
test "however soon a service gzips a file with a new time, every byte is read once and in order" (
  delays: Delays,
  lines: u8,
  restarts: u8,
) {
  write("a.log", "banner ")
  var tail = Tail.new(logs(), 0)
  var read = tail.rest(), written = "banner ", waiting: Text? = none
  for number, delay in delays {
    name = "a.log.{20 - number}"
    for moment in Delay.all {
      let_time_pass()
      if moment is :at_once {
        if waiting.take() is some(earlier) { gzip_file(earlier, keeps_time: false) }
        if (lines >> number) & 1 == 1 {
          write("a.log", "line ")
          written.add("line ")
        }

        rename("a.log", name)
      } else if moment is :after_a_write {
        write("a.log", "banner ")
        written.add("banner ")
      } else if moment is :after_a_read {
        if (restarts >> number) & 1 == 1 { tail = tail.restarted(tail.offset) }
        read.add(tail.rest())
      }

      if moment == delay and delay is :at_once | :after_a_write | :after_a_read {
        gzip_file(name, keeps_time: false)
      }
    }

    if delay is :at_next_rotation { waiting = name }
  }

  expect read + tail.rest() == written
}

test "a gzipped file may be a link, but not to a file outside the folder" {
  var tail = after_one()
  rename("a.log", "a.log.9")
  let_time_pass()
  write("kept", gzip.compress("two "))
  io.save("outside", gzip.compress("secret "))
  let_time_pass()
  for (number, target) in [(4, "kept"), (3, "../outside"), (2, "nowhere"), (1, "a.log.1.gz")] {
    file_details.make_symlink(system.any_path(target), "logs/a.log.{number}.gz")
  }

  write("a.log", "three")
  expect tail.rest() == "two (a.log.1.gz)(a.log.2.gz)(a.log.3.gz)three"
}

test "a source that has caught up unpacks nothing more, even after a restart" {
  var tail = after_one()
  rename("a.log", "a.log.3")
  let_time_pass()
  write("a.log.2.gz", gzip.compress("two "))
  write("a.log", "")
  expect tail.rest() == "two "
  if each(false, true) {
    tail = tail.restarted(8)
  } else {
    write("a.log.1.gz", "packed")
    expect tail.rest() == ""
  }

  reads = Disk.read_at.calls.size
  expect tail.rest() == "" and Disk.read_at.calls.size == reads
}

// There are few texts, and time may stand still, so files are often alike in both.
type Act = write(Line) | rotate | gzip(Age) | tick | read_some | catch_up | restart
type Line = Int where 0 <= it <= 2
type Age = Int where 1 <= it <= 3
type Acts = List<Act> where it.size <= 40

test "whenever rotated files are gzipped, every byte is read once and in order" (
  acts: Acts,
  seed: u64,
) {
  var written = "banner ", read = "", now = 100, rotations = 0
  write_at_time("a.log.100", "banner old ", now)
  write_at_time("a.log", written, now)
  var tail = Tail.new(logs(), 0)
  read.add(tail.rest())
  for act in acts + drawn_acts(seed) {
    match act {
      :write(line) => {
        text = ["banner ", "two ", "long ".repeat(220)][line]
        write_at_time("a.log", text, now)
        written.add(text)
      }
      :rotate => {
        rotations += 1
        rename("a.log", "a.log.{100 - rotations}")
        write_at_time("a.log", "", now)
      }
      :gzip(age) => if io.exists("logs/a.log.{99 - rotations + age}") {
        gzip_file("a.log.{99 - rotations + age}")
      }
      :tick => now += 1
      :read_some => match tail.read(5) {
        :bytes(bytes) => read.add(bytes.utf8_lossy())
        :moved_on(move) => expect not move.leaves_gap()
        :caught_up => {}
      }
      :catch_up => read.add(tail.rest(max_bytes: 500))
      :restart => tail = tail.restarted(tail.offset)
    }
  }

  expect read + tail.rest(max_bytes: 500) == written
}

// Generated lists are mostly short, so these follow them.
fn drawn_acts(seed: u64) -> List<Act> {
  var rng = random.new(seed)
  List.filled_by(if seed == 0 { 0 } else { 40 }, _ => match rng.below(12) {
    0..=2 => Act.write(rng.below(3))
    3 | 4 => :rotate
    5..=7 => :gzip(1 + rng.below(3))
    8 => :tick
    9 => :read_some
    10 => :catch_up
    else => :restart
  })
}
