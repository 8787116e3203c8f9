fn dated(file: Str, pattern: NamePattern) -> Names { Names { file, patterns: [pattern] } }

test "a name that matches the pattern whole is rotated, as a numbered one still is" {
  name = each("api-1.log", "api-2027-01-06.0.log", "api-2027-01-06T12_00.000.log", "api.log.1")
  ending = each("", ".gz", ".bz2", ".xz", ".zst")
  expect dated("api.log", "api-*.log").is_rotated("{name}{ending}")
}

test "a name that doesn't match the pattern whole isn't rotated" {
  name = each(
    "api.log",
    "api.log.gz",
    "api-.log",
    "api-T1.log",
    "api--1.log",
    "api-1t.log",
    "api-gateway.log",
    "my-api-1.log",
    "api-1.log.1",
    "api-1.log.zip",
    "api-1.log.gz.gz",
    "api.log.1T",
  )
  expect not dated("api.log", "api-*.log").is_rotated(name)
}

test "a pattern has one *, no / and no compressed file's ending" {
  expect NamePattern.of(each("*", "a-*.log", "a.gz.*")) is not none
  expect NamePattern.of(each("", "a.log", "a-*-*", "old/a-*", "*.gz", "*.bz2", "*.xz", "*.zst"))
    is none
}

test "two logs may share a name in ways that neither spells out" {
  (first, second, shared) = each(
    (dated("a", "x-*.log"), Names { file: "x-2.log.gz" }, "x-2.log.gz"),
    (dated("a", "x-*.log"), dated("b", "x-2027-*.log"), "x-2027-0.log"),
    (dated("a", "x1*"), dated("b", "x*T"), "x10T"),
    (dated("a", "b_*"), Names { file: "b" }, "b_0"),
    (dated("a", "x*gz"), dated("b", "x*"), "x0.gz"),
    (dated("a", "é*é"), dated("b", "é*1é"), "é01é"),
  )
  expect first.shared_name(second) == shared
}

// There are few pieces, so that names often meet.
const pieces: List<Text> = ["a", "1", ".", "-", "T", ".gz", "gz"]

type Piece = Int where 0 <= it < 7
type Word = List<Piece> where it.size <= 2
data DrawnLog { file: Word, head: Word, tail: Word }

fn spelled(word: Word) -> Text { word.map(piece => pieces[piece]).join("") }

fn DrawnLog.names(self) -> Names {
  file = "a{spelled(@file)}"
  pattern = NamePattern.of("a{spelled(@head)}*{spelled(@tail)}") else return Names { file }
  dated(file, pattern)
}

// Every name of "a" and up to five pieces.
fn short_names() -> List<Text> {
  var all: List<Text> = ["a"], longest: List<Text> = ["a"]
  for _ in 0..5 {
    longest = longest.flat_map(name => pieces.map(piece => "{name}{piece}"))
    all.extend(longest)
  }

  all
}

test "if trying every short name finds a shared one, so does the search" (
  a: DrawnLog,
  b: DrawnLog,
) {
  set_time_limit(120s)
  (first, second) = (a.names(), b.names())
  if first.shared_name(second) is none {
    expect short_names().first_where(name => first.has(name) and second.has(name)) is none
  }
}
