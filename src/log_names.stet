// Which names in a folder belong to a log.

const gzip_ending = ".gz"
const endings: List<Text> = [gzip_ending, ".bz2", ".xz", ".zst"]
const separators = ascii_set(".-_")
const date_separators = ascii_set(".-_T")

// A number in a name is taken for a date if it's as long as 20270106.
const date_digits = 8

// The * stands for a digit, and then any digits, separators or Ts.
pub type NamePattern = Text
  where it.count("*") == 1 and not it.has('/') and not is_compressed(it),
    "a pattern for rotated files needs just one *, and can't have a / or a compressed file's ending"

// A log is written to `file`. Its rotated files are named after that, or match a pattern.
pub data Names { file: Text, patterns: List<NamePattern> = [] }

pub fn is_gzipped(name: Str) -> Bool { name.ends_with(gzip_ending) }

pub fn is_compressed(name: Str) -> Bool { endings.any(ending => name.ends_with(ending)) }

pub fn without_ending(name: Str) -> Str {
  if is_compressed(name) { name.cut_last('.').0 } else { name }
}

pub fn Names.has(self, name: Str) -> Bool { name == @file or @is_rotated(name) }

// Returns true for names such as api.log.1, api.log-2027-01-06 and api.log.2.gz.
pub fn Names.is_rotated(self, name: Str) -> Bool { @fits(name) or @fits(without_ending(name)) }

fn Names.fits(self, name: Str) -> Bool {
  is_numbered(@file, name) or @patterns.any(pattern => date_in(pattern, name) is not none)
}

fn is_numbered(file: Str, name: Str) -> Bool {
  suffix = name.strip_prefix(file) else return false
  suffix.get(0) is some(first)
    and separators.has(first)
    and suffix.bytes.all(byte => byte.is_digit() or separators.has(byte))
}

// Returns what the * stands for, if the name matches.
fn date_in(pattern: NamePattern, name: Str) -> Str? {
  (head, tail) = around_star(pattern)
  date = try name.strip_prefix(head)?.strip_suffix(tail)
  is_date = date.get(0) is some(first)
    and first.is_digit()
    and date.bytes.all(byte => byte.is_digit() or date_separators.has(byte))
  if is_date { date } else { none }
}

fn around_star(pattern: Str) -> (Str, Str) {
  (head, some(tail)) = pattern.cut('*') else panic("a pattern has a *")
  (head, tail)
}

// Lower is older. A count is negated, since counts go up into the past. A date's number goes by its
// length and then its digits, since it may be too long for an Int.
pub type Rank = List<(Int, Text)>

// Orders rotated files by their names alone, so it's only a guess.
pub fn Names.rank(self, name: Str) -> Rank {
  stem = without_ending(name)
  numbers = if @patterns.filter_map(pattern => date_in(pattern, stem)).first() is some(date) {
    date_rank(date)
  } else {
    suffix_rank(stem.trim_prefix(@file).trim_chars(separators))
  }

  numbers + [(0, stem)]
}

// A short number is a count if it's alone, or if a dot parts it from a date, as in 2027-01-06.1. In
// 2027.01.06, 2027.01 and 20270106.120000, the dots are the date's own.
fn suffix_rank(suffix: Str) -> Rank {
  parts = suffix.split('.').list()
  if parts.size > 2 or (parts.size == 2 and parts.any(part => part.size is 4 | 6)) {
    return date_rank(suffix)
  }

  parts.flat_map(part => {
    count = if part.size < date_digits { part.parse_digits(10) } else { none }
    if count is some(number) { [(-number, "")] } else { date_rank(part) }
  })
}

fn date_rank(date: Str) -> Rank {
  date.split_in(date_separators).map(number => {
    digits: Text = number.trim_start_chars("0")
    (digits.size + 1, digits)
  })
}

// Returns a name that both logs have, if there is one.
//
// Each name is a fixed head, a free part and a fixed tail. So a shared name begins with the longer
// of two heads and ends with the longer of two tails. Either those meet or overlap, or what's
// between them is free in both, and a 0 would do as well. It's enough to try those few names.
pub fn Names.shared_name(self, other: Names) -> Text? {
  claim if succeeds and result is some(name) { @has(name) and other.has(name) }

  for head in longer_heads(@heads(), other.heads()) {
    for tail in @tails() + other.tails() {
      rest = "0{tail}"
      for overlap in 0..=rest.size {
        name = concat([head, rest.bytes[overlap..]]).into_text() else continue
        if @has(name) and other.has(name) { return name }
      }
    }
  }

  none
}

// Returns the longer of each pair that one name could begin with.
fn longer_heads(first: [Text], second: [Text]) -> List<Text> {
  first.filter(head => second.any(other => head.starts_with(other)))
    + second.filter(head => first.any(other => head.starts_with(other)))
}

fn Names.heads(self) -> List<Text> {
  var heads: List<Text> = [@file, "{@file}.", "{@file}-", "{@file}_"]
  for pattern in @patterns { heads.push(around_star(pattern).0) }
  heads
}

fn Names.tails(self) -> List<Text> {
  var plain: List<Text> = [""]
  for pattern in @patterns { plain.push(around_star(pattern).1) }
  plain + plain.flat_map(tail => endings.map(ending => "{tail}{ending}"))
}
