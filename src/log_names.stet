// Which names in a folder belong to a log.

const gzip_ending = ".gz"
const endings: List<Text> = [gzip_ending, ".bz2", ".xz", ".zst"]
const separators = ascii_set(".-_")

// The * stands for a digit, and then any digits, separators or Ts.
pub type NamePattern = Text
  where it.count("*") == 1 and not it.has('/') and not is_compressed(it),
    "a pattern for rotated files needs just one *, and can't have a / or a compressed file's ending"

// A log is written to `file`. Its rotated files are named after that, or match a pattern.
pub data Names { file: Text, patterns: List<NamePattern> = [] }

pub fn is_gzipped(name: Str) -> Bool { name.ends_with(gzip_ending) }

pub fn is_compressed(name: Str) -> Bool { endings.any(ending => name.ends_with(ending)) }

pub fn without_ending(name: Str) -> Str {
  if is_compressed(name) { name.cut_last('.').0 } else { name }
}

pub fn Names.has(self, name: Str) -> Bool { name == @file or @is_rotated(name) }

// Returns true for names such as api.log.1, api.log-2027-01-06 and api.log.2.gz.
pub fn Names.is_rotated(self, name: Str) -> Bool { @fits(name) or @fits(without_ending(name)) }

fn Names.fits(self, name: Str) -> Bool {
  is_numbered(@file, name) or @patterns.any(pattern => matches(pattern, name))
}

fn is_numbered(file: Str, name: Str) -> Bool {
  suffix = name.strip_prefix(file) else return false
  suffix.get(0) is some(first)
    and separators.has(first)
    and suffix.bytes.all(byte => byte.is_digit() or separators.has(byte))
}

fn matches(pattern: NamePattern, name: Str) -> Bool {
  (head, tail) = around_star(pattern)
  date = name.strip_prefix(head)?.strip_suffix(tail) else return false
  date.get(0) is some(first)
    and first.is_digit()
    and date.bytes.all(byte => byte.is_digit() or separators.has(byte) or byte == 'T')
}

fn around_star(pattern: Str) -> (Str, Str) {
  (head, some(tail)) = pattern.cut('*') else panic("a pattern has a *")
  (head, tail)
}

// Returns a name that both logs have, if there is one.
//
// Each name is a fixed head, a free part and a fixed tail. So a shared name begins with the longer
// of two heads and ends with the longer of two tails. Either those meet or overlap, or what's
// between them is free in both, and a 0 would do as well. It's enough to try those few names.
pub fn Names.shared_name(self, other: Names) -> Text? {
  claim if succeeds and result is some(name) { @has(name) and other.has(name) }

  for head in longer_heads(@heads(), other.heads()) {
    for tail in @tails() + other.tails() {
      rest = "0{tail}"
      for overlap in 0..=rest.size {
        name = concat([head, rest.bytes[overlap..]]).into_text() else continue
        if @has(name) and other.has(name) { return name }
      }
    }
  }

  none
}

// Returns the longer of each pair that one name could begin with.
fn longer_heads(first: [Text], second: [Text]) -> List<Text> {
  first.filter(head => second.any(other => head.starts_with(other)))
    + second.filter(head => first.any(other => head.starts_with(other)))
}

fn Names.heads(self) -> List<Text> {
  var heads: List<Text> = [@file, "{@file}.", "{@file}-", "{@file}_"]
  for pattern in @patterns { heads.push(around_star(pattern).0) }
  heads
}

fn Names.tails(self) -> List<Text> {
  var plain: List<Text> = [""]
  for pattern in @patterns { plain.push(around_star(pattern).1) }
  plain + plain.flat_map(tail => endings.map(ending => "{tail}{ending}"))
}
