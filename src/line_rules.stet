// A source's rules: which lines are its own, which of them begin an entry, and which are omitted.
import ./unread { may_be_padding }

// What a line begins with. %d is a digit, %a is a letter and %% is a percent sign.
pub type Pattern = Text where is_pattern(it), "can't be empty, and a % has to be in %d, %a or %%"

pub type Tag = Text where not it.has('\n'), "has to be on one line"

pub data Rules {
  tag: Tag = "",                           // what each of this source's lines begins with
  starts: List<Pattern> = [],              // if there are any, only these begin an entry
  continues: List<Pattern> = [" ", "\t"],  // these never begin one
  backslash: Bool = false,                 // whether a line that ends in \ is joined to the next
  omit: List<Pattern> = [],                // these aren't shipped, nor is an entry that they begin
}

// A line is `undecided` if too little of it has been written to tell.
pub type LineKind = begins | continues | foreign | undecided

type Match = yes | no | too_short

fn is_pattern(text: Str) -> Bool {
  var is_code = false
  for byte in text.bytes {
    if is_code and byte is not 'd' | 'a' | '%' { return false }
    is_code = not is_code and byte == '%'
  }

  not text.is_empty() and not is_code
}

fn match_pattern(pattern: Str, line: [u8]) -> Match {
  var at = 0, is_code = false
  for wanted in pattern.bytes {
    if wanted == '%' and not is_code {
      is_code = true
      continue
    }

    byte = line.get(at) else return :too_short
    fits = match wanted {
      'd' if is_code => byte.is_digit()
      'a' if is_code => byte.is_letter()
      else => byte == wanted
    }

    if not fits { return :no }
    at += 1
    is_code = false
  }

  :yes
}

fn match_any(patterns: [Pattern], line: [u8], is_whole: Bool) -> Match {
  var best: Match = :no
  for pattern in patterns {
    match match_pattern(pattern, line) {
      :yes => return :yes
      :too_short => if not is_whole { best = :too_short }
      :no => {}
    }
  }

  best
}

// `line` is as much of a line as has been written, without its padding or its line break.
pub fn Rules.classify(self, line: [u8], is_whole: Bool) -> LineKind {
  // A source takes only lines that have its tag, and it takes all of those.
  claim if result is :begins | :continues { line.starts_with(@tag) }
  claim if result is :foreign { not line.starts_with(@tag) }
  claim if is_whole { result is not :undecided }

  if not is_whole and may_be_padding(line) { return :undecided }
  body = line.strip_prefix(@tag) else {
    return if not is_whole and @tag.bytes.starts_with(line) { :undecided } else { :foreign }
  }

  if body.is_empty() {
    return if is_whole { :continues } else { :undecided }
  }

  if match_any(@omit, body, is_whole) is :too_short { return :undecided }
  match match_any(@continues, body, is_whole) {
    :yes => return :continues
    :too_short => return :undecided
    :no => if @starts.is_empty() { return :begins }
  }

  match match_any(@starts, body, is_whole) {
    :yes => :begins
    :too_short => :undecided
    :no => :continues
  }
}

// `body` is what follows the tag, in a line that's no longer undecided.
pub fn Rules.omits(self, body: [u8]) -> Bool { match_any(@omit, body, is_whole: true) is :yes }

pub fn Rules.can_share_file(self, other: Rules) -> Bool {
  not @tag.starts_with(other.tag) and not other.tag.starts_with(@tag)
}

pub proof fn no_line_has_two_sources(a: Rules, b: Rules, line: [u8], is_whole: Bool) {
  require a.can_share_file(b)
  claim not (a.classify(line, is_whole) is :begins | :continues
    and b.classify(line, is_whole) is :begins | :continues)
}
