// How a private field is written, from the end of its name to the end of its value. It's read one
// byte at a time, so that it can be interrupted anywhere.
import json { Json }

// Brackets that nest deeper than this hide the rest of the entry. That keeps a Scan small, whatever
// a log holds.
const max_depth = 16

pub type Depth = Int where 0 <= it <= max_depth

// An earlier version didn't save a bracket's kind, so any closing one ends it, as it did then.
const any_closer: u8 = 0

// The brackets that are open, with the byte that closes each, outermost first.
pub data Brackets { depth: Depth = 0, closers: [u8; max_depth] = [any_closer; max_depth] }

// How far a value reaches if it has no quotes or brackets.
pub type Reach =
  | word            // name=value ends at white space
  | member          // "name": value ends at a comma, a closing brace or the line's end
  | line            // name: value ends with the line
  | member_or_word  // whichever of those is further, for what follows a member's quotes or brackets
  | element         // [name] => value ends with the line too

// How much of one field has been read. Each `color_` case is inside a terminal code, which has
// interrupted the case that it's named after.
pub type Scan =
  // Between the name and the value
  | after_name(colon: Reach)  // This holds the reach that a colon would give.
  | color_after_name(colon: Reach)
  | before_value(Reach)
  | color_before_value(Reach)
  // A ] has come after the name, so => would begin an element's value.
  | before_arrow
  | color_before_arrow
  | in_arrow
  // If a bare value ends its line with a backslash, its continuation comes after white space.
  | bare(Reach)
  | after_backslash(Reach)
  | before_continuation(Reach)
  // A value in quotes or brackets
  | quoted(reach: Reach, quote: u8, open: Brackets)
  | escaped(reach: Reach, quote: u8, open: Brackets)
  | bracketed(reach: Reach, open: Brackets)
  | just_closed(reach: Reach, by: u8)
  // A quoted value may go on in another quoted piece, on a later line.
  | between_pieces(Reach, Parting)
  | color_between_pieces(Reach, Parting)
  // A typed value has a type's name before its bracket, or b or u before its quote. It's hidden
  // from its first byte, and once it has closed, it goes on as a bare value with its Reach would.
  | string_prefix(Reach)
  | type_name(Reach)
  | space_after_type(Reach)
  | typed_quoted(reach: Reach, quote: u8, open: Brackets)
  | typed_escaped(reach: Reach, quote: u8, open: Brackets)
  | typed_bracketed(reach: Reach, open: Brackets)
  | typed_just_closed(reach: Reach, by: u8)
  // A block, or a value that's too deep to follow
  | rest_of_entry

pub Scan is Json { before_continuation as "before_piece" }

// What has come since a quoted piece, besides spaces, tabs and terminal codes.
pub data Parting { has_line_break: Bool = false, has_plus: Bool = false }

// What a byte does to a scan. `next` is none once the field is over, or turns out not to be one.
// Where the field may go on in two ways, `branch` is a scan for the other.
pub data Step { is_private: Bool, next: Scan?, branch: Scan? = none }

const escape: u8 = 0x1b  // It begins a terminal's code.

fn show(next: Scan?) -> Step { Step { is_private: false, next } }
fn hide(next: Scan) -> Step { Step { is_private: true, next } }

pub fn Scan.step(self, byte: u8) -> Step {
  // Taking a value for a typed one never shows a byte that a bare one would hide.
  claim every reach: Reach {
    if @hides_at_least(reach) and reach.after(byte) == reach {
      result.is_private and result.next is some(next) and next.hides_at_least(reach)
    }
  }

  // A value's brackets stay open until one of the first one's kind closes them.
  claim every closer: u8 {
    if closer is ')' | ']' | '}' and @awaits(closer) and byte != closer {
      result.is_private and result.next is some(next) and next.awaits(closer)
    }
  }

  match self {
    :after_name(colon) => after_name(colon, byte)
    :before_value(reach) => before_value(reach, byte)
    :before_arrow => show(before_arrow(byte))
    :in_arrow => in_arrow(byte)

    :bare(reach) => in_bare(reach, byte)
    :after_backslash(reach) => after_backslash(reach, byte)
    :before_continuation(reach) => before_continuation(reach, byte)

    :quoted(reach, quote, open) => hide_unless_closed(in_quotes(reach, quote, open, byte))
    :escaped(reach, quote, open) => hide(:quoted(reach, quote, open))
    :bracketed(reach, open) => hide(in_brackets(reach, open, byte))
    :just_closed(reach, closer) => after_closing(reach, closer, byte)
    :between_pieces(reach, parting) => show(between_pieces(reach, parting, byte))

    :string_prefix(reach) => after_string_prefix(reach, byte)
    :type_name(reach) => in_type_name(reach, byte)
    :space_after_type(reach) => after_type_name(reach, byte)
    :typed_quoted(reach, quote, open) => hide(in_quotes(reach, quote, open, byte).typed())
    :typed_escaped(reach, quote, open) => hide(:typed_quoted(reach, quote, open))
    :typed_bracketed(reach, open) => hide(in_brackets(reach, open, byte).typed())
    :typed_just_closed(reach, closer) => after_typed_closing(reach, closer, byte)

    :color_after_name(colon) => show(@in_code(byte, then: :after_name(colon)))
    :color_before_value(reach) => hide(@in_code(byte, then: :before_value(reach)))
    :color_before_arrow => show(@in_code(byte, then: :before_arrow))
    :color_between_pieces(reach, parting) =>
      show(@in_code(byte, then: :between_pieces(reach, parting)))

    :rest_of_entry => hide(self)
  }
}

// A terminal's code ends at its first letter.
fn Scan.in_code(self, byte: u8, then: Scan) -> Scan {
  if byte.is_letter() { then } else { self }
}

pub spec fn Scan.hides_at_least(self, wanted: Reach) -> Bool {
  match self {
    :bare(reach) | :after_backslash(reach) => reach == wanted
    :string_prefix(reach) | :type_name(reach) | :space_after_type(reach) => reach == wanted
    :typed_quoted(reach, _, _) | :typed_escaped(reach, _, _) => reach == wanted
    :typed_bracketed(reach, _) | :typed_just_closed(reach, _) => reach == wanted
    :rest_of_entry => true
    else => false
  }
}

pub spec fn Scan.awaits(self, closer: u8) -> Bool {
  match self {
    :quoted(_, _, open)
      | :escaped(_, _, open)
      | :bracketed(_, open)
      | :typed_quoted(_, _, open)
      | :typed_escaped(_, _, open)
      | :typed_bracketed(_, open) => open.depth > 0 and open.closers[0] == closer
    :rest_of_entry => true
    else => false
  }
}

// Returns how far the value still reaches after this byte, or none if the byte ends it.
fn Reach.after(self, byte: u8) -> Reach? {
  match (self, byte) {
    (_, '\n') | (:word, ' ' | '\t') | (:member, ',' | '}') => none
    (:member_or_word, ' ' | '\t') => :member
    (:member_or_word, ',' | '}') => :word
    else => self
  }
}

fn Reach.has_colon(self) -> Bool { self is not :word | :element }

// Between the name and the value

fn after_name(colon: Reach, byte: u8) -> Step {
  match byte {
    '=' => show(:before_value(:word))
    ':' => show(:before_value(colon))
    '"' | '\'' | '\\' => show(:after_name(:member))
    ' ' | '\t' | '\n' => show(:after_name(colon))
    ']' => Step { ..show(:after_name(colon)), branch: :before_arrow }
    field_syntax.escape => show(:color_after_name(colon))
    else => show(none)
  }
}

fn before_arrow(byte: u8) -> Scan? {
  match byte {
    '=' => :in_arrow
    ' ' | '\t' | '\n' => :before_arrow
    field_syntax.escape => :color_before_arrow
    else => none
  }
}

fn in_arrow(byte: u8) -> Step {
  if byte == '>' { hide(:before_value(:element)) } else { show(none) }
}

fn before_value(reach: Reach, byte: u8) -> Step {
  match byte {
    // These begin a block, as in YAML.
    '|' | '>' if reach.has_colon() => hide(:rest_of_entry)
    '\n' if reach is :line => hide(:rest_of_entry)
    ' ' | '\t' | '\n' => show(:before_value(reach))
    '"' | '\'' => show(:quoted(reach, byte, Brackets {}))
    '{' | '[' | '(' => hide(:bracketed(reach, Brackets {}.opened(byte)))
    // These may be part of =>, := or \", but they may also be the value's first byte.
    '=' | '>' | '\\' => hide(:before_value(reach))
    field_syntax.escape => hide(:color_before_value(reach))
    'b' | 'B' | 'u' | 'U' => hide(:string_prefix(reach))
    else => hide(if byte.is_letter() { :type_name(reach) } else { :bare(reach) })
  }
}

// Bare values

fn in_bare(reach: Reach, byte: u8) -> Step {
  rest = reach.after(byte) else return show(none)
  hide(if byte == '\\' { :after_backslash(rest) } else { :bare(rest) })
}

fn after_backslash(reach: Reach, byte: u8) -> Step {
  if byte == '\n' { show(:before_continuation(reach)) } else { in_bare(reach, byte) }
}

fn before_continuation(reach: Reach, byte: u8) -> Step {
  if byte is ' ' | '\t' | '\n' { show(:before_continuation(reach)) } else { in_bare(reach, byte) }
}

// Values in quotes or brackets

// The quote that closes a value shows, as the one that opened it did.
fn hide_unless_closed(next: Scan) -> Step {
  if next is :just_closed(_, _) { show(next) } else { hide(next) }
}

fn in_quotes(reach: Reach, quote: u8, open: Brackets, byte: u8) -> Scan {
  if byte == '\\' { return :escaped(reach, quote, open) }
  if byte != quote { return :quoted(reach, quote, open) }
  if open.depth > 0 { :bracketed(reach, open) } else { :just_closed(reach, quote) }
}

fn in_brackets(reach: Reach, open: Brackets, byte: u8) -> Scan {
  match byte {
    '"' | '\'' => :quoted(reach, byte, open)
    '{' | '[' | '(' => if open.depth < max_depth {
      :bracketed(reach, open.opened(byte))
    } else {
      :rest_of_entry
    }
    '}' | ']' | ')' if open.is_closed_by(byte) => if open.depth > 1 {
      :bracketed(reach, open.closed())
    } else {
      :just_closed(reach, byte)
    }
    else => :bracketed(reach, open)
  }
}

fn Brackets.opened(self, opener: u8) -> Brackets {
  require @depth < max_depth

  var closers = @closers
  closers[@depth] = match opener {
    '(' => ')'
    '[' => ']'
    else => '}'
  }

  Brackets { depth: @depth + 1, closers }
}

fn Brackets.is_closed_by(self, closer: u8) -> Bool {
  @closers[..@depth].last() is some(awaited) and (awaited == closer or awaited == any_closer)
}

fn Brackets.closed(self) -> Brackets {
  require @depth > 0

  var closers = @closers
  closers[@depth - 1] = any_closer  // Scans that are in the same place have to be equal.
  Brackets { depth: @depth - 1, closers }
}

// A value goes on after a quote that was doubled, as in 'it''s', or that wasn't escaped at all.
fn after_closing(reach: Reach, closer: u8, byte: u8) -> Step {
  if doubles_quote(closer, byte) { return hide(:quoted(reach, byte, Brackets {})) }
  step = match byte {
    ' ' | '\t' | '\n' | ',' | ';' | '}' | ']' | ')' | '>' | '"' | '\'' => show(none)
    else => in_bare(if reach is :member { :member_or_word } else { reach }, byte)
  }

  Step { ..step, branch: toward_piece(reach, closer, byte) }
}

fn doubles_quote(closer: u8, byte: u8) -> Bool { byte is '"' | '\'' and byte == closer }

fn toward_piece(reach: Reach, closer: u8, byte: u8) -> Scan? {
  if closer is '"' | '\'' { between_pieces(reach, Parting {}, byte) } else { none }
}

fn between_pieces(reach: Reach, parting: Parting, byte: u8) -> Scan? {
  match byte {
    ' ' | '\t' => :between_pieces(reach, parting)
    '\n' => :between_pieces(reach, Parting { ..parting, has_line_break: true })
    '+' if not parting.has_plus => :between_pieces(reach, Parting { ..parting, has_plus: true })
    '"' | '\'' if parting.has_line_break => :quoted(reach, byte, Brackets {})
    field_syntax.escape => :color_between_pieces(reach, parting)
    else => none
  }
}

// Typed values

fn after_string_prefix(reach: Reach, byte: u8) -> Step {
  if byte is '"' | '\'' { return hide(:typed_quoted(reach, byte, Brackets {})) }
  in_type_name(reach, byte)
}

fn in_type_name(reach: Reach, byte: u8) -> Step {
  match byte {
    'a'..='z' | 'A'..='Z' | '0'..='9' | '_' | '.' | ':' | '$' => hide(:type_name(reach))
    ' ' if reach.has_colon() => hide(:space_after_type(reach))
    else => after_type_name(reach, byte)
  }
}

fn after_type_name(reach: Reach, byte: u8) -> Step {
  if byte is '{' | '[' | '(' {
    hide(:typed_bracketed(reach, Brackets {}.opened(byte)))
  } else {
    in_bare(reach, byte)
  }
}

// Returns the same place among the quotes and brackets of a typed value.
fn Scan.typed(self) -> Scan {
  match self {
    :quoted(reach, quote, open) => :typed_quoted(reach, quote, open)
    :escaped(reach, quote, open) => :typed_escaped(reach, quote, open)
    :bracketed(reach, open) => :typed_bracketed(reach, open)
    :just_closed(reach, closer) => :typed_just_closed(reach, closer)
    else => self
  }
}

fn after_typed_closing(reach: Reach, closer: u8, byte: u8) -> Step {
  if doubles_quote(closer, byte) { return hide(:typed_quoted(reach, byte, Brackets {})) }
  Step { ..in_bare(reach, byte), branch: toward_piece(reach, closer, byte) }
}
