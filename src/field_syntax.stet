// How a private field is written, from the end of its name to the end of its value. It's read one
// byte at a time, so that it can be interrupted anywhere.
import json { Json }

// Brackets that nest deeper than this hide the rest of the entry. That keeps the number of
// different Scans small, whatever a log holds.
const max_depth = 16

pub type Depth = Int where 0 <= it <= max_depth

// How far a value reaches if it has no quotes or brackets.
pub type Reach =
  | word    // name=value ends at white space
  | member  // "name": value ends at a comma, a closing brace or the line's end
  | line    // name: value ends with the line

// How much of one field has been read.
pub type Scan =
  | after_name(colon: Reach)  // This holds the reach that a colon would give.
  | color_after_name(colon: Reach)
  | before_value(Reach)
  | color_before_value(Reach)
  | bare(Reach)
  | quoted(quote: u8, depth: Depth)
  | escaped(quote: u8, depth: Depth)
  | bracketed(Depth)
  | just_closed(by: u8)
  | rest_of_entry

pub Scan is Json

// What a byte does to a scan. `next` is none once the field is over, or turns out not to be one.
pub data Step { is_private: Bool, next: Scan? }

const escape: u8 = 0x1b  // It begins a terminal's color code, which ends with an m.

fn show(next: Scan?) -> Step { Step { is_private: false, next } }
fn hide(next: Scan) -> Step { Step { is_private: true, next } }

pub fn Scan.step(self, byte: u8) -> Step {
  match self {
    :after_name(colon) => show(after_name(colon, byte))
    :color_after_name(colon) => show(if byte == 'm' { :after_name(colon) } else { self })
    :before_value(reach) => before_value(reach, byte)
    :color_before_value(reach) => hide(if byte == 'm' { :before_value(reach) } else { self })
    :bare(reach) => if reach.ends_at(byte) { show(none) } else { hide(self) }
    :quoted(quote, depth) => in_quotes(quote, depth, byte)
    :escaped(quote, depth) => hide(:quoted(quote, depth))
    :bracketed(depth) => hide(in_brackets(depth, byte))
    :just_closed(closer) => after_closing(closer, byte)
    :rest_of_entry => hide(self)
  }
}

fn Reach.ends_at(self, byte: u8) -> Bool {
  match self {
    :word => byte is ' ' | '\t' | '\n'
    :member => byte is ',' | '}' | '\n'
    :line => byte == '\n'
  }
}

fn after_name(colon: Reach, byte: u8) -> Scan? {
  match byte {
    '=' => :before_value(:word)
    ':' => :before_value(colon)
    '"' | '\'' | '\\' => :after_name(:member)
    ' ' | '\t' | '\n' | ']' => :after_name(colon)
    field_syntax.escape => :color_after_name(colon)
    else => none
  }
}

fn before_value(reach: Reach, byte: u8) -> Step {
  match byte {
    '\n' | '|' | '>' if reach is :line => hide(:rest_of_entry)  // It's a block, as in YAML.
    ' ' | '\t' | '\n' => show(:before_value(reach))
    '"' | '\'' => show(:quoted(byte, 0))
    '{' | '[' | '(' => hide(:bracketed(1))
    // These may be part of =>, := or \", but they may also be the value's first byte.
    '=' | '>' | '\\' => hide(:before_value(reach))
    field_syntax.escape => hide(:color_before_value(reach))
    else => hide(:bare(reach))
  }
}

fn in_quotes(quote: u8, depth: Depth, byte: u8) -> Step {
  if byte == '\\' { return hide(:escaped(quote, depth)) }
  if byte != quote { return hide(:quoted(quote, depth)) }
  if depth > 0 { hide(:bracketed(depth)) } else { show(:just_closed(quote)) }
}

fn in_brackets(depth: Depth, byte: u8) -> Scan {
  match byte {
    '"' | '\'' => :quoted(byte, depth)
    '{' | '[' | '(' => if depth < max_depth { :bracketed(depth + 1) } else { :rest_of_entry }
    '}' | ']' | ')' => if depth > 1 { :bracketed(depth - 1) } else { :just_closed(byte) }
    else => :bracketed(depth)
  }
}

// A value goes on after a quote that was doubled, as in 'it''s', or that wasn't escaped at all.
fn after_closing(closer: u8, byte: u8) -> Step {
  match byte {
    '"' | '\'' if byte == closer => hide(:quoted(byte, 0))
    ' ' | '\t' | '\n' | ',' | ';' | '}' | ']' | ')' | '>' | '"' | '\'' => show(none)
    else => hide(:bare(:word))
  }
}
