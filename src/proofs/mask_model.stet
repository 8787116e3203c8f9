// The inductions behind the lemmas on masking.
part of mask_model

import ../field_syntax { Brackets, Parting, Reach, Scan }
import ../mask_spec {
  awaits_continuation, awaits_value, ends_in_byte_string, ends_in_code_after_name,
  ends_in_code_before_value, awaits_element, ends_in_brackets, ends_in_code_after_piece,
  ends_in_element, ends_in_half_arrow, follows_key, follows_piece, ends_in_string_prefix,
  ends_in_type_name, ends_in_word, follows_name, is_open, last_is_private,
}

proof fn reads_one_more(names: [List<u8>], text: [u8], at: Int) {
  require 0 <= at < text.size

  spec was = after_text(names, fresh(), text[..at])
  spec now = after_text(names, fresh(), text[..at + 1])
  spec scans = limited(stepped(was.scans, text[at]), now.is_hiding)
  claim now.scans
    == if name_ends_at(names, text, at + 1) { with_scan(scans, :after_name(:line)) } else { scans }
  claim now.is_hiding == any scan in was.scans { scan.step(text[at]).is_private }
  claim masked(names, fresh(), text[..at + 1])
    == masked(names, fresh(), text[..at])
      + if not now.is_hiding { [text[at]] } else if was.is_hiding { [] } else { "***".bytes }

  finds_every_field(names, fresh(), text[..at])
  partial_name_is_enough(names, lowered(text[..at]), text[at].lower_ascii())
}

proof fn shows_first_bytes(names: [List<u8>], text: [u8], size: Int) {
  require 0 <= size <= text.size
  require every at in 0..text.size - 1 {
    text[at] is not '=' | ':' or every end in 1..at + 1 { not name_ends_at(names, text, end) }
  }

  spec scans = after_text(names, fresh(), text[..size]).scans
  claim masked(names, fresh(), text[..size]) == text[..size]
  claim scans.size == 0 or any end in 1..size + 1 { name_ends_at(names, text, end) }
  claim size == text.size or every scan in scans { is_before_separator(scan) }

  if size > 0 {
    shows_first_bytes(names, text, size - 1)
    reads_one_more(names, text, size - 1)
    awaits_separator(after_text(names, fresh(), text[..size - 1]).scans, text[size - 1])
  }
}

spec fn is_before_separator(scan: Scan) -> Bool {
  scan is :after_name(_) | :color_after_name(_) | :before_arrow | :color_before_arrow
}

proof fn awaits_separator(scans: [Scan], byte: u8) {
  require every scan in scans { is_before_separator(scan) }
  claim every scan in scans { not scan.step(byte).is_private }
  claim byte is '=' | ':' or every scan in stepped(scans, byte) { is_before_separator(scan) }

  if scans.size > 0 { awaits_separator(scans[..scans.size - 1], byte) }
}

// What the scans are after `size` bytes of a text with one field.
spec fn fit_one_field(scans: [Scan], text: [u8], name_end: Int, end: Int, size: Int) -> Bool {
  closer = text.get(end) else return false
  is_quoted = closer is '"' | '\''
  if size < name_end or (size > end and not is_quoted) { return scans.size == 0 }
  if scans.size != 1 { return scans.size == 0 and size > end + 1 }
  if size > end + 1 { return awaits_piece_since(scans[0], text, end + 1, size) }
  if size == name_end { return scans[0] is :after_name(:line) }
  if size == name_end + 1 { return scans[0] is :before_value(:word) }
  if size == end + 1 { return scans[0] == :just_closed(:word, closer) }
  if is_quoted {
    scans[0] == :quoted(:word, closer, Brackets {})
  } else {
    scans[0] is :bare(:word) | :type_name(:word) | :string_prefix(:word)
  }
}

spec fn awaits_piece_since(scan: Scan, text: [u8], from: Int, to: Int) -> Bool {
  :between_pieces(_, parting) | :color_between_pieces(_, parting) = scan else return false
  not has_other_text(text, from, to)
    and (if parting.has_line_break { has_byte(text, from, to, '\n') })
    and (scan is :between_pieces(_, _) or has_byte(text, from, to, 0x1b))
}

proof fn steps_one_scan(scans: [Scan], byte: u8) {
  claim if scans.size == 0 { stepped(scans, byte).size == 0 }
  claim if scans.size == 1 {
    match (scans[0].step(byte).next, scans[0].step(byte).branch) {
      (none, none) => stepped(scans, byte).size == 0
      (some(only), none) | (none, some(only)) => stepped(scans, byte) == [only]
      else => true
    }
  }
}

proof fn scans_one_field(
  names: [List<u8>],
  text: [u8],
  name_end: Int,
  start: Int,
  end: Int,
  size: Int,
) {
  require is_only_field(names, text, name_end, start, end), 0 <= size <= text.size

  spec now = after_text(names, fresh(), text[..size])
  claim fit_one_field(now.scans, text, name_end, end, size)
  claim now.is_hiding == (start < size <= end)

  if size > 0 {
    scans_one_field(names, text, name_end, start, end, size - 1)
    reads_one_more(names, text, size - 1)
    steps_one_scan(after_text(names, fresh(), text[..size - 1]).scans, text[size - 1])
    prove name_ends_at(names, text, size) == (size == name_end)
  }
}

proof fn masks_one_field(
  names: [List<u8>],
  text: [u8],
  name_end: Int,
  start: Int,
  end: Int,
  size: Int,
) {
  require is_only_field(names, text, name_end, start, end), 0 <= size <= text.size
  claim masked(names, fresh(), text[..size])
    == if size <= start {
      text[..size]
    } else {
      text[..start] + "***".bytes + text[end..max(end, size)]
    }

  if size > 0 {
    masks_one_field(names, text, name_end, start, end, size - 1)
    scans_one_field(names, text, name_end, start, end, size - 1)
    scans_one_field(names, text, name_end, start, end, size)
  }
}

pub proof fn partial_name_is_enough(names: [List<u8>], text: [u8], byte: u8) {
  claim partial_name(names, partial_name(names, text) + [byte])
    == partial_name(names, text + [byte])
  claim ends_in_name(names, partial_name(names, text) + [byte])
    == ends_in_name(names, text + [byte])

  if text.size > 0 and not any name in names { name.starts_with(text) } {
    partial_name_is_enough(names, text[1..], byte)
  }
}

pub proof fn old_bytes_are_no_name(names: [List<u8>], text: [u8], dropped: Int) {
  require 0 <= dropped <= text.size
  require dropped == 0 or every name in names { name.size <= text.size - dropped }
  claim partial_name(names, text[dropped..]) == partial_name(names, text)

  if dropped > 0 { old_bytes_are_no_name(names, text[1..], dropped - 1) }
}

proof fn finds_every_field(names: [List<u8>], from: State, text: [u8]) {
  claim misses_no_field(after_text(names, from, text).scans, names, lowered(text))
  claim text.size == 0
    or after_text(names, from, text).partial_name
      == partial_name(names, from.partial_name + lowered(text))

  if text.last() is some(last) {
    before = text[..text.size - 1]
    finds_every_field(names, from, before)
    partial_name_is_enough(names, from.partial_name + lowered(before), last.lower_ascii())

    keeps_every_field(
      after_text(names, from, before).scans,
      after_text(names, from, text).scans,
      names,
      lowered(before),
      last,
    )
  }
}

proof fn keeps_every_field(
  scans: [Scan],
  going_on: [Scan],
  names: [List<u8>],
  text: [u8],
  byte: u8,
) {
  require misses_no_field(scans, names, text)
  require going_on.has(:rest_of_entry) or every scan in scans {
    (if scan.step(byte).next is some(next) { going_on.has(next) })
      and if scan.step(byte).branch is some(branch) { going_on.has(branch) }
  }

  require if ends_in_name(names, text + [byte.lower_ascii()]) { going_on.has(:after_name(:line)) }
  claim misses_no_field(going_on, names, text + [byte.lower_ascii()])
}

proof fn some_scan_hides(scans: [Scan], names: [List<u8>], text: [u8], byte: u8) {
  require misses_no_field(scans, names, text)
  require last_is_private(names, text + [byte.lower_ascii()])
  claim any scan in scans { scan.step(byte).is_private }
}

spec fn misses_no_field(scans: [Scan], names: [List<u8>], text: [u8]) -> Bool {
  if scans.has(:rest_of_entry) { return true }
  (if follows_name(names, text) {
    any reach: Reach { scans.has(:after_name(reach)) }
  })
    and (if awaits_value(names, text) {
      any reach: Reach { scans.has(:before_value(reach)) }
    })
    and (if ends_in_code_after_name(names, text) {
      any reach: Reach { scans.has(:color_after_name(reach)) }
    })
    and (if ends_in_code_before_value(names, text) {
      any reach: Reach { scans.has(:color_before_value(reach)) }
    })
    and (if ends_in_word(names, text) {
      any scan in scans { is_in_word(scan, text.last() == '\\') }
    })
    and (if awaits_continuation(names, text) {
      any scan in scans { scan is :before_continuation(_) or is_enclosed(scan) }
    })
    and (if ends_in_string_prefix(names, text) {
      any reach: Reach { scans.has(:string_prefix(reach)) }
    })
    and (if ends_in_type_name(names, text) {
      any scan in scans { scan is :string_prefix(_) | :type_name(_) }
    })
    and misses_no_bracket(scans, names, text, ')')
    and misses_no_bracket(scans, names, text, ']')
    and misses_no_bracket(scans, names, text, '}')
    and misses_no_element(scans, names, text)
    and misses_no_piece(scans, names, text, Parting {})
    and misses_no_piece(scans, names, text, Parting { has_plus: true })
    and misses_no_piece(scans, names, text, Parting { has_line_break: true })
    and misses_no_piece(scans, names, text, Parting { has_line_break: true, has_plus: true })
    and misses_no_quote(scans, names, text, '"')
    and misses_no_quote(scans, names, text, '\'')
}

spec fn is_in_word(scan: Scan, follows_backslash: Bool) -> Bool {
  match scan {
    :after_backslash(_) => true
    :bare(_) | :string_prefix(_) | :type_name(_) | :typed_just_closed(_, _) => not follows_backslash
    else => is_enclosed(scan)
  }
}

// It's in a typed value's quotes or brackets, where white space ends nothing.
spec fn is_enclosed(scan: Scan) -> Bool {
  match scan {
    :typed_quoted(_, quote, _) | :typed_escaped(_, quote, _) => quote is '"' | '\''
    :typed_bracketed(_, _) | :rest_of_entry => true
    else => false
  }
}

spec fn misses_no_quote(scans: [Scan], names: [List<u8>], text: [u8], quote: u8) -> Bool {
  (if is_open(names, text, quote, false) {
    any reach: Reach { scans.has(:quoted(reach, quote, Brackets {})) }
  })
    and (if is_open(names, text, quote, true) {
      any reach: Reach { scans.has(:escaped(reach, quote, Brackets {})) }
    })
    and (if ends_in_byte_string(names, text, quote, false) {
      any reach: Reach { scans.has(:typed_quoted(reach, quote, Brackets {})) }
    })
    and (if ends_in_byte_string(names, text, quote, true) {
      any reach: Reach { scans.has(:typed_escaped(reach, quote, Brackets {})) }
    })
}

spec fn misses_no_bracket(scans: [Scan], names: [List<u8>], text: [u8], closer: u8) -> Bool {
  if ends_in_brackets(names, text, closer) {
    any scan in scans { scan.awaits(closer) }
  }
}

spec fn misses_no_element(scans: [Scan], names: [List<u8>], text: [u8]) -> Bool {
  (if follows_key(names, text) { scans.has(:before_arrow) })
    and (if ends_in_half_arrow(names, text) { scans.has(:in_arrow) })
    and (if awaits_element(names, text) { scans.has(:before_value(:element)) })
    and if ends_in_element(names, text) {
      any scan in scans { scan.hides_at_least(:element) }
    }
}

spec fn misses_no_piece(scans: [Scan], names: [List<u8>], text: [u8], parting: Parting) -> Bool {
  (if follows_piece(names, text, parting.has_line_break, parting.has_plus) {
    any reach: Reach {
      scans.has(:between_pieces(reach, parting))
        or (parting == Parting {}
          and (scans.has(:just_closed(reach, '"')) or scans.has(:just_closed(reach, '\''))))
    }
  })
    and if ends_in_code_after_piece(names, text, parting.has_line_break, parting.has_plus) {
      any reach: Reach { scans.has(:color_between_pieces(reach, parting)) }
    }
}
