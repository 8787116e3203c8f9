// Masks the values of private fields in a text that arrives in pieces.
import json { Json }
import ./field_syntax { Reach, Scan }
import ./mask_spec {
  awaits_value, ends_in_byte_string, ends_in_object, ends_in_string_prefix, ends_in_type_name,
  ends_in_word, follows_name, is_open, last_is_private,
}

pub type FieldName = Text where not it.is_blank(), "can't be blank"

// What stands in for a value, whatever its length.
const marker = "***"

pub type Masker {
  names: List<List<u8>>,  // in lower case
  longest_name: Size,
  recent: List<u8> = [],  // the latest bytes in lower case, enough to hold any name
  // Names are looked for inside values too, and a byte is hidden if any scan says so. That way a
  // stray quote in one field can't expose the next.
  scans: List<Scan> = [],
  is_hiding: Bool = false,
  seen: ProofOnly<List<u8>> = proof_only([]),  // all the pieces so far, in lower case
}
  claim every name in @names { name.size <= @longest_name }
  claim have_same_end(@recent, @seen, min(@seen.size, @longest_name))
  claim misses_no_field(@scans, @names, @seen)

spec fn have_same_end(a: [u8], b: [u8], size: Int) -> Bool {
  0 <= size <= a.size and size <= b.size and a[a.size - size..] == b[b.size - size..]
}

spec fn misses_no_field(scans: [Scan], names: [List<u8>], text: [u8]) -> Bool {
  (if follows_name(names, text) {
    any reach: Reach { scans.has(:after_name(reach)) }
  })
    and (if awaits_value(names, text) {
      any reach: Reach { scans.has(:before_value(reach)) }
    })
    and (if ends_in_word(names, text) {
      any scan in scans {
        any reach: Reach { scan.hides_at_least(reach) }
      }
    })
    and (if ends_in_string_prefix(names, text) {
      any reach: Reach { scans.has(:string_prefix(reach)) }
    })
    and (if ends_in_type_name(names, text) {
      any scan in scans { scan is :string_prefix(_) | :type_name(_) }
    })
    and (if ends_in_object(names, text) {
      any scan in scans { scan.awaits_closing_bracket() }
    })
    and misses_no_quote(scans, names, text, '"')
    and misses_no_quote(scans, names, text, '\'')
}

spec fn misses_no_quote(scans: [Scan], names: [List<u8>], text: [u8], quote: u8) -> Bool {
  (if is_open(names, text, quote, false) { scans.has(:quoted(quote, 0)) })
    and (if is_open(names, text, quote, true) { scans.has(:escaped(quote, 0)) })
    and (if ends_in_byte_string(names, text, quote, false) {
      any reach: Reach { scans.has(:typed_quoted(reach, quote, 0)) }
    })
    and (if ends_in_byte_string(names, text, quote, true) {
      any reach: Reach { scans.has(:typed_escaped(reach, quote, 0)) }
    })
}

// What another Masker needs in order to carry on from the same place.
pub data Memory is Json {
  partial_name: List<u8> = [],
  scans: List<Scan> = [],
  is_hiding: Bool = false,
}

pub fn Masker.new(fields: [FieldName], memory: Memory = Memory {}) -> Masker {
  claim every field in fields { result.names.has(field.bytes.lower_ascii()) }

  names = fields.map(field => field.bytes.lower_ascii())
  longest_name = names.map(name => name.size).max() else 0
  Memory { partial_name, scans, is_hiding } = memory
  Masker { names, longest_name, recent: partial_name, scans, is_hiding }
}

// A Memory is saved to disk, so of the text it keeps only what may be the start of a name.
pub fn Masker.memory(self) -> Memory {
  var size = min(@recent.size, @longest_name)
  while size > 0 and not @names.any(name => name.starts_with(@recent.last_items(size))) {
    size -= 1
  }

  Memory { partial_name: @recent.last_items(size), scans: @scans, is_hiding: @is_hiding }
}

// Forgets the text so far, at the start of another entry.
pub fn Masker.reset(edit self) {
  @recent.clear()
  @seen = proof_only([])
  @scans.clear()
  @is_hiding = false
}

// Appends the next piece of the text to `out`, with a marker in place of each private value.
pub fn Masker.feed(edit self, piece: [u8], edit out: List<u8>) {
  claim @seen == old @seen + lowered(piece)

  // Each byte that it adds is an asterisk, or comes from outside the private values.
  claim every added in out[(old out).size..] { may_show(@names, old @seen, piece, added) }

  for byte in piece {
    is_private = @read(byte)
    if not is_private { out.push(byte) } else if not @is_hiding { out.extend(marker) }
    @is_hiding = is_private
  }
}

spec fn lowered(text: [u8]) -> [u8] { text.map(byte => byte.lower_ascii()) }

spec fn may_show(names: [List<u8>], before: [u8], piece: [u8], shown: u8) -> Bool {
  shown == '*' or any at in 0..piece.size {
    piece[at] == shown and not last_is_private(names, before + lowered(piece[..at + 1]))
  }
}

// Returns whether this byte is part of a private value.
fn Masker.read(edit self, byte: u8) -> Bool {
  claim @seen == old @seen + [byte.lower_ascii()]
  claim if last_is_private(@names, @seen) { result }

  @seen = proof_only(@seen + [byte.lower_ascii()])
  is_private = not @scans.is_empty() and advance(edit @scans, byte)

  // Old bytes are dropped many at a time, which is cheaper.
  if @recent.size > @longest_name + 256 { @recent.remove_range(0, 256) }
  @recent.push(byte.lower_ascii())
  if @names.any(name => @recent.ends_with(name)) { @scans.push_unique(:after_name(:line)) }
  is_private
}

// Moves every scan past the byte, and returns whether any of them hides it.
fn advance(edit scans: List<Scan>, byte: u8) -> Bool {
  claim every scan in old scans {
    (if scan.step(byte).is_private { result })
      and (if scan.step(byte).next is some(next) { scans.has(next) })
  }

  var is_private = false, going_on = List<Scan>()
  for scan in scans {
    step = scan.step(byte)
    if step.is_private { is_private = true }
    if step.next is some(next) { going_on.push_unique(next) }
  }

  scans = going_on
  is_private
}
