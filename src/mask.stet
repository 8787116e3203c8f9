// Masks the values of private fields in a text that arrives in pieces.
import json { Json }
import ./field_syntax { Scan }

pub type FieldName = Text where not it.is_blank(), "can't be blank"

// What stands in for a value, whatever its length.
const marker = "***"

pub type Masker {
  names: List<List<u8>>,  // in lower case
  longest_name: Size,
  recent: List<u8> = [],  // the latest bytes in lower case, enough to hold any name
  // Names are looked for inside values too, and a byte is hidden if any scan says so. That way a
  // stray quote in one field can't expose the next.
  scans: List<Scan> = [],
  is_hiding: Bool = false,
}

// What another Masker needs in order to carry on from the same place.
pub data Memory is Json {
  partial_name: List<u8> = [],
  scans: List<Scan> = [],
  is_hiding: Bool = false,
}

pub fn Masker.new(fields: [FieldName], memory: Memory = Memory {}) -> Masker {
  names = fields.map(field => field.bytes.lower_ascii())
  longest_name = names.map(name => name.size).max() else 0
  Memory { partial_name, scans, is_hiding } = memory
  Masker { names, longest_name, recent: partial_name, scans, is_hiding }
}

// A Memory is saved to disk, so of the text it keeps only what may be the start of a name.
pub fn Masker.memory(self) -> Memory {
  var size = min(@recent.size, @longest_name)
  while size > 0 and not @names.any(name => name.starts_with(@recent.last_items(size))) {
    size -= 1
  }

  Memory { partial_name: @recent.last_items(size), scans: @scans, is_hiding: @is_hiding }
}

// Forgets the text so far, at the start of another entry.
pub fn Masker.reset(edit self) {
  @recent.clear()
  @scans.clear()
  @is_hiding = false
}

// Appends the next piece of the text to `out`, with a marker in place of each private value.
pub fn Masker.feed(edit self, piece: [u8], edit out: List<u8>) {
  for byte in piece {
    is_private = @read(byte)
    if not is_private { out.push(byte) } else if not @is_hiding { out.extend(marker) }
    @is_hiding = is_private
  }
}

// Returns whether this byte is part of a private value.
fn Masker.read(edit self, byte: u8) -> Bool {
  is_private = not @scans.is_empty() and advance(edit @scans, byte)

  // Old bytes are dropped many at a time, which is cheaper.
  if @recent.size > @longest_name + 256 { @recent.remove_range(0, 256) }
  @recent.push(byte.lower_ascii())
  if @names.any(name => @recent.ends_with(name)) { @scans.push_unique(:after_name(:line)) }
  is_private
}

// Moves every scan past the byte, and returns whether any of them hides it.
fn advance(edit scans: List<Scan>, byte: u8) -> Bool {
  var is_private = false, going_on = List<Scan>()
  for scan in scans {
    step = scan.step(byte)
    if step.is_private { is_private = true }
    if step.next is some(next) { going_on.push_unique(next) }
  }

  scans = going_on
  is_private
}
