// Masks the values of private fields in a text that arrives in pieces.
import json { Json }
import unicode
import ./field_syntax { Scan }
import ./mask_model { State, after_byte, after_text }
import ./old_memory { MemoryV2 }

// The separator and any white space are looked for after the name, so they can't be part of it.
pub type FieldName = Text
  where it.bytes.last() is not none | some('=' | ':') and unicode.trim(it) == it,
    "can't be blank, begin or end with white space, or end with = or :"

// What stands in for a value, whatever its length.
const marker = "***"

// Values that are open in different brackets each need a scan, and every byte costs the square of
// their number. With more than this, the rest of the entry is hidden.
pub const max_scans = 64

pub type Masker {
  pub readonly names: List<List<u8>>,  // in lower case
  longest_name: Size,
  recent: List<u8> = [],  // the latest bytes in lower case, enough to hold any name
  // Names are looked for inside values too, and a byte is hidden if any scan says so. That way a
  // stray quote in one field can't expose the next.
  scans: List<Scan> = [],
  is_hiding: Bool = false,  // whether the last byte that was fed has a marker in its place
}
  claim every name in @names { name.size <= @longest_name }

pub spec fn Masker.state(self) -> State {
  State {
    partial_name: mask_model.partial_name(@names, @recent),
    scans: @scans,
    is_hiding: @is_hiding,
  }
}

// What another Masker needs in order to carry on from the same place.
pub data Memory { partial_name: List<u8> = [], scans: List<Scan> = [], is_hiding: Bool = false }

pub Memory is Json {
  version = 3
  fn upgrade(take old: MemoryV2) -> Memory {
    scans = old.scans.map(scan => scan.upgraded())
    Memory { partial_name: old.partial_name, scans, is_hiding: old.is_hiding }
  }
}

pub spec fn Memory.state(self) -> State {
  State { partial_name: @partial_name, scans: @scans, is_hiding: @is_hiding }
}

pub spec fn names_of(fields: [FieldName]) -> [List<u8>] {
  fields.map(field => field.bytes.lower_ascii())
}

pub fn Masker.new(fields: [FieldName], memory: Memory = Memory {}) -> Masker {
  claim every field in fields { result.names.has(field.bytes.lower_ascii()) }
  claim result.names == names_of(fields)

  // Given another's memory, it carries on exactly as that one would.
  claim every other: Masker {
    if other.names == result.names and other.state() == memory.state() {
      result.state() == other.state()
    }
  }

  names = fields.map(field => field.bytes.lower_ascii())
  longest_name = names.map(name => name.size).max() else 0
  Memory { partial_name, scans, is_hiding } = memory
  Masker { names, longest_name, recent: partial_name, scans, is_hiding }
}

// A Memory is saved to disk, so of the text it keeps only what may be the start of a name.
pub fn Masker.memory(self) -> Memory {
  claim result.state() == @state()

  var size = min(@recent.size, @longest_name)
  proof mask_model.old_bytes_are_no_name(@names, @recent, @recent.size - size)
  while size > 0 and not @names.any(name => name.starts_with(@recent.last_items(size))) {
    invariant mask_model.partial_name(@names, @recent[@recent.size - size..])
      == @state().partial_name

    size -= 1
  }

  Memory { partial_name: @recent.last_items(size), scans: @scans, is_hiding: @is_hiding }
}

// Forgets the text so far, at the start of another entry.
pub fn Masker.reset(edit self) {
  claim @state() == mask_model.fresh()

  @recent.clear()
  @scans.clear()
  @is_hiding = false
}

// Appends the next piece of the text to `out`, with a marker in place of each private value.
pub fn Masker.feed(edit self, piece: [u8], edit out: List<u8>) {
  // It adds exactly what the model does, each byte in its place.
  claim out == old out + mask_model.masked(@names, (old self).state(), piece)
  claim @state() == after_text(@names, (old self).state(), piece)
  claim @names == old @names

  for at, byte in piece {
    invariant out == old out + mask_model.masked(@names, (old self).state(), piece[..at])
    invariant @state() == after_text(@names, (old self).state(), piece[..at])

    is_private = @read(byte)
    if not is_private { out.push(byte) } else if not @is_hiding { out.extend(marker) }
    @is_hiding = is_private
  }
}

// Reads a piece that won't be shipped, since a private value may begin or end in it.
pub fn Masker.skip(edit self, piece: [u8]) {
  claim @state() == mask_model.after_skipped(@names, (old self).state(), piece)
  claim @names == old @names

  for byte in piece { _ = @read(byte) }
}

// Returns whether this byte is part of a private value.
fn Masker.read(edit self, byte: u8) -> Bool {
  claim State { ..@state(), is_hiding: result } == after_byte(@names, (old self).state(), byte)
  claim @names == old @names and @is_hiding == old @is_hiding

  is_private = not @scans.is_empty() and advance(edit @scans, byte)

  // Old bytes are dropped many at a time, which is cheaper.
  if @recent.size > @longest_name + 256 {
    proof mask_model.old_bytes_are_no_name(@names, @recent, 256)
    @recent.remove_range(0, 256)
  }

  proof mask_model.partial_name_is_enough(@names, @recent, byte.lower_ascii())
  @recent.push(byte.lower_ascii())
  if @names.any(name => @recent.ends_with(name)) { @scans.push_unique(:after_name(:line)) }
  is_private
}

// Moves every scan past the byte, and returns whether any of them hides it.
fn advance(edit scans: List<Scan>, byte: u8) -> Bool {
  claim scans == mask_model.limited(mask_model.stepped(old scans, byte), result)
  claim result == any scan in old scans { scan.step(byte).is_private }

  var is_private = false, going_on = List<Scan>()
  for scan in scans {
    step = scan.step(byte)
    if step.is_private { is_private = true }
    if step.next is some(next) { going_on.push_unique(next) }
    if step.branch is some(branch) { going_on.push_unique(branch) }
  }

  scans = if is_private and going_on.size > max_scans { [:rest_of_entry] } else { going_on }
  is_private
}
