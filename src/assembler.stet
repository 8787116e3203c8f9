// Joins one source's bytes into masked entries. Offsets count all the bytes that it has been given.
part gaps

import json { Json }
import ./line_rules { Rules }
import ./mask { FieldName, Masker }
import ./mask_model { after_kept, after_text, masked_kept }
import ./source_spec { Stream, after_padding, has_begun, without_breaks }
import ./unread { Unread }

// An entry that's closed early, by a pause or by its size, may turn out to go on. The rest is then
// a part with `is_continued` set, whose text belongs directly after that of the part before.
pub data Entry {
  start: Point,
  end: Size,
  text: Text,
  is_continued: Bool,
  origin: ProofOnly<Origin> = proof_only(Origin { earlier: [], plain: [], is_kept: [] }),
}

type OpenEntry { start: Point, text: List<u8> = [], is_continued: Bool, origin: ProofOnly<Origin> }

// An entry's text before masking and omitting, and all that its source had joined before that.
pub spec data Origin { earlier: List<u8>, plain: List<u8>, is_kept: List<Bool> }

spec fn Origin.plus(self, text: [u8], is_kept: Bool) -> Origin {
  Origin {
    ..self,
    plain: @plain + text,
    is_kept: @is_kept + mask_model.repeated(is_kept, text.size),
  }
}

spec fn Origin.omits_nothing(self) -> Bool {
  every is_kept in @is_kept { is_kept }
}

// An offset, with all that's needed to go on from it without reading the bytes before it.
pub data Point is Json {
  offset: Size = 0,
  place: Place = :line_start,
  ending: Ending = :no_line_yet,
  masking: mask.Memory = mask.Memory {},
  omitting: Omitting = :nothing,
  follows_gap: Bool = false,  // whether bytes may be missing since the last part with any text
}

// Where the next byte is.
pub type Place = line_start | own_line | foreign_line

// How the source's latest line ends.
pub type Ending = no_line_yet | plain | backslash

// What's omitted, as of the source's latest line: just that line, or all of its entry.
pub type Omitting = nothing | line | entry

pub type Assembler {
  pub readonly rules: Rules,
  max_bytes: Size,
  masker: Masker,
  unread: Unread,
  pub readonly own_end: Size,  // where the source's own bytes end, so far
  place: Place,
  ending: Ending,
  omitting: Omitting,
  follows_gap: Bool,
  open: OpenEntry? = none,
  pub readonly closed: List<Entry> = [],
  // all its entries' texts, before masking and omitting
  pub readonly joined: ProofOnly<List<u8>> = proof_only([]),
}
  // What it holds is in the stream's order.
  claim if @open is some(open) { open.start.offset <= @unread.offset }
  claim every entry in @closed {
    @closed[0].start.offset <= entry.start.offset <= (@open?.start.offset else @unread.offset)
  }
  claim every later, entry in @closed {
    every earlier in 0..later { @closed[earlier].start.offset <= entry.start.offset }
  }
  claim every method except [append] { @oldest_offset() >= (old self).oldest_offset() }
  // Every entry's text has been through the masker.
  claim every entry in @closed { entry.is_masked_part_of(@joined, @masker.names) }
  claim if @open is some(open) { open.is_up_to_date(@masker, @joined) }
  // No entry is empty, and only a source with patterns to omit has anything omitted.
  claim every entry in @closed { not entry.text.is_empty() }
  claim if @rules.omit.is_empty() {
    (every entry in @closed { entry.origin.omits_nothing() })
      and if @open is some(open) { open.origin.omits_nothing() and @omitting is :nothing }
  }
  claim every method {
    if @rules.omit.is_empty() and old @omitting is :nothing { @omitting is :nothing }
  }
  claim every method {
    @rules == old @rules
      and @masker.names == old @masker.names
      and (old @joined).is_prefix_of(@joined)
  }
  claim every method except [feed, end_file, finish_padding, end_line, read, read_line] {
    identical(@unread, old @unread)
  }
  // The first entry that's closed after a gap stands alone.
  claim if @open is some(open) { open.start.follows_gap == @follows_gap }
  claim every entry in @closed {
    if entry.start.follows_gap { not entry.is_continued }
  }
  claim every method except [take_closed] {
    (old @closed).is_prefix_of(@closed)
      and if old @follows_gap {
        @closed.get((old @closed).size)?.start.follows_gap else @follows_gap
      }
  }
  // The helpers that are left out each do a part of `feed` or `end_file`.
  claim every method except [
    add_to_line,
    begin_line,
    begin_entry,
    add_to_entry,
    append,
    omit,
    read,
    read_line,
  ] {
    if (old self).has_only_own_lines() { @has_only_own_lines() }
  }

// Apart from line breaks, what it has joined is exactly the source's own bytes, in their order.
pub spec fn Assembler.has_only_own_lines(self) -> Bool {
  @unread.stream.tag == @rules.tag.bytes
    and without_breaks(@joined) == @unread.stream.own_bytes()
    and @place.fits(@unread.stream)
}

spec fn Place.fits(self, stream: Stream) -> Bool {
  line = stream.last_line() else return self is :foreign_line
  match self {
    :line_start => line.size == 0
    :own_line => has_begun(line) and line.starts_with(stream.tag)
    :foreign_line =>
      has_begun(line) and not line.starts_with(stream.tag) and not stream.tag.starts_with(line)
  }
}

spec fn Place.empty_stream(self, tag: [u8]) -> Stream {
  first_line: List<u8>? = match self {
    :line_start => []
    :own_line => tag + ['\r']  // A CR isn't counted, but shows that the line has begun.
    :foreign_line => none
  }

  Stream { tag, first_line, bytes: [] }
}

spec fn Entry.is_masked_part_of(self, joined: [u8], names: [List<u8>]) -> Bool {
  (@origin.earlier + @origin.plain).is_prefix_of(joined)
    and @origin.is_kept.size == @origin.plain.size
    and @text
      == @start.shipped(masked_kept(names, @start.masking.state(), @origin.plain, @origin.is_kept))
        .utf8_lossy()
}

spec fn OpenEntry.is_up_to_date(self, masker: Masker, joined: [u8]) -> Bool {
  from = @start.masking.state()
  @origin.earlier + @origin.plain == joined
    and @origin.is_kept.size == @origin.plain.size
    and @text == masked_kept(masker.names, from, @origin.plain, @origin.is_kept)
    and masker.state() == after_kept(masker.names, from, @origin.plain, @origin.is_kept)
}

// The entry is a masked stretch of this source's own lines, less any bytes that were omitted.
pub spec fn Assembler.has_made(self, entry: Entry) -> Bool {
  @has_only_own_lines()
    and entry.is_masked_part_of(@joined, @masker.names)
    and not entry.text.is_empty()
    and if @rules.omit.is_empty() { entry.origin.omits_nothing() }
}

pub spec fn Assembler.private_names(self) -> [List<u8>] { @masker.names }

pub spec fn Assembler.holds_nothing_before(self, offset: Int) -> Bool {
  offset <= @unread.offset
    and (if @open is some(open) { offset <= open.start.offset })
    and every entry in @closed { offset <= entry.start.offset }
}

pub spec fn Assembler.oldest_offset(self) -> Int {
  @closed.first()?.start.offset else @open?.start.offset else @unread.offset
}

pub fn Assembler.new(
  rules: Rules,
  private_fields: [FieldName],
  max_bytes: Size,
  from: Point,
) -> Assembler {
  claim result.rules == rules and result.private_names() == mask.names_of(private_fields)
  claim result.masker == Masker.new(private_fields, from.masking)
  claim result.oldest_offset() == from.offset and result.omitting == from.omitting
  claim result.follows_gap == from.follows_gap
  claim result.has_only_own_lines() and result.unread.stream.bytes.size == 0

  Point { offset, place, ending, masking, omitting, follows_gap } = from
  masker = Masker.new(private_fields, masking)
  stream: ProofOnly<Stream> = proof_only(place.empty_stream(rules.tag.bytes))
  Assembler {
    rules,
    max_bytes,
    masker,
    unread: Unread.new(offset, stream),
    own_end: offset,
    place,
    ending,
    omitting,
    follows_gap,
  }
}

// Returns where to start again in order to get every entry that hasn't been handed over.
pub fn Assembler.resume_point(self) -> Point {
  claim @holds_nothing_before(result.offset)
  claim result.offset == @oldest_offset()

  @closed.first()?.start else @open?.start else @here()
}

fn Assembler.here(self) -> Point {
  claim result.masking.state() == @masker.state() and result.follows_gap == @follows_gap

  Point {
    offset: @unread.offset,
    place: @place,
    ending: @ending,
    masking: @masker.memory(),
    omitting: @omitting,
    follows_gap: @follows_gap,
  }
}

pub fn Assembler.feed(edit self, bytes: [u8]) {
  // It skips the padding that's still at a file's start, and takes every other byte.
  spec was = old @unread
  claim @unread.given()
    == if was.file_start is some(start) {
      was.stream.bytes + was.bytes[..start] + after_padding(was.bytes[start..] + bytes)
    } else {
      was.given() + bytes
    }

  claim (@unread.file_start is not none)
    == (was.file_start is some(start)
      and source_spec.byte_order_mark().starts_with(after_padding(was.bytes[start..] + bytes)))

  claim @unread.given_size() == was.given_size() + bytes.size

  @unread.add(bytes)
  @read()
}

// Closes the entry in progress, even in the middle of a line.
pub fn Assembler.close_entry(edit self) {
  // The masker carries on, and no text is dropped but line breaks that follow a gap.
  claim @masker == old @masker and @open is none
  claim if old @open is some(open) and open.start.shipped(open.text).size > 0 {
    @closed.last() is some(last)
      and @closed == old @closed + [last]
      and last.origin == open.origin
      and last.start == open.start
  } else {
    @closed == old @closed
  }

  var open = @open.take() else return
  open.stand_alone_after_gap()
  if open.text.is_empty() { return }  // It's only a line's end, or more of a masked value.
  @closed.push(Entry {
    start: open.start,
    end: @own_end,
    text: open.text.utf8_lossy(),
    is_continued: open.is_continued,
    origin: open.origin,
  })

  @follows_gap = false
}

// Says that the next bytes come from another file. They begin a line if the source has a tag, since
// they may be another source's, or if bytes may be missing before them. Returns true if that cuts a
// tagged line of its own short.
pub fn Assembler.end_file(edit self, leaves_gap: Bool) -> Bool {
  claim if @rules.tag.is_empty() and not leaves_gap {
    @unread.given() == (old @unread).given()
      and (@unread.file_start is not none or (@place is :line_start and @unread.bytes.is_empty()))
      and if old @unread.file_start is none {
        identical(self, Assembler { ..old self, unread: @unread })
          and @unread.offset == old @unread.offset
          and @unread.bytes == old @unread.bytes
      }
  } else {
    @unread.stream.bytes == (old @unread).given() + ['\n']
      and @unread.bytes.is_empty()
      and @unread.file_start is none
  }

  claim @unread.given_size() == (old @unread).given_size()
  claim if leaves_gap { @follows_gap }

  @finish_padding()
  has_tag = not @rules.tag.is_empty()
  if not has_tag and not leaves_gap {
    if @place is not :line_start or not @unread.bytes.is_empty() { @unread.begin_file() }
    return false
  }

  is_cut_short = @end_line()
  if leaves_gap { @leave_gap(is_in_own_line: is_cut_short) }
  has_tag and is_cut_short
}

// If the file has ended in what might have begun a byte-order mark, that's text after all.
fn Assembler.finish_padding(edit self) {
  if @unread.file_start is none { return }
  @unread.end_padding()
  @read()
}

// Ends the line at a file's end. Returns true if that cuts a line of its own short.
fn Assembler.end_line(edit self) -> Bool {
  @read(is_last: true)
  @unread.end_line()
  replace(edit @place, :line_start) is :own_line
}

// Hands over the entries that have been closed, oldest first.
pub fn Assembler.take_closed(edit self) -> List<Entry> { replace(edit @closed, []) }

// Reads as far as it can. With `is_last`, no more of the line will come, so that's to the end.
fn Assembler.read(edit self, is_last: Bool = false) {
  claim @unread.given() == (old @unread).given()
  claim @unread.given_size() == (old @unread).given_size()
  claim @unread.file_start == old @unread.file_start
  claim @unread.stream.tag == (old @unread.stream).tag
  claim if is_last and @unread.file_start is none { @unread.bytes.is_empty() }
  claim if (old self).has_only_own_lines() {
    without_breaks(@joined) == @unread.stream.own_bytes()
      and (is_last or @place.fits(@unread.stream))
  }

  input = @unread.take_all() else return
  var at = 0
  while at < input.size {
    invariant @unread.stream == (old @unread.stream).plus(input[..at])
    invariant if (old self).has_only_own_lines() {
      without_breaks(@joined) == @unread.stream.own_bytes()
        and ((is_last and at == input.size) or @place.fits(@unread.stream))
    }

    if @place is :line_start { at += @unread.pass_padding(input[at..]) }
    at += @read_line(input[at..], is_last) else break
  }

  @unread.put_back(input[at..])
}

// Reads up to the first line break, and returns how many bytes that took, or none if it needs more.
fn Assembler.read_line(edit self, input: [u8], is_last: Bool) -> Size? {
  proved require if @has_only_own_lines() { @unread.stream.keeps(input) }

  (line, after) = input.cut('\n')
  has_break = after is not none
  is_whole = has_break or is_last
  keeps_cr = is_last and @rules.tag.is_empty()  // Only with a tag does a file's end stand for LF.
  text = if keeps_cr { line } else { line_text(line, is_whole) }
  size = if has_break { line.size + 1 } else if is_last { line.size } else { text.size }
  if size == 0 or not @add_to_line(text, is_whole) { return none }

  // A line break adds none of the source's bytes, and starts another line.
  spec with_text = @unread.stream.plus(text)
  spec ending = input[text.size..size]
  prove if ending.size > 0 {
    with_text.plus(ending).own_bytes() == with_text.own_bytes()
      and (not has_break or Place.line_start.fits(with_text.plus(ending)))
  } by {
    source_spec.ending_adds_nothing(with_text, ending)
  }

  @unread.pass(input[..size])
  if @place is :own_line { @own_end = @unread.offset }
  if has_break { @place = :line_start }
  size
}

// Leaves out a closing CR, and the start of a character whose other bytes may yet come.
fn line_text(line: [u8], is_whole: Bool) -> [u8] {
  claim result.is_prefix_of(line)
  claim if is_whole { line == result or line == result + ['\r'] }

  text = line.strip_suffix("\r") else line
  if is_whole { text } else { text.trim_partial_char() }
}

// Returns false, and changes nothing, if it needs more of the line. This and `add_to_entry` are
// inline, since the calls would slow down a log of short lines.
inline fn Assembler.add_to_line(edit self, text: [u8], is_whole: Bool) -> Bool {
  proved require not text.has('\n')
  proved require if @has_only_own_lines() { @unread.stream.keeps(text) }

  claim if (old self).has_only_own_lines() and result {
    without_breaks(@joined) == @unread.stream.plus(text).own_bytes()
      and (is_whole or @place.fits(@unread.stream.plus(text)))
  }

  claim if not result { not is_whole and identical(self, old self) }

  // The masker forgets nothing, unless the rules say that this line begins an entry.
  claim (old self).begins_entry(text, is_whole) or @has_masked_all_since(old self)

  proof if @unread.stream.keeps(text) { source_spec.line_grows(@unread.stream, text) }
  match @place {
    :own_line => @add_to_entry(text)
    :foreign_line => {}
    :line_start => match @rules.classify(text, is_whole) {
      :undecided => return false
      :foreign => @place = :foreign_line
      :begins => @begin_line(text[@rules.tag.size..], true)
      :continues => @begin_line(text[@rules.tag.size..], false)
    }
  }

  true
}

spec fn Assembler.has_masked_all_since(self, before: Assembler) -> Bool {
  (from, added) = (before.masker.state(), @joined[before.joined.size..])
  @masker.state()
    == if @omitting is :nothing {
      after_text(@masker.names, from, added)
    } else {
      mask_model.after_skipped(@masker.names, from, added)
    }
}

spec fn Assembler.begins_entry(self, text: [u8], is_whole: Bool) -> Bool {
  @place is :line_start
    and @rules.classify(text, is_whole) is :begins
    and not (@ending is :backslash and @rules.backslash)
}

fn Assembler.begin_line(edit self, body: [u8], begins_entry: Bool) {
  claim without_breaks(@joined) == without_breaks(old @joined) + without_breaks(body)
  claim @place is :own_line

  is_joined = not begins_entry or (@ending is :backslash and @rules.backslash)
  if @ending is :no_line_yet {
    @begin_entry(body)
  } else if is_joined {
    if @omitting is not :entry {
      @omitting = if @rules.omits(body) { :line } else { :nothing }
    }

    @add_to_entry(concat(["\n", body]))
  } else {
    @close_entry()

    // This is the only reset. An entry that's closed early keeps its masker, since the rest of a
    // private value may follow.
    @masker.reset()
    @begin_entry(body)
  }

  @place = :own_line
}

fn Assembler.begin_entry(edit self, body: [u8]) {
  claim @joined == old @joined + body and @has_masked_all_since(old self)

  @close_entry()
  @omitting = if @rules.omits(body) { :entry } else { :nothing }
  if @is_omitting() { @omit(body) } else { @append(@empty_entry(is_continued: false), body) }
}

inline fn Assembler.add_to_entry(edit self, text: [u8]) {
  claim @joined == old @joined + text and @has_masked_all_since(old self)

  if @is_omitting() { @omit(text) } else { @append(@continue_entry(), text) }
}

// Returns whether the source's latest line is omitted.
pub fn Assembler.is_omitting(self) -> Bool { @omitting is not :nothing }

// Takes the open entry, or starts another part of it if it's closed or full.
fn Assembler.continue_entry(edit self) -> OpenEntry {
  if @open is some(open) and (open.text.size >= @max_bytes or open.is_empty_line_after_gap()) {
    @close_entry()
  }

  @open.take() else @empty_entry(is_continued: true)
}

fn Assembler.empty_entry(self, is_continued: Bool) -> OpenEntry {
  OpenEntry {
    start: @here(),
    is_continued,
    origin: proof_only(Origin { earlier: @joined, plain: [], is_kept: [] }),
  }
}

// Masks the text, adds it to the entry, and leaves that entry open.
fn Assembler.append(edit self, take entry: OpenEntry, text: [u8]) {
  proved require entry.start.offset <= @unread.offset and entry.start.follows_gap == @follows_gap
  proved require every earlier in @closed { earlier.start.offset <= entry.start.offset }
  proved require entry.is_up_to_date(@masker, @joined)
  proved require @omitting is :nothing
    and if @rules.omit.is_empty() { entry.origin.omits_nothing() }

  proof mask_model.adds_piece(
    @masker.names,
    entry.start.masking.state(),
    entry.origin.plain,
    entry.origin.is_kept,
    text,
    true,
  )
  @masker.feed(text, edit entry.text)
  entry.origin = proof_only(entry.origin.plus(text, true))
  @joined = proof_only(@joined + text)
  @open = entry
  @ending = @ending.after(text)
}

// The text isn't shipped, but it has the same effect on the lines that follow it.
fn Assembler.omit(edit self, text: [u8]) {
  proved require @omitting is not :nothing

  // A later part with nothing to ship mustn't hold the position back.
  if @open is some(open) and open.is_continued and open.text.is_empty() { @close_entry() }
  proof if @open is some(open) {
    mask_model.adds_piece(
      @masker.names,
      open.start.masking.state(),
      open.origin.plain,
      open.origin.is_kept,
      text,
      false,
    )
  }

  @masker.skip(text)
  if edit @open is some(open) { open.origin = proof_only(open.origin.plus(text, false)) }
  @joined = proof_only(@joined + text)
  @ending = @ending.after(text)
}

fn Ending.after(self, text: [u8]) -> Ending {
  last = text.last() else return self
  if last == '\\' { :backslash } else { :plain }
}
