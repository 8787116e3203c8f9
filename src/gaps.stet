// What a gap between two files does to the entries. Bytes may be missing there, so the text after
// it can't be added to the entry before it, even if its lines would continue that.
//
// So a gap closes the entry, and sets `follows_gap` until a part with any text has been closed.
// That part stands alone. The masking and the omitting go on, in case the gap is in a private
// value.
part of assembler

fn Assembler.leave_gap(edit self, is_in_own_line: Bool) {
  @close_entry()
  @follows_gap = true

  // The rest of that line may come next, and mustn't be taken for a line that resets the masker.
  if is_in_own_line { @ending = :no_line_yet }
}

// After a gap, there's no entry for the part to continue, or for a line break to join it to.
fn OpenEntry.stand_alone_after_gap(edit self) {
  claim @text == (old @start).shipped(old @text)
  claim @is_continued == (old @is_continued and not @start.follows_gap)
  claim @start == old @start and @origin == old @origin

  if not @start.follows_gap { return }
  @is_continued = false
  @text.remove_range(0, @text.skip(0, "\n"))
}

// Such a part is closed before more is added, so that the entry starts at its first line with text.
fn OpenEntry.is_empty_line_after_gap(self) -> Bool { @start.follows_gap and @text == "\n" }

spec fn Point.shipped(self, text: [u8]) -> [u8] {
  if @follows_gap { text[text.find_where(byte => byte != '\n') else text.size..] } else { text }
}
