// One source's runs that the collector hasn't confirmed, and the position that's safe to save.
import ./folding { Run }
import ./positions { Position }

// Reading from `resume` would give this run again.
pub data Waiting { run: Run, resume: Position? }

pub type Backlog {
  pub readonly waiting: List<Waiting> = [],
  pub readonly bytes: Int = 0,
  pub readonly reached: Position? = none,  // The reader holds nothing from before this.
}
  claim every later in 0..@waiting.size {
    every earlier in 0..later + 1 {
      offset_of(@waiting[earlier].resume) <= @waiting[later].run.entry.start.offset
    }
  }
  claim every item in @waiting { offset_of(item.resume) <= offset_of(@reached) }
  claim @bytes == @waiting.sum(item => item.run.entry.text.size)

pub fn Backlog.new() -> Backlog { Backlog {} }

// With no position, a source is read from its start.
pub fn offset_of(position: Position?) -> Size { position?.point.offset else 0 }

pub fn Backlog.advance(edit self, position: Position) {
  require offset_of(@reached) <= position.point.offset
  claim @waiting == old @waiting

  @reached = position
}

pub fn Backlog.add(edit self, take run: Run) {
  require offset_of(@reached) <= run.entry.start.offset
  claim @waiting.map(item => item.run) == (old @waiting).map(item => item.run) + [old run]

  @bytes += run.entry.text.size
  @waiting.push(Waiting { run, resume: @reached })
}

// Forgets the oldest runs, which the collector now has.
pub fn Backlog.confirm(edit self, count: Size) {
  require count <= @waiting.size
  claim @waiting == (old @waiting)[count..]

  @bytes -= @waiting[..count].sum(item => item.run.entry.text.size)
  @waiting.remove_range(0, count)
}

pub fn Backlog.safe_position(self) -> Position? {
  // It never passes the first byte of an unconfirmed entry.
  claim if result is some(safe) {
    every item in @waiting { safe.point.offset <= item.run.entry.start.offset }
  }

  // Once everything is confirmed, it's as far as the reader has got.
  claim if @waiting.is_empty() { result == @reached }

  if @waiting.first() is some(oldest) { oldest.resume } else { @reached }
}
