// Folds one source's identical, neighboring entries into a count.
import ./assembler { Entry }

// `count` entries in a row, which span the bytes from the entry's start to its end.
pub data Run { entry: Entry, count: Size }

pub type Folder { pub readonly current: Run? = none }

pub fn Folder.new() -> Folder { Folder {} }

spec fn copies(text: Text, count: Int) -> [Text] {
  if count <= 0 { [] } else { copies(text, count - 1) + [text] }
}

// The texts that a run stands for.
pub spec fn unfolded(run: Run?) -> [Text] {
  if run is some(folded) { copies(folded.entry.text, folded.count) } else { [] }
}

// Returns the run that this entry ends, if it doesn't belong to it.
pub fn Folder.add(edit self, take entry: Entry) -> Run? {
  // Nothing is lost, added, changed or reordered.
  claim unfolded(result) + unfolded(@current) == unfolded(old @current) + [(old entry).text]

  // A later part of an entry is never counted with what comes before it or after it.
  claim if (old entry).is_continued or (old @current)?.entry.is_continued == true {
    result == old @current and @current == Run { entry: old entry, count: 1 }
  }

  if edit @current is some(run) and is_repeat(run.entry, entry) {
    run.count += 1
    run.entry.end = entry.end
    return none
  }

  replace(edit @current, Run { entry, count: 1 })
}

pub fn Folder.end_run(edit self) -> Run? {
  claim result == old @current and @current is none

  @current.take()
}

// The later parts of an entry aren't entries, so they're never counted as repeats.
fn is_repeat(earlier: Entry, later: Entry) -> Bool {
  earlier.text == later.text and not earlier.is_continued and not later.is_continued
}
