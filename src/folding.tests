// Each text takes ten bytes of the log, and one that begins with a space continues an entry.
fn fold(texts: [Str]) -> List<Text> {
  var folder = Folder {}, runs = List<Run>()
  for index, text in texts {
    start = assembler.Point { offset: index * 10 }
    entry = Entry { start, end: start.offset + 10, text, is_continued: text.starts_with(" ") }
    if folder.add(entry) is some(run) { runs.push(run) }
  }

  if folder.end_run() is some(run) { runs.push(run) }
  runs.map(run => "{run.entry.text} x{run.count} {run.entry.start.offset}-{run.entry.end}")
}

test "neighbors fold into a run that spans all their bytes" {
  expect fold(["a", "a", "a", "b", "a"]) == ["a x3 0-30", "b x1 30-40", "a x1 40-50"]
  expect fold([]).is_empty()
}

test "the later parts of an entry don't fold" {
  expect fold(["a", " b", " b"]) == ["a x1 0-10", " b x1 10-20", " b x1 20-30"]
}
