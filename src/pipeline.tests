import ./line_rules { Rules }

fn pipeline(tag: Str = "") -> Pipeline {
  Pipeline.new(Assembler.new(Rules { tag }, ["pin"], 1000, Point {}), 2s, 10s)
}

fn at(time: Duration) -> MonotonicTime { MonotonicTime.distant_past() + 1h + time }

fn Pipeline.summary(edit self) -> Text {
  output = @take_output()
  output.runs.map(run => "{run.entry.text} x{run.count}, ").join("")
    + "resume at {output.resume.offset}"
}

test "quiet closes the entry and the run, and the resume point waits for both" {
  var source = pipeline()
  source.feed("a\npin=1\npin=2\npin=3\n", at(0s))
  source.note_caught_up(at(1999ms))
  expect source.summary() == "a x1, resume at 2"
  source.note_caught_up(at(2s))
  expect source.summary() == "pin=*** x3, resume at 20"
}

test "a late read doesn't count as quiet" {
  var source = pipeline()
  source.feed("a\n", at(0s))
  source.feed(" b\n", at(1h))
  source.flush(at(1h))
  expect source.summary() == "a\n b x1, resume at 5"
}

test "a source can go quiet in a busy shared file" {
  var source = pipeline("a|")
  source.feed("a|x\n", at(0s))
  source.feed("b|y\n", at(2s))
  source.note_caught_up(at(2s))
  expect source.summary() == "x x1, resume at 8"
}

test "a run that never ends is still shipped" {
  var source = pipeline()
  for second in 0..=10 { source.feed("a\n", at(1s * second)) }
  expect source.summary() == "resume at 0"
  source.feed("a\n", at(11s))
  expect source.summary() == "a x11, resume at 22"
}
