import random
import ./joining_model { DrawnRules, draw_files, draw_log }

fn assembler(rules: Rules = Rules {}, max_bytes: Size = 1000, from: Point = Point {}) -> Assembler {
  Assembler.new(rules, ["pin"], max_bytes, from)
}

fn Assembler.texts(edit self) -> List<Text> { @take_closed().map(entry => entry.text) }

// Feeds it the bytes, lets the source go quiet, and returns what has been closed.
fn Assembler.burst(edit self, bytes: [u8]) -> List<Text> {
  @feed(bytes)
  @close_entry()
  @texts()
}

// A source that's reading a log, and the parts that it has handed over.
type Playback {
  source: Assembler,
  log: List<u8>,
  file_starts: List<Int> = [],  // of the files after the first
  at: Int = 0,
  parts: List<Entry> = [],
}

fn Playback.read(edit self, max_bytes: Size) {
  if @file_starts.has(@at) { _ = @source.end_file(leaves_gap: false) }
  file_end = @file_starts.first_where(start => start > @at) else @log.size
  piece = @log[@at..file_end].first_items(max_bytes)
  @source.feed(piece)
  @at += piece.size
}

fn Playback.pause(edit self) { @source.close_entry() }

fn Playback.hand_over(edit self) { @parts.append(@source.take_closed()) }

// This loses whatever is closed and hasn't been handed over.
fn Playback.restart(edit self) {
  point = json.decode<Point>(json.encode(@source.resume_point()))
  expect "pin".bytes.starts_with(point.masking.partial_name)  // No other text is saved.
  @at = point.offset
  @source = assembler(@source.rules, @source.max_bytes, point)
}

// Reads the rest of the log at once, and returns all the parts.
fn Playback.finish(edit self) -> List<Entry> {
  @read(@log.size)
  @pause()
  @hand_over()
  @parts
}

// Does the same in small reads, with drawn pauses and restarts.
fn Playback.finish_fitfully(edit self, edit rng: random.Rng) -> List<Entry> {
  while @at < @log.size {
    match rng.below(10) {
      0 | 1 => @pause()
      2 | 3 | 4 => @hand_over()
      5 => @restart()
      else => @read(1 + rng.below(6))
    }
  }

  @finish()
}

// Checks what's shipped with a pause and a restart at each byte in turn.
fn check_every_restart(source: Assembler, written: Str, shipped: Str) {
  for cut in 0..=written.size {
    var playback = Playback { source, log: written.bytes }
    playback.read(cut)
    playback.pause()
    playback.hand_over()
    playback.restart()
    expect playback.finish().map(part => part.text).join("") == shipped
  }
}

test "an entry closes when the next begins" {
  var source = assembler()
  source.feed("Error\r\n  at f\n\n  at g\n")
  expect source.texts().is_empty()
  source.feed("n")
  expect source.take_closed() is [entry]
    and entry.start == Point {}
    and entry.end == 22
    and entry.text == "Error\n  at f\n\n  at g"
    and not entry.is_continued
  expect source.burst("ext\n") == ["next"]
}

test "a backslash joins lines only if the rules say so" {
  var joining = assembler(Rules { backslash: true }), plain = assembler()
  expect joining.burst("a\\\nb\nc\n") == ["a\\\nb", "c"]
  expect plain.burst("a\\\nb\n") == ["a\\", "b"]
}

test "another source's lines neither join an entry nor close it" {
  var source = assembler(Rules { tag: "a|" })
  expect source.burst("a|Error\nb|up\nb| at b\na| at a\n") == ["Error\n at a"]
}

test "a pause inside a private field exposes none of it" {
  var source = assembler()
  expect source.burst("login p") == ["login p"]
  expect source.burst("in='12") == ["in='***"]
  expect source.burst("34\n").is_empty()
  expect source.burst(" 56' ok\n") == ["' ok"]
}

test "a restart at any byte exposes nothing, and saves nothing private" {
  check_every_restart(assembler(), "a pin='98\n 98' b\n", "a pin='***' b")
}

test "a value stays hidden when a point that was saved at any byte is read back" {
  (written, shipped) = each(
    ("pin: a.T \{\n 9: ['\\') 9']\n },\n ok\n", "pin: ***\n ok"),
    ("pin: b'9\\'\n 9''\n 9',\n ok\n", "pin: ***\n ok"),
    ("pin: \{9\n 9}9 9\n ok\n", "pin: ***\n ok"),
    ("'pin':'9'9,9 ok\n", "'pin':'***'*** ok"),
    ("pin: 9\\\n\n 9 9\n ok\n", "pin: ***\n\n ***\n ok"),
    ("[pin]\u{1b}[m => 9 9\n ok\n", "[pin]\u{1b}[m =*** ***\n ok"),
    ("pin=\{[(9] 9}) 9} ')'] 9) 9} ok\n", "pin=*** ok"),
    ("pin='9' +\n \u{1b}[1m'9 9'\n + \"9\" ok\n", "pin='***' +\n \u{1b}[1m'***'\n + \"***\" ok"),
  )
  check_every_restart(assembler(), written, shipped)
}

test "a quote that's never closed hides only its own entry" {
  var source = assembler()
  expect source.burst("pin='12\n 34\nnext\n") == ["pin='***", "next"]
  expect source.burst("pin=b'1 2\n 34\npin=T(1 2\n 34\nnext\n") == ["pin=***", "pin=***", "next"]
}

test "a character is kept whole, and bytes that aren't UTF-8 are replaced" {
  var source = assembler()
  expect source.burst(['a', 0xc3]) == ["a"]
  expect source.burst([0xa9, 0xff, '\n']) == ["é\u{fffd}"]
}

test "a long entry is closed in parts" {
  var source = assembler(max_bytes: 4)
  expect source.burst("ab\n c\n d\n e\n f\n") == ["ab\n c", "\n d\n e", "\n f"]
}

test "a gap ends the line, but not the masking" {
  var shared = assembler(Rules { tag: "a|" }), alone = assembler()
  shared.feed("a|half")
  expect shared.end_file(leaves_gap: true)
  expect shared.burst("b|other\na|next\n") == ["half", "next"]

  alone.feed("pin=12")
  expect not alone.end_file(leaves_gap: true)
  expect alone.burst("34 ok\n") == ["pin=***", " ok"]
}

test "with a tag, a file's end does what a line break would" {
  torn = each("a|half", "a|half\r", "a|x\\", "a|pin='1", "a|x\na|", "a|x\na", "b|x", "a|x\n")
  next = each("b|other\na| more\n", "a| more\n", "a|next\n", "|rest\na|next\n")
  rules = Rules { tag: "a|", backslash: true }
  var rotated = assembler(rules), whole = assembler(rules)
  rotated.feed(torn)
  expect rotated.end_file(leaves_gap: false) == (torn.split('\n').last() else "").starts_with("a|")
  expect rotated.burst(next) == whole.burst("{torn}\n{next}")
}

fn omitting(patterns: [line_rules.Pattern], max_bytes: Size = 1000) -> Assembler {
  assembler(Rules { omit: patterns, backslash: true }, max_bytes)
}

test "an omitted entry takes its later lines with it, and an omitted line goes alone" {
  (written, shipped): (Str, List<Text>) = each(
    ("a\nDEBUG\n b\n\n lib\n c\nd\n", ["a", "d"]),
    ("a\r\n lib\r\n\r\n b\r\n", ["a\n\n b"]),
    (" lib\n b\nc\n", ["c"]),
    ("\n\0DEBUG\n b\n\u{feff}c\n\0 lib\n", ["c"]),
    ("a\\\nDEBUG\n b\n", ["a\\\n b"]),
    ("a\n lib\\\nb\n", ["a\nb"]),
    ("a\\\n lib\nb\n", ["a\\", "b"]),
    ("DEBUG\\\na\nb\n", ["b"]),
  )
  var source = omitting(["DEBUG", " lib"])
  expect source.burst(written) == shipped
}

test "omitting a line exposes no private value, wherever a restart falls" {
  (written, shipped) = each(
    ("a\n lib pin='9\n 9' ok\n", "a***' ok"),
    ("pin='9\n lib 9\n 9' ok\n", "pin='***' ok"),
    ("pin='9\n lib 9'\n ok\n", "pin='***\n ok"),
    ("a\n lib pin:\n 9\n 9\n", "a***"),
    ("a\n lib pin=9\\\n 9 ok\n", "a\n *** ok"),
    ("pin=9\\\n lib\\\n 9 ok\n", "pin=***\n *** ok"),
    ("DEBUG pin='9\n 9\nok\n", "ok"),
  )
  check_every_restart(omitting(["DEBUG", " lib"]), written, shipped)
}

test "a gap in an omitted entry's private value exposes none of it" {
  var source = omitting(["DEBUG"])
  source.feed("DEBUG pin='9")
  _ = source.end_file(leaves_gap: true)
  expect source.burst("9' ok\n") == ["***' ok"]
}

test "omitted lines don't cut an entry into parts" {
  var source = omitting([" lib"], max_bytes: 4)
  source.feed("a\n" + " lib\n".repeat(9) + " b\n lib\nnext")
  expect source.take_closed().map(entry => (entry.text, Int(entry.end))) == [("a\n b", 55)]
}

test "the resume point passes omitted text without waiting for a pause" {
  var source = omitting(["DEBUG", " lib"])
  expect source.burst("a") == ["a"]
  source.feed("\n lib\n lib")
  expect source.resume_point().offset == 11
  source.feed("\nDEBUG\n b")
  expect source.resume_point().offset == 20
}

// The generated logs are made of lines whose kind and masked form are known.
table Line   | raw: Str                              | shipped: Str               | is_own: Bool | begins: Bool {
  plain      | "a|12 é\n"                            | "12 é"                     | true         | true
  secret     | "a|34 pin=é9 ok\r\n"                  | "34 pin=*** ok"            | true         | true
  frame      | "a| at f\n"                           | " at f"                    | true         | false
  near_start | "a|1x PIN: 9 9\n"                     | "1x PIN: ***"              | true         | false
  two_lines  | "a|56 pin='9\na|9'\n"                 | "56 pin='***'"             | true         | true
  typed      | "a|12 pin: T \{\na| ')', [9]\na|},\n" | "12 pin: ***"              | true         | true
  bytes      | "a|34 pin=b'9\\' \na|9''9 ' ok\n"     | "34 pin=*** ok"            | true         | true
  carried_on | "a|56 pin=9\\\r\na| 9\\\na|99 ok\n"   | "56 pin=***\n ***\n*** ok" | true         | true
  joined     | "a|78 \\\na|90\n"                     | "78 \\\n90"                | true         | true
  foreign    | "ab|12 a|pin='\n"                     | ""                         | false        | false
}

fn expected_entries(lines: [Line]) -> List<Text> {
  var entries = List<Text>()
  for line in lines.filter(line => line.is_own) {
    if line.begins or entries.is_empty() {
      entries.push(line.shipped)
    } else {
      entries[entries.size - 1].add("\n{line.shipped}")
    }
  }

  entries
}

fn rejoined(parts: [Entry]) -> List<Text> {
  var entries = List<Text>()
  for part in parts {
    if part.is_continued {
      entries[entries.size - 1].add(part.text)
    } else {
      entries.push(part.text)
    }
  }

  entries
}

type SmallSize = Int where 1 <= it <= 20
type Event = read(SmallSize) | pause | restart

test "reads, pauses and restarts make no difference to the entries" (
  lines: List<Line>,
  events: List<Event>,
  max_bytes: SmallSize,
) {
  log = lines.map(line => line.raw).join("").into_bytes()
  rules = Rules { tag: "a|", starts: ["%d%d"], backslash: true }
  var playback = Playback { source: assembler(rules, max_bytes), log }
  for event in events {
    match event {
      :read(size) => playback.read(size)
      :pause => playback.pause()
      :restart => playback.restart()
    }

    playback.hand_over()
  }

  expect rejoined(playback.finish()) == expected_entries(lines)
}

test "under any rules, a log that's read at once gives the model's entries and offsets" (
  rules: DrawnRules,
  seed: u64,
) {
  drawn = each(rules, rules.without_omit())
  var rng = random.new(seed), source = assembler(drawn.rules())
  log = draw_log(edit rng, drawn.tag.text)
  source.feed(log)
  source.close_entry()
  expect source.take_closed().map(entry => (Int(entry.start.offset), Int(entry.end), entry.text))
    == drawn.entries_in(log).map(entry => (entry.start, entry.end, entry.shipped()))
}

test "under any rules, a log that's read with pauses and restarts gives the model's entries" (
  rules: DrawnRules,
  max_bytes: SmallSize,
  seed: u64,
) {
  drawn = each(rules, rules.without_omit())
  var rng = random.new(seed)
  log = draw_log(edit rng, drawn.tag.text)
  var playback = Playback { source: assembler(drawn.rules(), max_bytes), log }
  parts = playback.finish_fitfully(edit rng)
  expected = drawn.entries_in(log)
  expect rejoined(parts) == expected.map(entry => entry.shipped())
  expect parts.filter(part => not part.is_continued).map(part => Int(part.start.offset))
    == expected.map(entry => entry.start)
  expect parts.all(part => not part.text.is_empty())
  expect every next in 1..parts.size { parts[next - 1].end <= parts[next].start.offset }
}

test "padding at a file's start changes only the offsets, wherever the file begins" (
  rules: DrawnRules,
  max_bytes: SmallSize,
  seed: u64,
) {
  drawn = DrawnRules { ..each(rules, rules.without_omit()), tag: :untagged }
  var rng = random.new(seed)
  log = draw_log(edit rng, "")
  files = draw_files(edit rng, log)
  source = assembler(drawn.rules(), max_bytes)
  var playback = Playback { source, log: files.stream, file_starts: files.starts }
  parts = playback.finish_fitfully(edit rng)
  expected = drawn.entries_in(log)
  expect rejoined(parts) == expected.map(entry => entry.shipped())
  expect parts.filter(part => not part.is_continued).map(part => Int(part.start.offset))
    == expected.map(entry => files.offsets[entry.start])
  for part in parts {
    // A part spans the padding after its last byte if that was held, and the next is held too.
    spans_padding = files.offsets.has(part.end) and files.stream[part.end] is '\r' | 0xc0..=0xff
    expect files.offsets.has(part.start.offset)
    expect files.offsets.has(part.end - 1) or spans_padding
  }

  expect playback.source.resume_point().offset == files.stream.size
}

test "wherever a gap falls, what follows it is an entry of its own, with no line break first" (
  rules: DrawnRules,
  max_bytes: SmallSize,
  seed: u64,
) {
  drawn = each(rules, rules.without_omit())
  var rng = random.new(seed), source = assembler(drawn.rules(), max_bytes)
  var log = draw_log(edit rng, drawn.tag.text)
  is_between_lines = each(true, false)
  if not is_between_lines { log.truncate(rng.below(log.size + 1)) }
  gap = log.size
  _ = source.burst(log)
  _ = source.end_file(leaves_gap: true)
  _ = source.take_closed()

  log.append(draw_log(edit rng, drawn.tag.text))
  var playback = Playback { source, log, at: gap }
  parts = playback.finish_fitfully(edit rng)
  if parts.first() is some(first) {
    expect not first.is_continued and not first.text.starts_with("\n")
  }

  // Between lines, it's masked and omitted as if there were no gap.
  if is_between_lines {
    shipped_before = drawn.entries_in(log[..gap]).map(entry => entry.shipped())
    var expected = drawn.entries_in(log).map(entry => entry.shipped())
    if shipped_before.last() is some(last) {
      rest: Text = expected[shipped_before.size - 1].trim_prefix(last).trim_start_chars("\n")
      expected.remove_range(0, shipped_before.size)
      if not rest.is_empty() { expected.insert(0, rest) }
    }

    expect rejoined(parts) == expected
  }
}

test "the entry after a gap starts at its first line with any text" {
  var source = assembler()
  source.feed("a\n")
  _ = source.end_file(leaves_gap: true)
  source.feed("\n\n b\n\n c\nd")
  expect source.take_closed().map(entry => (Int(entry.start.offset), entry.text))
    == [(0, "a"), (4, " b\n\n c")]
}
