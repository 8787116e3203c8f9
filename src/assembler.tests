fn assembler(rules: Rules = Rules {}, max_bytes: Size = 1000, from: Point = Point {}) -> Assembler {
  Assembler.new(rules, ["pin"], max_bytes, from)
}

fn Assembler.texts(edit self) -> List<Text> { @take_closed().map(entry => entry.text) }

// Feeds it the bytes, lets the source go quiet, and returns what has been closed.
fn Assembler.burst(edit self, bytes: [u8]) -> List<Text> {
  @feed(bytes)
  @close_entry()
  @texts()
}

test "an entry closes when the next begins" {
  var source = assembler()
  source.feed("Error\r\n  at f\n\n  at g\n")
  expect source.texts().is_empty()
  source.feed("n")
  expect source.take_closed()
    == [Entry { start: Point {}, end: 22, text: "Error\n  at f\n\n  at g", is_continued: false }]
  expect source.burst("ext\n") == ["next"]
}

test "a backslash joins lines only if the rules say so" {
  var joining = assembler(Rules { backslash: true }), plain = assembler()
  expect joining.burst("a\\\nb\nc\n") == ["a\\\nb", "c"]
  expect plain.burst("a\\\nb\n") == ["a\\", "b"]
}

test "another source's lines neither join an entry nor close it" {
  var source = assembler(Rules { tag: "a|" })
  expect source.burst("a|Error\nb|up\nb| at b\na| at a\n") == ["Error\n at a"]
}

test "a pause inside a private field exposes none of it" {
  var source = assembler()
  expect source.burst("login p") == ["login p"]
  expect source.burst("in='12") == ["in='***"]
  expect source.burst("34\n").is_empty()
  expect source.burst(" 56' ok\n") == ["' ok"]
}

test "a restart at any byte exposes nothing, and saves nothing private" {
  log = "a pin='98\n 98' b\n".bytes
  cut = each(0..18)
  var first = assembler()
  before = first.burst(log[..cut])
  point = first.resume_point()
  expect "pin".bytes.starts_with(point.masking.partial_name)

  var second = assembler(from: point)
  expect (before + second.burst(log[point.offset..])).join("") == "a pin='***' b"
}

test "a typed value stays hidden when a point that was saved at any byte is read back" {
  log = each("pin: a.T \{\n 9: ['\\') 9']\n },\n ok\n", "pin: b'9\\'\n 9''\n 9',\n ok\n").bytes
  for cut in 0..log.size {
    var first = assembler()
    before = first.burst(log[..cut])
    point = json.decode<Point>(json.encode(first.resume_point()))
    var second = assembler(from: point)
    expect (before + second.burst(log[point.offset..])).join("") == "pin: ***\n ok"
  }
}

test "a quote that's never closed hides only its own entry" {
  var source = assembler()
  expect source.burst("pin='12\n 34\nnext\n") == ["pin='***", "next"]
  expect source.burst("pin=b'1 2\n 34\npin=T(1 2\n 34\nnext\n") == ["pin=***", "pin=***", "next"]
}

test "a character is kept whole, and bytes that aren't UTF-8 are replaced" {
  var source = assembler()
  expect source.burst(['a', 0xc3]) == ["a"]
  expect source.burst([0xa9, 0xff, '\n']) == ["é\u{fffd}"]
}

test "a long entry is closed in parts" {
  var source = assembler(max_bytes: 4)
  expect source.burst("ab\n c\n d\n e\n f\n") == ["ab\n c", "\n d\n e", "\n f"]
}

test "a gap ends the line, but not the masking" {
  var shared = assembler(Rules { tag: "a|" }), alone = assembler()
  shared.feed("a|half")
  shared.skip_gap()
  expect shared.burst("b|other\na|next\n") == ["half", "next"]

  alone.feed("pin=12")
  alone.skip_gap()
  expect alone.burst("34 ok\n") == ["pin=***", " ok"]
}

// The generated logs are made of lines whose kind and masked form are known.
table Line   | raw: Str                              | shipped: Str    | is_own: Bool | begins: Bool {
  plain      | "a|12 é\n"                            | "12 é"          | true         | true
  secret     | "a|34 pin=é9 ok\r\n"                  | "34 pin=*** ok" | true         | true
  frame      | "a| at f\n"                           | " at f"         | true         | false
  near_start | "a|1x PIN: 9 9\n"                     | "1x PIN: ***"   | true         | false
  two_lines  | "a|56 pin='9\na|9'\n"                 | "56 pin='***'"  | true         | true
  typed      | "a|12 pin: T \{\na| ')', [9]\na|},\n" | "12 pin: ***"   | true         | true
  bytes      | "a|34 pin=b'9\\' \na|9''9 ' ok\n"     | "34 pin=*** ok" | true         | true
  joined     | "a|78 \\\na|90\n"                     | "78 \\\n90"     | true         | true
  foreign    | "ab|12 a|pin='\n"                     | ""              | false        | false
}

fn expected_entries(lines: [Line]) -> List<Text> {
  var entries = List<Text>()
  for line in lines.filter(line => line.is_own) {
    if line.begins or entries.is_empty() {
      entries.push(line.shipped)
    } else {
      entries[entries.size - 1].add("\n{line.shipped}")
    }
  }

  entries
}

fn rejoined(parts: [Entry]) -> List<Text> {
  var entries = List<Text>()
  for part in parts {
    if part.is_continued {
      entries[entries.size - 1].add(part.text)
    } else {
      entries.push(part.text)
    }
  }

  entries
}

type SmallSize = Int where 1 <= it <= 20
type Event = read(SmallSize) | pause | restart

test "reads, pauses and restarts make no difference to the entries" (
  lines: List<Line>,
  events: List<Event>,
  max_bytes: SmallSize,
) {
  log = lines.map(line => line.raw).join("").into_bytes()
  rules = Rules { tag: "a|", starts: ["%d%d"], backslash: true }
  var source = assembler(rules, max_bytes), parts = List<Entry>(), at = 0
  for event in events {
    match event {
      :read(size) => {
        piece = log[at..].first_items(size)
        source.feed(piece)
        at += piece.size
      }
      :pause => source.close_entry()
      :restart => {
        point = source.resume_point()
        at = point.offset
        source = assembler(rules, max_bytes, point)
      }
    }

    parts.append(source.take_closed())
  }

  source.feed(log[at..])
  source.close_entry()
  parts.append(source.take_closed())
  expect rejoined(parts) == expected_entries(lines)
}
