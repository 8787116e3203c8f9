fn masked_pieces(pieces: [[u8]]) -> Text {
  var masker = Masker.new(["password", "Token"]), out = List<u8>()
  for piece in pieces { masker.feed(piece, edit out) }
  out.utf8_lossy()
}

// Masks the text, and checks that it makes no difference where it's split.
fn masked(text: Str) -> Text {
  whole = masked_pieces([text.bytes])
  for at in 0..text.size {
    expect masked_pieces([text.bytes[..at], text.bytes[at..]]) == whole
  }

  whole
}

test "a piece that's skipped still opens and closes values, and what's left has one marker" {
  (before, skipped, after, shipped) = each(
    ("a", " token='1", " 2' b", "a***' b"),
    ("token='1", " 2", " 3' b", "token='***' b"),
    ("token='1", " 2' ", " b", "token='*** b"),
    ("token='", "1", "2' b", "token='***' b"),
    ("a", " token", "=1 b", "a=*** b"),
    ("a", " token=1", " b", "a b"),
  )
  var masker = Masker.new(["token"]), out = List<u8>()
  masker.feed(before, edit out)
  masker.skip(skipped)
  masker.feed(after, edit out)
  expect out.utf8_lossy() == shipped
}

test "a value with no quotes ends as its separator suggests" {
  expect masked("user=ann password=a,b&c\"d ok") == "user=ann password=*** ok"
  expect masked("password = hunter2\n next") == "password = ***\n next"
  expect masked("token: Bearer abc\n next") == "token: ***\n next"
  expect masked(`{"token": 12,"a":{"token":null}}`) == `{"token": ***,"a":{"token":***}}`
}

test "a name matches in any case, and at the end of a longer one" {
  expect masked("DB_PASSWORD=a apiToken=b user[password]=c")
    == "DB_PASSWORD=*** apiToken=*** user[password]=***"
  expect masked("tokens=3, bad password for é: x") == "tokens=3, bad password for é: x"
}

const name_ends: List<Text> = ["", " ", "\t", "\r\n", "\u{a0}", "\u{3000}", "=", ":", "x", "é"]

test "a name is allowed just if it masks the field that its writer meant" {
  for first in name_ends.filter(end => end is not "=" | ":") {
    for last in name_ends.flat_map(a => name_ends.map(b => "{a}{b}")) {
      written = "{first}pin{last}"
      var meant = written.char_list()
      while meant[0].is_space() { _ = meant.remove(0) }
      while meant.last() is some(end) and (end.is_space() or end is '=' | ':') { _ = meant.pop() }
      field = meant.map(char => "{char}").join("")
      name = FieldName.of(written) else {
        expect written != field
        continue
      }

      var masker = Masker.new([name]), out = List<u8>()
      masker.feed("{field}=12", edit out)
      expect out.utf8_lossy() == "{field}=***"
    }
  }
}

test "a quoted value is hidden up to its closing quote" {
  expect masked(`{"password":"a \"b\" c\\","n":1}`) == `{"password":"***","n":1}`
  expect masked("password='one\n two' ok") == "password='***' ok"
  expect masked(`password='it''s me' ok`) == `password='***'***' ok`
  expect masked(`password="ab"cd" ok`) == `password="***"*** ok`
  expect masked(`password="never closed`) == `password="***`
  expect masked(`"password" => "a b", n`) == `"password" =*** "***", n`
  expect masked(`{"body":"{\"token\":\"a b\"}","n":1}`) == `{"body":"{\"token\":***"***","n":1}`
}

test "a list, an object or a block is hidden whole" {
  expect masked(`{"token":{"a":["}", 2], "b":3},"n":1}`) == `{"token":***,"n":1}`
  expect masked("token={"[".repeat(40)} a {"]".repeat(20)} b") == "token=***"
  expect masked("token: |\n  one\n  two") == "token: ***"
  expect masked("token:\n  - one\n  - two") == "token:***"
}

test "too many values that are open at once hide the rest of the entry" {
  (count, shipped) = each((max_scans - 1, "token=*** ok"), (max_scans + 1, "token=***"))

  // Each value opens other brackets, and then a quote, which is escaped for those before it.
  var text = ""
  for number in 0..count {
    text.add("token={number.to_radix(2, 7).replace("0", "(").replace("1", "[")}\\'")
  }

  expect masked_pieces(["{text}'{"])".repeat(7)} ok"]) == shipped
}

test "one field can't expose the next" {
  expect masked(`password="cut token="a b" ok`) == `password="***"***" ok`
  expect masked(`{"m":"token=a","password": "b c"}`) == `{"m":"token=*** "***"}`
}

test "color codes don't get between a name and its value" {
  expect masked("\u{1b}[36mtoken\u{1b}[0m=abc ok") == "\u{1b}[36mtoken\u{1b}[0m=*** ok"
  expect masked("token=\u{1b}[0m'a b' ok") == "token=***'***' ok"
}

test "any terminal code ends at its first letter, on either side of the separator" {
  (name, separator, value, shipped) = each(
    ("token", "=", "a b more", "*** b more"),
    ("token", ": ", "a b\n more", "***\n more"),
    ("'token'", ":", "(a, b), more", "***, more"),
  )
  for number in 0..128 {
    char = Char(u8(number))
    code = if u8(number).is_letter() { "\u{1b}[1{char}" } else { "\u{1b}{char}K" }
    for codes in [code, "\u{1b}[m{code}"] {
      expect masked("{name}{codes}{separator}{value}") == "{name}{codes}{separator}{shipped}"
      expect masked("{name}{separator}{codes}{value}") == "{name}{separator}{shipped}"
      expect masked("{name}{codes}x item=5") == "{name}{codes}x item=5"
    }
  }
}

test "a name is found however far into the text it is" {
  padding = "x".repeat(each(250..270))
  expect masked("{padding} password=a") == "{padding} password=***"
}

test "a value that begins with a type's name is hidden whole" {
  expect masked("Login(token=Token(id=3, value='s3cret'), user='ann')")
    == "Login(token=*** user='ann')"
  expect masked("token=AccessToken[type=Bearer, value=s3cret] ok") == "token=*** ok"
  expect masked("token: Some(\n \"s3cret\",\n ),\n user: 1") == "token: ***\n user: 1"
  expect masked("token: a::Token \{\n value: 1,\n },\n user: 1") == "token: ***\n user: 1"
  expect masked(`{"token": a.B$C_1 {x: ")", y: [2]} z, "n": 1}`) == `{"token": ***, "n": 1}`
  expect masked("token=Token(never closed\n ok") == "token=***"
  expect masked("token=T{"[".repeat(40)} a {"]".repeat(20)} b") == "token=***"
}

test "a byte string is hidden whole" {
  expect masked("token=b'Bearer s3cret' ok") == "token=*** ok"
  expect masked(`{'password': b'one,s3cret', 'user': 'ann'}`) == `{'password': ***, 'user': 'ann'}`
  expect masked(`token=U"a \" b" token=B'it''s me' token=u'' ok`)
    == "token=*** token=*** token=*** ok"
  expect masked("token=b'never closed\n ok") == "token=***"
}

test "a bracket or a quote elsewhere doesn't make a value longer" {
  expect masked("token=abc (expired) ok") == "token=*** (expired) ok"
  expect masked(`msg="bad password=abc" user=ann`) == `msg="bad password=*** user=ann`
  expect masked("token=1a(b c) token=a-b(c d) token=bu'a b'")
    == "token=*** c) token=*** d) token=*** b'"
  expect masked("token: abc  (one\n two)") == "token: ***\n two)"
}

// A model of what's hidden of a value that begins with a letter, a digit, a quote, a bracket or a
// block's sign. It sees the whole text.
table Field | written: Str  | shipped: Str    | has_colon: Bool | ends: Str {
  word      | "token="      | "token="        | false           | " \t\n"
  line      | "token: "     | "token: "       | true            | "\n"
  member    | "'token':"    | "'token':"      | true            | ",}\n"
  element   | "[token] => " | "[token] =*** " | false           | "\n"
  pair      | "'token' => " | "'token' =*** " | false           | " \t\n"
}

const white_space = ascii_set(" \t\n")
const name_bytes = ascii_set_where(c => c.is_letter() or c.is_digit() or c is '_' | '.' | ':' | '$')

fn places(start: Int, end: Int) -> List<Int> { List.filled_by(end - start, index => start + index) }

// Returns the places of the bytes that are hidden.
fn hidden_places(field: Field, value: [u8]) -> List<Int> {
  if field.has_colon and value[0] is '|' | '>' { return places(0, value.size) }
  if value[0] is not '"' | '\'' | '(' | '[' | '{' {
    at = typed_end(field, value)
    return places(0, at) + unquoted_places(field, value, at) + later_places(field, value, at)
  }

  var hidden = List<Int>(), at = 0
  if value[0] is '(' | '[' | '{' {
    at = brackets_end(value, 0)
    hidden = places(0, at)
  } else {
    while value.get(at) == value[0] {
      hidden.append(places(max(at, 1), closing_quote(value, at)))
      at = quotes_end(value, at)
    }
  }

  hidden.append(later_places(field, value, at))
  if at == value.size or " \t\n\"',;}])>".has(value[at]) { return hidden }
  hidden + unquoted_places(field, value, at) + unquoted_places(:word, value, at)
}

// Returns what's hidden of the pieces that follow, if a quoted one ends here.
fn later_places(field: Field, value: [u8], end: Int) -> List<Int> {
  if value[..end].last() is not some('"' | '\'') { return [] }
  var at = end, parting = List<u8>()
  while value.get(at) is some(byte) and byte is not '"' | '\'' {
    if byte == 0x1b {
      at += value[at..].find_where(last => last.is_letter()) else return []
    } else {
      parting.push(byte)
    }

    at += 1
  }

  goes_on = at < value.size and parting.has('\n') and parting.trim_chars(white_space) is "" | "+"
  if goes_on { hidden_places(field, value[at..]).map(place => at + place) } else { [] }
}

fn unquoted_places(field: Field, value: [u8], start: Int) -> List<Int> {
  var at = start
  while at < value.size and not field.ends.has(value[at]) { at += 1 }
  if not value[start..at].ends_with("\\") or value.get(at) != '\n' { return places(start, at) }
  places(start, at) + unquoted_places(field, value, value.skip(at, white_space))
}

// Returns 0 if the value isn't a typed one.
fn typed_end(field: Field, value: [u8]) -> Int {
  name_end = if value[0].is_letter() { value.skip(0, name_bytes) } else { 0 }
  bracket = if field.has_colon and value[name_end..].starts_with(" ") {
    name_end + 1
  } else {
    name_end
  }

  var at = 0
  if value.get(bracket) is some('(' | '[' | '{') {
    at = brackets_end(value, bracket)
  } else if value[0] is 'b' | 'B' | 'u' | 'U' and value.get(1) is some('"' | '\'') {
    at = quotes_end(value, 1)
    while value.get(at) == value[1] { at = quotes_end(value, at) }
  }

  at
}

// Returns the value's size if the quote is never closed.
fn closing_quote(value: [u8], start: Int) -> Int {
  var at = start + 1
  while at < value.size and value[at] != value[start] {
    at += if value[at] == '\\' { 2 } else { 1 }
  }

  min(at, value.size)
}

fn quotes_end(value: [u8], start: Int) -> Int { min(closing_quote(value, start) + 1, value.size) }

fn brackets_end(value: [u8], start: Int) -> Int {
  var at = start, awaited = List<u8>()
  while at < value.size and (at == start or not awaited.is_empty()) {
    if "([\{".bytes.find(value[at]) is some(kind) { awaited.push(")]}"[kind]) }
    if awaited.last() == value[at] { _ = awaited.pop() }
    if awaited.size > 16 { return value.size }
    at = if value[at] is '"' | '\'' { quotes_end(value, at) } else { at + 1 }
  }

  at
}

fn check_against_model(field: Field, value: Str) {
  hidden = hidden_places(field, value.bytes)
  var shipped = copy field.shipped
  for at, byte in value.bytes {
    if not hidden.has(at) {
      shipped.push_char(Char(byte))
    } else if not hidden.has(at - 1) {
      shipped.add("***")
    }
  }

  expect masked("{field.written}{value}") == shipped
}

const beginnings: List<Text> = [
  "b",
  "B",
  "u",
  "U",
  "r",
  "ub",
  "T",
  "T ",
  "T  ",
  "a.B::c$_9",
  "9",
  "(",
  "\{a}",
  "'",
  "\"a\"",
  "|",
  "a\\\n",
  "'a' +\n",
  "'a'\n\u{1b}",
]

const symbols = "([\{)]}'\"\\ \t\n,;-x"

type Beginning = Int where 0 <= it < 19
type Symbol = Int where 0 <= it < 16

test "any value is hidden as far as the model says, and no further" (
  field: Field,
  beginning: Beginning,
  rest: List<Symbol>,
) {
  var value = copy beginnings[beginning]
  for symbol in rest { value.push(symbols[symbol]) }
  check_against_model(field, value)
}

test "masking matches the model with any byte in a type's name, for a bracket or after a value" {
  for field in Field.all {
    for beginning in beginnings {
      for code in 0..128 {
        check_against_model(field, "{beginning}{Char(u8(code))}(a ,\n)' b,\nc\" d,\ne")
      }
    }
  }
}

test "masking matches the model with any three symbols in brackets or quotes, or after them" {
  field = each(Field.all)
  opening = each("T(", "b'", "(", "'", "[a]b")
  for a in symbols.chars {
    for b in symbols.chars {
      for c in symbols.chars { check_against_model(field, "{opening}{a}{b}{c} x,\ny") }
    }
  }
}

test "masking matches the model with any three symbols around a backslash that ends a line" {
  field = each(Field.all)
  opening = each("a", "T()", "[a]", "[a]b")
  for a in symbols.chars {
    for b in symbols.chars {
      for c in symbols.chars { check_against_model(field, "{opening}{a}\\\n{b}{c}x y,\nz") }
    }
  }
}

type Kind = Int where 0 <= it < 3
data Level { kind: Kind, stray: Kind, has_quotes: Bool }
type Levels = List<Level> where it.size <= 15

test "each bracket of a value is closed by its own kind, however deep it is" (
  field: Field,
  levels: Levels,
) {
  for extra in 0..=17 - levels.size {
    var value = "[".repeat(extra) + "]".repeat(extra)
    for level in levels {
      stray = if level.stray == level.kind { ' ' } else { Char(")]}"[level.stray]) }
      quotes = if level.has_quotes { "')]}'" } else { "" }
      value = "{Char("([\{"[level.kind])}{value}{quotes}{stray}, a{Char(")]}"[level.kind])}"
    }

    for type_name in ["", "T"] {
      if not value.is_empty() { check_against_model(field, "{type_name}{value}, b\nc") }
    }
  }
}

const partings: List<Text> = ["", " ", "\t", "\n", "+", "\u{1b}[39m", "\u{1b}'", ",", "x", "\\"]

test "masking matches the model with any four things between two quoted pieces" {
  set_time_limit(120s)
  field = each(Field.all)
  first = each("'a'", "\"a\"", "b'a'", "(a)")
  pairs = partings.flat_map(a => partings.map(b => "{a}{b}"))
  for a in pairs {
    for b in pairs { check_against_model(field, "{first}{a}{b}'c d'+\n\"e\" f") }
  }
}

test "masking matches the model for a block, in any field with a colon" {
  check_against_model(each(Field.line, Field.member), each("|", ">") + "-\n a, b}\n c")
}

const after_names: List<Text> = ["", "]", " ", "\n", "\"", "\u{1b}[0m"]

test "a value reaches its line's end just if a ] has closed its name and => comes next" {
  (sign, shipped_sign) = each(("=>", "=***"), ("=", "="), ("= >", "= ***"), ("==>", "=***"))
  pairs = after_names.flat_map(a => after_names.map(b => "{a}{b}"))
  for a in pairs {
    for b in pairs {
      between = "{a}{b}"
      is_element = sign == "=>" and between.cut_last(']').1 is some(rest) and not rest.has('"')
      expect masked("token{between}{sign} a b\n c")
        == "token{between}{shipped_sign} ***{if is_element { "" } else { " b" }}\n c"
    }
  }
}
