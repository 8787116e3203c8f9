// Classifies a whole line, and checks that no part of it would have been taken for anything else.
fn Rules.kind_of(self, line: Str) -> LineKind {
  kind = @classify(line.bytes, true)
  for size in 0..=line.size {
    early = @classify(line.bytes[..size], false)
    expect early == kind or early is :undecided
  }

  kind
}

test "by default, indented and empty lines continue an entry" {
  expect Rules {}.kind_of("Error") is :begins
  expect Rules {}.kind_of(each("  at f", "\tat f", "")) is :continues
  expect Rules {}.classify("E".bytes, false) is :begins
}

test "if there are start patterns, every other line continues" {
  rules = Rules { starts: ["%d%d:", "%a%%"] }
  expect rules.kind_of(each("12: up", "x%")) is :begins
  expect rules.kind_of(each("12", "1x: no", "1%", "Caused by")) is :continues
}

test "a continuation pattern wins over a start pattern" {
  rules = Rules { starts: ["%a"], continues: ["Caused by"] }
  expect rules.kind_of("Caused by: x") is :continues
  expect rules.kind_of("Cause") is :begins
}

test "the rules apply to what follows the tag" {
  rules = Rules { tag: "api | " }
  expect rules.kind_of("api | up") is :begins
  expect rules.kind_of("api |   at f") is :continues
  expect rules.kind_of(each("db | up", "api", "")) is :foreign
  expect rules.can_share_file(Rules { tag: "api2 | " })
  expect not rules.can_share_file(Rules { tag: each("", "api", "api | ", "api | x") })
}

test "a line waits until it's known whether it's omitted" {
  rules = Rules { tag: "a|", omit: ["%d%d DEBUG", " at lib."] }
  expect rules.classify(each("a|1", "a|12 DEBU", "a| at l").bytes, false) is :undecided
  expect rules.classify(each("a|12 I", "a|12 DEBUG").bytes, false) is :begins
  expect rules.kind_of(each("a| at lib.A", "a| at l")) is :continues
  expect rules.omits(each("12 DEBUG", "12 DEBUGGER", " at lib.A"))
  expect not rules.omits(each("", "12 DEBU", "12 debug", "x 12 DEBUG", "  at lib.A"))
}

test "a pattern with an unknown code is refused" {
  expect is_pattern("%%d%a")
  expect not is_pattern(each("", "%", "%x", "%%%"))
}
