// Runs the real main on logs that have private values.
import server/scenarios { CommandResult, Peers, wait }
import ./configs { two_files }
import ./fake_collector { FakeCollector, check_shipped, received }
import ./machine { follow, log, rotate, ship_once, with_config }

with Peers = FakeCollector {}

test "a secret that goes on after a closing bracket or quote is hidden" with scenarios {
  (written, shipped) = each(
    ("password: \{noop}my secret", "password: ***"),
    (
      `1,"{""password"":""my secret"",""user"":""ann""}",ok`,
      `1,"{""password"":""***,""user"":""ann""}",ok`,
    ),
    (`"password":{a}b,c d`, `"password":*** d`),
    ("password=\{noop}my secret", "password=*** secret"),
    ("token: [1], user: ann", "token: ***, user: ann"),
    ("password=(a),b", "password=***,b"),
  )
  check_shipped("{written}\n", [shipped])
}

test "a closing bracket of the wrong kind doesn't end a secret" with scenarios {
  (written, entries): (Str, List<Text>) = each(
    ("PWD=\{ab);cd};UID=ann", ["PWD=***;UID=ann"]),
    ("Login(token=Token[value=ab), cd], user=ann)", ["Login(token=*** user=ann)"]),
    ("token=[(a] b) c] d", ["token=*** d"]),
    ("token: \{a)b} c", ["token: *** c"]),
    ("token=(a] b\n  at f\nnext", ["token=***", "next"]),
  )
  check_shipped("{written}\n", entries)
}

test "a secret that a backslash carries on is hidden, whatever the rules say" with scenarios {
  (rules, written, first) = each(
    (`{"backslash":true}`, "password=abc\\\ndef\\\n  ghi more", "password=***\n***\n  *** more"),
    (`{}`, "password: abc\\\n  def ghi\n  at f", "password: ***\n  ***\n  at f"),
    (`{}`, "password=abc\\", "password=***"),
  )
  check_shipped("{written}\nnext\n", [first, "next"], rules)
}

test "a block after a quoted name is hidden, but not the lines under any other value"
    with scenarios {
  (written, first) = each(
    ("\"password\": |\n  def\n  ghi", `"password": ***`),
    ("\"password\": >\n  def\n  ghi", `"password": ***`),
    ("password: abc\n  at f", "password: ***\n  at f"),
    ("password=abc \\\n  --user ann", "password=*** \\\n  --user ann"),
  )
  check_shipped("{written}\nnext\n", [first, "next"])
}

test "a secret that's printed in quoted pieces is hidden in all of them" with scenarios {
  (green, plain) = ("\u{1b}[32m", "\u{1b}[39m")
  (written, entries): (Text, List<Text>) = each(
    (
      "cfg \{\n  token: 'aa\\n' +\n    'bb\\n' +\n    \"c'c\",\n  user: 'ann'",
      ["cfg \{\n  token: '***' +\n    '***' +\n    \"***\",\n  user: 'ann'"],
    ),
    (
      "token: {green}'aa\\n'{plain} +\n  {green}'bb\\n'{plain} +\n  {green}\"c'c\"{plain},\n  ok",
      ["token: ***'***'***\n  {green}'***'***\n  {green}\"***\"***\n  ok"],
    ),
    ("\{'token': 'aaa '\n   'bbb'}", ["\{'token': '***'\n   '***'}"]),
    ("token: 'a' +\n  at f", ["token: '***' +\n  at f"]),
    ("token: 'a' +\n'next'", ["token: '***' +", "'next'"]),
  )
  check_shipped("{written}\n", entries)
}

test "all the words of a passphrase in a PHP array are hidden" with scenarios {
  (written, shipped) = each(
    ("[password] => my secret\n  [user] => ann", "[password] =*** ***\n  [user] => ann"),
    ("[password] => 'a b' c", "[password] =*** '***' c"),
    (`{"password"=>123, "user"=>"ann"}`, `{"password"=*** "user"=>"ann"}`),
  )
  check_shipped("{written}\n", [shipped])
}

test "grep's and tput's codes don't defeat masking" with scenarios {
  (grep, tput) = ("\u{1b}[m\u{1b}[K", "\u{1b}(B\u{1b}[m")
  (written, shipped) = each(
    ("password{grep}=hunter2 x", "password{grep}=*** x"),
    ("password={grep}hunter2 x more", "password=*** x more"),
    ("password{tput}=hunter2 x", "password{tput}=*** x"),
  )
  check_shipped("{written}\n", [shipped])
}

test "a private name may have a space or a colon inside it" with scenarios {
  with_config(two_files.replace(`"pin"`, `"api key","Db:Password"`), () => {
    log("api.log", "api key=Z db:password=Z\n")
    expect ship_once() == CommandResult {} and received("api") == ["api key=*** db:password=***"]
  })
}

test "a private value stays masked across a pause, a restart and a rotation" with scenarios {
  with_config(two_files, () => {
    process = follow()
    for piece in ["login pi", "n='Z", "Z Z"] {
      log("api.log", piece)
      wait(5s)
    }

    process.signal(:kill)
    rotate("api.log", "api.log.1")
    log("api.log", "Z\n Z' ok\n")
    expect ship_once() == CommandResult {}
    expect received("api") == ["login pi", "...n='***", "...' ok"]
  })
}
