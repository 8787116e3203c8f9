// Runs the real main on logs that have NULs and byte-order marks.
import server/scenarios { CommandResult, Peers, wait }
import ./configs { lone_source }
import ./fake_collector { FakeCollector, check_shipped, received, spans }
import ./machine { log, ship_once, with_config }

with Peers = FakeCollector {}

test "a line is found after NULs or a byte-order mark, which its start leaves out" with scenarios {
  with_config(lone_source(`{"tag":"a|"}`), () => {
    log("api.log", "\0\0\0a|two\n\u{feff}a|three\n")
    expect ship_once() == CommandResult {}
    expect spans("api") == ["two 3-9", "three 12-20"]
  })
}

test "NULs aren't shipped from a line's start, but they stay anywhere else" with scenarios {
  check_shipped("\0\0one\nx\0y\n", ["one", "x\0y"])
}

test "the NULs that a truncation leaves in the middle of a line are skipped" with scenarios {
  (read_first, shipped, span) = each(
    ("up\nlogin pass", "...word=*** ok", "...word=*** ok 26-42"),
    ("up\n", "login password=*** ok", "login password=*** ok 3-42"),
  )
  with_config(lone_source(), () => {
    log("api.log", read_first)
    expect ship_once() == CommandResult {}
    Peers.records.clear()
    wait(1s)
    log("api.log", "up\nlogin pass"[read_first.size..])
    machine.copy_and_truncate("api.log", "api.log.1")
    log("api.log", "\0".repeat(13))
    if each(false, true) and read_first == "up\nlogin pass" {
      expect ship_once() == CommandResult {}
    }

    log("api.log", "word=hunter2 ok\n")
    expect ship_once() == CommandResult {}
    expect received("api") == [shipped] and spans("api") == [span]
  })
}

test "a log with only padding and other sources' lines ships nothing" with scenarios {
  (rules, written) = each(
    (`{}`, "\0".repeat(8)),
    (`{}`, "\u{feff}\0\0\n"),
    (`{"tag":"api | "}`, "\0\0db | one\ndb | \0api | two\n"),
  )
  check_shipped(written, [], rules)
}
