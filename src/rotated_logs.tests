// Runs the real main on logs that are rotated, with nothing lost.
import server/scenarios { CommandResult, Peers, set_peer, wait, write_file }
import ./configs { dated_sources, lone_source, two_files }
import ./fake_collector { FakeCollector, received, spans }
import ./machine { follow, log, log_at, remove, rotate, ship_once, stop, with_config }
import ./notices { passed_over }

with Peers = FakeCollector {}

test "a log that's rotated before anything is confirmed is still shipped" with scenarios {
  with_config(two_files, () => {
    set_peer("collector", :down)
    log("api.log", "one\n")
    process = follow()
    wait(5s)
    process.signal(:kill)
    rotate("api.log", "api.log.1")
    log("api.log", "two\n")

    set_peer("collector", :ok)
    expect ship_once() == CommandResult {}
    expect received("api") == ["one", "two"]
  })
}

test "a late write to a rotated file doesn't hide the file after it" with scenarios {
  with_config(two_files, () => {
    log_at("api.log", "one\n", 100)
    expect ship_once() == CommandResult {}
    rotate("api.log", "api.log.2")
    log_at("api.log.1", "two\n", 200)
    log_at("api.log.2", "late\n", 250)  // This service hasn't opened the log again.
    log_at("api.log", "three\n", 300)
    expect ship_once() == CommandResult {}
    expect received("api") == ["one", "late", "two", "three"]
  })
}

test "a copy is finished even if the truncated file gets the same banner" with scenarios {
  with_config(two_files, () => {
    log("api.log", "banner\n")
    expect ship_once() == CommandResult {}
    for (text, copy_name) in [("one\n", "api.log.2"), ("two\n", "api.log.1")] {
      wait(1s)
      log("api.log", text)
      machine.copy_and_truncate("api.log", copy_name)
      log("api.log", "banner\n")
    }

    log("api.log", "three\n")
    expect ship_once() == CommandResult {}
    expect received("api") == ["banner", "one", "banner", "two", "banner", "three"]
  })
}

test "a copy is finished even if it and the truncated file are full of one repeated line"
    with scenarios {
  with_config(two_files, () => {
    log("api.log", "retry\n".repeat(500))
    expect ship_once() == CommandResult {}
    wait(1s)
    log("api.log", "gave up\n")
    machine.copy_and_truncate("api.log", "api.log.1")
    log("api.log", "retry\n".repeat(600))
    expect ship_once() == CommandResult {}
    expect received("api") == ["retry x500", "gave up", "retry x600"]
  })
}

test "a log that was empty at the last run isn't new at the next" with scenarios {
  with_config(two_files, () => {
    log("api.log.3", "from before the source was added\n")
    expect ship_once() == CommandResult {}
    wait(1s)
    log("api.log", "one\n")
    if each(false, true) {
      rotate("api.log", "api.log.2")
    } else {
      machine.copy_and_truncate("api.log", "api.log.2")
    }

    log("api.log.1.gz", "packed")
    log("api.log", "two\n")
    expect ship_once() == CommandResult { stderr: "{passed_over("api.log.1.gz")}\n" }
    expect received("api") == ["one", "two"]
  })
}

test "it keeps up with a log that's rotated twice a second, and keeps ten files" with scenarios {
  set_time_limit(120s)
  with_config(two_files, () => {
    process = follow()
    wait(1s)
    for number in 0..40 {
      log("api.log", "line {number}\n")
      wait(500ms)
      rotate("api.log", "api.log.{100 - number}")
      remove("api.log.{110 - number}")
    }

    wait(10s)
    stop(process)
    expect received("api") == List.filled_by(40, number => "line {number}")
  })
}

test "dated files are shipped in their turn, each by its own log" with scenarios {
  with_config(dated_sources([("api.log", ""), ("api-gateway.log", "")]), () => {
    log_at("api.log", "one\n", 100)
    log_at("api-gateway.log", "1\n", 100)
    expect ship_once() == CommandResult {}

    dated = dated_sources([("api.log", "api-*.log"), ("api-gateway.log", "api-gateway-*.log")])
    write_file("config.json", dated)
    rotate("api.log", "api-2027-01-05.log")
    rotate("api-gateway.log", "api-gateway-2027-01-05.log")
    log_at("api-2027-01-06.log", "two\n", 200)
    log_at("api-gateway-2027-01-06.log", "2\n", 200)
    log_at("api.log", "three\n", 300)
    expect ship_once() == CommandResult {}
    expect spans("api.log") == ["one 0-4", "two 4-8", "three 8-14"]
    expect spans("api-gateway.log") == ["1 0-2", "2 2-4"]
  })
}

test "a rotated file with the time of the one being read is shipped after it" with scenarios {
  (own, next) = each(
    ("api.log.1799318847", "api.log.1799318848"),
    ("api.log.20270107120000", "api.log.20270107120001"),
    ("api-9.log", "api-10.log"),
    ("api.log.2", "api.log.1"),
  )
  with_config(dated_sources([("api.log", "api-*.log")]), () => {
    log_at("api.log", "one\n", 100)
    expect ship_once() == CommandResult {}
    rotate("api.log", own)
    log_at(next, "two\n", 100)
    log_at("api.log", "three\n", 200)
    for _ in 0..2 {
      expect ship_once() == CommandResult {}
      expect spans("api.log") == ["one 0-4", "two 4-8", "three 8-14"]
    }
  })
}

test "two unread files with one time are shipped by their dates" with scenarios {
  with_config(lone_source(), () => {
    log_at("api.log", "one\n", 100)
    expect ship_once() == CommandResult {}
    rotate("api.log", "api.log.20270104")
    log_at("api.log.20270106", "three\n", 200)
    log_at("api.log.20270105", "two\n", 200)
    expect ship_once() == CommandResult {} and received("api") == ["one", "two", "three"]
  })
}
