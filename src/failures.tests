// Runs the real main while the collector, the disk or the machine fails.
import server/scenarios { CommandResult, Peers, set_disk_fault, set_peer, wait }
import ./configs { two_files }
import ./fake_collector { FakeCollector, received, received_once, records }
import ./machine { follow, log, rotate, saved_offset, ship_once, stop, with_config }

with Peers = FakeCollector {}

// Checks that the collector has each source's bytes, with none missing, up to its saved position.
fn check_positions_are_confirmed() {
  for source in ["api", "db"] {
    var confirmed = 0
    for record in records(source) {
      if record.start <= confirmed { confirmed = max(confirmed, record.end) }
    }

    expect (saved_offset(source) else 0) <= confirmed
  }
}

test "what the collector doesn't confirm is left for the next run" with scenarios {
  with_config(two_files, () => {
    log("api.log", "one\ntwo\n")
    set_peer("collector", each(:status(400), :status(500), :down, :stall))
    expect ship_once().exit_code == 1 and saved_offset("api") == 0

    set_peer("collector", :ok)
    expect ship_once() == CommandResult {}
    expect received("api") == ["one", "two"]
  })
}

test "a source that can't be read doesn't stop the others" with scenarios {
  with_config(two_files.replace("db.log", "gone.log"), () => {
    log("api.log", "one\n")
    outcome = ship_once()
    expect outcome.exit_code == 1 and outcome.stderr.contains("gone.log")
    expect received("api") == ["one"]
  })
}

test "an outage holds the position back, and then everything arrives in order" with scenarios {
  with_config(two_files, () => {
    set_peer("collector", :status(503))
    process = follow()
    for number in 0..20 {
      log("api.log", "line {number}\n")
      wait(3s)
      if number % 6 == 5 { rotate("api.log", "api.log.{100 - number}") }
    }

    expect saved_offset("api") == 0
    set_peer("collector", :ok)
    wait(1m)
    expect received("api") == List.filled_by(20, number => "line {number}")
    stop(process)
  })
}

test "it waits for a missing file, and ships while the disk is full" with scenarios {
  with_config(two_files.replace("db.log", "later.log"), () => {
    process = follow()
    wait(2s)
    log("later.log", "1 up\n")
    log("api.log", "one\n")
    set_disk_fault(:full)
    wait(5s)
    expect received("db") == ["1 up"] and saved_offset("api") == 0
    expect process.stderr().lines().size == 2

    set_disk_fault(:ok)
    wait(2s)
    expect saved_offset("api") == 4
    stop(process)
  })
}

test "whatever fails, no position passes an unconfirmed entry and none is lost" with scenarios {
  set_time_limit(120s)
  with_config(two_files, () => {
    log("api.log", "Error pin=ZZ\n at f\nretry\nretry\nlast pin='Z")
    log("db.log", "1 select\nfrom t\n2 commit\n")
    _ = simulate(() => ship_once())
    check_positions_are_confirmed()

    expect ship_once().exit_code == 0
    log("api.log", "Z' ok\n")
    expect ship_once().exit_code == 0
    expect received_once("api") == ["Error pin=***\n at f", "retry x2", "last pin='***", "...' ok"]
    expect received_once("db") == ["1 select\nfrom t", "2 commit"]
  })
}

test "whatever fails while it follows a rotated log, every entry arrives in order" with scenarios {
  set_time_limit(120s)
  with_config(two_files, () => {
    log("api.log", "a\n")
    expect ship_once().exit_code == 0
    log("api.log", "b\nc\nd\ne\n")
    rotate("api.log", "api.log.1")
    log("api.log", "f\ng\n")
    log("db.log", "1\n2\n")
    set_peer("collector", :slow(700ms))
    simulate(() => {
      process = follow()
      wait(3s)
      process.signal(:kill)
    })

    check_positions_are_confirmed()

    expect ship_once().exit_code == 0
    expect received_once("api") == ["a", "b", "c", "d", "e", "f", "g"]
    expect received_once("db") == ["1", "2"]
  })
}
