// Runs the real main on a simulated machine, against a fake collector. These tests are of its main
// job and of how it starts. The other files that import ./machine each have a subject of their own.
import server/scenarios { CommandResult, Peers, run_command, set_peer, wait, write_file }
import ./configs { dated_sources, lone_source, one_file, two_files }
import ./fake_collector { FakeCollector, received, spans }
import ./machine { follow, log, saved_offset, ship_once, stop, with_config }

with Peers = FakeCollector {}

test "entries are joined, masked, folded and shipped, and the next run carries on" with scenarios {
  with_config(two_files, () => {
    log("api.log", "Error pin=ZZ\n at f\nretry\nretry\n")
    log("db.log", "1 select\nfrom t\n2 commit\n")
    expect ship_once() == CommandResult {}
    expect saved_offset("api") == 31

    log("api.log", "done\n")
    expect ship_once() == CommandResult {}
    expect received("api") == ["Error pin=***\n at f", "retry x2", "done"]
    expect received("db") == ["1 select\nfrom t", "2 commit"]
  })
}

test "a whole entry isn't folded into the later part of the one before" with scenarios {
  with_config(lone_source(), () => {
    for text in ["ab", "cd\ncd\n"] {
      log("api.log", text)
      expect ship_once() == CommandResult {}
    }

    expect received("api") == ["ab", "...cd", "cd"]
    expect spans("api") == ["ab 0-2", "...cd 2-5", "cd 5-8"]
  })
}

test "fragments from two sources are joined apart, and shipped once they go quiet" with scenarios {
  with_config(two_files, () => {
    process = follow()
    for (api, db) in [("Error p", "1 sel"), ("in=Z", "ect\nfr"), ("Z\n at f", "om t\n")] {
      log("api.log", api)
      log("db.log", db)
      wait(1s)
    }

    expect Peers.records.is_empty() and saved_offset("api") == 0
    wait(5s)
    expect received("api") == ["Error pin=***\n at f"] and received("db") == ["1 select\nfrom t"]
    expect saved_offset("api") == 18
    stop(process)
  })
}

test "a clean stop repeats nothing, and cuts no entry in two" with scenarios {
  with_config(two_files, () => {
    set_peer("collector", :slow(10s))
    log("api.log", "one\n")
    process = follow()
    wait(4s)
    log("api.log", "Error\n")
    wait(1s)
    stop(process)

    log("api.log", " at f\n")
    expect ship_once() == CommandResult {}
    expect received("api") == ["one", "Error\n at f"]
  })
}

test "a mistake in the config or the saved positions stops it from starting" with scenarios {
  with_config(two_files, () => {
    log("api.log", "one\n")
    (path, text, cause): (Str, Text, Str) = each(
      ("config.json", two_files.replace("private_fields", "private_feilds"), "private_feilds"),
      ("config.json", two_files.replace(`"private_fields":["pin"],`, ""), "private_fields"),
      ("config.json", two_files.replace("%d", "%x"), "starts"),
      ("config.json", two_files.replace(":3", ":0"), "batch_entries"),
      ("config.json", two_files.replace(`"db"`, `"api"`), "named"),
      ("config.json", two_files.replace("db.log", "api.log"), "tag"),
      ("config.json", one_file.replace("b|", "a|b|"), "tag"),
      ("state/positions.json", "damaged", "positions.json"),
    )
    write_file(path, text)
    outcome = ship_once()
    expect outcome.exit_code == 2 and outcome.stderr.contains(cause) and Peers.records.is_empty()
  })
}

test "a private name with a slip that would turn its masking off stops it from starting"
    with scenarios {
  names = each(`"password "`, `"token","password="`, `"token:"`, `"password"," token"`)
  with_config(two_files.replace(`"pin"`, names), () => {
    outcome = ship_once()
    expect outcome.exit_code == 2 and outcome.stderr.contains("private_fields")
  })
}

test "a pattern that's malformed, or that could take another log's file, is refused"
    with scenarios {
  sources: List<(Str, Str)> = each(
    [("api.log", "api-*-*.log")],
    [("api.log", "api.old")],
    [("api.log", "old/api-*.log")],
    [("api.log", "api-*.log.gz")],
    [("api-1.log", "api-*.log")],
    [("api-1.log.gz", "api-*.log")],
    [("api.log", "api-*.log"), ("api-2.log", "")],
    [("api.log", "db.log.*"), ("db.log", "")],
    [("api.log", "old-*.log"), ("web.log", "old-2027-*.log")],
  )
  with_config(dated_sources(sources), () => {
    outcome = ship_once()
    expect outcome.exit_code == 2 and outcome.stderr.contains("rotated")
  })
}

test "a collector's URL has to be http or https" with scenarios {
  with_config(two_files, () => {
    outcome = run_command("config.json --state state --collector ftp://127.0.0.1:9 --once")
    expect outcome.exit_code == 2 and outcome.stderr.contains("http")
  })
}

test "a second worker can't use the same state" with scenarios {
  with_config(two_files, () => {
    process = follow()
    wait(1s)
    second = ship_once()
    expect second.exit_code == 2 and second.stderr.contains("another logship")
    stop(process)
  })
}
