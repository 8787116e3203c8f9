// These tests run the real main on logs that have lines to omit.
import server/scenarios { CommandResult, Peers, set_peer, wait, write_file }
import ./fake_collector { FakeCollector, take_spans }
import ./machine { follow, log, rotate, saved_offset, ship_once, stop, with_config }
import ./notices { cut_short }

with Peers = FakeCollector {}

fn config(omit: Str, tag: Str = "") -> Text {
  `{"private_fields":["token"],"sources":[{"name":"a","folder":"logs","file":"a.log","rules":`
    + `{"tag":"TAG","omit":OMIT}}]}`.replace("TAG", tag).replace("OMIT", omit)
}

// Adds the text to the log, and returns what one run ships.
fn ship(text: Str) -> List<Text> {
  log("a.log", text)
  expect ship_once() == CommandResult {}
  take_spans()
}

test "later lines are omitted, and their entry still spans them" with scenarios {
  with_config(config(`["  at lib."]`), () => {
    expect ship("ERROR token=x\n  at app.A\n  at lib.B\n  at app.C\n  at lib.D\nnext\n")
      == ["ERROR token=***\n  at app.A\n  at app.C 0-58", "next 58-63"]
  })
}

test "an entry whose first line matches is omitted whole" with scenarios {
  with_config(config(`["%d%d:%d%d DEBUG"]`), () => {
    expect ship("12:00 INFO up\n12:01 DEBUG pool\n  idle 3\n12:02 INFO DEBUG is on\n")
      == ["12:00 INFO up 0-14", "12:02 INFO DEBUG is on 40-63"]
  })
}

test "repeats are counted after omitting" with scenarios {
  with_config(config(`["DEBUG", "  at lib."]`), () => {
    expect ship("retry\n  at lib.A\nDEBUG x\nretry\ndone\n") == ["retry x2 0-31", "done 31-36"]
  })
}

test "a line's first bytes wait, and the rest of it is omitted after a restart" with scenarios {
  with_config(config(`["  at lib."]`), () => {
    expect ship("ERROR\n  at l") == ["ERROR 0-6"] and saved_offset("a") == 6
    expect ship("ib.A") == [] and saved_offset("a") == 16
    expect ship("\n  at app.B\n") == ["...\n  at app.B 17-28"]
  })
}

test "the position passes omitted text, and is kept when the patterns change" with scenarios {
  with_config(config(`["DEBUG"]`), () => {
    expect ship("DEBUG one\n  detail\nDEBUG two\n") == [] and saved_offset("a") == 29
    expect ship("  more of two\nDEBUG three\n") == [] and saved_offset("a") == 55
    write_file("config.json", config(`[]`))
    expect ship("") == []

    // Sent as a later part, the rest of that entry would be added to some other one.
    expect ship("  more of three\nDEBUG four\n") == ["DEBUG four 71-82"]
  })
}

test "a pattern applies after the tag and any padding" with scenarios {
  with_config(config(`["TRACE", "%d%d:%d%d DEBUG"]`, "api | "), () => {
    expect ship("db | 12:00 INFO other\n\u{feff}api | 12:00 DEBUG one\napi | TRACE two\n") == []
    expect ship("api | 12:01 DEB") == []
    expect ship("T paid\n") == ["12:01 DEBT paid 63-85"]
  })
}

test "an entry stays omitted after a silence, and a kept one holds the position" with scenarios {
  with_config(config(`["DEBUG"]`), () => {
    set_peer("collector", :down)
    process = follow()
    for text in ["DEBUG one\n", "  detail\n", "ERROR\nDEBUG two\n", "  detail\n"] {
      log("a.log", text)
      wait(5s)
    }

    expect saved_offset("a") == 19
    set_peer("collector", :ok)
    wait(1m)
    expect take_spans() == ["ERROR 19-25"] and saved_offset("a") == 44
    stop(process)
  })
}

test "an entry is shipped even if omitted ones never stop coming" with scenarios {
  with_config(config(`["DEBUG"]`), () => {
    log("a.log", "ERROR\n")
    process = follow()
    for _ in 0..15 {
      log("a.log", "DEBUG\n")
      wait(1s)
    }

    expect take_spans() == ["ERROR 0-6"] and (saved_offset("a") else 0) > 80
    stop(process)
  })
}

test "a line that a rotation cuts short is reported only if it's kept" with scenarios {
  notice = "{cut_short("a")}\n"
  (torn, stderr): (Str, Str) = each(
    ("a|DEBUG ha", ""),
    ("a|DEBUG\na| ha", ""),
    ("a|ERROR\na| lib ha", ""),
    ("a|ERROR\na| lib\na| ha", notice),
    ("a|DEBUG\na|DEB", notice),
  )
  with_config(config(`["DEBUG", " lib"]`, "a|"), () => {
    _ = ship("a|one\n")
    log("a.log", torn)
    if each(false, true) { _ = ship("") }
    rotate("a.log", "a.log.1")
    log("a.log", "lf\na|two\n")
    expect ship_once() == CommandResult { stderr }
    expect Peers.records.last()?.text == "two"
  })
}

test "with no tag, the next file may decide that a line is omitted, and go on with it"
    with scenarios {
  with_config(config(`["DEBUG"]`), () => {
    (first, rest) = each(("one\nDEB", "UG x\n y\ntwo\n"), ("one\nDEBUG ", "x\n y\ntwo\n"))
    expect ship(first) == ["one 0-4"]
    rotate("a.log", "a.log.1")
    expect ship(rest) == ["two 15-19"]
  })
}

test "a line is omitted even if a truncation's NULs split the bytes that match" with scenarios {
  with_config(config(`["DEBUG"]`), () => {
    expect ship("DEBUG one\nDEB") == []
    wait(1s)
    machine.copy_and_truncate("a.log", "a.log.1")
    expect ship("") == []
    expect ship("\0".repeat(13) + "UG two\n") == [] and saved_offset("a") == 33
  })
}

test "an omitted entry goes on past a truncation, which is still logged" with scenarios {
  with_config(config(`["DEBUG"]`), () => {
    expect ship("DEBUG one\n  detail\n") == []
    write_file("logs/a.log", "  more of it\nDEBUG two\n")
    outcome = ship_once()
    expect outcome.exit_code == 0 and outcome.stderr.contains("truncated") and take_spans() == []
  })
}

test "a bad pattern stops it from starting" with scenarios {
  with_config(config(each(`["DEBUG", ""]`, `["100% done"]`, `"DEBUG"`)), () => {
    outcome = ship_once()
    expect outcome.exit_code == 2 and outcome.stderr.contains("omit")
  })
}
