// These tests run the real main on a simulated machine, against a fake collector.
import gzip
import json
import server/scenarios { CommandResult, Peers, set_disk_fault, set_peer, wait, write_file }
import ./assembler { Place, Point }
import ./configs { dated_sources, lone_source, one_file, two_files }
import ./fake_collector { FakeCollector, received, received_once, records, rejoined, spans }
import ./machine {
  follow, log, log_at, make_unreadable, remove, rotate, saved_offset, ship_once, stop, with_config,
}
import ./notices { cut_short, lost_notice, passed_over }
import ./positions

with Peers = FakeCollector {}

test "entries are joined, masked, folded and shipped, and the next run carries on" with scenarios {
  with_config(two_files, () => {
    log("api.log", "Error pin=ZZ\n at f\nretry\nretry\n")
    log("db.log", "1 select\nfrom t\n2 commit\n")
    expect ship_once() == CommandResult {}
    expect saved_offset("api") == 31

    log("api.log", "done\n")
    expect ship_once() == CommandResult {}
    expect received("api") == ["Error pin=***\n at f", "retry x2", "done"]
    expect received("db") == ["1 select\nfrom t", "2 commit"]
  })
}

test "a whole entry isn't folded into the later part of the one before" with scenarios {
  with_config(lone_source(), () => {
    for text in ["ab", "cd\ncd\n"] {
      log("api.log", text)
      expect ship_once() == CommandResult {}
    }

    expect received("api") == ["ab", "...cd", "cd"]
    expect spans("api") == ["ab 0-2", "...cd 2-5", "cd 5-8"]
  })
}

test "a shared file's torn last line isn't finished by the next file's first" with scenarios {
  with_config(one_file, () => {
    log("all.log", "a|one\n")
    expect ship_once() == CommandResult {}
    log("all.log", "a|half")
    if each(false, true) { expect ship_once() == CommandResult {} }
    rotate("all.log", "all.log.1")
    log("all.log", "b|other\na|two\n")
    outcome = ship_once()
    expect spans("a") == ["one 0-6", "half 6-12", "two 20-26"] and spans("b") == ["other 12-20"]
    expect outcome == CommandResult { stderr: "{cut_short("a")}\n" }
    expect ship_once() == CommandResult {}
  })
}

test "a torn line stays unfinished if an earlier version had just moved on to the next file"
    with scenarios {
  with_config(one_file, () => {
    log("all.log", "b|other\na|two\n")
    expect ship_once() == CommandResult {}
    Peers.records.clear()

    // Each source is put back at this file's start, as if `a|half` had come before it.
    var earlier = machine.saved_positions() else panic("the positions are missing")
    for (key, place) in [("a/all.log", Place.own_line), ("b/all.log", Place.foreign_line)] {
      file = (earlier.get(key) else panic("a position is missing")).file
      point = Point { offset: 6, place, ending: :plain }
      earlier.put(key, positions.Position { point, file })
    }

    write_file("state/positions.json", json.encode(earlier).replace(`"start":0`, `"start":6`))
    outcome = ship_once()
    expect spans("a") == ["two 14-20"] and spans("b") == ["other 6-14"]
    expect outcome == CommandResult { stderr: "{cut_short("a")}\n" }
  })
}

test "a quote that's open where a rotation splits a tagged line stays open" with scenarios {
  with_config(lone_source(`{"tag":"a|"}`), () => {
    log("api.log", "a|token='Z")
    expect ship_once() == CommandResult {}
    rotate("api.log", "api.log.1")
    log("api.log", "Z\na| Z' ok\n")
    expect ship_once() == CommandResult { stderr: "{cut_short("api")}\n" }
    expect received("api") == ["token='***", "...' ok"]
  })
}

test "the rest of a tag that a rotation split isn't shipped, and nothing is logged" with scenarios {
  with_config(lone_source(`{"tag":"api | "}`), () => {
    log("api.log", "db | one\nap")
    expect ship_once() == CommandResult {}
    wait(1s)
    machine.copy_and_truncate("api.log", "api.log.1")
    log("api.log", "i | the rest of a line that a rotation split\n")
    expect ship_once() == CommandResult {} and Peers.records.is_empty()
  })
}

test "a line that a truncation cuts short isn't finished by another source's" with scenarios {
  with_config(one_file, () => {
    log("all.log", "a|half")
    process = follow()
    wait(5s)
    if each(false, true) { stop(process) }
    machine.truncate("all.log")
    log("all.log", "b|other\na|next\n")
    wait(10s)
    process.signal(:kill)
    expect ship_once().exit_code == 0
    expect received("a") == ["half", "next"] and received("b") == ["other"]
  })
}

test "a line whose end is in a passed-over file isn't finished by another source's" with scenarios {
  with_config(one_file, () => {
    log_at("all.log", "a|half", 100)
    expect ship_once() == CommandResult {}
    rotate("all.log", "all.log.2")
    log_at(each("all.log.1.gz", "all.log.1.xz"), "packed", 200)
    log_at("all.log", "b|other\na|next\n", 300)
    expect ship_once().exit_code == 0
    expect received("a") == ["half", "next"] and received("b") == ["other"]
  })
}

test "with no tag, a line goes on in the next file, even if its own was made unreadable"
    with scenarios {
  with_config(two_files, () => {
    log_at("api.log", "half", 100)
    expect ship_once() == CommandResult {}
    make_unreadable("api.log", each("api.log.1.gz", "api.log.1.xz"), 100)
    log_at("api.log", " and half\n", 200)
    expect ship_once() == CommandResult {}
    expect received("api") == ["half", "... and half"]
  })
}

test "two errors of fifty lines are pulled apart from one file" with scenarios {
  with_config(one_file, () => {
    log("all.log", "a|A failed\nb|B failed\n" + "b| in b\n untagged\na| in a\n".repeat(49))
    expect ship_once() == CommandResult {}
    expect received("a") == ["A failed" + "\n in a".repeat(49)]
    expect received("b") == ["B failed" + "\n in b".repeat(49)]
  })
}

test "what the collector doesn't confirm is left for the next run" with scenarios {
  with_config(two_files, () => {
    log("api.log", "one\ntwo\n")
    set_peer("collector", each(:status(400), :status(500), :down, :stall))
    expect ship_once().exit_code == 1 and saved_offset("api") == 0

    set_peer("collector", :ok)
    expect ship_once() == CommandResult {}
    expect received("api") == ["one", "two"]
  })
}

test "a source that can't be read doesn't stop the others" with scenarios {
  with_config(two_files.replace("db.log", "gone.log"), () => {
    log("api.log", "one\n")
    outcome = ship_once()
    expect outcome.exit_code == 1 and outcome.stderr.contains("gone.log")
    expect received("api") == ["one"]
  })
}

test "a mistake in the config or the saved positions stops it from starting" with scenarios {
  with_config(two_files, () => {
    log("api.log", "one\n")
    (path, text) = each(
      ("config.json", two_files.replace("private_fields", "private_feilds")),
      ("config.json", two_files.replace(`"private_fields":["pin"],`, "")),
      ("config.json", two_files.replace("%d", "%x")),
      ("config.json", two_files.replace(":3", ":0")),
      ("config.json", two_files.replace("db.log", "api.log")),
      ("state/positions.json", "damaged"),
    )
    write_file(path, text)
    expect ship_once().exit_code == 2 and Peers.records.is_empty()
  })
}

test "a private name with a slip that would turn its masking off stops it from starting"
    with scenarios {
  names = each(`"password "`, `"token","password="`, `"token:"`, `"password"," token"`)
  with_config(two_files.replace(`"pin"`, names), () => {
    outcome = ship_once()
    expect outcome.exit_code == 2 and outcome.stderr.contains("private_fields")
  })
}

test "fragments from two sources are joined apart, and shipped once they go quiet" with scenarios {
  with_config(two_files, () => {
    process = follow()
    for (api, db) in [("Error p", "1 sel"), ("in=Z", "ect\nfr"), ("Z\n at f", "om t\n")] {
      log("api.log", api)
      log("db.log", db)
      wait(1s)
    }

    expect Peers.records.is_empty() and saved_offset("api") == 0
    wait(5s)
    expect received("api") == ["Error pin=***\n at f"] and received("db") == ["1 select\nfrom t"]
    expect saved_offset("api") == 18
    stop(process)
  })
}

test "a clean stop repeats nothing, and cuts no entry in two" with scenarios {
  with_config(two_files, () => {
    set_peer("collector", :slow(10s))
    log("api.log", "one\n")
    process = follow()
    wait(4s)
    log("api.log", "Error\n")
    wait(1s)
    stop(process)

    log("api.log", " at f\n")
    expect ship_once() == CommandResult {}
    expect received("api") == ["one", "Error\n at f"]
  })
}

test "an outage holds the position back, and then everything arrives in order" with scenarios {
  with_config(two_files, () => {
    set_peer("collector", :status(503))
    process = follow()
    for number in 0..20 {
      log("api.log", "line {number}\n")
      wait(3s)
      if number % 6 == 5 { rotate("api.log", "api.log.{100 - number}") }
    }

    expect saved_offset("api") == 0
    set_peer("collector", :ok)
    wait(1m)
    expect received("api") == List.filled_by(20, number => "line {number}")
    stop(process)
  })
}

test "a log that's rotated before anything is confirmed is still shipped" with scenarios {
  with_config(two_files, () => {
    set_peer("collector", :down)
    log("api.log", "one\n")
    process = follow()
    wait(5s)
    process.signal(:kill)
    rotate("api.log", "api.log.1")
    log("api.log", "two\n")

    set_peer("collector", :ok)
    expect ship_once() == CommandResult {}
    expect received("api") == ["one", "two"]
  })
}

test "a late write to a rotated file doesn't hide the file after it" with scenarios {
  with_config(two_files, () => {
    log_at("api.log", "one\n", 100)
    expect ship_once() == CommandResult {}
    rotate("api.log", "api.log.2")
    log_at("api.log.1", "two\n", 200)
    log_at("api.log.2", "late\n", 250)  // This service hasn't opened the log again.
    log_at("api.log", "three\n", 300)
    expect ship_once() == CommandResult {}
    expect received("api") == ["one", "late", "two", "three"]
  })
}

test "a copy is finished even if the truncated file gets the same banner" with scenarios {
  with_config(two_files, () => {
    log("api.log", "banner\n")
    expect ship_once() == CommandResult {}
    for (text, copy_name) in [("one\n", "api.log.2"), ("two\n", "api.log.1")] {
      wait(1s)
      log("api.log", text)
      machine.copy_and_truncate("api.log", copy_name)
      log("api.log", "banner\n")
    }

    log("api.log", "three\n")
    expect ship_once() == CommandResult {}
    expect received("api") == ["banner", "one", "banner", "two", "banner", "three"]
  })
}

test "a copy is finished even if it and the truncated file are full of one repeated line"
    with scenarios {
  with_config(two_files, () => {
    log("api.log", "retry\n".repeat(500))
    expect ship_once() == CommandResult {}
    wait(1s)
    log("api.log", "gave up\n")
    machine.copy_and_truncate("api.log", "api.log.1")
    log("api.log", "retry\n".repeat(600))
    expect ship_once() == CommandResult {}
    expect received("api") == ["retry x500", "gave up", "retry x600"]
  })
}

test "a log that was empty at the last run isn't new at the next" with scenarios {
  with_config(two_files, () => {
    log("api.log.3", "from before the source was added\n")
    expect ship_once() == CommandResult {}
    wait(1s)
    log("api.log", "one\n")
    if each(false, true) {
      rotate("api.log", "api.log.2")
    } else {
      machine.copy_and_truncate("api.log", "api.log.2")
    }

    log("api.log.1.gz", "packed")
    log("api.log", "two\n")
    expect ship_once() == CommandResult { stderr: "{passed_over("api.log.1.gz")}\n" }
    expect received("api") == ["one", "two"]
  })
}

test "it keeps up with a log that's rotated twice a second, and keeps ten files" with scenarios {
  set_time_limit(120s)
  with_config(two_files, () => {
    process = follow()
    wait(1s)
    for number in 0..40 {
      log("api.log", "line {number}\n")
      wait(500ms)
      rotate("api.log", "api.log.{100 - number}")
      remove("api.log.{110 - number}")
    }

    wait(10s)
    stop(process)
    expect received("api") == List.filled_by(40, number => "line {number}")
  })
}

test "stack frames that follow a loss aren't added to the error before it" with scenarios {
  with_config(lone_source(), () => {
    log("api.log", "ERROR A\n  at a\n")
    expect ship_once() == CommandResult {}
    Peers.records.clear()
    is_lost = each(true, false)
    if is_lost { machine.truncate("api.log") } else { rotate("api.log", "api.log.1") }
    log("api.log", "  at b\nz\n")
    expect ship_once().stderr == if is_lost { "{lost_notice}\n" } else { "" }
    expect received("api") == [if is_lost { "  at b" } else { "...\n  at b" }, "z"]
    expect spans("api") == [if is_lost { "  at b 15-22" } else { "...\n  at b 15-22" }, "z 22-24"]
  })
}

test "stack frames that follow a passed-over file stand alone, even in a later run" with scenarios {
  with_config(one_file, () => {
    log_at("all.log", "a|ERROR A\n", 100)
    expect ship_once() == CommandResult {}
    rotate("all.log", "all.log.2")
    log_at("all.log.1.xz", "packed", 200)
    log_at("all.log", "b|other\na|\n", 300)
    expect ship_once().stderr.contains("a: passed over all.log.1.xz")
    log("all.log", "a|  at b\n")
    expect ship_once() == CommandResult {} and received("a") == ["ERROR A", "  at b"]
  })
}

// A rename looks the same as a new file that's given a removed one's inode.
test "a file that isn't in the config isn't shipped for beginning as the log did" with scenarios {
  (first, name, shipped, stderr): (Text, Str, List<Text>, Text) = each(
    ("started\n", "other.log", ["mine 8-13"], "{lost_notice}\n"),
    ("started\n", "api.log.old", ["more 8-13", "mine 13-18"], ""),
    ("started\n".repeat(250), "other.log", ["more 2000-2005", "mine 2005-2010"], ""),
  )
  with_config(lone_source(), () => {
    log("api.log", first)
    expect ship_once() == CommandResult {}
    Peers.records.clear()
    rotate("api.log", name)
    log(name, "more\n")
    log("api.log", "mine\n")
    outcome = ship_once()
    expect spans("api") == shipped and outcome == CommandResult { stderr }
  })
}

test "a file that's made unreadable during an outage is named, and the rest arrives"
    with scenarios {
  ending = each("gz", "xz")
  with_config(two_files, () => {
    set_peer("collector", :down)
    first = List.filled_by(20, number => "line {number}")
    log_at("api.log", first.join("\n") + "\n", 100)
    process = follow()
    wait(5s)
    make_unreadable("api.log", "api.log.1.{ending}", 100)
    log_at("api.log", "missed\n", 200)
    wait(5s)
    rotate("api.log.1.{ending}", "api.log.2.{ending}")
    make_unreadable("api.log", "api.log.1.{ending}", 200)
    log_at("api.log", "last\n", 300)

    set_peer("collector", :ok)
    wait(1m)
    expect received("api") == first + ["last"]
    expect process.stderr().lines().filter(line => line.contains("api"))
      == [passed_over("api.log.1.{ending}")]
    stop(process)
  })
}

test "a damaged file is named only when the source moves past it" with scenarios {
  config = `
    {"private_fields":["token"],"sources":[
    {"name":"api","folder":"logs","file":"app.log","rules":{"tag":"api | "}}]}
    `
  with_config(config, () => {
    for (name, text) in [
      ("app.log", "db | one\n"),
      ("app.log.3", "db | one\n"),
      ("app.log.2.gz", "its bytes are never read\n"),
    ] {
      log(name, text)
      expect ship_once() == CommandResult {}
      wait(1s)
    }

    write_file("logs/app.log", "db | three, after two rotations\n")
    expect ship_once() == CommandResult { stderr: "{passed_over("app.log.2.gz")}\n" }
    expect ship_once() == CommandResult {}
  })
}

test "a later file with the same banner isn't taken for one that was made unreadable"
    with scenarios {
  with_config(two_files, () => {
    log_at("api.log", "banner\n", 100)
    expect ship_once() == CommandResult {}
    log_at("api.log.1", "banner\ntwo\n", 200)
    log_at("api.log.0", "three\n", 300)
    log("api.log", "one\n")
    name = each("api.log.2.gz", "api.log.2.xz")
    make_unreadable("api.log", name, 150)
    expect ship_once() == CommandResult { stderr: "{lost_notice}\n{passed_over(name)}\n" }
    expect received("api") == ["banner", "banner", "two", "three"]
  })
}

test "a later file that begins with the few bytes that were read isn't taken for a damaged one"
    with scenarios {
  with_config(one_file, () => {
    log_at("all.log", "a|", 100)
    expect ship_once() == CommandResult {}
    make_unreadable("all.log", "all.log.3.gz", 100)
    log_at("all.log.2", "one\n", 200)
    log_at("all.log.1", "a|", 300)
    log_at("all.log", "a|two\n", 400)
    expect ship_once().stderr.contains("a: its file was truncated or lost")
    expect received("a") == ["two"]
  })
}

test "making a file unreadable once it's been read logs nothing, even between runs" with scenarios {
  with_config(two_files, () => {
    log_at("api.log", "one\n", 100)
    expect ship_once() == CommandResult {}
    make_unreadable("api.log", each("api.log.1.gz", "api.log.1.xz"), 100)
    log_at("api.log", "two\n", 200)
    expect ship_once() == CommandResult {}
    expect received("api") == ["one", "two"]
  })
}

test "making a file unreadable once it's read but not confirmed is logged as a loss"
    with scenarios {
  with_config(two_files, () => {
    log_at("api.log", "one\n", 100)
    set_peer("collector", :down)
    expect ship_once().exit_code == 1
    make_unreadable("api.log", each("api.log.1.gz", "api.log.1.xz"), 100)
    log_at("api.log", "two\n", 200)
    set_peer("collector", :ok)
    expect ship_once() == CommandResult { stderr: "{lost_notice}\n" }
  })
}

test "it waits for a missing file, and ships while the disk is full" with scenarios {
  with_config(two_files.replace("db.log", "later.log"), () => {
    process = follow()
    wait(2s)
    log("later.log", "1 up\n")
    log("api.log", "one\n")
    set_disk_fault(:full)
    wait(5s)
    expect received("db") == ["1 up"] and saved_offset("api") == 0
    expect process.stderr().lines().size == 2

    set_disk_fault(:ok)
    wait(2s)
    expect saved_offset("api") == 4
    stop(process)
  })
}

test "a second worker can't use the same state" with scenarios {
  with_config(two_files, () => {
    process = follow()
    wait(1s)
    second = ship_once()
    expect second.exit_code == 2 and second.stderr.contains("another logship")
    stop(process)
  })
}

// Checks that the collector has each source's bytes, with none missing, up to its saved position.
fn check_positions_are_confirmed() {
  for source in ["api", "db"] {
    var confirmed = 0
    for record in records(source) {
      if record.start <= confirmed { confirmed = max(confirmed, record.end) }
    }

    expect (saved_offset(source) else 0) <= confirmed
  }
}

test "whatever fails, no position passes an unconfirmed entry and none is lost" with scenarios {
  set_time_limit(120s)
  with_config(two_files, () => {
    log("api.log", "Error pin=ZZ\n at f\nretry\nretry\nlast pin='Z")
    log("db.log", "1 select\nfrom t\n2 commit\n")
    _ = simulate(() => ship_once())
    check_positions_are_confirmed()

    expect ship_once().exit_code == 0
    log("api.log", "Z' ok\n")
    expect ship_once().exit_code == 0
    expect received_once("api") == ["Error pin=***\n at f", "retry x2", "last pin='***", "...' ok"]
    expect received_once("db") == ["1 select\nfrom t", "2 commit"]
  })
}

test "whatever fails while it follows a rotated log, every entry arrives in order" with scenarios {
  set_time_limit(120s)
  with_config(two_files, () => {
    log("api.log", "a\n")
    expect ship_once().exit_code == 0
    log("api.log", "b\nc\nd\ne\n")
    rotate("api.log", "api.log.1")
    log("api.log", "f\ng\n")
    log("db.log", "1\n2\n")
    set_peer("collector", :slow(700ms))
    simulate(() => {
      process = follow()
      wait(3s)
      process.signal(:kill)
    })

    check_positions_are_confirmed()

    expect ship_once().exit_code == 0
    expect received_once("api") == ["a", "b", "c", "d", "e", "f", "g"]
    expect received_once("db") == ["1", "2"]
  })
}

// What became of the file that was being read, and of the others in the log's folder.
type Fate = renamed | removed | damaged

table Form  | suffix: Str | is_passed_over: Bool {
  plain     | ""          | false
  gzipped   | ".gz"       | false
  damaged   | ".gz"       | true
  bzip2     | ".bz2"      | true
  xz        | ".xz"       | true
  zstd      | ".zst"      | true
  other     | ".gz.md5"   | false
  unrotated | ".old.gz"   | false
}

fn Form.is_read(self) -> Bool { self is :plain | :gzipped }

type Second = Int where 1 <= it <= 7  // There are few, so that times often tie.
data OtherFile { form: Form, modified: Second }
type OtherFiles = List<OtherFile> where it.size <= 6

test "every file on a source's way is shipped in order or named, and no other is named" (
  others: OtherFiles,
  fate: Fate,
  keeps_running: Bool,
) with scenarios {
  set_time_limit(120s)
  with_config(two_files, () => {
    (first_time, current_time) = (2, 6)
    log_at("api.log", "first\n", first_time)
    var process = follow()
    wait(5s)
    if not keeps_running { stop(process) }

    match fate {
      :renamed => rotate("api.log", "api.log.9")
      :removed => remove("api.log")
      :damaged => make_unreadable("api.log", "api.log.9.gz", first_time)
    }

    var last_time = current_time
    for number, file in others {
      text = concat(["file {number}\n"])
      bytes = if file.form is :gzipped { gzip.compress(text) } else { text }
      log_at("api.log.{number}{file.form.suffix}", bytes, file.modified)
      if file.form.is_read() { last_time = max(last_time, file.modified) }
    }

    log_at("api.log", "current\n", current_time)
    if not keeps_running { process = follow() }
    wait(20s)
    stop(process)

    var named = List<Text>()
    for number, file in others {
      // A damaged file has a turn, as it would if it were whole, even if it's the newest of all.
      is_reached = file.form is :damaged or file.modified <= last_time

      // With the first file's very time, it's taken for that one's copy, unless it follows another.
      follows_another = fate is :renamed
        or others[number + 1..].any(other => other.form.is_read() and other.modified == first_time)
      is_tied_later = file.form is :damaged and file.modified == first_time and follows_another
      if file.form.is_passed_over and (first_time < file.modified or is_tied_later) and is_reached {
        named.push(passed_over("api.log.{number}{file.form.suffix}"))
      }
    }

    notices = process.stderr().lines().filter(line => line != lost_notice).sorted()
    expect notices.join("\n") == named.join("\n")

    // Older files come first, and of two with the same time, the one with the higher number.
    var shipped: List<Text> = ["first"]
    for time in first_time..=last_time {
      for number, file in reverse others {
        if file.form.is_read() and file.modified == time { shipped.push("file {number}") }
      }
    }

    expect received("api") == shipped + ["current"]
  })
}

test "whatever fails, no position passes an unreadable file that hasn't been named" with scenarios {
  set_time_limit(120s)
  with_config(two_files, () => {
    log_at("api.log", "a\n", 100)
    expect ship_once().exit_code == 0
    rotate("api.log", "api.log.2")
    log_at("api.log.1.gz", "packed", 200)
    log_at("api.log.0.xz", "packed", 200)
    log_at("api.log", "c\n", 300)
    stderr = simulate(() => ship_once()).stderr + ship_once().stderr
    for name in ["api.log.1.gz", "api.log.0.xz"] { expect stderr.lines().has(passed_over(name)) }
    expect received_once("api") == ["a", "c"]
  })
}

data Piece { size: PieceSize, is_damaged: Bool }
type PieceSize = Int where 1 <= it <= 12
type Pieces = List<Piece> where 1 <= it.size <= 5

// The first piece is read before it's rotated, and the others are passed over if damaged.
test "wherever rotations cut a log, bytes are joined just if they were neighbors and have no tag" (
  pieces: Pieces,
  keeps_running: Bool,
  has_tags: Bool,
) with scenarios {
  set_time_limit(120s)
  with_config(if has_tags { one_file } else { lone_source().replace("api.log", "all.log") }, () => {
    whole = List.filled_by(8, number => "a|one{number}\nb|two{number}\n").join("")
    first = whole[..pieces[0].size]
    file_end = if has_tags { "<cut>\n" } else { "" }
    var at = first.size, later = ""
    log_at("all.log", first, 100)
    var process = follow()
    wait(5s)
    if not keeps_running { stop(process) }

    if pieces[0].is_damaged {
      make_unreadable("all.log", "all.log.9.gz", 100)
    } else {
      rotate("all.log", "all.log.9")
    }

    for number, piece in pieces[1..] {
      text = whole[at..at + piece.size]
      log_at("all.log.{number}{if piece.is_damaged { ".gz" } else { "" }}", text, 200 + number)
      later.add(if piece.is_damaged { "\n" } else { "{text}{file_end}" })
      at += piece.size
    }

    log_at("all.log", whole[at..], 300)
    later.add(whole[at..])
    if not keeps_running { process = follow() }
    wait(20s)
    notices = process.stderr().lines()
    stop(process)

    sources: List<(Str, Str)> = if has_tags { [("a", "a|"), ("b", "b|")] } else { [("api", "")] }
    for (source, tag) in sources {
      // A line's first bytes aren't confirmed until the rules apply, so a restart needs them again.
      is_waiting = first.lines().last() is some(line) and tag.starts_with(line)
      is_lost = is_waiting and pieces[0].is_damaged and not keeps_running
      readable = if is_lost { "{first}\n{later}" } else { "{first}{file_end}{later}" }
      own_lines = readable.lines().filter_map(line => line.strip_prefix(tag)).join("\n")
      expect rejoined(source).words().list() == own_lines.replace("<cut>", "").words().list()
      expect notices.count(line => line == cut_short(source)) == own_lines.count("<cut>")
    }
  })
}

test "a pattern that's malformed, or that could take another log's file, is refused"
    with scenarios {
  sources: List<(Str, Str)> = each(
    [("api.log", "api-*-*.log")],
    [("api.log", "api.old")],
    [("api.log", "old/api-*.log")],
    [("api.log", "api-*.log.gz")],
    [("api-1.log", "api-*.log")],
    [("api-1.log.gz", "api-*.log")],
    [("api.log", "api-*.log"), ("api-2.log", "")],
    [("api.log", "db.log.*"), ("db.log", "")],
    [("api.log", "old-*.log"), ("web.log", "old-2027-*.log")],
  )
  with_config(dated_sources(sources), () => {
    outcome = ship_once()
    expect outcome.exit_code == 2 and outcome.stderr.contains("rotated")
  })
}

test "dated files are shipped in their turn, each by its own log" with scenarios {
  with_config(dated_sources([("api.log", ""), ("api-gateway.log", "")]), () => {
    log_at("api.log", "one\n", 100)
    log_at("api-gateway.log", "1\n", 100)
    expect ship_once() == CommandResult {}

    dated = dated_sources([("api.log", "api-*.log"), ("api-gateway.log", "api-gateway-*.log")])
    write_file("config.json", dated)
    rotate("api.log", "api-2027-01-05.log")
    rotate("api-gateway.log", "api-gateway-2027-01-05.log")
    log_at("api-2027-01-06.log", "two\n", 200)
    log_at("api-gateway-2027-01-06.log", "2\n", 200)
    log_at("api.log", "three\n", 300)
    expect ship_once() == CommandResult {}
    expect spans("api.log") == ["one 0-4", "two 4-8", "three 8-14"]
    expect spans("api-gateway.log") == ["1 0-2", "2 2-4"]
  })
}

test "a rotated file with the time of the one being read is shipped after it" with scenarios {
  (own, next) = each(
    ("api.log.1799318847", "api.log.1799318848"),
    ("api.log.20270107120000", "api.log.20270107120001"),
    ("api-9.log", "api-10.log"),
    ("api.log.2", "api.log.1"),
  )
  with_config(dated_sources([("api.log", "api-*.log")]), () => {
    log_at("api.log", "one\n", 100)
    expect ship_once() == CommandResult {}
    rotate("api.log", own)
    log_at(next, "two\n", 100)
    log_at("api.log", "three\n", 200)
    for _ in 0..2 {
      expect ship_once() == CommandResult {}
      expect spans("api.log") == ["one 0-4", "two 4-8", "three 8-14"]
    }
  })
}

test "two unread files with one time are shipped by their dates" with scenarios {
  with_config(lone_source(), () => {
    log_at("api.log", "one\n", 100)
    expect ship_once() == CommandResult {}
    rotate("api.log", "api.log.20270104")
    log_at("api.log.20270106", "three\n", 200)
    log_at("api.log.20270105", "two\n", 200)
    expect ship_once() == CommandResult {} and received("api") == ["one", "two", "three"]
  })
}
