// Runs the real main on logs whose files are lost or passed over.
import gzip
import server/scenarios { CommandResult, Peers, set_peer, wait, write_file }
import ./configs { lone_source, one_file, two_files }
import ./fake_collector { FakeCollector, received, received_once, spans }
import ./machine {
  follow, log, log_at, make_unreadable, remove, rotate, ship_once, stop, with_config,
}
import ./notices { lost_notice, passed_over }

with Peers = FakeCollector {}

test "stack frames that follow a loss aren't added to the error before it" with scenarios {
  with_config(lone_source(), () => {
    log("api.log", "ERROR A\n  at a\n")
    expect ship_once() == CommandResult {}
    Peers.records.clear()
    is_lost = each(true, false)
    if is_lost { machine.truncate("api.log") } else { rotate("api.log", "api.log.1") }
    log("api.log", "  at b\nz\n")
    expect ship_once().stderr == if is_lost { "{lost_notice}\n" } else { "" }
    expect received("api") == [if is_lost { "  at b" } else { "...\n  at b" }, "z"]
    expect spans("api") == [if is_lost { "  at b 15-22" } else { "...\n  at b 15-22" }, "z 22-24"]
  })
}

test "stack frames that follow a passed-over file stand alone, even in a later run" with scenarios {
  with_config(one_file, () => {
    log_at("all.log", "a|ERROR A\n", 100)
    expect ship_once() == CommandResult {}
    rotate("all.log", "all.log.2")
    log_at("all.log.1.xz", "packed", 200)
    log_at("all.log", "b|other\na|\n", 300)
    expect ship_once().stderr.contains("a: passed over all.log.1.xz")
    log("all.log", "a|  at b\n")
    expect ship_once() == CommandResult {} and received("a") == ["ERROR A", "  at b"]
  })
}

// A rename looks the same as a new file that's given a removed one's inode.
test "a file that isn't in the config isn't shipped for beginning as the log did" with scenarios {
  (first, name, shipped, stderr): (Text, Str, List<Text>, Text) = each(
    ("started\n", "other.log", ["mine 8-13"], "{lost_notice}\n"),
    ("started\n", "api.log.old", ["more 8-13", "mine 13-18"], ""),
    ("started\n".repeat(250), "other.log", ["more 2000-2005", "mine 2005-2010"], ""),
  )
  with_config(lone_source(), () => {
    log("api.log", first)
    expect ship_once() == CommandResult {}
    Peers.records.clear()
    rotate("api.log", name)
    log(name, "more\n")
    log("api.log", "mine\n")
    outcome = ship_once()
    expect spans("api") == shipped and outcome == CommandResult { stderr }
  })
}

test "a file that's made unreadable during an outage is named, and the rest arrives"
    with scenarios {
  ending = each("gz", "xz")
  with_config(two_files, () => {
    set_peer("collector", :down)
    first = List.filled_by(20, number => "line {number}")
    log_at("api.log", first.join("\n") + "\n", 100)
    process = follow()
    wait(5s)
    make_unreadable("api.log", "api.log.1.{ending}", 100)
    log_at("api.log", "missed\n", 200)
    wait(5s)
    rotate("api.log.1.{ending}", "api.log.2.{ending}")
    make_unreadable("api.log", "api.log.1.{ending}", 200)
    log_at("api.log", "last\n", 300)

    set_peer("collector", :ok)
    wait(1m)
    expect received("api") == first + ["last"]
    expect process.stderr().lines().filter(line => line.contains("api"))
      == [passed_over("api.log.1.{ending}")]
    stop(process)
  })
}

test "a damaged file is named only when the source moves past it" with scenarios {
  config = `
    {"private_fields":["token"],"sources":[
    {"name":"api","folder":"logs","file":"app.log","rules":{"tag":"api | "}}]}
    `
  with_config(config, () => {
    for (name, text) in [
      ("app.log", "db | one\n"),
      ("app.log.3", "db | one\n"),
      ("app.log.2.gz", "its bytes are never read\n"),
    ] {
      log(name, text)
      expect ship_once() == CommandResult {}
      wait(1s)
    }

    write_file("logs/app.log", "db | three, after two rotations\n")
    expect ship_once() == CommandResult { stderr: "{passed_over("app.log.2.gz")}\n" }
    expect ship_once() == CommandResult {}
  })
}

test "a later file with the same banner isn't taken for one that was made unreadable"
    with scenarios {
  with_config(two_files, () => {
    log_at("api.log", "banner\n", 100)
    expect ship_once() == CommandResult {}
    log_at("api.log.1", "banner\ntwo\n", 200)
    log_at("api.log.0", "three\n", 300)
    log("api.log", "one\n")
    name = each("api.log.2.gz", "api.log.2.xz")
    make_unreadable("api.log", name, 150)
    expect ship_once() == CommandResult { stderr: "{lost_notice}\n{passed_over(name)}\n" }
    expect received("api") == ["banner", "banner", "two", "three"]
  })
}

test "a later file that begins with the few bytes that were read isn't taken for a damaged one"
    with scenarios {
  with_config(one_file, () => {
    log_at("all.log", "a|", 100)
    expect ship_once() == CommandResult {}
    make_unreadable("all.log", "all.log.3.gz", 100)
    log_at("all.log.2", "one\n", 200)
    log_at("all.log.1", "a|", 300)
    log_at("all.log", "a|two\n", 400)
    expect ship_once().stderr.contains("a: its file was truncated or lost")
    expect received("a") == ["two"]
  })
}

test "making a file unreadable once it's been read logs nothing, even between runs" with scenarios {
  with_config(two_files, () => {
    log_at("api.log", "one\n", 100)
    expect ship_once() == CommandResult {}
    make_unreadable("api.log", each("api.log.1.gz", "api.log.1.xz"), 100)
    log_at("api.log", "two\n", 200)
    expect ship_once() == CommandResult {}
    expect received("api") == ["one", "two"]
  })
}

test "making a file unreadable once it's read but not confirmed is logged as a loss"
    with scenarios {
  with_config(two_files, () => {
    log_at("api.log", "one\n", 100)
    set_peer("collector", :down)
    expect ship_once().exit_code == 1
    make_unreadable("api.log", each("api.log.1.gz", "api.log.1.xz"), 100)
    log_at("api.log", "two\n", 200)
    set_peer("collector", :ok)
    expect ship_once() == CommandResult { stderr: "{lost_notice}\n" }
  })
}

test "whatever fails, no position passes an unreadable file that hasn't been named" with scenarios {
  set_time_limit(120s)
  with_config(two_files, () => {
    log_at("api.log", "a\n", 100)
    expect ship_once().exit_code == 0
    rotate("api.log", "api.log.2")
    log_at("api.log.1.gz", "packed", 200)
    log_at("api.log.0.xz", "packed", 200)
    log_at("api.log", "c\n", 300)
    stderr = simulate(() => ship_once()).stderr + ship_once().stderr
    for name in ["api.log.1.gz", "api.log.0.xz"] { expect stderr.lines().has(passed_over(name)) }
    expect received_once("api") == ["a", "c"]
  })
}

// What became of the file that was being read, and of the others in the log's folder.
type Fate = renamed | removed | damaged

table Form  | suffix: Str | is_passed_over: Bool {
  plain     | ""          | false
  gzipped   | ".gz"       | false
  damaged   | ".gz"       | true
  bzip2     | ".bz2"      | true
  xz        | ".xz"       | true
  zstd      | ".zst"      | true
  other     | ".gz.md5"   | false
  unrotated | ".old.gz"   | false
}

fn Form.is_read(self) -> Bool { self is :plain | :gzipped }

type Second = Int where 1 <= it <= 7  // There are few, so that times often tie.
data OtherFile { form: Form, modified: Second }
type OtherFiles = List<OtherFile> where it.size <= 6

test "every file on a source's way is shipped in order or named, and no other is named" (
  others: OtherFiles,
  fate: Fate,
  keeps_running: Bool,
) with scenarios {
  set_time_limit(120s)
  with_config(two_files, () => {
    (first_time, current_time) = (2, 6)
    log_at("api.log", "first\n", first_time)
    var process = follow()
    wait(5s)
    if not keeps_running { stop(process) }

    match fate {
      :renamed => rotate("api.log", "api.log.9")
      :removed => remove("api.log")
      :damaged => make_unreadable("api.log", "api.log.9.gz", first_time)
    }

    var last_time = current_time
    for number, file in others {
      text = concat(["file {number}\n"])
      bytes = if file.form is :gzipped { gzip.compress(text) } else { text }
      log_at("api.log.{number}{file.form.suffix}", bytes, file.modified)
      if file.form.is_read() { last_time = max(last_time, file.modified) }
    }

    log_at("api.log", "current\n", current_time)
    if not keeps_running { process = follow() }
    wait(20s)
    stop(process)

    var named = List<Text>()
    for number, file in others {
      // A damaged file has a turn, as it would if it were whole, even if it's the newest of all.
      is_reached = file.form is :damaged or file.modified <= last_time

      // With the first file's very time, it's taken for that one's copy, unless it follows another.
      follows_another = fate is :renamed
        or others[number + 1..].any(other => other.form.is_read() and other.modified == first_time)
      is_tied_later = file.form is :damaged and file.modified == first_time and follows_another
      if file.form.is_passed_over and (first_time < file.modified or is_tied_later) and is_reached {
        named.push(passed_over("api.log.{number}{file.form.suffix}"))
      }
    }

    notices = process.stderr().lines().filter(line => line != lost_notice).sorted()
    expect notices.join("\n") == named.join("\n")

    // Older files come first, and of two with the same time, the one with the higher number.
    var shipped: List<Text> = ["first"]
    for time in first_time..=last_time {
      for number, file in reverse others {
        if file.form.is_read() and file.modified == time { shipped.push("file {number}") }
      }
    }

    expect received("api") == shipped + ["current"]
  })
}
