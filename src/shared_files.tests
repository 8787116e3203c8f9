// Runs the real main on files that sources share, and on lines that the end of a file cuts.
import json
import server/scenarios { CommandResult, Peers, wait, write_file }
import ./assembler { Place, Point }
import ./configs { lone_source, one_file, two_files }
import ./fake_collector { FakeCollector, received, rejoined, spans }
import ./machine { follow, log, log_at, make_unreadable, rotate, ship_once, stop, with_config }
import ./notices { cut_short }
import ./positions

with Peers = FakeCollector {}

test "two errors of fifty lines are pulled apart from one file" with scenarios {
  with_config(one_file, () => {
    log("all.log", "a|A failed\nb|B failed\n" + "b| in b\n untagged\na| in a\n".repeat(49))
    expect ship_once() == CommandResult {}
    expect received("a") == ["A failed" + "\n in a".repeat(49)]
    expect received("b") == ["B failed" + "\n in b".repeat(49)]
  })
}

test "a shared file's torn last line isn't finished by the next file's first" with scenarios {
  with_config(one_file, () => {
    log("all.log", "a|one\n")
    expect ship_once() == CommandResult {}
    log("all.log", "a|half")
    if each(false, true) { expect ship_once() == CommandResult {} }
    rotate("all.log", "all.log.1")
    log("all.log", "b|other\na|two\n")
    outcome = ship_once()
    expect spans("a") == ["one 0-6", "half 6-12", "two 20-26"] and spans("b") == ["other 12-20"]
    expect outcome == CommandResult { stderr: "{cut_short("a")}\n" }
    expect ship_once() == CommandResult {}
  })
}

test "a torn line stays unfinished if an earlier version had just moved on to the next file"
    with scenarios {
  with_config(one_file, () => {
    log("all.log", "b|other\na|two\n")
    expect ship_once() == CommandResult {}
    Peers.records.clear()

    // Each source is put back at this file's start, as if `a|half` had come before it.
    var earlier = machine.saved_positions() else panic("the positions are missing")
    for (key, place) in [("a/all.log", Place.own_line), ("b/all.log", Place.foreign_line)] {
      file = (earlier.get(key) else panic("a position is missing")).file
      point = Point { offset: 6, place, ending: :plain }
      earlier.put(key, positions.Position { point, file })
    }

    write_file("state/positions.json", json.encode(earlier).replace(`"start":0`, `"start":6`))
    outcome = ship_once()
    expect spans("a") == ["two 14-20"] and spans("b") == ["other 6-14"]
    expect outcome == CommandResult { stderr: "{cut_short("a")}\n" }
  })
}

test "a quote that's open where a rotation splits a tagged line stays open" with scenarios {
  with_config(lone_source(`{"tag":"a|"}`), () => {
    log("api.log", "a|token='Z")
    expect ship_once() == CommandResult {}
    rotate("api.log", "api.log.1")
    log("api.log", "Z\na| Z' ok\n")
    expect ship_once() == CommandResult { stderr: "{cut_short("api")}\n" }
    expect received("api") == ["token='***", "...' ok"]
  })
}

test "the rest of a tag that a rotation split isn't shipped, and nothing is logged" with scenarios {
  with_config(lone_source(`{"tag":"api | "}`), () => {
    log("api.log", "db | one\nap")
    expect ship_once() == CommandResult {}
    wait(1s)
    machine.copy_and_truncate("api.log", "api.log.1")
    log("api.log", "i | the rest of a line that a rotation split\n")
    expect ship_once() == CommandResult {} and Peers.records.is_empty()
  })
}

test "a line that a truncation cuts short isn't finished by another source's" with scenarios {
  with_config(one_file, () => {
    log("all.log", "a|half")
    process = follow()
    wait(5s)
    if each(false, true) { stop(process) }
    machine.truncate("all.log")
    log("all.log", "b|other\na|next\n")
    wait(10s)
    process.signal(:kill)
    expect ship_once().exit_code == 0
    expect received("a") == ["half", "next"] and received("b") == ["other"]
  })
}

test "a line whose end is in a passed-over file isn't finished by another source's" with scenarios {
  with_config(one_file, () => {
    log_at("all.log", "a|half", 100)
    expect ship_once() == CommandResult {}
    rotate("all.log", "all.log.2")
    log_at(each("all.log.1.gz", "all.log.1.xz"), "packed", 200)
    log_at("all.log", "b|other\na|next\n", 300)
    expect ship_once().exit_code == 0
    expect received("a") == ["half", "next"] and received("b") == ["other"]
  })
}

test "with no tag, a line goes on in the next file, even if its own was made unreadable"
    with scenarios {
  with_config(two_files, () => {
    log_at("api.log", "half", 100)
    expect ship_once() == CommandResult {}
    make_unreadable("api.log", each("api.log.1.gz", "api.log.1.xz"), 100)
    log_at("api.log", " and half\n", 200)
    expect ship_once() == CommandResult {}
    expect received("api") == ["half", "... and half"]
  })
}

data Piece { size: PieceSize, is_damaged: Bool }
type PieceSize = Int where 1 <= it <= 12
type Pieces = List<Piece> where 1 <= it.size <= 5

// The first piece is read before it's rotated, and the others are passed over if damaged.
test "wherever rotations cut a log, bytes are joined just if they were neighbors and have no tag" (
  pieces: Pieces,
  keeps_running: Bool,
  has_tags: Bool,
) with scenarios {
  set_time_limit(120s)
  with_config(if has_tags { one_file } else { lone_source().replace("api.log", "all.log") }, () => {
    whole = List.filled_by(8, number => "a|one{number}\nb|two{number}\n").join("")
    first = whole[..pieces[0].size]
    file_end = if has_tags { "<cut>\n" } else { "" }
    var at = first.size, later = ""
    log_at("all.log", first, 100)
    var process = follow()
    wait(5s)
    if not keeps_running { stop(process) }

    if pieces[0].is_damaged {
      make_unreadable("all.log", "all.log.9.gz", 100)
    } else {
      rotate("all.log", "all.log.9")
    }

    for number, piece in pieces[1..] {
      text = whole[at..at + piece.size]
      log_at("all.log.{number}{if piece.is_damaged { ".gz" } else { "" }}", text, 200 + number)
      later.add(if piece.is_damaged { "\n" } else { "{text}{file_end}" })
      at += piece.size
    }

    log_at("all.log", whole[at..], 300)
    later.add(whole[at..])
    if not keeps_running { process = follow() }
    wait(20s)
    notices = process.stderr().lines()
    stop(process)

    sources: List<(Str, Str)> = if has_tags { [("a", "a|"), ("b", "b|")] } else { [("api", "")] }
    for (source, tag) in sources {
      // A line's first bytes aren't confirmed until the rules apply, so a restart needs them again.
      is_waiting = first.lines().last() is some(line) and tag.starts_with(line)
      is_lost = is_waiting and pieces[0].is_damaged and not keeps_running
      readable = if is_lost { "{first}\n{later}" } else { "{first}{file_end}{later}" }
      own_lines = readable.lines().filter_map(line => line.strip_prefix(tag)).join("\n")
      expect rejoined(source).words().list() == own_lines.replace("<cut>", "").words().list()
      expect notices.count(line => line == cut_short(source)) == own_lines.count("<cut>")
    }
  })
}
