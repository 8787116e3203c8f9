// Runs the real main on logs whose rotated files are gzipped.
import gzip
import server/scenarios { CommandResult, Peers, wait, write_file }
import ./fake_collector { FakeCollector, take_spans }
import ./machine {
  follow, gzip_in_place, log, log_at, remove, rotate, ship_once, stop, with_config,
}
import ./notices { passed_over }

with Peers = FakeCollector {}

const config = `
  {"private_fields":["token"],"sources":[
  {"name":"a","folder":"logs","file":"a.log"},
  {"name":"db","folder":"logs","file":"db.log"}]}
  `

fn ship() -> List<Text> {
  expect ship_once() == CommandResult {}
  take_spans()
}

// Each file is written later than the one before.
fn write(name: Str, bytes: [u8]) {
  wait(1s)
  log(name, bytes)
}

fn after_one(story: fn()) {
  with_config(config, () => {
    write("a.log", "one\n")
    expect ship() == ["one 0-4"]
    story()
  })
}

fn damaged(name: Str) -> Text { "{passed_over(name, source: "a")}\n" }

test "only the rest is shipped of a file that has been gzipped" with scenarios {
  after_one(() => {
    write("a.log", "two token=x\n")
    rotate("a.log", "a.log.1")
    gzip_in_place("a.log.1")
    write("a.log", "three\n")
    expect ship() == ["two token=*** 4-16", "three 16-22"]
  })
}

// The version before this one wrote this after reading one line, but for the times and `done`.
const earlier_positions = `
  {"by_source":{"a/a.log":{"point":{"offset":4,"place":"line_start","ending":"plain",
  "masking":{"stet_version":2,"partial_name":"","scans":[],"is_hiding":false}},
  "file":{"inode":9978004,"modified":"100000000000","start":0,"size":4,
  "checksum":9727148608091544821,"is_whole":true,
  "done":[{"inode":9978003,"modified":"100000000000","size":4}]}}},"in_empty_file":{}}
  `

test "only the rest of a gzipped file is shipped from an earlier version's position"
    with scenarios {
  with_config(config, () => {
    write_file("state/positions.json", earlier_positions)
    log_at("a.log.1.gz", gzip.compress("one\ntwo token=x\n"), 200)
    log_at("a.log", "three\n", 300)
    expect ship() == ["two token=*** 4-16", "three 16-22"]
  })
}

test "whatever fails, a whole file is never called damaged, and all of it arrives" with scenarios {
  set_time_limit(120s)
  after_one(() => {
    write("a.log", "two\n")
    rotate("a.log", "a.log.2")
    gzip_in_place("a.log.2")
    write("a.log.1.gz", gzip.compress("three\n"))
    write("a.log", "four\n")
    stderr = simulate(() => ship_once()).stderr
    expect not stderr.contains("damaged") and not stderr.contains("lost")
    expect Set.of(ship()).keys() == ["two 4-8", "three 8-14", "four 14-19"]
  })
}

test "dated files are shipped, gzipped or not" with scenarios {
  after_one(() => {
    write_file("config.json", config.replace(`"a.log"`, `"a.log","rotated":"a-*.log"`))
    rotate("a.log", "a-2027-01-05.log")
    write("a-2027-01-06.0.log.gz", gzip.compress("two\n"))
    write("a-gateway.log", "other\n")
    write("a-2027-01-06T12-00-00.000.log", "three\n")
    write("a.log", "four\n")
    expect ship() == ["two 4-8", "three 8-14", "four 14-19"]
  })
}

test "a secret is masked across members and files" with scenarios {
  after_one(() => {
    rotate("a.log", "a.log.2")
    write("a.log.1.gz", gzip.compress("two tok") + gzip.compress("en='x"))
    write("a.log", "y z' ok\n")
    expect ship() == ["two token='***' ok 4-24"]
  })
}

test "a half-written copy is left alone, and isn't shipped once it's the newest file"
    with scenarios {
  after_one(() => {
    packed = gzip.compress("one\ntwo\n")
    write("a.log", "two\n")
    rotate("a.log", "a.log.1")
    write("a.log.1.gz", packed[..packed.size / 2])
    write("a.log", "three\n")
    expect ship() == ["two 4-8", "three 8-14"]

    write("a.log.1.gz", packed[packed.size / 2..])
    remove("a.log.1")
    rotate("a.log.1.gz", "a.log.2.gz")
    rotate("a.log", "a.log.1")
    if each(false, true) { gzip_in_place("a.log.1", keeps_time: each(false, true)) }
    write("a.log", "four\n")
    expect ship() == ["four 14-19"] and ship() == []
  })
}

test "a gzipped file with no text leaves no gap" with scenarios {
  after_one(() => {
    write("a.log", "tw")
    rotate("a.log", "a.log.2")
    write("a.log.1.gz", gzip.compress(""))
    write("a.log", "o\n")
    expect ship() == ["two 4-8"]
  })
}

test "none of a file with a wrong checksum is shipped, and it's named once" with scenarios {
  after_one(() => {
    var packed = gzip.compress("two\n")
    packed[packed.size - 8] ^= 1
    rotate("a.log", "a.log.2")
    write("a.log.1.gz", each(packed, gzip.compress("whole\n") + packed))
    write("a.log", "three\n")
    expect ship_once() == CommandResult { stderr: damaged("a.log.1.gz") }
    expect take_spans() == ["three 4-10"] and ship() == []
  })
}

test "a damaged file is named even if it has the very time of the file before" with scenarios {
  with_config(config, () => {
    log_at("a.log", "one\n", 100)
    expect ship() == ["one 0-4"]
    rotate("a.log", "a.log.2")
    log_at("a.log.1.gz", "packed", 100)
    write("a.log", "three\n")
    expect ship_once() == CommandResult { stderr: damaged("a.log.1.gz") }
  })
}

test "a file that's still being written is waited for" with scenarios {
  after_one(() => {
    packed = gzip.compress("two\n")
    rotate("a.log", "a.log.2")
    write("a.log.1.gz", packed[..packed.size / 2])
    write("a.log", "three\n")
    process = machine.start_once()
    wait(2s)
    log("a.log.1.gz", packed[packed.size / 2..])
    expect process.wait_for_exit(3s) == 0 and process.stderr() == ""
    expect take_spans() == ["two 4-8", "three 8-14"]
  })
}

test "files that stay cut off are passed over after one wait, while other sources go on"
    with scenarios {
  after_one(() => {
    rotate("a.log", "a.log.3")
    write("a.log.2.gz", gzip.compress("two\n")[..20])
    write("a.log.1.gz", "")
    write("a.log", "three\n")
    write("db.log", "other\n")
    process = machine.start_once()
    wait(4900ms)
    expect take_spans() == ["other 0-6"] and process.stderr() == ""
    expect process.wait_for_exit(2s) == 0
    expect process.stderr() == damaged("a.log.1.gz") + damaged("a.log.2.gz")
    expect take_spans() == ["three 4-10"]
  })
}

test "a signal ends the wait for a cut-off file, which isn't passed over" with scenarios {
  after_one(() => {
    packed = gzip.compress("two\n")
    rotate("a.log", "a.log.2")
    write("a.log.1.gz", packed[..20])
    write("a.log", "three\n")
    process = follow()
    wait(2s)
    stop(process)
    expect process.stderr() == ""
    write("a.log.1.gz", packed[20..])
    expect ship() == ["two 4-8", "three 8-14"]
  })
}

test "a restart inside a gzipped file carries on, even if it has been renamed" with scenarios {
  set_time_limit(120s)
  after_one(() => {
    write("a.log", List.filled_by(20_000, number => "{number + 1}\n").join(""))
    rotate("a.log", "a.log.1")
    gzip_in_place("a.log.1")
    write("a.log", "end\n")
    Peers.batches_left = 10
    expect ship_once().exit_code == 1 and take_spans().size == 5000

    rotate("a.log.1.gz", each("a.log.2.gz", "any other name"))
    Peers.batches_left = Int.max_value()
    rest = ship()
    expect rest.first() == "5001 23897-23902" and rest.last() == "end 108898-108902"
    expect rest.filter_map(span => span.cut(' ').0.to_int())
      == List.filled_by(15_000, at => at + 5001)
  })
}
