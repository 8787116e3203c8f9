// Draws histories of writes, rotations, gzipping, truncations, outages and restarts, and plays each
// against the real main. Two of the sources share a file, and only one of those omits lines.
import random
import server/scenarios { HostProcess, Peers, read_file, set_peer, wait }
import ./fake_collector { FakeCollector, records, rejoined }
import ./machine { follow, log, rotate, saved_offset, ship_once, stop, with_config }

with Peers = FakeCollector {}

// The batches are small, so that reads end inside lines and an outage soon stops the reading.
const config = `
  {"private_fields":["pin"],"batch_entries":2,"batch_bytes":48,"batch_wait_ms":300,"sources":[
  {"name":"a","folder":"logs","file":"api.log","quiet_ms":500,
  "rules":{"tag":"a|","omit":["DEBUG"," lib"]}},
  {"name":"b","folder":"logs","file":"api.log","quiet_ms":3000,"rules":{"tag":"b|"}},
  {"name":"c","folder":"logs","file":"db.log","rules":{"omit":["DEBUG"," lib"]}}]}
  `

const slow_reply = 700ms

table File | path: Str {
  common   | "api.log"
  single   | "db.log"
}

table Source | file: File | tag: Str | omits: Bool {
  a          | :common    | "a|"     | true
  b          | :common    | "b|"     | false
  c          | :single    | ""       | true
}

type Shape = entry | frames | repeats | burst | debug | library_frames
type Health = well | slow | refusing | dropping | down

type Step =
  | write(Source, Shape)
  | rename(File)
  | tear_and_rename(Source)  // Its writer dies in the middle of a line of the shared file.
  | copy_and_truncate(File)
  | gzip(File, number: Int, between_steps: Duration)
  | truncate(File)
  | collector(Health)
  | pause(Duration)
  | start
  | stop
  | kill

// What one byte of a file adds to its source's entries.
data Share { offset: Int, text: Text, begins_entry: Bool }

// Each line has a number, as in #12; and only repeats have the same one.
data ModelSource {
  shares: List<Share> = [],
  numbers: List<Int> = [],
  in_current_file: List<Int> = [],
  may_be_lost: List<Int> = [],
  is_in_omitted_entry: Bool = false,
  follows_gap: Bool = false,
}

data ModelFile { written: Int = 0, current_start: Int = 0, rotations: Int = 0 }

type World {
  sources: List<ModelSource> = List.filled(3, ModelSource {}),
  files: List<ModelFile> = List.filled(2, ModelFile {}),
  last_number: Int = 0,
  process: HostProcess? = none,
}

fn draw_steps(seed: u64, count: Int, shapes: [Shape] = Shape.all) -> List<Step> {
  var rng = random.new(seed), steps: List<Step> = [:start]
  for _ in 0..count {
    file = File.all[rng.below(2)]
    steps.push(match rng.below(31) {
      0..=7 => :write(Source.all[rng.below(3)], shapes[rng.below(shapes.size)])
      8 | 9 => :rename(file)
      10 | 11 => :copy_and_truncate(file)
      12 => :truncate(file)
      13 | 14 => :collector(Health.all[rng.below(5)])
      15..=18 => :pause([200ms, 700ms, 1500ms, 4s][rng.below(4)])
      19 => :stop
      20 => :kill
      21 | 22 => :tear_and_rename([Source.a, Source.b][rng.below(2)])
      23..=27 => :gzip(file, 1 + rng.below(2), [0s, 300ms][rng.below(2)])
      else => :start
    })
  }

  steps
}

fn World.play(edit self, step: Step) {
  match step {
    :write(source, shape) => @write(source, shape)
    :rename(file) => {
      rotate(file.path, @shift_rotated_files(file))
      log(file.path, "")
    }
    :tear_and_rename(source) => {
      @write_line(source, "torn {@next_label(source)} pin=Z", line_break: "")
      @play(:rename(source.file))
    }
    :copy_and_truncate(file) => machine.copy_and_truncate(file.path, @shift_rotated_files(file))
    :gzip(file, number, between_steps) => if is_plain("{file.path}.{number}") {
      machine.gzip_in_place("{file.path}.{number}", between_steps: between_steps)
    }
    :truncate(file) => {
      @leave_current_file(file, is_kept: false)
      machine.truncate(file.path)
    }
    :collector(health) => set_peer("collector", match health {
      :well => :ok
      :slow => :slow(slow_reply)
      :refusing => :status(503)
      :dropping => :drop
      :down => :down
    })
    :pause(time) => wait(time)
    :start => if @process is none { @process = follow() }
    :stop => if @process.take() is some(process) { stop(process) }
    :kill => if @process.take() is some(process) { process.signal(:kill) }
  }

  wait(10ms)
}

fn World.write(edit self, source: Source, shape: Shape) {
  match shape {
    :entry => @write_line(source, "login {@next_label(source)} pin=Z ok")
    :frames => for _ in 0..3 { @write_line(source, " at {@next_label(source)} pin=Z") }
    :repeats => {
      label = @next_label(source)
      for _ in 0..3 { @write_line(source, "retry {label}") }
    }
    :burst => for _ in 0..5 { @write_line(source, "request {@next_label(source)}") }
    :debug => @write_line(source, "DEBUG {@next_label(source)} pin=Z")
    :library_frames => for name in ["lib", "at", "lib"] {
      @write_line(source, " {name} {@next_label(source)} pin=Z")
    }
  }
}

fn World.next_label(edit self, source: Source) -> Text {
  @last_number += 1
  @sources[Int(source)].numbers.push(@last_number)
  @sources[Int(source)].in_current_file.push(@last_number)
  "#{@last_number};"
}

fn World.write_line(edit self, source: Source, body: Str, line_break: Str = "\n") {
  log(source.file.path, "{source.tag}{body}{line_break}")
  edit written = @files[Int(source.file)].written
  start = copy written
  written += source.tag.size + body.size + line_break.size

  edit model = @sources[Int(source)]
  begins_entry =
    (model.shares.is_empty() and not model.is_in_omitted_entry) or not body.starts_with(" ")
  matches = source.omits and (body.starts_with("DEBUG") or body.starts_with(" lib"))
  if begins_entry { model.is_in_omitted_entry = matches }
  if matches or model.is_in_omitted_entry { return }

  stands_alone = replace(edit model.follows_gap, false) or begins_entry
  edit shares = model.shares
  shares.push(Share {
    offset: start,
    text: if stands_alone { "" } else { "\n" },
    begins_entry: stands_alone,
  })

  for at, byte in body.bytes {
    text: Text = if byte == 'Z' { "***" } else { "{Char(byte)}" }
    shares.push(Share { offset: start + source.tag.size + at, text, begins_entry: false })
  }
}

fn is_plain(name: Str) -> Bool { read_file("logs/{name}") is not none }

// Renames the rotated files as logrotate does, and returns the name that's now free.
fn World.shift_rotated_files(edit self, file: File) -> Text {
  @leave_current_file(file, is_kept: true)
  @files[Int(file)].rotations += 1
  for number in reverse 1..@files[Int(file)].rotations {
    ending = if is_plain("{file.path}.{number}") { "" } else { ".gz" }
    rotate("{file.path}.{number}{ending}", "{file.path}.{number + 1}{ending}")
  }

  "{file.path}.1"
}

// A source with no saved position is new, so it may begin with the next file.
fn World.leave_current_file(edit self, file: File, is_kept: Bool) {
  written = @files[Int(file)].written
  had_bytes = replace(edit @files[Int(file)].current_start, written) < written
  for source in Source.all.filter(source => source.file == file) {
    edit model = @sources[Int(source)]
    numbers = replace(edit model.in_current_file, [])
    if not is_kept or saved_offset(source.name, source.file.path) is none {
      model.may_be_lost.append(numbers)
    }

    if had_bytes and not is_kept { model.follows_gap = true }
  }
}

// Ships all that's left, with nothing in the way.
fn World.settle(edit self) {
  @play(:kill)
  @play(:collector(:well))
  expect ship_once().exit_code == 0
}

fn World.shares(self, source: Source, from: Int, to: Int) -> List<Share> {
  @sources[Int(source)].shares.filter(share => from <= share.offset < to)
}

// Checks each record against the bytes that it spans, and that neither a record nor the saved
// position has passed a byte that the collector didn't have. Returns how far the collector has got.
fn World.check_confirmed(self, source: Source) -> Int {
  saved = saved_offset(source.name, source.file.path) else 0
  var confirmed = 0
  for record in records(source.name) {
    spanned = @shares(source, record.start, record.end)
    expect record.text.repeat(record.count) == spanned.map(share => share.text).join("")
    expect spanned.count(share => share.begins_entry)
      == if record.continued { 0 } else { record.count }
    expect @shares(source, confirmed, record.start) == []
    confirmed = max(confirmed, record.end)
  }

  expect @shares(source, confirmed, saved) == []
  confirmed
}

fn World.check_all_arrives(edit self) {
  @settle()
  for source in Source.all {
    written = @files[Int(source.file)].written
    expect @shares(source, @check_confirmed(source), written) == []
    expect saved_offset(source.name, source.file.path) == written
  }
}

// Returns a world in which no source is new, since it has had one run.
fn World.begun(written: [Source] = Source.all) -> World {
  var world = World {}
  for source in written { world.play(:write(source, :entry)) }
  world.settle()
  world
}

// Nothing may be lost here, since a file is shipped before it's truncated with no copy.
fn check_exactly(steps: [Step], written_first: [Source] = Source.all) {
  with_config(config, () => {
    var world = World.begun(written_first)
    for step in steps {
      if step is :truncate(_) {
        was_running = world.process is not none
        world.settle()
        if was_running { world.play(:start) }
      }

      world.play(step)
      for source in Source.all { _ = world.check_confirmed(source) }
    }

    world.check_all_arrives()
  })
}

test "in any history, each entry arrives exactly and in order, ahead of the saved position" (
  seed: u64,
) with scenarios {
  set_time_limit(120s)
  check_exactly(draw_steps(seed, 48))
}

test "in any history that begins with empty logs, each entry arrives exactly and in order" (
  seed: u64,
) with scenarios {
  set_time_limit(120s)
  check_exactly(draw_steps(seed, 24)[1..], written_first: [])  // It starts out stopped.
}

// The lines' numbers, in the order in which they first arrived.
fn Source.arrived(self) -> List<Int> {
  Set.of(rejoined(@name).split('#').filter_map(rest => {
    (digits, some(_)) = rest.cut(';') else return none
    digits.to_int()
  })).keys()
}

fn check_with_losses(steps: [Step]) {
  with_config(config, () => {
    var world = World {}
    for step in steps + [:kill] {
      world.play(step)

      // The collector finishes a killed run's request before it takes the next run's. If it swapped
      // them, lines that can't be read again would come late, which no shipper could help.
      if step is :kill { wait(slow_reply) }
    }

    world.settle()
    for source in Source.all {
      model = world.sources[Int(source)]
      arrived = source.arrived()
      expect arrived
        == model.numbers.filter(number => arrived.has(number) or not model.may_be_lost.has(number))
    }
  })
}

test "truncating a file at any time loses only that file's lines, and the rest keep their order" (
  seed: u64,
) with scenarios {
  set_time_limit(120s)

  // Which lines belong to an omitted entry would depend on which were lost.
  check_with_losses(draw_steps(seed, 48, [:entry, :frames, :repeats, :burst]))
}

test "a new source that's killed while the collector has its first batch keeps its lines in order"
    with scenarios {
  check_with_losses([
    :write(:c, :burst),
    :collector(:slow),
    :start,
    :pause(200ms),
    :kill,
    :rename(:single),
    :write(:c, :entry),
  ])
}

test "whatever fails, no position passes an unconfirmed entry, even in a shared file" (
  seed: u64,
  runs_once: Bool,
) with scenarios {
  set_time_limit(120s)
  with_config(config, () => {
    var world = World.begun()
    for step in draw_steps(seed, 15) {
      if step is :write(_, _)
          | :rename(_)
          | :tear_and_rename(_)
          | :copy_and_truncate(_)
          | :gzip(_, _, _) {
        world.play(step)
      }
    }

    world.play(:collector(:slow))  // So positions are saved while a batch is on its way.
    simulate(() => if runs_once {
      _ = ship_once()
    } else {
      process = follow()
      wait(3500ms)
      process.signal(:kill)
    })

    for source in Source.all { _ = world.check_confirmed(source) }
    world.check_all_arrives()
  })
}

test "a file that's copied and truncated just after a source has moved to it isn't lost"
    with scenarios {
  check_with_losses([
    :collector(:down),
    :write(:c, :burst),
    :start,
    :pause(200ms),
    :truncate(:single),
    :write(:c, :entry),
    :pause(4s),  // The gap closes entries that fill the backlog, so the next file isn't read yet.
    :copy_and_truncate(:single),
    :write(:c, :entry),
    :collector(:well),
    :pause(1m),
  ])
}

test "frames that follow a truncation stand alone, unless the file was empty" with scenarios {
  before: List<Step> = each([], [Step.rename(:single)])
  check_exactly(before + [:truncate(:single), :write(:c, :library_frames), :write(:c, :frames)])
}
