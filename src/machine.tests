// Helpers for the tests that run the real main on a simulated machine.
import file_details
import gzip
import io
import json
import server/scenarios {
  CommandResult, HostProcess, main_host, peer_address, run_command, start_command,
}
import system { FileTime }
import ./main
import ./positions { Positions }

pub fn with_config(text: Str, story: fn()) {
  files: [(Str, [u8])] = [("config.json", text), ("logs/api.log", ""), ("logs/db.log", "")]
  _ = peer_address("collector")  // This creates it.
  scenarios.run(main.main, autostart: false, files: files, story)
}

fn arguments() -> Text {
  "config.json --state state --collector {peer_address("collector")}"
}

pub fn ship_once() -> CommandResult { run_command("{arguments()} --once") }
pub fn start_once() -> HostProcess { start_command("{arguments()} --once") }
pub fn follow() -> HostProcess { start_command(arguments()) }

pub fn saved_positions() -> Positions? {
  text = try scenarios.read_file("state/positions.json")
  json.try_decode<Positions>(text) else panic("the positions are damaged")
}

// A source's file is named after it, unless another is given.
pub fn saved_offset(source: Str, file: Str? = none) -> Int? {
  position = try saved_positions()?.get("{source}/{file else "{source}.log"}")
  Int(position.point.offset)
}

pub fn log(name: Str, text: [u8]) {
  main_host()
    .run_function(
      () => {
        file = io.open_to_write("logs/{name}")
        file.add(text)
        file.sync()
      } catch _ {
        panic("the test can't write its log")
      }
    )
}

pub fn rotate(from: Str, to: Str) {
  main_host().run_function(() => {
    io.rename("logs/{from}", "logs/{to}") catch _ { panic("the test can't rotate its log") }
  })
}

fn set_modified(name: Str, seconds: Int) {
  time = FileTime.from_seconds(seconds)
  main_host().run_function(() => {
    file_details.set_times("logs/{name}", time, time) catch _ { panic("the test can't set a time") }
    io.sync("logs/{name}") catch _ { panic("the test can't sync its log") }
  })
}

pub fn log_at(name: Str, text: [u8], seconds: Int) {
  log(name, text)
  set_modified(name, seconds)
}

// Replaces a file that was last written at this time with one that a source passes over. That's
// damaged if its name ends in .gz, and is never opened if it has another compressed file's ending.
pub fn make_unreadable(from: Str, to: Str, seconds: Int) {
  log_at(to, "packed", seconds)
  remove(from)
}

// Replaces a file with its gzipped copy, as gzip does, a step at a time.
pub fn gzip_in_place(name: Str, keeps_time: Bool = true, between_steps: Duration = 0s) {
  text = scenarios.read_file_bytes("logs/{name}") else panic("the test's log is missing")
  packed = gzip.compress(text)
  for half in [packed[..packed.size / 2], packed[packed.size / 2..]] {
    log("{name}.gz", half)
    scenarios.wait(between_steps)
  }

  if keeps_time {
    main_host()
      .run_function(
        () => {
          time = io.open("logs/{name}").stat().modified
          file_details.set_times("logs/{name}.gz", time, time)
          io.sync("logs/{name}.gz")
        } catch _ {
          panic("the test can't set a time")
        }
      )
  }

  remove(name)
}

pub fn remove(name: Str) {
  main_host().run_function(() => {
    io.remove("logs/{name}") catch _ { panic("the test can't remove its log") }
  })
}

pub fn stop(process: HostProcess) {
  process.signal(:term)
  expect process.wait_for_exit(20s) == 143
}

pub fn truncate(name: Str) {
  main_host().run_function(() => {
    io.open_to_write("logs/{name}").resize(0) catch _ { panic("the test can't truncate its log") }
    io.sync("logs/{name}") catch _ { panic("the test can't sync its log") }
  })
}

pub fn copy_and_truncate(from: Str, to: Str) {
  main_host().run_function(() => {
    io.copy_file("logs/{from}", "logs/{to}") catch _ { panic("the test can't copy its log") }
  })

  truncate(from)
}
