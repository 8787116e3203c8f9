// logship CONFIG --collector URL --state FOLDER [--once]
import cli
import io
import settings
import sockets
import ./assembler { Assembler }
import ./collector { Collector }
import ./config { Config }
import ./mask { Masker }
import ./positions
import ./worker { Worker }

// Only the start of a line can make a masker forget that it's in a private value.
claim never uses Masker.reset except [Assembler.begin_line]

// Nothing else is sent, and nothing at all unless the sources have been told apart.
claim never uses network except [Collector.deliver]

claim before Worker.run(shipper) {
  any Config.check_sources(checked) returned _ { identical(checked, shipper.setup) }
}

// Positions are saved only by the worker, and no other file is written.
claim never uses files except [files.read, io.make_private_folders, io.lock, positions.save]
claim never uses positions.save except [Worker.ship_and_save]

// This is enough to finish the request in flight and save the positions.
const shutdown_grace = collector.timeout + 10s

// Joins the lines of log files into whole entries, masks private fields and ships them in batches.
data Options {
  config: cli.File,        // the JSON file that lists the sources and the private fields
  collector: cli.Setting,  // where to POST the batches
  state: cli.File,         // where to keep the saved positions
  once: Bool,              // ship what the files hold now, and then exit
}

Options is cli.Cli {
  config as "CONFIG", collector as "--collector URL", state as "--state FOLDER"
}

fn run(options: Options) -> u8 {
  setup = settings.load(() => settings.read_json<Config>(cli.given<Options>().config.path()))
  setup.check_sources()
  logs = Frozen.of(setup.logs())
  url = settings.parse_url(options.collector.setting())
    else return cli.report(cli.invalid("logship", "--collector has to be an http or https URL"))

  destination = Collector.new(url, setup.sources.map(source => source.name))
  state_folder = options.state.path()
  io.make_private_folders(state_folder)
  _lock = io.lock("{state_folder}/lock", 0s) catch io.Error { reason: :busy, .. } {
    return io.report(2, "logship: another logship is using {state_folder}")
  }

  started_from = positions.load(state_folder) catch e {
    return io.report(2, "logship: can't use {positions.file_in(state_folder)}: {e}")
  }

  shipper = Worker { setup, logs, destination, state_folder, started_from, runs_once: options.once }
  (is_done, received) =
    sockets.until_signal([:int, :term, :hup], shutdown_grace, () => shipper.run())
  if received is some(signal) { Signals.exit_with_signal(signal) }
  if is_done { 0 } else { 1 }
}

fn main() -> u8 {
  options = cli.read<Options>("logship") catch e { return cli.report(e) }
  run(options) catch e { io.report(2, "logship: {e}") }
}
