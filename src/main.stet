// logship CONFIG --collector URL --state FOLDER
import cli
import io
import settings
import ./collector { Collector }
import ./config { Config }
import ./positions
import ./worker { Worker }

// Joins the lines of log files into whole entries, masks private fields and ships them in batches.
data Options {
  config: cli.File,        // the JSON file that lists the sources and the private fields
  collector: cli.Setting,  // where to POST the batches
  state: cli.File,         // where to keep the saved positions
}

Options is cli.Cli {
  config as "CONFIG", collector as "--collector URL", state as "--state FOLDER"
}

fn run(options: Options) -> u8 {
  setup = settings.load(() => settings.read_json<Config>(cli.given<Options>().config.path()))
  setup.check_sources()
  url = settings.parse_url(options.collector.setting())
    else return cli.report(cli.invalid("logship", "--collector has to be an http or https URL"))

  destination = Collector.new(url, setup.sources.map(source => source.name))
  state_folder = options.state.path()
  io.make_private_folders(state_folder)
  _lock = io.lock("{state_folder}/lock", 0s) catch io.Error { reason: :busy, .. } {
    return io.report(2, "logship: another logship is using {state_folder}")
  }

  started_from = positions.load(state_folder) catch e {
    return io.report(2, "logship: can't use {positions.file_in(state_folder)}: {e}")
  }

  shipper = Worker { setup, destination, state_folder, started_from }
  if shipper.run() { 0 } else { 1 }
}

fn main() -> u8 {
  options = cli.read<Options>("logship") catch e { return cli.report(e) }
  run(options) catch e { io.report(2, "logship: {e}") }
}
