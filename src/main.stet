// picksheet EVENT --stations FILE --model FILE [--out FILE]
import cli
import io
import system
import ./changes
import ./editing { GaveUp }
import ./locator { Network }
import ./picks { Pick }
import ./report
import ./stations
import ./velocity

// Opens an event's picks in your editor, relocates the event, and prints how each residual changed.
data Options {
  event: cli.File,     // the picks, one to a line: station, channel, phase, time and weight
  stations: cli.File,  // a CSV file of station, channel, latitude, longitude and elevation_m
  model: cli.File,     // a CSV file of top_km, vp and vs, with a row for each layer
  out: cli.File?,      // save the corrected picks here
}

Options is cli.Cli {
  event as "EVENT",
  stations as "-s --stations FILE",
  model as "-m --model FILE",
  out as "-o --out FILE"
}

// `compare` has to be given a sound sheet, and nothing else may relocate.
claim never uses locator.Network.locate except [changes.compare]

table Exit  | code: u8 {
  gave_up   | 1
  bad_setup | 2
  not_saved | 3
}

// Why a run ended early.
type Stop { exit: Exit, message: Text }

fn bad_input(file: cli.File, message: Str) -> Stop {
  Stop { exit: :bad_setup, message: "{file.path()}: {message}" }
}

fn read_text(file: cli.File) -> Text {
  io.read_text(file.path()) catch e { fail Stop { exit: :bad_setup, message: e.unquoted() } }
}

fn read_event(file: cli.File) -> List<Pick> {
  text = read_text(file)
  picks.read_event(text) catch e { fail bad_input(file, "line {e.line_number}: {e.message}") }
}

fn read_network(options: Options) -> Network {
  stations_text = read_text(options.stations)
  model_text = read_text(options.model)
  Network {
    stations: stations.read(stations_text) catch e { fail bad_input(options.stations, e.message) },
    model: velocity.read(model_text) catch e { fail bad_input(options.model, e.message) },
  }
}

fn stop_for(gave_up: GaveUp) -> Stop {
  if gave_up.reason is :no_editor {
    return Stop { exit: :bad_setup, message: gave_up.reason.message() }
  }

  var message = "{gave_up.reason.message()}, so nothing was relocated"
  match gave_up.draft {
    some(:saved(path)) => message += ". Your edits are in {path}"
    some(:unsaved(text)) => {
      io.print_error(text)
      message += ". Your edits couldn't be saved, and are printed above"
    }
    none => {}
  }

  Stop { exit: :gave_up, message }
}

fn refuse_input_as_out(options: Options) {
  out = options.out else return
  for input in [options.event, options.stations, options.model] {
    is_same = io.is_same_file(out.path(), input.path()) catch e {
      fail Stop { exit: :bad_setup, message: e.unquoted() }
    }

    if is_same { fail bad_input(out, "--out can't be one of the input files") }
  }
}

fn run(options: Options) {
  event = read_event(options.event)
  network = read_network(options)
  refuse_input_as_out(options)

  edited = editing.edit_picks(event, network.stations) catch e { fail stop_for(e) }
  comparison = changes.compare(network, event, edited)
  printed = report.write(comparison, network.model)

  // The save comes first, since a closed pipe ends the program. If it fails, the report is the only
  // record of the edits, so that's still printed.
  if options.out is some(out) {
    io.save(out.path(), picks.write(edited)) catch e {
      Console.print(printed.trim_end())
      fail Stop { exit: :not_saved, message: "the picks weren't saved: {e.unquoted()}" }
    }
  }

  Console.print(printed.trim_end())
}

fn main() -> u8 {
  options = cli.read<Options>("picksheet") catch e { return cli.report(e) }
  run(options) catch stop {
    return io.report(stop.exit.code, "picksheet: {system.unquoted_line(stop.message)}")
  }

  0
}
