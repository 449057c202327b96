// picksheet EVENT
import cli
import io
import system
import ./picks

// Prints an event's picks as a sheet.
data Options {
  event: cli.File,  // the event's picks
}

Options is cli.Cli { event as "EVENT" }

// Why a run ended early.
type Stop { exit_code: u8, message: Text }

fn bad_input(file: cli.File, message: Str) -> Stop {
  Stop { exit_code: 2, message: "{file.path()}: {message}" }
}

fn read_text(file: cli.File) -> Text {
  io.read_text(file.path()) catch e { fail Stop { exit_code: 2, message: e.unquoted() } }
}

fn run(options: Options) {
  event_text = read_text(options.event)
  event = picks.read_event(event_text) catch e {
    fail bad_input(options.event, "line {e.line_number}: {e.message}")
  }

  Console.print(picks.write(event).trim_end())
}

fn main() -> u8 {
  options = cli.read<Options>("picksheet") catch e { return cli.report(e) }
  run(options) catch stop {
    return io.report(stop.exit_code, "picksheet: {system.unquoted_line(stop.message)}")
  }

  0
}
