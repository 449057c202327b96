// Reads and checks the three input files.
import cli
import io
import ./exits { Stop }
import ./locator { Network }
import ./options { Options }
import ./picks { Event }
import ./stations
import ./velocity

pub data Inputs { event: Event, network: Network }

pub fn read(options: Options) -> Inputs fails Stop {
  event = read_event(options.event)
  network = read_network(options)
  if event.depth is some(km) and not network.model.can_hold(km) {
    fail bad_input(options.event, picks.Malformed.depth.message)
  }

  Inputs { event, network }
}

fn read_event(file: cli.File) -> Event {
  text = read_text(file)
  picks.read_event(text) catch e { fail bad_input(file, "line {e.line_number}: {e.message}") }
}

fn read_network(options: Options) -> Network {
  stations_text = read_text(options.stations)
  model_text = read_text(options.model)
  Network {
    stations: stations.read(stations_text) catch e { fail bad_input(options.stations, e.message) },
    model: velocity.read(model_text) catch e { fail bad_input(options.model, e.message) },
  }
}

fn read_text(file: cli.File) -> Text {
  io.read_text(file.path()) catch e { fail Stop { exit: :bad_setup, message: e.unquoted() } }
}

fn bad_input(file: cli.File, message: Str) -> Stop {
  Stop { exit: :bad_setup, message: "{file.path()}: {message}" }
}
