// The command line. The comments on Options are its --help.
import cli

// Opens an event's picks in your editor, relocates the event, and prints how each residual changed.
pub data Options {
  event: cli.File,     // the picks, one to a line: station, channel, phase, time and weight
  stations: cli.File,  // a CSV file of station, channel, latitude, longitude and elevation_m
  model: cli.File,     // a CSV file of top_km, vp and vs, with a row for each layer
  out: cli.File?,      // save the corrected picks here
  review: Bool,        // show the fit in the sheet, and reopen it until it's closed with no change
  show: Bool,          // print the sheet with the fit in it, and open no editor
} where not show or (out is none and not review), "--show can't be used with --out or --review"

pub Options is cli.Cli {
  event as "EVENT",
  stations as "-s --stations FILE",
  model as "-m --model FILE",
  out as "-o --out FILE"
}
