// The text that's printed after a relocation: the two origins, and a line for each pick.
import time
import unicode
import ./changes { Comparison, Row }
import ./locator { Origin, Seconds }
import ./velocity

// A search can stop just short of a limit. This is half of the last digit that a depth is given to.
const at_limit_km = 0.005

pub fn write(comparison: Comparison, model: velocity.Model) -> Text {
  [origins(comparison, model), residuals(comparison.rows)].join("\n")
}

fn origins(comparison: Comparison, model: velocity.Model) -> Text {
  heading: List<Text> = ["origin", "time", "latitude", "longitude", "depth km", "rms s"]
  old_cells: List<Text> = match comparison.old_origin {
    some(origin) => origin_cells("old", origin, model)
    none => ["old", "too few picks to locate"]
  }

  unicode.format_table(
    [heading, old_cells, origin_cells("new", comparison.new_origin, model)],
    [:left, :left, :right, :right, :right, :right],
  )
}

fn origin_cells(label: Str, origin: Origin, model: velocity.Model) -> List<Text> {
  shown = figures(origin)
  cells: List<Text> = [label, shown.time, shown.latitude, shown.longitude, shown.depth, shown.rms]
  cells + marks(origin, model)
}

// An origin's numbers as they're printed, both here and in a sheet's notes.
pub data Figures { time: Text, latitude: Text, longitude: Text, depth: Text, rms: Text }

pub fn figures(origin: Origin) -> Figures {
  // Rounding first keeps a tiny negative number from printing as -0.00.
  Figures {
    time: rounded_time(origin.time),
    latitude: origin.place.latitude.round_to(4).to_fixed(4),
    longitude: origin.place.longitude.round_to(4).to_fixed(4),
    depth: origin.depth_km.round_to(2).to_fixed(2),
    rms: origin.rms_seconds.to_fixed(3),
  }
}

pub fn rounded_time(moment: Moment) -> Text { time.format_ms((moment + 500us).round_down(1ms)) }

// The warnings that go with an origin.
pub fn marks(origin: Origin, model: velocity.Model) -> List<Text> {
  claim result.has("depth held as asked") == origin.is_held
  claim if origin.is_held {
    not result.has("depth held at the model's top") and not result.has("depth held at its limit")
  }

  claim (result.last() == "bearing unknown") == origin.is_bearing_unknown

  var found = List<Text>()

  if origin.is_held {
    found.push("depth held as asked")
  } else {
    // Such a depth is where the search had to stop, and not one that the picks chose.
    if origin.depth_km - model.top_km < at_limit_km { found.push("depth held at the model's top") }
    if velocity.max_depth_km - origin.depth_km < at_limit_km {
      found.push("depth held at its limit")
    }
  }

  if origin.nearest_km > velocity.local_km {
    found.push("doubtful: {origin.nearest_km.to_fixed(0)} km from the nearest station")
  }

  if origin.is_bearing_unknown { found.push("bearing unknown") }

  found
}

fn residuals(rows: [Row]) -> Text {
  heading: List<Text> = [
    "station", "channel", "phase", "time", "weight", "old s", "new s", "change s", "edit",
  ]
  lines = rows.map(row => {
    row.pick.cells()
      + [signed(row.old_residual), signed(row.new_residual), signed(row.change()), edit_note(row)]
  })

  unicode.format_table([heading] + lines, [
    :left,
    :left,
    :left,
    :left,
    :right,
    :right,
    :right,
    :right,
  ])
}

pub fn signed(value: Seconds?) -> Text {
  seconds = value else return "-"
  if seconds > 0 { "+{seconds}" } else { "{seconds}" }
}

fn edit_note(row: Row) -> Text {
  was = match row.history {
    :added => return "added"
    :dropped => return "dropped"
    :kept(earlier) => earlier
  }

  var notes = List<Text>()
  if row.pick.time != was.time { notes.push("moved {shift(row.pick.time - was.time)} s") }
  if row.pick.weight != was.weight { notes.push("weight was {was.weight}") }
  notes.join(", ")
}

type ExactSeconds = Decimal(6)

fn shift(by: Duration) -> Text {
  digits = ExactSeconds.units(by.micros()).text().without_trailing_zeros()
  if by > 0s { "+{digits}" } else { digits }
}
