// The notes that show, in the sheet itself, how well its picks fit their origin.
import ./changes
import ./comments { note, note_marker }
import ./locator { Network, Origin, Seconds }
import ./picks { Code, Event, Line, Phase, Pick }
import ./report
import ./sheet_lines { SheetLine }
import ./velocity { local_km }

// A sheet with notes, and what they describe. There's no origin if the picks are too few.
pub data Noted { text: Text, event: Event, origin: Origin? }

// Locates the sheet's picks, and replaces our comments with the notes for that origin.
// `earlier` is the last origin that was shown.
pub fn add(text: Str, network: Network, earlier: Origin? = none) -> Noted {
  spec read = sheet_lines.read(text, :review)
  claim result.event == sheet_lines.event_in(read)
  claim identical(result.origin, changes.origin_of(network, result.event))
  claim if result.origin is some(origin) { locator.is_held_at(origin, result.event.depth) }
  claim result.text == sheet_lines.join(with_notes(network, result.origin, earlier, read))

  lines = sheet_lines.read(text, :review)
  event = sheet_lines.event_in(lines)
  origin = changes.origin_of(network, event)
  noted = with_notes(network, origin, earlier, lines)
  Noted { text: sheet_lines.join(noted), event, origin }
}

fn with_notes(
  network: Network,
  origin: Origin?,
  earlier: Origin?,
  lines: [SheetLine],
) -> List<Text> {
  // The analyst's lines stay in order, and all that comes above or below them is notes.
  spec top = if origin is none { 1 } else if earlier is none { 2 } else { 3 }
  claim result.size >= top + lines.size
  claim every at, line in result {
    if at < top or at >= top + lines.size { line.starts_with(note_marker) }
  }

  // Just the picks on listed channels gain a note, which begins with their residual at this origin.
  claim every at, line in lines {
    if origin is some(found) and line.content is :pick(pick) and network.stations.lists(pick.id) {
      result[top + at].starts_with(
        "{line.text}  {note_marker} {report.signed(network.residual(found, pick))} s,"
      )
    } else {
      result[top + at] == line.text
    }
  }

  located = origin else return [note("too few picks to locate")] + lines.map(line => line.text)
  picked = sheet_lines.picks_in(lines)
  origin_notes(network, located, picked, earlier)
    + with_pick_notes(network, located, lines)
    + missing_picks(network, located, picked).map(missing => missing.note())
}

fn origin_notes(network: Network, origin: Origin, picked: [Pick], earlier: Origin?) -> List<Text> {
  claim result.size == if earlier is none { 2 } else { 3 }
  claim every line in result { line.starts_with(note_marker) }

  used = picked.filter(pick => pick.weight > 0 and network.stations.lists(pick.id))
  gap = widest_gap(
    used.map(pick => origin.place.azimuth_to(network.stations.sensor(pick.id).place))
  )
  shown = report.figures(origin)
  summary: List<Text> = [
    "origin {shown.time} {shown.latitude} {shown.longitude}",
    "depth {shown.depth} km",
    "rms {shown.rms} s",
    "gap {gap.to_fixed(0)}",
    "nearest {origin.nearest_km.to_fixed(1)} km",
  ]

  var remarks: List<Text> = [(summary + report.marks(origin, network.model)).join(", ")]
  if earlier is some(was) {
    km = was.place.km_to(origin.place).hypot(origin.depth_km - was.depth_km)
    remarks.push("moved {km.to_fixed(1)} km, rms was {report.figures(was).rms} s")
  }

  remarks.push("close with no change to finish")
  remarks.map(remark => note(remark))
}

// The widest angle that has none of these azimuths in it.
fn widest_gap(azimuths: [F64]) -> F64 {
  around = azimuths.sorted_by(azimuth => azimuth)
  var widest = around[0] + 360.0 - around[around.size - 1]
  for at in 1..around.size { widest = max(widest, around[at] - around[at - 1]) }
  widest
}

// How one pick fits an origin, and where its sensor is from the epicenter.
data Reading { weight: picks.Weight, residual: Seconds, km: F64, azimuth: F64 }

// There's one for a line that's a pick on a listed channel.
fn reading_of(network: Network, origin: Origin, line: Line) -> Reading? {
  :pick(pick) = line else return none
  if not network.stations.lists(pick.id) { return none }

  place = network.stations.sensor(pick.id).place
  Reading {
    weight: pick.weight,
    residual: network.residual(origin, pick),
    km: origin.place.km_to(place),
    azimuth: origin.place.azimuth_to(place),
  }
}

// Weight × residual², exactly. After a mistyped year, that doesn't fit in an Int.
fn misfit(reading: Reading?) -> i128 {
  found = reading else return 0
  i128(found.weight.units) * found.residual.units * found.residual.units
}

fn find_worst(found: [Reading?]) -> Int? {
  claim match result {
    some(at) => misfit(found[at]) > 0
      and every other in found { misfit(other) <= misfit(found[at]) }
      and every other in found[..at] { misfit(other) < misfit(found[at]) }
    none => every other in found { misfit(other) <= 0 }
  }

  at = try found.find_max_by(reading => misfit(reading))
  if misfit(found[at]) > 0 { at } else { none }
}

fn with_pick_notes(network: Network, origin: Origin, lines: [SheetLine]) -> List<Text> {
  readings = lines.map(line => reading_of(network, origin, line.content))
  worst = find_worst(readings)
  sheet_lines.annotated(lines, at => readings[at].map(reading => reading.note(worst == at)))
}

fn Reading.note(self, is_worst: Bool) -> Text {
  // An azimuth that rounds up to 360 is north.
  degrees = (@azimuth.round().to_int() else panic("places are finite")) % 360
  mark = if is_worst { ", worst" } else { "" }
  note("{report.signed(@residual)} s, {@km.to_fixed(1)} km, az {degrees}{mark}")
}

// A phase that a nearby station has no line for.
data Missing { station: Code, phase: Phase, km: F64, expected: Moment }

fn missing_picks(network: Network, origin: Origin, picked: [Pick]) -> List<Missing> {
  present = Set.of(picked.map(pick => (pick.id.station, pick.id.phase)))
  var missing = List<Missing>()
  for station, sensor in network.stations.first_sensors() {
    km = origin.place.km_to(sensor.place)
    for phase in Phase.all {
      if km <= local_km and not present.has((station, phase)) {
        expected = network.expected(origin, phase, sensor)
        missing.push(Missing { station, phase, km, expected })
      }
    }
  }

  missing.sorted_by(one => (one.km, one.station[..], one.phase.letter))
}

fn Missing.note(self) -> Text {
  time = report.rounded_time(@expected)
  note("no {@phase.letter} at {@station}, {@km.to_fixed(1)} km, expected {time}")
}
