import ./earth
import ./picks { Event, Pick }
import ./samples { epicenter, event, exact_picks, network, origin_time, pick }

fn report_for(event: [Pick], edited: [Pick]) -> Text {
  write(
    changes.compare(network(), Event { picks: event }, Event { picks: edited }),
    network().model,
  )
}

// The sample event's source, as an origin that has no marks.
fn plain_origin() -> Origin {
  Origin {
    time: origin_time(),
    place: epicenter,
    depth_km: 7.5,
    rms_seconds: 0.0,
    nearest_km: 11.0,
    is_held: false,
  }
}

test "the layout, with each kind of edit" {
  origin = Origin { ..plain_origin(), time: origin_time() - 400us, rms_seconds: 0.02 }
  moved = pick("ALD", "HHN", :s, 4100, weight: 0.5)
  same = pick("ALD", "HHZ", :p, 2500)
  rows: List<Row> = [
    Row { pick: same, history: :kept(same), old_residual: -0.004, new_residual: -0.004 },
    Row {
      pick: moved,
      history: :kept(pick("ALD", "HHN", :s, 4350)),
      old_residual: 0.2,
      new_residual: -0.01,
    },
    Row {
      pick: pick("BRK", "HHZ", :p, 3000),
      history: :added,
      old_residual: none,
      new_residual: 0.03,
    },
    Row {
      pick: pick("COL", "HHZ", :p, 5000),
      history: :dropped,
      old_residual: 1.5,
      new_residual: none,
    },
  ]

  expect write(Comparison { old_origin: none, new_origin: origin, rows }, network().model) == """
    origin  time                      latitude  longitude  depth km  rms s
    old     too few picks to locate
    new     2027-01-07T08:15:00.000Z   46.2000     7.4200      7.50  0.020

    station  channel  phase  time                      weight   old s   new s  change s  edit
    ALD      HHZ      P      2027-01-07T08:15:02.500Z   1.000  -0.004  -0.004     0.000
    ALD      HHN      S      2027-01-07T08:15:04.100Z   0.500  +0.200  -0.010    -0.210  moved -0.25 s, weight was 1.000
    BRK      HHZ      P      2027-01-07T08:15:03.000Z   1.000       -  +0.030         -  added
    COL      HHZ      P      2027-01-07T08:15:05.000Z   1.000  +1.500       -         -  dropped

    """
}

test "a depth that the picks would put in the air is marked" {
  lines = report_for(exact_picks(epicenter, -1.0), event()).lines()
  expect lines[1].contains(" 0.00 ") and lines[1].ends_with("depth held at the model's top")
  expect not lines[2].contains("held")
}

test "so is one that only rounds to a limit" {
  (depth_km, last_cell) = each(
    (0.001, "depth held at the model's top"),
    (799.999, "depth held at its limit"),
    (0.01, "0.000"),
  )

  origin = Origin { ..plain_origin(), depth_km }
  expect origin_cells("new", origin, network().model).last() == last_cell
}

test "a depth that was asked for has its own mark, in place of those two" {
  sample = network()
  origin = sample.locate(event(), each(0, 7.5, 800))
  expect marks(Origin { ..origin, nearest_km: 11.0 }, sample.model) == ["depth held as asked"]
  expect marks(Origin { ..origin, nearest_km: 151.0 }, sample.model)
    == ["depth held as asked", "doubtful: 151 km from the nearest station"]
}

test "an unknown bearing is the last mark" {
  sample = network()
  origin = Origin {
    ..sample.locate(event()),
    depth_km: 0.0,
    nearest_km: 151.0,
    is_bearing_unknown: true,
  }

  expect marks(origin, sample.model) == [
    "depth held at the model's top",
    "doubtful: 151 km from the nearest station",
    "bearing unknown",
  ]
}

test "every depth that can be held is printed as it was given" {
  origin = network().locate(event(), 5)
  for hundredths in -1500..=80_000 {
    depth = picks.HeldKm.units(hundredths)
    expect figures(Origin { ..origin, depth_km: F64(depth) }).depth == "{depth}"
  }
}

test "an origin that a mistyped hour throws far from the network is marked" {
  var mistyped = event()
  mistyped[11].time += 1h
  lines = report_for(event(), mistyped).lines()
  expect not lines[1].contains("station") and lines[2].ends_with(" km from the nearest station")
}

type OffsetKm = Int where -300 <= it <= 300

test "an origin is marked just when no station with a weight is within 150 km" (
  north: OffsetKm,
  east: OffsetKm,
) {
  place = epicenter.moved(F64(north), F64(east))
  var picks = exact_picks(place, 10.0)
  for edit one in picks {
    if one.id.station == "FEE" { one.weight = 0 }
  }

  sample = network()
  origin = sample.locate(picks)
  is_far = picks.filter(one => one.weight > 0).all(one => {
    origin.place.km_to(sample.stations.sensor(one.id).place) > 150.0
  })

  cells = origin_cells("new", origin, sample.model)
  expect cells.any(cell => cell.ends_with(" km from the nearest station")) == is_far
}

test "a coordinate that rounds to 0 has no sign" {
  place = earth.Place { latitude: -0.00001, longitude: -0.00001 }
  origin = Origin { ..plain_origin(), place, depth_km: -0.001 }
  expect origin_cells("new", origin, network().model)[2..5] == ["0.0000", "0.0000", "0.00"]
}

type ErrorMicros = Int where -400_000 <= it <= 400_000

fn with_errors(errors: [ErrorMicros; 12]) -> List<Pick> {
  var picks = event()
  for index, error in errors { picks[index].time += 1us * error }
  picks
}

test "each printed change is the printed new residual minus the old" (
  before: [ErrorMicros; 12],
  after: [ErrorMicros; 12],
) {
  lines = report_for(with_errors(before), with_errors(after)).lines()
  expect lines.size == 17
  for line in lines[5..] {
    ms = line.words()
      .list()[5..8]
      .map(cell => cell.replace(".", "").to_int() else panic("a number"))
    expect ms[2] == ms[1] - ms[0]
  }
}

type SmallMs = Int where -12_000 <= it <= 12_000

// Reads a residual's cell, in which "-" stands for none.
fn ms_in(cell: Str) -> Int? { cell.replace(".", "").to_int() }

fn as_seconds(ms: Int?) -> Seconds? { Seconds.units(try ms) }

test "each row's residuals are printed as they are, and a missing one as a dash" (
  drawn: List<(SmallMs?, SmallMs?)>,
) {
  rows = drawn.map(((before, after)) => Row {
    pick: pick("ALD", "HHZ", :p, 0),
    history: :added,
    old_residual: as_seconds(before),
    new_residual: as_seconds(after),
  })

  lines = residuals(rows).lines()[1..].map(line => Text(line))
  expect lines.size == drawn.size
  for at, (before, after) in drawn {
    change: Int? = if before is some(from) and after is some(to) { to - from } else { none }
    expect lines[at].words().list()[5..8].map(cell => ms_in(cell)) == [before, after, change]
  }
}
