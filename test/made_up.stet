// Makes up an earthquake, with a network and a model of its own, and the picks of it.
import math { tau }
import random { Rng }
import /src/earth { Place }
import /src/locator { Network }
import /src/picks { Code, HeldKm, Phase, Pick, PickId, Weight }
import /src/stations { Sensor, Stations }
import /src/velocity

// `place` and `depth_km` are the true source, whose time is the epoch. `held` is a depth to hold.
pub data Event {
  network: Network,
  picks: List<Pick>,
  place: Place,
  depth_km: F64,
  radius_km: F64,
  held: HeldKm? = none,
}

// Each kind but the first adds something that gives the misfit more false minima.
pub type Kind =
  | sparse    // four in five have three to five stations, against one in five of the other kinds
  | row       // the stations are nearly in a line
  | layered   // the model has many thin layers
  | blunder   // a pick is up to 10 s out
  | deep      // the source is 20 to 300 km down
  | outside   // the source is up to ten times as far out as the stations
  | borehole  // the stations are one above another, down to 3 km

const s_chances = [0.0, 0.4, 0.7, 0.9]
const weights: [Weight; 3] = [0.25, 0.5, 1]

// There are 3 to 24 stations. Picks are noisy and often missing, and one event in five has a pick
// that's up to a second out.
pub fn event(kind: Kind, seed: Int) -> Event {
  var rng = random.new(seed)
  loop {
    var made = draw_event(edit rng, kind)
    if not locator.is_locatable(made.picks) { continue }

    if rng.chance(0.2) { mispick(edit rng, edit made.picks, 1000) }
    if kind == :blunder { mispick(edit rng, edit made.picks, 10_000) }

    return made
  }
}

// The same event, with its depth held: near the true one, at the model's top or an interface, or
// at any other.
pub fn held_event(kind: Kind, seed: Int) -> Event {
  made = event(kind, seed)
  top_km = made.network.model.top_km
  edges = [top_km] + made.network.model.interfaces()
  var rng = random.new(-1 - seed)
  km = match rng.below(3) {
    0 => top_km + (made.depth_km - top_km) * any_scale(edit rng, 0.5, 2.0)
    1 => edges[rng.below(edges.size)]
    else => top_km + any_scale(edit rng, 0.1, 800.0)
  }

  Event { ..made, held: HeldKm.from_float(km, :half_even) else panic("it's finite") }
}

fn mispick(edit rng: Rng, edit picks: [Pick], max_ms: Int) {
  at = rng.below(picks.size)
  picks[at].time += Duration.from_ms(rng.between(-max_ms, max_ms))
}

fn draw_event(edit rng: Rng, kind: Kind) -> Event {
  model = draw_model(edit rng, kind)
  center = Place {
    latitude: between(edit rng, -70.0, 70.0),
    longitude: between(edit rng, -180.0, 180.0),
  }

  radius_km = any_scale(edit rng, 1.0, 80.0)
  (nearest, farthest) = if kind == :outside { (2.0, 10.0) } else { (0.1, 3.0) }
  out_km = radius_km * any_scale(edit rng, nearest, farthest)
  place = any_bearing(edit rng, center, out_km)
  (shallowest, deepest) = if kind == :deep { (20.0, 300.0) } else { (0.2, 30.0) }
  depth_km = model.top_km + any_scale(edit rng, shallowest, deepest)
  noise_seconds = any_scale(edit rng, 0.005, 0.2)
  s_chance = s_chances[rng.below(s_chances.size)]

  var sensors = Map<(Code, Code), Sensor>(), picks = List<Pick>()
  is_sparse = rng.chance(if kind == :sparse { 0.8 } else { 0.2 })
  count = if is_sparse { rng.between(3, 5) } else { rng.between(6, 24) }
  row_km = if kind == :row { radius_km * any_scale(edit rng, 0.001, 0.1) } else { 0.0 }
  for index in 0..count {
    site = if kind == :borehole {
      center
    } else if kind == :row {
      center.moved(between(edit rng, -radius_km, radius_km), between(edit rng, -row_km, row_km))
    } else {
      km = radius_km * rng.float().sqrt()
      any_bearing(edit rng, center, km)
    }

    sensor_km = if kind == :borehole {
      between(edit rng, -0.5, 3.0)
    } else if rng.chance(0.4) {
      0.0
    } else {
      between(edit rng, -2.5, 0.3)
    }

    sensor = Sensor { place: site, depth_km: sensor_km }

    station: Code = "S{index}"
    sensors[(station, "HHZ")] = sensor
    distance = place.frame().distance(0.0, 0.0, sensor.place.point())
    for phase in Phase.all {
      if not rng.chance(if phase == :p { 0.9 } else { s_chance }) { continue }

      seconds =
        model.travel_time(phase, distance, depth_km, sensor.depth_km) + noise_seconds * rng.normal()
      picks.push(Pick {
        id: PickId { station, channel: "HHZ", phase },
        time: Moment.from_ms((seconds * 1000.0).to_int() else panic("it's finite")),
        weight: weights[rng.below(weights.size)],
      })
    }
  }

  Event {
    network: Network { stations: Stations { sensors }, model },
    picks,
    place,
    depth_km,
    radius_km,
  }
}

// It sometimes has a slow layer below a faster.
fn draw_model(edit rng: Rng, kind: Kind) -> velocity.Model {
  (fewest, most, thickest_km, gain) = if kind == :layered {
    (6, 14, 5.0, 0.5)
  } else {
    (1, 5, 15.0, 1.0)
  }

  var text = "top_km,vp,vs\n"
  var top_km = if rng.chance(0.2) { -3.0 } else { 0.0 }, vp = between(edit rng, 3.0, 6.0)
  for _ in 0..rng.between(fewest, most) {
    vs = vp / between(edit rng, 1.65, 1.85)
    text += "{top_km.to_fixed(2)},{vp.to_fixed(2)},{vs.to_fixed(2)}\n"
    top_km += any_scale(edit rng, 0.5, thickest_km)
    vp += gain * between(edit rng, -0.4, 1.3)
  }

  velocity.read(text) catch e { panic("the model is valid: {e.message}") }
}

fn between(edit rng: Rng, low: F64, high: F64) -> F64 { low + (high - low) * rng.float() }

// Each power of ten from `low` to `high` is as likely as any other.
pub fn any_scale(edit rng: Rng, low: F64, high: F64) -> F64 {
  between(edit rng, low.ln(), high.ln()).exp()
}

pub fn any_bearing(edit rng: Rng, center: Place, km: F64) -> Place {
  bearing = between(edit rng, 0.0, tau)
  center.moved(km * bearing.cos(), km * bearing.sin())
}
