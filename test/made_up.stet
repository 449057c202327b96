// Makes up an earthquake, with a network and a model of its own, and the picks of it.
import math { tau }
import random { Rng }
import /src/earth { Place }
import /src/locator { Network }
import /src/picks { Code, Phase, Pick, PickId, Weight }
import /src/stations { Sensor, Stations }
import /src/velocity

// `place` and `depth_km` are the true source, whose time is the epoch.
pub data Event { network: Network, picks: List<Pick>, place: Place, depth_km: F64, radius_km: F64 }

const s_chances = [0.0, 0.4, 0.7, 0.9]
const weights: [Weight; 3] = [0.25, 0.5, 1]

// Four in five events have three to five stations, and the rest up to 24. Picks are noisy and often
// missing, and one event in five has a pick that's up to a second out.
pub fn event(seed: Int) -> Event {
  var rng = random.new(seed)
  loop {
    var made = draw_event(edit rng)
    if not locator.is_locatable(made.picks) { continue }

    if rng.chance(0.2) {
      at = rng.below(made.picks.size)
      made.picks[at].time += Duration.from_ms(rng.between(-1000, 1000))
    }

    return made
  }
}

fn draw_event(edit rng: Rng) -> Event {
  model = draw_model(edit rng)
  center = Place {
    latitude: between(edit rng, -70.0, 70.0),
    longitude: between(edit rng, -180.0, 180.0),
  }

  radius_km = any_scale(edit rng, 1.0, 80.0)
  out_km = radius_km * any_scale(edit rng, 0.1, 3.0)
  place = any_bearing(edit rng, center, out_km)
  depth_km = model.top_km + any_scale(edit rng, 0.2, 30.0)
  noise_seconds = any_scale(edit rng, 0.005, 0.2)
  s_chance = s_chances[rng.below(s_chances.size)]

  var sensors = Map<(Code, Code), Sensor>(), picks = List<Pick>()
  count = if rng.chance(0.8) { rng.between(3, 5) } else { rng.between(6, 24) }
  for index in 0..count {
    km = radius_km * rng.float().sqrt()
    sensor = Sensor {
      place: any_bearing(edit rng, center, km),
      depth_km: if rng.chance(0.4) { 0.0 } else { between(edit rng, -2.5, 0.3) },
    }

    station: Code = "S{index}"
    sensors[(station, "HHZ")] = sensor
    distance = place.frame().distance(0.0, 0.0, sensor.place.point())
    for phase in Phase.all {
      if not rng.chance(if phase == :p { 0.9 } else { s_chance }) { continue }

      seconds =
        model.travel_time(phase, distance, depth_km, sensor.depth_km) + noise_seconds * rng.normal()
      picks.push(Pick {
        id: PickId { station, channel: "HHZ", phase },
        time: Moment.from_ms((seconds * 1000.0).to_int() else panic("it's finite")),
        weight: weights[rng.below(weights.size)],
      })
    }
  }

  Event {
    network: Network { stations: Stations { sensors }, model },
    picks,
    place,
    depth_km,
    radius_km,
  }
}

// It has one to five layers, and sometimes a slow one below a faster.
fn draw_model(edit rng: Rng) -> velocity.Model {
  var text = "top_km,vp,vs\n"
  var top_km = if rng.chance(0.2) { -3.0 } else { 0.0 }, vp = between(edit rng, 3.0, 6.0)
  for _ in 0..rng.between(1, 5) {
    vs = vp / between(edit rng, 1.65, 1.85)
    text += "{top_km.to_fixed(2)},{vp.to_fixed(2)},{vs.to_fixed(2)}\n"
    top_km += any_scale(edit rng, 0.5, 15.0)
    vp += between(edit rng, -0.4, 1.3)
  }

  velocity.read(text) catch e { panic("the model is valid: {e.message}") }
}

fn between(edit rng: Rng, low: F64, high: F64) -> F64 { low + (high - low) * rng.float() }

// Each power of ten from `low` to `high` is as likely as any other.
pub fn any_scale(edit rng: Rng, low: F64, high: F64) -> F64 {
  between(edit rng, low.ln(), high.ln()).exp()
}

pub fn any_bearing(edit rng: Rng, center: Place, km: F64) -> Place {
  bearing = between(edit rng, 0.0, tau)
  center.moved(km * bearing.cos(), km * bearing.sin())
}
