// A slow search for the best fit, to check the locator against: Nelder and Mead's simplex method,
// from the true source and from random starts. It shares the travel times with the locator, and has
// to stay apart from the rest of it.
import random
import vectors { Vec3, vec3 }
import /src/earth { Place }
import ./made_up { Event, any_bearing, any_scale }

// `delays` are the picks' times less their travel times, and `seconds` is the best origin time.
pub data Source { place: Place, depth_km: F64, delays: List<F64>, seconds: F64, rms: F64 }

pub fn source_at(event: Event, place: Place, depth_km: F64) -> Source {
  frame = place.frame()
  delays = event.picks.map(pick => {
    sensor = event.network.stations.sensor(pick.id)
    distance = frame.distance(0.0, 0.0, sensor.place.point())
    (pick.time - Moment.epoch()).float_seconds()
      - event.network.model.travel_time(pick.id.phase, distance, depth_km, sensor.depth_km)
  })

  total = event.picks.sum(pick => F64(pick.weight))
  var seconds = 0.0, misfit = 0.0
  for at, pick in event.picks { seconds += F64(pick.weight) / total * delays[at] }
  for at, pick in event.picks {
    misfit += F64(pick.weight) / total * (delays[at] - seconds).powi(2)
  }

  Source { place, depth_km, delays, seconds, rms: misfit.sqrt() }
}

const random_starts = 40

pub fn best_source(event: Event) -> Source {
  var rng = random.new(1), best = simplex(event, event.place, event.depth_km, 0.1)
  for _ in 0..random_starts {
    station = event.network.stations.sensor(event.picks[rng.below(event.picks.size)].id).place
    km = event.radius_km * any_scale(edit rng, 0.03, 10.0)
    place = any_bearing(edit rng, station, km)
    depth_km = event.network.model.top_km + any_scale(edit rng, 0.1, 80.0)
    found = simplex(event, place, depth_km, km * any_scale(edit rng, 0.03, 0.5))
    if found.rms < best.rms { best = found }
  }

  for size_km in [3.0, 1.0, 0.3, 0.1] { best = simplex(event, best.place, best.depth_km, size_km) }
  best
}

// `at` is in km north and east of the start, and depth.
type Corner { at: Vec3<F64>, source: Source }

fn corner(event: Event, start: Place, at: Vec3<F64>) -> Corner {
  // A depth above the model's top is reflected, so that the simplex doesn't flatten against it.
  top_km = event.network.model.top_km
  free_km = min(top_km + (at.z - top_km).abs(), 800.0)
  depth_km = if event.held is some(held) { F64(held) } else { free_km }
  Corner { at, source: source_at(event, start.moved(at.x, at.y), depth_km) }
}

fn simplex(event: Event, start: Place, depth_km: F64, size_km: F64) -> Source {
  var corners = [
    vec3(0.0, 0.0, depth_km),
    vec3(size_km, 0.0, depth_km),
    vec3(0.0, size_km, depth_km),
    vec3(0.0, 0.0, depth_km + size_km),
  ].map(at => corner(event, start, at))

  for _ in 0..400 {
    corners.sort_by(one => one.source.rms)
    if (corners[3].at - corners[0].at).length() < 1e-4 { break }

    middle = (corners[0].at + corners[1].at + corners[2].at).scale(1.0 / 3.0)
    away = middle - corners[3].at
    mirrored = corner(event, start, middle + away)
    if mirrored.source.rms < corners[0].source.rms {
      farther = corner(event, start, middle + away.scale(2.0))
      corners[3] = if farther.source.rms < mirrored.source.rms { farther } else { mirrored }
    } else if mirrored.source.rms < corners[2].source.rms {
      corners[3] = mirrored
    } else {
      nearer = corner(event, start, middle - away.scale(0.5))
      if nearer.source.rms < corners[3].source.rms {
        corners[3] = nearer
      } else {
        corners = corners.map(one => corner(event, start, (one.at + corners[0].at).scale(0.5)))
      }
    }
  }

  corners.sort_by(one => one.source.rms)
  corners[0].source
}
