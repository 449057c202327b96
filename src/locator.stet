// Finds the origin with the least weighted sum of squared residuals. This file has the origin and
// its residuals. The search for it is in the parts, each of which builds on those before it.
import math { tau }
import vectors { Vec3, vec3 }
import extra/dual { Dual, Elementary }
import ./earth { Place }
import ./picks { HeldKm, Phase, Pick, in_time_order }
import ./stations { Sensor, Stations }
import ./velocity { max_depth_km }

part locator/bounds, locator/misfit, locator/descent, locator/starts

pub data Network { stations: Stations, model: velocity.Model }

pub data Origin {
  time: Moment,
  place: Place,
  depth_km: F64,
  rms_seconds: F64,                  // weighted
  nearest_km: F64,                   // from the epicenter to the nearest station that has a weight
  is_held: Bool,                     // whether the depth is one that the analyst gave
  is_bearing_unknown: Bool = false,  // whether every pick with a weight is from one place
}

// A residual is rounded once, to the millisecond, so that sums of printed residuals are exact.
pub type Seconds = Decimal(3)

// An origin has four unknowns, and two stations can't tell which side of them it's on.
pub const min_arrivals = 4
pub const min_stations = 3

// Whether there are enough picks with a weight. One phase on two channels is only one arrival.
pub fn is_locatable(picks: [Pick]) -> Bool {
  used = picks.filter(pick => pick.weight > 0)
  Set.of(used.map(pick => (pick.id.station, pick.id.phase))).size >= min_arrivals
    and Set.of(used.map(pick => pick.id.station)).size >= min_stations
}

// The pick's time, minus the time that the origin predicts for it.
pub fn Network.residual(self, origin: Origin, pick: Pick) -> Seconds {
  arrival = @arrival(pick, origin.time)
  seconds = arrival.delay(@model, origin.place.frame(), [0.0, 0.0, origin.depth_km])
  Seconds.from_float(seconds, :half_even) else panic("times and speeds have ranges")
}

// The time that the origin predicts for a phase at a sensor.
pub fn Network.expected(self, origin: Origin, phase: Phase, sensor: Sensor) -> Moment {
  km = origin.place.km_to(sensor.place)
  seconds = @model.travel_time(phase, km, origin.depth_km, sensor.depth_km)
  origin.time + (Duration.from_float_seconds(seconds) else panic("times and speeds have ranges"))
}

// An origin is held just when a depth was given, and then it has exactly that depth.
pub spec fn is_held_at(origin: Origin, depth: HeldKm?) -> Bool {
  origin.is_held == (depth is not none)
    and if depth is some(km) { identical(origin.depth_km, F64(km)) }
}

// Given a depth, it finds the best fit there. The answer depends only on that and on which picks
// there are, and not on their order or on any earlier origin.
pub fn Network.locate(self, picks: [Pick], depth: HeldKm? = none) -> Origin {
  require is_locatable(picks)
  require if depth is some(km) { @model.can_hold(km) }
  claim is_held_at(result, depth)

  @best_fit(in_time_order(picks).filter(pick => pick.weight > 0), depth)
}

fn Network.best_fit(self, used: [Pick], depth: HeldKm?) -> Origin {
  claim is_held_at(result, depth)

  first = used[0]
  fit = Fit {
    model: @model,
    arrivals: used.map(pick => @arrival(pick, first.time)),
    first_station: @stations.sensor(first.id).place,
    layout: Layout.of(used.map(pick => @stations.sensor(pick.id).place)),
    depth: if depth is some(km) { :held(F64(km)) } else { :free(top_km: @model.top_km) },
  }

  best = fit.search()
  offset = Duration.from_float_seconds(best.seconds) else panic("times and speeds have ranges")
  frame = best.place.frame()
  distances = fit.arrivals.map(arrival => frame.distance(0.0, 0.0, arrival.point))

  Origin {
    time: first.time + offset,
    place: best.place,
    depth_km: best.depth_km,
    rms_seconds: best.misfit.sqrt(),
    nearest_km: distances.min() else panic("there are arrivals"),
    is_held: depth is not none,
    is_bearing_unknown: fit.layout is :borehole(_),
  }
}
