// How well one source fits the arrivals, and which of two fits better.
part of locator

// A pick as the fit needs it. `seconds` counts from a moment that all of the arrivals share.
type Arrival { phase: Phase, seconds: F64, weight: F64, point: earth.Point, depth_km: F64 }

fn Network.arrival(self, pick: Pick, since: Moment) -> Arrival {
  sensor = @stations.sensor(pick.id)
  Arrival {
    phase: pick.id.phase,
    seconds: (pick.time - since).float_seconds(),
    weight: F64(pick.weight),
    point: sensor.place.point(),
    depth_km: sensor.depth_km,
  }
}

// The arrival's time less its travel time. `source` is km north and east of the frame, and depth.
fn Arrival.delay<T: Elementary>(
  self,
  model: velocity.Model,
  frame: earth.Frame,
  source: [T; 3],
) -> T {
  [north, east, depth] = source
  @seconds - model.travel_time(@phase, frame.distance(north, east, @point), depth, @depth_km)
}

// What's to be fitted. `first_station` is the first to record the event.
type Fit {
  model: read velocity.Model,
  arrivals: List<Arrival>,
  first_station: Place,
  layout: Layout,
  depth: Depth,
}

// A source, with the origin time that suits it best and the weighted mean of its squared residuals.
// `normal` and `downhill` are its normal equations, for a step in km north, east and down.
type Trial {
  place: Place,
  depth_km: F64,
  seconds: F64,
  misfit: F64,
  normal: [Vec3<F64>; 3],
  downhill: Vec3<F64>,
}

spec fn Fit.holds(self, trial: Trial) -> Bool {
  if @depth is :held(km) { identical(trial.depth_km, km) }
}

// The best origin time is the weighted mean of the delays, which leaves three unknowns to solve
// for.
fn Fit.trial(self, wanted_place: Place, wanted_depth_km: F64) -> Trial {
  claim @holds(result)

  place = @layout.allowed_place(wanted_place)
  depth_km = @depth.allowed_km(wanted_depth_km)
  (frame, source) = (place.frame(), @depth.unknowns(depth_km))
  delays = @arrivals.map(arrival => arrival.delay(@model, frame, source))
  total_weight = @arrivals.sum(arrival => arrival.weight)

  var mean = Dual<F64, 3>(0.0)
  for index, delay in delays { mean += delay * (@arrivals[index].weight / total_weight) }

  zero = vec3(0.0, 0.0, 0.0)
  var trial = Trial {
    place,
    depth_km,
    seconds: mean.v,
    misfit: 0.0,
    normal: [zero; 3],
    downhill: zero,
  }

  for index, delay in delays {
    share = @arrivals[index].weight / total_weight
    residual = delay - mean
    slope = vec3(residual.d[0], residual.d[1], residual.d[2])
    trial.misfit += share * residual.v * residual.v
    trial.downhill -= slope.scale(share * residual.v)
    for row in 0..3 { trial.normal[row] += slope.scale(share * residual.d[row]) }
  }

  trial
}

fn Fit.better(self, best: Trial, other: Trial) -> Trial {
  if @score(other) < @score(best) { other } else { best }
}

// Four arrivals often fit two sources exactly, and rounding mustn't choose one on the far side of
// the Earth. Across the whole Earth, this comes to about a tenth of a millisecond.
const tie_seconds_per_km = 1e-8

// The RMS residual, with a tie going to the source that's nearer to the first station.
fn Fit.score(self, trial: Trial) -> F64 {
  km = (trial.place.point() - @first_station.point()).length().hypot(trial.depth_km - @model.top_km)
  trial.misfit.sqrt() + tie_seconds_per_km * km
}
