// Finds the origin with the least weighted sum of squared residuals, by Geiger's method with
// Levenberg-Marquardt damping.
import math { tau }
import vectors { Vec3, vec3 }
import extra/dual { Dual, Elementary }
import ./earth { Place }
import ./picks { HeldKm, Phase, Pick, in_time_order }
import ./stations { Sensor, Stations }
import ./velocity { max_depth_km }

pub data Network { stations: Stations, model: velocity.Model }

pub data Origin {
  time: Moment,
  place: Place,
  depth_km: F64,
  rms_seconds: F64,                  // weighted
  nearest_km: F64,                   // from the epicenter to the nearest station that has a weight
  is_held: Bool,                     // whether the depth is one that the analyst gave
  is_bearing_unknown: Bool = false,  // whether every pick with a weight is from one place
}

// A residual is rounded once, to the millisecond, so that sums of printed residuals are exact.
pub type Seconds = Decimal(3)

// An origin has four unknowns, and two stations can't tell which side of them it's on.
pub const min_arrivals = 4
pub const min_stations = 3

// Whether there are enough picks with a weight. One phase on two channels is only one arrival.
pub fn is_locatable(picks: [Pick]) -> Bool {
  used = picks.filter(pick => pick.weight > 0)
  Set.of(used.map(pick => (pick.id.station, pick.id.phase))).size >= min_arrivals
    and Set.of(used.map(pick => pick.id.station)).size >= min_stations
}

// The pick's time, minus the time that the origin predicts for it.
pub fn Network.residual(self, origin: Origin, pick: Pick) -> Seconds {
  arrival = @arrival(pick, origin.time)
  seconds = arrival.delay(@model, origin.place.frame(), [0.0, 0.0, origin.depth_km])
  Seconds.from_float(seconds, :half_even) else panic("times and speeds have ranges")
}

// The time that the origin predicts for a phase at a sensor.
pub fn Network.expected(self, origin: Origin, phase: Phase, sensor: Sensor) -> Moment {
  km = origin.place.km_to(sensor.place)
  seconds = @model.travel_time(phase, km, origin.depth_km, sensor.depth_km)
  origin.time + (Duration.from_float_seconds(seconds) else panic("times and speeds have ranges"))
}

// An origin is held just when a depth was given, and then it has exactly that depth.
pub spec fn is_held_at(origin: Origin, depth: HeldKm?) -> Bool {
  origin.is_held == (depth is not none)
    and if depth is some(km) { identical(origin.depth_km, F64(km)) }
}

// Given a depth, it finds the best fit there. The answer depends only on that and on which picks
// there are, and not on their order or on any earlier origin.
pub fn Network.locate(self, picks: [Pick], depth: HeldKm? = none) -> Origin {
  require is_locatable(picks)
  require if depth is some(km) { @model.can_hold(km) }
  claim is_held_at(result, depth)

  @best_fit(in_time_order(picks).filter(pick => pick.weight > 0), depth)
}

fn Network.best_fit(self, used: [Pick], depth: HeldKm?) -> Origin {
  claim is_held_at(result, depth)

  first = used[0]
  fit = Fit {
    model: @model,
    arrivals: used.map(pick => @arrival(pick, first.time)),
    first_station: @stations.sensor(first.id).place,
    layout: Layout.of(used.map(pick => @stations.sensor(pick.id).place)),
    depth: if depth is some(km) { :held(F64(km)) } else { :free(top_km: @model.top_km) },
  }

  best = fit.search()
  offset = Duration.from_float_seconds(best.seconds) else panic("times and speeds have ranges")
  frame = best.place.frame()
  distances = fit.arrivals.map(arrival => frame.distance(0.0, 0.0, arrival.point))

  Origin {
    time: first.time + offset,
    place: best.place,
    depth_km: best.depth_km,
    rms_seconds: best.misfit.sqrt(),
    nearest_km: distances.min() else panic("there are arrivals"),
    is_held: depth is not none,
    is_bearing_unknown: fit.layout is :borehole(_),
  }
}

// A pick as the fit needs it. `seconds` counts from a moment that all of the arrivals share.
type Arrival { phase: Phase, seconds: F64, weight: F64, point: earth.Point, depth_km: F64 }

fn Network.arrival(self, pick: Pick, since: Moment) -> Arrival {
  sensor = @stations.sensor(pick.id)
  Arrival {
    phase: pick.id.phase,
    seconds: (pick.time - since).float_seconds(),
    weight: F64(pick.weight),
    point: sensor.place.point(),
    depth_km: sensor.depth_km,
  }
}

// The arrival's time less its travel time. `source` is km north and east of the frame, and depth.
fn Arrival.delay<T: Elementary>(
  self,
  model: velocity.Model,
  frame: earth.Frame,
  source: [T; 3],
) -> T {
  [north, east, depth] = source
  @seconds - model.travel_time(@phase, frame.distance(north, east, @point), depth, @depth_km)
}

// Where the stations are. In a borehole, all of the arrivals are at one place.
type Layout = spread_out(mean_km: F64) | borehole(Place)

// `places` has one for each arrival, from the first. The mean is of their distances from that one.
fn Layout.of(places: [Place]) -> Layout {
  first = places[0]
  if places.all(place => first.is_same_as(place)) { return :borehole(first) }
  :spread_out(places.sum(place => first.km_to(place)) / F64(places.size))
}

// Every bearing from a borehole fits alike, so its sources are all due north.
fn Layout.allowed_place(self, wanted: Place) -> Place {
  match self {
    :spread_out(_) => wanted
    :borehole(well) => well.north_as_far_as(wanted)
  }
}

// A borehole has no width to go by, and no slope leads away from it, so starts there would stay.
const borehole_radius_km = 10.0

// How far out to scatter starts.
fn Layout.radius_km(self) -> F64 {
  match self {
    :spread_out(mean_km) => mean_km
    :borehole(_) => borehole_radius_km
  }
}

// Whether the fit chooses the depth, or the analyst holds it.
type Depth = free(top_km: F64) | held(km: F64)

fn Depth.allowed_km(self, wanted_km: F64) -> F64 {
  match self {
    :free(top_km) => wanted_km.clamp(top_km, max_depth_km)  // A source can't be in the air.
    :held(km) => km
  }
}

// A source at this depth, as what a step changes: km north, km east and depth. A held depth has no
// slope, so a step in any direction is the best one for the epicenter alone.
fn Depth.unknowns(self, depth_km: F64) -> [Dual<F64, 3>; 3] {
  [north, east, down] = Dual.variables([0.0, 0.0, depth_km])
  match self {
    :free(_) => [north, east, down]
    :held(_) => [north, east, Dual<F64, 3>(depth_km)]
  }
}

// What's to be fitted. `first_station` is the first to record the event.
type Fit {
  model: read velocity.Model,
  arrivals: List<Arrival>,
  first_station: Place,
  layout: Layout,
  depth: Depth,
}

// A source, with the origin time that suits it best and the weighted mean of its squared residuals.
// `normal` and `downhill` are its normal equations, for a step in km north, east and down.
type Trial {
  place: Place,
  depth_km: F64,
  seconds: F64,
  misfit: F64,
  normal: [Vec3<F64>; 3],
  downhill: Vec3<F64>,
}

spec fn Fit.holds(self, trial: Trial) -> Bool {
  if @depth is :held(km) { identical(trial.depth_km, km) }
}

// The best origin time is the weighted mean of the delays, which leaves three unknowns to solve
// for.
fn Fit.trial(self, wanted_place: Place, wanted_depth_km: F64) -> Trial {
  claim @holds(result)

  place = @layout.allowed_place(wanted_place)
  depth_km = @depth.allowed_km(wanted_depth_km)
  (frame, source) = (place.frame(), @depth.unknowns(depth_km))
  delays = @arrivals.map(arrival => arrival.delay(@model, frame, source))
  total_weight = @arrivals.sum(arrival => arrival.weight)

  var mean = Dual<F64, 3>(0.0)
  for index, delay in delays { mean += delay * (@arrivals[index].weight / total_weight) }

  zero = vec3(0.0, 0.0, 0.0)
  var trial = Trial {
    place,
    depth_km,
    seconds: mean.v,
    misfit: 0.0,
    normal: [zero; 3],
    downhill: zero,
  }

  for index, delay in delays {
    share = @arrivals[index].weight / total_weight
    residual = delay - mean
    slope = vec3(residual.d[0], residual.d[1], residual.d[2])
    trial.misfit += share * residual.v * residual.v
    trial.downhill -= slope.scale(share * residual.v)
    for row in 0..3 { trial.normal[row] += slope.scale(share * residual.d[row]) }
  }

  trial
}

// Which way a step may go. A sideways one moves only the epicenter.
type Direction = sideways | any_way

// Solves the damped normal equations by Cramer's rule. The step isn't finite if they're singular.
fn Trial.step(self, damping: F64, direction: Direction) -> Vec3<F64> {
  north = @normal[0] + vec3(damping, 0.0, 0.0)
  east = @normal[1] + vec3(0.0, damping, 0.0)
  (down, pull) = match direction {
    :any_way => (@normal[2] + vec3(0.0, 0.0, damping), @downhill.z)
    :sideways => (vec3(0.0, 0.0, 1.0), 0.0)
  }

  scaled = east.cross(down).scale(@downhill.x)
    + down.cross(north).scale(@downhill.y)
    + north.cross(east).scale(pull)
  scaled.scale(1.0 / north.dot(east.cross(down)))
}

const max_steps = 200
const settled_km = 1e-6
const first_damping = 1e-4

// Goes downhill until the steps are too short to matter, or one takes less than the share
// `min_gain` off the misfit. It never takes one that fits worse.
fn Fit.descend(self, start: Trial, direction: Direction, min_gain: F64 = 0.0) -> Trial {
  claim if @holds(start) { @holds(result) }

  var best = start, damping = first_damping
  for _ in 0..max_steps {
    step = @allowed_step(best, damping, direction)
    if step.length() < settled_km { break }

    if step.is_finite() {
      next = @stepped(best, step)
      if next.misfit < best.misfit {
        if next.misfit > best.misfit * (1.0 - min_gain) { return next }

        best = next
        damping /= 3.0
        continue
      }
    }

    damping *= 8.0
  }

  best
}

// A step that's cut off at the top or the bottom would be the wrong one for the epicenter, so it
// goes sideways there.
fn Fit.allowed_step(self, from: Trial, damping: F64, direction: Direction) -> Vec3<F64> {
  step = from.step(damping, direction)
  limit_km = if step.z < 0.0 { @model.top_km } else { max_depth_km }
  if from.depth_km == limit_km { from.step(damping, :sideways) } else { step }
}

fn Fit.stepped(self, from: Trial, step: Vec3<F64>) -> Trial {
  @trial(from.place.moved(step.x, step.y), from.depth_km + step.z)
}

// Depth is the least certain unknown, so it only moves once the epicenter is close. That descent
// can then stall against an interface or the surface, so the epicenter gets a last turn.
fn Fit.settle(self, place: Place, depth_km: F64) -> Trial {
  near = @descend(@trial(place, depth_km), :sideways)
  @descend(@descend(near, :any_way), :sideways)
}

const max_slides = 30
const slide_dampings = [1e-8, 1e-6, 1e-4, 1e-2]
const slide_gain_seconds = 1e-6

// Where one ray overtakes another, the misfit has a crease. A descent stalls in it, since each step
// climbs the far side. So this moves along the crease for as long as that helps.
fn Fit.slide(self, start: Trial) -> Trial {
  claim if @holds(start) { @holds(result) }

  var best = start
  for _ in 0..max_slides {
    along = @along_crease(best) else break
    for damping in slide_dampings {
      step = @allowed_step(along, damping, :any_way)
      if step.is_finite() {
        best = @better(best, @descend(@stepped(along, step), :any_way))
      }
    }

    if @score(along) - @score(best) < slide_gain_seconds { break }
  }

  best
}

const across_km = 1e-3

// In s²/km², and far above what the picks add to the normal equations.
const crease_stiffness = 100.0

// Returns the trial with normal equations that resist a step across its crease. That's the
// direction in which the slope jumps between the two sides. It's none if there's no slope.
fn Fit.along_crease(self, trial: Trial) -> Trial? {
  nudge = trial.downhill.scale(across_km / trial.downhill.length())
  if not nudge.is_finite() { return none }

  jump = @stepped(trial, nudge).downhill - trial.downhill
  across = jump.scale(1.0 / jump.length())
  var along = trial
  for row, share in [across.x, across.y, across.z] {
    along.normal[row] += across.scale(share * crease_stiffness)
  }

  along
}

// The fewer arrivals there are, the more false minima, and the less a start costs. So a scatter has
// this many starts divided by the number of arrivals.
const scatter_work = 2000
const min_scatter_starts = 8
const median_depth_km = 5.0
const above_interface_km = 0.5

// A gross mispick adds so much misfit that the way to the best source takes off only a tiny share.
const scatter_gain = 1e-5

// The fractions of these numbers' multiples fill a cube evenly, however many are taken. They're
// the powers of 1 / x, where x⁴ = x + 1.
const strides = [0.8191725133961645, 0.6710436067037893, 0.5497004779019703]

fn nth_share(index: Size, axis: Size) -> F64 {
  multiple = 0.5 + strides[axis] * F64(index)
  multiple - multiple.floor()
}

// Turns a fraction into a factor that's under 1 half of the time, and over 100 once in 11.
fn spread(share: F64) -> F64 { (share / (1.0 - share)).powi(2) }

// Descends roughly from starts at all bearings, distances and depths, and settles the best. Half
// of them are within `radius_km` of `center`.
fn Fit.scatter(self, center: Place, radius_km: F64) -> Trial {
  claim @holds(result)

  starts = max(scatter_work / @arrivals.size, min_scatter_starts)
  ends = List.filled_by(starts, index => {
    (out, around, down) = (nth_share(index, 0), nth_share(index, 1), nth_share(index, 2))
    (km, bearing) = (radius_km * spread(out), tau * around)
    place = center.moved(km * bearing.cos(), km * bearing.sin())
    start = @trial(place, @start_depth_km(index, down))

    // Some minima are only reached by going sideways at first, and others only by not doing so.
    near = if index % 2 == 0 { start } else { @descend(start, :sideways, scatter_gain) }
    @descend(near, :any_way, scatter_gain)
  })

  best = ends.min_by(end => @score(end)) else panic("there are starts")
  @settle(best.place, best.depth_km)
}

// A minimum just above an interface, where head waves take over, can be too narrow to reach from
// any other depth. So every third start is above one of them.
fn Fit.start_depth_km(self, index: Size, share: F64) -> F64 {
  interfaces = @model.interfaces()
  if index % 3 == 2 and not interfaces.is_empty() {
    interfaces[index / 3 % interfaces.size] - above_interface_km * share
  } else {
    @model.top_km + median_depth_km * spread(share)
  }
}

// The misfit has false minima: on the wrong side of a row of stations, far outside a small network,
// and at depths where a first arrival changes from one ray to another. So this scatters starts
// around the first station and around the best of those, and then looks further.
fn Fit.search(self) -> Trial {
  claim @holds(result)

  radius_km = @layout.radius_km()
  first = @scatter(@first_station, radius_km)
  rough = @better(first, @scatter(first.place, radius_km))
  best = match @depth {
    :free(_) => @try_other_depths(rough)
    :held(_) => @scatter_widely(rough, radius_km)
  }

  @slide(best)
}

// In km below the model's top.
const start_depths = [
  0.5, 1.5, 3.0, 5.0, 7.0, 10.0, 13.0, 17.0, 22.0, 28.0, 36.0, 50.0, 100.0, 300.0,
]

// In km from the best depth so far, since two minima can be as little as 100 m apart.
const depth_hops = [0.05, 0.1, 0.2, 0.5, 1.0, 2.0, 4.0]
const max_hop_rounds = 8
const same_depth_km = 0.005

// Starts again at many depths below the best epicenter so far, and then at some near the best one.
fn Fit.try_other_depths(self, start: Trial) -> Trial {
  var best = start
  for below_top in start_depths {
    best = @better(best, @slide(@settle(best.place, @model.top_km + below_top)))
  }

  for _ in 0..max_hop_rounds {
    from = best
    for hop in depth_hops {
      best = @better(best, @settle(from.place, from.depth_km - hop))
      best = @better(best, @settle(from.place, from.depth_km + hop))
    }

    if (best.depth_km - from.depth_km).abs() < same_depth_km { break }
  }

  best
}

// As multiples of the layout's radius.
const wide_scales = [16.0, 4.0]

// With no other depth to come from, a narrow minimum where head waves overtake the direct rays is
// easily missed. That can be far outside a small network, so this scatters more widely.
fn Fit.scatter_widely(self, start: Trial, radius_km: F64) -> Trial {
  var best = start
  for scale in wide_scales {
    best = @better(best, @scatter(@first_station, scale * radius_km))
  }

  @better(best, @scatter(best.place, radius_km))
}

fn Fit.better(self, best: Trial, other: Trial) -> Trial {
  if @score(other) < @score(best) { other } else { best }
}

// Four arrivals often fit two sources exactly, and rounding mustn't choose one on the far side of
// the Earth. Across the whole Earth, this comes to about a tenth of a millisecond.
const tie_seconds_per_km = 1e-8

// The RMS residual, with a tie going to the source that's nearer to the first station.
fn Fit.score(self, trial: Trial) -> F64 {
  km = (trial.place.point() - @first_station.point()).length().hypot(trial.depth_km - @model.top_km)
  trial.misfit.sqrt() + tie_seconds_per_km * km
}
