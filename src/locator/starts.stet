// Chooses where to start the descents, so that the best of them is the best fit anywhere.
part of locator

// The misfit has false minima: on the wrong side of a row of stations, far outside a small network,
// and at depths where a first arrival changes from one ray to another. So this scatters starts
// around the first station and around the best of those, and then looks further.
fn Fit.search(self) -> Trial {
  claim @holds(result)

  radius_km = @layout.radius_km()
  first = @scatter(@first_station, radius_km)
  rough = @better(first, @scatter(first.place, radius_km))
  best = match @depth {
    :free(_) => @try_other_depths(rough)
    :held(_) => @scatter_widely(rough, radius_km)
  }

  @slide(best)
}

// The fewer arrivals there are, the more false minima, and the less a start costs. So a scatter has
// this many starts divided by the number of arrivals.
const scatter_work = 2000
const min_scatter_starts = 8
const median_depth_km = 5.0
const above_interface_km = 0.5

// A gross mispick adds so much misfit that the way to the best source takes off only a tiny share.
const scatter_gain = 1e-5

// The fractions of these numbers' multiples fill a cube evenly, however many are taken. They're
// the powers of 1 / x, where x⁴ = x + 1.
const strides = [0.8191725133961645, 0.6710436067037893, 0.5497004779019703]

fn nth_share(index: Size, axis: Size) -> F64 {
  multiple = 0.5 + strides[axis] * F64(index)
  multiple - multiple.floor()
}

// Turns a fraction into a factor that's under 1 half of the time, and over 100 once in 11.
fn spread(share: F64) -> F64 { (share / (1.0 - share)).powi(2) }

// Descends roughly from starts at all bearings, distances and depths, and settles the best. Half
// of them are within `radius_km` of `center`.
fn Fit.scatter(self, center: Place, radius_km: F64) -> Trial {
  claim @holds(result)

  starts = max(scatter_work / @arrivals.size, min_scatter_starts)
  ends = List.filled_by(starts, index => {
    (out, around, down) = (nth_share(index, 0), nth_share(index, 1), nth_share(index, 2))
    (km, bearing) = (radius_km * spread(out), tau * around)
    place = center.moved(km * bearing.cos(), km * bearing.sin())
    start = @trial(place, @start_depth_km(index, down))

    // Some minima are only reached by going sideways at first, and others only by not doing so.
    near = if index % 2 == 0 { start } else { @descend(start, :sideways, scatter_gain) }
    @descend(near, :any_way, scatter_gain)
  })

  best = ends.min_by(end => @score(end)) else panic("there are starts")
  @settle(best.place, best.depth_km)
}

// A minimum just above an interface, where head waves take over, can be too narrow to reach from
// any other depth. So every third start is above one of them.
fn Fit.start_depth_km(self, index: Size, share: F64) -> F64 {
  interfaces = @model.interfaces()
  if index % 3 == 2 and not interfaces.is_empty() {
    interfaces[index / 3 % interfaces.size] - above_interface_km * share
  } else {
    @model.top_km + median_depth_km * spread(share)
  }
}

// In km below the model's top.
const start_depths = [
  0.5, 1.5, 3.0, 5.0, 7.0, 10.0, 13.0, 17.0, 22.0, 28.0, 36.0, 50.0, 100.0, 300.0,
]

// In km from the best depth so far, since two minima can be as little as 100 m apart.
const depth_hops = [0.05, 0.1, 0.2, 0.5, 1.0, 2.0, 4.0]
const max_hop_rounds = 8
const same_depth_km = 0.005

// Starts again at many depths below the best epicenter so far, and then at some near the best one.
fn Fit.try_other_depths(self, start: Trial) -> Trial {
  var best = start
  for below_top in start_depths {
    best = @better(best, @slide(@settle(best.place, @model.top_km + below_top)))
  }

  for _ in 0..max_hop_rounds {
    from = best
    for hop in depth_hops {
      best = @better(best, @settle(from.place, from.depth_km - hop))
      best = @better(best, @settle(from.place, from.depth_km + hop))
    }

    if (best.depth_km - from.depth_km).abs() < same_depth_km { break }
  }

  best
}

// As multiples of the layout's radius.
const wide_scales = [16.0, 4.0]

// With no other depth to come from, a narrow minimum where head waves overtake the direct rays is
// easily missed. That can be far outside a small network, so this scatters more widely.
fn Fit.scatter_widely(self, start: Trial, radius_km: F64) -> Trial {
  var best = start
  for scale in wide_scales {
    best = @better(best, @scatter(@first_station, scale * radius_km))
  }

  @better(best, @scatter(best.place, radius_km))
}
