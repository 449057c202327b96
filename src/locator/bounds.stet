// Where a source may be, given the stations and any depth that the analyst holds.
part of locator

// Where the stations are. In a borehole, all of the arrivals are at one place.
type Layout = spread_out(mean_km: F64) | borehole(Place)

// `places` has one for each arrival, from the first. The mean is of their distances from that one.
fn Layout.of(places: [Place]) -> Layout {
  first = places[0]
  if places.all(place => first.is_same_as(place)) { return :borehole(first) }
  :spread_out(places.sum(place => first.km_to(place)) / F64(places.size))
}

// Every bearing from a borehole fits alike, so its sources are all due north.
fn Layout.allowed_place(self, wanted: Place) -> Place {
  match self {
    :spread_out(_) => wanted
    :borehole(well) => well.north_as_far_as(wanted)
  }
}

// A borehole has no width to go by, and no slope leads away from it, so starts there would stay.
const borehole_radius_km = 10.0

// How far out to scatter starts.
fn Layout.radius_km(self) -> F64 {
  match self {
    :spread_out(mean_km) => mean_km
    :borehole(_) => borehole_radius_km
  }
}

// Whether the fit chooses the depth, or the analyst holds it.
type Depth = free(top_km: F64) | held(km: F64)

fn Depth.allowed_km(self, wanted_km: F64) -> F64 {
  match self {
    :free(top_km) => wanted_km.clamp(top_km, max_depth_km)  // A source can't be in the air.
    :held(km) => km
  }
}

// A source at this depth, as what a step changes: km north, km east and depth. A held depth has no
// slope, so a step in any direction is the best one for the epicenter alone.
fn Depth.unknowns(self, depth_km: F64) -> [Dual<F64, 3>; 3] {
  [north, east, down] = Dual.variables([0.0, 0.0, depth_km])
  match self {
    :free(_) => [north, east, down]
    :held(_) => [north, east, Dual<F64, 3>(depth_km)]
  }
}
