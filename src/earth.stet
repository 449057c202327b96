// Places on the WGS 84 ellipsoid. Distances and moves are worked out on vectors, so the poles and
// the 180th meridian need no special cases.
import vectors { Vec3, vec3 }

const equator_radius_km = 6378.137
const eccentricity_squared = 0.00669437999014

// In degrees, north and east.
pub data Place { latitude: F64, longitude: F64 }

// A point at sea level, in km from the Earth's center.
pub type Point = Vec3<F64>

// A point, and the unit vectors of the map around it.
pub type Frame { point: Point, north: Vec3<F64>, east: Vec3<F64> }

fn Place.up(self) -> Vec3<F64> {
  latitude = @latitude.to_radians()
  longitude = @longitude.to_radians()
  vec3(latitude.cos() * longitude.cos(), latitude.cos() * longitude.sin(), latitude.sin())
}

pub fn Place.point(self) -> Point {
  up = @up()
  radius = equator_radius_km / (1.0 - eccentricity_squared * up.z * up.z).sqrt()
  vec3(up.x, up.y, up.z * (1.0 - eccentricity_squared)).scale(radius)
}

pub fn Place.frame(self) -> Frame {
  longitude = @longitude.to_radians()
  east = vec3(-longitude.sin(), longitude.cos(), 0.0)
  Frame { point: @point(), north: @up().cross(east), east }
}

// Moves by about these distances. For a short move, the error is under 1%.
pub fn Place.moved(self, north_km: F64, east_km: F64) -> Place {
  frame = @frame()
  facing(@up().scale(equator_radius_km) + frame.north.scale(north_km) + frame.east.scale(east_km))
}

// The place that's about as far away as `other`, but due north, and over the pole if need be. One
// that's due north already stays where it is.
pub fn Place.north_as_far_as(self, other: Place) -> Place {
  (here, there) = (@up(), other.up())
  facing(here.scale(here.dot(there)) + @frame().north.scale(here.cross(there).length()))
}

// The place where this direction is straight up.
fn facing(up: Vec3<F64>) -> Place {
  Place {
    latitude: up.z.atan2(up.x.hypot(up.y)).to_degrees(),
    longitude: up.y.atan2(up.x).to_degrees(),
  }
}

// The distance in km to `target` from a point that's this far from the frame's own. It's the
// chord, which at 300 km is 30 m shorter than the way along the surface.
pub fn Frame.distance<T: Float>(self, north_km: T, east_km: T, target: Point) -> T {
  gap = target - @point
  north = north_km - gap.dot(@north)
  east = east_km - gap.dot(@east)
  down = gap.dot(@north.cross(@east))
  squared = north * north + east * east + down * down

  // The square root has no derivative at 0, which is where a search starts.
  if squared.real() == 0.0 { T(0.0) } else { squared.sqrt() }
}

pub fn Place.km_to(self, other: Place) -> F64 { @frame().distance(0.0, 0.0, other.point()) }

// Longitudes of -10 and 350 are the same, and so are any two at a pole. A micrometer covers the
// rounding in that.
pub fn Place.is_same_as(self, other: Place) -> Bool { @km_to(other) < 1e-9 }

// In degrees clockwise from north, from 0 to 360.
pub fn Place.azimuth_to(self, other: Place) -> F64 {
  frame = @frame()
  gap = other.point() - frame.point
  degrees = gap.dot(frame.east).atan2(gap.dot(frame.north)).to_degrees()
  if degrees < 0.0 { degrees + 360.0 } else { degrees }
}
