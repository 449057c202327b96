// A model of flat layers, and the time that the first P or S takes to cross it.
import csv
import extra/dual { Elementary }
import ./picks { HeldKm, Phase }
import ./tables { BadTable }

// No earthquake has been found deeper than this.
pub const max_depth_km = 800.0

// Past about this distance, the Earth's curve makes flat layers a poor guide.
pub const local_km = 150.0

type Top = F64 where -15.0 <= it <= max_depth_km, "has to be from -15 to 800"

// The range holds every soil and rock, and catches speeds that were given in m/s.
type Speed = F64 where 0.01 <= it <= 20.0, "has to be from 0.01 to 20 km/s"

data Row { top_km: Top, vp: Speed, vs: Speed }

Row is csv.Csv

// Depths are in km below sea level, and slowness is in s/km.
type Layer { top: F64, bottom: F64, slowness: F64 }

// The layers as one phase sees them. The first has no top, so that it reaches a station on a
// mountain, and the last has no bottom.
pub type Profile { layers: List<Layer> }

pub type Model { pub readonly top_km: F64, p: Profile, s: Profile }

pub fn read(text: Str) -> Model {
  rows = tables.read_rows<Row>(text)
  first = rows.first() else fail BadTable { message: "there are no layers" }
  for index, row in rows {
    if row.vs >= row.vp {
      fail BadTable { message: "layer {index + 1}: vs has to be below vp" }
    }

    if index > 0 and row.top_km <= rows[index - 1].top_km {
      fail BadTable { message: "layer {index + 1}: top_km has to be deeper than the one before" }
    }
  }

  Model { top_km: first.top_km, p: stack(rows, row => row.vp), s: stack(rows, row => row.vs) }
}

pub fn Model.can_hold(self, depth: HeldKm) -> Bool { @top_km <= F64(depth) <= max_depth_km }

// The depths at which one layer gives way to the next.
pub fn Model.interfaces(self) -> List<F64> { @p.layers[1..].map(layer => layer.top) }

fn stack(rows: [Row], speed: fn(Row) -> F64) -> Profile {
  layers = List.filled_by(rows.size, index => Layer {
    top: if index == 0 { -F64.infinity() } else { rows[index].top_km },
    bottom: if rows.get(index + 1) is some(below) { below.top_km } else { F64.infinity() },
    slowness: 1.0 / speed(rows[index]),
  })

  Profile { layers }
}

// The seconds that the earliest ray takes from a source to a sensor `distance` km away on the map.
// That's the direct ray, or a head wave that runs along the edge of a faster layer.
pub fn Model.travel_time<T: Elementary>(
  self,
  phase: Phase,
  distance: T,
  source_depth: T,
  sensor_depth: F64,
) -> T {
  match phase {
    :p => @p.first_arrival(distance, source_depth, T(sensor_depth))
    :s => @s.first_arrival(distance, source_depth, T(sensor_depth))
  }
}

// A ray's horizontal slowness is the same in every layer, and its time is that slowness times the
// distance, plus a delay for each layer that it crosses. By Fermat's principle, a small change in
// the slowness doesn't change that time. So the slowness is found in plain floats, and the
// derivatives are still exact.
fn Profile.first_arrival<T: Elementary>(self, distance: T, source: T, sensor: T) -> T {
  (upper, lower) = if source.real() < sensor.real() { (source, sensor) } else { (sensor, source) }
  direct = @direct_slowness(distance.real(), upper.real(), lower.real())
  var earliest = distance * direct + @delay(direct, upper, lower)

  for layer in @layers {
    // Even with no legs, a wave along this layer would be too late.
    if distance.real() * layer.slowness > earliest.real() { continue }

    if layer.top >= lower.real() {
      edge = T(layer.top)
      legs = [(upper, edge), (lower, edge)]
      if @head_wave(layer.slowness, distance, legs) is some(time) { earliest = earliest.min(time) }
    } else if layer.bottom <= upper.real() {
      edge = T(layer.bottom)
      legs = [(edge, upper), (edge, lower)]
      if @head_wave(layer.slowness, distance, legs) is some(time) { earliest = earliest.min(time) }
    }
  }

  earliest
}

// How much of this layer lies between two depths. It's 0 or less if none does.
fn Layer.overlap<T: Elementary>(self, upper: T, lower: T) -> T {
  lower.min(T(@bottom)) - upper.max(T(@top))
}

fn Layer.vertical_slowness(self, horizontal: F64) -> F64 {
  ((@slowness - horizontal) * (@slowness + horizontal)).sqrt()
}

fn Profile.delay<T: Elementary>(self, horizontal: F64, upper: T, lower: T) -> T {
  var total = T(0.0)
  for layer in @layers {
    thickness = layer.overlap(upper, lower)
    if thickness.real() > 0.0 { total += thickness * layer.vertical_slowness(horizontal) }
  }

  total
}

// The time of a wave that runs along a layer of this slowness, and gets there and back by two legs.
// There's none if a leg crosses a layer that's as fast, or if the legs alone overshoot the sensor.
fn Profile.head_wave<T: Elementary>(self, slowness: F64, distance: T, legs: [(T, T); 2]) -> T? {
  var reach = 0.0
  for (upper, lower) in legs {
    for layer in @layers {
      thickness = layer.overlap(upper.real(), lower.real())
      if thickness <= 0.0 { continue }
      if layer.slowness <= slowness { return none }
      reach += thickness * slowness / layer.vertical_slowness(slowness)
      if reach > distance.real() { return none }
    }
  }

  var time = distance * slowness
  for (upper, lower) in legs { time += @delay(slowness, upper, lower) }
  time
}

// The horizontal slowness of the ray that covers `distance` on its way between two depths.
fn Profile.direct_slowness(self, distance: F64, upper: F64, lower: F64) -> F64 {
  first = @layers.find_where(layer => upper < layer.bottom) else panic("the last has no bottom")
  if upper == lower { return @layers[first].slowness }

  crossed = @layers[first..@layers.partition_point(layer => layer.top < lower)]
  fastest = crossed.min_by(layer => layer.slowness) else panic("the depths differ")

  // This solves for the tangent of the ray's angle from the vertical in the fastest layer. The
  // reach is a concave function of that, so Newton's method climbs to the answer from 0.
  var tangent = 0.0
  for _ in 0..max_newton_steps {
    var reach = 0.0, slope = 0.0
    for layer in crossed {
      ratio = fastest.slowness / layer.slowness
      bend = 1.0 + tangent * tangent * (1.0 - ratio * ratio)
      spread = layer.overlap(upper, lower) * ratio / bend.sqrt()
      reach += spread * tangent
      slope += spread / bend
    }

    if distance - reach < reach_tolerance_km { break }
    tangent += (distance - reach) / slope
    if tangent > horizontal_tangent { return fastest.slowness }
  }

  fastest.slowness * (tangent / tangent.hypot(1.0))
}

const max_newton_steps = 100
const reach_tolerance_km = 1e-9

// Past this tangent, the sine rounds to 1.
const horizontal_tangent = 1e9
