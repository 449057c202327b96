import extra/dual { Dual }

fn model(rows: Str) -> Model { read("top_km,vp,vs\n{rows}") }

fn is_near(a: F64, b: F64, tolerance: F64 = 1e-9) -> Bool { (a - b).abs() <= tolerance }

test "in one layer a ray is straight, up to a mountain or down a borehole" {
  uniform = model("0,5,2.5")
  expect is_near(uniform.travel_time(:p, 12.0, 4.0, -1.0), 13.0 / 5.0)
  expect is_near(uniform.travel_time(:s, 4.0, 1.0, 4.0), 5.0 / 2.5)
  expect is_near(uniform.travel_time(:p, 10.0, each(0.0, 1e-300), 0.0), 2.0)
  expect uniform.travel_time(:p, 0.0, 0.0, 0.0) == 0.0
}

test "the head wave comes first only past the crossover" {
  crust = model("0,6,3.5\n30,10,5")
  expect is_near(crust.travel_time(:p, 119.0, 0.0, 0.0), 119.0 / 6.0)
  expect is_near(crust.travel_time(:p, 121.0, 0.0, 0.0), 121.0 / 10.0 + 60.0 * 0.8 / 6.0)

  // The head wave's formula gives less here, but there's no such ray.
  expect is_near(crust.travel_time(:p, 0.0, 29.0, 0.0), 29.0 / 6.0)
}

test "a bad model is refused" {
  expect model("") fails BadTable { message: "there are no layers" }
  expect model("0,3,5") fails BadTable { message: "layer 1: vs has to be below vp" }
  expect model("0,5,3\n{each(0, -1)},6,3") fails BadTable {
    message: "layer 2: top_km has to be deeper than the one before",
  }

  expect model("0,{each("5000", "0", "NaN")},3") fails BadTable { .. }
}

// The generated models have three layers of 4 km, with speeds in any order.
type WholeSpeed = Int where 2 <= it <= 8
type WholeDepth = Int where 0 <= it <= 12
type WholeDistance = Int where 0 <= it <= 40

fn three_layers(speeds: [WholeSpeed; 3]) -> Model {
  model("0,{speeds[0]},1\n4,{speeds[1]},1\n8,{speeds[2]},1")
}

// The quickest path by straight hops between points on the two interfaces. It knows nothing of
// Snell's law or of head waves.
fn quickest_path(speeds: [WholeSpeed; 3], distance: F64, source: F64, sensor: F64) -> F64 {
  var points: List<(F64, F64)> = [(0.0, source), (distance, sensor)]
  for step in 0..=160 {
    for depth in [4.0, 8.0] { points.push((distance * F64(step) / 160.0, depth)) }
  }

  var times = List.filled(points.size, F64.infinity())
  times[0] = 0.0
  for _ in 0..3 {
    for from, (x0, z0) in points {
      for to, (x1, z1) in points {
        for layer, speed in speeds {
          top = 4.0 * F64(layer)
          if top <= z0 <= top + 4.0 and top <= z1 <= top + 4.0 {
            length = ((x1 - x0) * (x1 - x0) + (z1 - z0) * (z1 - z0)).sqrt()
            times[to] = min(times[to], times[from] + length / F64(speed))
          }
        }
      }
    }
  }

  times[1]
}

test "the first arrival takes the quickest path" (
  speeds: [WholeSpeed; 3],
  distance: WholeDistance,
  source: WholeDepth,
  sensor: WholeDepth,
) {
  time = three_layers(speeds).travel_time(:p, F64(distance), F64(source), F64(sensor))
  searched = quickest_path(speeds, F64(distance), F64(source), F64(sensor))

  // The search can only bend at its points, so it's a little late.
  expect searched - 0.01 <= time <= searched + 1e-9
}

test "the derivatives match differences" (
  speeds: [WholeSpeed; 3],
  whole_distance: WholeDistance,
  whole_depth: WholeDepth,
) {
  layers = three_layers(speeds)

  // The fractions keep clear of interfaces and crossovers, where there's no derivative.
  (distance, depth, step) = (F64(whole_distance) + 0.317, F64(whole_depth) + 0.413, 1e-6)
  [dual_distance, dual_depth] = Dual.variables([distance, depth])
  time = layers.travel_time(:p, dual_distance, dual_depth, 2.0)
  farther = layers.travel_time(:p, distance + step, depth, 2.0)
  deeper = layers.travel_time(:p, distance, depth + step, 2.0)
  expect is_near(time.d[0], (farther - time.v) / step, 1e-5)
  expect is_near(time.d[1], (deeper - time.v) / step, 1e-5)
}

// The top is read as a float and a held depth as a decimal, and the two have to agree.
test "a depth can be held from exactly the model's top to 800 km" {
  for hundredths in -1500..=1500 {
    top = HeldKm.units(hundredths)
    model = read("top_km,vp,vs\n{top},6,3")
    expect model.can_hold(top) and not model.can_hold(top - 0.01)
    expect model.can_hold(800) and not model.can_hold(800.01)
  }
}
