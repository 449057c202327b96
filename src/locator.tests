import ./samples { epicenter, event, exact_picks, network, origin_time, pick }

type OffsetKm = Int where -80 <= it <= 80
type HalfKm = Int where 0 <= it <= 80
type ErrorMs = Int where -150 <= it <= 150

fn km_between(a: Place, b: Place) -> F64 { a.frame().distance(0.0, 0.0, b.point()) }

// The weighted RMS residual at a source, with the best origin time, in plain floats.
fn rms_at(picks: [Pick], place: Place, depth_km: F64) -> F64 {
  sample = network()
  delays = picks.map(one => {
    sensor = sample.stations.sensor(one.id)
    distance = km_between(place, sensor.place)
    travel = sample.model.travel_time(one.id.phase, distance, depth_km, sensor.depth_km)
    (F64(one.weight), (one.time - origin_time()).float_seconds() - travel)
  })

  total = delays.sum(((weight, _)) => weight)
  mean = delays.sum(((weight, delay)) => weight * delay) / total
  (delays.sum(((weight, delay)) => weight * (delay - mean) * (delay - mean)) / total).sqrt()
}

test "exact picks give back their origin, inside the network or outside" (
  north: OffsetKm,
  east: OffsetKm,
  depth: HalfKm,
) {
  (place, depth_km) = (epicenter.moved(F64(north), F64(east)), F64(depth) / 2.0)
  picks = exact_picks(place, depth_km)
  origin = network().locate(picks)
  expect picks.all(one => network().residual(origin, one) == 0)
  expect km_between(origin.place, place) < 0.01
}

// `place` and `depth_km` are the true source.
fn expect_best_fit(picks: [Pick], place: Place, depth_km: F64) {
  origin = network().locate(picks)
  expect (origin.rms_seconds - rms_at(picks, origin.place, origin.depth_km)).abs() < 1e-9

  // Half of the last digit that's printed.
  floor = origin.rms_seconds - 0.0005
  expect floor <= rms_at(picks, place, depth_km)
  for km in [-1.0, -0.1, 0.1, 1.0] {
    expect floor <= rms_at(picks, origin.place.moved(km, 0.0), origin.depth_km)
    expect floor <= rms_at(picks, origin.place.moved(0.0, km), origin.depth_km)
    expect floor <= rms_at(picks, origin.place, max(origin.depth_km + km, 0.0))
  }
}

test "with noisy picks, neither the true source nor a nearby one fits better" (
  north: OffsetKm,
  east: OffsetKm,
  depth: HalfKm,
  errors: [ErrorMs; 12],
  is_halved: [Bool; 12],
) {
  (place, depth_km) = (epicenter.moved(F64(north), F64(east)), F64(depth) / 2.0)
  var picks = exact_picks(place, depth_km)
  for index, error in errors {
    picks[index].time += Duration.from_ms(error)
    if is_halved[index] { picks[index].weight = 0.5 }
  }

  expect_best_fit(picks, place, depth_km)
}

test "a false minimum 1 km from the best depth is left behind" {
  place = epicenter.moved(17.0, 17.0)
  var picks = exact_picks(place, 0.5)
  picks[1].time += 55ms
  picks[5].time -= 126ms
  expect_best_fit(picks, place, 0.5)
}

test "so is one 100 m from it, where a head wave overtakes the direct ray" {
  place = epicenter.moved(5.0, 23.0)
  var picks = exact_picks(place, 2.5)
  picks[1].time += 14ms
  picks[2].time += 43ms
  picks[4].time += 5ms
  expect_best_fit(picks, place, 2.5)
}

test "a pick of weight 0 has a residual, and doesn't move the origin" {
  var picks = event()
  picks[3] = Pick { ..picks[3], time: picks[3].time + 2s, weight: 0 }
  origin = network().locate(picks)
  expect network().residual(origin, picks[3]) == 2
  expect (origin.depth_km - 7.5).abs() < 0.001 and (origin.time - origin_time()).abs() < 1ms
}

test "the order of the picks makes no difference" {
  var picks = event()
  picks[0].time += 130ms
  expect network().locate(picks) == network().locate(picks.reversed())
}

test "a mistyped minute, day or century still gives numbers" {
  var picks = event()
  picks[each(0, 1, 11)].time += each(1m, -1m, 24h, 876_600h, -876_600h)
  origin = network().locate(picks)
  expect 0.0 <= origin.depth_km <= 800.0 and origin.place.latitude.abs() <= 90.0
  expect picks.any(one => network().residual(origin, one).abs() > 5)
}

test "it takes four arrivals with a weight, at three stations" {
  three = [pick("ALD", "HHZ", :p, 0), pick("BRK", "HHZ", :p, 0), pick("COL", "HHZ", :p, 0)].list()
  expect is_locatable(three + [pick("ALD", "HHN", :s, 900)])
  expect not is_locatable(three + [pick("ALD", "HHN", :s, 900, weight: 0)])
  expect not is_locatable(three + [pick("ALD", "HHN", :p, 0)])
  expect not is_locatable(event()[..4]) and not is_locatable([])
}

// Few values, so that stations often share a site, a row or a pole, or are half a world apart.
table Site      | cells: Str {
  pole          | "90,0,2800"
  near_pole     | "89.9,135,0"
  equator       | "0,0,0"
  along_equator | "0,0.1,0"
  antipode      | "0,180,-15000"
}

// From the start of the year 1 to the end of 9999.
type AnyMs = Int where -62_135_596_800_000 <= it < 253_402_300_800_000

test "any geometry, times and model give an origin on Earth, and residuals" (
  entries: [(Site, Phase, AnyMs); 4],
) {
  var list = "station,channel,latitude,longitude,elevation_m\n", picks = List<Pick>()
  for index, (site, phase, ms) in entries {
    list += "S{index},HHZ,{site.cells}\n"
    picks.push(Pick { ..pick("S{index}", "HHZ", phase, 0), time: Moment.from_ms(ms) })
  }

  layers = each("-15,0.02,0.01\n0,20,19\n1,3,1", "800,6,3")
  odd = Network { stations: stations.read(list), model: velocity.read("top_km,vp,vs\n{layers}") }
  origin = odd.locate(picks)
  expect origin.place.latitude.abs() <= 90.0 and origin.place.longitude.abs() <= 180.0
  expect odd.model.top_km <= origin.depth_km <= 800.0

  // With equal weights, the best origin time makes the residuals cancel, but for their rounding.
  expect picks.sum(one => odd.residual(origin, one)).abs() <= 0.003
}
