import ./picks { read_event }
import ./samples { epicenter, event, exact_picks, network, origin_time, pick }

type OffsetKm = Int where -80 <= it <= 80
type HalfKm = Int where 0 <= it <= 80
type ErrorMs = Int where -150 <= it <= 150

// The weighted RMS residual at a source, with the best origin time, in plain floats.
fn rms_at(sample: Network, picks: [Pick], place: Place, depth_km: F64) -> F64 {
  delays = picks.map(one => {
    sensor = sample.stations.sensor(one.id)
    distance = place.km_to(sensor.place)
    travel = sample.model.travel_time(one.id.phase, distance, depth_km, sensor.depth_km)
    (F64(one.weight), (one.time - origin_time()).float_seconds() - travel)
  })

  total = delays.sum(((weight, _)) => weight)
  mean = delays.sum(((weight, delay)) => weight * delay) / total
  (delays.sum(((weight, delay)) => weight * (delay - mean) * (delay - mean)) / total).sqrt()
}

test "exact picks give back their origin, inside the network or outside" (
  north: OffsetKm,
  east: OffsetKm,
  depth: HalfKm,
) {
  (place, depth_km) = (epicenter.moved(F64(north), F64(east)), F64(depth) / 2.0)
  picks = exact_picks(place, depth_km)
  origin = network().locate(picks)
  expect picks.all(one => network().residual(origin, one) == 0)
  expect origin.place.km_to(place) < 0.01
}

// `place` and `depth_km` are the true source.
fn expect_best_fit(picks: [Pick], place: Place, depth_km: F64) {
  sample = network()
  origin = sample.locate(picks)
  expect (origin.rms_seconds - rms_at(sample, picks, origin.place, origin.depth_km)).abs() < 1e-9

  // Half of the last digit that's printed.
  floor = origin.rms_seconds - 0.0005
  expect floor <= rms_at(sample, picks, place, depth_km)
  for km in [-1.0, -0.1, 0.1, 1.0] {
    expect floor <= rms_at(sample, picks, origin.place.moved(km, 0.0), origin.depth_km)
    expect floor <= rms_at(sample, picks, origin.place.moved(0.0, km), origin.depth_km)
    expect floor <= rms_at(sample, picks, origin.place, max(origin.depth_km + km, 0.0))
  }
}

test "with noisy picks, neither the true source nor a nearby one fits better" (
  north: OffsetKm,
  east: OffsetKm,
  depth: HalfKm,
  errors: [ErrorMs; 12],
  is_halved: [Bool; 12],
) {
  (place, depth_km) = (epicenter.moved(F64(north), F64(east)), F64(depth) / 2.0)
  var picks = exact_picks(place, depth_km)
  for index, error in errors {
    picks[index].time += Duration.from_ms(error)
    if is_halved[index] { picks[index].weight = 0.5 }
  }

  expect_best_fit(picks, place, depth_km)
}

test "held at the true depth, exact picks give back their epicenter" (
  north: OffsetKm,
  east: OffsetKm,
  depth: HalfKm,
) {
  (place, held) = (epicenter.moved(F64(north), F64(east)), HeldKm.units(depth * 50))
  picks = exact_picks(place, F64(held))
  origin = network().locate(picks, held)
  expect picks.all(one => network().residual(origin, one) == 0)
  expect origin.place.km_to(place) < 0.01
}

test "held at a limit, an interface or a sensor's depth, no nearby epicenter fits better" {
  held: HeldKm = each(0, 0.15, 3, 4.3, 32, 800)
  (sample, picks, depth_km) = (network(), event(), F64(held))
  origin = sample.locate(picks, held)
  expect origin.is_held and origin.depth_km == depth_km
  expect (origin.rms_seconds - rms_at(sample, picks, origin.place, depth_km)).abs() < 1e-9
  for km in [-1.0, -0.01, 0.01, 1.0] {
    expect origin.rms_seconds <= rms_at(sample, picks, origin.place.moved(km, 0.0), depth_km)
    expect origin.rms_seconds <= rms_at(sample, picks, origin.place.moved(0.0, km), depth_km)
  }
}

test "a false minimum 1 km from the best depth is left behind" {
  place = epicenter.moved(17.0, 17.0)
  var picks = exact_picks(place, 0.5)
  picks[1].time += 55ms
  picks[5].time -= 126ms
  expect_best_fit(picks, place, 0.5)
}

test "so is one 100 m from it, where a head wave overtakes the direct ray" {
  place = epicenter.moved(5.0, 23.0)
  var picks = exact_picks(place, 2.5)
  picks[1].time += 14ms
  picks[2].time += 43ms
  picks[4].time += 5ms
  expect_best_fit(picks, place, 2.5)
}

// Each line of `arrivals` has a station, its latitude, longitude and elevation, and then a pick's
// phase, milliseconds and weight.
fn sparse_event(layers: Str, arrivals: Str) -> (Network, List<Pick>) {
  var list = "station,channel,latitude,longitude,elevation_m\n", event_text = ""
  for line in arrivals.lines() {
    [code, latitude, longitude, elevation, phase, ms, weight] =
      line.words().list() else panic("a line has seven columns")

    time = origin_time() + Duration.from_ms(ms.to_int() else panic("that's a number"))
    list += "{code},HH{phase},{latitude},{longitude},{elevation}\n"
    event_text += "{code} HH{phase} {phase} {time} {weight}\n"
  }

  model = velocity.read("top_km,vp,vs\n{layers}")
  (Network { stations: stations.read(list), model }, read_event(event_text).picks)
}

// Expects the origin to be near a source that a longer search found, and to fit as well.
fn expect_found(sparse: (Network, List<Pick>), latitude: F64, longitude: F64, depth_km: F64) {
  (sample, picks) = sparse
  place = Place { latitude, longitude }
  origin = sample.locate(picks)
  expect rms_at(sample, picks, origin.place, origin.depth_km)
    <= rms_at(sample, picks, place, depth_km) + 1e-5
  expect origin.place.km_to(place).hypot(origin.depth_km - depth_km) < 0.1
}

test "a false minimum 2.5 km from a shallow source is left behind" {
  sparse = sparse_event(
    "0,4.05,2.26",
    """
      S1  -13.76477  -61.55817  2485  P   841  0.25
      S1  -13.76477  -61.55817  2485  S  1533  1
      S2  -13.74323  -61.53698     0  P   945  0.25
      S2  -13.74323  -61.53698     0  S  1592  1
      S3  -13.7899   -61.58551     0  P  1081  0.5
      S3  -13.7899   -61.58551     0  S  1998  0.25
      S4  -13.7651   -61.5533   1551  P   702  0.25
      """,
  )

  expect_found(sparse, -13.7537, -61.5682, 0.56)
}

test "a source inside a small network isn't put on the far side of the Earth" {
  sparse = sparse_event(
    "0,4.02,2.19",
    """
      S1  69.43798  28.90586  1468  P  593  0.25
      S2  69.42713  28.84849   168  P  446  0.25
      S3  69.42859  28.92620     0  P  800  1
      S4  69.44341  28.85221     0  P  441  0.5
      S5  69.42998  28.82328     0  P  565  0.5
      """,
  )

  expect_found(sparse, 69.4350, 28.8648, 0.0)
}

test "of two sources that fit exactly, the near one is chosen over one 10,000 km away" {
  sparse = sparse_event(
    "0,3.29,1.94",
    """
      S1  -9.41346  -90.95481  -176  P  3856  0.25
      S2  -9.41410  -91.01242   560  P  2900  1
      S3  -9.42096  -90.97339  2469  P  3481  0.5
      S4  -9.43443  -91.04533     0  P  2096  0.5
      """,
  )

  expect_found(sparse, -9.497731, -91.037331, 2.0118)
}

test "a narrow minimum just above an interface is found" {
  sparse = sparse_event(
    "0,3.21,1.78\n2.34,4.01,2.40\n4.76,4.80,2.69",
    """
      S1  10.21962  -147.43035  -239  P  2276  0.25
      S1  10.21962  -147.43035  -239  S  3852  1
      S2  10.18493  -147.52914     0  P  1813  0.5
      S2  10.18493  -147.52914     0  S  3370  1
      S3  10.29780  -147.41753  1509  P  3540  0.5
      S3  10.29780  -147.41753  1509  S  6538  0.25
      S4  10.20510  -147.45590     0  P  1830  0.25
      S4  10.20510  -147.45590     0  S  2995  0.25
      S5  10.25008  -147.41499     0  P  2743  1
      S5  10.25008  -147.41499     0  S  5060  1
      """,
  )

  expect_found(sparse, 10.21989, -147.49615, 4.648)
}

test "a descent that stalls where two rays cross goes on along the crease" {
  (sample, picks) = sparse_event(
    "0,3.03,1.77\n5.05,3.46,2.07\n5.99,4.15,2.49\n20.06,4.48,2.42\n25.39,5.69,3.35",
    """
      S1  -51.86888  80.61721   141  P   978  0.25
      S2  -51.85155  80.60661  2003  P  1969  1
      S3  -51.86185  80.59233     0  P  1038  0.5
      S4  -51.86554  80.61749  1916  P  1474  0.5
      """,
  )

  // The crease is long and nearly level, so only the fit is compared.
  origin = sample.locate(picks)
  expect rms_at(sample, picks, origin.place, origin.depth_km)
    <= rms_at(sample, picks, Place { latitude: -52.798154, longitude: 80.493831 }, 0.0212) + 1e-4
}

test "a pick of weight 0 has a residual, and doesn't move the origin" {
  var picks = event()
  picks[3] = Pick { ..picks[3], time: picks[3].time + 2s, weight: 0 }
  origin = network().locate(picks)
  expect network().residual(origin, picks[3]) == 2
  expect (origin.depth_km - 7.5).abs() < 0.001 and (origin.time - origin_time()).abs() < 1ms
}

test "the order of the picks makes no difference" {
  var picks = event()
  picks[0].time += 130ms
  expect network().locate(picks) == network().locate(picks.reversed())
}

test "a mistyped minute, day or century still gives numbers" {
  var picks = event()
  picks[each(0, 1, 11)].time += each(1m, -1m, 24h, 876_600h, -876_600h)
  origin = network().locate(picks)
  expect 0.0 <= origin.depth_km <= 800.0 and origin.place.latitude.abs() <= 90.0
  expect picks.any(one => network().residual(origin, one).abs() > 5)
}

test "it takes four arrivals with a weight, at three stations" {
  three = [pick("ALD", "HHZ", :p, 0), pick("BRK", "HHZ", :p, 0), pick("COL", "HHZ", :p, 0)].list()
  expect is_locatable(three + [pick("ALD", "HHN", :s, 900)])
  expect not is_locatable(three + [pick("ALD", "HHN", :s, 900, weight: 0)])
  expect not is_locatable(three + [pick("ALD", "HHN", :p, 0)])
  expect not is_locatable(event()[..4]) and not is_locatable([])
}

type FewStations = Int where 0 <= it <= 3

test "arrivals and stations are counted as a plain loop counts them" (
  drawn: [(FewStations, Bool, Phase, Bool); 7],
) {
  picks = drawn.map(((station, is_north, phase, is_used)) => {
    pick(
      "S{station}",
      if is_north { "HHN" } else { "HHZ" },
      phase,
      0,
      if is_used { 0.001 } else { 0 },
    )
  })

  var arrival_count = 0, station_count = 0
  for station in 0..=3 {
    phases =
      Phase.all.count(phase => drawn.any(one => one.0 == station and one.2 == phase and one.3))
    arrival_count += phases
    if phases > 0 { station_count += 1 }
  }

  expect is_locatable(picks) == (arrival_count >= 4 and station_count >= 3)
}

// Few values, so that stations often share a site, a row or a pole, or are half a world apart.
table Site      | cells: Str {
  pole          | "90,0,2800"
  near_pole     | "89.9,135,0"
  equator       | "0,0,0"
  along_equator | "0,0.1,0"
  antipode      | "0,180,-15000"
}

// From the start of the year 1 to the end of 9999.
type AnyMs = Int where -62_135_596_800_000 <= it < 253_402_300_800_000

test "any geometry, times and model give an origin on Earth, and residuals" (
  entries: [(Site, Phase, AnyMs); 4],
) {
  var list = "station,channel,latitude,longitude,elevation_m\n", picks = List<Pick>()
  for index, (site, phase, ms) in entries {
    list += "S{index},HHZ,{site.cells}\n"
    picks.push(Pick { ..pick("S{index}", "HHZ", phase, 0), time: Moment.from_ms(ms) })
  }

  layers = each("-15,0.02,0.01\n0,20,19\n1,3,1", "800,6,3")
  odd = Network { stations: stations.read(list), model: velocity.read("top_km,vp,vs\n{layers}") }
  origin = odd.locate(picks, each(none, some(800)))
  expect origin.place.latitude.abs() <= 90.0 and origin.place.longitude.abs() <= 180.0
  expect odd.model.top_km <= origin.depth_km <= 800.0

  // With equal weights, the best origin time makes the residuals cancel, but for their rounding.
  expect picks.sum(one => odd.residual(origin, one)).abs() <= 0.003
}

// The origin from three sensors in a well, whose exact picks are from 5 km away and 2 km deep.
// `sites` has each one's latitude and longitude.
fn borehole_origin(sites: [Str; 3]) -> Origin {
  (sample, picks) = sparse_event(
    "0,6,3.5",
    """
      W1  {sites[0]}      0  P   898  1
      W1  {sites[0]}      0  S  1539  1
      W2  {sites[1]}   -750  P   859  1
      W2  {sites[1]}   -750  S  1473  1
      W3  {sites[2]}  -1500  P   837  1
      W3  {sites[2]}  -1500  S  1436  1
      """,
  )

  sample.locate(picks)
}

test "a borehole is one place however its longitude is written, and north leads over a pole" {
  (sites, latitude, longitude) = each(
    (["46 -10", "46 350", "46 -10"], 46.045, -10.0),
    (["0 180", "0 -180", "0 180"], 0.045, 180.0),
    (["89.99 7"; 3], 89.965, -173.0),
    (["-90 0", "-90 135", "-90 30"], -89.955, 30.0),
  )

  origin = borehole_origin(sites)
  expect origin.is_bearing_unknown and origin.rms_seconds < 0.0005
  expect origin.place.km_to(Place { latitude, longitude }) < 0.05
}

expect not borehole_origin(["46 7", "46 7", each("46.000001 7", "46 7.000001")]).is_bearing_unknown
