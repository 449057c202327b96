// A network and its events, for the tests of several modules.
import ./earth { Place }
import ./locator { Network }
import ./picks { Code, Phase, Pick, PickId, Weight }
import ./stations
import ./velocity

pub const stations_csv = """
  station,channel,latitude,longitude,elevation_m
  ALD,HHZ,46.30,7.40,1200
  ALD,HHN,46.30,7.40,1200
  BRK,HHZ,46.18,7.62,650
  BRK,HHN,46.18,7.62,650
  COL,HHZ,46.05,7.35,2100
  COL,HHN,46.05,7.35,2100
  DRU,HHZ,46.22,7.10,480
  DRU,HHN,46.22,7.10,480
  EGG,HHZ,46.55,7.75,900
  EGG,HHN,46.55,7.75,900
  FEE,HHZ,45.70,8.30,-150
  FEE,HHN,45.70,8.30,-150
  """

pub const model_csv = "top_km,vp,vs\n0,4.8,2.8\n3,5.9,3.4\n16,6.5,3.75\n32,8.0,4.6\n"

// The files in example/, whose model is the one above.
pub const example_event: Str = embed "../example/event.picks"
pub const example_stations: Str = embed "../example/stations.csv"

pub const example_sheet = """
  # FIT: origin 2027-01-07T08:14:59.948Z 46.2013 7.4135, depth 8.72 km, rms 0.121 s, gap 80, nearest 11.0 km #
  # FIT: close with no change to finish #
  # Edit a pick, delete its line to drop it, or add a line. Then save and close.
  # A weight is from 0 (not used) to 1 (full). To cancel, delete every pick.
  #
  # station  channel  phase  time                      weight
  ALD        HHZ      P      2027-01-07T08:15:02.651Z  1.000  # FIT: -0.039 s, 11.0 km, az 355 #
  ALD        HHN      S      2027-01-07T08:15:04.574Z  0.500  # FIT: -0.108 s, 11.0 km, az 355 #
  BRK        HHZ      P      2027-01-07T08:15:03.236Z  1.000  # FIT: -0.111 s, 16.1 km, az 98 #
  BRK        HHN      S      2027-01-07T08:15:06.191Z  0.500  # FIT: +0.368 s, 16.1 km, az 98, worst #
  COL        HHZ      P      2027-01-07T08:15:03.738Z  1.000  # FIT: -0.029 s, 17.5 km, az 196 #
  COL        HHN      S      2027-01-07T08:15:06.452Z  0.500  # FIT: -0.089 s, 17.5 km, az 196 #
  DRU        HHZ      P      2027-01-07T08:15:04.708Z  1.000  # FIT: +0.084 s, 24.3 km, az 275 #
  DRU        HHN      S      2027-01-07T08:15:08.145Z  0.500  # FIT: +0.108 s, 24.3 km, az 275 #
  EGG        HHZ      P      2027-01-07T08:15:08.388Z  1.000  # FIT: -0.001 s, 46.6 km, az 34 #
  EGG        HHN      S      2027-01-07T08:15:14.527Z  0.250  # FIT: -0.039 s, 46.6 km, az 34 #
  FEE        HHN      S      2027-01-07T08:15:12.896Z  0.250  # FIT: -0.136 s, 40.9 km, az 133 #
  # FIT: no P at FEE, 40.9 km, expected 2027-01-07T08:15:07.507Z #

  """

pub const station_codes: List<Code> = ["ALD", "BRK", "COL", "DRU", "EGG", "FEE"]

pub fn network() -> Network {
  Network { stations: stations.read(stations_csv), model: velocity.read(model_csv) }
}

// 2027-01-07T08:15:00Z
pub fn origin_time() -> Moment { Moment.from_seconds(1_799_309_700) }

pub fn pick(station: Code, channel: Code, phase: Phase, ms: Int, weight: Weight = 1) -> Pick {
  Pick {
    id: PickId { station, channel, phase },
    time: origin_time() + Duration.from_ms(ms),
    weight,
  }
}

// A P and then an S for each station, with no error.
pub fn exact_picks(place: Place, depth_km: F64) -> List<Pick> {
  sample = network()
  var exact = List<Pick>()
  for station in station_codes {
    for start in [pick(station, "HHZ", :p, 0), pick(station, "HHN", :s, 0)] {
      sensor = sample.stations.sensor(start.id)
      distance = place.km_to(sensor.place)
      seconds = sample.model.travel_time(start.id.phase, distance, depth_km, sensor.depth_km)
      travel = Duration.from_float_seconds(seconds) else panic("it's finite")
      exact.push(Pick { ..start, time: start.time + travel })
    }
  }

  exact
}

pub const epicenter = Place { latitude: 46.2, longitude: 7.42 }

pub fn event() -> List<Pick> { exact_picks(epicenter, 7.5) }
