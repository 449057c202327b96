// A network and its events, for the tests of several modules.
import ./earth { Place }
import ./locator { Network }
import ./picks { Code, Phase, Pick, PickId, Weight }
import ./stations
import ./velocity

pub const stations_csv = """
  station,channel,latitude,longitude,elevation_m
  ALD,HHZ,46.30,7.40,1200
  ALD,HHN,46.30,7.40,1200
  BRK,HHZ,46.18,7.62,650
  BRK,HHN,46.18,7.62,650
  COL,HHZ,46.05,7.35,2100
  COL,HHN,46.05,7.35,2100
  DRU,HHZ,46.22,7.10,480
  DRU,HHN,46.22,7.10,480
  EGG,HHZ,46.55,7.75,900
  EGG,HHN,46.55,7.75,900
  FEE,HHZ,45.70,8.30,-150
  FEE,HHN,45.70,8.30,-150
  """

pub const model_csv = "top_km,vp,vs\n0,4.8,2.8\n3,5.9,3.4\n16,6.5,3.75\n32,8.0,4.6\n"

// The files in example/, whose model is the one above.
pub const example_event: Str = embed "../example/event.picks"
pub const example_stations: Str = embed "../example/stations.csv"

pub const station_codes: List<Code> = ["ALD", "BRK", "COL", "DRU", "EGG", "FEE"]

pub fn network() -> Network {
  Network { stations: stations.read(stations_csv), model: velocity.read(model_csv) }
}

// 2027-01-07T08:15:00Z
pub fn origin_time() -> Moment { Moment.from_seconds(1_799_309_700) }

pub fn pick(station: Code, channel: Code, phase: Phase, ms: Int, weight: Weight = 1) -> Pick {
  Pick {
    id: PickId { station, channel, phase },
    time: origin_time() + Duration.from_ms(ms),
    weight,
  }
}

// A P and then an S for each station, with no error.
pub fn exact_picks(place: Place, depth_km: F64) -> List<Pick> {
  sample = network()
  var exact = List<Pick>()
  for station in station_codes {
    for start in [pick(station, "HHZ", :p, 0), pick(station, "HHN", :s, 0)] {
      sensor = sample.stations.sensor(start.id)
      distance = place.frame().distance(0.0, 0.0, sensor.place.point())
      seconds = sample.model.travel_time(start.id.phase, distance, depth_km, sensor.depth_km)
      travel = Duration.from_float_seconds(seconds) else panic("it's finite")
      exact.push(Pick { ..start, time: start.time + travel })
    }
  }

  exact
}

pub const epicenter = Place { latitude: 46.2, longitude: 7.42 }

pub fn event() -> List<Pick> { exact_picks(epicenter, 7.5) }
