// The station list: which channels exist, and where each one's sensor is.
import csv
import ./earth
import ./picks { Code, PickId }
import ./tables { BadTable }

type Latitude = F64 where -90.0 <= it <= 90.0, "has to be from -90 to 90"
type Longitude = F64 where -180.0 <= it <= 360.0, "has to be from -180 to 360"
type Elevation = F64 where -15_000.0 <= it <= 9000.0, "has to be from -15000 to 9000"

data Row {
  station: Code,
  channel: Code,
  latitude: Latitude,
  longitude: Longitude,
  elevation_m: Elevation,
}

Row is csv.Csv

// The depth is below sea level, so it's negative for most sensors.
pub data Sensor { place: earth.Place, depth_km: F64 }

pub data Stations { sensors: Map<(Code, Code), Sensor> }

pub fn read(text: Str) -> Stations {
  var sensors = Map<(Code, Code), Sensor>()
  for row in tables.read_rows<Row>(text) {
    key = (row.station, row.channel)
    if sensors.has(key) {
      fail BadTable { message: "{row.station} {row.channel} is listed twice" }
    }

    place = earth.Place { latitude: row.latitude, longitude: row.longitude }
    sensors[key] = Sensor { place, depth_km: -row.elevation_m / 1000.0 }
  }

  Stations { sensors }
}

// Whether the list has the pick's channel at the pick's station.
pub fn Stations.lists(self, id: PickId) -> Bool { @sensors.has((id.station, id.channel)) }

pub fn Stations.sensor(self, id: PickId) -> Sensor {
  require @lists(id)

  @sensors.get((id.station, id.channel)) else panic("the channel is listed")
}

pub fn Stations.channels_at(self, station: Str) -> List<Text> {
  claim every channel in result { not channel.has('\n') }

  @sensors.filter_map((key, _) => if key.0 == station { Text(key.1) } else { none })
}

// Each station, with the sensor in its first row.
pub fn Stations.first_sensors(self) -> Map<Code, Sensor> {
  var first = Map<Code, Sensor>()
  for (station, _), sensor in @sensors {
    if not first.has(station) { first[station] = sensor }
  }

  first
}
