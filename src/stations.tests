const heading = "station,channel,latitude,longitude,elevation_m\n"

fn id(station: Code, channel: Code) -> PickId { PickId { station, channel, phase: :p } }

fn error_for(text: Str) -> Text {
  _ = read(text) catch e { return e.message }
  "no error"
}

test "a channel is listed only at its own station" {
  list = read("# 2027\n{heading}ALD, HHZ, 46, 7, 1500\nALD,HHN,46,7,-200\nBRK,EHZ,47,8,0\n")
  expect list.lists(id("ALD", "HHZ")) and list.lists(id("BRK", "EHZ"))
  expect not list.lists(id("BRK", "HHZ")) and not list.lists(id("ALD", "hhz"))
  expect list.channels_at("ALD") == ["HHZ", "HHN"] and list.channels_at("XYZ").is_empty()

  place = earth.Place { latitude: 46.0, longitude: 7.0 }
  expect list.sensor(id("ALD", "HHZ")) == Sensor { place, depth_km: -1.5 }
  expect list.sensor(id("ALD", "HHN")) == Sensor { place, depth_km: 0.2 }
}

test "a bad list is refused" {
  expect error_for("{heading}ALD,HHZ,46,7,0\nALD,HHZ,47,7,0\n") == "ALD HHZ is listed twice"
  expect error_for("{heading}ALD,HHZ,{each("91", "NaN", "")},7,0\n").contains("latitude")
  expect error_for("{heading}ALD,HHZ,46,361,0\n").contains("longitude")
  expect error_for("{heading}ALD,HHZ,46,7,9001\n").contains("elevation_m")
  expect error_for("{heading}A D,HHZ,46,7,0\n").contains("station")
  expect error_for("station,channel\nALD,HHZ\n").contains("latitude")
}
