fn place(latitude: F64, longitude: F64) -> Place { Place { latitude, longitude } }

test "distances match the published lengths of a degree" {
  expect (place(-0.5, 10.0).km_to(place(0.5, 10.0)) - 110.574).abs() < 0.003
  expect (place(44.5, 10.0).km_to(place(45.5, 10.0)) - 111.132).abs() < 0.003
  expect (place(45.0, 10.0).km_to(place(45.0, 11.0)) - 78.847).abs() < 0.003
  expect (place(0.0, 179.5).km_to(place(0.0, -179.5)) - 111.319).abs() < 0.003
  expect (place(89.5, 0.0).km_to(place(89.5, 180.0)) - 111.694).abs() < 0.003
}

test "a move goes the way that the frame points, anywhere on Earth" {
  start = place(each(-90.0, -40.0, 0.0, 61.0, 89.99), each(-180.0, 0.0, 179.99))
  end = start.moved(3.0, -4.0)
  expect (start.km_to(end) - 5.0).abs() < 0.05
  expect start.frame().distance(3.0, -4.0, end.point()) < 0.05
}

expect place(10.0, 20.0).moved(1.0, 0.0).latitude > 10.0
expect place(10.0, 20.0).moved(0.0, 1.0).longitude > 20.0

test "an azimuth runs clockwise from north, anywhere on Earth" {
  start = place(each(-89.0, -40.0, 0.0, 61.0), each(-180.0, 0.0, 179.99, 359.99))
  (north, east, degrees) =
    each((3.0, 0.05, 1.0), (0.0, 3.0, 90.0), (-3.0, 0.0, 180.0), (3.0, -3.0, 315.0))
  expect (start.azimuth_to(start.moved(north, east)) - degrees).abs() < 0.3
}

// This is Geoscience Australia's worked example, from Flinders Peak to Buninyong. On a sphere, the
// azimuth would be 0.1 degrees off.
test "an azimuth and a distance match a published pair" {
  (from, to) = (place(-37.95103342, 144.42486789), place(-37.65282114, 143.92649553))
  expect (from.azimuth_to(to) - 306.86816).abs() < 0.001 and (from.km_to(to) - 54.972).abs() < 0.001
}
