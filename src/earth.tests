fn km_between(a: Place, b: Place) -> F64 { a.frame().distance(0.0, 0.0, b.point()) }

fn place(latitude: F64, longitude: F64) -> Place { Place { latitude, longitude } }

test "distances match the published lengths of a degree" {
  expect (km_between(place(-0.5, 10.0), place(0.5, 10.0)) - 110.574).abs() < 0.003
  expect (km_between(place(44.5, 10.0), place(45.5, 10.0)) - 111.132).abs() < 0.003
  expect (km_between(place(45.0, 10.0), place(45.0, 11.0)) - 78.847).abs() < 0.003
  expect (km_between(place(0.0, 179.5), place(0.0, -179.5)) - 111.319).abs() < 0.003
  expect (km_between(place(89.5, 0.0), place(89.5, 180.0)) - 111.694).abs() < 0.003
}

test "a move goes the way that the frame points, anywhere on Earth" {
  start = place(each(-90.0, -40.0, 0.0, 61.0, 89.99), each(-180.0, 0.0, 179.99))
  end = start.moved(3.0, -4.0)
  expect (km_between(start, end) - 5.0).abs() < 0.05
  expect start.frame().distance(3.0, -4.0, end.point()) < 0.05
}

expect place(10.0, 20.0).moved(1.0, 0.0).latitude > 10.0
expect place(10.0, 20.0).moved(0.0, 1.0).longitude > 20.0
