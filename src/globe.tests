test "the short way between two longitudes may cross the date line" {
  expect eastward(179 * degree, -179 * degree) == 2 * degree
  expect eastward(-179 * degree, 179 * degree) == -2 * degree
  expect eastward(-degree, degree) == 2 * degree
  expect wrap(180 * degree) == -180 * degree
}

test "a degree of longitude is 60 miles at the equator and 30 at 60 north" (lon: Longitude) {
  for (lat, miles) in [(0, 60.0), (60 * degree, 30.0)] {
    start = Fix { at: 0, place: Place { lat, lon } }
    end = Fix { at: hour, place: Place { lat, lon: wrap(lon + degree) } }
    expect (Leg { start, end }.miles() - miles).abs() < 0.001
  }
}

test "a leg over the date line is on it halfway" {
  start = Fix { at: 0, place: Place { lat: 0, lon: 179 * degree } }
  end = Fix { at: 4 * hour, place: Place { lat: 4 * degree, lon: -179 * degree } }
  expect Leg { start, end }.place_at(2 * hour) == Place { lat: 2 * degree, lon: -180 * degree }
  expect Leg { start, end }.place_at(3 * hour) == Place { lat: 3 * degree, lon: -179_500_000 }
}

test "a route around the world has no jump on the map" {
  route = [170, -170, -20, 120, -100, 170].map(lon => {
    Waypoint { fix: Fix { at: 0, place: Place { lat: 0, lon: lon * degree } }, is_joined: true }
  })

  expect map_longitudes(route).map(lon => lon / degree) == [170, 190, 340, 480, 620, 530]
}
