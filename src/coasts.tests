import ./globe { Longitude, degree }

fn at(lat: F64, lon: F64) -> Text? {
  land_at(Place { lat: globe.angle_of(lat), lon: globe.wrap(globe.angle_of(lon)) })
}

test "well-known places are on their land" {
  expect at(48.9, 2.3) == "Europe"
  expect at(-23.7, 133.9) == "Australia"
  expect at(65.0, -19.0) == "Iceland"
  expect at(39.7, -105.0) == "North America"
}

test "land goes on across the date line" {
  for lon in [179.9, 180.0, -179.9] {
    expect at(67.0, lon) == "Asia" and at(-16.6, lon) == "Fiji" and at(0.0, lon) is none
  }
}

test "the Straits of Gibraltar, Dover, Malacca and Hormuz are open" {
  for (lat, lon) in [(35.95, -5.6), (51.0, 1.5), (3.0, 100.7), (26.6, 56.5)] {
    expect at(lat, lon) is none
  }
}

test "there's no water beyond 80 degrees" (lon: Longitude) {
  for lat in [80 * degree + 1, 85 * degree, 90 * degree] {
    expect land_at(Place { lat, lon }) is not none
    expect land_at(Place { lat: -lat, lon }) is not none
  }
}

// Whether the way out to sea is within 45 degrees of this heading, in degrees north of east.
fn is_seaward(lat: F64, lon: F64, heading: F64) -> Bool {
  place = Place { lat: globe.angle_of(lat), lon: globe.angle_of(lon) }
  (seaward(place) - heading.to_radians()).cos() > 45.0.to_radians().cos()
}

test "the way out to sea is away from the coast, on either side of the date line too" {
  expect is_seaward(-25.0, -71.0, 180.0)  // off Chile
  expect is_seaward(-32.0, 130.0, -90.0)  // in the Great Australian Bight
  for lon in [179.9, -179.9] {
    expect is_seaward(69.2, lon, 90.0) and is_seaward(-77.8, lon, 90.0)
  }
}
