import ./globe { Fix, Place }

fn route_through(places: [Place]) -> List<Waypoint> {
  List.filled_by(places.size, i => Waypoint {
    fix: Fix { at: 0, place: places[i] },
    is_joined: i > 0,
  })
}

test "a route over the date line is a short line in the middle of the chart" {
  places = [Place { lat: 0, lon: 179 * degree }, Place { lat: 0, lon: -179 * degree }]
  svg = draw(route_through(places)).text()
  expect svg.contains(`d="M442.5,300.0L517.5,300.0"`)
  expect svg.contains(">175°E<") and svg.contains(">180°<") and svg.contains(">175°W<")
}

test "any route fits on its chart" (first: Place, rest: List<Place>) {
  route = route_through([first] + rest)
  (longitudes, latitudes) =
    (globe.map_longitudes(route), route.map(point => Int(point.fix.place.lat)))
  frame = frame_around(longitudes, latitudes)
  expect longitudes.all(lon => frame.west < lon < frame.east())
  expect latitudes.all(lat => frame.north - height * frame.per_pixel < lat < frame.north)
}
