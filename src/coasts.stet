// A rough chart of the world's land, drawn by hand. Only bottles heed it, so ships can use the
// canals and harbors that it leaves out.
import ./globe { Place, degrees, eastward, full_turn, miles_per_degree, wrap }

// An outline that crosses the date line goes on past 180 east, so it's in one piece.
pub data Corner { lon: Int, lat: Int }
pub data Land { name: Text, outline: List<Corner> }

// Each line of the file is a name, and then the corners of an outline as longitude,latitude.
const chart: Str = embed "coasts.txt"
pub const lands: List<Land> = chart.trim().lines().map(line => parse_land(line))

fn parse_land(line: Str) -> Land {
  (name, some(corners)) = line.cut(':') else panic("a line begins with a name")
  Land { name, outline: corners.words().map(word => parse_corner(word)) }
}

fn parse_corner(word: Str) -> Corner {
  (lon, some(lat)) = word.cut(',') else panic("a corner has two numbers")
  Corner { lon: parse_angle(lon), lat: parse_angle(lat) }
}

fn parse_angle(text: Str) -> Int { globe.angle_of(text.to_float() else panic("it's a number")) }

// A point is inside if a line due east from it crosses the outline an odd number of times.
fn Land.contains(self, lon: Int, lat: Int) -> Bool {
  var is_inside = false
  for index, a in @outline {
    b = @outline[(index + 1) % @outline.size]
    if (a.lat < lat) == (b.lat < lat) { continue }
    if lon < a.lon + (b.lon - a.lon) * (lat - a.lat) / (b.lat - a.lat) { is_inside = not is_inside }
  }

  is_inside
}

// The name of the land at this place, or none if it's water.
pub fn land_at(place: Place) -> Text? {
  // The test above leaves out an outline's southern edge, which here is a single point.
  if place.lat == -90 * globe.degree { return "Antarctica" }

  lands.first_where(land => {
    land.contains(place.lon, place.lat) or land.contains(place.lon + full_turn, place.lat)
  })?.name
}

// The way out to sea from this place, in radians north of east. Each stretch of coast pushes from
// its nearest point, and the nearer the harder, so in a gulf the way is down the middle.
pub fn seaward(place: Place) -> F64 {
  scale = globe.miles_per_degree_east(place.lat)
  var push_east = 0.0, push_north = 0.0
  for land in lands {
    for index, a in land.outline {
      b = land.outline[(index + 1) % land.outline.size]

      // These are miles from `a` to the place, and from `a` to `b`.
      east = degrees(eastward(wrap(a.lon), place.lon)) * scale
      north = degrees(place.lat - a.lat) * miles_per_degree
      run_east = degrees(eastward(wrap(a.lon), wrap(b.lon))) * scale
      run_north = degrees(b.lat - a.lat) * miles_per_degree

      // A chart's edge along a pole has no length.
      run_squared = run_east * run_east + run_north * run_north
      if run_squared == 0.0 { continue }

      along = ((east * run_east + north * run_north) / run_squared).clamp(0.0, 1.0)
      (off_east, off_north) = (east - along * run_east, north - along * run_north)
      squared = off_east * off_east + off_north * off_north
      if squared == 0.0 { continue }

      push_east += off_east / (squared * squared)
      push_north += off_north / (squared * squared)
    }
  }

  push_north.atan2(push_east)
}
