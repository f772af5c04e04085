// A rough chart of the world's land, drawn by hand. Only bottles heed it, so ships can use the
// canals and harbors that it leaves out.
import ./globe { Place, full_turn }

// An outline that crosses the date line goes on past 180 east, so it's in one piece.
pub data Corner { lon: Int, lat: Int }
pub data Land { name: Text, outline: List<Corner> }

// Each line of the file is a name, and then the corners of an outline as longitude,latitude.
const chart: Str = embed "coasts.txt"
pub const lands: List<Land> = chart.trim().lines().map(line => parse_land(line))

fn parse_land(line: Str) -> Land {
  (name, some(corners)) = line.cut(':') else panic("a line begins with a name")
  Land { name, outline: corners.words().map(word => parse_corner(word)) }
}

fn parse_corner(word: Str) -> Corner {
  (lon, some(lat)) = word.cut(',') else panic("a corner has two numbers")
  Corner { lon: parse_angle(lon), lat: parse_angle(lat) }
}

fn parse_angle(text: Str) -> Int { globe.angle_of(text.to_float() else panic("it's a number")) }

// A point is inside if a line due east from it crosses the outline an odd number of times.
fn Land.contains(self, lon: Int, lat: Int) -> Bool {
  var is_inside = false
  for index, a in @outline {
    b = @outline[(index + 1) % @outline.size]
    if (a.lat < lat) == (b.lat < lat) { continue }
    if lon < a.lon + (b.lon - a.lon) * (lat - a.lat) / (b.lat - a.lat) { is_inside = not is_inside }
  }

  is_inside
}

// The name of the land at this place, or none if it's water.
pub fn land_at(place: Place) -> Text? {
  // The test above leaves out an outline's southern edge, which here is a single point.
  if place.lat == -90 * globe.degree { return "Antarctica" }

  lands.first_where(land => {
    land.contains(place.lon, place.lat) or land.contains(place.lon + full_turn, place.lat)
  })?.name
}
