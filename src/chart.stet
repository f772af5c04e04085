// Draws a bottle's travels as an SVG chart. The world repeats to east and west, so a route that
// crosses the date line is one line like any other.
import markup
import ./coasts
import ./globe { Waypoint, degree, full_turn, half_turn }

const width = 960
const height = 600
const min_span = 16 * degree

// The chart's top left corner, and the angle that a pixel covers.
data Frame { west: Int, north: Int, per_pixel: Int }

fn Frame.x(self, lon: Int) -> Text { (F64(lon - @west) / F64(@per_pixel)).to_fixed(1) }
fn Frame.y(self, lat: Int) -> Text { (F64(@north - lat) / F64(@per_pixel)).to_fixed(1) }
fn Frame.east(self) -> Int { @west + width * @per_pixel }

fn extent(angles: [Int]) -> (Int, Int) {
  (some(low), some(high)) = (angles.min(), angles.max()) else panic("a route begins with a throw")
  (low, high)
}

fn frame_around(longitudes: [Int], latitudes: [Int]) -> Frame {
  ((west, east), (south, north)) = (extent(longitudes), extent(latitudes))
  fitted = max((east - west) / width, (north - south) / height)
  per_pixel = max(fitted * 3 / 2, min_span / height)
  Frame {
    west: (west + east - width * per_pixel) / 2,
    north: (south + north + height * per_pixel) / 2,
    per_pixel,
  }
}

fn land_shapes(frame: Frame) -> List<Html> {
  var shapes = List<Html>()
  for land in coasts.lands {
    (west, east) = extent(land.outline.map(corner => corner.lon))
    for turn in (frame.west - east).ceil_div(full_turn)..=(frame.east() - west).floor_div(
      full_turn
    ) {
      corners =
        land.outline.map(corner => "{frame.x(corner.lon + turn * full_turn)},{frame.y(corner.lat)}")
      shapes.push("<polygon points='{corners.join(" ")}'/>")
    }
  }

  shapes
}

// Labeled meridians and parallels, so that a chart of the open ocean says where it is.
fn grid(frame: Frame) -> List<Html> {
  span = width * frame.per_pixel
  step = [5, 10, 30].map(n => n * degree).first_where(each_step => span <= 10 * each_step)
    else (half_turn / 2)
  var lines = List<Html>()
  for lon in frame.west.ceil_div(step) * step..frame.east() by step {
    (x, name) = (frame.x(lon), label(globe.wrap(lon), "E", "W"))
    lines.push(
      "<path d='M{x},0V{height}' stroke='#aecbdb'/><text x='{x}' dx='4' y='{height - 6}'>{name}</text>"
    )
  }

  for lat in -half_turn / 2..=half_turn / 2 by step {
    (y, name) = (frame.y(lat), label(lat, "N", "S"))
    lines.push(
      "<path d='M0,{y}H{width}' stroke='#aecbdb'/><text x='4' y='{y}' dy='-4'>{name}</text>"
    )
  }

  lines
}

fn label(angle: Int, above_zero: Str, below_zero: Str) -> Text {
  side = if angle % half_turn == 0 { "" } else if angle > 0 { above_zero } else { below_zero }
  "{angle.abs() / degree}°{side}"
}

// A white dot marks each throw, and a red one the end of each voyage.
pub fn draw(route: [Waypoint]) -> Html {
  longitudes = globe.map_longitudes(route)
  frame = frame_around(longitudes, route.map(point => Int(point.fix.place.lat)))
  var wake = "", dots = List<Html>()
  for index, point in route {
    (x, y) = (frame.x(longitudes[index]), frame.y(point.fix.place.lat))
    wake.add("{if point.is_joined { "L" } else { "M" }}{x},{y}")
    if not point.is_joined {
      dots.push("<circle cx='{x}' cy='{y}' r='6' fill='#ffffff'/>")
    }

    if route.get(index + 1)?.is_joined != some(true) {
      dots.push("<circle cx='{x}' cy='{y}' r='4' fill='#c0392b'/>")
    }
  }

  """
    <svg xmlns="http://www.w3.org/2000/svg" viewBox="0 0 {width} {height}">
    <rect width="{width}" height="{height}" fill="#cfe5f0"/>
    <g fill="#e6d5ae">{land_shapes(frame)}</g>
    <g font-family="sans-serif" font-size="12" fill="#47677a">{grid(frame)}</g>
    <path d="{wake}" fill="none" stroke="#c0392b" stroke-width="2" stroke-linejoin="round"/>
    <g stroke="#17374a">{dots}</g>
    </svg>
    """
}
