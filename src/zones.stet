// Divides the sea into zones of time and space, so that a bottle is only compared with the ships
// near it. If a ship passes a bottle, their legs have a zone in common.
import ./currents { watch }
import ./globe { Leg, Place, degree, eastward, full_turn, half_turn, miles_per_degree }
import ./passing { reach_miles }

pub type Zone = (Int, Int, Int)  // a watch, a row and a column

const side = 2 * degree

// There's no water beyond 80 degrees, and a track near a pole would cross a great many columns.
const highest_useful = 81 * degree

const rounding_margin = 100

// The zones of a box around two places, with this much added on each side.
fn box(watch_number: Int, a: Place, b: Place, north_margin: Int, east_margin: Int) -> List<Zone> {
  south = max(min(a.lat, b.lat) - north_margin, -highest_useful)
  north = min(max(a.lat, b.lat) + north_margin, highest_useful)
  if south > north { return [] }

  b_lon = a.lon + eastward(a.lon, b.lon)
  (west, east) = (min(a.lon, b_lon) - east_margin, max(a.lon, b_lon) + east_margin)
  var zones = List<Zone>()
  for row in south.floor_div(side)..=north.floor_div(side) {
    for column in west.floor_div(side)..=east.floor_div(side) {
      zones.push((watch_number, row, column.floor_mod(full_turn / side)))
    }
  }

  zones
}

pub fn sailed_through(leg: Leg) -> List<Zone> {
  var zones = List<Zone>()
  for number in leg.start.at / watch..=leg.end.at / watch {
    first = leg.place_at(max(leg.start.at, number * watch))
    last = leg.place_at(min(leg.end.at, (number + 1) * watch))
    zones.append(box(number, first, last, 0, 0))
  }

  zones
}

// A bottle's leg lies in a single watch.
pub fn in_reach_of(drift: Leg) -> List<Zone> {
  north = globe.angle_of(reach_miles / miles_per_degree)
  east = globe.angle_of(reach_miles / globe.miles_per_degree_east(drift.start.place.lat))
  box(
    drift.start.at / watch,
    drift.start.place,
    drift.end.place,
    north + rounding_margin,
    east + rounding_margin,
  )
}
