// Places, times and straight runs between them. All arithmetic on longitudes is here, so that
// nothing else has to know about the date line.

// Angles are whole millionths of a degree, so that a saved position is exact.
pub const degree = 1_000_000
pub const half_turn = 180 * degree
pub const full_turn = 360 * degree
pub const miles_per_degree = 60.0  // All miles are nautical miles.

pub type Latitude = Int where -90 * degree <= it <= 90 * degree
pub type Longitude = Int where -half_turn <= it < half_turn

// Whole seconds since 1970, until about the year 2980.
pub type Time = Int where 0 <= it <= 32_000_000_000
pub const minute = 60
pub const hour = 60 * minute
pub const day = 24 * hour

pub data Place { lat: Latitude, lon: Longitude }
pub data Fix { at: Time, place: Place }

// A run at a steady speed from one fix to another, the short way round. Both may be the same fix.
pub data Leg { start: Fix, end: Fix } where start.at <= end.at

pub fn degrees(angle: Int) -> F64 { F64(angle) / F64(degree) }

pub fn angle_of(in_degrees: F64) -> Int {
  (in_degrees * F64(degree)).round().to_int() else panic("an angle is finite")
}

// The longitude of the same meridian.
pub fn wrap(angle: Int) -> Longitude { (angle + half_turn).floor_mod(full_turn) - half_turn }

// How far east `to` is from `from`, going the short way round. It's negative for west.
pub fn eastward(from: Longitude, to: Longitude) -> Int {
  claim -half_turn <= result < half_turn
  claim from + result == to or from + result == to + full_turn or from + result == to - full_turn

  wrap(to - from)
}

// The length of a degree of longitude at this latitude.
pub fn miles_per_degree_east(lat: Latitude) -> F64 {
  miles_per_degree * degrees(lat).to_radians().cos()
}

pub fn Leg.duration(self) -> Int { @end.at - @start.at }
pub fn Leg.covers(self, at: Time) -> Bool { @start.at <= at <= @end.at }
pub fn Leg.north(self) -> Int { @end.place.lat - @start.place.lat }
pub fn Leg.east(self) -> Int { eastward(@start.place.lon, @end.place.lon) }

// The leg's length, measured where its degrees of longitude are longest, so it may be a little
// over.
pub fn Leg.miles(self) -> F64 {
  (a, b) = (@start.place.lat, @end.place.lat)
  nearest_equator = if (a < 0) != (b < 0) { 0 } else { min(a.abs(), b.abs()) }
  east = degrees(@east()) * miles_per_degree_east(nearest_equator)
  east.hypot(degrees(@north()) * miles_per_degree)
}

// Where the leg is at a time between its ends.
pub fn Leg.place_at(self, at: Time) -> Place {
  require @start.at <= at <= @end.at

  // It begins and ends at its fixes, and stays on the short way between them.
  claim if at == @start.at { result == @start.place }
  claim if at == @end.at and at > @start.at { result == @end.place }
  claim is_between(0, eastward(@start.place.lon, result.lon), @east())
  claim is_between(@start.place.lat, result.lat, @end.place.lat)

  if at == @start.at { return @start.place }

  elapsed = at - @start.at
  Place {
    lat: @start.place.lat + share(@north(), elapsed, @duration()),
    lon: wrap(@start.place.lon + share(@east(), elapsed, @duration())),
  }
}

spec fn is_between(a: Int, x: Int, b: Int) -> Bool { a <= x <= b or b <= x <= a }

fn share(angle: Int, part: Int, whole: Int) -> Int {
  require 0 < part <= whole
  claim is_between(0, result, angle)
  claim if part == whole { result == angle }

  angle * part / whole
}

// A point of a route. It isn't joined to the one before if it begins a voyage or follows a gap.
pub data Waypoint { fix: Fix, is_joined: Bool }

// The route's longitudes for drawing on a flat map. They run on past 180 degrees where it crosses
// the date line, so that it never jumps from one edge to the other. If the route goes on from a
// point that's already drawn, `drawn` is that point's.
pub fn map_longitudes(route: [Waypoint], drawn: Int? = none) -> List<Int> {
  claim result.size == route.size
  claim every i in 0..route.size { (result[i] - route[i].fix.place.lon) % full_turn == 0 }
  claim every i in 1..route.size { -half_turn <= result[i] - result[i - 1] < half_turn }
  claim if route.size > 0 {
    -half_turn <= result[0] - (drawn else route[0].fix.place.lon) < half_turn
  }

  var longitudes = List<Int>()
  for point in route {
    lon = point.fix.place.lon
    previous = longitudes.last() else drawn else lon
    longitudes.push(previous + eastward(wrap(previous), lon))
  }

  longitudes
}
