// Whether a ship passed close enough to a bottle at the right moment, and which of two passings
// wins.
import ./globe { Fix, Leg, Place, Time, day, degrees, eastward, miles_per_degree }

pub const reach_miles = 20.0
const meters_per_mile = 1852.0

pub type Grace = Int where 1 <= it <= 90 * day  // in seconds

// A leg of a ship's track, when the service got it, and when it got a fix from between its ends. It
// says where the ship was at each moment whose grace period ended between those two times.
pub data TrackLeg { leg: Leg, received: Time, replaced: Time? = none }

// `fix` is where the bottle was, and `meters` is how far the ship was from it. `grace_ends` is the
// last second at which a track can arrive and still count for that moment.
pub data Passing { ship: Text, fix: Fix, meters: Int, grace_ends: Int }

// The earlier passing wins. In the same second the nearer ship does, and then the lower id, so that
// the order of uploads never decides.
pub fn Passing.beats(self, other: Passing) -> Bool {
  claim if @fix.at < other.fix.at { result }
  claim if @fix.at > other.fix.at { not result }
  claim if @fix.at == other.fix.at and @meters != other.meters {
    result == (@meters < other.meters)
  }

  if @fix.at != other.fix.at { return @fix.at < other.fix.at }
  if @meters != other.meters { return @meters < other.meters }
  @ship < other.ship
}

// Miles on a flat chart of the water around a bottle.
data Offset { east: F64, north: F64 }

fn Offset.dot(self, other: Offset) -> F64 { @east * other.east + @north * other.north }

fn offset(from: Place, to: Place, chart_scale: F64) -> Offset {
  Offset {
    east: degrees(eastward(from.lon, to.lon)) * chart_scale,
    north: degrees(to.lat - from.lat) * miles_per_degree,
  }
}

fn miles_per_second(leg: Leg, chart_scale: F64) -> Offset {
  if leg.duration() == 0 { return Offset { east: 0.0, north: 0.0 } }

  run = offset(leg.start.place, leg.end.place, chart_scale)
  Offset { east: run.east / F64(leg.duration()), north: run.north / F64(leg.duration()) }
}

// The first whole second, up to `limit`, at which `gap + closing * seconds` is within reach.
fn seconds_until_in_reach(gap: Offset, closing: Offset, limit: Int) -> Int? {
  require limit >= 0
  claim if result is some(seconds) { 0 <= seconds <= limit }

  (a, half_b, c) =
    (closing.dot(closing), gap.dot(closing), gap.dot(gap) - reach_miles * reach_miles)
  if c <= 0.0 { return 0 }

  discriminant = half_b * half_b - a * c
  if half_b >= 0.0 or discriminant < 0.0 { return none }

  enters = (c / (discriminant.sqrt() - half_b)).ceil()
  leaves = (discriminant.sqrt() - half_b) / a
  if enters <= leaves { enters.to_int(0, limit) } else { none }
}

// A quick test that spares most legs the arithmetic. It allows a mile for rounding.
fn are_latitudes_out_of_reach(a: Leg, b: Leg) -> Bool {
  a_north_of_b = min(a.start.place.lat, a.end.place.lat) - max(b.start.place.lat, b.end.place.lat)
  b_north_of_a = min(b.start.place.lat, b.end.place.lat) - max(a.start.place.lat, a.end.place.lat)
  degrees(max(a_north_of_b, b_north_of_a)) * miles_per_degree > reach_miles + 1.0
}

// The first second at which this leg of a ship's track was within reach of the bottle, among those
// that it was received in time for and not replaced in time for. The end of the bottle's leg
// belongs to its next one.
pub fn first_passing(drift: Leg, ship: Str, track: TrackLeg, grace: Grace) -> Passing? {
  claim if result is some(passing) {
    passing.ship == ship
      and track.received <= passing.grace_ends
      and not (track.replaced is some(replaced) and replaced <= passing.grace_ends)
      and passing.grace_ends == passing.fix.at + grace
      and drift.start.at <= passing.fix.at < drift.end.at
      and passing.fix.place == drift.place_at(passing.fix.at)
      and track.leg.start.at <= passing.fix.at <= track.leg.end.at
  }

  sailed = track.leg
  first = max(max(drift.start.at, sailed.start.at), track.received - grace)
  last = min(drift.end.at - 1, sailed.end.at)
  if first > last or are_latitudes_out_of_reach(drift, sailed) { return none }

  // This goes by speeds, and not by the gap at each end. On the far side of the world that gap
  // flips from east to west, which would look like a passing.
  scale = globe.miles_per_degree_east(drift.start.place.lat)
  (ship_speed, bottle_speed) = (miles_per_second(sailed, scale), miles_per_second(drift, scale))
  closing = Offset {
    east: ship_speed.east - bottle_speed.east,
    north: ship_speed.north - bottle_speed.north,
  }

  gap = offset(drift.place_at(first), sailed.place_at(first), scale)
  at = first + (try seconds_until_in_reach(gap, closing, last - first))
  if track.replaced is some(replaced) and replaced <= at + grace { return none }

  place = drift.place_at(at)
  apart = offset(place, sailed.place_at(at), scale)
  meters = (apart.dot(apart).sqrt() * meters_per_mile).round().to_int() else panic("it's in reach")
  Passing { ship, fix: Fix { at, place }, meters, grace_ends: at + grace }
}

// A fix that arrives after a passing's grace period doesn't take the passing away, or move it.
pub proof fn a_late_fix_takes_nothing_away(
  drift: Leg,
  ship: Str,
  track: TrackLeg,
  grace: Grace,
  replaced: Time,
) {
  claim if first_passing(drift, ship, track, grace) is some(passing)
      and replaced > passing.grace_ends {
    first_passing(drift, ship, TrackLeg { ..track, replaced }, grace) == some(passing)
  }
}
