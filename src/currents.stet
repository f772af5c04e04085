// The invented currents, and how they carry a bottle. The same seed always gives the same sea.
import math { tau }
import random
import ./coasts
import ./globe { Fix, Leg, Place, Time, day, degrees, hour, miles_per_degree }

// A bottle drifts in straight legs, which end at 0, 6, 12 and 18 o'clock UTC.
pub const watch = 6 * hour

const belt_knots = 0.6
const eddy_count = 10
const eddy_knots = 0.2
const gust_knots = 0.3

// The chance that a bottle stays on a coast that it meets, and isn't swept along it.
const stranding_chance = 0.02

// A stranded bottle is ashore for this long. The tide then carries it for a while in place of the
// current, far enough that the current seldom brings it straight back.
const time_ashore = 14 * day
const tide_lasts = 14 * day
const tide_knots = 2.0

// When and where a bottle floats off again.
pub fn refloating(stranded: Fix) -> Fix { Fix { ..stranded, at: stranded.at + time_ashore } }

// In knots.
data Velocity { east: F64, north: F64 }

fn Velocity.turned(self, by_degrees: F64) -> Velocity {
  (sin, cos) = (by_degrees.to_radians().sin(), by_degrees.to_radians().cos())
  Velocity { east: @east * cos - @north * sin, north: @east * sin + @north * cos }
}

// The water runs west in the tropics and east in the forties, with slowly moving eddies on top.
// Each eddy is a wave that fits a whole number of times around the globe, so that there's no seam
// at the date line.
fn current(seed: Int, fix: Fix) -> Velocity {
  (lat, lon) = (degrees(fix.place.lat).to_radians(), degrees(fix.place.lon).to_radians())
  var rng = random.new(seed), flow = Velocity { east: -belt_knots * (4.0 * lat).cos(), north: 0.0 }
  for _ in 0..eddy_count {
    (around, along) = (F64(4 + rng.below(30)), F64(rng.below(61) - 30))
    period = F64((60 + rng.below(240)) * day)
    phase = tau * (rng.float() + F64(fix.at) / period)
    strength = eddy_knots * (around * lon + along * lat + phase).sin() / around.hypot(along)
    flow.east += strength * along
    flow.north -= strength * around
  }

  flow
}

fn tide(place: Place) -> Velocity {
  heading = coasts.seaward(place)
  Velocity { east: tide_knots * heading.cos(), north: tide_knots * heading.sin() }
}

fn carried(start: Fix, velocity: Velocity, until: Time) -> Leg {
  hours = F64(until - start.at) / F64(hour)
  north = velocity.north * hours / miles_per_degree
  east = velocity.east * hours / globe.miles_per_degree_east(start.place.lat)
  place = Place {
    lat: start.place.lat + globe.angle_of(north),
    lon: globe.wrap(start.place.lon + globe.angle_of(east)),
  }

  Leg { start, end: Fix { at: until, place } }
}

// Looks at several points, so that a bottle doesn't hop over an isthmus.
fn land_in_the_way(leg: Leg) -> Text? {
  for quarter in 1..=4 {
    at = leg.start.at + leg.duration() * quarter / 4
    if coasts.land_at(leg.place_at(at)) is some(name) { return name }
  }

  none
}

pub type Drift = afloat(Leg) | ashore(Text)

// What happens to a bottle that's afloat at `start` by the end of that watch. Each bottle has a
// number, which gives it its own gusts, so that two which are dropped together part company.
// `refloated` is when it last floated off a coast, if it has on this voyage.
pub fn drift(seed: Int, bottle_number: Int, start: Fix, refloated: Time? = none) -> Drift {
  claim if result is :afloat(leg) { leg.start == start and leg.end.at > start.at }
  claim if refloated == some(start.at) { result is :afloat(_) }

  until = (start.at / watch + 1) * watch
  var luck = random.stream((i128(seed) << 64) + i128(bottle_number), until)
  is_on_tide = refloated is some(at) and start.at < at + tide_lasts
  var velocity = if is_on_tide { tide(start.place) } else { current(seed, start) }
  velocity.east += gust_knots * (2.0 * luck.float() - 1.0)
  velocity.north += gust_knots * (2.0 * luck.float() - 1.0)

  straight = carried(start, velocity, until)
  coast = land_in_the_way(straight) else return :afloat(straight)
  is_floating_off = refloated == some(start.at)
  if luck.float() < stranding_chance and not is_floating_off { return :ashore(coast) }

  for angle in [45.0, -45.0, 90.0, -90.0, 135.0, -135.0] {
    along_coast = carried(start, velocity.turned(angle), until)
    if land_in_the_way(along_coast) is none { return :afloat(along_coast) }
  }

  // If it's hemmed in, it still floats off, and lies there for the rest of the watch.
  if is_floating_off {
    :afloat(Leg { start, end: Fix { ..start, at: until } })
  } else {
    :ashore(coast)
  }
}
