import ./globe { Longitude, degree, hour, minute, wrap }
import ./zones

fn fix(at: Time, lat: Int, lon: Int) -> Fix { Fix { at, place: Place { lat, lon: wrap(lon) } } }

fn lying_still(lon: Int) -> Leg { Leg { start: fix(0, 0, lon), end: fix(6 * hour, 0, lon) } }

// Sails east at 30 knots from a degree short of `lon`, which it reaches after two hours.
fn sailing_past(lat: Int, lon: Int) -> Leg {
  Leg { start: fix(0, lat, lon - degree), end: fix(4 * hour, lat, lon + degree) }
}

fn time_of(drift: Leg, leg: Leg, received: Time = 0) -> Int? {
  first_passing(drift, "bo", TrackLeg { leg, received }, day)?.fix.at
}

test "a ship passes when it comes within 20 miles, even between fixes and over the date line" {
  lon = each(0, 180 * degree, 179_900_000, -179_900_000)
  expect time_of(lying_still(lon), sailing_past(0, lon)) is some(at) and 4800 <= at <= 4801
  expect time_of(lying_still(lon), sailing_past(333_000, lon)) is not none
  expect time_of(lying_still(lon), sailing_past(334_000, lon)) is none
}

test "a ship that crosses the date line doesn't sweep past Greenwich" {
  expect time_of(lying_still(0), sailing_past(0, 180 * degree)) is none
  expect time_of(lying_still(180 * degree), sailing_past(0, 0)) is none
}

test "the right place at the wrong time isn't a passing" {
  expect time_of(lying_still(0), Leg { start: fix(6 * hour, 0, 0), end: fix(7 * hour, 0, 0) })
    is none
}

test "a track that ends just as a watch begins is still found by a bottle in that watch" {
  drift = Leg { start: fix(6 * hour, 0, 0), end: fix(12 * hour, 0, 0) }
  sailed = Leg { start: fix(5 * hour, 0, 0), end: fix(6 * hour, 0, 0) }
  expect time_of(drift, sailed) == 6 * hour
  expect zones.in_reach_of(drift).any(zone => zones.sailed_through(sailed).has(zone))
}

test "a late track counts only from a grace period before it arrived" {
  expect time_of(lying_still(0), sailing_past(0, 0), day + 2 * hour) == 2 * hour
  expect time_of(lying_still(0), sailing_past(0, 0), day + 161 * minute) is none
}

test "a replaced leg counts only for the moments that were settled before it was replaced" {
  (drift, leg) = (lying_still(0), sailing_past(0, 0))
  found = first_passing(drift, "bo", TrackLeg { leg, received: 0 }, day) else panic("it passes")
  late_by = each(0, 1)
  track = TrackLeg { leg, received: 0, replaced: found.grace_ends + late_by }
  expect first_passing(drift, "bo", track, day) == if late_by == 1 { some(found) } else { none }
}

// The great-circle distance, by the haversine formula.
fn true_miles(a: Place, b: Place) -> F64 {
  (lat_a, lat_b) = (degrees(a.lat).to_radians(), degrees(b.lat).to_radians())
  across = (degrees(b.lon - a.lon).to_radians() / 2.0).sin()
  along = ((lat_b - lat_a) / 2.0).sin()
  2.0 * (along * along + lat_a.cos() * lat_b.cos() * across * across).sqrt().asin().to_degrees()
    * 60.0
}

type SeaLatitude = Int where -795 <= it <= 795  // in tenths of a degree

test "passings agree with great circles, and the two legs share a zone" (
  tenths: SeaLatitude,
  lon: Longitude,
  moves: [i8; 6],
  starts: u8,
  lasts: u8,
) {
  lat = tenths * degree / 10
  drift = Leg {
    start: fix(day, lat, lon),
    end: fix(day + 6 * hour, lat + Int(moves[0]) * 1000, lon + Int(moves[1]) * 1000),
  }

  start = fix(
    day - 2 * hour + Int(starts) * minute,
    lat + Int(moves[2]) * 9000,
    lon + Int(moves[3]) * 20_000,
  )
  end = fix(
    start.at + Int(lasts) * 3 * minute,
    lat + Int(moves[4]) * 9000,
    lon + Int(moves[5]) * 20_000,
  )
  sailed = Leg { start, end }

  found = time_of(drift, sailed)
  if found is some(at) {
    expect true_miles(drift.place_at(at), sailed.place_at(at)) < 20.5
    expect zones.in_reach_of(drift).any(zone => zones.sailed_through(sailed).has(zone))
  }

  for at in max(day, start.at)..min(found else (day + 6 * hour), end.at + 1) by minute {
    expect true_miles(drift.place_at(at), sailed.place_at(at)) > 19.5
  }
}

// It isn't proved that this arithmetic never panics, and a panic would refuse an upload.
test "any two legs can be compared, even at a pole or at any speed" (
  places: [Place; 4],
  times: [u16; 3],
  meets: Bool,
) {
  drift = Leg {
    start: Fix { at: 0, place: places[0] },
    end: Fix { at: Int(times[0]) + 1, place: places[1] },
  }

  sailed = Leg {
    start: Fix { at: 0, place: places[2] },
    end: if meets { drift.end } else { Fix { at: Int(times[1]), place: places[3] } },
  }

  if time_of(drift, sailed, day + Int(times[2]) / 2) is some(at) {
    expect degrees(drift.place_at(at).lat - sailed.place_at(at).lat).abs() * 60.0 < 20.001
  }
}
