import ./globe { Latitude, Longitude, degree, half_turn }

const new_year = 1_798_761_600

data Journey { legs: List<Leg> = [], coast: Text? = none }

const set_out = new_year + 1000

fn follow(seed: Int, number: Int, place: Place, days: Int, refloated: Time? = none) -> Journey {
  var journey = Journey {}, fix = Fix { at: set_out, place }
  while fix.at < new_year + days * day {
    match drift(seed, number, fix, refloated) {
      :afloat(leg) => {
        journey.legs.push(leg)
        fix = leg.end
      }
      :ashore(coast) => {
        journey.coast = coast
        break
      }
    }
  }

  journey
}

const mid_pacific = Place { lat: 10 * degree, lon: -179 * degree }

test "the seed and the bottle's number decide its path" {
  path = follow(1, 1, mid_pacific, 10)
  expect path == follow(1, 1, mid_pacific, 10)
  expect path != follow(2, 1, mid_pacific, 10) and path != follow(1, 2, mid_pacific, 10)
}

test "the current has no seam at the date line" (seed: Int, lat: Latitude, at: Time) {
  west = current(seed, Fix { at, place: Place { lat, lon: half_turn - 1 } })
  east = current(seed, Fix { at, place: Place { lat, lon: -half_turn } })
  expect (west.east - east.east).hypot(west.north - east.north) < 0.0001
}

test "a bottle stays on the water, and never does more than 3.2 knots" (
  seed: Int,
  lat: Latitude,
  lon: Longitude,
) {
  if coasts.land_at(Place { lat, lon }) is not none { return }

  for leg in follow(seed, 0, Place { lat, lon }, 3).legs {
    expect coasts.land_at(leg.end.place) is none
    expect leg.miles() <= 3.2 * F64(leg.duration()) / F64(hour)
  }
}

test "a bottle drifts over the date line in short legs" {
  legs = follow(1, 1, mid_pacific, 30).legs
  expect legs.any(leg => leg.start.place.lon < 0 and leg.end.place.lon > 0)
  expect legs.all(leg => leg.east().abs() < degree / 3)
}

test "in half a year some bottles strand, and most don't" {
  var dropped = 0, stranded = 0
  for lat in [-40, -15, 15, 40] {
    for lon in -170..180 by 30 {
      place = Place { lat: lat * degree, lon: lon * degree }
      if coasts.land_at(place) is not none { continue }
      dropped += 1
      if follow(1, dropped, place, 180).coast is not none { stranded += 1 }
    }
  }

  expect 0 < stranded < dropped / 2
}

test "the tide floats a bottle off from anywhere, keeps it on the water, and does 3 knots at most" (
  seed: Int,
  lat: Latitude,
  lon: Longitude,
) {
  if coasts.land_at(Place { lat, lon }) is not none { return }

  legs = follow(seed, 0, Place { lat, lon }, 3, refloated: set_out).legs
  expect not legs.is_empty()
  for leg in legs {
    expect coasts.land_at(leg.end.place) is none
    expect leg.miles() <= 3.0 * F64(leg.duration()) / F64(hour)
  }
}

test "the tide takes a bottle off either side of Fiji, and then leaves it to the current" {
  (lat, heading) = each((-16_050_000, 1), (-17_200_000, -1))
  legs = follow(1, 1, Place { lat, lon: -half_turn + 1 }, 20, refloated: set_out).legs
  expect heading * (legs[8].end.place.lat - lat) > degree / 2
  expect legs.all(leg => leg.east().abs() < degree / 3)
  for leg in legs {
    expect (drift(1, 1, leg.start) == :afloat(leg)) == (leg.start.at >= set_out + 14 * day)
  }
}
