import ./globe { Place, degree }

// A ship that sails east along the equator at 6 knots, and crosses the date line at hour 10.
fn fix_at(hours: Int) -> Fix {
  Fix { at: hours * hour, place: Place { lat: 0, lon: globe.wrap(179 * degree + hours * 100_000) } }
}

// The hours at which each leg starts and ends, after these uploads.
fn hours_after(uploads: [List<Int>]) -> List<(Int, Int)> {
  var state = State {}
  for hours in uploads {
    _ = add_fixes(edit state, "ann", hours.map(at => fix_at(at)), 0)
  }

  state.tracks.all().keys().map(((_, start, end)) => (start / hour, end / hour))
}

test "fixes are joined in order of time, across uploads and across the date line" {
  expect hours_after([[11, 9], [12]]) == [(9, 9), (9, 11), (11, 12)]
}

test "a late upload fills a gap, or takes the place of a saved leg" {
  expect hours_after([[0], [100], [40, 60, 80]])
    == [(0, 0), (0, 40), (40, 60), (60, 80), (80, 100), (100, 100)]
  expect hours_after([[0, 4], [0, 2, 4, 6]]) == [(0, 0), (0, 2), (2, 4), (4, 6)]
}

test "a leg's fixes stay when one between them can't be joined to either" {
  var state = State {}
  leg = Leg { start: fix_at(0), end: fix_at(2) }
  state.tracks.insert(("ann", 0, 2 * hour), TrackLeg { leg, received: 0 })
  stray = Fix { at: hour, place: Place { lat: 10 * degree, lon: 0 } }
  _ = add_fixes(edit state, "ann", [stray], 0)
  expect state.tracks.all().values().map(row => row.leg)
    == [leg.start, stray, leg.end].map(fix => lone(fix))
}

test "a lone fix that's saved already isn't among the legs that an upload adds" {
  var state = State {}
  _ = add_fixes(edit state, "ann", [fix_at(200)], 0)
  expect add_fixes(edit state, "ann", [fix_at(100)], 1).legs == [lone(fix_at(100))]
}

test "fixes aren't joined over more than 48 hours" {
  expect hours_after([[0, 48, 97]]) == [(0, 0), (0, 48), (97, 97)]
}

test "fixes aren't joined at more than 60 knots" {
  start = Fix { at: 0, place: Place { lat: 0, lon: 0 } }
  expect can_sail(Leg { start, end: Fix { at: hour, place: Place { lat: degree, lon: 0 } } })
  expect not can_sail(Leg {
    start,
    end: Fix { at: hour - 1, place: Place { lat: degree, lon: 0 } },
  })
}

test "a moored ship's uploads make one unbroken track, with a fix a minute at most" (
  uploads: List<List<u8>>,
) {
  var state = State {}
  for seconds in uploads {
    fixes = seconds.map(at => Fix { at: Int(at) * 7, place: Place { lat: 0, lon: 0 } })
    _ = add_fixes(edit state, "ann", fixes, 0)
    expect add_fixes(edit state, "ann", fixes, 0) == Added {}
  }

  legs = state.tracks.all().values().map(row => row.leg)
  for index, leg in legs {
    expect leg.duration() == 0 or leg.duration() >= minute
    if index > 0 { expect legs[index - 1].end == leg.start }
  }
}

test "a ship has a position at each time that it reported, in whatever order" (
  uploads: List<List<(u8, Bool)>>,
) {
  var state = State {}, sent = List<Fix>()
  for reports in uploads {
    // There's a gap wherever the ship goes from one of its two places to the other.
    fixes = reports.map(((at, is_far)) => Fix {
      at: Int(at) * 7,
      place: Place { lat: if is_far { 10 * degree } else { 0 }, lon: 0 },
    })

    _ = add_fixes(edit state, "ann", fixes, 0)
    sent.extend(fixes)
    saved = route(state, "ann", none, 99).map(point => point.fix)
    for fix in sent {
      expect fix_at_time(state, "ann", fix.at) is some(found)
        and found.at == fix.at
        and saved.any(near => (near.at - fix.at).abs() < minute and near.place == found.place)
    }
  }
}

test "beside a gap, a fix says where the ship was for less than a minute either way" {
  var state = State {}
  _ = add_fixes(edit state, "ann", [fix_at(1), fix_at(100)], 0)
  (fix, offset) = (fix_at(each(1, 100)), each(-60, -59, 0, 59, 60))
  expect fix_at_time(state, "ann", fix.at + offset)?.place
    == if offset.abs() < 60 { some(fix.place) } else { none }
}

type Slot = Int where 0 <= it <= 9

// Ten fixes, with stretches between them that are too long or too fast to join.
fn fix_in(slot: Slot, strays: [Bool; 10]) -> Fix {
  var fix = fix_at([0, 1, 2, 5, 20, 47, 49, 60, 110, 111][slot])
  if strays[slot] { fix.place.lat = 4 * degree }
  fix
}

test "a track is its fixes in order of time, in whatever order they came" (
  uploads: List<List<Slot>>,
  strays: [Bool; 10],
) {
  var state = State {}, sent = Set<Slot>()
  for now, slots in uploads {
    count_before = sent.size
    sent.extend(slots)
    added = add_fixes(edit state, "ann", slots.map(slot => fix_in(slot, strays)), now)
    expect added.fix_count == sent.size - count_before

    fixes = sent.keys().sorted().map(slot => fix_in(slot, strays))
    expect route(state, "ann", none, 99) == List.filled_by(fixes.size, i => {
      Waypoint {
        fix: fixes[i],
        is_joined: i > 0 and can_sail(Leg { start: fixes[i - 1], end: fixes[i] }),
      }
    })

    expect last_fix(state, "ann") == fixes.last()
    for fix in fixes { expect fix_at_time(state, "ann", fix.at) == fix }
  }
}
