// Turns uploaded fixes into the legs of a ship's track. Uploads may repeat, overlap and come in any
// order. They only fill in times that the track doesn't cover yet, since a saved leg may already
// have found a bottle.
import ./globe { Fix, Leg, Time, Waypoint, hour, minute }
import ./passing { TrackLeg }
import ./state { State }

// Closer fixes add nothing to a track but its size.
const min_spacing = minute

// Beyond either of these, there's no telling where the ship was between two fixes.
const max_gap = 48 * hour
const max_knots = 60.0

fn can_sail(leg: Leg) -> Bool {
  leg.duration() <= max_gap and leg.miles() <= max_knots * F64(leg.duration()) / F64(hour)
}

// The ship's last leg that starts at or before `at`.
fn leg_before(state: State, ship: Str, at: Time) -> Leg? {
  state.tracks.all().under(ship).through((ship, at)).reversed().limit(1).values().first()?.leg
}

fn leg_after(state: State, ship: Str, at: Time) -> Leg? {
  state.tracks.all().under(ship).after((ship, at)).limit(1).values().first()?.leg
}

// The legs that join `fix` to the saved track on either side of it, or none if it adds nothing.
// `next_upload` is the time of the upload's next fix, which may belong between the two.
fn legs_for(fix: Fix, earlier: Fix?, later: Fix?, next_upload: Time?) -> List<Leg> {
  if earlier is some(start) and fix.at - start.at < min_spacing { return [] }
  if later is some(end) and end.at - fix.at < min_spacing { return [] }

  var legs = List<Leg>()
  if earlier is some(start) { legs.push(Leg { start, end: fix }) }
  if later is some(end) and not (next_upload is some(at) and end.at - at >= min_spacing) {
    legs.push(Leg { start: fix, end })
  }

  legs.retain(leg => can_sail(leg))
  if legs.is_empty() { [Leg { start: fix, end: fix }] } else { legs }
}

pub data Added { fix_count: Int = 0, legs: List<Leg> = [] }

pub fn add_fixes(edit state: State, ship: Str, uploaded: [Fix], now: Time) -> Added {
  var fixes = uploaded.sorted_by(fix => fix.at)
  fixes.dedup_by(fix => fix.at)
  var added = Added {}
  for index, fix in fixes {
    earlier = leg_before(state, ship, fix.at)?.end
    later = leg_after(state, ship, fix.at)?.start
    next_upload = fixes[index..].first_where(next => next.at - fix.at >= min_spacing)?.at
    legs = legs_for(fix, earlier, later, next_upload)
    if not legs.is_empty() { added.fix_count += 1 }
    for leg in legs {
      state.tracks.insert((ship, leg.start.at, leg.end.at), TrackLeg { leg, received: now })
      added.legs.push(leg)
    }
  }

  added
}

pub fn last_fix(state: State, ship: Str) -> Fix? {
  state.tracks.all().under(ship).reversed().limit(1).values().first()?.leg.end
}

// Where the ship was at that time, or none if its track doesn't say.
pub fn fix_at_time(state: State, ship: Str, at: Time) -> Fix? {
  leg = try leg_before(state, ship, at)
  if at <= leg.end.at { return Fix { at, place: leg.place_at(at) } }

  // A fix at this very time may have been skipped, for being so close to the last one.
  if at - leg.end.at < min_spacing { Fix { at, place: leg.end.place } } else { none }
}

pub fn route(legs: [Leg]) -> List<Waypoint> {
  var points = List<Waypoint>()
  for leg in legs {
    if points.last()?.fix != some(leg.start) {
      points.push(Waypoint { fix: leg.start, is_joined: false })
    }

    if leg.duration() > 0 { points.push(Waypoint { fix: leg.end, is_joined: true }) }
  }

  points
}
