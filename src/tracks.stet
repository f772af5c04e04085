// Turns uploaded fixes into the legs of a ship's track. Uploads may repeat, overlap and come in any
// order, and the track is as if its fixes had come in order of time.
part tracks_proof

import ./evidence { gives, has_real_lead, is_in_doubt, was_sailed }
import ./globe { Fix, Leg, Time, Waypoint, hour, minute }
import ./passing { Passing, TrackLeg }
import ./state { State, TrackKey }

// Closer fixes add nothing to a track but its size.
const min_spacing = minute

// Beyond either of these, there's no telling where the ship was between two fixes.
const max_gap = 48 * hour
const max_knots = 60.0

fn can_sail(leg: Leg) -> Bool {
  leg.duration() <= max_gap and leg.miles() <= max_knots * F64(leg.duration()) / F64(hour)
}

fn leg_after(state: State, ship: Str, at: Time) -> Leg? {
  state.tracks.all().under(ship).after((ship, at)).limit(1).values().first()?.leg
}

// The saved fixes on either side of a time, and the leg between them if they're joined.
data Stretch { earlier: Fix?, later: Fix?, leg: Leg? = none }

fn stretch_at(state: State, ship: Str, at: Time) -> Stretch {
  before = state.leg_before(ship, at)
  if before is some(leg) and at < leg.end.at {
    return Stretch { earlier: leg.start, later: leg.end, leg }
  }

  Stretch { earlier: before?.end, later: leg_after(state, ship, at)?.start }
}

// Of these fixes, which are in order, those that aren't too close to a saved one or to each other.
fn Stretch.worth_adding(self, fixes: [Fix]) -> List<Fix> {
  var kept = List<Fix>(), previous = @earlier
  for fix in fixes {
    if previous is some(start) and fix.at - start.at < min_spacing { continue }
    if @later is some(end) and end.at - fix.at < min_spacing { break }
    kept.push(fix)
    previous = fix
  }

  kept
}

fn lone(fix: Fix) -> Leg { Leg { start: fix, end: fix } }

fn leg_to(end: Fix, previous: Fix?) -> Leg {
  if previous is some(start) and can_sail(Leg { start, end }) {
    Leg { start, end }
  } else {
    lone(end)
  }
}

// The stretch's legs once it has these fixes too. A fix that can't be joined is a leg by itself.
fn Stretch.legs_through(self, fixes: [Fix]) -> List<Leg> {
  claim if @leg is some(replaced) and @later == some(replaced.end) { has_ends_of(result, replaced) }

  var legs = List<Leg>(), previous = @earlier
  for fix in fixes {
    legs.push(leg_to(fix, previous))
    previous = fix
  }

  if @later is some(end) { legs.push(leg_to(end, previous)) }

  // The replaced leg may be the only one that has its first fix.
  if @leg is some(replaced) and legs.first()?.start != some(replaced.start) {
    legs.insert(0, lone(replaced.start))
  }

  legs
}

// The legs that an upload added, and those that they replaced. Both are in order of time.
pub data Added { fix_count: Int = 0, legs: List<Leg> = [], replaced: List<Leg> = [] }

// What an upload would add. A lone fix among its legs may be saved already.
fn plan(state: State, ship: Str, uploaded: [Fix]) -> Added {
  claim every leg in result.replaced { has_ends_of(result.legs, leg) }

  fixes = uploaded.sorted_by(fix => fix.at)
  var added = Added {}, done = 0
  while fixes.get(done) is some(first) {
    stretch = stretch_at(state, ship, first.at)
    count =
      fixes[done..].partition_point(fix => not (stretch.later is some(end) and end.at <= fix.at))
    fresh = stretch.worth_adding(fixes[done..done + count])
    done += count
    if fresh.is_empty() { continue }

    added.fix_count += fresh.size
    added.legs.append(stretch.legs_through(fresh))
    if stretch.leg is some(leg) { added.replaced.push(leg) }
  }

  added
}

pub fn key_of(ship: Str, leg: Leg) -> TrackKey { (ship, leg.start.at, leg.end.at) }

// Moves these legs from the ship's track to the record of replaced ones.
fn replace_legs(edit state: State, ship: Str, legs: [Leg], now: Time) {
  claim is_refined(old state, state, ship, legs, now) and are_replaced(old state, state, ship, legs)

  for leg in legs {
    invariant every key: TrackKey {
      state.tracks.row(key) is none or state.tracks.row(key) == (old state).tracks.row(key)
    }

    key = key_of(ship, leg)
    track = state.tracks.get(key) else panic("a leg is saved under its own times")
    if track.leg != leg { panic("no other leg is saved under those times") }
    state.tracks.remove(key)
    state.replaced_tracks.insert(key, TrackLeg { ..track, replaced: now })
  }
}

// Returns those that are new, since a lone fix may be saved already.
fn save_legs(edit state: State, ship: Str, legs: [Leg], now: Time) -> List<Leg> {
  claim is_extended(old state, state, ship, now) and are_received(state, ship, result, now)
  claim every leg in legs { state.tracks.row(key_of(ship, leg))?.leg == some(leg) }

  var fresh = List<Leg>()
  for leg in legs {
    key = key_of(ship, leg)
    if leg.duration() == 0 and state.tracks.get(key)?.leg == some(leg) { continue }
    if state.replaced_tracks.has(key) { panic("there's a fix between a replaced leg's ends") }
    state.tracks.insert(key, TrackLeg { leg, received: now })
    fresh.push(leg)
  }

  fresh
}

pub fn add_fixes(edit state: State, ship: Str, uploaded: [Fix], now: Time) -> Added {
  claim is_refined(old state, state, ship, result.replaced, now)
  claim are_replaced(old state, state, ship, result.replaced)
  claim are_received(state, ship, result.legs, now)
  claim evidence.fixes_stay(old state, state)
  claim only_doubts_leads(old state, state, ship, result.replaced, now) by {
    real_leads_stay(old state, state, ship, result.replaced, now)
  }

  planned = plan(state, ship, uploaded)
  replace_legs(edit state, ship, planned.replaced, now)
  Added { ..planned, legs: save_legs(edit state, ship, planned.legs, now) }
}

pub fn last_fix(state: State, ship: Str) -> Fix? {
  state.tracks.all().under(ship).reversed().limit(1).values().first()?.leg.end
}

// Where the ship was at that time, or none if its track doesn't say.
pub fn fix_at_time(state: State, ship: Str, at: Time) -> Fix? {
  stretch = stretch_at(state, ship, at)
  if stretch.leg is some(leg) { return Fix { at, place: leg.place_at(at) } }

  // A fix at this very time may have been skipped, for being so close to one of these.
  for neighbor in [stretch.earlier, stretch.later] {
    if neighbor is some(fix) and (at - fix.at).abs() < min_spacing { return Fix { ..fix, at } }
  }

  none
}

// The ship's first `count` fixes, or those that follow the one at the time `after`.
pub fn route(state: State, ship: Str, after: Time?, count: Size) -> List<Waypoint> {
  claim every point in result { evidence.is_on_track(state, ship, point.fix) }

  var points = List<Waypoint>(), reached = after
  for row in state.tracks.all().under(ship).from((ship, after else 0)) {
    invariant every point in points { evidence.is_on_track(state, ship, point.fix) }

    if points.size >= count { break }
    leg = row.value().leg
    if reached != some(leg.start.at) { points.push(Waypoint { fix: leg.start, is_joined: false }) }
    if leg.duration() > 0 { points.push(Waypoint { fix: leg.end, is_joined: true }) }
    reached = leg.end.at
  }

  points.truncate(count)
  points
}
