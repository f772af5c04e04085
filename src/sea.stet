// What happens to bottles, as changes to the stored data.
//
// Each leg of a bottle's path is compared with each nearby leg of a track when the later of the two
// is saved. So it doesn't matter which comes first, or how far the sea has fallen behind the clock.
// If the leg that gave a bottle's lead is replaced, the bottle goes over its path again from there.
import ./bottle { Bottle }
import ./currents
import ./globe { Fix, Leg, Time }
import ./passing { Passing, TrackLeg, first_passing }
import ./state { Line, LineText, State, Voyage }
import ./tracks { Added }
import ./zones { Zone }

// A bottle that was dropped long ago, or among many tracks, catches up over several changes, so
// others needn't wait for it.
const max_watches_per_change = 60
const max_comparisons_per_change = 10_000

// So do the bottles whose sightings an upload withdraws, once it has done this much work on them.
// Work is counted in comparisons, and these are about what the other steps cost.
const max_work_per_upload = 5_000_000
const work_per_row_read = 20
const work_per_watch = 2_000

// The legs of tracks that a change has read, since its bottles may share zones, and its work so
// far.
data Search { by_zone: Map<Zone, List<((Text, Int, Int), TrackLeg)>> = Map(), work: Int = 0 }

pub fn drop_bottle(edit state: State, id: Str, ship: Str, note: LineText, thrown: Fix, now: Time) {
  bottle = Bottle {
    author: ship,
    number: state.bottles.size(),
    thrower: ship,
    stage: :drifting(thrown),
  }

  state.bottles.insert(id, bottle)
  state.readers.insert((ship, id), :author)
  state.voyages.insert((id, 0), Voyage { ship, thrown })
  state.lines.insert((id, 0), Line { text: note, written: now })
  drift(edit state, id, now)
}

pub fn throw_back(edit state: State, id: Str, ship: Str, line: LineText, thrown: Fix, now: Time) {
  bottle = state.bottle(id)
  if bottle.throw_refusal(ship, thrown.at) is some(refusal) { fail refusal }

  voyage = bottle.voyage + 1
  state.bottles.put(id, Bottle { ..bottle, voyage, thrower: ship, stage: :drifting(thrown) })
  state.voyages.insert((id, voyage), Voyage { ship, thrown })
  state.lines.insert((id, voyage), Line { text: line, written: now })
  drift(edit state, id, now)
}

// Erases the bottle's lines. Its travels and its confirmed finds stay on record.
pub fn sink(edit state: State, id: Str, last_seen: Fix) {
  bottle = state.bottle(id)
  if bottle.stage is :sunk(_) { return }

  state.bottles.put(id, Bottle { ..bottle, stage: :sunk(last_seen) })
  _ = state.lines.remove_range(:under(id))
}

// Does whatever has come due for this bottle.
pub fn advance(edit state: State, id: Str, now: Time) {
  bottle = state.bottle(id)
  find = bottle.winner(now) else return drift(edit state, id, now)
  state.finds.insert((id, bottle.voyage), find)
  if find.ship != bottle.author { state.readers.put((find.ship, id), :finder) }
  state.bottles.put(id, Bottle { ..bottle, stage: :held(find) })
}

fn drift(edit state: State, id: Str, now: Time) {
  var search = Search {}
  drift_with(edit search, edit state, id, now)
}

// No bottle has come or gone, and each has only drifted or been passed.
spec fn have_only_drifted(before: State, after: State) -> Bool {
  every id: Text {
    match before.bottles.row(id) {
      none => after.bottles.row(id) is none
      some(was) => after.bottles.row(id) is some(bottle) and was.may_drift_to(bottle)
    }
  }
}

fn drift_with(edit search: Search, edit state: State, id: Str, now: Time) {
  claim have_only_drifted(old state, state)

  var bottle = state.bottle(id), comparisons = 0
  if bottle.stage is not :drifting(_) { return }

  spec at_first = bottle
  for _ in 0..max_watches_per_change {
    invariant at_first.may_drift_to(bottle)

    :drifting(reached) = bottle.stage else break
    if reached.at > now or comparisons >= max_comparisons_per_change { break }
    search.work += work_per_watch
    match next_drift(edit state, id, bottle, reached) {
      :ashore(coast) => bottle.stage = :stranded(reached, coast)
      :afloat(leg) => {
        bottle.stage = :drifting(leg.end)
        comparisons += look_for_ships(edit search, state, edit bottle, leg)
      }
    }
  }

  state.bottles.put(id, bottle)
  search.work += comparisons
}

// Where the bottle goes from `reached`. That's added to its path, unless it's there already.
fn next_drift(edit state: State, id: Str, bottle: Bottle, reached: Fix) -> currents.Drift {
  key = (id, bottle.voyage, reached.at)
  if state.paths.get(key) is some(saved) { return :afloat(saved) }

  next = currents.drift(state.sea().seed, bottle.number, reached)
  if next is :afloat(leg) { state.paths.insert(key, leg) }
  next
}

// Returns how many legs of tracks it looked at.
fn look_for_ships(edit search: Search, state: State, edit bottle: Bottle, leg: Leg) -> Int {
  claim (old bottle).may_drift_to(bottle)

  grace = state.sea().grace
  var comparisons = 0
  for zone in zones.in_reach_of(leg) {
    if not search.by_zone.has(zone) {
      rows = state.tracks.all_with_key(it => it.zone, zone).to_list()
        + state.replaced_tracks.all_with_key(it => it.zone, zone).to_list()
      search.work += rows.size * work_per_row_read
      search.by_zone[zone] = rows
    }

    for ((ship, _, _), track) in search.by_zone[zone] {
      comparisons += 1
      if first_passing(leg, ship, track, grace) is some(passing) { bottle.sight(passing) }
    }
  }

  comparisons
}

// Whether a lead has to be worked out again, now that the ship has replaced these legs.
spec fn is_in_doubt(lead: Passing, ship: Str, replaced: [Leg], now: Time) -> Bool {
  lead.ship == ship and now <= lead.grace_ends and any leg in replaced { leg.covers(lead.fix.at) }
}

// As `have_only_drifted`, but a bottle may first have lost a lead that was in doubt.
spec fn have_followed(before: State, after: State, ship: Str, replaced: [Leg], now: Time) -> Bool {
  every id: Text {
    match before.bottles.row(id) {
      none => after.bottles.row(id) is none
      some(was) => after.bottles.row(id) is some(bottle)
        and if was.stage is :sighted(lead) and is_in_doubt(lead, ship, replaced, now) {
          bottle == was or Bottle { ..was, stage: :drifting(lead.fix) }.may_drift_to(bottle)
        } else {
          was.may_drift_to(bottle)
        }
    }
  }
}

// Brings the sightings up to date with what a ship has just added to its track.
pub fn follow_track(
  edit state: State,
  ship: Str,
  added: Added,
  now: Time,
  max_work: Int = max_work_per_upload,
) {
  claim have_followed(old state, state, ship, added.replaced, now)

  unsighted = withdraw_sightings(edit state, ship, added.replaced, now)
  look_for_bottles(edit state, ship, added.legs, now)
  var search = Search {}
  for id in unsighted {
    invariant have_followed(old state, state, ship, added.replaced, now)

    if search.work >= max_work { break }
    drift_with(edit search, edit state, id, now)
  }
}

// Puts back each bottle that the ship leads for by one of these legs, unless that's settled, to
// the start of the watch in which it was passed. Returns their ids.
fn withdraw_sightings(edit state: State, ship: Str, replaced: [Leg], now: Time) -> List<Text> {
  claim have_followed(old state, state, ship, replaced, now)

  var ids = List<Text>()
  if replaced.is_empty() { return ids }

  for id in state.bottles.all_with_key(it => it.leader, ship).keys() {
    invariant have_followed(old state, state, ship, replaced, now)
    invariant every other: Text {
      if state.bottles.row(other) is some(bottle) and bottle.stage is :sighted(_) {
        (old state).bottles.row(other) == some(bottle)
      }
    }

    bottle = state.bottle(id)
    :sighted(leader) = bottle.stage else continue
    leg = replaced.get(replaced.partition_point(it => it.end.at < leader.fix.at)) else continue
    if not leg.covers(leader.fix.at) or now > leader.grace_ends { continue }

    drifted =
      state.drift_before(id, bottle.voyage, leader.fix.at) else panic("it was passed on its path")
    state.bottles.put(id, Bottle { ..bottle, stage: :drifting(drifted.start) })
    ids.push(id)
  }

  ids
}

// Enters the passings of legs that a ship has just added to its track.
fn look_for_bottles(edit state: State, ship: Str, legs: [Leg], now: Time) {
  claim have_only_drifted(old state, state)

  grace = state.sea().grace
  var by_zone = Map<Zone, List<TrackLeg>>()
  for leg in legs {
    if leg.end.at + grace < now { continue }
    for zone in zones.sailed_through(leg) {
      by_zone.get_or_insert(zone, []).push(TrackLeg { leg, received: now })
    }
  }

  for zone, tracks in by_zone {
    invariant have_only_drifted(old state, state)

    for ((id, voyage, _), drifted) in state.paths.all_with_key(it => it.zone, zone).to_list() {
      invariant have_only_drifted(old state, state)

      var bottle = state.bottle(id)
      if voyage != bottle.voyage or not bottle.is_open_to(ship) { continue }
      if not bottle.has_reached(drifted) { continue }

      before = bottle.stage
      for track in tracks {
        invariant Bottle { ..bottle, stage: before }.may_drift_to(bottle)

        if first_passing(drifted, ship, track, grace) is some(passing) { bottle.sight(passing) }
      }

      if bottle.stage != before { state.bottles.put(id, bottle) }
    }
  }
}
