// What happens to bottles, as changes to the stored data.
//
// Each leg of a bottle's path is compared with each nearby leg of a track when the later of the two
// is saved. So it doesn't matter which comes first, or how far the sea has fallen behind the clock.
import ./bottle { Bottle }
import ./currents
import ./globe { Fix, Leg, Time }
import ./passing { TrackLeg, first_passing }
import ./state { Line, LineText, State, Voyage }
import ./zones { Zone }

// A bottle that was dropped long ago, or among many tracks, catches up over several changes, so
// others needn't wait for it.
const max_watches_per_change = 60
const max_comparisons_per_change = 10_000

pub fn drop_bottle(edit state: State, id: Str, ship: Str, note: LineText, thrown: Fix, now: Time) {
  bottle = Bottle {
    author: ship,
    number: state.bottles.size(),
    thrower: ship,
    stage: :drifting(thrown),
  }

  state.bottles.insert(id, bottle)
  state.readers.insert((ship, id), :author)
  state.voyages.insert((id, 0), Voyage { ship, thrown })
  state.lines.insert((id, 0), Line { text: note, written: now })
  drift(edit state, id, now)
}

pub fn throw_back(edit state: State, id: Str, ship: Str, line: LineText, thrown: Fix, now: Time) {
  bottle = state.bottle(id)
  if bottle.throw_refusal(ship, thrown.at) is some(refusal) { fail refusal }

  voyage = bottle.voyage + 1
  state.bottles.put(id, Bottle { ..bottle, voyage, thrower: ship, stage: :drifting(thrown) })
  state.voyages.insert((id, voyage), Voyage { ship, thrown })
  state.lines.insert((id, voyage), Line { text: line, written: now })
  drift(edit state, id, now)
}

// Erases the bottle's lines. Its travels and its confirmed finds stay on record.
pub fn sink(edit state: State, id: Str, last_seen: Fix) {
  bottle = state.bottle(id)
  if bottle.stage is :sunk(_) { return }

  state.bottles.put(id, Bottle { ..bottle, stage: :sunk(last_seen) })
  _ = state.lines.remove_range(:under(id))
}

// Does whatever has come due for this bottle.
pub fn advance(edit state: State, id: Str, now: Time) {
  bottle = state.bottle(id)
  find = bottle.winner(now) else return drift(edit state, id, now)
  state.finds.insert((id, bottle.voyage), find)
  if find.ship != bottle.author { state.readers.put((find.ship, id), :finder) }
  state.bottles.put(id, Bottle { ..bottle, stage: :held(find) })
}

fn drift(edit state: State, id: Str, now: Time) {
  var bottle = state.bottle(id), comparisons = 0
  if bottle.stage is not :drifting(_) { return }

  for _ in 0..max_watches_per_change {
    :drifting(reached) = bottle.stage else break
    if reached.at > now or comparisons >= max_comparisons_per_change { break }
    match currents.drift(state.sea().seed, bottle.number, reached) {
      :ashore(coast) => bottle.stage = :stranded(reached, coast)
      :afloat(leg) => {
        state.paths.insert((id, bottle.voyage, leg.start.at), leg)
        bottle.stage = :drifting(leg.end)
        comparisons += look_for_ships(state, edit bottle, leg)
      }
    }
  }

  state.bottles.put(id, bottle)
}

// Returns how many legs of tracks it looked at.
fn look_for_ships(state: State, edit bottle: Bottle, leg: Leg) -> Int {
  grace = state.sea().grace
  var comparisons = 0
  for zone in zones.in_reach_of(leg) {
    for ((ship, _, _), track) in state.tracks.all_with_key(it => it.zone, zone).to_list() {
      comparisons += 1
      if first_passing(leg, ship, track, grace) is some(passing) { bottle.sight(passing) }
    }
  }

  comparisons
}

// Enters the passings of legs that a ship has just added to its track.
pub fn look_for_bottles(edit state: State, ship: Str, legs: [Leg], now: Time) {
  grace = state.sea().grace
  var by_zone = Map<Zone, List<TrackLeg>>()
  for leg in legs {
    if leg.end.at + grace < now { continue }
    for zone in zones.sailed_through(leg) {
      by_zone.get_or_insert(zone, []).push(TrackLeg { leg, received: now })
    }
  }

  for zone, tracks in by_zone {
    for ((id, voyage, _), drifted) in state.paths.all_with_key(it => it.zone, zone).to_list() {
      var bottle = state.bottle(id)
      if voyage != bottle.voyage or not bottle.is_open_to(ship) { continue }
      if bottle.leader() is some(leader) and leader.fix.at < drifted.start.at { continue }

      before = bottle.stage
      for track in tracks {
        if first_passing(drifted, ship, track, grace) is some(passing) { bottle.sight(passing) }
      }

      if bottle.stage != before { state.bottles.put(id, bottle) }
    }
  }
}
