// What happens to bottles, as changes to the stored data.
import ./bottle { Bottle }
import ./currents
import ./globe { Fix, Time }
import ./state { Line, LineText, State, Voyage }

// A bottle that was dropped long ago catches up over several changes, so others needn't wait for
// it.
const max_watches_per_change = 60

pub fn drop_bottle(edit state: State, id: Str, ship: Str, note: LineText, thrown: Fix, now: Time) {
  bottle = Bottle { author: ship, number: state.bottles.size(), stage: :drifting(thrown) }
  state.bottles.insert(id, bottle)
  state.readers.insert((ship, id), :author)
  state.voyages.insert((id, 0), Voyage { ship, thrown })
  state.lines.insert((id, 0), Line { text: note, written: now })
  advance(edit state, id, now)
}

// Does whatever has come due for this bottle.
pub fn advance(edit state: State, id: Str, now: Time) {
  var bottle = state.bottle(id)
  for _ in 0..max_watches_per_change {
    :drifting(reached) = bottle.stage else break
    if reached.at > now { break }
    match currents.drift(state.sea().seed, bottle.number, reached) {
      :ashore(coast) => bottle.stage = :stranded(reached, coast)
      :afloat(leg) => {
        state.paths.insert((id, bottle.voyage, leg.start.at), leg)
        bottle.stage = :drifting(leg.end)
      }
    }
  }

  state.bottles.put(id, bottle)
}
