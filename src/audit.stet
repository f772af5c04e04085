// Checks a find against the saved tracks as it's confirmed, since that can't be undone. The sea
// keeps a lead up to date a step at a time, and this starts again from the tables. A proof can't do
// this job, since it doesn't know which rows an index on disk finds.
import ./bottle { Bottle }
import ./passing { Passing, first_passing }
import ./state { State }
import ./zones

// Other changes wait for this, so it only goes so far back along the bottle's path. That's over a
// year in a quiet sea. Work is counted in zones and legs of tracks.
const max_work_per_find = 10_000

// Whether a ship that could have found the bottle has a better passing than `find`.
pub fn is_beaten(state: State, id: Str, bottle: Bottle, find: Passing) -> Bool {
  grace = state.sea().grace
  path = state.paths.all().under((id, bottle.voyage)).through((id, bottle.voyage, find.fix.at))
  var work = 0
  for row in path.reversed() {
    drifted = row.value()
    for zone in zones.in_reach_of(drifted) {
      nearby = state.tracks_in(zone)
      work += 1 + nearby.size
      for ((ship, _, _), track) in nearby {
        rival = first_passing(drifted, ship, track, grace) else continue
        if ship != bottle.thrower and rival.beats(find) { return true }
      }
    }

    if work >= max_work_per_find { break }
  }

  false
}
