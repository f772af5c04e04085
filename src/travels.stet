// Where a bottle has been. Its saved path runs ahead of the clock, and is cut short here.
import ./access { Readable }
import ./currents { refloating }
import ./globe { Fix, Leg, Time, Waypoint }
import ./state { PathKey, State, Voyage, VoyageKey, washed_voyage }

// All that a route is drawn from: each voyage's throw and find, all of their legs in order, and the
// end of the latest. It's read with no loop over the disk, so that privacy.stet can compare two.
pub data Course { ends: List<(Fix, Fix?)>, path: List<(PathKey, Leg)>, latest: Fix }

// These include one that began when the bottle washed overboard, and that the sea has yet to save.
pub fn voyages(state: State, readable: Readable, now: Time) -> List<(VoyageKey, Voyage)> {
  Readable { id, bottle } = readable
  var begun = state.voyages.all().under(id).to_list()
  if washed_voyage(bottle, now) is some(washed) { begun.push(((id, bottle.voyage + 1), washed)) }
  begun
}

pub fn course(state: State, readable: Readable, now: Time) -> Course {
  Course {
    ends: voyages(state, readable, now)
      .map(((key, voyage)) => (voyage.thrown, state.finds.get(key)?.fix)),
    path: state.paths.all().under(readable.id).to_list(),
    latest: end_of(state, readable, now),
  }
}

pub fn Course.route(self) -> List<Waypoint> {
  var points = List<Waypoint>(), done = 0
  for voyage, (thrown, found) in @ends {
    last = found else @latest
    points.push(Waypoint { fix: thrown, is_joined: false })
    while @path.get(done) is some(((_, number, _), leg)) and number == voyage {
      was_ashore = points[points.size - 1].fix.at < leg.start.at
      if was_ashore and leg.start.at < last.at {
        points.push(Waypoint { fix: leg.start, is_joined: true })
      }

      if leg.end.at < last.at { points.push(Waypoint { fix: leg.end, is_joined: true }) }
      done += 1
    }

    if last.at > thrown.at { points.push(Waypoint { fix: last, is_joined: true }) }
  }

  points
}

// The last fix of the latest voyage, which for one that's under way is where the bottle is now.
pub fn end_of(state: State, readable: Readable, now: Time) -> Fix {
  if washed_voyage(readable.bottle, now) is some(washed) { return washed.thrown }

  voyage = readable.bottle.voyage
  if state.finds.get((readable.id, voyage)) is some(find) { return find.fix }

  match readable.bottle.stage {
    :drifting(_) => fix_by(state, readable.id, voyage, now)
    :stranded(fix, _) if now >= refloating(fix).at => fix_by(state, readable.id, voyage, now)
    :stranded(fix, _) | :sunk(fix) => fix
    :sighted(passing) | :held(passing) => passing.fix
  }
}

// Where a voyage was at that time, or as near to that time as its path goes.
fn fix_by(state: State, id: Str, voyage: Int, time: Time) -> Fix {
  leg = state.drift_before(id, voyage, time) else return state.voyage(id, voyage).thrown
  at = min(time, leg.end.at)
  Fix { at, place: leg.place_at(at) }
}
