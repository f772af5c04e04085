// Where a bottle has been. Its saved path runs ahead of the clock, and is cut short here.
import ./access { Readable }
import ./globe { Fix, Time, Waypoint }
import ./state { State }

pub fn route(state: State, readable: Readable, now: Time) -> List<Waypoint> {
  var points = List<Waypoint>()
  for voyage in 0..=readable.bottle.voyage {
    last = end_of(state, readable, voyage, now)
    thrown = state.voyage(readable.id, voyage).thrown
    points.push(Waypoint { fix: thrown, is_joined: false })
    for leg in state.paths.all().under((readable.id, voyage)).values() {
      if leg.end.at < last.at { points.push(Waypoint { fix: leg.end, is_joined: true }) }
    }

    if last.at > thrown.at { points.push(Waypoint { fix: last, is_joined: true }) }
  }

  points
}

// The last fix of a voyage, which for one that's under way is where the bottle is now.
pub fn end_of(state: State, readable: Readable, voyage: Int, now: Time) -> Fix {
  if state.finds.get((readable.id, voyage)) is some(find) { return find.fix }

  match readable.bottle.stage {
    :drifting(_) => fix_by(state, readable.id, voyage, now)
    :stranded(fix, _) | :sunk(fix) => fix
    :sighted(passing) | :held(passing) => passing.fix
  }
}

// Where a voyage was at that time, or as near to that time as its path goes.
fn fix_by(state: State, id: Str, voyage: Int, time: Time) -> Fix {
  leg = state.drift_before(id, voyage, time) else return state.voyage(id, voyage).thrown
  at = min(time, leg.end.at)
  Fix { at, place: leg.place_at(at) }
}
