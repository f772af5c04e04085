// What the saved tracks say, in terms for proofs. `State.rules` has these proved of every change.
// They range over whole tables, so they're never run.
import ./globe { Fix, Time }
import ./state { State }

// The ship, and the leg's start and end.
pub type TrackKey = (Text, Int, Int)

// Whether the fix is at either end of one of the ship's legs.
pub spec fn is_on_track(state: State, ship: Str, fix: Fix) -> Bool {
  any key: TrackKey {
    key.0 == ship
      and state.tracks.row(key) is some(track)
      and (track.leg.start == fix or track.leg.end == fix)
  }
}

pub spec fn fixes_stay(before: State, after: State) -> Bool {
  every key: TrackKey {
    if before.tracks.row(key) is some(track) {
      is_on_track(after, key.0, track.leg.start) and is_on_track(after, key.0, track.leg.end)
    }
  }
}

// Whether the change replaced a leg that said where the ship was at this time.
pub spec fn replaces_leg_at(before: State, after: State, ship: Str, at: Time) -> Bool {
  any key: TrackKey {
    key.0 == ship
      and before.tracks.row(key) is some(track)
      and track.leg.start.at <= at <= track.leg.end.at
      and after.tracks.row(key) is none
  }
}

pub spec fn leads_stay(before: State, after: State) -> Bool {
  every id: Text {
    if before.bottles.row(id) is some(was)
        and after.bottles.row(id) is some(bottle)
        and was.lead_given_up(bottle) is some(lead) {
      replaces_leg_at(before, after, lead.ship, lead.fix.at)
    }
  }
}
