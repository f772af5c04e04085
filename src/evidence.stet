// What the saved tracks say, in terms for proofs. `State.rules` has these proved of every change.
// They range over whole tables, so they're never run.
import ./bottle { Bottle }
import ./globe { Fix, Leg, Time }
import ./passing { Passing, TrackLeg, first_passing }
import ./state { PathKey, State, TrackKey }

// Whether the fix is at either end of one of the ship's legs.
pub spec fn is_on_track(state: State, ship: Str, fix: Fix) -> Bool {
  any key: TrackKey {
    key.0 == ship
      and state.tracks.row(key) is some(track)
      and (track.leg.start == fix or track.leg.end == fix)
  }
}

pub spec fn fixes_stay(before: State, after: State) -> Bool {
  every key: TrackKey {
    if before.tracks.row(key) is some(track) {
      is_on_track(after, key.0, track.leg.start) and is_on_track(after, key.0, track.leg.end)
    }
  }
}

// Whether the change replaced a leg that said where the ship was at this time.
pub spec fn replaces_leg_at(before: State, after: State, ship: Str, at: Time) -> Bool {
  any key: TrackKey {
    key.0 == ship
      and before.tracks.row(key) is some(track)
      and track.leg.start.at <= at <= track.leg.end.at
      and after.tracks.row(key) is none
  }
}

pub spec fn leads_stay(before: State, after: State) -> Bool {
  every id: Text {
    if before.bottles.row(id) is some(was)
        and after.bottles.row(id) is some(bottle)
        and was.lead_given_up(bottle) is some(lead) {
      replaces_leg_at(before, after, lead.ship, lead.fix.at)
    }
  }
}

// Whether this leg of a track gives just that passing, of a bottle that drifted so.
pub spec fn gives(state: State, track: TrackLeg?, drifted: Leg, passing: Passing) -> Bool {
  track is some(sailed)
    and state.chosen_sea is some(sea)
    and first_passing(drifted, passing.ship, sailed, sea.grace) returns _
    and first_passing(drifted, passing.ship, sailed, sea.grace) == some(passing)
}

pub spec fn was_sailed(state: State, drifted: Leg, passing: Passing) -> Bool {
  any key: TrackKey {
    key.0 == passing.ship
      and (gives(state, state.tracks.row(key), drifted, passing)
        or gives(state, state.replaced_tracks.row(key), drifted, passing))
  }
}

// If a ship leads for the bottle, it passed a saved leg of the voyage that the bottle is on.
pub spec fn has_real_lead(state: State, id: Str, bottle: Bottle?) -> Bool {
  if bottle is some(row) and row.stage is :sighted(lead) {
    any key: PathKey {
      key.0 == id
        and key.1 == row.voyage
        and state.paths.row(key) is some(drifted)
        and was_sailed(state, drifted, lead)
    }
  } else {
    true
  }
}

pub spec fn leads_are_real(before: State, after: State) -> Bool {
  every id: Text {
    if has_real_lead(before, id, before.bottles.row(id)) {
      has_real_lead(after, id, after.bottles.row(id))
    }
  }
}

// Whether a lead has to be worked out again, now that the ship has replaced these legs.
pub spec fn is_in_doubt(lead: Passing, ship: Str, replaced: [Leg], now: Time) -> Bool {
  lead.ship == ship and now <= lead.grace_ends and any leg in replaced { leg.covers(lead.fix.at) }
}
