// The terms that tracks.stet's claims use, and the lemmas behind them.
part of tracks

spec fn has_ends_of(legs: [Leg], replaced: Leg) -> Bool {
  (any leg in legs { leg.start == replaced.start })
    and (any leg in legs { leg.end == replaced.end })
}

spec fn is_added(before: State, after: State, key: TrackKey, ship: Str, now: Time) -> Bool {
  key.0 == ship
    and before.tracks.row(key) is none
    and after.tracks.row(key) is some(track)
    and track == TrackLeg { leg: track.leg, received: now }
}

// The ship has only gained legs, and had some of those in `replaced` put on record.
pub spec fn is_refined(before: State, after: State, ship: Str, replaced: [Leg], now: Time) -> Bool {
  after.tracks.has_same_origin(before.tracks)
    and after.replaced_tracks.has_same_origin(before.replaced_tracks)
    and every key: TrackKey {
      if before.tracks.row(key) is some(track) and after.tracks.row(key) is none {
        key.0 == ship
          and replaced.has(track.leg)
          and before.replaced_tracks.row(key) is none
          and after.replaced_tracks.row(key) == some(TrackLeg { ..track, replaced: now })
      } else {
        after.replaced_tracks.row(key) == before.replaced_tracks.row(key)
          and (after.tracks.row(key) == before.tracks.row(key)
            or is_added(before, after, key, ship, now))
      }
    }
}

// The ship has only gained legs, and none that was ever replaced.
spec fn is_extended(before: State, after: State, ship: Str, now: Time) -> Bool {
  after.tracks.has_same_origin(before.tracks) and every key: TrackKey {
    after.tracks.row(key) == before.tracks.row(key)
      or (is_added(before, after, key, ship, now) and before.replaced_tracks.row(key) is none)
  }
}

// Each of these was one of the ship's legs, and is now only on record.
pub spec fn are_replaced(before: State, after: State, ship: Str, legs: [Leg]) -> Bool {
  every leg in legs {
    before.tracks.row(key_of(ship, leg))?.leg == some(leg)
      and after.tracks.row(key_of(ship, leg)) is none
      and after.replaced_tracks.row(key_of(ship, leg)) is not none
  }
}

pub spec fn are_received(state: State, ship: Str, legs: [Leg], now: Time) -> Bool {
  every leg in legs {
    state.tracks.row(key_of(ship, leg)) == some(TrackLeg { leg, received: now })
  }
}

// A lead that was real still is, unless it's in doubt.
pub spec fn only_doubts_leads(
  before: State,
  after: State,
  ship: Str,
  replaced: [Leg],
  now: Time,
) -> Bool {
  every id: Text {
    bottle = before.bottles.row(id)
    if has_real_lead(before, id, bottle) {
      has_real_lead(after, id, bottle)
        or (bottle?.stage is some(:sighted(lead)) and is_in_doubt(lead, ship, replaced, now))
    }
  }
}

proof fn passing_stays(
  before: State,
  after: State,
  ship: Str,
  replaced: [Leg],
  now: Time,
  drifted: Leg,
  lead: Passing,
) {
  require is_refined(before, after, ship, replaced, now) and after.chosen_sea == before.chosen_sea
  claim if was_sailed(before, drifted, lead) and not is_in_doubt(lead, ship, replaced, now) {
    was_sailed(after, drifted, lead)
  }

  // A leg that's replaced after the grace period gives the same passing from the record.
  prove every key: TrackKey {
    if before.tracks.row(key) is some(track)
        and gives(before, track, drifted, lead)
        and now > lead.grace_ends {
      gives(after, TrackLeg { ..track, replaced: now }, drifted, lead)
    }
  }
}

proof fn real_leads_stay(before: State, after: State, ship: Str, replaced: [Leg], now: Time) {
  require is_refined(before, after, ship, replaced, now)
  require after.chosen_sea == before.chosen_sea and identical(after.paths, before.paths)
  claim only_doubts_leads(before, after, ship, replaced, now)

  prove every drifted: Leg {
    every lead: Passing {
      if was_sailed(before, drifted, lead) and not is_in_doubt(lead, ship, replaced, now) {
        was_sailed(after, drifted, lead)
      }
    }
  } by {
    passing_stays(before, after, ship, replaced, now, drifted, lead)
  }
}
