// The terms that sea.stet's claims use, and the lemmas behind them.
part of sea

// No bottle has come or gone, and each has only drifted or been passed.
spec fn have_only_drifted(before: State, after: State) -> Bool {
  after.bottles.has_same_origin(before.bottles) and every id: Text {
    match before.bottles.row(id) {
      none => after.bottles.row(id) is none
      some(was) => after.bottles.row(id) is some(bottle) and was.may_drift_to(bottle)
    }
  }
}

spec fn paths_only_grow(before: State, after: State) -> Bool {
  after.paths.has_same_origin(before.paths)
    and after.strandings.has_same_origin(before.strandings)
    and every key: PathKey {
      (before.paths.row(key) is none or after.paths.row(key) == before.paths.row(key))
        and (before.strandings.row(key) is none
          or after.strandings.row(key) == before.strandings.row(key))
    }
}

// As `have_only_drifted`, but a bottle may first have lost a lead that was in doubt.
spec fn have_followed(before: State, after: State, ship: Str, replaced: [Leg], now: Time) -> Bool {
  after.bottles.has_same_origin(before.bottles) and every id: Text {
    match before.bottles.row(id) {
      none => after.bottles.row(id) is none
      some(was) => after.bottles.row(id) is some(bottle)
        and if was.stage is :sighted(lead) and is_in_doubt(lead, ship, replaced, now) {
          bottle == was or Bottle { ..was, stage: :drifting(lead.fix) }.may_drift_to(bottle)
        } else {
          was.may_drift_to(bottle)
        }
    }
  }
}

// Each lead that was real, or else in doubt, is now real or gone.
spec fn mends_leads(before: State, after: State, ship: Str, replaced: [Leg], now: Time) -> Bool {
  every id: Text {
    was = before.bottles.row(id)
    if has_real_lead(before, id, was) or has_doubtful_lead(was, ship, replaced, now) {
      has_real_lead(after, id, after.bottles.row(id))
    }
  }
}

proof fn ends_are_in_order(legs: [Leg]) {
  require every i in 1..legs.size { legs[i - 1].end.at <= legs[i].start.at }
  claim every j in 0..legs.size {
    every i in 0..j { legs[i].end.at <= legs[j].start.at }
  }

  if legs.size > 1 { ends_are_in_order(legs[..legs.size - 1]) }
}

spec fn has_doubtful_lead(bottle: Bottle?, ship: Str, replaced: [Leg], now: Time) -> Bool {
  bottle?.stage is some(:sighted(lead)) and is_in_doubt(lead, ship, replaced, now)
}

// Each bottle is as it was, unless its lead was in doubt and it's now drifting.
spec fn have_withdrawn(before: State, after: State, ship: Str, replaced: [Leg], now: Time) -> Bool {
  after.bottles.has_same_origin(before.bottles) and every id: Text {
    after.bottles.row(id) == before.bottles.row(id)
      or (before.bottles.row(id) is some(was)
        and has_doubtful_lead(was, ship, replaced, now)
        and after.bottles.row(id) is some(bottle)
        and bottle.stage is :drifting(_)
        and bottle == Bottle { ..was, stage: bottle.stage })
  }
}

spec fn are_saved(state: State, ship: Str, nearby: [TrackLeg]) -> Bool {
  every track in nearby {
    state.tracks.row(tracks.key_of(ship, track.leg)) == some(track)
  }
}
