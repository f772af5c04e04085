// Whether a bottle may be dropped or thrown, and which refusal comes first if not.
import ./bottle { Bottle }
import ./coasts
import ./globe { Fix, Time }

pub type Refusal = no_track | on_land | not_holding | too_early

spec fn is_at_sea(on_track: Fix?) -> Bool {
  on_track is some(fix) and coasts.land_at(fix.place) is none
}

// `on_track` is where the ship was at the time that its crew give, if its track says.
pub fn in_open_water(on_track: Fix?) -> Fix fails Refusal {
  fix = on_track else fail :no_track
  if coasts.land_at(fix.place) is not none { fail :on_land }
  fix
}

// Returns where the bottle goes in. `has_washed_off` is whether it has ever washed off this ship.
pub fn admit_throw(
  bottle: Bottle,
  ship: Str,
  has_washed_off: Bool,
  on_track: Fix?,
  now: Time,
) -> Fix fails Refusal {
  claim succeeds
    == (is_at_sea(on_track)
      and bottle.stage is :held(find)
      and find.ship == ship
      and on_track is some(fix)
      and fix.at > find.grace_ends
      and not (bottle.keep_until is some(until) and now >= until))
  claim if succeeds { on_track == some(result) }
  claim if bottle.keep_until is some(until) and now >= until {
    if has_washed_off or is_at_sea(on_track) { fails :not_holding }
  }

  own_find = bottle.find_held_by(ship, now)

  // A ship that kept it too long is told so whatever time it gives. Any other hears first of what's
  // wrong with its position.
  if own_find is none and has_washed_off { fail :not_holding }
  thrown = in_open_water(on_track)
  find = own_find else fail :not_holding

  // A crew can't throw a bottle back at a time when it wasn't yet theirs.
  if thrown.at <= find.grace_ends { fail :too_early }
  thrown
}
