// Plays generated contests for one bottle, and compares the find with a model of the spec's rule.
import ./globe { Place, day, degree, hour }
import ./state { Sea }
import ./tracks

const dropped = Fix { at: 1_798_762_600, place: Place { lat: 0, lon: -179_800_000 } }
const grace = 2 * day

type Hours = Int where 0 <= it <= 72

// A ship reports one fix, `after` the drop. It's either right on the bottle, or 30 miles north.
data Entry { after: Hours, delay: Hours, misses: Bool }

// Where the bottle would be if nobody found it. It crosses the date line on its first day.
fn free_place(at: Time) -> Place {
  var fix = dropped
  loop {
    :afloat(leg) = currents.drift(1, 0, fix) else panic("it's far from land")
    if at <= leg.end.at { return leg.place_at(at) }
    fix = leg.end
  }
}

fn catch_up(edit state: State, now: Time) {
  while state.bottles.get("b") is some(bottle) and bottle.due() is some(due) and due <= now {
    advance(edit state, "b", now)
  }
}

// "A bottle goes to the earliest passing ship among tracks received within the grace period."
fn model_winner(entries: [Entry]) -> (Int, Int)? {
  var best: (Int, Int)? = none
  for ship, entry in entries {
    if entry.misses or entry.delay * hour > grace { continue }
    if not (best is some((after, _)) and after <= entry.after) { best = (entry.after, ship) }
  }

  best
}

expect free_place(dropped.at + day).lon > 0

test "the find is the model's, whenever the uploads, the drop and the sea's work come" (
  entries: [Entry; 5],
  drop_delay: Hours,
  work_every: Hours,
) {
  var state = State { chosen_sea: Sea { seed: 1, grace } }
  var first_seen: passing.Passing? = none
  for hours in 0..=145 {
    now = dropped.at + hours * hour
    if hours % (work_every + 1) == 0 { catch_up(edit state, now) }
    if hours == drop_delay { drop_bottle(edit state, "b", "ann", "Ahoy", dropped, now) }

    // Ties go to the lower id, so the higher ones upload first.
    for ship, entry in reverse entries {
      if entry.after + entry.delay != hours { continue }
      at = dropped.at + entry.after * hour
      var place = free_place(at)
      if entry.misses { place.lat += degree / 2 }
      added = tracks.add_fixes(edit state, "{ship}", [Fix { at, place }], now)
      look_for_bottles(edit state, "{ship}", added.legs, now)
    }

    if first_seen is none { first_seen = state.finds.get(("b", 0)) }
    expect state.finds.get(("b", 0)) == first_seen
  }

  catch_up(edit state, dropped.at + 146 * hour)
  expect state.finds.get(("b", 0)).map(find => (find.fix.at, find.ship))
    == model_winner(entries).map(((after, ship)) => (dropped.at + after * hour, "{ship}"))
}
