// Throwing a bottle back, and when that's refused.
import tasks
import server/scenarios { wait }
import ../globe { day, hour, minute }
import ../main { with_server, with_short_keep }
import ./helpers {
  find_and_sail_away, find_and_stay_alongside, fix_in, held_ids, now, pass, pass_by, refusal,
  report_drop, sign_up, throw, upload, wait_until,
}

test "the finder adds a line and throws the bottle back, and its author can find it"
    with scenarios {
  with_server(() => {
    (ann, bo, cy) = (sign_up("ann"), sign_up("bo"), sign_up("cy"))
    bottle = find_and_sail_away(ann, bo)
    expect throw(cy, bottle).status() == 404
    expect throw(ann, bottle).contains("not_holding")
    (found_at, _, _) = fix_in(bo.get(bottle), "position")
    expect throw(bo, bottle, found_at).contains("too_early")
    expect throw(bo, bottle).text_at("status") == "drifting"

    pass(hour)
    expect upload(bo, [(now(), -30.0, -20.0)]).int_at("sightings") == 0
    expect upload(ann, [(now(), -30.0, -20.0)]).int_at("sightings") == 1
    pass(8 * day)
    story = bo.get(bottle)
    expect story.text_at("voyages.0.found.ship") == "bo" and story.text_at("voyages.1.ship") == "bo"
    expect story.text_at("voyages.1.line") == "Fair winds"
    expect story.text_at("voyages.1.found.ship") == "ann"
    expect ann.get("/bottles").int_at("bottles.size") == 1
  })
}

test "the path that a bottle never finished can't be passed on its next voyage" with scenarios {
  with_server(() => {
    (ann, bo, cy, dropped) = (sign_up("ann"), sign_up("bo"), sign_up("cy"), now())
    expect throw(bo, find_and_sail_away(ann, bo)).status() == 200
    expect pass_by(cy, dropped + 2 * hour).int_at("sightings") == 0
  })
}

test "when two of a crew throw the same bottle, only one succeeds" with scenarios {
  with_server(() => {
    (ann, bo) = (sign_up("ann"), sign_up("bo"))
    bottle = find_and_sail_away(ann, bo)
    statuses = simulate(only: [], () => tasks.map_index(2, _ => throw(bo, bottle).status()))
    expect statuses.sorted() == [200, 409]
    expect ann.get(bottle).int_at("voyages.size") == 2
  })
}

test "a throw's refusals come in order, and not_holding is first once the bottle has washed off"
    with scenarios {
  with_short_keep(() => {
    (tern, petrel, skua, t) = (sign_up("Tern"), sign_up("Petrel"), sign_up("Skua"), now())
    (before_any_fix, in_paris) = (t - day, t + 4 * minute)
    bottle = report_drop(tern, t - 2 * minute)
    _ = upload(petrel, [(t, 0.0, -140.0), (in_paris, 48.9, 2.3)])
    wait(8s)
    expect refusal(throw(petrel, bottle, before_any_fix)) == "409 no_track"
    expect refusal(throw(petrel, bottle, in_paris)) == "409 on_land"
    expect refusal(throw(petrel, bottle, t)) == "409 too_early"
    for ship in [petrel, skua] {
      expect throw(ship, bottle, t + 10, "x".repeat(501)).status() == 400
    }

    expect held_ids(petrel).map(id => "/bottles/{id}") == [bottle]

    expect refusal(throw(tern, bottle, before_any_fix)) == "409 no_track"
    expect refusal(throw(tern, bottle, t - 2 * minute)) == "409 not_holding"
    expect throw(skua, bottle).status() == 404

    // Tern isn't holding it, and this is too early for Petrel, but land comes before both.
    for ship in [tern, petrel] {
      _ = upload(ship, [(t - hour, 48.9, 2.3)])
      expect refusal(throw(ship, bottle, t - hour)) == "409 on_land"
    }

    wait(20s)
    for at in [before_any_fix, in_paris, t] {
      expect refusal(throw(petrel, bottle, at)) == "409 not_holding"
    }

    expect refusal(throw(tern, bottle, before_any_fix)) == "409 no_track"
  })
}

test "a ship that a bottle washed off gets not_holding first, until it holds the bottle again"
    with scenarios {
  with_short_keep(() => {
    (tern, petrel) = (sign_up("Tern"), sign_up("Petrel"))
    (bottle, keep_until) = find_and_stay_alongside(tern, petrel)
    wait_until(keep_until + 1)
    _ = upload(tern, [(now(), 0.0, -140.0)])
    wait(7s)
    expect throw(tern, bottle, now()).status() == 200
    expect refusal(throw(petrel, bottle, now() - day)) == "409 not_holding"

    wait(7s)
    expect refusal(throw(petrel, bottle, now() - day)) == "409 no_track"
    expect throw(petrel, bottle, now()).status() == 200
  })
}
