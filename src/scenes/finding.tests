// Which ship gets a bottle, and when that's final.
import tasks
import server/scenarios { move_clock, power_loss, start, wait }
import ../globe { day, hour, minute }
import ../main { with_server }
import ./helpers {
  adrift_on_date_line, drop, now, pass, pass_by, sighted_at, sign_up, stamp, upload,
}

test "the earlier passing wins though it's uploaded days later, and is then final" with scenarios {
  with_server(() => {
    (ann, bo, cy, di) = (sign_up("ann"), sign_up("bo"), sign_up("cy"), sign_up("di"))
    (bottle, dropped) = adrift_on_date_line(ann)
    expect pass_by(ann, dropped + 2 * minute).int_at("sightings") == 0
    expect pass_by(bo, dropped + 30 * minute).int_at("sightings") == 1
    expect bo.get(bottle).status() == 404 and ann.get(bottle).text_at("status") == "sighted"

    pass(6 * day)
    expect pass_by(cy, dropped + 20 * minute).int_at("sightings") == 1
    expect bo.get("/sightings").int_at("sightings.size") == 0
    grace_ends = dropped + 20 * minute + 7 * day
    expect cy.get("/sightings").text_at("sightings.0.grace_ends") == stamp(grace_ends)

    pass(grace_ends - now() - 1)
    expect cy.get(bottle).status() == 404
    wait(4s)
    expect cy.get(bottle).text_at("voyages.0.line") == "Ahoy there"

    expect pass_by(di, dropped + 10 * minute).int_at("sightings") == 0
    pass(8 * day)
    expect ann.get(bottle).text_at("status") == "found"
    expect ann.get(bottle).text_at("voyages.0.found.ship") == "cy"
    expect bo.get(bottle).status() == 404 and di.get(bottle).status() == 404
  })
}

test "a track that misses the grace period finds nothing" with scenarios {
  with_server(() => {
    (ann, bo) = (sign_up("ann"), sign_up("bo"))
    (bottle, dropped) = adrift_on_date_line(ann)
    pass(7 * day)
    expect pass_by(bo, dropped + 30 * minute).int_at("sightings") == 0
    expect ann.get(bottle).text_at("status") == "drifting"
  })
}

test "a drop that's reported late is found by a track that came in time" with scenarios {
  with_server(() => {
    (ann, bo, time) = (sign_up("ann"), sign_up("bo"), now())
    _ = pass_by(bo, time)
    pass(20 * day)
    _ = upload(ann, [(time - hour, 0.0, 180.0)])
    id = drop(ann, time - hour).text_at("id")
    wait(5s)
    expect bo.get("/bottles/{id}").text_at("voyages.0.found.position.at") == stamp(time)
  })
}

test "ships that upload together, whatever fails, leave the earliest in the lead" with scenarios {
  set_time_limit(5m)
  with_server(() => {
    ships = ["bo", "cy", "di"].map(name => sign_up(name))
    (_, dropped) = adrift_on_date_line(sign_up("ann"))
    times = [30, 10, 20].map(minutes => dropped + minutes * minute)
    replies = simulate(() => tasks.map_index(3, i => pass_by(ships[i], times[i])))
    for i, reply in replies {
      if reply.end is not :status(200) { expect pass_by(ships[i], times[i]).status() == 200 }
    }

    expect ships.map(ship => ship.get("/sightings").int_at("sightings.size")) == [0, 1, 0]
  })
}

test "whatever fails as a find is confirmed, it's confirmed once and kept" with scenarios {
  set_time_limit(5m)
  with_server(() => {
    (ann, bo) = (sign_up("ann"), sign_up("bo"))
    (bottle, dropped) = adrift_on_date_line(ann)
    _ = pass_by(bo, dropped + 30 * minute)
    simulate(() => pass(7 * day))
    wait(2m)
    expect bo.get(bottle).text_at("voyages.0.found.ship") == "bo"

    // A clock that's set back reopens the grace period, but not the find.
    power_loss()
    move_clock(-72h)
    start([])
    expect pass_by(sign_up("cy"), dropped + 10 * minute).int_at("sightings") == 0
    wait(5s)
    expect ann.get(bottle).text_at("voyages.0.found.ship") == "bo"
  })
}

// A leg that's read into memory and then isn't saved mustn't be counted in place of a later one.
test "a drop that's lost with another ship's fix, whatever fails, hides no later track"
    with scenarios {
  set_time_limit(5m)
  with_server(() => {
    (ann, bo, cy, t) = (sign_up("ann"), sign_up("bo"), sign_up("cy"), now() / day * day - day)
    _ = upload(ann, [(t, 0.9, -141.0)])
    _ = simulate(() => tasks.all(() => upload(bo, [(t, 1.9, -141.0)]), () => drop(ann, t)))
    wait(2m)
    expect upload(cy, [(t + hour, 0.9, -141.0)]).status() == 200
    expect drop(ann, t).status() == 201
    expect sighted_at(cy) == List.filled(ann.get("/bottles").int_at("bottles.size"), t + hour)
  })
}
