// What a fix from between two earlier ones does to a sighting, or to a drop.
import tasks
import server/scenarios { wait }
import ../globe { day, degrees, hour, minute }
import ../main { with_server }
import ./helpers {
  drop, free_legs, free_position, now, pass, points_of, receipt, report_drop, sighted_at, sign_up,
  upload,
}

// These tracks are near the bottle from `report_drop(ship, t)`. The Vee dips down to it, though
// the line between its ends stays far from it.
fn vee_ends(t: Int) -> List<(Int, F64, F64)> {
  [(t - 9 * hour, 2.0, -142.0), (t + 15 * hour, 2.0, -138.0)]
}

fn vee_middle(t: Int) -> List<(Int, F64, F64)> { [(t + 3 * hour, 0.0, -140.0)] }

// The Hat goes around the bottle, though the line between its ends runs over it.
fn hat_ends(t: Int) -> List<(Int, F64, F64)> {
  [(t - 9 * hour, 0.0, -142.0), (t + 15 * hour, 0.0, -138.0)]
}

fn hat_middle(t: Int) -> List<(Int, F64, F64)> { [(t + 3 * hour, 2.0, -140.0)] }

// This passes the bottle after the Vee does, and after the line between the Hat's ends.
fn latecomer(t: Int) -> List<(Int, F64, F64)> { [(t + 5 * hour, 0.0, -140.0)] }

test "a fix that's sent between two joined ones can win the lead" with scenarios {
  with_server(() => {
    (bo, cy, t) = (sign_up("bo"), sign_up("cy"), now() - 2 * day)
    _ = report_drop(sign_up("ann"), t)
    _ = upload(cy, latecomer(t))
    expect receipt(upload(bo, vee_ends(t))) == (2, 0, 0) and sighted_at(cy) == [t + 5 * hour]

    expect receipt(upload(bo, vee_middle(t))) == (1, 0, 1)
    expect sighted_at(bo) is [at] and (at - t - 90 * minute).abs() < 15 * minute
    expect sighted_at(cy).is_empty() and points_of(bo.get("/track")).size == 3
    expect receipt(upload(bo, vee_middle(t))) == (0, 1, 1)
  })
}

test "a sighting is at the same second whichever fix comes last" with scenarios {
  var sightings = List<List<Int>>()
  for is_split in [false, true] {
    with_server(() => {
      (bo, t) = (sign_up("bo"), now() / hour * hour - 2 * day)
      _ = report_drop(sign_up("ann"), t)
      if is_split { _ = upload(bo, vee_ends(t)) }
      expect upload(bo, vee_ends(t) + vee_middle(t)).int_at("sightings") == 1
      sightings.push(sighted_at(bo))
    })
  }

  expect sightings[0] == sightings[1]
}

test "a lead on a line that wasn't sailed passes to the ship that was behind" with scenarios {
  with_server(() => {
    (ann, bo, cy, t) = (sign_up("ann"), sign_up("bo"), sign_up("cy"), now() - 2 * day)
    bottle = report_drop(ann, t)
    _ = upload(bo, hat_ends(t))
    expect sighted_at(bo) is [at] and (at - t - hour).abs() < 15 * minute
    expect upload(cy, latecomer(t)).int_at("sightings") == 0
    expect receipt(upload(bo, hat_middle(t))) == (1, 0, 0)
    expect sighted_at(cy) == [t + 5 * hour]

    pass(t + 7 * day + 5 * hour - now() - 1)
    expect ann.get(bottle).text_at("status") == "sighted" and bo.get(bottle).status() == 404
    wait(4s)
    expect cy.get(bottle).text_at("voyages.0.found.ship") == "cy" and bo.get(bottle).status() == 404
  })
}

test "a bottle whose only sighting goes drifts on as if it had had none" with scenarios {
  with_server(() => {
    (ann, bo, t) = (sign_up("ann"), sign_up("bo"), now() - 2 * day)
    if each(false, true) { _ = upload(bo, hat_ends(t)) }  // Then the path ends at the sighting.
    bottle = report_drop(ann, t)
    expect upload(bo, hat_ends(t)).int_at("sightings") == 1
    expect receipt(upload(bo, hat_middle(t))) == (1, 0, 0)
    expect ann.get(bottle).text_at("status") == "drifting"

    path = points_of(ann.get("{bottle}/path"))
    starts = free_legs(t, now()).map(leg => leg.start)
    expect path.map(point => (point.at.moment().seconds(), point.lat, point.lon))
      == starts.map(fix => (Int(fix.at), degrees(fix.place.lat), degrees(fix.place.lon)))
        + [free_position(t, now())]
  })
}

test "a lost lead passes to a ship that's further along the bottle's path" with scenarios {
  with_server(() => {
    (bo, di, t) = (sign_up("bo"), sign_up("di"), now() - 2 * day)
    if each(false, true) { _ = upload(bo, hat_ends(t)) }  // Then the path ends at the sighting.
    _ = report_drop(sign_up("ann"), t)
    expect upload(bo, hat_ends(t)).int_at("sightings") == 1
    expect upload(di, [free_position(t, t + 30 * hour)]).int_at("sightings") == 0
    expect receipt(upload(bo, hat_middle(t))) == (1, 0, 0)
    expect sighted_at(di) == [t + 30 * hour]
  })
}

test "a fix that's too late takes no find away, even if the drop is reported later still"
    with scenarios {
  var finds = List<Text>()
  for is_drop_late in [false, true] {
    with_server(() => {
      (ann, bo, cy) = (sign_up("ann"), sign_up("bo"), sign_up("cy"))
      t = now() / hour * hour - 2 * day
      var bottle = if is_drop_late { "" } else { report_drop(ann, t) }
      _ = upload(bo, hat_ends(t))
      _ = upload(cy, latecomer(t))
      pass(t + 7 * day + 2 * hour - now())
      if not is_drop_late { finds.push(bo.get(bottle).json_at("voyages.0.found")) }

      expect receipt(upload(bo, hat_middle(t))) == (1, 0, 0)
      expect points_of(bo.get("/track")).size == 3
      if is_drop_late { bottle = report_drop(ann, t) }
      wait(5s)
      expect ann.get(bottle).text_at("status") == "found" and sighted_at(cy).is_empty()
      finds.push(bo.get(bottle).json_at("voyages.0.found"))
    })
  }

  expect finds[0].contains(`"ship":"bo"`) and finds == [finds[0], finds[0], finds[0]]
}

test "a fix that's too late gives no passing" with scenarios {
  with_server(() => {
    (ann, bo, t) = (sign_up("ann"), sign_up("bo"), now() - 2 * day)
    bottle = report_drop(ann, t)
    _ = upload(bo, vee_ends(t))
    pass(t + 7 * day + 12 * hour - now())
    expect receipt(upload(bo, vee_middle(t))) == (1, 0, 0)
    expect ann.get(bottle).text_at("status") == "drifting"
  })
}

test "a ship that takes its lead away as others upload, whatever fails, leaves it to the next"
    with scenarios {
  set_time_limit(5m)
  with_server(() => {
    (ships, t) = (["bo", "cy", "di"].map(name => sign_up(name)), now() - 2 * day)
    _ = upload(ships[0], hat_ends(t))
    _ = report_drop(sign_up("ann"), t)
    logs = [hat_middle(t), latecomer(t), [free_position(t, t + 30 * hour)]]
    replies = simulate(() => tasks.map_index(3, i => upload(ships[i], logs[i])))
    for i, reply in replies {
      if reply.end is not :status(200) { expect upload(ships[i], logs[i]).status() == 200 }
    }

    expect ships.map(ship => sighted_at(ship)) == [[], [t + 5 * hour], []]
  })
}

test "a new drop uses the whole track, and an earlier one stays where it went in" with scenarios {
  with_server(() => {
    (bo, t) = (sign_up("bo"), now() - 20 * day)
    _ = upload(bo, hat_ends(t))
    earlier = drop(bo, t + 3 * hour).text_at("id")
    _ = upload(bo, hat_middle(t))
    later = drop(bo, t + 3 * hour).text_at("id")
    expect bo.get("/bottles/{earlier}").json_at("voyages.0.thrown.lat").to_float() == 0.0
    expect bo.get("/bottles/{later}").json_at("voyages.0.thrown.lat").to_float() == 2.0
  })
}
