// That no reply gives away a lead or a track.
import server/scenarios { TestClient, anonymous, move_clock }
import server/two_worlds
import ../globe { day, hour, minute }
import ../main { with_server, with_settings }
import ./helpers {
  address_of, adrift_on_date_line, drop, find_and_sail_away, log_in, now, pass, pass_by,
  report_drop, sighted_at, sign_up, throw, upload,
}

// The next tests call every route in two worlds that differ in a ship's uploads, and the outsiders
// have to be sent the same bytes in both. two_worlds can't make up a throw, so the scenes send one.
fn throws_by(ships: [TestClient], bottle: Str) -> List<Int> {
  ships.map(ship => throw(ship, bottle).status())
}

test "nobody else can tell which ship leads, up to the last seconds of its grace period"
    with scenarios {
  set_time_limit(5m)
  two_worlds.run(with_server, worlds => {
    (ann, bo, cy, di) = (sign_up("ann"), sign_up("bo"), sign_up("cy"), sign_up("di"))
    (bottle, dropped) = adrift_on_date_line(ann)
    at = dropped + 30 * minute
    outsiders = [ann, di, log_in("mod"), anonymous()]
    _ = worlds.secretly_either(bo, outsiders, () => pass_by(bo, at), () => pass_by(cy, at))

    expect pass_by(di, at + minute).int_at("sightings") == 0
    pass(at + 7 * day - now() - minute)
    expect ann.get(bottle).text_at("status") == "sighted"
    expect throws_by(outsiders, bottle) == [409, 404, 404, 401]
  })
}

test "a sighting, a find or washing overboard shows nothing more of the ship's track"
    with scenarios {
  set_time_limit(5m)
  (days, status) = each((0, "sighted"), (7, "found"), (8, "drifting"))
  two_worlds.run(
    scene => with_settings(["KEEP=12h"], scene),
    worlds => {
      (ann, bo, cy) = (sign_up("ann"), sign_up("bo"), sign_up("cy"))
      (bottle, dropped) = adrift_on_date_line(ann)
      at = dropped + 30 * minute
      outsiders = [ann, cy, log_in("mod"), anonymous()]

      // Bo comes in reach at the same second, but from another side, at another distance.
      _ = worlds.secretly_either(
        owner: bo,
        outsiders,
        () => upload(bo, [(at, 0.0, -179.99)]),
        () => upload(bo, [(at - 9 * day, 5.0, 170.0), (at, 0.2, 179.9), (now(), 0.3, 179.8)]),
      )

      for _ in 0..days { pass(day) }
      expect ann.get(bottle).text_at("status") == status
      expect throws_by(outsiders, bottle) == [409, 404, 404, 401]
    },
  )
}

test "nobody else can tell of a track that passes no bottle first" with scenarios {
  set_time_limit(5m)
  two_worlds.run(with_server, worlds => {
    (ann, bo, cy, t) = (sign_up("ann"), sign_up("bo"), sign_up("cy"), now() - 2 * day)
    bottle = report_drop(ann, t)
    _ = upload(cy, [(t + 10 * minute, 0.0, -140.0)])  // No later fix takes this passing away.
    _ = upload(ann, [(t + 20 * minute, 1.9, -140.0)])
    drifting = address_of(drop(ann, t + 20 * minute))
    outsiders = [ann, cy, log_in("mod"), anonymous()]

    // Bo goes between the bottles, replaces that leg, and then passes one of them behind Cy.
    _ = worlds.secretly(owner: bo, outsiders, () => {
      _ = upload(bo, [(t - hour, 1.0, -140.0), (t + 2 * hour, 1.0, -140.5)])
      upload(bo, [(t + hour, 1.2, -140.2), (t + 5 * hour, 0.0, -140.0)])
    })

    expect sighted_at(cy).size == 1 and ann.get(drifting).text_at("status") == "drifting"
    expect throws_by(outsiders, bottle) == [409, 404, 404, 401]
    worlds.also_get(["/track?limit=1", "/sightings?limit=1", "/bottles?limit=1"])
  })
}

// One change compares a bottle with only so many legs, and leaves the rest of its drift for later.
test "the reply to a drop or a throw doesn't show how many ships were nearby" with scenarios {
  set_time_limit(5m)
  var replies = List<(Text, Text)>()
  for crowd in [0, 4] {
    with_server(() => {
      (ann, bo) = (sign_up("ann"), sign_up("bo"))
      bottle = find_and_sail_away(ann, bo)
      move_clock(Duration.from_seconds(day - now() % day))
      pass(5 * day)
      t = now() - 4 * day
      for (ship, lat) in [(ann, 0.9), (bo, 0.2)] { _ = upload(ship, [(t, lat, -139.1)]) }
      for n in 0..crowd {
        moored = List.filled_by(5_000, i => (t + i * minute, 1.9, -139.9))
        expect upload(sign_up("near{n}"), moored).int_at("added") == 5_000
      }

      shown = [drop(ann), throw(bo, bottle)].map(
        reply => "{reply.text_at("status")} {reply.json_at("position")}"
      )
      replies.push((shown[0], shown[1]))
    })
  }

  expect replies[0] == replies[1] and replies[0].0.contains(`"lat":0.9,"lon":-139.1`)
}
