// Dropping a bottle, and following it as it drifts, strands and refloats.
import json
import server/scenarios { TestClient, kill, move_clock, start, wait }
import ../globe { day, hour, minute }
import ../main { with_server, with_settings }
import ../wire { MapPoint, Position }
import ./helpers {
  drop, find_and_sail_away, fix_in, log_in, now, pass, pass_by, points_of, report_drop, sighted_at,
  sign_up, sink, stamp, throw, upload,
}

test "a bottle is dropped from its ship's track, and not on land" with scenarios {
  with_server(() => {
    (ann, time) = (sign_up("ann"), now())
    expect drop(ann).contains("no_track")
    _ = upload(ann, [(time - 4 * hour, 0.0, 179.5), (time, 0.0, -179.5), (time - day, 48.9, 2.3)])
    expect drop(ann, time - 5 * hour).contains("no_track")
    expect drop(ann, time + hour).contains("no_track")
    expect drop(ann, time - day).contains("on_land")
    expect drop(ann, note: " ").status() == 400

    id = drop(ann, time - hour).text_at("id")
    expect ann.get("/bottles/{id}").json_at("voyages.0.thrown.lon") == "-179.75"
  })
}

test "a bottle is dropped at the time of a fix that was skipped for a later one" with scenarios {
  with_server(() => {
    (ann, time) = (sign_up("ann"), now() - hour)
    _ = upload(ann, [(time + 30, 0.0, -140.0)])
    expect upload(ann, [(time, 0.0, -140.0)]).int_at("skipped") == 1
    dropped = drop(ann, time)
    expect dropped.status() == 201 and dropped.text_at("position.at") == stamp(time)
  })
}

test "a bottle drifts while the server is down, and only its author can follow it" with scenarios {
  with_server(() => {
    (ann, bo) = (sign_up("ann"), sign_up("bo"))
    bottle = report_drop(ann, now())
    expect ann.get(bottle).text_at("voyages.0.line") == "Ahoy there"
    expect ann.get(bottle).text_at("voyages.0.ship") == "ann"
    expect bo.get(bottle).status() == 404 and bo.get("/bottles").int_at("bottles.size") == 0

    kill()
    move_clock(480h)
    start([])
    wait(5s)
    listed = ann.get("/bottles")
    expect listed.text_at("bottles.0.status") == "drifting"
    expect listed.text_at("bottles.0.position.at") == stamp(now())
    expect listed.json_at("bottles.0.position.lon").to_float() is some(lon) and lon < -141.0
  })
}

test "a path ends at each find, and begins again at the throw" with scenarios {
  with_server(() => {
    (ann, bo) = (sign_up("ann"), sign_up("bo"))
    bottle = find_and_sail_away(ann, bo)
    _ = throw(bo, bottle)
    pass(hour)
    points = points_of(ann.get("{bottle}/path"))
    expect points.map(point => point.joined) == [false, true, false, true]
    expect "{points[1].at}" == ann.get(bottle).text_at("voyages.0.found.position.at")
    expect points[2].lon == -20.0
    expect ann.get("{bottle}/chart").header("content-type").starts_with("image/svg+xml")
  })
}

test "at any stage, a bottle is at the end of an unbroken path, and sinks there" with scenarios {
  status = each("drifting", "stranded", "sighted", "found")
  with_server(() => {
    (ann, bo) = (sign_up("ann"), sign_up("bo"))
    bottle = if status == "stranded" {
      report_drop(ann, now(), -46.0, -77.0)
    } else {
      report_drop(ann, now(), 0.0, 180.0)
    }

    pass(hour)
    if status is "sighted" | "found" { _ = pass_by(bo, now()) }
    pass(match status {
      "stranded" => 40 * day  // It strands after 32.
      "found" => 30 * day
      else => day
    })

    moderator = log_in("mod")
    (story, points) = (moderator.get(bottle), points_of(moderator.get("{bottle}/path")))
    expect story.text_at("status") == status and points.size > 1
    for i in 1..points.size {
      (a, b) = (points[i - 1], points[i])
      expect b.joined and (b.map_lon - a.map_lon).hypot(b.lat - a.lat) < 0.5
    }

    MapPoint { at, lat, lon, .. } = points[points.size - 1]
    expect json.decode<Position>(story.json_at("position")) == Position { at, lat, lon }

    expect sink(moderator, bottle).status() == 204
    pass(20 * day)
    sunk = moderator.get(bottle)
    expect sunk.text_at("status") == "sunk"
      and sunk.json_at("position") == story.json_at("position")
    expect sunk.int_at("voyages.0.strandings.size") == if status == "stranded" { 1 } else { 0 }
    expect points_of(moderator.get("{bottle}/path")) == points
  })
}

test "a bottle that was dropped off a lee shore months ago has stranded" with scenarios {
  with_server(() => {
    ann = sign_up("ann")
    bottle = report_drop(ann, now() - 300 * day, -46.0, -77.0)
    wait(5s)
    expect ann.get(bottle).text_at("voyages.0.strandings.0.coast") == "South America"
  })
}

// The address of a bottle that has drifted for so many days from a lee shore in Chile.
fn adrift_off_chile(tern: TestClient, days: Int) -> Text {
  bottle = report_drop(tern, now() / hour * hour - days * day, -46.0, -77.0)
  wait(5s)
  bottle
}

fn path_of(reader: TestClient, bottle: Str) -> List<(Int, F64, F64)> {
  points_of(reader.get("{bottle}/path")).map(it => (it.at.moment().seconds(), it.lat, it.lon))
}

test "a bottle lies ashore for 14 days, and the tide then carries it off" with scenarios {
  with_settings(["GRACE=2160h"], () => {
    tern = sign_up("Tern")
    bottle = adrift_off_chile(tern, days: 60)
    story = tern.get(bottle)
    (s, lat, lon) = fix_in(story, "voyages.0.strandings.0.position")
    expect story.text_at("voyages.0.strandings.0.coast") == "South America" and s < now() - 40 * day
    expect story.int_at("voyages.size") == 1 and story.text_at("status") == "drifting"
    expect not story.contains("refloats_at")

    onward = path_of(tern, bottle).filter(point => point.0 >= s)
    expect onward[..2] == [(s, lat, lon), (s + 14 * day, lat, lon)]
    expect onward[onward.size - 1].0 == now() and onward[2].2 < lon
    for i in 2..onward.size {
      (a, b) = (onward[i - 1], onward[i])
      miles = 60.0 * (b.1 - a.1).hypot((b.2 - a.2) * a.1.to_radians().cos())
      expect miles <= 3.0 * F64(b.0 - a.0) / F64(hour)
    }

    expect points_of(tern.get("{bottle}/path")).count(point => not point.joined) == 1

    other = adrift_off_chile(tern, days: 12)
    stranded = fix_in(tern.get(other), "position")
    pass(stranded.0 + 5 * day - now())
    ashore = tern.get(other)
    expect ashore.text_at("status") == "stranded" and ashore.text_at("coast") == "South America"
    expect ashore.text_at("refloats_at") == stamp(now() + 9 * day)
    expect fix_in(ashore, "position") == stranded and path_of(tern, other).last() == some(stranded)
    expect fix_in(ashore, "voyages.0.strandings.0.position") == stranded

    // A ship that lies beside it has it in the second that it refloats.
    petrel = sign_up("Petrel")
    pass(9 * day - 2)
    beside = [-hour, minute].map(after => (now() + after, stranded.1, stranded.2))
    expect upload(petrel, beside).int_at("sightings") == 0
    expect tern.get(other).text_at("status") == "stranded"
    wait(3s)
    expect sighted_at(petrel) == [stranded.0 + 14 * day]
  })
}

test "a bottle isn't passed while it's ashore, and a passing from before beats one from after"
    with scenarios {
  is_skua_first = each(false, true)
  with_settings(["GRACE=2160h"], () => {
    (tern, petrel, skua) = (sign_up("Tern"), sign_up("Petrel"), sign_up("Skua"))
    bottle = adrift_off_chile(tern, days: 60)
    (s, lat, lon) = fix_in(tern.get(bottle), "voyages.0.strandings.0.position")
    path = path_of(tern, bottle)
    if is_skua_first { _ = upload(skua, [path[10]]) }

    daily = List.filled_by(14, days => (s + max(hour, days * day), lat, lon))
    expect upload(petrel, daily).int_at("sightings") == 0
    _ = upload(petrel, [14, 15].map(days => (s + days * day, lat, lon)))
    if not is_skua_first {
      expect sighted_at(petrel) == [s + 14 * day]
      expect tern.get(bottle).text_at("status") == "sighted"
      expect tern.get(bottle).int_at("voyages.0.strandings.size") == 1
      expect path_of(tern, bottle).last_items(2) == [(s, lat, lon), (s + 14 * day, lat, lon)]
      _ = upload(skua, [path[10]])
    }

    expect path[10].0 < s and sighted_at(skua) == [path[10].0] and sighted_at(petrel).is_empty()
    for status in ["sighted", "found"] {
      reader = log_in("Tern")
      story = reader.get(bottle)
      expect story.text_at("status") == status and story.json_at("voyages.0.strandings") == "[]"
      expect path_of(reader, bottle) == path[..11]
      pass(40 * day)
    }
  })
}
