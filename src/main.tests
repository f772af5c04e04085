// These tests run the real server on a simulated network, disk and clock.
import json
import time
import server/scenarios {
  Reply, TestClient, anonymous, as_user, checkpoint, kill, move_clock, start, wait,
}
import ./globe { day, hour, minute }

fn with_server(scene: fn()) { scenarios.run(main, settings: ["SEED=1"], scene) }

fn sign_up(name: Str) -> TestClient {
  as_user(name).with_login(anonymous().post("/join", "name={name}&password={name}+password", :form))
}

fn now() -> Int { checkpoint().at / 1000 }
fn stamp(at: Int) -> Text { "{time.Timestamp.of(Moment.from_seconds(at))}" }

// Each fix is a time, a latitude and a longitude.
fn upload(ship: TestClient, fixes: [(Int, F64, F64)]) -> Reply {
  items = fixes.map(((at, lat, lon)) => {
    "{json.object().put("at", stamp(at)).put("lat", lat).put("lon", lon).finish()}"
  })

  ship.post("/track", "\{\"fixes\":[{items.join(",")}]}")
}

test "an upload survives a crash, and sending it again adds nothing" with scenarios {
  with_server(() => {
    ann = sign_up("ann")
    fixes = [(now() - hour, 0.0, 179.9), (now(), 0.0, 180.0)]
    expect upload(ann, fixes).int_at("added") == 2

    kill()
    start([])
    again = upload(ann, fixes)
    expect again.int_at("added") == 0 and again.int_at("skipped") == 2
  })
}

test "an upload with one bad fix is refused whole" with scenarios {
  with_server(() => {
    ann = sign_up("ann")
    good = (now() - hour, 0.0, 0.0)
    for bad in [
      (now(), 90.1, 0.0),
      (now(), 0.0, -180.1),
      (now() + 6 * minute, 0.0, 0.0),
      (now() - 367 * day, 0.0, 0.0),
      (-1, 0.0, 0.0),
      (250_000_000_000, 0.0, 0.0),
    ] {
      expect upload(ann, [good, bad]).status() == 400
    }

    expect upload(ann, []).status() == 400
    expect upload(anonymous(), [good]).status() == 401
    expect upload(ann, [good]).int_at("added") == 1
  })
}

// Moves the clock on, and gives the sea time to catch up.
fn pass(seconds: Int) {
  move_clock(Duration.from_seconds(seconds - 5))
  wait(5s)
}

// Drops a bottle at this place now, and returns its address.
fn drop_at(ship: TestClient, lat: F64, lon: F64) -> Text {
  expect upload(ship, [(now(), lat, lon)]).status() == 200
  "/bottles/{ship.post("/bottles", `{"note":"Ahoy there"}`).text_at("id")}"
}

fn drop_when(ship: TestClient, at: Int) -> Reply {
  ship.post("/bottles", json.object().put("note", "Ahoy there").put("at", stamp(at)).finish())
}

test "a bottle drifts while the server is down, and only its author can follow it" with scenarios {
  with_server(() => {
    (ann, bo) = (sign_up("ann"), sign_up("bo"))
    bottle = drop_at(ann, 0.0, -140.0)
    expect ann.get(bottle).text_at("voyages.0.line") == "Ahoy there"
    expect ann.get(bottle).text_at("voyages.0.ship") == "ann"
    expect bo.get(bottle).status() == 404 and bo.get("/bottles").int_at("bottles.size") == 0

    kill()
    move_clock(480h)
    start([])
    wait(5s)
    listed = ann.get("/bottles")
    expect listed.text_at("bottles.0.status") == "drifting"
    expect listed.text_at("bottles.0.position.at") == stamp(now())
    expect listed.json_at("bottles.0.position.lon").to_float() is some(lon) and lon < -141.0
  })
}

test "a bottle is dropped from its ship's track, and not on land" with scenarios {
  with_server(() => {
    (ann, time) = (sign_up("ann"), now())
    expect ann.post("/bottles", `{"note":"Ahoy"}`).contains("no_track")
    _ = upload(ann, [(time - 4 * hour, 0.0, 179.5), (time, 0.0, -179.5), (time - day, 48.9, 2.3)])
    expect drop_when(ann, time - 5 * hour).contains("no_track")
    expect drop_when(ann, time + hour).contains("no_track")
    expect drop_when(ann, time - day).contains("on_land")
    expect ann.post("/bottles", `{"note":" "}`).status() == 400

    id = drop_when(ann, time - hour).text_at("id")
    expect ann.get("/bottles/{id}").json_at("voyages.0.thrown.lon") == "-179.75"
  })
}

test "a bottle that was dropped off a lee shore months ago has stranded" with scenarios {
  with_server(() => {
    ann = sign_up("ann")
    _ = upload(ann, [(now() - 300 * day, -46.0, -77.0)])
    bottle = "/bottles/{ann.post("/bottles", `{"note":"Ahoy"}`).text_at("id")}"
    wait(5s)
    expect ann.get(bottle).text_at("status") == "stranded"
    expect ann.get(bottle).text_at("coast") == "South America"
  })
}
