// These tests run the real server on a simulated network, disk and clock.
import json
import time
import server/scenarios { Reply, TestClient, anonymous, as_user, checkpoint, kill, start }
import ./globe { day, hour, minute }

fn with_server(scene: fn()) { scenarios.run(main, scene) }

fn sign_up(name: Str) -> TestClient {
  as_user(name).with_login(anonymous().post("/join", "name={name}&password={name}+password", :form))
}

fn now() -> Int { checkpoint().at / 1000 }
fn stamp(at: Int) -> Text { "{time.Timestamp.of(Moment.from_seconds(at))}" }

// Each fix is a time, a latitude and a longitude.
fn upload(ship: TestClient, fixes: [(Int, F64, F64)]) -> Reply {
  items = fixes.map(((at, lat, lon)) => {
    "{json.object().put("at", stamp(at)).put("lat", lat).put("lon", lon).finish()}"
  })

  ship.post("/track", "\{\"fixes\":[{items.join(",")}]}")
}

test "an upload survives a crash, and sending it again adds nothing" with scenarios {
  with_server(() => {
    ann = sign_up("ann")
    fixes = [(now() - hour, 0.0, 179.9), (now(), 0.0, 180.0)]
    expect upload(ann, fixes).int_at("added") == 2

    kill()
    start([])
    again = upload(ann, fixes)
    expect again.int_at("added") == 0 and again.int_at("skipped") == 2
  })
}

test "an upload with one bad fix is refused whole" with scenarios {
  with_server(() => {
    ann = sign_up("ann")
    good = (now() - hour, 0.0, 0.0)
    for bad in [
      (now(), 90.1, 0.0),
      (now(), 0.0, -180.1),
      (now() + 6 * minute, 0.0, 0.0),
      (now() - 367 * day, 0.0, 0.0),
      (-1, 0.0, 0.0),
      (250_000_000_000, 0.0, 0.0),
    ] {
      expect upload(ann, [good, bad]).status() == 400
    }

    expect upload(ann, []).status() == 400
    expect upload(anonymous(), [good]).status() == 401
    expect upload(ann, [good]).int_at("added") == 1
  })
}
