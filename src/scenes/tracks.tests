// Uploading a track, and reading it back in pages.
import json
import server/scenarios { TestClient, anonymous, kill, start }
import ../globe { day, hour, minute }
import ../main { with_server }
import ../wire { MapPoint }
import ./helpers { drop, now, pass, points_of, receipt, sign_up, stamp, upload }

test "an upload survives a crash, and sending it again adds nothing" with scenarios {
  with_server(() => {
    ann = sign_up("ann")
    fixes = [(now() - hour, 0.0, 179.9), (now(), 0.0, 180.0)]
    expect upload(ann, fixes).int_at("added") == 2

    kill()
    start([])
    again = upload(ann, fixes)
    expect again.int_at("added") == 0 and again.int_at("skipped") == 2
  })
}

test "a fix is saved in whole seconds of UTC, and 180 east as 180 west" with scenarios {
  with_server(() => {
    (tern, yesterday) = (sign_up("Tern"), now() / day * day - day)
    (date, at) = (copy stamp(yesterday).first_bytes(10), yesterday + 6 * hour + 30 * minute)
    fix = json.object().put("at", "{date}T12:00:00.9+05:30").put("lat", 0).put("lon", 180).finish()
    expect tern.post("/track", "\{\"fixes\":[{fix}]}").int_at("added") == 1
    expect tern.get("/track").text_at("points.0.at") == "{date}T06:30:00Z"
    expect points_of(tern.get("/track")).map(point => (point.lon, point.map_lon, point.joined))
      == [(-180.0, -180.0, false)]
    expect receipt(upload(tern, [(at, 0.0, -180.0)])) == (0, 1, 0)
  })
}

test "an upload with one bad fix is refused whole" with scenarios {
  with_server(() => {
    ann = sign_up("ann")
    good = (now() - hour, 0.0, 0.0)
    for bad in [
      (now(), 90.1, 0.0),
      (now(), 0.0, -180.1),
      (now() + 6 * minute, 0.0, 0.0),
      (now() - 367 * day, 0.0, 0.0),
      (-1, 0.0, 0.0),
      (250_000_000_000, 0.0, 0.0),
    ] {
      expect upload(ann, [good, bad]).status() == 400
    }

    expect upload(ann, []).status() == 400
    expect upload(anonymous(), [good]).status() == 401
    expect upload(ann, [good]).int_at("added") == 1
  })
}

test "a ship and its bottle cross the date line without a jump" with scenarios {
  with_server(() => {
    (ann, time) = (sign_up("ann"), now())
    _ = upload(ann, [
      (time - 3 * day, 0.0, 178.0),
      (time - 4 * hour, 0.0, 179.5),
      (time, 0.0, -179.5),
    ])
    expect points_of(ann.get("/track")).map(point => (point.lon, point.map_lon, point.joined))
      == [(178.0, 178.0, false), (179.5, 179.5, false), (-179.5, 180.5, true)]
    expect points_of(sign_up("bo").get("/track")).is_empty()

    id = drop(ann, time).text_at("id")
    pass(10 * day)
    points = points_of(ann.get("/bottles/{id}/path"))
    last = points[points.size - 1]
    expect points.size == 42 and "{last.at}" == stamp(now())
    expect last.lon > 0.0 and last.map_lon < -180.0
    for i in 1..points.size {
      expect points[i].joined and (points[i].map_lon - points[i - 1].map_lon).abs() < 0.33
    }
  })
}

// The points of each page of a ship's track, by following `next`.
fn pages_of(ship: TestClient, query: Str) -> List<List<MapPoint>> {
  var reply = ship.get("/track?{query}")
  var pages: List<List<MapPoint>> = [points_of(reply)]
  while json.parse(reply.body).at("next").opt_text() is some(next) {
    reply = ship.get("/track?{query}&from={next}")
    pages.push(points_of(reply))
  }

  pages
}

test "a track that's read in pages crosses the date line in one piece" with scenarios {
  with_server(() => {
    (ann, first) = (sign_up("ann"), now() - 7 * day)
    longitudes = List.filled_by(150, i => 170.0 + F64(i) / 4.0)
    _ = upload(ann, List.filled_by(150, i => {
      (
        first + i * hour,
        30.0,
        if longitudes[i] > 180.0 { longitudes[i] - 360.0 } else { longitudes[i] },
      )
    }))

    for query in ["", "limit=7", "limit=1000"] {
      points = pages_of(ann, query).flat_map(page => page)
      expect points.map(point => point.map_lon) == longitudes
      expect points.map(point => point.joined) == List.filled_by(150, i => i > 0)
    }
  })
}

// How a ship gets from one fix to the next, along the equator.
table Hop   | hours: Int | degrees_east: Int | is_joined: Bool {
  east      | 40         | 35                | true
  west      | 40         | -35               | true
  moored    | 1          | 0                 | true
  long_east | 49         | 170               | false
  fast_west | 1          | -170              | false
}

type SmallPage = Int where 1 <= it <= 5

test "pages put end to end are the track that was sailed, whatever their size" (
  hops: [(Hop, Bool); 9],
  limit: SmallPage,
) with scenarios {
  set_time_limit(5m)
  with_server(() => {
    ann = sign_up("ann")
    var at = now() - 30 * day, lon = 170
    var sailed: List<(Int, F64, Bool)> = [(at, 170.0, false)]
    var sent_first: List<(Int, F64, F64)> = [(at, 0.0, 170.0)], sent_later = List<(Int, F64, F64)>()
    for (hop, is_late) in hops {
      at += hop.hours * hour
      lon += hop.degrees_east
      sailed.push((at, F64(lon), hop.is_joined))
      fix = (at, 0.0, F64((lon + 180).floor_mod(360) - 180))
      if is_late { sent_later.push(fix) } else { sent_first.push(fix) }
    }

    for fixes in [sent_first, sent_later] { _ = upload(ann, fixes) }
    pages = pages_of(ann, "limit={limit}")
    points = pages.flat_map(page => page)
    expect points.map(point => (point.at.moment().seconds(), point.map_lon, point.joined)) == sailed
    expect pages.all(page => 1 <= page.size <= limit)
  })
}

test "the next page goes on from the last one, whatever was uploaded in between" with scenarios {
  with_server(() => {
    (ann, t) = (sign_up("ann"), now() - 2 * day)
    _ = upload(ann, [(t, 0.0, 179.0), (t + 8 * hour, 0.0, -179.0), (t + 16 * hour, 0.0, -177.0)])
    next = ann.get("/track?limit=2").text_at("next")
    _ = upload(ann, [
      (t - hour, 0.0, -179.0),
      (t + 4 * hour, 0.0, 180.0),
      (t + 12 * hour, 0.0, -178.0),
    ])
    expect points_of(ann.get("/track?from={next}")).map(point => (point.map_lon, point.joined))
      == [(182.0, true), (183.0, true)]
  })
}

test "a cursor that isn't from the ship's own track gets the first page" with scenarios {
  with_server(() => {
    (ann, bo, t) = (sign_up("ann"), sign_up("bo"), now() - day)
    _ = upload(ann, [(t, 0.0, 10.0), (t + hour, 0.0, 10.5)])
    _ = upload(bo, [(t, 0.0, 20.0), (t + hour, 0.0, 20.5)])
    others = bo.get("/track?limit=1").text_at("next")
    for cursor in [others, "nonsense", "_", "-1_0", "{t}_", "{t}_{Int.max_value()}"] {
      expect ann.get("/track?from={cursor}").body == ann.get("/track").body
    }
  })
}
