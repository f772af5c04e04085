// What the scenes share. The helpers that start the server are in main.tests, which can see `main`.
import json
import time
import server/scenarios {
  Reply, TestClient, anonymous, as_user, checkpoint, move_clock, served_routes, wait,
}
import ../currents
import ../globe { Fix, Leg, Place, day, degree, degrees, hour, minute }
import ../views { Sighting }
import ../wire { MapPoint, Position }

// ---- The clock ----

pub fn now() -> Int { checkpoint().at / 1000 }

pub fn stamp(at: Int) -> Text { "{time.Timestamp.of(Moment.from_seconds(at))}" }

// Moves the clock on, and gives the sea time to catch up.
pub fn pass(seconds: Int) {
  move_clock(Duration.from_seconds(seconds - 5))
  wait(5s)
}

// Waits until that second has just begun.
pub fn wait_until(at: Int) { wait(Duration.from_ms(at * 1000 - checkpoint().at)) }

// ---- Requests ----

fn credentials(name: Str) -> Text { "name={name}&password={name}+password" }

pub fn sign_up(name: Str) -> TestClient {
  as_user(name).with_login(anonymous().post("/join", credentials(name), :form))
}

// `code` is JSON.
pub fn join_with(name: Str, code: Str?) -> Reply {
  field = if code is some(sent) { ",\"code\":{sent}" } else { "" }
  anonymous().post("/join", "\{\"name\":\"{name}\",\"password\":\"{name} password\"{field}}")
}

pub fn send_login(name: Str) -> Reply { anonymous().post("/login", credentials(name), :form) }

pub fn log_in(name: Str) -> TestClient { as_user(name).with_login(send_login(name)) }

// Logs in afresh, since a session may not last from one connection to the next.
pub fn with_retry_key(name: Str) -> TestClient {
  log_in(name).with_header("idempotency-key", "first")
}

// Each fix is a time, a latitude and a longitude.
pub fn upload(ship: TestClient, fixes: [(Int, F64, F64)]) -> Reply {
  items = fixes.map(((at, lat, lon)) => {
    "{json.object().put("at", stamp(at)).put("lat", lat).put("lon", lon).finish()}"
  })

  ship.post("/track", "\{\"fixes\":[{items.join(",")}]}")
}

// The body of a drop or a throw.
fn dated(field: Str, text: Str, at: Int?) -> Text {
  body = json.object().put(field, text)
  if at is some(time) { "{body.put("at", stamp(time)).finish()}" } else { "{body.finish()}" }
}

pub fn drop(ship: TestClient, at: Int? = none, note: Str = "Ahoy there") -> Reply {
  ship.post("/bottles", dated("note", note, at))
}

pub fn throw(ship: TestClient, bottle: Str, at: Int? = none, line: Str = "Fair winds") -> Reply {
  ship.post("{bottle}/throw", dated("line", line, at))
}

pub fn sink(caller: TestClient, bottle: Str) -> Reply { caller.post("{bottle}/sink", "") }

pub fn strike(caller: TestClient, bottle: Str, voyage: Int) -> Reply {
  caller.post("{bottle}/strike", json.object().put("voyage", voyage).finish())
}

pub fn bar(caller: TestClient, name: Str) -> Reply {
  caller.post("/moderation/bar", json.object().put("name", name).finish())
}

pub fn unbar(caller: TestClient, name: Str) -> Reply {
  caller.post("/moderation/unbar", json.object().put("name", name).finish())
}

pub type Write = upload | drop | throw | sink | strike | bar | join | log_in

// Bo holds Ann's bottle, and his latest fix is at `time`.
pub fn send(write: Write, bo: TestClient, moderator: TestClient, bottle: Str, time: Int) -> Reply {
  match write {
    :upload => upload(bo, [(time - hour, -30.0, -20.0)])
    :drop => drop(bo, time)
    :throw => throw(bo, bottle)
    :sink => sink(moderator, bottle)
    :strike => strike(moderator, bottle, 0)
    :bar => bar(moderator, "ann")
    :join => join_with("cy", none)
    :log_in => send_login("bo")
  }
}

// ---- Reading replies ----

pub fn refusal(reply: Reply) -> Text { "{reply.status()} {reply.text_at("error")}" }

pub fn receipt(reply: Reply) -> (Int, Int, Int) {
  (reply.int_at("added"), reply.int_at("skipped"), reply.int_at("sightings"))
}

pub fn address_of(dropped: Reply) -> Text { "/bottles/{dropped.text_at("id")}" }

pub fn points_of(reply: Reply) -> List<MapPoint> {
  json.decode<List<MapPoint>>(reply.json_at("points"))
}

fn fix_of(position: Position) -> (Int, F64, F64) {
  (position.at.moment().seconds(), position.lat, position.lon)
}

pub fn fix_in(reply: Reply, field: Str) -> (Int, F64, F64) {
  fix_of(json.decode<Position>(reply.json_at(field)))
}

// When the ship passed each bottle that it leads for.
pub fn sighted_at(ship: TestClient) -> List<Int> {
  sightings = json.decode<List<Sighting>>(ship.get("/sightings").json_at("sightings"))
  sightings.map(sighting => sighting.position.at.moment().seconds())
}

pub fn ids_in(page: Reply) -> List<Text> {
  List.filled_by(page.int_at("bottles.size"), i => page.text_at("bottles.{i}.id"))
}

pub fn held_ids(ship: TestClient) -> List<Text> { ids_in(ship.get("/holding")) }

pub fn barred_ships(moderator: TestClient) -> List<Text> {
  json.decode<List<Text>>(moderator.get("/moderation/barred").json_at("ships"))
}

pub fn is_shown_anywhere(readers: [TestClient], bottle: Str, text: Str) -> Bool {
  served_routes().any(((method, path)) => {
    method == "GET"
      and readers.any(reader => reader.get(path.replace("/bottles/:id", bottle)).contains(text))
  })
}

// A listed bottle's `opening`, `author` and `line_count`.
pub fn label_of(item: json.Node) -> (Text?, Text?, Int?) {
  (item.at("opening").opt_text(), item.at("author").opt_text(), item.at("line_count").opt_int())
}

// The labels in a ship's "bottles" or "sightings", each of which has to agree with its story.
pub fn labels_in(ship: TestClient, list: Str) -> List<(Text?, Text?, Int?)> {
  page = json.parse(ship.get("/{list}").body)
  page.at(list).items().map(item => {
    story = json.parse(ship.get("/bottles/{item.at("id").text()}").body)
    (voyages, first) = (story.at("voyages").items(), story.at("voyages").item(0))
    (opening, author, line_count) = label_of(item)
    expect opening.map(it => it.char_list())
      == first.at("line").opt_text().map(note => copy note.char_list().first_items(40))
    expect author == some(first.at("ship").text())
    expect line_count == some(voyages.filter(it => it.at("line").opt_text() is not none).size)
    label_of(item)
  })
}

pub fn expect_washed(story: Reply, ship: Str, keep_until: Int) {
  (_, lat, lon) = fix_in(story, "voyages.0.found.position")
  expect story.int_at("voyages.size") == 2 and not story.contains("keep_until")
  expect story.text_at("voyages.0.found.ship") == ship and story.text_at("voyages.1.ship") == ship
  expect story.json_at("voyages.0.washed_overboard") == "false"
  expect story.json_at("voyages.1.washed_overboard") == "true"
  expect not story.json_at("voyages.1").contains("line")
  expect fix_in(story, "voyages.1.thrown") == (keep_until, lat, lon)
}

// ---- Setting a scene ----

// Uploads one fix, drops a bottle there and returns its address.
pub fn report_drop(ship: TestClient, at: Int, lat: F64 = 0.0, lon: F64 = -140.0) -> Text {
  expect upload(ship, [(at, lat, lon)]).int_at("added") == 1
  address_of(drop(ship, at))
}

// The path of a first bottle from `report_drop(ship, t)` if nobody sights it, through the watch
// that `until` is in.
pub fn free_legs(t: Int, until: Int) -> List<Leg> {
  var legs = List<Leg>(), fix = Fix { at: t, place: Place { lat: 0, lon: -140 * degree } }
  while fix.at < until {
    :afloat(leg) = currents.drift(1, 0, fix) else panic("it's far from land")
    legs.push(leg)
    fix = leg.end
  }

  legs
}

pub fn free_position(t: Int, at: Int) -> (Int, F64, F64) {
  place = (free_legs(t, at).last() else panic("it's after the drop")).place_at(at)
  (at, degrees(place.lat), degrees(place.lon))
}

// Ann drops a bottle on the date line, and an hour passes. It's still within 4 miles of there.
// Returns its address, and when it was dropped.
pub fn adrift_on_date_line(ann: TestClient) -> (Text, Int) {
  dropped = now()
  bottle = report_drop(ann, now(), 0.0, 180.0)
  pass(hour)
  (bottle, dropped)
}

// A single fix beside the bottle of `adrift_on_date_line`.
pub fn pass_by(ship: TestClient, at: Int) -> Reply { upload(ship, [(at, 0.0, -179.99)]) }

// Bo passes Ann's bottle on the date line. A week later he holds it, and has just reported a
// position in the South Atlantic. Returns its address.
pub fn find_and_sail_away(ann: TestClient, bo: TestClient) -> Text {
  (bottle, dropped) = adrift_on_date_line(ann)
  _ = pass_by(bo, dropped + 30 * minute)
  pass(7 * day)
  expect upload(bo, [(now(), -30.0, -20.0)]).int_at("added") == 1
  bottle
}

// Petrel is beside Tern's bottle, and its find has just been confirmed. Returns the bottle's
// address and its `keep_until`. This takes seconds, so it needs `with_short_keep`.
pub fn find_and_stay_alongside(tern: TestClient, petrel: TestClient) -> (Text, Int) {
  t = now()
  bottle = report_drop(tern, t - 2 * minute)
  _ = upload(petrel, [(t, 0.0, -140.0), (t + 4 * minute, 0.0, -139.95)])
  wait(7s)
  keep_until = t + 6 + 20  // The grace period's last second is 5 seconds after the passing.
  for reader in [tern, petrel] {
    expect reader.get(bottle).text_at("keep_until") == stamp(keep_until)
    expect reader.get("/bottles").text_at("bottles.0.keep_until") == stamp(keep_until)
  }

  (bottle, keep_until)
}
