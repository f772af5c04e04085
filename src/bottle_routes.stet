// The routes for dropping bottles, following them and throwing them back.
import error
import json { Json }
import time { Timestamp }
import server/http { MaybeStaff, Request, Response, SignedIn }
import server/verbs { Verbs }
import ./access
import ./chart
import ./globe { Fix }
import ./overboard
import ./sea
import ./state { LineText, State, database }
import ./tracks
import ./travels
import ./views { HoldingList, ListedBottle, SightingList, Story }
import ./wire { MapPoint, Paging }

pub fn add_routes(edit router: http.Router<Text>) {
  router.write("POST /bottles", drop_bottle)
  router.write("POST /bottles/:id/throw", throw_back)
  router.read("GET /bottles", list_bottles)
  router.read("GET /bottles/:id", show_bottle)
  router.read("GET /bottles/:id/path", show_path)
  router.read("GET /bottles/:id/chart", show_chart)
  router.read("GET /sightings", list_sightings)
  router.read("GET /holding", list_holding)
}

const max_bottles_per_ship = 1_000

// A bottle goes overboard from its ship's track, at the latest fix unless the crew say when.
fn on_track(state: State, ship: Str, wanted: Timestamp?) -> Fix? {
  stamp = wanted else return tracks.last_fix(state, ship)
  tracks.fix_at_time(state, ship, try wire.time_of(stamp))
}

fn error_for(refusal: overboard.Refusal) -> error.Error {
  match refusal {
    :no_track => error.conflict("upload a track that covers that time first", code: "no_track")
    :on_land =>
      error.conflict("the game's chart has land there, so wait for open water", code: "on_land")
    :not_holding => error.conflict("your ship isn't holding this bottle", code: "not_holding")
    :too_early => error.conflict(
      "throw it from a fix that's later than the find's grace period",
      code: "too_early",
    )
  }
}

data Drop is Json { note: LineText, at: Timestamp? }

// A write's reply may be stored for a retry, so it has none of the bottle's text.
fn drop_bottle(caller: SignedIn<Text>, request: Request, sent: Drop) -> Response {
  database.write(request, caller, (state, tx) => {
    (id, ship, now) = (tx.new_id(), tx.user_id, tx.now.seconds())
    if state.bottles.count_by(it => it.author, ship) >= max_bottles_per_ship {
      fail error.conflict("a ship has 1000 bottles, and yours are used up", code: "no_bottles_left")
    }

    position = on_track(state, ship, sent.at)
    thrown = overboard.in_open_water(position) catch refusal { fail error_for(refusal) }
    sea.drop_bottle(edit state, id, ship, sent.note, thrown, now)
    http.json_of(201, views.just_thrown(id, thrown))
  })
}

data Throw is Json { line: LineText, at: Timestamp? }

// `overboard.admit_throw` decides which refusal comes first.
fn throw_back(caller: SignedIn<Text>, request: Request, id: Str, sent: Throw) -> Response {
  database.write(request, caller, (state, tx) => {
    (ship, now) = (tx.user_id, tx.now.seconds())
    _ = access.for_ship(state, ship, id)  // A stranger gets 404 before any of the game's refusals.
    position = on_track(state, ship, sent.at)
    thrown = sea.throw_back(edit state, id, ship, sent.line, position, now) catch refusal {
      fail error_for(refusal)
    }

    http.json_of(200, views.just_thrown(id, thrown))
  })
}

data BottleList is Json { bottles: List<ListedBottle>, next: Text? }

fn list_bottles(caller: SignedIn<Text>, request: Request, paging: Paging) -> BottleList {
  (now, members) = (Clock.now().seconds(), database.members())
  database.read(request, state => {
    newest_first = state.readers.all().under(caller.id).reversed()
    page = newest_first.page(paging.from, paging.limit, ((_, id), _) => {
      views.listed_bottle(state, members, access.for_ship(state, caller.id, id), now)
    })

    BottleList { bottles: page.items, next: page.next }
  })
}

fn show_bottle(who: MaybeStaff<Text>, request: Request, id: Str) -> Story {
  (now, members) = (Clock.now().seconds(), database.members())
  database.read(request, state => {
    views.story(state, members, access.for_caller(state, who, id), now)
  })
}

data PathView is Json { points: List<MapPoint> }

fn show_path(who: MaybeStaff<Text>, request: Request, id: Str) -> PathView {
  now = Clock.now().seconds()
  database.read(request, state => {
    route = travels.course(state, access.for_caller(state, who, id), now).route()
    PathView { points: wire.map_points(route) }
  })
}

fn show_chart(who: MaybeStaff<Text>, request: Request, id: Str) -> Response {
  now = Clock.now().seconds()
  svg = database.read(request, state => {
    copy chart.draw(travels.course(state, access.for_caller(state, who, id), now).route()).text()
  })

  http.bytes(200, "image/svg+xml", svg.into_bytes())
}

fn list_sightings(who: MaybeStaff<Text>, request: Request, paging: Paging) -> SightingList {
  members = database.members()
  database.read(request, state => views.sighting_list(state, members, who, paging))
}

fn list_holding(caller: SignedIn<Text>, request: Request, paging: Paging) -> HoldingList {
  (now, members) = (Clock.now().seconds(), database.members())
  database.read(request, state => views.holding_list(state, members, caller.id, paging, now))
}
