// The routes for a ship's own track.
import error
import json { Json }
import server/http { Request, Response, SignedIn }
import server/rules
import server/verbs { Verbs }
import ./globe { Fix, Time, day, minute }
import ./sea
import ./state { State, database }
import ./tracks
import ./wire { MapPoint, Paging, Position }

pub fn add_routes(edit router: http.Router<Text>) {
  // One fix among 100,000 bottles takes some seconds, and can't be sent in parts.
  router.with(http.Options { max_body, cpu: 30s }, group => group.write("POST /track", upload))
  router.read("GET /track", show_track)
}

pub const max_body = 1 << 20

// The longest that a crew may be out of touch.
pub const max_age = 366 * day
const max_clock_error = 5 * minute

type Fixes = List<Position> where 1 <= it.size <= 5_000, "must have 1 to 5000 fixes"
data Upload is Json { fixes: Fixes }
data Receipt is Json { added: Int, skipped: Int, sightings: Int }

fn checked_fix(position: Position, now: Time) -> Fix {
  if position.fix() is some(fix) and now - max_age <= fix.at <= now + max_clock_error { return fix }
  fail error.bad_request("a fix is in the future, or more than a year old", code: "bad_time")
}

// A repeat is harmless, so this keeps no key. A ship that reports often would use up its allowance.
fn upload(caller: SignedIn<Text>, request: Request, sent: Upload) -> Response {
  database.write(request, rules.caller(caller).ignore_idempotency_key(), (state, tx) => {
    now = tx.now.seconds()
    fixes = sent.fixes.map(position => checked_fix(position, now))
    added = tracks.add_fixes(edit state, tx.user_id, fixes, now)
    sea.follow_track(edit state, tx.user_id, added, now) catch sea.TooMuchAtOnce(_) {
      fail error.new(
        422,
        "there are many bottles here, so send fewer fixes at once",
        code: "over_cpu",
      )
    }

    http.json_of(200, Receipt {
      added: added.fix_count,
      skipped: fixes.size - added.fix_count,
      sightings: state.bottles.count_by(it => it.leader, tx.user_id),
    })
  })
}

data TrackPage is Json { points: List<MapPoint>, next: Text? }

// The last point of a page. Its longitude on the map depends on the whole track before it, so the
// cursor carries that to the next page.
data Cursor { at: Time, map_lon: Int }

fn Cursor.text(self) -> Text { "{@at}_{@map_lon}" }

// A ship that went half way round the world every minute wouldn't get this far.
type MapLongitude = Int where -(1 << 60) <= it <= 1 << 60

// Returns none unless the cursor is on this ship's track. As in other lists, that's the first page.
fn read_cursor(state: State, ship: Str, text: Str) -> Cursor? {
  (time_text, lon_text) = text.cut('_')
  at = try Time.of(try time_text.to_int())
  map_lon = try MapLongitude.of(try (try lon_text).to_int())
  fix = try tracks.fix_at_time(state, ship, at)
  if fix.place.lon == globe.wrap(map_lon) { Cursor { at, map_lon } } else { none }
}

fn show_track(caller: SignedIn<Text>, request: Request, paging: Paging) -> TrackPage {
  database.read(request, state => {
    cursor = read_cursor(state, caller.id, paging.from)
    route = tracks.route(state, caller.id, cursor?.at, paging.limit + 1)
    points = wire.map_points(route.first_items(paging.limit), cursor?.map_lon)
    if route.size <= paging.limit { return TrackPage { points, next: none } }

    last = paging.limit - 1
    next = Cursor {
      at: route[last].fix.at,
      map_lon: globe.map_longitudes(route, cursor?.map_lon)[last],
    }

    TrackPage { points, next: next.text() }
  })
}
