// The routes for a ship's own track.
import error
import json { Json }
import server/http { Request, Response, SignedIn }
import server/verbs { Verbs }
import ./globe { Fix, Time, day, minute }
import ./sea
import ./state { database }
import ./tracks
import ./wire { MapPoint, Paging, Position }

pub fn add_routes(edit router: http.Router<Text>) {
  router.with(
    http.Options { max_body: 1 << 20, cpu: 1s },
    group => group.write("POST /track", upload),
  )
  router.read("GET /track", show_track)
}

const max_age = 366 * day
const max_clock_error = 5 * minute

type Fixes = List<Position> where 1 <= it.size <= 5_000, "must have 1 to 5000 fixes"
data Upload is Json { fixes: Fixes }
data Receipt is Json { added: Int, skipped: Int, sightings: Int }

fn checked_fix(position: Position, now: Time) -> Fix {
  if position.fix() is some(fix) and now - max_age <= fix.at <= now + max_clock_error { return fix }
  fail error.bad_request("a fix is in the future, or more than a year old", code: "bad_time")
}

fn upload(caller: SignedIn<Text>, request: Request, sent: Upload) -> Response {
  database.write(request, caller, (state, tx) => {
    now = tx.now.seconds()
    fixes = sent.fixes.map(position => checked_fix(position, now))
    added = tracks.add_fixes(edit state, tx.user_id, fixes, now)
    sea.follow_track(edit state, tx.user_id, added, now)
    http.json_of(200, Receipt {
      added: added.fix_count,
      skipped: fixes.size - added.fix_count,
      sightings: state.bottles.count_by(it => it.leader, tx.user_id),
    })
  })
}

data TrackPage is Json { points: List<MapPoint>, next: Text? }

fn show_track(caller: SignedIn<Text>, request: Request, paging: Paging) -> TrackPage {
  database.read(request, state => {
    page = state.tracks.all().under(caller.id).page(paging.from, paging.limit, (_, row) => row.leg)
    TrackPage { points: wire.map_points(tracks.route(page.items)), next: page.next }
  })
}
