// The moderators' routes.
import error
import json { Json }
import time { Timestamp }
import server/http { Request, Response, Staff }
import server/verbs { Verbs }
import ./access
import ./sea
import ./state { database }
import ./travels
import ./views
import ./wire { Paging }

pub fn add_routes(edit router: http.Router<Text>) {
  router.read("GET /moderation/lines", list_lines)
  router.write("POST /bottles/:id/sink", sink)
  router.write("POST /bottles/:id/strike", strike)
}

data LineView { bottle: Text, voyage: Int, ship: Text, line: Text, written: Timestamp }
data LineList is Json { lines: List<LineView>, next: Text? }

fn list_lines(_: Staff<Text>, request: Request, paging: Paging) -> LineList {
  members = database.members()
  database.read(request, state => {
    newest_first = state.lines.all_by(it => it.written).reversed()
    page = newest_first.page(paging.from, paging.limit, ((id, voyage), line) => LineView {
      bottle: id,
      voyage,
      ship: views.ship_name(members, state.voyage(id, voyage).ship),
      line: line.text,
      written: wire.stamp_of(line.written),
    })

    LineList { lines: page.items, next: page.next }
  })
}

fn sink(moderator: Staff<Text>, request: Request, id: Str) -> Response {
  database.write(request, moderator, (state, tx) => {
    (readable, now) = (access.for_moderator(state, moderator, id), tx.now.seconds())
    last_seen = travels.end_of(state, readable, now)
    sea.sink(edit state, id, last_seen, now)
    http.empty(204)
  })
}

data Strike is Json { voyage: Int }

fn strike(moderator: Staff<Text>, request: Request, id: Str, sent: Strike) -> Response {
  database.write(request, moderator, (state, tx) => {
    tx.allow_when_full()
    voyages = travels.voyages(state, access.for_moderator(state, moderator, id), tx.now.seconds())
    (key, _) = error.found(voyages.get(sent.voyage))
    state.lines.remove(key)
    http.empty(204)
  })
}
