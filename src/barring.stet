// The moderators' routes for barring ships. The sign-in library keeps a barred ship out, and
// `State.barred` lists it.
import error
import json { Json }
import server/account
import server/http { Request, Response, Staff }
import server/members { Members }
import server/verbs { Verbs }
import ./state { database, moderator_role }
import ./views
import ./wire { Paging }

pub fn add_routes(edit router: http.Router<Text>) {
  router.write("POST /moderation/bar", bar)
  router.write("POST /moderation/unbar", unbar)
  router.read("GET /moderation/barred", list_barred)
}

// The id of the ship that logs in by this name.
fn ship_named(accounts: Members, name: Str) -> Text {
  // `by_name` would miss a ship whose name looks like an email address.
  member = error.found(accounts.any_by_name(name))
  if member.role >= moderator_role {
    fail error.conflict("that's a moderator, and not a ship", code: "is_moderator")
  }

  member.id
}

fn bar(moderator: Staff<Text>, request: Request) -> Response {
  name = account.text_in(request, "name")
  database.write(request, moderator, (state, tx) => {
    tx.allow_when_full()  // This may be the ship that filled the disk.
    ship = ship_named(tx.members, name)
    members.disable(edit tx, ship, members.as_staff(moderator), database)
    state.barred.put(ship, ())
    http.empty(204)
  })
}

fn unbar(moderator: Staff<Text>, request: Request) -> Response {
  name = account.text_in(request, "name")
  database.write(request, moderator, (state, tx) => {
    ship = ship_named(tx.members, name)
    members.enable(edit tx, ship, members.as_staff(moderator), database)
    state.barred.remove(ship)
    http.empty(204)
  })
}

data ShipList is Json { ships: List<Text>, next: Text? }

fn list_barred(_: Staff<Text>, request: Request, paging: Paging) -> ShipList {
  accounts = database.members()
  database.read(request, state => {
    page = state.barred.all()
      .page(paging.from, paging.limit, (ship, _) => views.ship_name(accounts, ship))
    ShipList { ships: page.items, next: page.next }
  })
}
