// Who may read a bottle.
import error
import server/http { MaybeStaff, Staff }
import ./bottle { Bottle }
import ./state { State }

// A bottle that the caller may read. Only this module makes one, and every view of a bottle needs
// one.
pub type Readable { pub readonly id: Text, pub readonly bottle: Bottle }

// Anyone else gets 404, as if there were no such bottle.
pub fn for_ship(state: State, ship: Str, id: Str) -> Readable {
  claim if succeeds { result.id == id and state.readers.has((ship, id)) }

  if not state.readers.has((ship, id)) { fail error.not_found() }
  Readable { id, bottle: state.bottle(id) }
}

pub fn for_moderator(state: State, _moderator: Staff<Text>, id: Str) -> Readable {
  Readable { id, bottle: error.found(state.bottles.get(id)) }
}

pub fn for_caller(state: State, who: MaybeStaff<Text>, id: Str) -> Readable {
  claim if succeeds {
    result.id == id and (who.staff is not none or state.readers.has((who.caller.id, id)))
  }

  match who.staff {
    some(moderator) => for_moderator(state, moderator, id)
    none => for_ship(state, who.caller.id, id)
  }
}

pub fn if_allowed(state: State, who: MaybeStaff<Text>, id: Str) -> Readable? {
  if who.staff is none and not state.readers.has((who.caller.id, id)) { return none }
  Readable { id, bottle: state.bottle(id) }
}
