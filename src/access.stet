// Who may read a bottle.
import error
import ./bottle { Bottle }
import ./state { State }

// A bottle that the caller may read. Only this module makes one, and every view of a bottle needs
// one.
pub type Readable { pub readonly id: Text, pub readonly bottle: Bottle }

// Anyone else gets 404, as if there were no such bottle.
pub fn for_ship(state: State, ship: Str, id: Str) -> Readable {
  claim if succeeds { result.id == id and state.readers.has((ship, id)) }

  if not state.readers.has((ship, id)) { fail error.not_found() }
  Readable { id, bottle: state.bottle(id) }
}
