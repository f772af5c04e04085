// What a bottle's readers are sent.
import format
import json { Json }
import server/members { Members }
import ./access { Readable }
import ./globe { Time }
import ./state { State }
import ./travels
import ./wire { Position, position_of }

pub data Summary is Json { id: Text, status: Text, position: Position, coast: Text? = none }

pub fn summary(state: State, readable: Readable, now: Time) -> Summary {
  Readable { id, bottle } = readable
  position = position_of(travels.end_of(state, readable, bottle.voyage, now))
  match bottle.stage {
    :drifting(_) => Summary { id, position, status: "drifting" }
    :stranded(_, coast) => Summary { id, position, status: "stranded", coast }
  }
}

data VoyageView { ship: Text, line: Text?, thrown: Position }
pub data Story is Json { summary: format.Flat<Summary>, voyages: List<VoyageView> }

pub fn ship_name(members: Members, ship: Str) -> Text {
  members.get(ship)?.name else panic("a ship is never removed")
}

pub fn story(state: State, members: Members, readable: Readable, now: Time) -> Story {
  voyages = state.voyages.all().under(readable.id).to_list().map(((key, voyage)) => {
    VoyageView {
      ship: ship_name(members, voyage.ship),
      line: state.lines.get(key)?.text,
      thrown: position_of(voyage.thrown),
    }
  })

  Story { summary: format.Flat(summary(state, readable, now)), voyages }
}
