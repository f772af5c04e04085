// What a bottle's readers are sent.
import format
import json { Json }
import time { Timestamp }
import server/http { MaybeStaff }
import server/members { Members }
import server/store
import ./access { Readable }
import ./currents
import ./globe { Fix, Time }
import ./names { barred_name }
import ./passing { Passing }
import ./state { State, VoyageKey }
import ./travels
import ./wire { Paging, Position, position_of, stamp_of }

pub data Summary is Json {
  id: Text,
  status: Text,
  position: Position,
  coast: Text? = none,
  refloats_at: Timestamp? = none,
  grace_ends: Timestamp? = none,
  keep_until: Timestamp? = none,
}

pub fn summary(state: State, readable: Readable, now: Time) -> Summary {
  Readable { id, bottle } = readable
  position = position_of(travels.end_of(state, readable, now))
  match bottle.stage {
    :drifting(_) => Summary { id, position, status: "drifting" }
    :stranded(fix, coast) => {
      // The sea may not have caught up with a bottle that has refloated.
      refloats_at = currents.refloating(fix).at
      if now >= refloats_at { return Summary { id, position, status: "drifting" } }
      Summary { id, position, status: "stranded", coast, refloats_at: stamp_of(refloats_at) }
    }
    :sighted(leader) => Summary {
      id,
      position,
      status: "sighted",
      grace_ends: stamp_of(leader.grace_ends),
    }
    :held(_) if bottle.is_overdue(now) => Summary { id, position, status: "drifting" }
    :held(_) => Summary {
      id,
      position,
      status: "found",
      keep_until: bottle.keep_until.map(at => stamp_of(at)),
    }
    :sunk(_) => Summary { id, position, status: "sunk" }
  }
}

// The reply to a drop or a throw. How far that change has drifted the bottle depends on how many
// legs of other ships' tracks were nearby, so this doesn't say.
pub fn just_thrown(id: Str, thrown: Fix) -> Summary {
  Summary { id, position: position_of(thrown), status: "drifting" }
}

data FindView { ship: Text, position: Position }
data StrandingView { coast: Text, position: Position }

data VoyageView {
  ship: Text,
  line: Text?,
  thrown: Position,
  washed_overboard: Bool,
  strandings: List<StrandingView>,
  found: FindView?,
}

pub data Story is Json { summary: format.Flat<Summary>, voyages: List<VoyageView> }

// This names a barred ship too, so it's for the moderators' lists.
pub fn ship_name(members: Members, ship: Str) -> Text {
  members.get(ship)?.name else panic("a ship is never removed")
}

// The name for a story or a label, which mustn't be a barred ship's.
fn public_name(state: State, members: Members, ship: Str) -> Text {
  if state.barred.has(ship) { barred_name } else { ship_name(members, ship) }
}

spec fn is_fit_to_show(state: State, members: Members, name: Str) -> Bool {
  name == "(barred)" or any ship: Text {
    not state.barred.has(ship) and members.get(ship) is some(member) and member.name == name
  }
}

// A voyage's saved strandings may go on past its end, as its path does.
fn strandings_until(state: State, id: Str, voyage: Int, end: Fix) -> List<StrandingView> {
  strandings = state.strandings.all().under((id, voyage)).through((id, voyage, end.at)).values()
  strandings.map(it => StrandingView { coast: it.coast, position: position_of(it.fix) })
}

pub fn story(state: State, members: Members, readable: Readable, now: Time) -> Story {
  claim every voyage in result.voyages {
    is_fit_to_show(state, members, voyage.ship)
      and if voyage.found is some(find) { is_fit_to_show(state, members, find.ship) }
  }

  latest = travels.end_of(state, readable, now)
  voyages = travels.voyages(state, readable, now).map(((key, voyage)) => {
    (id, number) = key
    VoyageView {
      ship: public_name(state, members, voyage.ship),
      line: state.lines.get(key)?.text,
      thrown: position_of(voyage.thrown),
      washed_overboard: voyage.washed_overboard,
      strandings: strandings_until(state, id, number, state.finds.get(key)?.fix else latest),
      found: state.finds.get(key).map(find => FindView {
        ship: public_name(state, members, find.ship),
        position: position_of(find.fix),
      }),
    }
  })

  Story { summary: format.Flat(summary(state, readable, now)), voyages }
}

const opening_chars = 40

// What tells one bottle from another in a list.
pub data Label { opening: Text?, author: Text?, line_count: Int? }

// This adds nothing to an item's JSON. It stands in for none, since a Flat can't be optional.
const no_label = Label { opening: none, author: none, line_count: none }

fn label(state: State, members: Members, readable: Readable) -> Label {
  claim result.author is some(name) and is_fit_to_show(state, members, name)
  claim result.line_count is not none

  Readable { id, bottle } = readable
  Label {
    opening: state.lines.get((id, 0)).map(note => copy note.text.first_chars(opening_chars)),
    author: public_name(state, members, bottle.author),
    line_count: state.lines.count_under(id),
  }
}

pub data ListedBottle is Json { summary: format.Flat<Summary>, label: format.Flat<Label> }

pub fn listed_bottle(
  state: State,
  members: Members,
  readable: Readable,
  now: Time,
) -> ListedBottle {
  ListedBottle {
    summary: format.Flat(summary(state, readable, now)),
    label: format.Flat(label(state, members, readable)),
  }
}

pub data HoldingList is Json { bottles: List<Story>, next: Text? }

pub fn holding_list(
  state: State,
  members: Members,
  ship: Str,
  paging: Paging,
  now: Time,
) -> HoldingList {
  page = held_by(state, ship, paging, now)
  stories = page.items.map(id => story(state, members, access.for_ship(state, ship, id), now))
  HoldingList { bottles: stories, next: page.next }
}

fn held_by(state: State, ship: Str, paging: Paging, now: Time) -> store.Page<Text> {
  claim every id in result.items {
    state.bottles.row(id) is some(bottle)
      and bottle.stage is :held(find)
      and find.ship == ship
      and not (bottle.keep_until is some(until) and now >= until)
  }

  soonest_first = state.bottles.all_by(it => it.holder).under(ship)
  soonest_first.page<Text>(paging.from, paging.limit, (id, bottle) => {
    if bottle.is_held_by(ship, now) { id } else { none }
  })
}

// Sighting a bottle doesn't let a ship read it, so it gets a label only if it already may.
pub data Sighting is Json {
  id: Text,
  position: Position,
  grace_ends: Timestamp,
  label: format.Flat<Label>,
}

fn sighting(
  state: State,
  members: Members,
  who: MaybeStaff<Text>,
  id: Str,
  passing: Passing,
) -> Sighting {
  shown = access.if_allowed(state, who, id).map(readable => label(state, members, readable))
  Sighting {
    id,
    position: position_of(passing.fix),
    grace_ends: stamp_of(passing.grace_ends),
    label: format.Flat(shown else no_label),
  }
}

pub data SightingList is Json { sightings: List<Sighting>, next: Text? }

pub fn sighting_list(
  state: State,
  members: Members,
  who: MaybeStaff<Text>,
  paging: Paging,
) -> SightingList {
  claim every item in result.sightings {
    shown = item.label.value
    if who.staff is not none or state.readers.has((who.caller.id, item.id)) {
      shown.author is some(name) and is_fit_to_show(state, members, name)
    } else {
      shown.opening is none and shown.author is none and shown.line_count is none
    }
  }

  page = leads_of(state, who.caller.id, paging)
  sightings = page.items.map(((id, lead)) => sighting(state, members, who, id, lead))
  SightingList { sightings, next: page.next }
}

fn leads_of(state: State, ship: Str, paging: Paging) -> store.Page<(Text, Passing)> {
  claim every (id, lead) in result.items {
    lead.ship == ship and state.bottles.row(id)?.stage == some(:sighted(lead))
  }

  leading = state.bottles.all_with_key(it => it.leader, ship)
  leading.page<(Text, Passing)>(
    paging.from,
    paging.limit,
    (id, bottle) => (id, try bottle.leader()),
  )
}
