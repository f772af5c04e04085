// Proves that what a bottle's readers are sent doesn't depend on who leads for a bottle, on how
// near that ship came, or on any track. Nothing calls this code. It covers what the handlers get
// from views.stet and travels.stet, so keep their other work away from the State.
import error
import server/http { MaybeStaff }
import server/members { Members }
import ./access
import ./bottle { Bottle }
import ./globe { Time }
import ./passing { Passing, TrackLeg }
import ./state { State, TrackKey }
import ./travels { Course }
import ./views { ListedBottle, Story }

// A change that nobody should be able to tell from a bottle. A leg that's none is removed.
pub type Secret =
  | leader(id: Text, ship: Text, meters: Int)
  | leg(TrackKey, TrackLeg?)
  | replaced_leg(TrackKey, TrackLeg?)

fn change(edit state: State, secret: Secret) {
  match secret {
    :leader(id, ship, meters) => {
      bottle = state.bottles.get(id) else return
      :sighted(lead) = bottle.stage else return
      state.bottles.put(id, Bottle { ..bottle, stage: :sighted(Passing { ..lead, ship, meters }) })
    }
    :leg(key, some(track)) => state.tracks.put(key, track)
    :leg(key, none) => state.tracks.remove(key)
    :replaced_leg(key, some(track)) => state.replaced_tracks.put(key, track)
    :replaced_leg(key, none) => state.replaced_tracks.remove(key)
  }
}

// A refusal could give a secret away too.
type Outcome<T> = replied(T) | refused(error.Error)

fn story_for(
  state: State,
  members: Members,
  who: MaybeStaff<Text>,
  id: Str,
  now: Time,
) -> Outcome<Story> {
  readable = access.for_caller(state, who, id) catch refusal { return :refused(refusal) }
  :replied(views.story(state, members, readable, now))
}

// GET /bottles/:id, and each item of GET /holding
pub fn a_story_keeps_secrets(
  edit state: State,
  secret: Secret,
  members: Members,
  who: MaybeStaff<Text>,
  id: Str,
  now: Time,
) -> ProofOnly<Bool> fails nothing {
  claim result

  before = story_for(state, members, who, id, now)
  change(edit state, secret)
  after = story_for(state, members, who, id, now)

  // Without these steps, the proof comes and goes with harmless edits, such as a new name.
  if (before, after) is (:replied(a), :replied(b)) {
    prove identical(a.summary, b.summary)
    prove a.voyages.size == b.voyages.size
    prove every i in 0..a.voyages.size { identical(a.voyages[i], b.voyages[i]) }
    prove identical(a.voyages, b.voyages)
  }

  proof_only(identical(before, after))
}

fn course_for(state: State, who: MaybeStaff<Text>, id: Str, now: Time) -> Outcome<Course> {
  readable = access.for_caller(state, who, id) catch refusal { return :refused(refusal) }
  :replied(travels.course(state, readable, now))
}

// GET /bottles/:id/path and GET /bottles/:id/chart
pub fn a_course_keeps_secrets(
  edit state: State,
  secret: Secret,
  who: MaybeStaff<Text>,
  id: Str,
  now: Time,
) -> ProofOnly<Bool> fails nothing {
  claim result

  before = course_for(state, who, id, now)
  change(edit state, secret)
  after = course_for(state, who, id, now)
  proof_only(identical(before, after))
}

fn listed_for(
  state: State,
  members: Members,
  ship: Str,
  id: Str,
  now: Time,
) -> Outcome<ListedBottle> {
  readable = access.for_ship(state, ship, id) catch refusal { return :refused(refusal) }
  :replied(views.listed_bottle(state, members, readable, now))
}

// Each item of GET /bottles, and so the label that a sighting shares with it. A proof can't follow
// that list's reads of the disk.
pub fn a_listed_bottle_keeps_secrets(
  edit state: State,
  secret: Secret,
  members: Members,
  ship: Str,
  id: Str,
  now: Time,
) -> ProofOnly<Bool> fails nothing {
  claim result

  before = listed_for(state, members, ship, id, now)
  change(edit state, secret)
  after = listed_for(state, members, ship, id, now)
  proof_only(identical(before, after))
}
