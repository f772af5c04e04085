// A bottle, and the stages that it goes through. This is where it's decided who gets one.
import ./currents { refloating }
import ./globe { Fix, Leg, Time, hour }
import ./passing { Grace, Passing, TrackLeg, first_passing }

pub type Stage =
  // Nobody has passed it before this fix, which may be up to a watch ahead of the clock. Its saved
  // path goes further only if a sighting has been withdrawn, or its next watch is crowded. The same
  // goes for a stranded bottle.
  | drifting(Fix)
  | stranded(Fix, Text)
  // This is the best passing so far. While it stands, only an earlier one can matter, so the bottle
  // drifts no further.
  | sighted(Passing)
  | held(Passing)
  | sunk(Fix)

// How many seconds a finder may keep a bottle.
pub type Keep = Int where 1 <= it <= 8760 * hour
pub const default_keep = 720 * hour

// Each throw begins a voyage, and so does washing overboard. They're numbered from 0, and `voyage`
// and `thrower` are the latest's. `keep_until` is the latest find's.
pub data Bottle {
  author: Text,
  number: Int,
  voyage: Int = 0,
  thrower: Text,
  stage: Stage,
  keep_until: Time? = none,
}

// When the sea next has something to do with it.
pub fn Bottle.due(self) -> Int? {
  match @stage {
    :drifting(_) | :stranded(_, _) => @drifts_from()?.at
    :sighted(leader) => leader.grace_ends + 1
    :held(_) => try @keep_until
    :sunk(_) => none
  }
}

// Where the next leg of its path begins, unless it has stopped for a ship or been sunk.
pub fn Bottle.drifts_from(self) -> Fix? {
  match @stage {
    :drifting(reached) => reached
    :stranded(fix, _) => refloating(fix)
    :sighted(_) | :held(_) | :sunk(_) => none
  }
}

pub fn Bottle.leader(self) -> Passing? {
  if @stage is :sighted(leader) { leader } else { none }
}

// A stranded bottle is still open, since a late track may have passed it on its way to the beach.
pub fn Bottle.is_open_to(self, ship: Str) -> Bool {
  match @stage {
    :drifting(_) | :stranded(_, _) | :sighted(_) => ship != @thrower
    :held(_) | :sunk(_) => false
  }
}

// Whether a new track has to be compared with this leg of the bottle's path. If not, the bottle has
// a better passing, or will be compared with every track when it gets there.
pub fn Bottle.has_reached(self, drifted: Leg) -> Bool {
  match @stage {
    :drifting(reached) | :stranded(reached, _) => drifted.start.at < reached.at
    :sighted(leader) => drifted.start.at <= leader.fix.at
    else => true
  }
}

pub fn Bottle.would_lead(self, passing: Passing) -> Bool {
  @is_open_to(passing.ship) and not (@stage is :sighted(leader) and not passing.beats(leader))
}

// Enters a passing in the contest for this voyage.
pub fn Bottle.sight(edit self, passing: Passing) {
  claim self == old self or self == Bottle { ..old self, stage: :sighted(passing) }
  claim if old @stage is :held(_) | :sunk(_) or passing.ship == @thrower { self == old self }

  // The lead is no later than this passing, nor than the lead before it.
  claim if old @stage is :drifting(_) | :stranded(_, _) | :sighted(_) and passing.ship != @thrower {
    @stage is :sighted(leader) and leader.fix.at <= passing.fix.at
  }

  claim if old @stage is :sighted(earlier) {
    @stage is :sighted(leader) and leader.fix.at <= earlier.fix.at
  }

  if @would_lead(passing) { @stage = :sighted(passing) }
}

// The lead that it had, if `next` has given that up and not for a better one.
pub fn Bottle.lead_given_up(self, next: Bottle) -> Passing? {
  lead = try @leader()
  match next.stage {
    :sighted(rival) if rival == lead or rival.beats(lead) => none
    :held(_) | :sunk(_) => none
    :drifting(_) | :stranded(_, _) | :sighted(_) => lead
  }
}

// All that drifting and new passings can do to a bottle.
pub spec fn Bottle.may_drift_to(self, next: Bottle) -> Bool {
  next == Bottle { ..self, stage: next.stage } and match (@stage, next.stage) {
    (:drifting(_) | :stranded(_, _), :drifting(_) | :stranded(_, _)) => true
    (:drifting(_) | :stranded(_, _), :sighted(lead)) => lead.ship != @thrower
    (:sighted(lead), :sighted(rival)) => {
      rival == lead or (rival.beats(lead) and rival.ship != @thrower)
    }
    else => next.stage == @stage
  }
}

// The passing that has won, once its grace period is over.
pub fn Bottle.winner(self, now: Time) -> Passing? {
  claim (result is not none) == (@stage is :sighted(leader) and now > leader.grace_ends)
  claim if result is some(won) { @stage == :sighted(won) }

  leader = try @leader()
  if now > leader.grace_ends { leader } else { none }
}

// Whether its holder's time is up. It has then washed overboard, even if that isn't saved yet.
pub fn Bottle.is_overdue(self, now: Int) -> Bool {
  @stage is :held(_) and @keep_until is some(until) and now >= until
}

pub fn Bottle.is_held_by(self, ship: Str, now: Int) -> Bool {
  @stage is :held(find) and find.ship == ship and not @is_overdue(now)
}

// The ship's find, while it holds the bottle.
pub fn Bottle.find_held_by(self, ship: Str, now: Time) -> Passing? {
  if @stage is :held(find) and @is_held_by(ship, now) { find } else { none }
}

// The steps that any change to a stored bottle has to keep to. `ship` is who makes the change.
pub fn Bottle.may_become(self, next: Bottle, ship: Str, now: Int) -> Bool {
  if next.author != @author or next.number != @number { return false }
  if next.voyage != @voyage {
    :held(find) = @stage else return false
    return next.voyage == @voyage + 1 and next.thrower == find.ship and match next.stage {
      :drifting(_) | :stranded(_, _) | :sighted(_) => ship == find.ship or @is_overdue(now)
      :sunk(_) => @is_overdue(now)
      :held(_) => false
    }
  }

  next.thrower == @thrower and match (@stage, next.stage) {
    (:drifting(_) | :stranded(_, _), :drifting(_) | :stranded(_, _) | :sighted(_)) => true
    (:sighted(leader), :sighted(rival)) if rival == leader or rival.beats(leader) => true
    (:sighted(leader), :drifting(_) | :stranded(_, _) | :sighted(_)) => {
      ship == leader.ship and now <= leader.grace_ends
    }
    (:sighted(leader), :held(find)) => find == leader
    (:sunk(_), _) => next.stage == @stage
    (_, :sunk(_)) => not @is_overdue(now)
    else => next.stage == @stage
  }
}

fn after_both(take bottle: Bottle, first: Passing, second: Passing) -> Bottle {
  bottle.sight(first)
  bottle.sight(second)
  bottle
}

pub proof fn upload_order_never_decides(bottle: Bottle, a: Passing, b: Passing) {
  claim after_both(bottle, a, b).leader()?.ship == after_both(bottle, b, a).leader()?.ship
  claim after_both(bottle, a, b).leader()?.fix.at == after_both(bottle, b, a).leader()?.fix.at
}

// Once a passing has won, no track that arrives from then on could have beaten it, or even tied.
pub proof fn a_winner_is_never_too_early(
  bottle: Bottle,
  now: Time,
  drift: Leg,
  ship: Str,
  late: TrackLeg,
  grace: Grace,
) {
  require late.received >= now
  require bottle.stage is :sighted(leader) and leader.grace_ends == leader.fix.at + grace
  claim if bottle.winner(now) is some(won)
      and first_passing(drift, ship, late, grace) is some(rival) {
    won.fix.at < rival.fix.at
  }
}
