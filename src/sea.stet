// What happens to bottles, as changes to the stored data.
//
// Each leg of a bottle's path is compared with each nearby leg of a track when the later of the two
// is saved. So it doesn't matter which comes first, or how far the sea has fallen behind the clock.
// If the leg that gave a bottle's lead is replaced, the bottle goes over its path again from there.
part sea_proof

import ./bottle { Bottle }
import ./currents
import ./evidence { has_real_lead, is_in_doubt, leads_are_real, was_sailed }
import ./globe { Fix, Leg, Time }
import ./overboard
import ./passing { TrackLeg, first_passing }
import ./state { Line, LineText, PathKey, State, Stranding, Voyage, washed_voyage }
import ./tracks { Added }
import ./traffic { Traffic }
import ./zones { Zone }

// A bottle that was dropped long ago, or among many tracks, catches up over several changes, so
// others needn't wait for it.
const max_watches_per_change = 60
const max_comparisons_per_change = 10_000

// So do the bottles whose sightings an upload withdraws, once it has done this much work on them.
// Work is counted in comparisons, and these are about what the other steps cost.
const max_work_per_upload = 5_000_000
const work_per_row_read = 20
const work_per_watch = 2_000

// An upload's new legs are compared with the nearby legs of bottles' paths in one change, which
// others wait for. Past this many, it has to come in parts, unless it only adds one fix.
const max_path_legs_per_upload = 500_000

pub data TooMuchAtOnce {}

// The legs of tracks that a change has used, since its bottles may share zones, and its work so
// far.
data Search {
  by_zone: Map<Zone, Frozen<Traffic>> = Map(),
  work: Int = 0,

  // A watch is searched whole, however crowded it is. That could take more time than a request has,
  // so only the sea's own job goes into one that needs more than a change's comparisons.
  enters_crowds: Bool = false,
}

pub fn drop_bottle(edit state: State, id: Str, ship: Str, note: LineText, thrown: Fix, now: Time) {
  bottle = Bottle {
    author: ship,
    number: state.bottles.size(),
    thrower: ship,
    stage: :drifting(thrown),
  }

  state.bottles.insert(id, bottle)
  state.readers.insert((ship, id), :author)
  state.voyages.insert((id, 0), Voyage { ship, thrown })
  state.lines.insert((id, 0), Line { text: note, written: now })
  drift(edit state, id, now)
}

// Returns where it went in.
pub fn throw_back(
  edit state: State,
  id: Str,
  ship: Str,
  line: LineText,
  on_track: Fix?,
  now: Time,
) -> Fix {
  bottle = state.bottle(id)
  thrown = overboard.admit_throw(bottle, ship, state.has_washed_off(id, ship, now), on_track, now)
  begin_voyage(edit state, id, Voyage { ship, thrown })
  state.lines.insert((id, bottle.voyage + 1), Line { text: line, written: now })
  drift(edit state, id, now)
  thrown
}

fn begin_voyage(edit state: State, id: Str, begun: Voyage) {
  bottle = state.bottle(id)
  (voyage, thrower) = (bottle.voyage + 1, begun.ship)
  state.bottles.put(id, Bottle { ..bottle, voyage, thrower, stage: :drifting(begun.thrown) })
  state.voyages.insert((id, voyage), begun)
}

fn wash_overboard_if_due(edit state: State, id: Str, now: Time) {
  if washed_voyage(state.bottle(id), now) is some(washed) { begin_voyage(edit state, id, washed) }
}

// Erases the bottle's lines. Its travels and its confirmed finds stay on record.
pub fn sink(edit state: State, id: Str, last_seen: Fix, now: Time) {
  wash_overboard_if_due(edit state, id, now)
  bottle = state.bottle(id)
  if bottle.stage is :sunk(_) { return }

  state.bottles.put(id, Bottle { ..bottle, stage: :sunk(last_seen) })
  _ = state.lines.remove_range(:under(id))
}

// Does whatever has come due for this bottle.
pub fn advance(edit state: State, id: Str, now: Time) {
  wash_overboard_if_due(edit state, id, now)
  bottle = state.bottle(id)
  find = bottle.winner(now) else return drift(edit state, id, now, enters_crowds: true)
  state.finds.insert((id, bottle.voyage), find)
  if find.ship != bottle.author { state.readers.put((find.ship, id), :finder) }
  state.bottles.put(id, Bottle { ..bottle, stage: :held(find), keep_until: now + state.keep })
}

fn drift(edit state: State, id: Str, now: Time, enters_crowds: Bool = false) {
  var search = Search { enters_crowds }
  drift_with(edit search, edit state, id, now)
  traffic.cache(edit state, search.by_zone)
}

fn drift_with(edit search: Search, edit state: State, id: Str, now: Time) {
  claim paths_only_grow(old state, state)
  claim have_only_drifted(old state, state) and state.bottles.differs_only_at(old state.bottles, id)
  claim leads_are_real(old state, state)

  var bottle = state.bottle(id), comparisons = 0
  if bottle.drifts_from() is none { return }

  spec at_first = bottle
  for _ in 0..max_watches_per_change {
    invariant at_first.may_drift_to(bottle)
    invariant has_real_lead(state, id, bottle)

    reached = bottle.drifts_from() else break
    if reached.at > now or comparisons >= max_comparisons_per_change { break }
    search.work += work_per_watch
    match next_drift(edit state, id, bottle, reached) {
      :ashore(coast) => bottle.stage = :stranded(reached, coast)
      :afloat(leg) => {
        if not search.enters_crowds and is_crowded(state, leg) { break }
        bottle.stage = :drifting(leg.end)
        comparisons += look_for_ships(edit search, state, edit bottle, leg)
      }
    }
  }

  state.bottles.put(id, bottle)
  search.work += comparisons
}

// Where the bottle goes from `reached`. That's added to its travels, unless it's there already.
fn next_drift(edit state: State, id: Str, bottle: Bottle, reached: Fix) -> currents.Drift {
  claim paths_only_grow(old state, state)
  claim if result is :afloat(leg) {
    state.paths.row((id, bottle.voyage, reached.at)) == some(leg)
  }

  key = (id, bottle.voyage, reached.at)
  if state.paths.get(key) is some(saved) { return :afloat(saved) }
  if state.strandings.get(key) is some(saved) { return :ashore(saved.coast) }

  refloated = state.refloating_before(id, bottle.voyage, reached.at)?.at
  next = currents.drift(state.sea().seed, bottle.number, reached, refloated)
  match next {
    :afloat(leg) => state.paths.insert(key, leg)
    :ashore(coast) => state.strandings.insert(key, Stranding { fix: reached, coast })
  }

  next
}

fn is_crowded(state: State, drifted: Leg) -> Bool {
  zones.in_reach_of(drifted).sum(zone => state.count_tracks_in(zone)) > max_comparisons_per_change
}

// Returns how many legs of tracks it looked at.
fn look_for_ships(edit search: Search, state: State, edit bottle: Bottle, leg: Leg) -> Int {
  claim (old bottle).may_drift_to(bottle)
  claim bottle == old bottle or (bottle.stage is :sighted(lead) and was_sailed(state, leg, lead))

  var comparisons = 0
  for zone in zones.in_reach_of(leg) {
    nearby = search.traffic_in(state, zone)
    comparisons += nearby.leg_count
    for (ship, copies) in nearby.ships {
      invariant bottle == old bottle
        or (bottle.stage is :sighted(lead) and was_sailed(state, leg, lead))

      look_for_ship(state, edit bottle, leg, ship, copies)
    }
  }

  comparisons
}

fn Search.traffic_in(edit self, state: State, zone: Zone) -> Frozen<Traffic> {
  if not @by_zone.has(zone) {
    @by_zone[zone] = traffic.cached(state, zone) else {
      fresh = traffic.read(state, zone)
      @work += fresh.leg_count * work_per_row_read
      fresh
    }
  }

  @by_zone[zone]
}

// The copies of a ship's legs show which could take the lead, and then the saved legs decide.
fn look_for_ship(state: State, edit bottle: Bottle, leg: Leg, ship: Str, copies: [TrackLeg]) {
  claim (old bottle).may_drift_to(bottle)
  claim bottle == old bottle or (bottle.stage is :sighted(lead) and was_sailed(state, leg, lead))

  grace = state.sea().grace
  for copied in copies {
    invariant (old bottle).may_drift_to(bottle)
    invariant bottle == old bottle
      or (bottle.stage is :sighted(lead) and was_sailed(state, leg, lead))

    rival = first_passing(leg, ship, copied, grace) else continue
    if not bottle.would_lead(rival) { continue }

    track = state.track_on_record(tracks.key_of(ship, copied.leg))
    if first_passing(leg, ship, track, grace) is some(passing) { bottle.sight(passing) }
  }
}

// Brings the sightings up to date with what a ship has just added to its track.
pub fn follow_track(
  edit state: State,
  ship: Str,
  added: Added,
  now: Time,
  max_work: Int = max_work_per_upload,
  max_path_legs: Int = max_path_legs_per_upload,
) {
  proved require tracks.are_received(state, ship, added.legs, now)
  claim have_followed(old state, state, ship, added.replaced, now)
  claim paths_only_grow(old state, state)
  claim if succeeds { mends_leads(old state, state, ship, added.replaced, now) }
  claim if added.fix_count <= 1 { succeeds }

  by_zone = timely_legs_by_zone(state, ship, added.legs, now)
  if added.fix_count > 1
      and by_zone.keys().sum(zone => state.count_paths_in(zone)) > max_path_legs {
    fail TooMuchAtOnce {}
  }

  unsighted = withdraw_sightings(edit state, ship, added.replaced, now)
  look_for_bottles(edit state, ship, by_zone)

  // What this reads isn't cached, so that an upload adds nothing to a memory that may be full.
  var search = Search {}
  for id in unsighted {
    invariant mends_leads(old state, state, ship, added.replaced, now)

    if search.work >= max_work { break }
    drift_with(edit search, edit state, id, now)
  }
}

fn are_in_order(legs: [Leg]) -> Bool {
  every i in 1..legs.size { legs[i - 1].end.at <= legs[i].start.at }
}

fn any_covers(legs: [Leg], at: Time) -> Bool {
  proved require are_in_order(legs)
  claim result == any leg in legs { leg.covers(at) }

  proof ends_are_in_order(legs)
  legs.get(legs.partition_point(leg => leg.end.at < at)) is some(leg) and leg.covers(at)
}

// Puts back each bottle that the ship leads for by one of these legs, unless that's settled, to
// the start of the watch in which it was passed. Returns their ids.
fn withdraw_sightings(edit state: State, ship: Str, replaced: [Leg], now: Time) -> List<Text> {
  require are_in_order(replaced)
  claim have_withdrawn(old state, state, ship, replaced, now)
  claim every id: Text {
    not has_doubtful_lead(state.bottles.row(id), ship, replaced, now)
  }

  var ids = List<Text>()
  if replaced.is_empty() { return ids }

  led = state.bottles.all_with_key(it => it.leader, ship).keys()
  for done, id in led {
    invariant have_withdrawn(old state, state, ship, replaced, now)
    invariant every i in 0..done {
      not has_doubtful_lead(state.bottles.row(led[i]), ship, replaced, now)
    }

    bottle = state.bottle(id)
    :sighted(leader) = bottle.stage else continue
    if not any_covers(replaced, leader.fix.at) or now > leader.grace_ends { continue }

    drifted =
      state.drift_before(id, bottle.voyage, leader.fix.at) else panic("it was passed on its path")
    state.bottles.put(id, Bottle { ..bottle, stage: :drifting(drifted.start) })
    ids.push(id)
  }

  ids
}

// Of the legs that a ship has just added to its track, those that came in time to pass a bottle.
fn timely_legs_by_zone(
  state: State,
  ship: Str,
  legs: [Leg],
  now: Time,
) -> Map<Zone, List<TrackLeg>> {
  proved require tracks.are_received(state, ship, legs, now)
  claim every _, nearby in result { are_saved(state, ship, nearby) }

  grace = state.sea().grace
  var by_zone = Map<Zone, List<TrackLeg>>()
  for leg in legs {
    if leg.end.at + grace < now { continue }
    for zone in zones.sailed_through(leg) {
      by_zone.get_or_insert(zone, []).push(TrackLeg { leg, received: now })
    }
  }

  by_zone
}

// Enters the passings of those legs.
fn look_for_bottles(edit state: State, ship: Str, by_zone: Map<Zone, List<TrackLeg>>) {
  proved require every _, nearby in by_zone { are_saved(state, ship, nearby) }
  claim have_only_drifted(old state, state) and leads_are_real(old state, state)

  for zone, nearby in by_zone {
    invariant have_only_drifted(old state, state) and leads_are_real(old state, state)

    for (key, drifted) in state.paths.all_with_key(it => it.zone, zone).to_list() {
      enter_passings(edit state, key, drifted, ship, nearby)
    }
  }
}

// Compares a leg of a bottle's path with these legs of a ship's track.
fn enter_passings(edit state: State, key: PathKey, drifted: Leg, ship: Str, nearby: [TrackLeg]) {
  proved require state.paths.row(key) == some(drifted) and are_saved(state, ship, nearby)
  claim have_only_drifted(old state, state) and leads_are_real(old state, state)

  (id, voyage, _) = key
  was = state.bottle(id)
  if voyage != was.voyage or not was.is_open_to(ship) or not was.has_reached(drifted) { return }

  grace = state.sea().grace
  var bottle = copy was
  for track in nearby {
    invariant was.may_drift_to(bottle)
    invariant bottle == was or (bottle.stage is :sighted(lead) and was_sailed(state, drifted, lead))

    if first_passing(drifted, ship, track, grace) is some(passing) { bottle.sight(passing) }
  }

  if bottle.stage != was.stage { state.bottles.put(id, bottle) }
}
