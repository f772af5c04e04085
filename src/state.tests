// These tests break each rule in `State.rules` on purpose. The routes never do, so nothing else
// would notice if a rule were weakened.
import ./bottle { Stage }
import ./globe { Latitude, Place }
import ./tracks

const here = Fix { at: 100, place: Place { lat: 0, lon: 0 } }
const lone_fix = Leg { start: here, end: here }
const note = Line { text: "Ahoy", written: 100 }
const by_bo = Passing { ship: "bo", fix: here, meters: 0, grace_ends: 200 }
const time_is_up = 1_000

fn leg_from(start: Time, end: Time) -> Leg {
  Leg { start: Fix { ..here, at: start }, end: Fix { ..here, at: end } }
}

// Ann's bottle "b" is at this stage of its first voyage. It lies still, with Bo and Di beside it.
fn state_at(stage: Stage) -> State {
  var state = State { chosen_sea: Sea { seed: 1, grace: 100 } }
  keep_until: Time? = if stage is :held(_) { time_is_up } else { none }
  state.bottles.put("b", Bottle { author: "ann", number: 0, thrower: "ann", stage, keep_until })
  state.voyages.put(("b", 0), Voyage { ship: "ann", thrown: here })
  state.lines.put(("b", 0), note)
  state.readers.put(("ann", "b"), :author)
  state.tracks.put(("ann", 100, 100), TrackLeg { leg: lone_fix, received: 100 })
  state.paths.put(("b", 0, 100), leg_from(100, 300))
  state.barred.put("rogue", ())
  for ship in ["bo", "di"] {
    state.tracks.put((ship, 0, 200), TrackLeg { leg: leg_from(0, 200), received: 200 })
  }

  if stage is :held(find) { state.finds.put(("b", 0), find) }
  state
}

// The name of the first rule that the change breaks, or "" if it breaks none.
fn broken_from(before: State, ship: Str, change: fn(edit State), now: Int = 201) -> Text {
  role = if ship == "mod" { moderator_role } else { ship_role }
  var after = copy before, tx = saved_state.fake_tx(ship, Moment.from_seconds(now), role)
  change(edit after)
  saved_state.run_rules(before, after, edit tx)
  if tx.broken_rule is some(rule) { "{rule.text()}" } else { "" }
}

fn broken_by(stage: Stage, ship: Str, change: fn(edit State), now: Int = 201) -> Text {
  broken_from(state_at(stage), ship, change, now)
}

fn allows(stage: Stage, ship: Str, change: fn(edit State), now: Int = 201) -> Bool {
  broken_by(stage, ship, change, now) == ""
}

fn set_stage(edit state: State, stage: Stage) {
  state.bottles.put("b", Bottle { ..state.bottle("b"), stage })
}

fn confirm(edit state: State, find: Passing, keep_until: Time? = 201 + default_keep) {
  state.bottles.put("b", Bottle { ..state.bottle("b"), stage: :held(find), keep_until })
  state.finds.put(("b", 0), find)
  state.readers.put((find.ship, "b"), :finder)
}

fn throw(edit state: State, thrower: Str, at: Time = 201) {
  thrown = Fix { ..here, at }
  state.bottles.put("b", Bottle {
    ..state.bottle("b"),
    voyage: 1,
    thrower,
    stage: :drifting(thrown),
  })

  state.voyages.put(("b", 1), Voyage { ship: thrower, thrown })
  state.lines.put(("b", 1), note)
}

test "only the leader is confirmed, and only after the grace period" {
  expect allows(:sighted(by_bo), "", state => confirm(edit state, by_bo))
  expect not allows(
    :sighted(by_bo),
    "",
    state => confirm(edit state, by_bo, 200 + default_keep),
    now: 200,
  )
  expect not allows(:sighted(by_bo), "", state => confirm(edit state, Passing {
    ..by_bo,
    ship: "cy",
  }))

  expect not allows(:sighted(by_bo), "", state => set_stage(edit state, :held(by_bo)), now: 200)
}

test "a find isn't confirmed if a saved track passed the bottle first" {
  by_di = Passing { ..by_bo, ship: "di" }
  expect broken_by(:sighted(by_di), "", state => confirm(edit state, by_di))
    .contains("before its finder")
}

// Cy's find comes a year after Bo's passing, and the bottle has lain still all that time.
test "a better passing is noticed a year back, and on a leg that has been replaced" {
  var state = state_at(:drifting(here))
  for start in 300..366 * globe.day by 6 * globe.hour {
    state.paths.put(("b", 0, start), leg_from(start, start + 6 * globe.hour))
  }

  find = Passing { ..by_bo, ship: "cy", fix: Fix { ..here, at: 366 * globe.day } }
  for ship in ["bo", "di"] { state.tracks.remove((ship, 0, 200)) }
  expect not audit.is_beaten(state, "b", state.bottle("b"), find)  // Ann threw it.

  replaced = each(200, 201)
  state.replaced_tracks.put(("bo", 0, 200), TrackLeg {
    leg: leg_from(0, 200),
    received: 200,
    replaced,
  })

  expect audit.is_beaten(state, "b", state.bottle("b"), find) == (replaced == 201)
}

// Bo reports where he was at time 100, and the bottle is put at this stage.
fn bo_reports(edit state: State, lat: Latitude, stage: Stage, now: Time = 200) {
  _ = tracks.add_fixes(edit state, "bo", [Fix { at: 100, place: Place { lat, lon: 0 } }], now)
  set_stage(edit state, stage)
}

const far_north = 10 * globe.degree
const later_by_cy = Passing { ..by_bo, ship: "cy", fix: Fix { ..here, at: 101 } }

// The stages at which the bottle has gone on past Bo's passing.
fn each_stage_past_bo() -> Stage {
  each(
    Stage.sighted(later_by_cy),
    Stage.sighted(Passing { ..by_bo, ship: "cy" }),
    Stage.drifting(Fix { ..here, at: 300 }),
    Stage.stranded(Fix { ..here, at: 300 }, "Peru"),
  )
}

test "only its own ship can give up a lead, and only within the grace period" {
  stage = if each(false, true) { each_stage_past_bo() } else { Stage.drifting(here) }
  expect allows(:sighted(by_bo), "bo", state => bo_reports(edit state, far_north, stage), now: 200)
  expect broken_by(:sighted(by_bo), "bo", state => bo_reports(edit state, far_north, stage, 201))
    .contains("only lost")
  expect broken_by(:sighted(by_bo), "cy", state => set_stage(edit state, stage), now: 200)
    .contains("only lost")
  expect not allows(:held(by_bo), "bo", state => set_stage(edit state, stage), now: 200)
}

test "a lead isn't given up unless a leg at that moment is replaced" {
  stage = if each(false, true) { each_stage_past_bo() } else { Stage.drifting(here) }
  expect broken_by(:sighted(by_bo), "bo", state => set_stage(edit state, stage), now: 200)
    .contains("only given up")

  // This lead is from a time that the replaced leg doesn't cover.
  beyond = Passing { ..by_bo, fix: Fix { ..here, at: 201 } }
  expect broken_by(:sighted(beyond), "bo", state => {
    bo_reports(edit state, far_north, :drifting(here))
  }, now: 200).contains("only given up")
}

test "a lead isn't passed over if the new fixes still give it" {
  stage = each_stage_past_bo()
  expect broken_by(:sighted(by_bo), "bo", state => bo_reports(edit state, 0, stage), now: 200)
    .contains("only given up")

  // It may go back to be worked out again.
  expect allows(
    :sighted(by_bo),
    "bo",
    state => bo_reports(edit state, 0, :drifting(here)),
    now: 200,
  )
}

test "no other ship takes a lead with a later passing, and a find is never taken back" {
  expect allows(:sighted(later_by_cy), "bo", state => set_stage(edit state, :sighted(by_bo)))
  expect not allows(:sighted(by_bo), "cy", state => set_stage(edit state, :sighted(later_by_cy)))
  expect not allows(:held(later_by_cy), "bo", state => set_stage(edit state, :sighted(by_bo)))
  expect not allows(:held(by_bo), "", state => state.finds.remove(("b", 0)))
  expect not allows(:held(by_bo), "", state => state.bottles.remove("b"))
}

test "only the holder throws a bottle back and adds a line" {
  expect allows(:held(by_bo), "bo", state => throw(edit state, "bo"))
  expect broken_by(:held(by_bo), "bo", state => {
    throw(edit state, "bo")
    state.lines.remove(("b", 1))
  }).contains("saves a line")

  expect not allows(:held(by_bo), "cy", state => throw(edit state, "cy"))
  expect not allows(:sighted(by_bo), "bo", state => throw(edit state, "bo"))
  expect not allows(:held(by_bo), "cy", state => state.lines.put(("b", 1), note))
  expect not allows(:held(by_bo), "bo", state => state.lines.put(("b", 2), note))
  expect not allows(:held(by_bo), "bo", state => state.lines.remove(("b", 0)))
}

test "a throw is recorded under its finder, and dated after the find's grace period" {
  expect broken_by(:held(by_bo), "bo", state => throw(edit state, "bo", at: 200))
    .contains("dated after")
  expect broken_by(:held(by_bo), "bo", state => {
    throw(edit state, "bo")
    state.voyages.put(("b", 1), Voyage { ..state.voyage("b", 1), ship: "cy" })
  }).contains("the finder's")

  expect broken_by(:held(by_bo), "bo", state => {
    throw(edit state, "bo")
    state.voyages.remove(("b", 1))
  }).contains("is recorded")
}

test "a holder's time is fixed as its find is confirmed, and never changes" {
  wrong: List<Time?> = [none, 200 + default_keep, 202 + default_keep]
  for keep_until in wrong {
    expect broken_by(:sighted(by_bo), "", state => confirm(edit state, by_bo, keep_until))
      .contains("time is fixed")
    expect broken_by(:held(by_bo), "", state => {
      state.bottles.put("b", Bottle { ..state.bottle("b"), keep_until })
    }).contains("time is fixed")
  }
}

test "a bottle that was held before there was a limit gets the upgrade's, once" {
  var before = state_at(:held(by_bo))
  before.upgrade = :begun(500)
  (had, gets) = each((false, 500), (false, 501), (true, 500))
  if not had {
    before.bottles.put("b", Bottle { ..before.bottle("b"), keep_until: none })
  }

  broken = broken_from(before, "", state => {
    state.bottles.put("b", Bottle { ..state.bottle("b"), keep_until: Time(gets) })
  })

  expect if not had and gets == 500 { broken == "" } else { broken.contains("time is fixed") }
}

const washed = Voyage { ship: "bo", thrown: Fix { ..here, at: time_is_up }, washed_overboard: true }

fn wash(edit state: State, voyage: Voyage) {
  throw(edit state, voyage.ship)
  state.voyages.put(("b", 1), voyage)
  state.lines.remove(("b", 1))
}

test "a bottle is thrown only before its holder's time is up, and washes overboard only after" {
  now = each(time_is_up - 1, time_is_up)
  is_up = now == time_is_up
  expect allows(:held(by_bo), "bo", state => throw(edit state, "bo"), now) != is_up
  for ship in ["", "bo"] {
    expect allows(:held(by_bo), ship, state => wash(edit state, washed), now) == is_up
  }

  // If it's sunk after that, it has still washed overboard.
  for is_washed in [false, true] {
    expect (is_washed == is_up) == allows(:held(by_bo), "mod", state => {
      if is_washed { wash(edit state, washed) }
      set_stage(edit state, :sunk(here))
      state.lines.remove(("b", 0))
    }, now)
  }
}

test "a bottle washes overboard from its holder, where it was found, with no line" {
  for wrong in [
    Voyage { ..washed, ship: "cy" },
    Voyage { ..washed, thrown: Fix { ..here, at: time_is_up + 1 } },
    Voyage { ..washed, thrown: Fix { at: time_is_up, place: Place { lat: 0, lon: 1 } } },
    Voyage { ..washed, washed_overboard: false },
  ] {
    expect not allows(:held(by_bo), "", state => wash(edit state, wrong), now: 2_000)
  }

  expect not allows(:sunk(here), "", state => wash(edit state, washed), now: 2_000)
  expect broken_by(:held(by_bo), "bo", state => {
    wash(edit state, washed)
    state.lines.put(("b", 1), note)
  }, now: 2_000).contains("adds a line")
}

fn drop(edit state: State, bottle: Bottle) {
  state.bottles.put("new", bottle)
  state.voyages.put(("new", bottle.voyage), Voyage { ship: "bo", thrown: here })
  state.lines.put(("new", bottle.voyage), note)
  state.readers.put(("bo", "new"), :author)
}

test "a new bottle is its dropper's" {
  own = Bottle { author: "bo", number: 1, thrower: "bo", stage: :drifting(here) }
  expect allows(:drifting(here), "bo", state => drop(edit state, own))

  wrong = each(
    Bottle { ..own, author: "cy" },
    Bottle { ..own, thrower: "cy" },
    Bottle { ..own, voyage: 1 },
    Bottle { ..own, stage: :sunk(here) },
  )
  expect broken_by(:drifting(here), "bo", state => drop(edit state, wrong)).contains("a new bottle")
}

test "the ship that last threw a bottle doesn't lead for it, though its author later may" {
  by_ann = Passing { ..by_bo, ship: "ann" }
  expect broken_by(:drifting(here), "ann", state => set_stage(edit state, :sighted(by_ann)))
    .contains("never leads")

  lead = each(by_ann, by_bo)
  broken = broken_by(:held(by_bo), "bo", state => {
    throw(edit state, "bo")
    set_stage(edit state, :sighted(lead))
  })

  expect if lead == by_ann { broken == "" } else { broken.contains("never leads") }
}

test "a crew can't sink a bottle, and nobody raises one" {
  expect not allows(:drifting(here), "ann", state => {
    set_stage(edit state, :sunk(here))
    state.lines.remove(("b", 0))
  })

  expect not allows(:sunk(here), "ann", state => set_stage(edit state, :drifting(here)))
}

test "a moderator sinks a bottle at any stage, but not without erasing its lines" {
  stage = each(Stage.drifting(here), Stage.sighted(by_bo), Stage.held(by_bo))
  expect allows(stage, "mod", state => {
    set_stage(edit state, :sunk(here))
    state.lines.remove(("b", 0))
  })

  expect broken_by(stage, "mod", state => set_stage(edit state, :sunk(here)))
    .contains("its lines go with it")
}

test "a bottle keeps its author and its number" {
  (author, number) = each(("bo", 0), ("ann", 1))
  expect not allows(:drifting(here), "bo", state => {
    state.bottles.put("b", Bottle { ..state.bottle("b"), author, number })
  })
}

test "a sighting doesn't make a ship a reader" {
  expect allows(:held(by_bo), "", state => state.readers.put(("bo", "b"), :finder))
  expect not allows(:sighted(by_bo), "", state => state.readers.put(("bo", "b"), :finder))
}

test "a bottle's author and its finder get to read it, and aren't shut out later" {
  expect broken_by(:drifting(here), "bo", state => {
    drop(edit state, Bottle { author: "bo", number: 1, thrower: "bo", stage: :drifting(here) })
    state.readers.remove(("bo", "new"))
  }).contains("an author may read")

  expect broken_by(:sighted(by_bo), "", state => {
    confirm(edit state, by_bo)
    state.readers.remove(("bo", "b"))
  }).contains("a finder gets")

  expect broken_by(:sighted(by_bo), "", state => state.finds.put(("b", 0), by_bo))
    .contains("a finder gets")
  expect broken_by(:held(by_bo), "bo", state => state.readers.remove(("ann", "b")))
    .contains("shut out")
}

test "a late leg isn't passed off as one that came in time" {
  track = each(
    TrackLeg { leg: lone_fix, received: 200 },
    TrackLeg { leg: lone_fix, received: 201, replaced: 201 },
  )

  expect broken_by(:drifting(here), "bo", state => state.tracks.put(("bo", 100, 100), track))
    .contains("when it arrives")
}

test "the sea, tracks and voyages aren't rewritten" {
  track = TrackLeg { leg: lone_fix, received: 201 }
  expect allows(:drifting(here), "bo", state => state.tracks.put(("bo", 100, 100), track))
  expect not allows(:drifting(here), "cy", state => state.tracks.put(("bo", 100, 100), track))
  expect not allows(:drifting(here), "ann", state => state.tracks.put(("ann", 100, 100), track))
  expect not allows(:drifting(here), "ann", state => state.voyages.remove(("b", 0)))
  expect not allows(:drifting(here), "", state => state.chosen_sea = Sea { seed: 1, grace: 99 })
}

test "a path begins at its throw, and each leg where the last one ended" {
  expect allows(:held(by_bo), "bo", state => {
    state.paths.put(("b", 0, 300), leg_from(300, 400))
    throw(edit state, "bo", at: 201)
    state.paths.put(("b", 1, 201), leg_from(201, 400))
  })

  elsewhere = Leg { ..leg_from(300, 400), start: Fix { at: 300, place: Place { lat: 0, lon: 1 } } }
  (voyage, start, leg) = each(
    (0, 300, elsewhere),
    (0, 301, leg_from(301, 400)),
    (0, 301, leg_from(300, 400)),
    (1, 200, leg_from(200, 400)),
  )

  expect broken_by(:held(by_bo), "bo", state => {
    throw(edit state, "bo", at: 201)
    state.paths.put(("b", voyage, start), leg)
  }).contains("without a jump")
}

const beach = Stranding { fix: Fix { ..here, at: 300 }, coast: "Peru" }
const refloated = 300 + 14 * globe.day

test "a bottle strands where its path ends, and drifts on from there just 14 days later" {
  stranding = each(
    beach,
    Stranding { ..beach, fix: here },
    Stranding { ..beach, fix: Fix { ..here, at: 301 } },
    Stranding { ..beach, fix: Fix { at: 300, place: Place { lat: 0, lon: 1 } } },
  )

  broken = broken_by(:drifting(here), "", state => {
    state.strandings.put(("b", 0, stranding.fix.at), stranding)
  })

  expect if stranding == beach { broken == "" } else { broken.contains("strands at the end") }
  for start in [300, refloated - 1, refloated, refloated + 1] {
    expect (start == refloated) == allows(:drifting(here), "", state => {
      state.strandings.put(("b", 0, 300), beach)
      state.paths.put(("b", 0, start), leg_from(start, start + 100))
    })
  }
}

test "a find isn't confirmed for a time when the bottle was ashore" {
  at = each(299, 300, refloated - 1, refloated)
  find = Passing { ..by_bo, fix: Fix { ..here, at } }
  var before = state_at(:sighted(find))
  for ship in ["bo", "di"] { before.tracks.remove((ship, 0, 200)) }
  before.strandings.put(("b", 0, 300), beach)
  broken = broken_from(before, "", state => confirm(edit state, find))
  expect if at == 299 or at == refloated { broken == "" } else { broken.contains("ashore") }
  expect broken_from(before, "", state => state.strandings.remove(("b", 0, 300)))
    .contains("rewritten")
}

// Takes the leg from 0 to 200 out of Di's track, and adds legs between these times.
fn refine(edit state: State, times: [Int], kept: TrackLeg?) {
  state.tracks.remove(("di", 0, 200))
  if kept is some(track) { state.replaced_tracks.put(("di", 0, 200), track) }
  for i in 1..times.size {
    leg = leg_from(times[i - 1], times[i])
    state.tracks.put(("di", times[i - 1], times[i]), TrackLeg { leg, received: 201 })
  }
}

test "a leg is only replaced by its own ship, keeping its fixes and its record" {
  kept = TrackLeg { leg: leg_from(0, 200), received: 200, replaced: 201 }
  expect allows(:drifting(here), "di", state => refine(edit state, [0, 100, 200], kept))
  expect not allows(:drifting(here), "cy", state => refine(edit state, [0, 100, 200], kept))
  for times in [[0, 100], [100, 200]] {
    expect not allows(:drifting(here), "di", state => refine(edit state, times, kept))
  }

  wrong: List<TrackLeg?> = [
    none,
    TrackLeg { ..kept, received: 0 },
    TrackLeg { ..kept, replaced: 200 },
  ]
  for record in wrong {
    expect not allows(:drifting(here), "di", state => refine(edit state, [0, 100, 200], record))
  }
}

test "only a moderator bars or unbars a ship, and that decides no contest" {
  expect allows(:sighted(by_bo), "mod", state => state.barred.put("bo", ()))
  expect allows(:sighted(by_bo), "mod", state => state.barred.remove("rogue"))
  ship = each("ann", "")
  expect broken_by(:sighted(by_bo), ship, state => state.barred.put("bo", ()))
    .contains("only a moderator bars")
  expect broken_by(:sighted(by_bo), ship, state => state.barred.remove("rogue"))
    .contains("only a moderator bars")
  expect broken_by(:sighted(later_by_cy), "mod", state => {
    state.barred.put("cy", ())
    set_stage(edit state, :sighted(by_bo))
  }).contains("changes no bottle")
}

test "a barred ship doesn't even add to its own track" {
  expect broken_by(:drifting(here), "rogue", state => {
    state.tracks.put(("rogue", 100, 100), TrackLeg { leg: lone_fix, received: 201 })
  }).contains("a barred ship")
}

test "only a moderator strikes a line, and that decides no contest" {
  expect allows(:sighted(by_bo), "mod", state => state.lines.remove(("b", 0)))
  expect broken_by(:sighted(by_bo), each("ann", ""), state => state.lines.remove(("b", 0)))
    .contains("only a moderator erases")
  expect broken_by(:sighted(later_by_cy), "mod", state => {
    state.lines.remove(("b", 0))
    set_stage(edit state, :sighted(by_bo))
  }).contains("striking a line changes no")
}

test "a struck line isn't saved again, and nor is a line without its voyage" {
  var struck = state_at(:held(by_bo))
  struck.lines.remove(("b", 0))
  expect broken_from(struck, each("ann", "bo", "mod"), state => state.lines.put(("b", 0), note))
    != ""
  expect broken_from(struck, "bo", state => state.lines.put(("b", 1), note))
    .contains("as its voyage begins")
}
