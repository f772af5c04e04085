// Plays generated contests, and compares the leads and finds with a model of the spec's rule.
import random
import tasks
import server/saved_state
import ./access
import ./bottle { Keep, default_keep }
import ./globe { Place, day, degree, hour }
import ./passing { Passing }
import ./state { Sea }
import ./tracks
import ./traffic { max_room }
import ./travels
import ./views

const dropped = Fix { at: 1_798_762_600, place: Place { lat: 0, lon: -179_800_000 } }
const grace = 2 * day

type Hours = Int where 0 <= it <= 72

// A ship reports one fix, `after` the drop. It's either right on the bottle, or 30 miles north.
data Entry { after: Hours, delay: Hours, misses: Bool }

// Where the bottle would be if nobody found it. It crosses the date line on its first day.
fn free_place(at: Time) -> Place {
  var fix = dropped
  loop {
    :afloat(leg) = currents.drift(1, 0, fix) else panic("it's far from land")
    if at <= leg.end.at { return leg.place_at(at) }
    fix = leg.end
  }
}

fn catch_up(edit state: State, now: Time) {
  while state.bottles.get("b") is some(bottle) and bottle.due() is some(due) and due <= now {
    advance(edit state, "b", now)
  }
}

// If it's busy, the upload leaves every bottle whose sighting it withdraws to catch up later.
fn upload(edit state: State, ship: Str, fixes: [Fix], now: Time, is_busy: Bool = false) {
  added = tracks.add_fixes(edit state, ship, fixes, now)
  follow_track(edit state, ship, added, now, if is_busy { 0 } else { max_work_per_upload })
}

// "A bottle goes to the earliest passing ship among tracks received within the grace period."
fn model_winner(entries: [Entry]) -> (Int, Int)? {
  var best: (Int, Int)? = none
  for ship, entry in entries {
    if entry.misses or entry.delay * hour > grace { continue }
    if not (best is some((after, _)) and after <= entry.after) { best = (entry.after, ship) }
  }

  best
}

expect free_place(dropped.at + day).lon > 0

test "the find is the model's, whenever the uploads, the drop and the sea's work come" (
  entries: [Entry; 5],
  drop_delay: Hours,
  work_every: Hours,
) {
  var state = State { chosen_sea: Sea { seed: 1, grace } }
  var first_seen: Passing? = none
  for hours in 0..=145 {
    now = dropped.at + hours * hour
    if hours % (work_every + 1) == 0 { catch_up(edit state, now) }
    if hours == drop_delay { drop_bottle(edit state, "b", "ann", "Ahoy", dropped, now) }

    // Ties go to the lower id, so the higher ones upload first.
    for ship, entry in reverse entries {
      if entry.after + entry.delay != hours { continue }
      at = dropped.at + entry.after * hour
      var place = free_place(at)
      if entry.misses { place.lat += degree / 2 }
      upload(edit state, "{ship}", [Fix { at, place }], now)
    }

    if first_seen is none { first_seen = state.finds.get(("b", 0)) }
    expect state.finds.get(("b", 0)) == first_seen
  }

  catch_up(edit state, dropped.at + 146 * hour)
  expect state.finds.get(("b", 0)).map(find => (find.fix.at, find.ship))
    == model_winner(entries).map(((after, ship)) => (dropped.at + after * hour, "{ship}"))
}

// Where a fix is from the bottle. A line from north to south runs over it, and one to a fix that's
// far off may be too fast to join.
table Side  | miles_north: Int {
  north     | 45
  south     | -45
  far_north | 400
  far_south | -400
  alongside | 10
}

type Turn = Int where 0 <= it <= 12

// One fix of a ship's log. It's taken after some turns of 5 hours, and sent some more after that.
data Report { taken: Turn, delay: Turn, side: Side }

data Received { fix: Fix, at: Time }

fn received(report: Report) -> Received {
  at = dropped.at + report.taken * 5 * hour
  var place = free_place(at)
  place.lat += report.side.miles_north * degree / 60
  Received { fix: Fix { at, place }, at: at + report.delay * 5 * hour }
}

// "A ship's position at any moment is settled by the fixes that had arrived when that moment's
// grace period ended." So a line between two fixes counts for a moment if both had arrived by then,
// and none between them had. `log` is in order of arrival, and a second fix for a time is skipped.
fn model_passings(ship: Str, log: [Received], drifted: Leg, grace_time: Int) -> List<Passing> {
  var saved = List<Received>(), passings = List<Passing>()
  for item in log {
    if not saved.any(other => other.fix.at == item.fix.at) { saved.push(item) }
  }

  for a in saved {
    for b in saved.filter(b => b.fix.at >= a.fix.at) {
      leg = Leg { start: a.fix, end: b.fix }
      if leg.duration() > 48 * hour or leg.miles() > F64(leg.duration()) / 60.0 { continue }
      track = TrackLeg { leg, received: max(a.at, b.at) }
      found = first_passing(drifted, ship, track, grace_time) else continue
      if not saved.any(c => a.fix.at < c.fix.at < b.fix.at and c.at <= found.fix.at + grace_time) {
        passings.push(found)
      }
    }
  }

  passings
}

// A bottle that nobody finds.
data Adrift { number: Int, fix: Fix, refloated: Time? = none }

// "Exactly 14 days after stranding, it floats off from the same place." That gives no leg.
fn Adrift.go_on(edit self) -> Leg? {
  if currents.drift(1, @number, @fix, @refloated) is :afloat(leg) {
    @fix = leg.end
    return leg
  }

  @fix.at += 14 * day
  @refloated = @fix.at
  none
}

// Where it is at that time, and whether it's ashore.
fn model_position(number: Int, thrown: Fix, at: Time) -> (Place, Bool) {
  var adrift = Adrift { number, fix: thrown }
  loop {
    leg = adrift.go_on()
    if at < adrift.fix.at {
      return (leg?.place_at(at) else adrift.fix.place, leg is none)
    }
  }
}

// The earliest passing of a voyage's free path, by the fixes that have arrived.
fn model_lead(
  logs: [List<Received>],
  number: Int,
  voyage: Voyage,
  now: Time,
  grace_time: Int = grace,
) -> Passing? {
  var adrift = Adrift { number, fix: voyage.thrown }
  while adrift.fix.at <= now {
    leg = adrift.go_on() else continue
    var passings = List<Passing>()
    for ship, log in logs {
      if "{ship}" != voyage.ship {
        passings.append(model_passings("{ship}", log, leg, grace_time))
      }
    }

    if passings.min_by(it => (it.fix.at, it.meters, it.ship[..])) is some(first) { return first }
  }

  none
}

test "the lead and the find are the model's, in whatever order ships send their fixes" (
  reports: [[Report; 5]; 3],
  drop_delay: Turn,
  work_every: Turn,
  is_busy: Bool,
) {
  set_time_limit(120s)
  fleet = reports.map(ship => ship.map(report => received(report)))
  var state = State { chosen_sea: Sea { seed: 1, grace } }
  var logs = List.filled(fleet.size, List<Received>())
  drop_turn = each(drop_delay, drop_delay + 12, 25)  // The last is after every fix has arrived.
  for turn in 0..=25 {
    now = dropped.at + turn * 5 * hour
    if turn == drop_turn { drop_bottle(edit state, "b", "ann", "Ahoy", dropped, now) }
    for ship, all in fleet {
      arriving = all.filter(item => item.at == now)
      logs[ship].extend(arriving)
      upload(edit state, "{ship}", arriving.map(item => item.fix), now, is_busy)
    }

    if turn % (work_every + 1) != 0 and turn < 25 { continue }
    catch_up(edit state, now)
    bottle = state.bottles.get("b") else continue
    match model_lead(logs, 0, Voyage { ship: "ann", thrown: dropped }, now) {
      none => expect bottle.stage is :drifting(reached) and reached.place == free_place(reached.at)
      some(lead) if now > lead.fix.at + grace => expect bottle.stage == :held(lead)
      some(lead) => expect bottle.stage == :sighted(lead)
    }
  }
}

// Makes a change as the server would, and expects it to keep the stored rules.
fn change(edit state: State, ship: Str, now: Time, step: fn(edit State)) {
  before = copy state
  step(edit state)
  var tx = saved_state.fake_tx(ship, Moment.from_seconds(now))
  saved_state.run_rules(before, state, edit tx)
  expect tx.broken_rule.map(rule => "{rule.text()}") == none
}

// Three ships sail around three bottles, and throw back those that they find.
type Game {
  rng: random.Rng,
  now: Time = dropped.at,
  state: State = State { chosen_sea: Sea { seed: 1, grace } },
  unsent: List<(Int, Received)> = [],

  // The model is the fixes that each ship has sent, and each bottle's voyages and its holder's
  // time.
  logs: List<List<Received>> = [[], [], []],
  voyages: List<List<Voyage>> = [],
  keep_until: Map<Int, Time> = Map(),
}

const turn_time = 5 * hour

fn Game.grace_time(self) -> Int { @state.sea().grace }

// A bottle that has washed overboard is far behind the others, so the ships go back for it.
fn Game.fix_at(edit self, at: Time, sides: [Side]) -> Fix {
  var place = free_place(at)
  for number, voyages in @voyages {
    Voyage { thrown, washed_overboard, .. } = voyages[voyages.size - 1]
    if washed_overboard and thrown.at <= at { place = model_position(number, thrown, at).0 }
  }

  place.lat += sides[@rng.below(sides.size)].miles_north * degree / 60
  Fix { at, place }
}

// A drop or a throw is reported up to three days late.
fn Game.overboard(edit self) -> Fix {
  at = max(dropped.at, @now - @rng.below(72 * hour))
  @fix_at(at, [:alongside, :alongside, :north, :south])
}

fn Game.model_find(self, number: Int, voyage: Voyage) -> Passing? {
  lead = try model_lead(@logs, number, voyage, @now, @grace_time())
  if @now > lead.fix.at + @grace_time() { lead } else { none }
}

fn Game.sail(edit self, ship: Int) {
  if @rng.below(4) == 0 {
    fix = @fix_at(@now, [:north, :north, :south, :south, :far_north, :alongside])
    @unsent.push((ship, Received { fix, at: @now + @rng.below(13) * turn_time }))
  }

  arriving = @unsent.filter(((sender, item)) => sender == ship and item.at == @now).map(it => it.1)
  if not arriving.is_empty() { @send(ship, arriving) }
}

fn Game.send(edit self, ship: Int, arriving: [Received]) {
  @logs[ship].extend(arriving)
  (fixes, now, is_busy) = (arriving.map(item => item.fix), @now, @rng.below(2) == 0)
  change(edit @state, "{ship}", now, state => upload(edit state, "{ship}", fixes, now, is_busy))
}

fn Game.drop_at(edit self, thrown: Fix) {
  (id, ship, now) = ("{@voyages.size}", "{@rng.below(3)}", @now)
  change(edit @state, ship, now, state => drop_bottle(edit state, id, ship, "Ahoy", thrown, now))
  @voyages.push([Voyage { ship, thrown }])
}

// "When the service confirms a find, it fixes `keep_until` as that moment plus `KEEP`. At
// `keep_until` the bottle begins a new voyage from the place where it was found."
fn Game.model_keeping(edit self, number: Int) {
  while @model_find(number, @voyages[number][@voyages[number].size - 1]) is some(find) {
    until = @keep_until.get(number) else @now + @state.keep
    @keep_until[number] = until
    if @now < until { return }

    thrown = Fix { at: until, place: find.fix.place }
    @voyages[number].push(Voyage { ship: find.ship, thrown, washed_overboard: true })
    _ = @keep_until.swap_remove(number)
  }
}

// Lets the sea catch up with a bottle, and compares each of its voyages with the model.
fn Game.compare(edit self, number: Int) {
  (id, now) = ("{number}", @now)
  while @state.bottle(id).due() is some(due) and due <= now {
    change(edit @state, "", now, state => advance(edit state, id, now))
  }

  @model_keeping(number)
  bottle = @state.bottle(id)
  expect @state.voyages.all().under(id).values() == @voyages[number]
  if bottle.stage is :held(_) { expect bottle.keep_until == @keep_until.get(number) }
  expect bottle.voyage == @voyages[number].size - 1
  for index, voyage in @voyages[number] {
    expect @state.finds.get((id, index)) == @model_find(number, voyage)
  }

  latest = @voyages[number][bottle.voyage]
  match model_lead(@logs, number, latest, now, @grace_time()) {
    none
        if latest.thrown.at <= now
          and model_position(number, latest.thrown, now) is (place, true) => {
      expect bottle.stage is :stranded(fix, _) and fix.place == place
    }
    none => expect bottle.stage is :drifting(_)
    some(lead) if now > lead.fix.at + @grace_time() => expect bottle.stage == :held(lead)
    some(lead) => expect bottle.stage == :sighted(lead)
  }
}

// Every ship tries, and only the finder may succeed, while it has time.
fn Game.throw(edit self, number: Int) {
  (id, thrown, now) = ("{number}", @overboard(), @now)
  for ship in ["0", "1", "2"] {
    found = @state.bottle(id).stage
    var refusal: overboard.Refusal? = none
    change(edit @state, ship, now, state => {
      _ = throw_back(edit state, id, ship, "Fair winds", thrown, now) catch reason {
        refusal = reason
      }
    })

    if found is :held(find) and find.ship == ship and now < @keep_until[number] {
      expect refusal == if thrown.at > find.fix.at + grace { none } else { some(:too_early) }
    } else {
      expect refusal == :not_holding
    }

    if refusal is none {
      @voyages[number].push(Voyage { ship, thrown })
      _ = @keep_until.swap_remove(number)
    }
  }
}

fn play(seed: Int, keep: Keep) -> Game {
  var game = Game { rng: random.new(seed) }
  game.state.keep = keep
  for _ in 0..48 {
    if game.voyages.size < 3 and game.rng.below(3) == 0 { game.drop_at(game.overboard()) }
    for ship in 0..3 { game.sail(ship) }
    for number in 0..game.voyages.size {
      if game.rng.below(3) > 0 { continue }

      // A throw may come before the sea has got round to washing the bottle overboard.
      if game.state.bottle("{number}").is_overdue(game.now) { game.throw(number) }
      game.compare(number)
      game.throw(number)
    }

    game.now += turn_time
  }

  for number in 0..game.voyages.size { game.compare(number) }
  game
}

test "the leads and finds of several bottles are the model's, on each voyage" (seed: Int) {
  set_time_limit(120s)
  _ = play(seed, each(default_keep, 3 * turn_time))
}

test "those games have third voyages, replaced legs, and authors who find their own bottles" {
  games = [1, 2, 3, 4, 5].map(seed => play(seed, default_keep))
  expect games.any(game => game.voyages.any(voyages => voyages.size >= 3))
  expect games.any(game => game.state.replaced_tracks.size() >= 3)
  expect games.any(game => game.state.finds.all()
    .to_list()
    .any((((id, _), find)) => { find.ship == game.state.bottle(id).author }))
}

test "with a short time to keep them, bottles wash overboard and are found again" {
  expect [1, 2, 3].map(seed => play(seed, 3 * turn_time)).any(game => {
    game.state.finds.all()
      .keys()
      .any(((id, voyage)) => game.state.voyage(id, voyage).washed_overboard)
  })
}

// Each is at a corner of four zones. Near the ice, a bottle's reach is wider than a zone.
table Waters  | lat: Int | lon: Int {
  fram_strait | 78       | 0
  ross_sea    | -74      | -180
  forties     | -44      | 20
  equator     | 0        | -180
}

// The fixes are taken at most a second off the hour, so some are just either side of a watch's end.
// They arrive at once, later, or just either side of some fix's grace period.
fn log_around(edit rng: random.Rng, thrown: Fix) -> List<Received> {
  offset = rng.below(3) - 1
  List.filled_by(6, _ => {
    at = thrown.at + (rng.below(8) - 1) * 3 * hour + offset
    (north, east) = (F64(rng.below(161) - 80), F64(rng.below(161) - 80))
    place = Place {
      lat: thrown.place.lat + globe.angle_of(north / globe.miles_per_degree),
      lon: globe.wrap(
        thrown.place.lon + globe.angle_of(east / globe.miles_per_degree_east(thrown.place.lat))
      ),
    }

    delays = [-299, day, grace - 3 * hour, grace - rng.below(3 * hour), grace]
    Received { fix: Fix { at, place }, at: at + delays[rng.below(5)] + rng.below(3) - 1 }
  })
}

test "the lead and the find are the model's in any waters, at the ends of watches and of grace" (
  waters: Waters,
  seed: Int,
) {
  set_time_limit(120s)
  place = Place { lat: waters.lat * degree, lon: waters.lon * degree }
  thrown = Fix { at: dropped.at / day * day, place }
  var game = Game { rng: random.new(seed) }
  for ship in 0..3 {
    game.unsent.append(log_around(edit game.rng, thrown).map(it => (ship, it)))
  }

  drop_turn = game.rng.below(game.unsent.size)
  for turn, (ship, item) in game.unsent.sorted_by(it => it.1.at) {
    game.now = item.at
    game.send(ship, [item])
    if turn == drop_turn { game.drop_at(thrown) }
    if turn >= drop_turn { game.compare(0) }
  }

  game.now = thrown.at + day + grace
  game.compare(0)
}

// A bottle that's dropped on this lee shore is off Chile a day before it strands.
const lee_shore = Fix { ..dropped, place: Place { lat: -46 * degree, lon: -77 * degree } }
const stranded_at = 1_799_582_400

const off_chile = Fix {
  at: stranded_at - day,
  place: model_position(0, lee_shore, stranded_at - day).0,
}

expect not model_position(0, off_chile, stranded_at - 1).1
  and model_position(0, off_chile, stranded_at).1

// The fixes are from around the stranding or the refloating, and mostly in a line across the path.
fn log_by_the_beach(edit rng: random.Rng, grace_time: Int) -> List<Received> {
  (hours, offset) = ([-12, -6, 0, 0, 6, 12], rng.below(3) - 1)
  List.filled_by(6, _ => {
    at = stranded_at + min(1, rng.below(3)) * 14 * day + hours[rng.below(6)] * hour + offset
    var place = model_position(0, off_chile, at).0
    place.lat += [0, 45, 45, -45, -45, 400][rng.below(6)] * degree / 60
    delays = [0, day, 3 * day, 15 * day, grace_time, grace_time + day]
    Received { fix: Fix { at, place }, at: at + delays[rng.below(6)] }
  })
}

test "the lead and the find are the model's before, during and after a stranding" (seed: Int) {
  set_time_limit(120s)
  grace_time = each(2 * day, 20 * day)
  var game = Game {
    rng: random.new(seed),
    state: State { chosen_sea: Sea { seed: 1, grace: grace_time } },
  }

  for ship in 0..3 {
    game.unsent.append(log_by_the_beach(edit game.rng, grace_time).map(it => (ship, it)))
  }

  drop_turn = game.rng.below(game.unsent.size)
  for turn, (ship, item) in game.unsent.sorted_by(it => it.1.at) {
    game.now = item.at
    game.send(ship, [item])
    if turn == drop_turn { game.drop_at(off_chile) }
    if turn >= drop_turn and game.rng.below(3) == 0 { game.compare(0) }
  }

  game.now += grace_time
  game.compare(0)
}

// A ship's fix, this many hours after the drop and degrees north of the bottle.
fn fix_near(hours: Int, north: Int) -> Fix {
  at = dropped.at + hours * hour
  place = free_place(at)
  Fix { at, place: Place { ..place, lat: place.lat + north * degree } }
}

// Bo leads by a line from north of the bottle to south of it, some 2 hours after the drop.
fn led_by_bo(now: Time) -> State {
  var state = State { chosen_sea: Sea { seed: 1, grace } }
  drop_bottle(edit state, "b", "ann", "Ahoy", dropped, now)
  upload(edit state, "bo", [fix_near(0, 1), fix_near(6, -1)], now)
  state
}

test "a fix puts a sighting later in the last second of its grace period, but not in the next" {
  var state = led_by_bo(dropped.at + day)
  lead = state.bottle("b").leader() else panic("bo leads")
  late_by = each(0, 1)
  upload(edit state, "bo", [fix_near(3, 1)], lead.grace_ends + late_by)
  after = state.bottle("b").leader() else panic("bo still passes it")
  expect if late_by == 0 { after.fix.at > dropped.at + 3 * hour } else { after == lead }
}

test "a bottle has washed overboard on time, even if it's read or sunk before the sea gets to it" {
  var state = led_by_bo(dropped.at + day)
  catch_up(edit state, dropped.at + 3 * day)
  keep_until = dropped.at + 3 * day + 720 * hour
  now = keep_until + each(0, day)
  var caught_up = copy state
  catch_up(edit caught_up, now)
  washed = caught_up.voyage("b", 1)
  expect washed.washed_overboard and washed.thrown.at == keep_until

  readable = access.for_ship(state, "ann", "b")
  expect views.summary(state, readable, keep_until - 1).status == "found"
  expect views.summary(state, readable, now) == views.just_thrown("b", washed.thrown)
  expect travels.voyages(state, readable, now) == caught_up.voyages.all().to_list()
  expect travels.course(state, readable, now).route().last()?.fix == some(washed.thrown)

  last_seen = travels.end_of(state, readable, now)
  sink(edit state, "b", last_seen, now)
  expect state.voyage("b", 1) == washed and state.bottle("b").stage == :sunk(washed.thrown)
}

test "a bottle that has refloated is drifting, even if it's read before the sea gets to it" {
  var state = State { chosen_sea: Sea { seed: 1, grace } }
  drop_bottle(edit state, "b", "ann", "Ahoy", off_chile, stranded_at)
  (readable, refloats_at) = (access.for_ship(state, "ann", "b"), stranded_at + 14 * day)
  expect views.summary(state, readable, refloats_at - 1).status == "stranded"
  expect views.summary(state, readable, refloats_at).status == "drifting"
}

test "a bottle that's still catching up isn't given to a ship further along its path" {
  now = dropped.at + 40 * hour
  var state = led_by_bo(now)
  upload(edit state, "cy", [fix_near(20, 0)], now)
  upload(edit state, "bo", [fix_near(1, 5)], now, is_busy: true)
  upload(edit state, "di", [fix_near(30, 0)], now)
  catch_up(edit state, now)
  expect state.bottle("b").leader()?.ship == "cy"
}

test "a bottle that had stranded is on the same beach, or as far past it, once its sighting goes" {
  thrown = lee_shore
  now = each(stranded_at + day, thrown.at + 90 * day)
  var state = State { chosen_sea: Sea { seed: 1, grace: 90 * day } }
  drop_bottle(edit state, "b", "ann", "Ahoy", thrown, now)
  catch_up(edit state, now)
  (beached, strandings) = (state.bottle("b"), state.strandings.all().values())
  expect strandings[0].fix.at == stranded_at
  if now < stranded_at + 14 * day { expect beached.stage is :stranded(_, _) }

  fixes = [(0, 1), (6, -1), (1, 5)].map(((hours, north)) => Fix {
    at: thrown.at + hours * hour,
    place: Place { ..thrown.place, lat: thrown.place.lat + north * degree },
  })

  upload(edit state, "bo", fixes[..2], now)
  expect state.bottle("b").stage is :sighted(_)
  upload(edit state, "bo", fixes[2..], now)
  catch_up(edit state, now)
  expect state.bottle("b") == beached and state.strandings.all().values() == strandings
}

test "a bottle that has only caught up as far as its beach isn't given to a ship further on" {
  now = stranded_at + 20 * day
  var state = State { chosen_sea: Sea { seed: 1, grace: 90 * day } }
  drop_bottle(edit state, "b", "ann", "Ahoy", off_chile, now)
  catch_up(edit state, now)
  on_path = [15, 18].map(days => {
    at = stranded_at + days * day
    Fix { at, place: model_position(0, off_chile, at).0 }
  })

  beach = state.strandings.all().values()[0]
  state.bottles.put("b", Bottle { ..state.bottle("b"), stage: :stranded(beach.fix, beach.coast) })

  // Its readers still see it as far on as its saved path goes.
  expect travels.end_of(state, access.for_ship(state, "ann", "b"), now).at == now
  _ = tracks.add_fixes(edit state, "cy", [on_path[0]], now)
  upload(edit state, "di", [on_path[1]], now)
  catch_up(edit state, now)
  expect state.bottle("b").leader()?.ship == "cy"
}

// These ships circle a corner of four zones, in reach of the bottle, from 3 hours after its drop.
fn add_crowd(edit state: State, ship_count: Int, now: Time) {
  circling = List.filled_by(150, i => {
    side = if i % 2 == 0 { 1000 } else { -1000 }
    Fix {
      at: dropped.at + 3 * hour + i * 60,
      place: Place { lat: side, lon: globe.wrap(180 * degree + side) },
    }
  })

  for ship in 0..ship_count { upload(edit state, "{ship}", circling, now) }
}

type Request = drop | throw | correction

// Makes one of Bo's requests. Returns the new state, and the bottle that's now anyone's to find.
fn after_request(take state: State, request: Request, now: Time) -> (State, Text) {
  match request {
    :drop => drop_bottle(edit state, "c", "bo", "Ahoy", dropped, now)
    :throw => {
      find = Passing { ship: "bo", fix: dropped, meters: 0, grace_ends: 0 }
      state.bottles.insert("c", Bottle { ..state.bottle("b"), stage: :held(find) })
      _ = throw_back(edit state, "c", "bo", "Fair winds", dropped, now)
    }
    :correction => upload(edit state, "bo", [fix_near(1, 9)], now)
  }

  (state, if request is :correction { "b" } else { "c" })
}

// A test counts calls and passes of loops as its CPU time, so this is the same on any machine.
test "a request takes little work in any crowd, and the crowd's passing still leads" {
  set_time_limit(120s)
  now = dropped.at + 7 * hour
  var crowded = led_by_bo(now)
  add_crowd(edit crowded, each(1, 16, 17, 80), now)
  for request in Request.all {
    limits = tasks.Limits { cpu: :total(20ms) }
    (after, id) = tasks.isolated(limits: limits, () => after_request(copy crowded, request, now))
    var state = copy after
    advance(edit state, id, now)
    expect state.bottle(id).leader() is some(lead)
      and lead.ship == "0"
      and lead.fix.at == dropped.at + 3 * hour
  }
}

test "beside too many bottles, an upload has to come in parts, but one new fix is always taken" {
  now = dropped.at + day
  var state = led_by_bo(now)
  log = [fix_near(1, 9), fix_near(2, 9)]
  var at_once = copy state
  both = tracks.add_fixes(edit at_once, "bo", log, now)
  expect follow_track(edit at_once, "bo", both, now, max_path_legs: 0) fails TooMuchAtOnce {}

  // The second part repeats the first.
  for part in [log[..1], log[..]] {
    added = tracks.add_fixes(edit state, "bo", part, now)
    follow_track(edit state, "bo", added, now, max_path_legs: 0)
    expect added.fix_count == 1 and state.bottle("b").stage is :drifting(_)
  }
}

type Room = Int where 0 <= it <= 40_000

// Each ship reports a fix, and then a bottle is dropped and drifts past all that has been reported.
test "a bottle gets the same lead whatever earlier bottles have left in memory" (
  reports: [Report; 8],
  room: Room,
) {
  set_time_limit(120s)
  var state = State { chosen_sea: Sea { seed: 1, grace }, traffic_room: each(room, max_room) }
  var logs = List.filled(2, List<Received>())
  for number, item in reports.map(report => received(report)).sorted_by(it => it.at) {
    (id, ship, now) = ("{number}", number % 2, item.at)
    logs[ship].push(item)
    upload(edit state, "{ship}", [item.fix], now)
    drop_bottle(edit state, id, "ann", "Ahoy", dropped, now)
    expect state.bottle(id).leader()
      == model_lead(logs, number, Voyage { ship: "ann", thrown: dropped }, now)
    expect state.traffic.all().values().sum(it => it.bytes()) <= state.traffic_room
  }
}

test "a leg that's in memory gives no passing once it's replaced by legs in other zones" {
  now = dropped.at + 30 * hour
  var state = State { chosen_sea: Sea { seed: 1, grace } }
  upload(edit state, "bo", [fix_near(0, 4), fix_near(30, -8)], now)
  drop_bottle(edit state, "b", "ann", "Ahoy", dropped, now)
  lead = state.bottle("b").leader() else panic("bo's line runs over it")

  upload(edit state, "bo", [fix_near(9, 9)], now)
  passed_in = zones.sailed_through(Leg { start: lead.fix, end: lead.fix })[0]
  expect traffic.cached(state, passed_in) is not none

  drop_bottle(edit state, "c", "ann", "Ahoy", dropped, now)
  for id in ["b", "c"] {
    expect state.bottle(id).leader() is some(later) and later.fix.at > dropped.at + 18 * hour
  }
}
