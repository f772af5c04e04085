// The stored data, and the rules that every change to it has to pass.
import server/saved_state { Tx }
import server/store
import ./audit
import ./bottle { Bottle, Keep, default_keep }
import ./currents
import ./evidence
import ./globe { Fix, Leg, Time }
import ./passing { Grace, Passing, TrackLeg, first_passing }
import ./traffic { Traffic, TrafficIndexes, max_room }
import ./zones { Zone }

pub const moderator_role = 1

// The tables' keys. Rows are kept in this order, so they can be found by a key's first parts.
pub type TrackKey = (Text, Int, Int)      // the ship, and the leg's start and end
pub type VoyageKey = (Text, Int)          // the bottle, and the voyage's number
pub type PathKey = (Text, Int, Int)       // the bottle, the voyage's number and the leg's start
pub type StrandingKey = (Text, Int, Int)  // the bottle, the voyage's number and when it stranded
pub type ReaderKey = (Text, Text)         // the ship and the bottle

// What the operator chose at the first start.
pub data Sea { seed: Int, grace: Grace }

pub data Voyage { ship: Text, thrown: Fix, washed_overboard: Bool = false }

// The voyage that has begun, if the bottle has been held for too long.
pub fn washed_voyage(bottle: Bottle, now: Time) -> Voyage? {
  (:held(find), some(at)) = (bottle.stage, bottle.keep_until) else return none
  if not bottle.is_overdue(now) { return none }
  Voyage { ship: find.ship, thrown: Fix { at, place: find.fix.place }, washed_overboard: true }
}

pub data Stranding { fix: Fix, coast: Text }

pub type LineText = Text
  where 1 <= it.char_count() <= 500 and not it.is_blank(),
    "must have 1 to 500 characters, and not be blank"

// A bottle's first line is its author's note.
pub data Line { text: LineText, written: Time }

pub data BottleIndexes {
  author: store.Index<Text>,
  leader: store.Index<Text>,
  holder: store.Index<(Text, Int)>,  // with its `keep_until`
  due: store.Due,
}

pub BottleIndexes is store.Indexes<Text, Bottle> {
  fn add_keys(edit self, _id: Text, bottle: Bottle) {
    @author.add(bottle.author)
    if bottle.leader() is some(passing) { @leader.add(passing.ship) }
    if bottle.stage is :held(find) and bottle.keep_until is some(until) {
      @holder.add((find.ship, until))
    }

    @due.add(bottle.due().map(at => Moment.from_seconds(at)))
  }
}

pub data LineIndexes { written: store.Index<Int> }

pub LineIndexes is store.Indexes<VoyageKey, Line> {
  fn add_keys(edit self, _key: VoyageKey, line: Line) { @written.add(line.written) }
}

pub data TrackIndexes { zone: store.Index<Zone> }

pub TrackIndexes is store.Indexes<TrackKey, TrackLeg> {
  fn add_keys(edit self, _key: TrackKey, track: TrackLeg) {
    for zone in zones.sailed_through(track.leg) { @zone.add(zone) }
  }
}

pub data PathIndexes { zone: store.Index<Zone> }

pub PathIndexes is store.Indexes<PathKey, Leg> {
  fn add_keys(edit self, _key: PathKey, leg: Leg) {
    for zone in zones.in_reach_of(leg) { @zone.add(zone) }
  }
}

pub type State {
  pub chosen_sea: Sea? = none,

  // What the operator chose at the latest start.
  pub keep: Keep = default_keep,
  pub upgrade: Upgrade = :awaited,

  // One ship's legs never overlap in time.
  pub tracks: store.Table<TrackKey, TrackLeg, store.OnDisk, TrackIndexes> = store.Table(),

  // The legs that finer ones have replaced. Each still counts for the moments that were settled by
  // then, since a drop may be reported at any time.
  pub replaced_tracks: store.Table<TrackKey, TrackLeg, store.OnDisk, TrackIndexes> = store.Table(),

  // Copies of some of those legs, and how many bytes they may take.
  pub traffic_room: Int = max_room,
  pub traffic: store.Table<Zone, Frozen<Traffic>, store.Unsaved, TrafficIndexes> = store.Table(),

  pub bottles: store.Table<Text, Bottle, store.InMemory, BottleIndexes> = store.Table(),

  pub voyages: store.Table<VoyageKey, Voyage> = store.Table(),
  pub lines: store.Table<VoyageKey, Line, store.InMemory, LineIndexes> = store.Table(),
  pub finds: store.Table<VoyageKey, Passing> = store.Table(),

  // Where each voyage has drifted.
  pub paths: store.Table<PathKey, Leg, store.OnDisk, PathIndexes> = store.Table(),

  // A path has no legs from a stranding until the bottle refloats.
  pub strandings: store.Table<StrandingKey, Stranding> = store.Table(),

  // The bottles that each ship may read.
  pub readers: store.Table<ReaderKey, Reader> = store.Table(),

  // The ships that a moderator has barred.
  pub barred: store.Table<Text, ()> = store.Table(),

  // What health.stet writes to see whether the disk works again.
  pub trials: store.Table<Text, List<u8>, store.OnDisk> = store.Table(),
}

// How far upgrade.stet has got. The time is the `keep_until` of the bottles that were already held.
pub type Upgrade = awaited | begun(Time) | done

pub type Reader = author | finder

pub State is store.Tables

pub const database = saved_state.Database<State>.new()

pub fn State.sea(self) -> Sea {
  @chosen_sea else panic("main chooses the sea before it serves")
}

pub fn State.bottle(self, id: Str) -> Bottle {
  @bottles.get(id) else panic("a bottle is never removed")
}

pub fn State.voyage(self, id: Str, number: Int) -> Voyage {
  @voyages.get((id, number)) else panic("each of a bottle's voyages is saved")
}

// The ship's last leg that starts at or before `at`.
pub fn State.leg_before(self, ship: Str, at: Time) -> Leg? {
  @tracks.all().under(ship).through((ship, at)).reversed().limit(1).values().first()?.leg
}

fn State.has_fix(self, ship: Str, fix: Fix) -> Bool {
  @leg_before(ship, fix.at) is some(leg) and (leg.start == fix or leg.end == fix)
}

// Every ship's legs in a zone, including those that have been replaced.
pub fn State.tracks_in(self, zone: Zone) -> List<(TrackKey, TrackLeg)> {
  @tracks.all_with_key(it => it.zone, zone).to_list()
    + @replaced_tracks.all_with_key(it => it.zone, zone).to_list()
}

pub fn State.track_on_record(self, key: TrackKey) -> TrackLeg {
  @tracks.get(key) else @replaced_tracks.get(key) else panic("a leg is never removed")
}

pub fn State.count_tracks_in(self, zone: Zone) -> Int {
  @tracks.count_by(it => it.zone, zone) + @replaced_tracks.count_by(it => it.zone, zone)
}

pub fn State.count_paths_in(self, zone: Zone) -> Int { @paths.count_by(it => it.zone, zone) }

// The ship's legs that say where it was at this time. At a fix there may be three.
fn State.legs_at(self, ship: Str, at: Time) -> List<(TrackKey, TrackLeg)> {
  nearest = @tracks.all().under(ship).through((ship, at)).reversed().limit(3).to_list()
  nearest.filter(((_, track)) => track.leg.covers(at))
}

// Whether the bottle has gone on past a lead that it gave up, though that ship still passes it
// then.
fn State.has_skipped(self, id: Str, bottle: Bottle, lead: Passing) -> Bool {
  drifted = @drift_before(id, bottle.voyage, lead.fix.at) else return false
  bottle.has_reached(drifted) and @legs_at(lead.ship, lead.fix.at).any(((_, track)) => {
    first_passing(drifted, lead.ship, track, @sea().grace) is some(passing)
      and not (bottle.leader() is some(leader) and not passing.beats(leader))
  })
}

// The last leg of a voyage's path that starts at or before `at`.
pub fn State.drift_before(self, id: Str, voyage: Int, at: Time) -> Leg? {
  @paths.all().under((id, voyage)).through((id, voyage, at)).reversed().limit(1).values().first()
}

// When and where a voyage floats off from its last stranding before `at`.
pub fn State.refloating_before(self, id: Str, voyage: Int, at: Int) -> Fix? {
  earlier = @strandings.all().under((id, voyage)).before((id, voyage, at))
  currents.refloating((try earlier.reversed().limit(1).values().first()).fix)
}

fn State.is_ashore(self, id: Str, voyage: Int, at: Time) -> Bool {
  @refloating_before(id, voyage, at + 1) is some(refloated) and at < refloated.at
}

// Whether this is where the voyage was thrown or refloated, or where a leg since then ended.
fn State.goes_on_from(self, id: Str, voyage: Int, fix: Fix) -> Bool {
  launched =
    @refloating_before(id, voyage, fix.at) else @voyages.get((id, voyage))?.thrown else return false
  previous = (id, voyage, max(launched.at, fix.at - currents.watch))
  fix == launched or @paths.get(previous)?.end == some(fix)
}

pub fn State.is_end_of_path(self, id: Str, voyage: Int, fix: Fix) -> Bool {
  @goes_on_from(id, voyage, fix) and not @paths.has((id, voyage, fix.at))
}

pub State is saved_state.Stored {
  keeps_members = true

  fn rules(before: State, after: State, edit tx: Tx) {
    State {
      chosen_sea,
      keep,
      upgrade,
      tracks,
      replaced_tracks,
      traffic: _,
      traffic_room: _,
      bottles,
      voyages,
      lines,
      finds,
      paths,
      strandings,
      readers,
      barred,
      trials: _,
    } = after

    same_sea = before.chosen_sea is none or chosen_sea == before.chosen_sea
    kept_same_sea = tx.keeps_rule("the seed and the grace period never change", same_sea)
    proved require kept_same_sea

    only_adds_own = tracks.all_changes(before.tracks, (key, was, row) => {
      key.0 == tx.user_id
        and (was is none
          or (row is none and replaced_tracks.has(key) and not before.replaced_tracks.has(key)))
    })

    kept_only_adds_own =
      tx.keeps_rule("only a ship's own uploads add to its track, or replace a leg", only_adds_own)
    proved require kept_only_adds_own

    true_arrivals = tracks.all_changes(before.tracks, (_, _, row) => {
      track = row else return true
      track.received == tx.now.seconds() and track.replaced is none
    })

    kept_true_arrivals = tx.keeps_rule("a leg is dated when it arrives", true_arrivals)
    proved require kept_true_arrivals

    same_history = replaced_tracks.all_changes(before.replaced_tracks, (key, was, row) => {
      was is none
        and key.0 == tx.user_id
        and before.tracks.get(key) is some(track)
        and row is some(kept)
        and kept.leg == track.leg
        and kept.received == track.received
        and kept.replaced is some(at)
        and at == tx.now.seconds()
    })

    kept_same_history = tx.keeps_rule("a replaced leg is kept as it was, for good", same_history)
    proved require kept_same_history

    fixes_stay = replaced_tracks.all_changes(before.replaced_tracks, ((ship, _, _), _, row) => {
      row is some(track)
        and after.has_fix(ship, track.leg.start)
        and after.has_fix(ship, track.leg.end)
    })

    tx.guard_rule("no saved fix is moved or removed", fixes_stay)

    same_past = voyages.all_old_rows(before.voyages, _ => false)
      and paths.all_old_rows(before.paths, _ => false)
      and strandings.all_old_rows(before.strandings, _ => false)
    kept_same_past = tx.keeps_rule("a bottle's travels are never rewritten", same_past)
    proved require kept_same_past

    paths_unbroken = paths.all_changes(before.paths, ((id, voyage, start), _, row) => {
      row is some(leg)
        and leg.start.at == start
        and after.goes_on_from(id, voyage, leg.start)
        and not after.is_ashore(id, voyage, leg.start.at)
    })

    tx.guard_rule("a bottle drifts on from its throw or refloating, without a jump", paths_unbroken)

    strands_at_end = strandings.all_changes(before.strandings, ((id, voyage, at), _, row) => {
      row is some(stranding)
        and stranding.fix.at == at
        and after.is_end_of_path(id, voyage, stranding.fix)
    })

    tx.guard_rule("a bottle strands at the end of its path", strands_at_end)

    finds_stand = finds.all_old_rows(before.finds, _ => false)
    kept_finds_stand = tx.keeps_rule("a confirmed find is never changed or removed", finds_stand)
    proved require kept_finds_stand

    finds_are_won = finds.all_changes(before.finds, ((id, voyage), _, find) => {
      before.bottles.get(id) is some(bottle)
        and bottle.voyage == voyage
        and bottle.stage is :sighted(leader)
        and find == some(leader)
        and tx.now.seconds() > leader.grace_ends
    })

    kept_finds_are_won =
      tx.keeps_rule("only the leading passing is confirmed, after its grace period", finds_are_won)
    proved require kept_finds_are_won

    finds_are_earliest = finds.all_changes(before.finds, ((id, _), _, row) => {
      row is some(find) and not audit.is_beaten(after, id, before.bottle(id), find)
    })

    tx.guard_rule("no saved track passed a bottle before its finder did", finds_are_earliest)

    finds_are_afloat = finds.all_changes(before.finds, ((id, voyage), _, row) => {
      row is some(find) and not after.is_ashore(id, voyage, find.fix.at)
    })

    tx.guard_rule("nobody finds a bottle while it's ashore", finds_are_afloat)

    held_by_find = bottles.all_changes(before.bottles, (id, was, row) => {
      if row is some(bottle) and bottle.stage is :held(find) and was?.stage != some(bottle.stage) {
        finds.get((id, bottle.voyage)) == some(find)
      } else {
        true
      }
    })

    kept_held_by_find = tx.keeps_rule("a bottle is only held by a confirmed find", held_by_find)
    proved require kept_held_by_find

    time_is_fixed = bottles.all_changes(before.bottles, (_, was, row) => {
      bottle = row else return true
      bottle.stage is not :held(_) or match was {
        some(earlier) if earlier.stage is :held(_) => bottle.keep_until == earlier.keep_until
          or (earlier.keep_until is none
            and upgrade is :begun(until)
            and bottle.keep_until == some(until))
        else => bottle.keep_until is some(until) and until == tx.now.seconds() + keep
      }
    })

    kept_time_is_fixed =
      tx.keeps_rule("a holder's time is fixed when its find is confirmed", time_is_fixed)
    proved require kept_time_is_fixed

    stages_in_order = bottles.all_changes(before.bottles, (_, was, row) => {
      row is some(bottle)
        and (if was is some(earlier) {
          earlier.may_become(bottle, tx.user_id, tx.now.seconds())
        } else {
          true
        })
    })

    kept_stages_in_order = tx.keeps_rule(
      "a lead is only lost to an earlier one or by its own ship, and only a finder throws",
      stages_in_order,
    )
    proved require kept_stages_in_order

    leads_stay = bottles.all_changes(before.bottles, (id, was, row) => {
      (some(earlier), some(bottle)) = (was, row) else return true
      lead = earlier.lead_given_up(bottle) else return true
      before.legs_at(lead.ship, lead.fix.at).any(((key, _)) => not tracks.has(key))
        and not after.has_skipped(id, bottle, lead)
    })

    tx.guard_rule("a lead is only given up as its ship's new fixes show", leads_stay)

    new_bottles_are_own = bottles.all_changes(before.bottles, (_, was, row) => {
      was is not none
        or (row is some(bottle)
          and bottle.author == tx.user_id
          and bottle.thrower == tx.user_id
          and bottle.voyage == 0
          and bottle.stage is :drifting(_) | :stranded(_, _) | :sighted(_))
    })

    kept_new_bottles_are_own =
      tx.keeps_rule("a new bottle is at sea, and its author dropped it", new_bottles_are_own)
    proved require kept_new_bottles_are_own

    thrower_never_leads = bottles.all_changes(before.bottles, (_, _, row) => {
      not (row is some(bottle) and bottle.stage is :sighted(lead) and lead.ship == bottle.thrower)
    })

    kept_thrower_never_leads =
      tx.keeps_rule("the ship that last threw a bottle never leads for it", thrower_never_leads)
    proved require kept_thrower_never_leads

    throws_on_record = bottles.all_changes(before.bottles, (id, was, row) => {
      bottle = row else return true
      key = (id, bottle.voyage)
      was?.voyage == some(bottle.voyage) or (voyages.has(key) and not before.voyages.has(key))
    })

    kept_throws_on_record = tx.keeps_rule("each drop and throw is recorded", throws_on_record)
    proved require kept_throws_on_record

    fair_throws = voyages.all_changes(before.voyages, ((id, number), _, row) => {
      voyage = row else return false
      voyage.washed_overboard
        or (voyage.ship == tx.user_id and match before.bottles.get(id) {
          none => number == 0
          some(bottle) => bottle.stage is :held(find)
            and find.ship == voyage.ship
            and number == bottle.voyage + 1
            and voyage.thrown.at > find.grace_ends
            and not (bottle.keep_until is some(until) and tx.now.seconds() >= until)
        })
    })

    kept_fair_throws = tx.keeps_rule(
      "a throw is the finder's, in time, and dated after its grace period",
      fair_throws,
    )
    proved require kept_fair_throws

    fair_washes = voyages.all_changes(before.voyages, ((id, number), _, row) => {
      voyage = row else return false
      not voyage.washed_overboard
        or (before.bottles.get(id) is some(bottle)
          and bottle.stage is :held(find)
          and bottle.keep_until == some(voyage.thrown.at)
          and voyage.thrown.at <= tx.now.seconds()
          and voyage.thrown.place == find.fix.place
          and voyage.ship == find.ship
          and number == bottle.voyage + 1)
    })

    kept_fair_washes = tx.keeps_rule(
      "a bottle washes overboard when its time is up, where it was found",
      fair_washes,
    )
    proved require kept_fair_washes

    one_line_a_throw = lines.all_changes(before.lines, ((id, voyage), was, line) => {
      if line is none { return true }

      was is none and match before.bottles.get(id) {
        none => voyage == 0
        some(bottle) =>
          bottle.is_held_by(tx.user_id, tx.now.seconds()) and voyage == bottle.voyage + 1
      }
    })

    kept_one_line_a_throw =
      tx.keeps_rule("only a bottle's holder adds a line, and only one", one_line_a_throw)
    proved require kept_one_line_a_throw

    erased_by_moderator = lines.all_changes(before.lines, (_, _, line) => {
      line is not none or tx.role >= moderator_role
    })

    kept_erased_by_moderator = tx.keeps_rule("only a moderator erases a line", erased_by_moderator)
    proved require kept_erased_by_moderator

    erased_for_good = lines.all_changes(before.lines, (key, _, line) => {
      line is none or (voyages.has(key) and not before.voyages.has(key))
    })

    kept_erased_for_good =
      tx.keeps_rule("a line is only saved as its voyage begins", erased_for_good)
    proved require kept_erased_for_good

    same_contests = bottles.all_changes(before.bottles, (_, _, _) => false)
      and finds.all_changes(before.finds, (_, _, _) => false)
      and tracks.all_changes(before.tracks, (_, _, _) => false)

    strikes_nothing = lines.all_changes(before.lines, ((id, _), _, line) => {
      line is not none or bottles.get(id)?.stage is some(:sunk(_))
    })

    strikes_decide_nothing = strikes_nothing or same_contests
    kept_strikes_decide_nothing =
      tx.keeps_rule("striking a line changes no bottle, find or track", strikes_decide_nothing)
    proved require kept_strikes_decide_nothing

    sunk_by_moderator = bottles.all_changes(before.bottles, (id, _, row) => {
      row?.stage is not some(:sunk(_)) or (tx.role >= moderator_role and lines.count_under(id) == 0)
    })

    kept_sunk_by_moderator =
      tx.keeps_rule("only a moderator sinks a bottle, and its lines go with it", sunk_by_moderator)
    proved require kept_sunk_by_moderator

    rightful_readers = readers.all_changes(before.readers, ((ship, id), _, _) => {
      bottles.get(id) is some(bottle)
        and (bottle.author == ship or bottle.is_held_by(ship, tx.now.seconds()))
    })

    kept_rightful_readers =
      tx.keeps_rule("a ship may read only a bottle that it wrote or found", rightful_readers)
    proved require kept_rightful_readers

    readers_stay = readers.all_changes(before.readers, (_, _, row) => row is not none)
    kept_readers_stay = tx.keeps_rule("a bottle's reader is never shut out", readers_stay)
    proved require kept_readers_stay

    authors_read = bottles.all_changes(before.bottles, (id, was, row) => {
      was is not none or (row is some(bottle) and readers.has((bottle.author, id)))
    })

    kept_authors_read = tx.keeps_rule("an author may read a new bottle", authors_read)
    proved require kept_authors_read

    finders_get_it = finds.all_changes(before.finds, ((id, _), _, row) => {
      (some(find), some(bottle)) = (row, bottles.get(id)) else return false
      bottle.stage == :held(find) and (find.ship == bottle.author or readers.has((find.ship, id)))
    })

    kept_finders_get_it = tx.keeps_rule("a finder gets the bottle, and may read it", finders_get_it)
    proved require kept_finders_get_it

    lines_saved = voyages.all_changes(before.voyages, (key, _, row) => {
      row?.washed_overboard == some(true) or lines.has(key)
    })

    kept_lines_saved = tx.keeps_rule("each drop and throw saves a line", lines_saved)
    proved require kept_lines_saved

    same_bars = barred.all_changes(before.barred, (_, _, _) => false)
    barred_by_moderator = same_bars or tx.role >= moderator_role
    kept_barred_by_moderator =
      tx.keeps_rule("only a moderator bars or unbars a ship", barred_by_moderator)
    proved require kept_barred_by_moderator

    bars_decide_nothing = same_bars or same_contests
    kept_bars_decide_nothing =
      tx.keeps_rule("barring or unbarring changes no bottle, find or track", bars_decide_nothing)
    proved require kept_bars_decide_nothing

    tx.guard_rule("a barred ship changes nothing", not before.barred.has(tx.user_id))

    // Only a test that breaks a rule on purpose skips these.
    if not tx.skips_proof {
      proved require evidence.fixes_stay(before, after)
      proved require evidence.leads_stay(before, after)
      proved require evidence.leads_are_real(before, after)
    }
  }
}
