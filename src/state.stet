// The stored data. state_rules.stet has the rules that every change to it has to pass.
part state_rules

import server/saved_state { Tx }
import server/store
import ./audit
import ./bottle { Bottle, Keep, default_keep }
import ./currents
import ./evidence
import ./globe { Fix, Leg, Time }
import ./passing { Grace, Passing, TrackLeg, first_passing }
import ./traffic { Traffic, TrafficIndexes, max_room }
import ./zones { Zone }

pub const ship_role = 0  // which the sign-in library gives each ship that joins
pub const moderator_role = 1

// The tables' keys. Rows are kept in this order, so they can be found by a key's first parts.
pub type TrackKey = (Text, Int, Int)      // the ship, and the leg's start and end
pub type VoyageKey = (Text, Int)          // the bottle, and the voyage's number
pub type PathKey = (Text, Int, Int)       // the bottle, the voyage's number and the leg's start
pub type StrandingKey = (Text, Int, Int)  // the bottle, the voyage's number and when it stranded
pub type ReaderKey = (Text, Text)         // the ship and the bottle

// What the operator chose at the first start.
pub data Sea { seed: Int, grace: Grace }

pub data Voyage { ship: Text, thrown: Fix, washed_overboard: Bool = false }

// The voyage that has begun, if the bottle has been held for too long.
pub fn washed_voyage(bottle: Bottle, now: Time) -> Voyage? {
  (:held(find), some(at)) = (bottle.stage, bottle.keep_until) else return none
  if not bottle.is_overdue(now) { return none }
  Voyage { ship: find.ship, thrown: Fix { at, place: find.fix.place }, washed_overboard: true }
}

pub data Stranding { fix: Fix, coast: Text }

pub type LineText = Text
  where 1 <= it.char_count() <= 500 and not it.is_blank(),
    "must have 1 to 500 characters, and not be blank"

// A bottle's first line is its author's note.
pub data Line { text: LineText, written: Time }

pub data BottleIndexes {
  author: store.Index<Text>,
  leader: store.Index<Text>,
  holder: store.Index<(Text, Int)>,  // with its `keep_until`
  due: store.Due,
}

pub BottleIndexes is store.Indexes<Text, Bottle> {
  fn add_keys(edit self, _id: Text, bottle: Bottle) {
    @author.add(bottle.author)
    if bottle.leader() is some(passing) { @leader.add(passing.ship) }
    if bottle.stage is :held(find) and bottle.keep_until is some(until) {
      @holder.add((find.ship, until))
    }

    @due.add(bottle.due().map(at => Moment.from_seconds(at)))
  }
}

pub data LineIndexes { written: store.Index<Int> }

pub LineIndexes is store.Indexes<VoyageKey, Line> {
  fn add_keys(edit self, _key: VoyageKey, line: Line) { @written.add(line.written) }
}

pub data TrackIndexes { zone: store.Index<Zone> }

pub TrackIndexes is store.Indexes<TrackKey, TrackLeg> {
  fn add_keys(edit self, _key: TrackKey, track: TrackLeg) {
    for zone in zones.sailed_through(track.leg) { @zone.add(zone) }
  }
}

pub data PathIndexes { zone: store.Index<Zone> }

pub PathIndexes is store.Indexes<PathKey, Leg> {
  fn add_keys(edit self, _key: PathKey, leg: Leg) {
    for zone in zones.in_reach_of(leg) { @zone.add(zone) }
  }
}

pub type State {
  pub chosen_sea: Sea? = none,

  // What the operator chose at the latest start.
  pub keep: Keep = default_keep,
  pub upgrade: Upgrade = :awaited,

  // One ship's legs never overlap in time.
  pub tracks: store.Table<TrackKey, TrackLeg, store.OnDisk, TrackIndexes> = store.Table(),

  // The legs that finer ones have replaced. Each still counts for the moments that were settled by
  // then, since a drop may be reported at any time.
  pub replaced_tracks: store.Table<TrackKey, TrackLeg, store.OnDisk, TrackIndexes> = store.Table(),

  // Copies of some of those legs, and how many bytes they may take.
  pub traffic_room: Int = max_room,
  pub traffic: store.Table<Zone, Frozen<Traffic>, store.Unsaved, TrafficIndexes> = store.Table(),

  pub bottles: store.Table<Text, Bottle, store.InMemory, BottleIndexes> = store.Table(),

  pub voyages: store.Table<VoyageKey, Voyage> = store.Table(),
  pub lines: store.Table<VoyageKey, Line, store.InMemory, LineIndexes> = store.Table(),
  pub finds: store.Table<VoyageKey, Passing> = store.Table(),

  // Where each voyage has drifted.
  pub paths: store.Table<PathKey, Leg, store.OnDisk, PathIndexes> = store.Table(),

  // A path has no legs from a stranding until the bottle refloats.
  pub strandings: store.Table<StrandingKey, Stranding> = store.Table(),

  // The bottles that each ship may read.
  pub readers: store.Table<ReaderKey, Reader> = store.Table(),

  // The ships that a moderator has barred.
  pub barred: store.Table<Text, ()> = store.Table(),

  // What health.stet writes to see whether the disk works again.
  pub trials: store.Table<Text, List<u8>, store.OnDisk> = store.Table(),
}

// How far upgrade.stet has got. The time is the `keep_until` of the bottles that were already held.
pub type Upgrade = awaited | begun(Time) | done

pub type Reader = author | finder

pub State is store.Tables

pub const database = saved_state.Database<State>.new()

pub fn State.sea(self) -> Sea {
  @chosen_sea else panic("main chooses the sea before it serves")
}

pub fn State.bottle(self, id: Str) -> Bottle {
  @bottles.get(id) else panic("a bottle is never removed")
}

pub fn State.voyage(self, id: Str, number: Int) -> Voyage {
  @voyages.get((id, number)) else panic("each of a bottle's voyages is saved")
}

// Whether the bottle has ever washed overboard from this ship, even if that isn't saved yet.
pub fn State.has_washed_off(self, id: Str, ship: Str, now: Time) -> Bool {
  (washed_voyage(@bottle(id), now) is some(unsaved) and unsaved.ship == ship)
    or @voyages.all().under(id).values().any(it => it.washed_overboard and it.ship == ship)
}

// The ship's last leg that starts at or before `at`.
pub fn State.leg_before(self, ship: Str, at: Time) -> Leg? {
  @tracks.all().under(ship).through((ship, at)).reversed().limit(1).values().first()?.leg
}

// Every ship's legs in a zone, including those that have been replaced.
pub fn State.tracks_in(self, zone: Zone) -> List<(TrackKey, TrackLeg)> {
  @tracks.all_with_key(it => it.zone, zone).to_list()
    + @replaced_tracks.all_with_key(it => it.zone, zone).to_list()
}

pub fn State.track_on_record(self, key: TrackKey) -> TrackLeg {
  @tracks.get(key) else @replaced_tracks.get(key) else panic("a leg is never removed")
}

pub fn State.count_tracks_in(self, zone: Zone) -> Int {
  @tracks.count_by(it => it.zone, zone) + @replaced_tracks.count_by(it => it.zone, zone)
}

pub fn State.count_paths_in(self, zone: Zone) -> Int { @paths.count_by(it => it.zone, zone) }

// The last leg of a voyage's path that starts at or before `at`.
pub fn State.drift_before(self, id: Str, voyage: Int, at: Time) -> Leg? {
  @paths.all().under((id, voyage)).through((id, voyage, at)).reversed().limit(1).values().first()
}

// When and where a voyage floats off from its last stranding before `at`.
pub fn State.refloating_before(self, id: Str, voyage: Int, at: Int) -> Fix? {
  earlier = @strandings.all().under((id, voyage)).before((id, voyage, at))
  currents.refloating((try earlier.reversed().limit(1).values().first()).fix)
}

fn State.is_ashore(self, id: Str, voyage: Int, at: Time) -> Bool {
  @refloating_before(id, voyage, at + 1) is some(refloated) and at < refloated.at
}

// Whether this is where the voyage was thrown or refloated, or where a leg since then ended.
fn State.goes_on_from(self, id: Str, voyage: Int, fix: Fix) -> Bool {
  launched =
    @refloating_before(id, voyage, fix.at) else @voyages.get((id, voyage))?.thrown else return false
  previous = (id, voyage, max(launched.at, fix.at - currents.watch))
  fix == launched or @paths.get(previous)?.end == some(fix)
}

pub fn State.is_end_of_path(self, id: Str, voyage: Int, fix: Fix) -> Bool {
  @goes_on_from(id, voyage, fix) and not @paths.has((id, voyage, fix.at))
}

pub State is saved_state.Stored {
  keeps_members = true

  fn rules(before: State, after: State, edit tx: Tx) {
    // A new field stops this compiling, so that its rules aren't forgotten.
    State {
      chosen_sea: _,
      keep: _,
      upgrade: _,
      tracks: _,
      replaced_tracks: _,
      traffic: _,
      traffic_room: _,
      bottles: _,
      voyages: _,
      lines: _,
      finds: _,
      paths: _,
      strandings: _,
      readers: _,
      barred: _,
      trials: _,
    } = after

    sea_rules(before, after, edit tx)
    track_rules(before, after, edit tx)
    path_rules(before, after, edit tx)
    find_rules(before, after, edit tx)
    stage_rules(before, after, edit tx)
    lead_rules(before, after, edit tx)
    voyage_rules(before, after, edit tx)
    line_rules(before, after, edit tx)
    reader_rules(before, after, edit tx)
    barring_rules(before, after, edit tx)

    // These are only proved, and only a test that breaks a rule on purpose skips them. Keep them
    // here: it takes a `proved require` in this function to pass those above on to its callers.
    if not tx.skips_proof {
      proved require evidence.fixes_stay(before, after)
      proved require evidence.leads_stay(before, after)
      proved require evidence.leads_are_real(before, after)
    }
  }
}
