// The rules that every change to the stored data has to pass, with a function for each subject.
//
// A `keeps_rule` is proved of every route and job, and is also checked as the server runs. A
// `guard_rule` is only checked. The rules that are only proved are in evidence.stet.
part of state

fn sea_rules(before: State, after: State, edit tx: Tx) {
  same_sea = before.chosen_sea is none or after.chosen_sea == before.chosen_sea
  kept_same_sea = tx.keeps_rule("the seed and the grace period never change", same_sea)
  proved require kept_same_sea
}

fn track_rules(before: State, after: State, edit tx: Tx) {
  only_adds_own = after.tracks.all_changes(before.tracks, (key, was, row) => {
    (ship, _, _) = key
    ship == tx.user_id
      and (was is none
        or (row is none and after.replaced_tracks.has(key) and not before.replaced_tracks.has(key)))
  })

  kept_only_adds_own =
    tx.keeps_rule("only a ship's own uploads add to its track, or replace a leg", only_adds_own)
  proved require kept_only_adds_own

  true_arrivals = after.tracks.all_changes(before.tracks, (_, _, row) => {
    track = row else return true
    track.received == tx.now.seconds() and track.replaced is none
  })

  kept_true_arrivals = tx.keeps_rule("a leg is dated when it arrives", true_arrivals)
  proved require kept_true_arrivals

  same_history = after.replaced_tracks.all_changes(before.replaced_tracks, (key, was, row) => {
    (ship, _, _) = key
    was is none
      and ship == tx.user_id
      and before.tracks.get(key) is some(track)
      and row is some(kept)
      and kept.leg == track.leg
      and kept.received == track.received
      and kept.replaced is some(at)
      and at == tx.now.seconds()
  })

  kept_same_history = tx.keeps_rule("a replaced leg is kept as it was, for good", same_history)
  proved require kept_same_history

  // `evidence.fixes_stay` proves that each fix is still somewhere in its ship's track. This adds
  // that it's where a search by its time will look.
  fixes_can_be_found = after.replaced_tracks.all_changes(
    before.replaced_tracks,
    ((ship, _, _), _, row) => {
      row is some(track)
        and after.has_fix(ship, track.leg.start)
        and after.has_fix(ship, track.leg.end)
    },
  )

  tx.guard_rule("no saved fix is moved or removed", fixes_can_be_found)
}

fn State.has_fix(self, ship: Str, fix: Fix) -> Bool {
  @leg_before(ship, fix.at) is some(leg) and (leg.start == fix or leg.end == fix)
}

fn path_rules(before: State, after: State, edit tx: Tx) {
  same_past = only_grows(before.voyages, after.voyages)
    and only_grows(before.paths, after.paths)
    and only_grows(before.strandings, after.strandings)
  kept_same_past = tx.keeps_rule("a bottle's travels are never rewritten", same_past)
  proved require kept_same_past

  paths_unbroken = after.paths.all_changes(before.paths, ((id, voyage, start), _, row) => {
    row is some(leg)
      and leg.start.at == start
      and after.goes_on_from(id, voyage, leg.start)
      and not after.is_ashore(id, voyage, leg.start.at)
  })

  tx.guard_rule("a bottle drifts on from its throw or refloating, without a jump", paths_unbroken)

  strands_at_end = after.strandings.all_changes(before.strandings, ((id, voyage, at), _, row) => {
    row is some(stranding)
      and stranding.fix.at == at
      and after.is_end_of_path(id, voyage, stranding.fix)
  })

  tx.guard_rule("a bottle strands at the end of its path", strands_at_end)
}

fn find_rules(before: State, after: State, edit tx: Tx) {
  finds_stand = only_grows(before.finds, after.finds)
  kept_finds_stand = tx.keeps_rule("a confirmed find is never changed or removed", finds_stand)
  proved require kept_finds_stand

  finds_are_won = after.finds.all_changes(before.finds, ((id, voyage), _, find) => {
    before.bottles.get(id) is some(bottle)
      and bottle.voyage == voyage
      and bottle.stage is :sighted(leader)
      and find == some(leader)
      and tx.now.seconds() > leader.grace_ends
  })

  kept_finds_are_won =
    tx.keeps_rule("only the leading passing is confirmed, after its grace period", finds_are_won)
  proved require kept_finds_are_won

  finds_are_earliest = after.finds.all_changes(before.finds, ((id, _), _, row) => {
    row is some(find) and not audit.is_beaten(after, id, before.bottle(id), find)
  })

  tx.guard_rule("no saved track passed a bottle before its finder did", finds_are_earliest)

  finds_are_afloat = after.finds.all_changes(before.finds, ((id, voyage), _, row) => {
    row is some(find) and not after.is_ashore(id, voyage, find.fix.at)
  })

  tx.guard_rule("nobody finds a bottle while it's ashore", finds_are_afloat)

  held_by_find = after.bottles.all_changes(before.bottles, (id, was, row) => {
    if row is some(bottle) and bottle.stage is :held(find) and was?.stage != some(bottle.stage) {
      after.finds.get((id, bottle.voyage)) == some(find)
    } else {
      true
    }
  })

  kept_held_by_find = tx.keeps_rule("a bottle is only held by a confirmed find", held_by_find)
  proved require kept_held_by_find

  time_is_fixed = after.bottles.all_changes(before.bottles, (_, was, row) => {
    bottle = row else return true
    bottle.stage is not :held(_) or match was {
      some(earlier) if earlier.stage is :held(_) => bottle.keep_until == earlier.keep_until
        or (earlier.keep_until is none
          and after.upgrade is :begun(until)
          and bottle.keep_until == some(until))
      else => bottle.keep_until is some(until) and until == tx.now.seconds() + after.keep
    }
  })

  kept_time_is_fixed =
    tx.keeps_rule("a holder's time is fixed when its find is confirmed", time_is_fixed)
  proved require kept_time_is_fixed
}

fn stage_rules(before: State, after: State, edit tx: Tx) {
  new_bottles_are_own = after.bottles.all_changes(before.bottles, (_, was, row) => {
    was is not none
      or (row is some(bottle)
        and bottle.author == tx.user_id
        and bottle.thrower == tx.user_id
        and bottle.voyage == 0
        and bottle.stage is :drifting(_) | :stranded(_, _) | :sighted(_))
  })

  kept_new_bottles_are_own =
    tx.keeps_rule("a new bottle is at sea, and its author dropped it", new_bottles_are_own)
  proved require kept_new_bottles_are_own

  stages_in_order = after.bottles.all_changes(before.bottles, (_, was, row) => {
    row is some(bottle)
      and (if was is some(earlier) {
        earlier.may_become(bottle, tx.user_id, tx.now.seconds())
      } else {
        true
      })
  })

  kept_stages_in_order = tx.keeps_rule(
    "a lead is only lost to an earlier one or by its own ship, and only a finder throws",
    stages_in_order,
  )
  proved require kept_stages_in_order
}

fn lead_rules(before: State, after: State, edit tx: Tx) {
  thrower_never_leads = after.bottles.all_changes(before.bottles, (_, _, row) => {
    not (row is some(bottle) and bottle.stage is :sighted(lead) and lead.ship == bottle.thrower)
  })

  kept_thrower_never_leads =
    tx.keeps_rule("the ship that last threw a bottle never leads for it", thrower_never_leads)
  proved require kept_thrower_never_leads

  // `evidence.leads_stay` proves that a leg at the lead's moment was replaced. This adds that the
  // bottle hasn't gone on past a passing by the legs that took its place.
  leads_follow_fixes = after.bottles.all_changes(before.bottles, (id, was, row) => {
    (some(earlier), some(bottle)) = (was, row) else return true
    lead = earlier.lead_given_up(bottle) else return true
    before.legs_at(lead.ship, lead.fix.at).any(((key, _)) => not after.tracks.has(key))
      and not after.has_skipped(id, bottle, lead)
  })

  tx.guard_rule("a lead is only given up as its ship's new fixes show", leads_follow_fixes)
}

// The ship's legs that say where it was at this time. At a fix there may be three.
fn State.legs_at(self, ship: Str, at: Time) -> List<(TrackKey, TrackLeg)> {
  nearest = @tracks.all().under(ship).through((ship, at)).reversed().limit(3).to_list()
  nearest.filter(((_, track)) => track.leg.covers(at))
}

// Whether the bottle has gone on past a lead that it gave up, though that ship still passes it
// then.
fn State.has_skipped(self, id: Str, bottle: Bottle, lead: Passing) -> Bool {
  drifted = @drift_before(id, bottle.voyage, lead.fix.at) else return false
  bottle.has_reached(drifted) and @legs_at(lead.ship, lead.fix.at).any(((_, track)) => {
    first_passing(drifted, lead.ship, track, @sea().grace) is some(passing)
      and not (bottle.leader() is some(leader) and not passing.beats(leader))
  })
}

fn voyage_rules(before: State, after: State, edit tx: Tx) {
  throws_on_record = after.bottles.all_changes(before.bottles, (id, was, row) => {
    bottle = row else return true
    key = (id, bottle.voyage)
    was?.voyage == some(bottle.voyage) or (after.voyages.has(key) and not before.voyages.has(key))
  })

  kept_throws_on_record = tx.keeps_rule("each drop and throw is recorded", throws_on_record)
  proved require kept_throws_on_record

  fair_throws = after.voyages.all_changes(before.voyages, ((id, number), _, row) => {
    voyage = row else return false
    voyage.washed_overboard
      or (voyage.ship == tx.user_id and match before.bottles.get(id) {
        none => number == 0
        some(bottle) => bottle.stage is :held(find)
          and find.ship == voyage.ship
          and number == bottle.voyage + 1
          and voyage.thrown.at > find.grace_ends
          and not (bottle.keep_until is some(until) and tx.now.seconds() >= until)
      })
  })

  kept_fair_throws =
    tx.keeps_rule("a throw is the finder's, in time, and dated after its grace period", fair_throws)
  proved require kept_fair_throws

  fair_washes = after.voyages.all_changes(before.voyages, ((id, number), _, row) => {
    voyage = row else return false
    not voyage.washed_overboard
      or (before.bottles.get(id) is some(bottle)
        and bottle.stage is :held(find)
        and bottle.keep_until == some(voyage.thrown.at)
        and voyage.thrown.at <= tx.now.seconds()
        and voyage.thrown.place == find.fix.place
        and voyage.ship == find.ship
        and number == bottle.voyage + 1)
  })

  kept_fair_washes =
    tx.keeps_rule("a bottle washes overboard when its time is up, where it was found", fair_washes)
  proved require kept_fair_washes
}

fn line_rules(before: State, after: State, edit tx: Tx) {
  lines_saved = after.voyages.all_changes(before.voyages, (key, _, row) => {
    row?.washed_overboard == some(true) or after.lines.has(key)
  })

  kept_lines_saved = tx.keeps_rule("each drop and throw saves a line", lines_saved)
  proved require kept_lines_saved

  one_line_a_throw = after.lines.all_changes(before.lines, ((id, voyage), was, line) => {
    if line is none { return true }

    was is none and match before.bottles.get(id) {
      none => voyage == 0
      some(bottle) =>
        bottle.is_held_by(tx.user_id, tx.now.seconds()) and voyage == bottle.voyage + 1
    }
  })

  kept_one_line_a_throw =
    tx.keeps_rule("only a bottle's holder adds a line, and only one", one_line_a_throw)
  proved require kept_one_line_a_throw

  // So a line that has been erased never comes back.
  saved_with_voyage = after.lines.all_changes(before.lines, (key, _, line) => {
    line is none or (after.voyages.has(key) and not before.voyages.has(key))
  })

  kept_saved_with_voyage =
    tx.keeps_rule("a line is only saved as its voyage begins", saved_with_voyage)
  proved require kept_saved_with_voyage

  erased_by_moderator = after.lines.all_changes(before.lines, (_, _, line) => {
    line is not none or tx.role >= moderator_role
  })

  kept_erased_by_moderator = tx.keeps_rule("only a moderator erases a line", erased_by_moderator)
  proved require kept_erased_by_moderator

  strikes_nothing = after.lines.all_changes(before.lines, ((id, _), _, line) => {
    line is not none or after.bottles.get(id)?.stage is some(:sunk(_))
  })

  strikes_decide_nothing = strikes_nothing or has_same_contests(before, after)
  kept_strikes_decide_nothing =
    tx.keeps_rule("striking a line changes no bottle, find or track", strikes_decide_nothing)
  proved require kept_strikes_decide_nothing

  sunk_by_moderator = after.bottles.all_changes(before.bottles, (id, _, row) => {
    row?.stage is not some(:sunk(_))
      or (tx.role >= moderator_role and after.lines.count_under(id) == 0)
  })

  kept_sunk_by_moderator =
    tx.keeps_rule("only a moderator sinks a bottle, and its lines go with it", sunk_by_moderator)
  proved require kept_sunk_by_moderator
}

fn reader_rules(before: State, after: State, edit tx: Tx) {
  rightful_readers = after.readers.all_changes(before.readers, ((ship, id), _, _) => {
    after.bottles.get(id) is some(bottle)
      and (bottle.author == ship or bottle.is_held_by(ship, tx.now.seconds()))
  })

  kept_rightful_readers =
    tx.keeps_rule("a ship may read only a bottle that it wrote or found", rightful_readers)
  proved require kept_rightful_readers

  readers_stay = after.readers.all_changes(before.readers, (_, _, row) => row is not none)
  kept_readers_stay = tx.keeps_rule("a bottle's reader is never shut out", readers_stay)
  proved require kept_readers_stay

  authors_read = after.bottles.all_changes(before.bottles, (id, was, row) => {
    was is not none or (row is some(bottle) and after.readers.has((bottle.author, id)))
  })

  kept_authors_read = tx.keeps_rule("an author may read a new bottle", authors_read)
  proved require kept_authors_read

  finders_get_it = after.finds.all_changes(before.finds, ((id, _), _, row) => {
    (some(find), some(bottle)) = (row, after.bottles.get(id)) else return false
    bottle.stage == :held(find)
      and (find.ship == bottle.author or after.readers.has((find.ship, id)))
  })

  kept_finders_get_it = tx.keeps_rule("a finder gets the bottle, and may read it", finders_get_it)
  proved require kept_finders_get_it
}

fn barring_rules(before: State, after: State, edit tx: Tx) {
  same_bars = is_unchanged(before.barred, after.barred)
  barred_by_moderator = same_bars or tx.role >= moderator_role
  kept_barred_by_moderator =
    tx.keeps_rule("only a moderator bars or unbars a ship", barred_by_moderator)
  proved require kept_barred_by_moderator

  bars_decide_nothing = same_bars or has_same_contests(before, after)
  kept_bars_decide_nothing =
    tx.keeps_rule("barring or unbarring changes no bottle, find or track", bars_decide_nothing)
  proved require kept_bars_decide_nothing

  tx.guard_rule("a barred ship changes nothing", not before.barred.has(tx.user_id))
}

inline fn has_same_contests(before: State, after: State) -> Bool {
  is_unchanged(before.bottles, after.bottles)
    and is_unchanged(before.finds, after.finds)
    and is_unchanged(before.tracks, after.tracks)
}

// Whether no row was added, edited or removed.
inline fn is_unchanged<K: store.SavedKey, V: Copy + Owned + Equal, In: store.Place<V>, By: store.Indexes<K, V>>(
  before: store.Table<K, V, In, By>,
  after: store.Table<K, V, In, By>,
) -> Bool {
  after.all_changes(before, (_, _, _) => false)
}

// Whether no row was edited or removed.
inline fn only_grows<K: store.SavedKey, V: Copy + Owned + Equal, In: store.Place<V>, By: store.Indexes<K, V>>(
  before: store.Table<K, V, In, By>,
  after: store.Table<K, V, In, By>,
) -> Bool {
  after.all_old_rows(before, _ => false)
}
