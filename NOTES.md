# Notes

## Rules that must always hold
1. A bottle goes to the ship that passed it first, by the fixes that arrived within the grace period,
   in whatever order any ship sent them, and whether its drop or the tracks were reported first. The
   one exception is that of a ship's fixes that are under a minute apart, the first to arrive is kept.
2. A find is never confirmed while an earlier passing could still arrive in time.
3. A confirmed find is never taken back, or given to another ship.
4. Crossing the date line never makes a ship or a bottle jump across the map, however a track is
   paged.
5. Only the ship that holds a bottle can add a line to it and throw it back, once for each find.
6. Only a moderator can sink a bottle. Once it's sunk, nobody reads it or finds it again.
7. Only a bottle's author, its confirmed finders and the moderators can read it, and none of them is
   shut out unless it's barred. Only a ship's own crew can read or add to its track.
8. No saved fix is moved or removed, and a bottle that's overboard stays where it went in.
9. A lead passes to a later passing only when the leader's own fixes, sent within the grace period,
   show that it didn't pass then.
10. No reply tells anyone else which ship leads before its find is final. Nor does one show anything
    of another ship's track but what its sightings and finds show, and where it put a bottle in.
    The sea's speed may give away how much traffic is near, and an invented drop may draw out a find.
11. A bottle's author is the ship that dropped it, and the ship that last threw it can't find it. A
    throw is dated after the grace period of the find before it.
12. While a join code is set, nobody joins without it. No reply or log shows it.
13. Only a moderator bars or unbars a ship. A barred ship can read and change nothing, the tokens that
    it had never work again, and no reply to a ship shows its name.
14. Barring or unbarring never changes who leads for a bottle, or who found it.
15. Nobody finds a bottle while it's ashore. It still goes to the earliest passing, before or after
    any stranding, in whatever order tracks arrive.
16. A holder never loses a bottle before `keep_until`, except by throwing it or by its sinking, and
    never holds it from then on. A find leads to one new voyage at most.
17. Refloating or washing overboard never takes back a find, makes a bottle jump, or shows anything
    of the holder's track. A sunk bottle does neither.
18. What a list shows of a bottle agrees with its story at that moment.
19. Only a present moderator can strike a line, and no reply shows a struck line again.
20. Striking a line or retiring a moderator never changes who leads for a bottle, who found it or who
    holds it.

## Other rules
- The grace period runs from each passing. A track that's later than that loses, even if nobody else
  has passed the bottle.
- A bottle is ashore from the second that it strands until exactly 14 days later. It then floats off
  from the same place, on the same voyage, and can be found from that second.
- The tide carries a refloated bottle away from the coasts, at 3 knots at most. It may strand again,
  any number of times, but not in the second that it refloats.
- A voyage's `strandings` end where its path does: now, or at its sighting, its find or its sinking.
- Tracks are taken on trust. A crew that invents one can find bottles with it.
- A ship sails straight from one fix to the next, if they're at most 48 hours apart and it needn't do
  over 60 knots. Otherwise its track has a gap, and only the fixes themselves count.
- A fix is skipped if it's within a minute of a saved one. Any other is added, and the track is then
  as if its fixes had come in order of time. `GET /track`, drops and throws use all of it.
- A drop or a throw that's in a gap, or off either end of the track, goes in at a saved fix that's
  less than a minute away, and at the earlier of two. If there's none, it gets `no_track`.
- For finding bottles, a ship's position at any moment is settled by the fixes that had arrived when
  that moment's grace period ended. A later fix neither gives nor takes away a passing at that moment.
- Until then a sighting follows the track, so it may move or go. The lead is then with the earliest
  passing that's left. If there's none, the bottle drifts on as if it had never been sighted.
- An upload is refused whole if a fix is over 366 days old, or over 5 minutes in the future.
- A passing is the first second within reach that its track arrived in time for.
- Of two passings in the same second, the nearer ship's wins, and then that of the lower account id.
- A bottle's author and its earlier finders can find it, once another ship has thrown it.
- A drop or a throw may be reported any time later. The bottle then drifts from when it went
  overboard, and is found by tracks that had arrived in time, so a find may be confirmed at once.
- A sighted bottle is shown where it was passed. Its readers aren't told by whom until that's final,
  and the ship can't read it until then.
- A sighting has `opening`, `author` and `line_count` only for the bottle's author, an earlier finder
  of it, or a moderator.
- Ships that drop bottles together may find each other's.
- `keep_until` is the moment when the service confirmed the find, plus the `KEEP` of that moment. It
  never changes, and barring neither stops nor hurries it.
- At `keep_until` a held bottle washes overboard, even if the service is stopped. Its new voyage
  begins where it was found, and has no line. The holder counts as its thrower.
- A throw has to arrive before `keep_until`. After that it gets `not_holding`, whatever its `at`.
- In data from before there were tides, a stranded bottle refloats 14 days after it stranded, and a
  held one gets `KEEP` from the first start of a version that has it.
- The coasts are a rough chart of the real ones, with no water beyond 80 degrees. Ships may cross its
  land, but can't drop or throw there. A bottle that meets a coast may be swept along it for a while.
- A ship may drop 1,000 bottles in all. There's no other quota for a ship, and none for an area of sea.
- Sinking takes all of a bottle's lines, and ends any sighting of it. It can't be undone.
- Striking a line gives its ship no second throw. A voyage that began by washing overboard, or one of
  a sunk bottle, has no line, so striking it does nothing.
- A retired moderator is an ordinary ship for good, whatever `MODERATOR_NAME` says later.
  `RETIRE_MODERATOR` can't name a moderator that the same start would add.
- A ship's account can't be renamed or deleted.
- Nobody may join as `(barred)`, matched as at login. A ship that already has that name keeps it.
- Nobody may join by a name that has a letter from A to Z right next to a Greek or Cyrillic character,
  or that has a fullwidth form of an ASCII one. A ship that already has such a name keeps it.
- A join's code is checked first, so a refusal says nothing of the name. Wrong guesses are counted by
  address, and a missing code isn't a guess. A moderator from the settings needs no code.
- A barred ship's name stays taken. Its track still counts, its leads are confirmed, its bottles drift
  on and its lines stay until they're struck or sunk, even if they spell out its name.
