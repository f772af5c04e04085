# Notes

## Rules that must always hold
1. A bottle goes to the ship that passed it first while it was afloat, by the fixes that arrived within
   the grace period. It doesn't matter in what order any ship sent them, or whether the drop or the
   tracks were reported first. The one exception is that of a ship's fixes that are under a minute
   apart, the first to arrive is kept.
2. A lead passes to a later passing only when the leader's own fixes, sent within the grace period,
   show that it didn't pass then.
3. A find is never confirmed while an earlier passing could still arrive in time. Once it's confirmed,
   nothing takes it back or gives it to another ship.
4. No ship or bottle jumps across the map by crossing the date line, however a track is paged. Nor does
   a bottle by refloating or washing overboard.
5. No saved fix is moved or removed, and where a bottle went in never changes.
6. A bottle's author is the ship that dropped it. The ship that last dropped it, threw it or lost it
   overboard can't find it.
7. Only the ship that holds a bottle can add a line to it and throw it back, and the throw is dated
   after its find's grace period. A find leads to one line and one new voyage at most.
8. A holder never loses a bottle before `keep_until`, except by throwing it or by its sinking, and
   never holds it from then on.
9. Only a bottle's author, its confirmed finders and the moderators can read it, and none of them is
   shut out unless it's barred. Only a ship's own crew can read or add to its track.
10. No reply tells anyone else which ship leads before its find is final. Nor does one show anything
    of another ship's track but what its sightings and finds show, and where it dropped or threw a
    bottle. The sea's speed may give away how much traffic is near, and an invented drop may draw out
    a find.
11. What a list shows of a bottle agrees with its story at that moment.
12. While a join code is set, nobody joins without it. No reply or log shows it.
13. Only a present moderator can sink a bottle, strike a line, or bar or unbar a ship.
14. No reply shows a line again once it's struck, or its bottle is sunk. A sunk bottle never moves
    again, and nobody finds it.
15. A barred ship can read and change nothing, the tokens that it had never work again, and no reply
    to a ship shows its name.
16. Barring, unbarring, striking a line or retiring a moderator never changes who leads for a bottle,
    who found it, or who holds it and until when.

## Other rules
Tracks:
- A ship sails straight from one fix to the next in order of time, if they're at most 48 hours apart
  and it needn't do over 60 knots. Otherwise its track has a gap, and only the fixes themselves count.
- For finding bottles, a ship's position at any moment is settled by the fixes that had arrived when
  that moment's grace period ended. A later fix neither gives nor takes away a passing at that moment,
  even if nobody else has passed the bottle. `GET /track`, drops and throws use every fix.

Passings:
- A passing is the first second within reach that its track arrived in time for. Of two in the same
  second, the nearer ship's wins, and then that of the lower account id.
- A sighted bottle is shown where it was passed. If the sighting goes, the lead is with the earliest
  passing that's left. If there's none, the bottle drifts on as if it had never been sighted.
- A bottle's author and its earlier finders can find it, once another ship has thrown it. Ships that
  drop bottles together may find each other's.

Drops and throws:
- A drop or a throw that's in a gap, or off either end of the track, goes in at a saved fix that's
  less than a minute away, and at the earlier of two. If there's none, it gets `no_track`.
- A drop or a throw may be reported any time later. The bottle then drifts from when it went
  overboard, and is found by tracks that had arrived in time, so a find may be confirmed at once.
- A held bottle washes overboard at `keep_until` even if the service is stopped.
- A ship has no quota but its 1,000 drops, and an area of sea has none.

Coasts and tides:
- The coasts are a rough chart of the real ones, with no water beyond 80 degrees. Ships may cross its
  land. A bottle that meets a coast may be swept along it for a while.
- A bottle is ashore from the second that it strands. It floats off on the same voyage, and can be
  found from the second that it does.
- The tide carries a refloated bottle away from the coasts, at 3 knots at most. It may strand again,
  any number of times, but not in the second that it refloats.
- A voyage's `strandings` end where its path does: now, or at its sighting, its find or its sinking.

Accounts:
- A ship's account can't be renamed or deleted, and a barred ship's name stays taken.
- A barred ship's track still counts, and its bottles drift on. Its lines stay until they're struck or
  sunk, even if they spell out its name.
- A join's code is checked first, so a refusal says nothing of the name. A missing code isn't counted
  as a guess.
