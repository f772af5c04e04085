# Notes

## Open questions
SPEC.md is a short brief, so these were decided without the owner.
- **When does the grace period start, and how long is it?** It's taken to start at the moment of the
  passing, for each passing separately, and to last 7 days unless the operator says otherwise. So a
  track that's later than that loses, even if nobody else has passed the bottle.
- **Can a stranded bottle be found?** No. It stays on its beach for good, though a late track can
  still show that a ship passed it before it got there.
- **Are tracks honest?** They're taken on trust. A crew that invents one can find bottles with it.

## Rules that must always hold
1. A bottle goes to the ship that passed it first, among the tracks that arrived within the grace
   period, whichever of them was uploaded first.
2. A find is never confirmed while an earlier passing could still arrive in time.
3. A confirmed find is never taken back, or given to another ship.
4. Crossing the date line never makes a ship or a bottle jump across the map.
5. Only the ship that holds a bottle can add a line to it and throw it back, once for each find.
6. Only a moderator can sink a bottle. Once it's sunk, nobody reads it or finds it again.
7. Only a bottle's author, its confirmed finders and the moderators can read it, and only a ship's
   own crew can read or add to its track.
