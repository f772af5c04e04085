# Notes

## Open questions
- Is it all right that the sea's speed gives away traffic? A bottle among many legs of tracks takes
  longer to catch up, so a crew that watches one closely can estimate how many legs other ships have
  within a few degrees of it. So can one that times its replies, or whose upload gets 422 or leaves
  some of its `sightings` for later. None of that says whose they are. Hiding it would take a fixed
  delay on every late drop and upload, so rule 10 leaves it out.
- Is it all right that a crew can look up who was where? It can invent a fix up to a year old and drop
  a bottle there. If that's further back than the grace period, it's told at once the name of the
  first ship to pass. Each account has 1,000 such looks. A limit on how late a drop may be reported
  would stop that, but would refuse honest crews who were out of touch for longer.
- Should anyone be able to sign up a fleet? One address may sign up 600 ships an hour, and a moderator
  can't remove one. A ship that led for 60,000 bottles got 422 for the one fix that would have
  corrected its track, though 40,000 was fine. Among 550 dense tracks, all writes waited 1.3 s for each
  step of a bottle. One ship stored 240 MB of track in a minute. Invitations would stop that. So
  would limits for each ship and each area of sea, but those could refuse honest crews.
- Should a moderator be able to hide a ship's name? An unsuitable one still shows on a sunk bottle.

## Rules that must always hold
1. A bottle goes to the ship that passed it first, by the fixes that arrived within the grace period,
   in whatever order any ship sent them.
2. A find is never confirmed while an earlier passing could still arrive in time.
3. A confirmed find is never taken back, or given to another ship.
4. Crossing the date line never makes a ship or a bottle jump across the map, however a track is
   paged.
5. Only the ship that holds a bottle can add a line to it and throw it back, once for each find.
6. Only a moderator can sink a bottle. Once it's sunk, nobody reads it or finds it again.
7. Only a bottle's author, its confirmed finders and the moderators can read it, and none of them is
   ever shut out. Only a ship's own crew can read or add to its track.
8. No saved fix is moved or removed, and a bottle that's overboard stays where it went in.
9. A lead passes to a later passing only when the leader's own fixes, sent within the grace period,
   show that it didn't pass then.
10. No reply tells anyone else which ship leads before its find is final. Nor does one show anything
    of another ship's track but what its sightings and finds show, and where it put a bottle in.
11. A bottle's author is the ship that dropped it, and the ship that last threw it can't find it. A
    throw is dated after the grace period of the find before it.

## Other rules
- The grace period runs from each passing. A track that's later than that loses, even if nobody else
  has passed the bottle.
- A stranded bottle can't be found, though a late track can still show that a ship passed it before
  it got there.
- Tracks are taken on trust. A crew that invents one can find bottles with it.
- A ship sails straight from one fix to the next, if they're at most 48 hours apart and it needn't do
  over 60 knots. Otherwise its track has a gap, and only the fixes themselves count.
- A fix is skipped if it's within a minute of a saved one. Any other is added, and the track is then
  as if its fixes had come in order of time. `GET /track`, drops and throws use all of it.
- A drop or a throw that's in a gap, or off either end of the track, goes in at a saved fix that's
  less than a minute away, and at the earlier of two. If there's none, it gets `no_track`.
- For finding bottles, a ship's position at any moment is settled by the fixes that had arrived when
  that moment's grace period ended. A later fix neither gives nor takes away a passing at that moment.
- Until then a sighting follows the track, so it may move or go. The lead is then with the earliest
  passing that's left. If there's none, the bottle drifts on as if it had never been sighted.
- An upload is refused whole if a fix is over 366 days old, or over 5 minutes in the future.
- A passing is the first second within reach that its track arrived in time for.
- Of two passings in the same second, the nearer ship's wins, and then that of the lower account id.
- A bottle's author and its earlier finders can find it, once another ship has thrown it.
- A drop or a throw may be reported any time later. The bottle then drifts from when it went
  overboard, and is found by tracks that had arrived in time, so a find may be confirmed at once.
- A sighted bottle is shown where it was passed. Its readers aren't told by whom until that's final,
  and the ship can't read it until then.
- A finder may keep a bottle for as long as they like.
- The coasts are a rough chart of the real ones, with no water beyond 80 degrees. Ships may cross its
  land, but can't drop or throw there. A bottle that meets a coast may be swept along it for a while.
- A ship may drop 1,000 bottles in all.
- Sinking takes all of a bottle's lines, and ends any sighting of it. It can't be undone.
- A ship's account can't be renamed or deleted.
