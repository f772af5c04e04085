# Reviews

## 2027-01-08, at 0050666
**No bug found.** Everything below was tried on the built server.

### What I tried
- Who leads, against a separate great-circle model: 160 bottles in eight seas, with the date line,
  both ice edges and 33 strandings. Six ships sent their fixes shuffled, repeated and at the same
  time, with the server killed in between. No lead was wrong or missed, and tracks paged the same
  at each `limit`.
- Odd names, notes, times, cursors and places, such as the poles and 180°. A stranger and another
  ship on each route of a bottle. Barring, unbarring, sinking, and washing overboard while stopped.
- 900 drops with keys, killed part way and then all retried twice: each was saved once. Two throws
  of a bottle at once: one was taken. A second server on the same data is refused.
- A table cut short is refused at the start, and so is a journal that was closed cleanly. A journal
  that's cut after a crash loses its end, with a line in the log. That's the store's own way.
- 1,000 year-old drops, which didn't hold up another find, and 1,000 bottles thrown 59 times each.
  Only at 60 lines of 500 `🌊` each did `GET /holding?limit=1000` get 507. The default page worked.

### For the owner to decide
Each of these is named in README.md or NOTES.md, or follows from them. Each could hurt a user.

1. **Anyone who has joined can look for ships.** Tern sat at 12.3°N, 40.7°W. A stranger invented a fix
   at 12.4°N, 40.6°W and dropped a bottle. It was `sighted` at once, which shows that a ship is there
   now, without waiting for the grace period. With `GRACE=5s`, its story then named Tern. Each account
   has 1,000 such tries. Should joining need a code by default, or a drop need a believable track?
2. **An invented track takes a bottle at once.** With `GRACE=5s`, a new ship sent two fixes at a
   bottle's place, from 200 s ago to 100 s ahead. Its passing was dated a whole grace period back, so
   it held the bottle and read the note within a second.
3. **The order of uploads can decide the winner,** where a ship's fixes are under a minute apart.
   Rule 1 says that it never does, but the rule on skipped fixes wins. A bottle is dropped at 0°,
   140°W, ten minutes before T. Petrel has fixes there at T and T+30 s, and Skua has one at T+10 s.
   If Petrel sends T first, it leads. If it sends T+30 s first, T is skipped, and Skua leads.
4. **A wrong fix can't be corrected.** After a fix at 140°W, the same time at 140°E got 200 with
   `skipped` 1, just as a harmless repeat does. The wrong one stays, and can win a bottle.
5. **A moderator can't be removed.** After a restart with a new `MODERATOR_NAME`, the old moderator's
   token still read every line, and barring it got 409. No route changes a password, either.
6. **Most sightings have no label,** though the ticket asks for one in each. This is the open question
   in NOTES.md. A ship that couldn't read the bottle got only `id`, `position` and `grace_ends`.
7. **One fix can hold up all other writes.** Among 100,000 bottles, slow/one_fix.py passed, and its
   slowest fix took 5.8 s. Without a join code, one person can drop that many in about three minutes.
   I didn't try the 300,000 leads at which README.md says that a fix is refused.
