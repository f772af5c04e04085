# Reviews

## 2027-01-08, at 0050666
**No bug found.** Everything below was tried on the built server.

### What I tried
- Who leads, against a separate great-circle model: 160 bottles in eight seas, with the date line,
  both ice edges and 33 strandings. Six ships sent their fixes shuffled, repeated and at the same
  time, with the server killed in between. No lead was wrong or missed, and tracks paged the same
  at each `limit`.
- Odd names, notes, times, cursors and places, such as the poles and 180°. A stranger and another
  ship on each route of a bottle. Barring, unbarring, sinking, and washing overboard while stopped.
- 900 drops with keys, killed part way and then all retried twice: each was saved once. Two throws
  of a bottle at once: one was taken. A second server on the same data is refused.
- A table cut short is refused at the start, and so is a journal that was closed cleanly. A journal
  that's cut after a crash loses its end, with a line in the log. That's the store's own way.
- 1,000 year-old drops, which didn't hold up another find, and 1,000 bottles thrown 59 times each.
  Only at 60 lines of 500 `🌊` each did `GET /holding?limit=1000` get 507. The default page worked.

### For the owner to decide
Each of these is named in README.md or NOTES.md, or follows from them. Each could hurt a user.

1. **Anyone who has joined can look for ships.** Tern sat at 12.3°N, 40.7°W. A stranger invented a fix
   at 12.4°N, 40.6°W and dropped a bottle. It was `sighted` at once, which shows that a ship is there
   now, without waiting for the grace period. With `GRACE=5s`, its story then named Tern. Each account
   has 1,000 such tries. Should joining need a code by default, or a drop need a believable track?
2. **An invented track takes a bottle at once.** With `GRACE=5s`, a new ship sent two fixes at a
   bottle's place, from 200 s ago to 100 s ahead. Its passing was dated a whole grace period back, so
   it held the bottle and read the note within a second.
3. **The order of uploads can decide the winner,** where a ship's fixes are under a minute apart.
   Rule 1 says that it never does, but the rule on skipped fixes wins. A bottle is dropped at 0°,
   140°W, ten minutes before T. Petrel has fixes there at T and T+30 s, and Skua has one at T+10 s.
   If Petrel sends T first, it leads. If it sends T+30 s first, T is skipped, and Skua leads.
4. **A wrong fix can't be corrected.** After a fix at 140°W, the same time at 140°E got 200 with
   `skipped` 1, just as a harmless repeat does. The wrong one stays, and can win a bottle.
5. **A moderator can't be removed.** After a restart with a new `MODERATOR_NAME`, the old moderator's
   token still read every line, and barring it got 409. No route changes a password, either.
6. **Most sightings have no label,** though the ticket asks for one in each. This is the open question
   in NOTES.md. A ship that couldn't read the bottle got only `id`, `position` and `grace_ends`.
7. **One fix can hold up all other writes.** Among 100,000 bottles, slow/one_fix.py passed, and its
   slowest fix took 5.8 s. Without a join code, one person can drop that many in about three minutes.
   I didn't try the 300,000 leads at which README.md says that a fix is refused.

## 2027-01-08, at 8a6714e
**One bug, of speed.** I found no lost data and no wrong winner. This looks where the last review didn't.

### Bug: drops that are reported after the nearby tracks take minutes to catch up
**Input,** on the built server, with `SEED=1` and the default `GRACE`. T is 5,000 minutes ago.
1. 100 ships at anchor each upload 5,000 fixes, a minute apart from T, at 1.2°N, 141.2°W. None of
   them passes a bottle.
2. Tern uploads one fix, at T, at 0.4°N, 140.4°W, and drops 200 bottles.
3. Petrel uploads one fix on the bottles' path, about six hours ago. Mine was the third point from
   the end of the first bottle's path, from a run with step 2 first.

**The right answer** is that Petrel leads for all 200 within seconds. Late reports are this game's
usual case, and seconds are enough: with step 2 before step 1, the whole run took 7 s, and Petrel's
upload returned `sightings` 200.

**What it did.** The run took 245 s. Petrel's upload returned `sightings` 0, so a crew on a short
connection would leave without knowing. Meanwhile Tern's bottles were `drifting` at out-of-date
positions, with nothing to say so. In the end both orders gave the same 200 sightings.

Other sizes, without Petrel:
- With Tern's full 1,000 bottles, it took 1,173 s, against 16 s in the other order. A find in another
  ocean was confirmed 40 s late. Other servers were running beside that one for part of the time.
- With 20 ships and 200 bottles, it took 43 s.
- 200 yachts that sailed together sent the same length of log, and then dropped 5 bottles each, at
  times along it. The last bottle was sighted after 166 s. Another ship's uploads took 0.3 s at most.

### What else I tried
- 186 ships, 16 at a time, with `GRACE=3s` and `KEEP=4s`, and six stops or kills. They made 2,536
  bottles and 26,012 voyages, with 2,996 throws and 432 sinkings. There was no 5xx, changed find,
  lost line, stuck sighting or broken path.
- 537 bottles for a year in gulfs, straits and inland seas, and by the ice. None did over 2.5 knots,
  no stranding or sampled point was on land, and each chart was valid XML with its whole route in view.
- Retry keys after a refusal, a new login and an unbarring, and from another ship. Names in other
  scripts, a ship that has the moderator's name, and odd settings.
- Data that's reached through a link, or replaced or deleted while in use. Each write that I saw
  acknowledged before or during the swap was in the original folder, and later ones got 503.
- Full memory: drops got 507, and an upload, a confirmation, sinking and barring still worked.
- In simulation: ten years stopped with a bottle in hand, a full disk, and the clock set back.

### For the owner to decide
I saw each of these. They're in addition to the last review's seven.

1. **The service's own outage uses up the grace period.** In simulation, the disk was full for its
   last day. The ship that passed first got 507, and by the time that its retry was taken, a ship
   that passed 20 minutes later had the bottle for good. Should an outage extend the grace period?
2. **A clock that runs fast confirms finds for good.** In simulation it went 8 days ahead and was put
   right. The earliest ship then uploaded within an hour of its passing, and lost. README.md names this.
3. **One rude line costs the whole bottle.** Sinking is the only way to remove it, and that also erased
   the author's harmless note. So any finder can get another crew's bottle sunk.
4. **Barring doesn't keep a crew out.** Troll was barred, and joined again as `Troll 2` with the same
   code. It also went on holding Tern's bottle, with 30 days left and no way to throw it.
5. **Names can be imitated.** `Tеrn` and `(bаrred)`, each with one Cyrillic letter, could both join.
6. **A ship under a great heap can't report its position.** A single fix that would have gained 300,000
   leads got 413 `over_memory`, for each of two ships and after a restart, though README.md gives that
   only for giving leads up. Without a join code, dropping those bottles took 8 minutes.
7. **`GET /healthz` says `ok` while nothing can be saved,** as when the data folder had been deleted
   and each drop got 503. Given the first point, an operator needs to hear of that.
8. **Tokens end without warning.** A ship's 21st login ends its least recently used token, and the log
   says that each lasts 30 days, which is less than many voyages. README.md mentions neither.
