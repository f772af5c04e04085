# Bottles in the Wake

A message-in-a-bottle game for ships' crews, as an HTTP service. Crews upload their track whenever
they have a connection, and drop bottles from it. The bottles drift on invented currents, and some
strand on coasts, until the tide refloats them 14 days later. The first ship to pass within 20
nautical miles of one that's afloat finds it, even if its track arrives days after another's. The
finder adds a line and throws it back, or else it washes overboard after a while.

## Running it

    stet build
    MODERATOR_NAME=harbormaster MODERATOR_PASSWORD='choose a long one' tmp/main

| Setting | Default | |
|-|-|-|
| `HOST`, `PORT` | 127.0.0.1, 8080 | Where it listens |
| `DATA` | data | The folder for its data |
| `MODERATOR_NAME`, `MODERATOR_PASSWORD` | | Adds a moderator, once for each name |
| `RETIRE_MODERATOR` | | Makes the moderator of that name an ordinary ship, for good |
| `JOIN_CODE` | | A code that ships need to join, of 8 characters or more. Any start may change or remove it |
| `SEED` | random | A whole number that decides the currents |
| `GRACE` | 168h | How long after a passing its track may arrive, from 1s to 2160h |
| `KEEP` | 720h | How long a finder may keep a bottle, from 1s to 8760h. Any start may change it, for later finds |

Besides its data, it keeps copies of the tracks that bottles have lately drifted near, in up to a
sixteenth of its memory limit and 128 MB at most. That's room for 300 ships' logs of 5,000 fixes.
Where the tracks don't fit, late drops beside them catch up more slowly. It gives the room up while
memory is over two thirds full.

**To replace a moderator,** as when its password has leaked, restart with `RETIRE_MODERATOR` set to
its name, and with a `MODERATOR_NAME` that no ship or moderator has had, and its password. Changing
`MODERATOR_PASSWORD` alone does nothing. The name is matched as at login. Before any request is served,
the old moderator's tokens end and it becomes an ordinary ship. It keeps its password, track and
bottles, so bar it if it should have none of those. Naming an ordinary ship changes nothing, so the
setting may stay. An unknown name refuses the start.

The first start saves `SEED` and `GRACE`, and a later start that asks for others is refused.

An older build may refuse data that this one has opened. Data from before bottles refloated is
brought up to date as the server starts. A stranded bottle refloats 14 days after it stranded, and a
held one gets `KEEP` from that start.

## Playing

**Other players can learn where your ship was, and when.** A find shows your ship's name, with the
time and a place within 20 miles of it. And anyone who has joined can invent a drop at any place, up
to a year ago, and be told which ship passed it first. How quickly the service works also hints at
how much traffic is near a place. Don't upload a track that you need to keep private.

This signs a ship up, reports where it was a month ago, drops a bottle there and sees where that has
got to. It uses GNU `date`.

    url=http://127.0.0.1:8080
    token=$(curl -s $url/join --json '{"name": "Albatross", "password": "a long password"}' |
      sed 's/.*"token":"\([^"]*\)".*/\1/')
    ship() { curl -s -H "Authorization: Bearer $token" "$@"; }

    then=$(date -u -d '30 days ago' +%FT%TZ)
    ship $url/track --json '{"fixes": [{"at": "'$then'", "lat": 2.5, "lon": -178.0}]}'
    id=$(ship $url/bottles --json '{"note": "Ahoy!"}' | sed 's/.*"id":"\([^"]*\)".*/\1/')
    sleep 1
    ship $url/bottles/$id
    ship $url/bottles/$id/chart > chart.svg

An account is a ship. Times are RFC 3339, and positions are in degrees north and east.

| Route | |
|-|-|
| `POST /join`, `POST /login` | Take a `name` and a `password`, and return a bearer `token`, which `POST /logout` ends |
| `POST /track` | Takes 1 to 5,000 `fixes`, each with `at`, `lat` and `lon`. Returns how many were `added` and `skipped`, and how many `sightings` the ship now has. Uploads may come in any order, and repeats are harmless. But a fix under a minute from a saved one is skipped, even if it's a correction |
| `GET /track` | The ship's own track, as `points` |
| `POST /bottles` | Drops a `note` of up to 500 characters from the ship's track, at the time `at` or else at its latest fix |
| `GET /sightings` | The bottles that the ship has passed first so far. Each becomes its find after `grace_ends`, unless an earlier passing arrives by then, or the ship's own fixes move it or take it away. One that the ship may already read, as its author, an earlier finder or a moderator, has a label, as below. Any other has only its `id`, `position` and `grace_ends` |
| `GET /bottles` | The bottles that the ship wrote or found. A `status` is `drifting`, `stranded`, `sighted`, `found` or `sunk`. A `stranded` one has its `coast` and `refloats_at`, and a `found` one its `keep_until`. Each has a label, as below |
| `GET /holding` | The `bottles` that the ship holds now, soonest `keep_until` first and then by `id`. Each is its whole story, as below |
| `GET /bottles/:id` | A bottle's status and position, and each voyage with any line, its `strandings` and its finder. A barred ship's name is `(barred)`, even to a moderator |
| `GET /bottles/:id/path`, `…/chart` | Its travels up to now, as `points` or as an SVG chart |
| `POST /bottles/:id/throw` | The finder adds a `line` and throws it back. `at` is as for a drop, and has to be after the find's grace period. The throw has to arrive before `keep_until`. If none has, the bottle then begins a new voyage from where it was found, with the holder as its `ship`, no `line`, and `washed_overboard` true |
| `GET /moderation/lines` | For moderators: all notes and lines, newest first, each with its `bottle` and `voyage` |
| `POST /bottles/:id/strike` | For moderators: takes a `voyage`, counted from 0 in the story's `voyages`, and erases its line for good. Returns 204, also if there's no line. An unknown bottle or voyage gets 404. Nothing else about the bottle changes |
| `POST /bottles/:id/sink` | For moderators: ends a bottle's travels and erases its lines |
| `POST /moderation/bar`, `…/unbar` | For moderators: take a ship's `name`, matched as at login, and return 204, also when repeated. An unknown name gets 404, and a moderator's gets 409 `is_moderator`. Barring ends the ship's tokens for good, and its login gets 403 `shut_out` until it's unbarred |
| `GET /moderation/barred` | For moderators: the barred ships' names, as `ships`, in the order that they joined |
| `GET /healthz` | Whether the server is ready. It gets 503 as soon as a write is refused for a failed or full disk. The server then tries a write of about that size every 10 s, and it gets 200 once one is saved. A disk that's only slow refuses nothing, so it isn't reported |

- A token ends 30 days after its login, or when a 21st displaces it: a ship has 20 at most, and loses
  the one that was least recently used. So a crew should be ready to log in again.
- **An outage doesn't extend the grace period.** It runs on while the service is stopped or can't save,
  so a ship whose upload is refused until it's over loses that bottle for good.
- Joining gets 400 `bad_name` for `(barred)`, for a name with a letter from A to Z, in either case,
  right next to a character from U+0370 to U+052F (Greek and Cyrillic), and for one with any from
  U+FF01 to U+FF5E (fullwidth). Ships that already have such names keep them. **Names can still look
  alike,** as `Gull` and `GuII` do, so copy a name from `GET /moderation/lines` to bar its ship.
- If `JOIN_CODE` is set, `POST /join` also takes exactly that `code`, or gets 403 `bad_code`. An
  address may make 30 wrong guesses, and then one a minute. Past that, even the right code gets 429.
- A label is three fields of a list's item. `opening` is the first 40 characters of the note that the
  bottle was dropped with, counted in code points as the 500 are, with nothing trimmed or added.
  `author` is the ship that dropped it, or `(barred)`. `line_count` is how many lines it has now,
  counting the note. A sunk bottle has no `opening`, and its `line_count` is 0. A bottle whose
  note is struck has no `opening` either.
- Each of the `points` has a `map_lon`, which runs on past 180°, so draw with that.
  A point isn't `joined` to the one before if it begins a voyage or follows a gap.
- The lists and the track come in pages. Pass a reply's `next` as `?from=`, and `?limit=` up to 1,000.
  A track's pages, put end to end, give each point once, and the same whatever the `limit`.
- The reply to a drop or a throw has the bottle's `id`, and shows it `drifting` where it went in.
  `GET /bottles/:id` says where it has got to.
- A drop or a throw can get 409 with the `error` `no_track`, `on_land`, `no_bottles_left`,
  `not_holding` or `too_early`. To make one safe to retry, send an `Idempotency-Key` header.
  A key is remembered for 366 days, so use a new one for each. `POST /track` ignores it.
- An upload that adds several fixes gets 422 `over_cpu` if its new track is near over 500,000
  six-hour stretches of bottles' paths, as 5,000 fixes a minute apart are beside 35,000 bottles.
  Send it in parts.
- An upload that adds one fix is taken among 100,000 bottles, whatever it does to their leads. That
  took up to 11 s, and other writes wait for it. Beyond that, its limits are 256 MiB and 30 s: a fix
  that gave up 200,000 leads was taken, and one that gave up 300,000 got 413 `over_memory`. One fix
  may also be refused for gaining 300,000 leads.
- If an upload moves or ends hundreds of sightings at once, or any in very crowded water, those
  bottles may be `drifting` until their leads are worked out again. Its `sightings` leaves them out.

NOTES.md has the game's finer rules.

## What's proved and what's tested

A *leg* joins two fixes of a track, and is replaced when a fix arrives from between them. A *passing*
is a ship's coming within reach of a bottle. The ship with the best passing so far has the *lead*,
which becomes its find when the grace period ends.

The proofs take the store and the sign-in library on trust, and they leave three gaps:
- **That the earliest ship wins is only partly proved.** Choosing between passings is proved.
  Finding them all is only tested.
- What's proved of a reply is proved of the function that makes its contents. That the route calls
  that function, for the right ship, and sends just its answer, is only tested.
- Most of these rules say what never happens. That a good request is taken, that what's saved is
  what was sent, and that things happen when their time comes, is only tested.

### Proved
Who gets a bottle:
- Of two passings that have been found, the same ship leads whichever was found first, and the lead
  is never later than either. The ship that last threw the bottle never leads.
- A leg gives a passing only if it arrived within that passing's grace period, and wasn't replaced
  within it. Replacing it later leaves the passing as it was. Each leg is saved with the time when
  it really arrived.
- Each lead comes from a saved leg of that ship's track and from the bottle's present voyage, whatever
  the ship uploads later. A lead that was saved before this was proved is taken as it is.
- A lead is lost only to an earlier passing, to one in the same second that's no further off, or to
  sinking. Within its grace period, its own ship can also lose it by replacing a leg at that moment.
- Only the lead is confirmed, and only after its grace period. No track that arrives after that could
  give an earlier passing, unless the server's clock is set back.
- A confirmed find is never changed or removed, and nor is a saved stranding.

Holding and throwing:
- A new bottle's author is the ship that dropped it. Each drop and each throw saves a line.
- A ship holds a bottle as soon as its find is confirmed. Only the holder can throw it back or add a
  line, and it adds one at most. A throw is dated after the find's grace period, and arrives before
  `keep_until`.
- `keep_until` is the moment of confirmation plus `KEEP`, unless an older build confirmed the find.
  Once it's set, it doesn't change while the bottle is held.
- The holder loses a bottle only by throwing it, by its sinking, or by its washing overboard. A find
  leads to one new voyage at most.
- A bottle never washes overboard before `keep_until`. Its new voyage is the holder's, and begins at
  `keep_until`, where the bottle was found.
- `GET /holding` lists only bottles that the ship holds, and none whose time is up.

Tracks and the date line:
- Only a ship's own requests change its track. No saved fix is moved or removed, and a replaced leg
  is kept on record for good.
- An upload that adds one fix is never told to come in parts for the number of bottles near it. That
  it fits the limits on time and memory is only tested.
- Between two fixes, a ship or a bottle goes the short way round the world.
- Each `map_lon` is on its point's true meridian, and is the short way round from the one before.
  Carrying that from one page to the next is only tested.

Who sees what:
- A bottle's readers are its author and its confirmed finders. No other ship is put on its list of
  readers, and none is taken off, even while it's barred.
- A sighting has no `opening`, `author` or `line_count`, unless the caller is one of those readers or
  a moderator. For them, it always has an `author`.
- A bottle's story, path, chart and item in `GET /bottles` don't depend on which ship leads or how
  near it came. Nor does a refusal to show them.
- All that they take from any track is the bottle's throws, its finds, and when and where it was
  sighted. A passing's position is the bottle's, and not the ship's. That still gives away where a
  ship was, as the warning under "Playing" says.
- `GET /sightings` has only the ship's own leads, and `GET /track` only its own fixes.

Moderating and joining:
- Only a moderator can sink a bottle. Its lines are removed, and it stays sunk.
- Only a moderator erases a line, and that voyage never has a line again. Unless it's by sinking,
  that alters no bottle, lead, find or track.
- Only a moderator changes the list of barred ships, and that alters no bottle, lead, find or track.
- Each ship in a story, and each `author` in a list, is `(barred)` or the name of a ship that isn't
  barred. That it's the right name is only tested.
- Only `POST /join` signs a ship up, and only after checking its code. If a code is set, only a text
  with the same SHA-256 hash passes. Reading the setting is only tested. A moderator from the
  settings needs no code.

### Checked as the server runs
A change that fails one of these saves nothing.
- Before a find is confirmed, the saved tracks are searched again for a better passing. The search
  measures distances and picks nearby legs as the first one did, so it would share a mistake in
  those. It goes back over a year in a quiet sea, but in a crowd may cover only the last 6 hours or
  less.
- When an upload takes away its own ship's lead, the bottle doesn't drift on past a passing by the
  legs that now cover that moment. Passings by the upload's other legs aren't checked here.
- A bottle's saved path begins where its voyage does, and each part begins where the last one ended.
  It strands at the end of its path, which goes on from the same place when it refloats.
- No find is confirmed for a moment when the bottle was ashore.
- No change is made for a barred ship.

### Only tested
- Finding the passings: the 20 miles, against great circles, and the search for nearby ships and
  bottles, against a model of who wins. So it's only tested that a lead is the earliest passing, in
  games with several bottles and voyages, and that the grace period's end sets off the confirmation.
- That each route shows a bottle or a track only to those who may read it, and that replies and
  charts show the right values.
- That a label agrees with its bottle's story, and that 1,000 long ones fit in a page.
- That every route, including those that write, sends other ships and moderators the same bytes
  whoever leads, and whatever else is in a ship's track, in three scenes. The sea's speed isn't
  hidden.
- That a barred ship is refused by every route, that its old tokens stay ended, and that its track,
  its leads and its bottles go on as before.
- That a strike erases just the line that it names, and that no reply shows that line afterward.
- That a retired moderator loses its tokens and its powers for good, and keeps its leads and finds.
- That `GET /healthz` follows the disk, whichever write was refused.
- Which names are refused at joining.
- The limit on guesses at the join code, and that no reply, log or file has the code.
- That a sighting follows its track, and who leads when one goes, against a model that's given the
  ships' fixes in any order.
- Joining fixes into tracks in any order. Of two fixes under a minute apart, the first to arrive is
  kept, so there the order can decide who leads.
- That late drops catch up in seconds, to the same leads and for about the same work as with the
  drops first, and that the copies of tracks in memory miss no leg.
- Where a bottle goes in, the currents and the coasts, and that a bottle sinks at the end of its path.
- The 14 days ashore, and who leads before, during and after a stranding, against the model. The
  tide's speed, and that most bottles then stay afloat: it was 520 of 541 times for 500 bottles.
- That a bottle does refloat, and wash overboard, when its time comes, and that `GET /holding` has
  all that the ship holds, in order.
- Reading `KEEP`, and bringing old data up to date, on a sample that the old build wrote.
- Retries, crashes, disk faults and simultaneous requests, in simulation, and the largest requests
  and crowds, on the built server. slow/ has the 100,000 bottles and a full memory, and is run by hand.

The ranges of times, positions and texts are checked as each request comes in.
