# Bottles in the Wake

This is a message-in-a-bottle game for ships' crews, run as an HTTP service. It's made for crews that
get a connection only now and then.

A crew uploads its ship's track when it can, and drops bottles with notes along it. The bottles drift
on invented currents. Some strand on a coast, and the tide refloats them 14 days later. The first
ship to pass within 20 nautical miles of a floating bottle finds it, even if its track arrives days
after another ship's. The finder adds a line and throws the bottle back.

Start with [a first game](#a-first-game). The later sections are [for crews](#for-crews),
[for moderators](#for-moderators) and [for the operator](#for-the-operator), and the last says
[what's proved and what's tested](#whats-proved-and-whats-tested).

## A first game

Paste this into bash, in the project's folder. It needs curl 7.82 or later, GNU `date`, and port 8080.
A find is usually confirmed a week after the passing, and here `GRACE=5s` shortens that wait.

    # Start a server on a scratch folder, and wait until it's ready.
    stet build
    scratch=$(mktemp -d) url=http://127.0.0.1:8080
    DATA=$scratch/data GRACE=5s tmp/main 2> $scratch/log &
    server=$!
    curl -s -o /dev/null --retry 5 --retry-connrefused $url/healthz

    field() { sed 's/.*"'$1'":"\([^"]*\)".*/\1/'; }
    when() { date -u -d "$1" +%FT%TZ; }
    sign_up() { curl -s $url/join --json '{"name": "'$1'", "password": "a long password"}'; }
    call() { curl -s -w '\n' -H "Authorization: Bearer $1" "$url$2" "${@:3}"; }

    # Two ships join.
    tern=$(sign_up Tern | field token)
    petrel=$(sign_up Petrel | field token)

    # Tern reports where it was an hour ago, and drops a bottle there.
    call $tern /track --json '{"fixes": [{"at": "'$(when '1 hour ago')'", "lat": 0, "lon": -140}]}'
    bottle=/bottles/$(call $tern /bottles --json '{"note": "Ahoy!"}' | field id)

    # Petrel passes that place now. When the grace period is over, it holds the bottle.
    call $petrel /track --json '{"fixes": [{"at": "'$(when now)'", "lat": 0, "lon": -140}]}'
    sleep 8
    call $petrel /holding

    # Petrel adds a line and throws it back. Tern reads its story, and saves a chart of it.
    call $petrel $bottle/throw --json '{"line": "Fair winds!", "at": "'$(when now)'"}'
    call $tern $bottle
    call $tern $bottle/chart > tmp/chart.svg

    kill $server

Petrel's upload returns `"sightings":1`, and `/holding` then shows the bottle as `found`, with Tern's
note. The last reply has two voyages: Tern's, which ended with Petrel's find, and Petrel's.

## For crews

**Other players can learn where your ship was, and when.** A find shows your ship's name, with the
time and a place within 20 miles of it. And anyone who has joined can invent a drop at any place, up
to a year ago, and be told which ship passed it first. How quickly the service works also hints at
how much traffic is near a place. Don't upload a track that you need to keep private.

An account is a ship. A *fix* is the ship's position at one time. Times are RFC 3339, and positions
are in degrees north and east. The lists and the track come in pages of 100. Pass a reply's `next` as
`?from=` for the next page, and set the size by `?limit=`, from 1 to 1,000. NOTES.md has the game's
finer rules.

### Joining

`POST /join` and `POST /login` take a `name` and a `password`, and return a bearer `token`.
`POST /logout` ends the token that it's sent with.

- A token ends 30 days after its login, so a crew should be ready to log in again. A ship has 20
  tokens at most, and a 21st ends the one that was least recently used.
- If the operator has set a join code, `POST /join` also takes exactly that `code`, or gets 403
  `bad_code`. An address may make 30 wrong guesses, and then one a minute. Past that, even the right
  code gets 429.
- Joining gets 400 `bad_name` for three kinds of name, though a ship that already has one keeps it:
  - It's `(barred)`, matched as at login.
  - It has a letter from A to Z, in either case, right next to a character from U+0370 to U+052F
    (Greek and Cyrillic).
  - It has a character from U+FF01 to U+FF5E (fullwidth).

### Uploading a track

`POST /track` takes 1 to 5,000 `fixes`, each with `at`, `lat` and `lon`. It returns how many were
`added` and `skipped`, and how many `sightings` the ship now has. Uploads may come in any order, and
repeats are harmless.

- **A wrong fix can't be corrected.** A fix that's under a minute from a saved one is skipped.
- An upload is refused whole if a fix is over 366 days old, or over 5 minutes in the future.
- An upload that adds several fixes gets 422 `over_cpu` if its new track is near over 500,000
  six-hour stretches of bottles' paths, as 5,000 fixes a minute apart are beside 35,000 bottles.
  Send it in parts.
- If an upload moves or ends hundreds of sightings at once, or any in very crowded water, those
  bottles may be `drifting` until they're worked out again. Its `sightings` leaves them out.

`GET /track` returns the ship's own track, as `points`. Its pages, put end to end, give each point
once, and the same whatever the `limit`. Each point has a `map_lon`, which runs on past 180°, so draw
with that. A point isn't `joined` to the one before if it follows a gap.

### Dropping a bottle

`POST /bottles` drops a `note` of up to 500 characters from the ship's track, at the time `at` or else
at its latest fix. The reply has the bottle's `id`, and shows it `drifting` where it went in.

A drop gets 409 with the `error` `no_bottles_left` once the ship has dropped 1,000, `no_track` if its
track doesn't cover that time, or `on_land` if the game's chart has land there.

To make a drop or a throw safe to retry, send an `Idempotency-Key` header. A key is remembered for 366
days, so use a new one for each. `POST /track` ignores it.

### Finding a bottle, and throwing it back

A track counts only if it arrives within the *grace period* after the passing, which is a week unless
the operator chose otherwise. **An outage doesn't extend the grace period,** so a ship whose upload is
refused until it's over loses that bottle for good.

`GET /sightings` lists the bottles that the ship has passed first so far. Each has its `id`, `position`
and `grace_ends`. It becomes the ship's find after `grace_ends`, unless an earlier passing arrives by
then, or the ship's own fixes move it or take it away. A sighting also has a label, as described below,
if the ship may already read the bottle.

`GET /holding` lists the `bottles` that the ship holds now, soonest `keep_until` first and then by
`id`. Each is the bottle's whole story.

`POST /bottles/:id/throw` adds the finder's `line`, of up to 500 characters, and throws the bottle back
on a new *voyage*. Its `at` and its reply are as for a drop. It gets the first of these that applies:

| Refusal | Why |
|-|-|
| 400 | The body isn't valid, as when the line is too long. |
| 404 | The ship neither wrote nor found this bottle. |
| 409 `not_holding` | The bottle has washed overboard from this ship, which doesn't hold it now. |
| 409 `no_track` | The ship's track doesn't cover that time. |
| 409 `on_land` | The game's chart has land there. |
| 409 `not_holding` | The ship doesn't hold the bottle. |
| 409 `too_early` | The throw isn't dated after the find's grace period. |

If no throw has arrived by `keep_until`, the bottle washes overboard. It begins a new voyage from where
it was found, with the holder as its `ship`, no `line`, and `washed_overboard` true.

### Following a bottle

A bottle can be read by its author, its confirmed finders and the moderators.

| Route | What it returns |
|-|-|
| `GET /bottles` | It lists the bottles that the ship wrote or found, each with its status, position and label. |
| `GET /bottles/:id` | It returns the bottle's *story*: its status and position, and each voyage with any line, its `strandings` and its finder. A barred ship's name is `(barred)`, even to a moderator. |
| `GET /bottles/:id/path` | It returns the bottle's travels up to now, as `points` like a track's. A point that begins a voyage isn't `joined`. |
| `GET /bottles/:id/chart` | It draws those travels as an SVG chart. |

A `status` is `drifting`, `stranded`, `sighted`, `found` or `sunk`. A `stranded` bottle has its `coast`
and `refloats_at`, and a `found` one has its `keep_until`.

A *label* is three fields that tell one bottle from another in a list:
- `opening` is the first 40 characters of the note that the bottle was dropped with, counted in code
  points as the 500 are, with nothing trimmed or added. It's left out if the note has been erased.
- `author` is the ship that dropped the bottle, or `(barred)`.
- `line_count` is how many lines the bottle has now, counting the note. It's 0 for a sunk bottle.

## For moderators

The operator adds a moderator, which then logs in as a ship does.

| Route | What it does |
|-|-|
| `GET /moderation/lines` | It lists all notes and lines, newest first, each with its `ship`, `bottle` and `voyage`. |
| `POST /bottles/:id/strike` | It takes a `voyage`, counted from 0 in the story's `voyages`, and erases its line for good. Nothing else about the bottle changes. It returns 204, also if there's no line. An unknown bottle or voyage gets 404. |
| `POST /bottles/:id/sink` | It ends a bottle's travels and any sighting of it, and erases all its lines. That can't be undone. |
| `POST /moderation/bar`, `…/unbar` | They take a ship's `name`, matched as at login, and return 204, also when repeated. An unknown name gets 404, and a moderator's gets 409 `is_moderator`. Barring ends the ship's tokens for good, and its login gets 403 `shut_out` until it's unbarred. |
| `GET /moderation/barred` | It lists the barred ships' names, as `ships`, in the order that they joined. |

- **Names can look alike,** as `Gull` and `GuII` do, so copy a name from `GET /moderation/lines` to
  bar its ship.
- **Tracks are taken on trust.** A crew that invents one can find bottles with it.
- A barred crew can join again under another name, unless there's a join code that it doesn't know.

## For the operator

    stet build
    MODERATOR_NAME=harbormaster MODERATOR_PASSWORD='choose a long one' tmp/main

| Setting | Default | What it does |
|-|-|-|
| `HOST`, `PORT` | 127.0.0.1, 8080 | They say where the server listens. |
| `DATA` | data | It names the folder for the server's data. |
| `SEED` | random | It's a whole number that decides the currents. |
| `GRACE` | 168h | It's how long after a passing its track may arrive, from 1s to 2160h. |
| `KEEP` | 720h | It's how long a finder may keep a bottle, from 1s to 8760h. Any start may change it, for later finds. |
| `JOIN_CODE` | | Ships need this code to join. It has 8 characters or more, and any start may change or remove it. |
| `MODERATOR_NAME`, `MODERATOR_PASSWORD` | | They add a moderator, once for each name. |
| `RETIRE_MODERATOR` | | It makes the moderator of that name an ordinary ship, for good. |

**The first start saves `SEED` and `GRACE`,** and a later start that asks for others is refused.

### Keeping it running

**An outage doesn't extend the grace period.** That runs on while the service is stopped or can't save,
and crews can lose bottles by it. Keep the clock right too, since a fast one confirms finds early.

`GET /healthz` says whether the server is ready. It gets 503 as soon as a write is refused for a failed
or full disk. The server then tries a write of about that size every 10 s, and `/healthz` gets 200 once
one is saved. A disk that's only slow refuses nothing, so it isn't reported.

### Replacing a moderator

To replace a moderator, as when its password has leaked, restart with `RETIRE_MODERATOR` set to its
name. Also give a `MODERATOR_NAME` that no ship or moderator has had, and its password. Changing
`MODERATOR_PASSWORD` alone does nothing.

Before any request is served, the old moderator's tokens end and it becomes an ordinary ship. **It
keeps its password,** track and bottles, so bar it if it should have none of those.

The name is matched as at login. Naming an ordinary ship changes nothing, so the setting may stay. An
unknown name refuses the start, even if the same start would add it.

### Upgrading

**An older build may refuse data that this one has opened,** so back it up first. Data from before
bottles refloated is brought up to date as the server starts. A stranded bottle refloats 14 days after
it stranded, and a held one gets `KEEP` from that start.

### Memory and crowded seas

Besides its data, the server holds copies of the tracks that bottles have lately drifted near. They
take up to a sixteenth of its memory limit, and 128 MB at most, which is room for 300 ships' logs of
5,000 fixes. It gives the room up while memory is over two thirds full. Where the tracks don't fit,
late drops beside them catch up more slowly.

An upload that adds one fix is taken among 100,000 bottles, whatever it does to their sightings. That
took up to 11 s, and other writes wait for it. Beyond that, its limits are 256 MiB and 30 s. A fix that
ended 200,000 sightings was taken, and one that ended 300,000 got 413 `over_memory`. One fix may also
be refused for gaining 300,000.

## What's proved and what's tested

It's proved that a confirmed find is never taken back, that the earlier of two passings wins whichever
came in first, and that ships and bottles cross the date line the short way. Finding the passings, the
drift itself and most of what the routes do are only tested. To check it all, run
`stet prove --thorough` and `stet test --thorough --scripts`.

A *leg* joins two fixes of a track, and is replaced when a fix arrives from between them. A *passing*
is a ship's coming within reach of a bottle. The ship with the best passing so far has the *lead*,
which becomes its find when the grace period ends.

The proofs take the store and the sign-in library on trust, and they leave three gaps:
- **That the earliest ship wins is only partly proved.** Choosing between passings is proved.
  Finding them all is only tested.
- What's proved of a reply is proved of the function that makes its contents. That the route calls
  that function, for the right ship, and sends just its answer, is only tested.
- Most of these rules say what never happens. That a good request is taken, that what's saved is
  what was sent, and that things happen when their time comes, is only tested.

### Proved
Who gets a bottle:
- Of two passings that have been found, the same ship leads whichever was found first, and the lead
  is never later than either. The ship that last threw the bottle never leads.
- A leg gives a passing only if it arrived within that passing's grace period, and wasn't replaced
  within it. Replacing it later leaves the passing as it was. Each leg is saved with the time when
  it really arrived.
- Each lead comes from a saved leg of that ship's track and from the bottle's present voyage, whatever
  the ship uploads later. A lead that was saved before this was proved is taken as it is.
- A lead is lost only to an earlier passing, to one in the same second that's no further off, or to
  sinking. Within its grace period, its own ship can also lose it by replacing a leg at that moment.
- Only the lead is confirmed, and only after its grace period. No track that arrives after that could
  give an earlier passing, unless the server's clock is set back.
- A confirmed find is never changed or removed, and nor is a saved stranding.

Holding and throwing:
- A new bottle's author is the ship that dropped it. Each drop and each throw saves a line.
- A ship holds a bottle as soon as its find is confirmed. Only the holder can throw it back or add a
  line, and it adds one at most. A throw is dated after the find's grace period, and arrives before
  `keep_until`.
- `keep_until` is the moment of confirmation plus `KEEP`, unless an older build confirmed the find.
  Once it's set, it doesn't change while the bottle is held.
- The holder loses a bottle only by throwing it, by its sinking, or by its washing overboard. A find
  leads to one new voyage at most.
- A bottle never washes overboard before `keep_until`. Its new voyage is the holder's, and begins at
  `keep_until`, where the bottle was found.
- `GET /holding` lists only bottles that the ship holds, and none whose time is up.

Tracks and the date line:
- Only a ship's own requests change its track. No saved fix is moved or removed, and a replaced leg
  is kept on record for good.
- An upload that adds one fix is never told to come in parts for the number of bottles near it. That
  it fits the limits on time and memory is only tested.
- Between two fixes, a ship or a bottle goes the short way round the world.
- Each `map_lon` is on its point's true meridian, and is the short way round from the one before.
  Carrying that from one page to the next is only tested.

Who sees what:
- A bottle's readers are its author and its confirmed finders. No other ship is put on its list of
  readers, and none is taken off, even while it's barred.
- A sighting has no `opening`, `author` or `line_count`, unless the caller is one of those readers or
  a moderator. For them, it always has an `author`.
- A bottle's story, path, chart and item in `GET /bottles` don't depend on which ship leads or how
  near it came. Nor does a refusal to show them.
- All that they take from any track is the bottle's throws, its finds, and when and where it was
  sighted. A passing's position is the bottle's, and not the ship's. That still gives away where a
  ship was, as the warning under "For crews" says.
- `GET /sightings` has only the ship's own leads, and `GET /track` only its own fixes.

Moderating and joining:
- Only a moderator can sink a bottle. Its lines are removed, and it stays sunk.
- Only a moderator erases a line, and that voyage never has a line again. Unless it's by sinking,
  that alters no bottle, lead, find or track.
- Only a moderator changes the list of barred ships, and that alters no bottle, lead, find or track.
- Each ship in a story, and each `author` in a list, is `(barred)` or the name of a ship that isn't
  barred. That it's the right name is only tested.
- Only `POST /join` signs a ship up, and only after checking its code. If a code is set, only a text
  with the same SHA-256 hash passes. Reading the setting is only tested. A moderator from the
  settings needs no code.

### Checked as the server runs
The ranges of times, positions and texts are checked as each request comes in. Each change is then
checked for these rules, and saves nothing if it breaks one.
- Before a find is confirmed, the saved tracks are searched again for a better passing. The search
  measures distances and picks nearby legs as the first one did, so it would share a mistake in
  those. It goes back over a year in a quiet sea, but in a crowd may cover only the last 6 hours or
  less.
- When an upload takes away its own ship's lead, the bottle doesn't drift on past a passing by the
  legs that now cover that moment. Passings by the upload's other legs aren't checked here.
- A bottle's saved path begins where its voyage does, and each part begins where the last one ended.
  It strands at the end of its path, which goes on from the same place when it refloats.
- No find is confirmed for a moment when the bottle was ashore.
- No change is made for a barred ship.

### Only tested
Finding bottles:
- The 20 miles are compared with great circles, and the search for nearby ships and bottles with a
  model of who wins. So it's only tested that a lead is the earliest passing, in games with several
  bottles and voyages, and that the grace period's end sets off the confirmation.
- A sighting follows its track, and the right ship leads when one goes. This is compared with a model
  that's given the ships' fixes in any order.
- Fixes are joined into the same track in any order. But of two fixes under a minute apart, the first
  to arrive is kept, so there the order can decide who leads.
- Late drops catch up in seconds, to the same leads and for about the same work as with the drops
  first. The copies of tracks in memory miss no leg.

Drifting, holding and throwing:
- A bottle goes in where its ship was, follows the currents and the coasts, and sinks at the end of
  its path.
- It lies ashore for 14 days, and the model agrees on who leads before, during and after that. The
  tide keeps to its speed, and most bottles then stay afloat: it was 520 of 541 times for 500 bottles.
- It does refloat, and wash overboard, when its time comes. `GET /holding` has all that the ship
  holds, in order.
- A throw's refusals come in the order given above.

Who sees what:
- Each route shows a bottle or a track only to those who may read it, and replies and charts show
  the right values.
- A label agrees with its bottle's story, and 1,000 long ones fit in a page.
- In three scenes, every route sends other ships and moderators the same bytes whoever leads, and
  whatever else is in a ship's track. That includes the routes that write. The sea's speed isn't hidden.

Moderating and joining:
- A barred ship is refused by every route, and its old tokens stay ended. Its track, its leads and its
  bottles go on as before.
- A strike erases just the line that it names, and no reply shows that line afterward.
- A retired moderator loses its tokens and its powers for good, and keeps its leads and finds.
- The right names are refused at joining. Guesses at the join code are limited, and no reply, log or
  file has the code.

Running the server:
- `GET /healthz` follows the disk, whichever write was refused.
- `KEEP` is read rightly, and a sample of data that an old build wrote is brought up to date.
- Retries, crashes, disk faults and simultaneous requests are tried in simulation. The largest requests
  and crowds are tried on the built server. The scripts in slow/, which are run by hand, try 100,000
  bottles and a full memory.
