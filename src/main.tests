// These tests run the real server on a simulated network, disk and clock.
import json
import tasks
import server/access_test { Customer }
import server/request_search
import server/scenarios {
  Checkpoint, DiskFault, TestClient, anonymous, as_user, becomes_true, consistently,
  count_files_containing, kill, move_clock, power_loss, run_command, served_routes, set_disk_fault,
  start, wait,
}
import ./globe { day, hour, minute }
import ./scenes/helpers {
  Write, address_of, bar, barred_ships, drop, expect_washed, find_and_sail_away,
  find_and_stay_alongside, free_position, is_shown_anywhere, join_with, labels_in, log_in, now,
  pass, pass_by, refusal, report_drop, send, send_login, sighted_at, sign_up, sink, stamp, strike,
  throw, unbar, upload, wait_until, with_retry_key,
}

pub fn with_only_settings(given: [Str], scene: fn()) { scenarios.run(main, settings: given, scene) }

pub fn with_settings(more: [Str], scene: fn()) {
  usual: List<Str> = ["SEED=1", "MODERATOR_NAME=mod", "MODERATOR_PASSWORD=mod password"]
  with_only_settings(usual + more, scene)
}

pub fn with_server(scene: fn()) { with_settings([], scene) }

pub fn with_short_keep(scene: fn()) { with_settings(["GRACE=5s", "KEEP=20s"], scene) }

// Expects the server to refuse to start with this setting, and returns what it printed.
pub fn refused_start(setting: Str) -> Text {
  var printed = ""
  scenarios.run(main, autostart: false, settings: [setting], () => {
    refused = run_command("")
    expect refused.exit_code == 2
    printed = refused.stderr
  })

  printed
}

test "a drop that's retried at the next connection, days later, makes one bottle" with scenarios {
  with_server(() => {
    (ann, time) = (sign_up("ann"), now())
    _ = upload(ann, [(time, 0.0, -140.0)])
    id = drop(with_retry_key("ann"), time).text_at("id")
    pass(3 * day)
    expect drop(with_retry_key("ann"), time).text_at("id") == id
    expect ann.get("/bottles").int_at("bottles.size") == 1
  })
}

// A crew may be out of touch for as long as its fixes are still taken.
test "any write that's retried within a year succeeds, and does nothing more" with scenarios {
  set_time_limit(5m)
  signed_in_writes = Write.all.filter(it => it is not :join | :log_in)
  (write, days) = (each(signed_in_writes), each(0, 2, 40, 365))
  with_server(() => {
    (bottle, time) = (find_and_sail_away(sign_up("ann"), sign_up("bo")), now())
    var outcomes = List<(Int, Int, Text)>()
    for delay in [minute, days * day + hour] {
      kill()
      move_clock(Duration.from_seconds(delay))
      start([])
      wait(5s)
      (bo, moderator) = (with_retry_key("bo"), with_retry_key("mod"))
      reply = send(write, bo, moderator, bottle, time)
      lines = moderator.get("/moderation/lines").json_at("lines")
      outcomes.push((reply.status(), bo.get("/track").int_at("points.size"), lines))
    }

    expect outcomes[0].0 < 300 and outcomes[1] == outcomes[0]
  })
}

test "an upload uses up none of its ship's retry keys" with scenarios {
  with_server(() => {
    _ = sign_up("ann")
    (ann, time) = (with_retry_key("ann"), now())
    for at in [time - hour, time] { expect upload(ann, [(at, 0.0, -140.0)]).int_at("added") == 1 }
    expect drop(ann, time).status() == 201
  })
}

test "a moderator sinks a bottle, which takes its lines but not its finds" with scenarios {
  with_server(() => {
    (ann, bo, cy) = (sign_up("ann"), sign_up("bo"), sign_up("cy"))
    bottle = find_and_sail_away(ann, bo)
    _ = throw(bo, bottle)
    expect upload(cy, [(now(), -30.0, -20.0)]).int_at("sightings") == 1
    expect sink(ann, bottle).status() == 403
    expect ann.get("/moderation/lines").status() == 403

    moderator = log_in("mod")
    page = moderator.get("/moderation/lines?limit=1")
    expect page.text_at("lines.0.line") == "Fair winds" and page.text_at("lines.0.ship") == "bo"
    expect moderator.get("/moderation/lines?from={page.text_at("next")}").contains("Ahoy there")
    expect moderator.get(bottle).contains("Ahoy there")
    expect sink(moderator, "/bottles/nothing").status() == 404
    for _ in 0..2 { expect sink(moderator, bottle).status() == 204 }

    expect cy.get("/sightings").int_at("sightings.size") == 0
    pass(8 * day)
    expect cy.get(bottle).status() == 404
    expect moderator.get("/moderation/lines").int_at("lines.size") == 0
    for reader in [ann, bo, moderator] {
      story = reader.get(bottle)
      expect story.text_at("status") == "sunk" and story.text_at("voyages.0.found.ship") == "bo"
      expect not story.contains("Ahoy") and not story.contains("Fair winds")
    }
  })
}

test "a bottle that's thrown as it's sunk stays sunk, with no lines" with scenarios {
  with_server(() => {
    (ann, bo, moderator) = (sign_up("ann"), sign_up("bo"), log_in("mod"))
    bottle = find_and_sail_away(ann, bo)
    (thrown, sunk) = simulate(only: [], () => {
      tasks.all(() => throw(bo, bottle).status(), () => sink(moderator, bottle).status())
    })

    expect sunk == 204 and ann.get(bottle).text_at("status") == "sunk"
    expect (thrown, ann.get(bottle).int_at("voyages.size")) is (200, 2) | (409, 1)
    expect moderator.get("/moderation/lines").int_at("lines.size") == 0
    expect throw(bo, bottle).contains("not_holding")
  })
}

fn with_join_code(scene: fn()) { with_only_settings(["JOIN_CODE=fair-winds-7"], scene) }

test "logging out ends that token, and no other" with scenarios {
  with_server(() => {
    (first, second) = (sign_up("Tern"), log_in("Tern"))
    expect second.post("/logout", "").status() == 204
    expect second.get("/track").status() == 401 and first.get("/track").status() == 200
  })
}

test "joining needs exactly the code, and a refusal says nothing of the name" with scenarios {
  with_join_code(() => {
    joined = join_with("Tern", `"fair-winds-7"`)
    expect as_user("Tern").with_login(joined).get("/bottles").status() == 200
    expect not joined.contains("fair-winds")

    wrong: List<Str?> = [
      none,
      `"Fair-Winds-7"`,
      `"fair-winds-"`,
      `"fair-winds-77"`,
      `" fair-winds-7"`,
      `"fair-winds-7 "`,
      `"fair-winds-7\u0000"`,
      `""`,
      "null",
      "7",
      "true",
      `["fair-winds-7"]`,
    ]
    for code in wrong {
      (free, taken) = (join_with("Petrel", code), join_with("Tern", code))
      expect refusal(free) == "403 bad_code" and not free.contains("fair-winds")
      expect taken.status() == 403 and taken.body == free.body
    }

    expect send_login("Petrel").status() == 401
    expect refusal(join_with("Tern", `"fair-winds-7"`)) == "409 taken"
    by_form = anonymous().post("/join", "name=Skua&password=Skua+password&code=fair-winds-7", :form)
    expect by_form.status() == joined.status()
    expect not Checkpoint {}.was_logged("fair-winds") and count_files_containing("fair-winds") == 0
  })
}

test "a code can be set, changed or removed, and ships that have joined don't need it"
    with scenarios {
  with_server(() => {
    expect join_with("Skua", none).contains("token")
    expect join_with("Gannet", `"anything"`).contains("token")
      and join_with("Auk", "7").contains("token")

    start(["JOIN_CODE=fair-winds-7"])
    tern = as_user("Tern").with_login(join_with("Tern", `"fair-winds-7"`))

    start(["JOIN_CODE=following-seas"])
    expect tern.get("/bottles").status() == 200 and send_login("Tern").status() == 200
    expect refusal(join_with("Petrel", `"fair-winds-7"`)) == "403 bad_code"
    expect join_with("Petrel", `"following-seas"`).contains("token")

    start(["JOIN_CODE="])  // In a scene, this unsets it.
    expect join_with("Fulmar", none).contains("token")
  })
}

test "nobody joins as (barred), and the code is checked before that" with scenarios {
  with_join_code(() => {
    for name in ["(barred)", "(BARRED)", "(Barred) "] {
      expect refusal(join_with(name, `"fair-winds-7"`)) == "400 bad_name"
      expect refusal(join_with(name, none)) == "403 bad_code"
      expect send_login(name).status() == 401
    }

    by_form = "name=%28barred%29&password=long+password&code=fair-winds-7"
    expect refusal(anonymous().post("/join", by_form, :form)) == "400 bad_name"
    expect join_with("barred", `"fair-winds-7"`).contains("token")
  })
}

test "nobody joins by a name that mixes in a look-alike letter, but any one script is fine"
    with scenarios {
  with_join_code(() => {
    code = `"fair-winds-7"`
    if each(false, true) { expect join_with("Tern", code).status() == 200 }
    for name in [
      "T\u{435}rn",
      "(b\u{430}rred)",
      "\u{3A4}ern",
      "\u{FF34}ern",
      "\u{FF08}barred\u{FF09}",
    ] {
      expect refusal(join_with(name, code)) == "400 bad_name"
      expect refusal(join_with(name, `"wrong code"`)) == "403 bad_code"
    }

    by_form = "name=T%D0%B5rn&password=long+password&code=fair-winds-7"
    expect refusal(anonymous().post("/join", by_form, :form)) == "400 bad_name"
    for name in ["Чайка", "Чайка II", "Αργώ", "Bjørn", "日本丸"] {
      expect join_with(name, code).status() == 200
    }
  })
}

// Only a retired moderator can still come by such a name.
test "a ship that has a look-alike name logs in, and is barred by itself" with scenarios {
  name = "T\u{435}rn"
  with_server(() => {
    start(["MODERATOR_NAME={name}", "MODERATOR_PASSWORD=a password"])
    start(["RETIRE_MODERATOR={name}"])
    (tern, moderator) = (sign_up("Tern"), log_in("mod"))
    login = json.object().put("name", name).put("password", "a password").finish()
    expect anonymous().post("/login", login).status() == 200
    expect bar(moderator, name).status() == 204 and barred_ships(moderator) == [name]
    expect refusal(anonymous().post("/login", login)) == "403 shut_out"
    expect tern.get("/track").status() == 200
  })
}

// A scene takes "NAME=" to unset a variable, so test/play.py tries an empty code.
test "a code of under 8 characters is refused at the start" with scenarios {
  printed = refused_start("JOIN_CODE={each("short", "ééééééé")}")
  expect printed.contains("JOIN_CODE") and not printed.contains("short")
}

test "wrong guesses are limited, even when they come together, and right ones aren't"
    with scenarios {
  with_join_code(() => {
    for n in 0..35 {
      expect join_with("ship{n}", `"fair-winds-7"`).contains("token")
    }

    statuses = tasks.map_index(40, n => join_with("Petrel", "\"guess {n}\"").status())
    expect statuses.sorted() == List.filled(30, 403) + List.filled(10, 429)
    expect join_with("Petrel", `"fair-winds-7"`).status() == 429
    expect send_login("ship0").status() == 200

    wait(1m)
    expect join_with("Petrel", `"fair-winds-7"`).contains("token")
  })
}

test "a barred ship is refused by every route, and its tokens are ended for good" with scenarios {
  with_server(() => {
    (petrel, moderator) = (sign_up("Petrel"), log_in("mod"))
    bottle = find_and_sail_away(sign_up("Tern"), petrel)
    for _ in 0..2 { expect bar(moderator, "petrel").status() == 204 }
    if each(false, true) {
      power_loss()
      start([])
    }

    for (method, path) in served_routes() {
      if path is "/join" | "/login" | "/healthz" { continue }
      expect petrel.call(method, path.replace("/bottles/:id", bottle), "").status() == 401
    }

    expect refusal(send_login("Petrel")) == "403 shut_out"
    expect refusal(join_with("Petrel", none)) == "409 taken"
    expect barred_ships(moderator) == ["Petrel"]

    for _ in 0..2 { expect unbar(moderator, "PETREL").status() == 204 }
    expect barred_ships(moderator).is_empty() and petrel.get(bottle).status() == 401
    expect throw(log_in("Petrel"), bottle).status() == 200
  })
}

test "only a moderator bars or unbars, and only a ship can be" with scenarios {
  with_server(() => {
    (tern, skua, moderator) = (sign_up("Tern"), sign_up("Skua"), log_in("mod"))
    for name in ["Skua", "Tern", "nobody", "mod", ""] {
      expect bar(tern, name).status() == 403 and unbar(tern, name).status() == 403
    }

    expect tern.get("/moderation/barred").status() == 403
    for name in ["nobody", "", "x".repeat(20_000)] {
      expect bar(moderator, name).status() == 404 and unbar(moderator, name).status() == 404
    }

    start(["MODERATOR_NAME=second"])
    for name in ["mod", "Second"] {
      expect refusal(bar(moderator, name)) == "409 is_moderator"
      expect refusal(unbar(moderator, name)) == "409 is_moderator"
    }

    expect unbar(moderator, "Tern").status() == 204
    for ship in [tern, skua] { expect ship.get("/bottles").status() == 200 }
  })
}

test "a spelling bars a ship just if the ship can log in by it" with scenarios {
  spellings = each(
    ["Petrel", "pETREL", " Petrel", "Petrel "],
    ["Étoile", "éTOILE", "E\u{301}toile", "Etoile"],
    ["rogue@example.com", "Rogue@Example.com", "rogue", " rogue@example.com"],
  )
  with_server(() => {
    (moderator, name) = (log_in("mod"), spellings[0])
    for spelling in spellings {
      login = json.object().put("name", spelling).put("password", "a long password").finish()
      if spelling == name { expect anonymous().post("/join", login).status() == 200 }
      logs_in = anonymous().post("/login", login).status() == 200
      expect bar(moderator, spelling).status() == if logs_in { 204 } else { 404 }
      expect (barred_ships(moderator) == [name]) == logs_in
      expect unbar(moderator, name).status() == 204
    }
  })
}

test "a story hides a ship's name while it's barred, and nothing else" with scenarios {
  is_sunk = each(false, true)
  with_server(() => {
    (tern, petrel, moderator) = (sign_up("Tern"), sign_up("Petrel"), log_in("mod"))
    bottle = find_and_sail_away(tern, petrel)
    expect throw(petrel, bottle).status() == 200
    _ = upload(sign_up("Skua"), [(now(), -30.0, -20.0)])  // A sighted bottle stays where it is.
    if is_sunk { expect sink(moderator, bottle).status() == 204 }
    (story, lines) = (tern.get(bottle).body, moderator.get("/moderation/lines").body)
    expect story.count("Petrel") == 2 and lines.contains("Petrel") != is_sunk

    expect bar(moderator, "petrel").status() == 204
    for _ in 0..2 {
      for reader in [tern, moderator] {
        expect reader.get(bottle).body == story.replace("Petrel", "(barred)")
      }

      expect not is_shown_anywhere([tern], bottle, "Petrel")
      expect moderator.get("/moderation/lines").body == lines
      kill()
      start([])
    }

    expect unbar(moderator, "petrel").status() == 204 and tern.get(bottle).body == story
  })
}

test "a barred ship's lead is confirmed, and it holds the bottle once it's unbarred"
    with scenarios {
  with_server(() => {
    (tern, skua, gannet) = (sign_up("Tern"), sign_up("Skua"), sign_up("Gannet"))
    (moderator, t) = (log_in("mod"), now() - day)
    _ = upload(skua, [(t + hour, 0.0, -140.0)])
    _ = upload(gannet, [(t + 2 * hour, 0.0, -140.0)])
    if each(false, true) { _ = bar(moderator, "Skua") }  // Its track counts for a later drop too.
    bottle = report_drop(tern, t)
    expect bar(moderator, "Skua").status() == 204 and sighted_at(gannet).is_empty()

    pass(7 * day)
    story = tern.get(bottle)
    expect story.text_at("status") == "found"
      and story.text_at("voyages.0.found.ship") == "(barred)"
    expect story.text_at("voyages.0.found.position.at") == stamp(t + hour)
    expect gannet.get(bottle).status() == 404

    expect unbar(moderator, "Skua").status() == 204 and skua.get(bottle).status() == 401
    back = log_in("Skua")
    expect back.get(bottle).text_at("voyages.0.found.ship") == "Skua"
    _ = upload(back, [(now(), -30.0, -20.0)])
    expect throw(back, bottle).status() == 200
  })
}

test "a barred ship's bottle drifts on and is found, with its note" with scenarios {
  with_server(() => {
    (tern, t) = (sign_up("Tern"), now())
    bottle = report_drop(sign_up("Skua"), t)
    expect bar(log_in("mod"), "Skua").status() == 204
    pass(3 * day)
    expect upload(tern, [free_position(t, now())]).int_at("sightings") == 1
    pass(8 * day)
    story = tern.get(bottle)
    expect story.text_at("voyages.0.ship") == "(barred)"
      and story.text_at("voyages.0.line") == "Ahoy there"
  })
}

test "the barred ships are listed in pages" with scenarios {
  with_server(() => {
    moderator = log_in("mod")
    for name in ["Auk", "Booby", "Coot", "Dunlin"] { _ = sign_up(name) }
    for name in ["Dunlin", "Auk", "Coot"] { _ = bar(moderator, name) }
    first = moderator.get("/moderation/barred?limit=2")
    expect first.json_at("ships") == `["Auk","Coot"]`
    expect moderator.get("/moderation/barred?limit=2&from={first.text_at("next")}").body
      == `{"ships":["Dunlin"]}`
  })
}

test "a ship that logs in and uploads as it's barred, whatever fails, is left no way in"
    with scenarios {
  set_time_limit(5m)
  with_server(() => {
    (rogue, moderator, time) = (sign_up("rogue"), log_in("mod"), now())
    replies = simulate(() => tasks.map_index(3, i => match i {
      0 => send_login("rogue")
      1 => bar(moderator, "rogue")
      else => pass_by(rogue, time)
    }))

    // The list and the ship's access change together, even if the reply was lost.
    wait(2m)
    is_barred = barred_ships(moderator) == ["rogue"]
    expect is_barred or replies[1].end is not :status(204)
    var crew: List<TestClient> = [rogue]
    if replies[0].end is :status(200) { crew.push(as_user("rogue").with_login(replies[0])) }
    for client in crew {
      expect client.get("/track").status() == if is_barred { 401 } else { 200 }
    }
  })
}

fn moderated_lines(moderator: TestClient) -> List<(Text, Int)> {
  page = json.parse(moderator.get("/moderation/lines").body)
  page.at("lines").items().map(item => (item.at("line").text(), item.at("voyage").int()))
}

test "a moderator strikes one line, and the bottle goes on as it was" with scenarios {
  restarts = each(false, true)
  with_server(() => {
    (tern, petrel, skua) = (sign_up("Tern"), sign_up("Petrel"), sign_up("Skua"))
    (moderator, t) = (log_in("mod"), now())
    _ = upload(tern, [(t, 0.0, -140.0)])
    bottle = address_of(drop(tern, note: "Ahoy!"))
    _ = upload(petrel, [(t + minute, 0.0, -140.0)])
    pass(8 * day)
    _ = upload(petrel, [(now(), -30.0, -20.0)])
    rude = with_retry_key("Petrel")
    expect throw(rude, bottle, line: "Rude").status() == 200
    expect upload(skua, [(now(), -30.0, -20.0)]).int_at("sightings") == 1
    expect moderated_lines(moderator) == [("Rude", 1), ("Ahoy!", 0)]

    story = tern.get(bottle).body
    for _ in 0..2 { expect strike(moderator, bottle, 1).status() == 204 }
    if restarts {
      power_loss()
      start([])
    }

    expect not throw(rude, bottle, line: "Rude").contains("Rude")
    expect not is_shown_anywhere([tern, petrel, skua, moderator], bottle, "Rude")
    expect tern.get(bottle).body == story.replace(`"line":"Rude",`, "")
    expect labels_in(tern, "bottles") == [("Ahoy!", "Tern", 1)]
    expect moderated_lines(moderator) == [("Ahoy!", 0)]
    expect refusal(throw(petrel, bottle)) == "409 not_holding"

    pass(8 * day)
    _ = upload(skua, [(now(), -30.0, -25.0)])
    expect throw(skua, bottle).status() == 200
    expect labels_in(tern, "bottles") == [("Ahoy!", "Tern", 2)]

    for named in [bottle, "/bottles/nothing"] { expect strike(tern, named, 0).status() == 403 }
    for voyage in [3, -1] { expect strike(moderator, bottle, voyage).status() == 404 }
    expect strike(moderator, "/bottles/nothing", 0).status() == 404
    expect moderator.post("{bottle}/strike", `{}`).status() == 400

    expect strike(moderator, bottle, 0).status() == 204
    expect labels_in(tern, "bottles") == [(none, "Tern", 1)]
    expect not is_shown_anywhere([tern, petrel, skua, moderator], bottle, "Ahoy!")
    expect sink(moderator, bottle).status() == 204
    expect strike(moderator, bottle, 2).status() == 204
  })
}

test "a bottle whose note is struck is held as long, and washes overboard with no line to strike"
    with scenarios {
  with_short_keep(() => {
    (tern, petrel, moderator) = (sign_up("Tern"), sign_up("Petrel"), log_in("mod"))
    (bottle, keep_until) = find_and_stay_alongside(tern, petrel)
    holding = petrel.get("/holding").body
    expect [0, 1].map(voyage => strike(moderator, bottle, voyage).status()) == [204, 404]
    expect petrel.get("/holding").body == holding.replace(`"line":"Ahoy there",`, "")

    wait_until(keep_until)
    expect strike(moderator, bottle, 1).status() == 204
    expect_washed(tern.get(bottle), "Petrel", keep_until)
  })
}

test "a line that's struck as it's thrown, whatever fails, is gone if the moderator was told so"
    with scenarios {
  set_time_limit(5m)
  with_server(() => {
    (ann, bo, moderator) = (sign_up("ann"), sign_up("bo"), log_in("mod"))
    bottle = find_and_sail_away(ann, bo)
    (thrown, struck) =
      simulate(() => tasks.all(() => throw(bo, bottle), () => strike(moderator, bottle, 1)))
    wait(2m)
    story = ann.get(bottle)
    expect story.text_at("voyages.0.line") == "Ahoy there"
    if thrown.end is :status(200) { expect story.int_at("voyages.size") == 2 }
    if struck.end is :status(204) { expect not story.contains("Fair winds") }
    if thrown.end is :status(200) and struck.end is :status(404) {
      expect story.contains("Fair winds")
    }
  })
}

fn replace_moderator() {
  start(["MODERATOR_NAME=newmod", "MODERATOR_PASSWORD=newmod password", "RETIRE_MODERATOR=MOD"])
}

test "a retired moderator loses its tokens, and is an ordinary ship for good" with scenarios {
  with_server(() => {
    (moderator, tern) = (log_in("mod"), sign_up("Tern"))
    bottle = report_drop(tern, now())
    own = report_drop(moderator, now(), 10.0, -140.0)
    replace_moderator()
    expect moderator.get("/track").status() == 401

    retired = log_in("mod")
    expect retired.get("/moderation/lines").status() == 403 and retired.get(bottle).status() == 404
    expect retired.get(own).status() == 200
    expect strike(moderator, bottle, 0).status() == 401 and strike(retired, own, 0).status() == 403

    replace_moderator()
    expect retired.get("/track").int_at("points.size") == 1

    start(["RETIRE_MODERATOR=Tern"])
    expect tern.get("/track").status() == 200

    start(["MODERATOR_NAME=mod", "MODERATOR_PASSWORD=mod password", "RETIRE_MODERATOR="])
    expect log_in("mod").get("/moderation/lines").status() == 403
    expect bar(log_in("newmod"), "mod").status() == 204

    start(["RETIRE_MODERATOR=mod"])
    expect refusal(send_login("mod")) == "403 shut_out"
  })
}

test "a moderator is retired by any spelling that logs it in, even if the settings still add it"
    with scenarios {
  (name, spelling) = each(("Étoile", "éTOILE"), ("mod@example.com", "Mod@Example.com"))
  with_only_settings(["MODERATOR_NAME={name}", "MODERATOR_PASSWORD=a password"], () => {
    login = json.object().put("name", spelling).put("password", "a password").finish()
    for status in [200, 403] {
      client = as_user("mod").with_login(anonymous().post("/login", login))
      expect client.get("/moderation/lines").status() == status
      start(["RETIRE_MODERATOR={spelling}"])
    }
  })
}

test "retiring an unknown name is refused at the start" with scenarios {
  expect refused_start("RETIRE_MODERATOR=nobody").contains("RETIRE_MODERATOR")
}

test "whatever fails as a moderator is retired, it keeps its lead and its find, and no token"
    with scenarios {
  set_time_limit(5m)
  with_server(() => {
    (tern, moderator) = (sign_up("Tern"), log_in("mod"))
    held = find_and_sail_away(tern, moderator)
    _ = report_drop(tern, now(), -30.0, -20.0)
    (story, leads) = (moderator.get(held).body, sighted_at(moderator))
    simulate(replace_moderator)

    expect moderator.get("/track").status() == 401
    retired = log_in("mod")
    expect retired.get("/moderation/lines").status() == 403
    expect leads.size == 1 and sighted_at(retired) == leads
    expect retired.get(held).body == story and throw(retired, held).status() == 200
  })
}

fn health_status() -> Int { anonymous().get("/healthz").status() }

test "the server is unhealthy from when a full disk refuses an upload until there's room"
    with scenarios {
  with_server(() => {
    (tern, fixes) = (sign_up("Tern"), [(now(), 0.0, -140.0)])
    expect refusal(upload(tern, [(now() + hour, 0.0, -140.0)])) == "400 bad_time"
    expect consistently(30s, () => health_status() == 200)

    set_disk_fault(:full)
    expect upload(tern, fixes).status() == 507
    expect becomes_true(30s, () => health_status() == 503)
      and consistently(2m, () => health_status() == 503)
    expect tern.get("/track").status() == 200

    set_disk_fault(:ok)
    expect becomes_true(30s, () => health_status() == 200)
    expect upload(tern, fixes).int_at("added") == 1
  })
}

test "the server is unhealthy just while the disk refuses a write, whichever that was"
    with scenarios {
  set_time_limit(5m)
  (write, fault) = (each(Write.all), each(DiskFault.full, DiskFault.error))
  with_server(() => {
    (ann, bo, moderator) = (sign_up("ann"), sign_up("bo"), log_in("mod"))
    (bottle, t) = (find_and_sail_away(ann, bo), now())
    set_disk_fault(fault, optional: true)
    expected = if send(write, bo, moderator, bottle, t).status() >= 500 { 503 } else { 200 }
    wait(29s)
    expect health_status() == expected

    set_disk_fault(:ok)
    wait(29s)
    expect health_status() == 200 and upload(ann, [(now(), 0.0, -140.0)]).status() == 200
  })
}

test "each list takes a limit of 1 to 1000" with scenarios {
  with_server(() => {
    moderator = log_in("mod")
    lists = [
      "/track", "/bottles", "/sightings", "/holding", "/moderation/lines", "/moderation/barred",
    ]
    for list in lists {
      for limit in [0, 1001] {
        expect refusal(moderator.get("{list}?limit={limit}")) == "400 bad_request"
      }

      for limit in [1, 1000] { expect moderator.get("{list}?limit={limit}").status() == 200 }
    }
  })
}

// A ship with a track, a bottle at sea, a sighting and a find in hand. Its names go in its texts,
// so that a leak is recognized.
fn set_up_ship(name: Str) -> Customer {
  (ship, spare, helper) = (sign_up(name), log_in(name), sign_up("{name}-tender"))
  lat = F64(name.bytes.sum(byte => Int(byte)) % 40) - 20.0
  note = "From {name}"
  for crew in [ship, helper] { _ = upload(crew, [(now(), lat, -130.0)]) }
  found = [0, 1].map(_ => drop(helper, note: note).text_at("id"))
  pass(7 * day + hour)
  for crew in [ship, helper] { _ = upload(crew, [(now(), lat, -120.0)]) }
  for crew in [ship, helper] { _ = drop(crew, note: note) }
  expect throw(ship, "/bottles/{found[0]}").status() == 200
  moderator = log_in("mod")
  expect strike(moderator, "/bottles/{found[0]}", 1).status() == 204
  expect unbar(moderator, "{name}-tender").status() == 204
  expect bar(moderator, "{name}-tender").status() == 204

  Customer {
    people: [ship],
    staff: [moderator],
    staff_only: ["/moderation/*", "/bottles/:id/sink", "/bottles/:id/strike"],
    leavers: [(spare, spare.new_request("POST", "/logout", ""))],
  }
}

test "each route keeps ships apart" with scenarios {
  set_time_limit(5m)
  access_test.run(with_server, set_up_ship)
}

test "no sequence of requests breaks a rule" (seed: request_search.Seed) with scenarios {
  set_time_limit(5m)
  request_search.run(with_server, seed, set_up_ship)
}
