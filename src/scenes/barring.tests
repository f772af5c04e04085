// Barring a ship, and unbarring it.
import json
import tasks
import server/scenarios {
  TestClient, anonymous, as_user, kill, power_loss, served_routes, start, wait,
}
import ../globe { day, hour }
import ../main { with_server }
import ./helpers {
  bar, barred_ships, find_and_sail_away, free_position, is_shown_anywhere, join_with, log_in, now,
  pass, pass_by, refusal, report_drop, send_login, sighted_at, sign_up, sink, stamp, throw, unbar,
  upload,
}

test "a barred ship is refused by every route, and its tokens are ended for good" with scenarios {
  with_server(() => {
    (petrel, moderator) = (sign_up("Petrel"), log_in("mod"))
    bottle = find_and_sail_away(sign_up("Tern"), petrel)
    for _ in 0..2 { expect bar(moderator, "petrel").status() == 204 }
    if each(false, true) {
      power_loss()
      start([])
    }

    for (method, path) in served_routes() {
      if path is "/join" | "/login" | "/healthz" { continue }
      expect petrel.call(method, path.replace("/bottles/:id", bottle), "").status() == 401
    }

    expect refusal(send_login("Petrel")) == "403 shut_out"
    expect refusal(join_with("Petrel", none)) == "409 taken"
    expect barred_ships(moderator) == ["Petrel"]

    for _ in 0..2 { expect unbar(moderator, "PETREL").status() == 204 }
    expect barred_ships(moderator).is_empty() and petrel.get(bottle).status() == 401
    expect throw(log_in("Petrel"), bottle).status() == 200
  })
}

test "only a moderator bars or unbars, and only a ship can be" with scenarios {
  with_server(() => {
    (tern, skua, moderator) = (sign_up("Tern"), sign_up("Skua"), log_in("mod"))
    for name in ["Skua", "Tern", "nobody", "mod", ""] {
      expect bar(tern, name).status() == 403 and unbar(tern, name).status() == 403
    }

    expect tern.get("/moderation/barred").status() == 403
    for name in ["nobody", "", "x".repeat(20_000)] {
      expect bar(moderator, name).status() == 404 and unbar(moderator, name).status() == 404
    }

    start(["MODERATOR_NAME=second"])
    for name in ["mod", "Second"] {
      expect refusal(bar(moderator, name)) == "409 is_moderator"
      expect refusal(unbar(moderator, name)) == "409 is_moderator"
    }

    expect unbar(moderator, "Tern").status() == 204
    for ship in [tern, skua] { expect ship.get("/bottles").status() == 200 }
  })
}

test "a spelling bars a ship just if the ship can log in by it" with scenarios {
  spellings = each(
    ["Petrel", "pETREL", " Petrel", "Petrel "],
    ["Étoile", "éTOILE", "E\u{301}toile", "Etoile"],
    ["rogue@example.com", "Rogue@Example.com", "rogue", " rogue@example.com"],
  )
  with_server(() => {
    (moderator, name) = (log_in("mod"), spellings[0])
    for spelling in spellings {
      login = json.object().put("name", spelling).put("password", "a long password").finish()
      if spelling == name { expect anonymous().post("/join", login).status() == 200 }
      logs_in = anonymous().post("/login", login).status() == 200
      expect bar(moderator, spelling).status() == if logs_in { 204 } else { 404 }
      expect (barred_ships(moderator) == [name]) == logs_in
      expect unbar(moderator, name).status() == 204
    }
  })
}

test "a story hides a ship's name while it's barred, and nothing else" with scenarios {
  is_sunk = each(false, true)
  with_server(() => {
    (tern, petrel, moderator) = (sign_up("Tern"), sign_up("Petrel"), log_in("mod"))
    bottle = find_and_sail_away(tern, petrel)
    expect throw(petrel, bottle).status() == 200
    _ = upload(sign_up("Skua"), [(now(), -30.0, -20.0)])  // A sighted bottle stays where it is.
    if is_sunk { expect sink(moderator, bottle).status() == 204 }
    (story, lines) = (tern.get(bottle).body, moderator.get("/moderation/lines").body)
    expect story.count("Petrel") == 2 and lines.contains("Petrel") != is_sunk

    expect bar(moderator, "petrel").status() == 204
    for _ in 0..2 {
      for reader in [tern, moderator] {
        expect reader.get(bottle).body == story.replace("Petrel", "(barred)")
      }

      expect not is_shown_anywhere([tern], bottle, "Petrel")
      expect moderator.get("/moderation/lines").body == lines
      kill()
      start([])
    }

    expect unbar(moderator, "petrel").status() == 204 and tern.get(bottle).body == story
  })
}

test "a barred ship's lead is confirmed, and it holds the bottle once it's unbarred"
    with scenarios {
  with_server(() => {
    (tern, skua, gannet) = (sign_up("Tern"), sign_up("Skua"), sign_up("Gannet"))
    (moderator, t) = (log_in("mod"), now() - day)
    _ = upload(skua, [(t + hour, 0.0, -140.0)])
    _ = upload(gannet, [(t + 2 * hour, 0.0, -140.0)])
    if each(false, true) { _ = bar(moderator, "Skua") }  // Its track counts for a later drop too.
    bottle = report_drop(tern, t)
    expect bar(moderator, "Skua").status() == 204 and sighted_at(gannet).is_empty()

    pass(7 * day)
    story = tern.get(bottle)
    expect story.text_at("status") == "found"
      and story.text_at("voyages.0.found.ship") == "(barred)"
    expect story.text_at("voyages.0.found.position.at") == stamp(t + hour)
    expect gannet.get(bottle).status() == 404

    expect unbar(moderator, "Skua").status() == 204 and skua.get(bottle).status() == 401
    back = log_in("Skua")
    expect back.get(bottle).text_at("voyages.0.found.ship") == "Skua"
    _ = upload(back, [(now(), -30.0, -20.0)])
    expect throw(back, bottle).status() == 200
  })
}

test "a barred ship's bottle drifts on and is found, with its note" with scenarios {
  with_server(() => {
    (tern, t) = (sign_up("Tern"), now())
    bottle = report_drop(sign_up("Skua"), t)
    expect bar(log_in("mod"), "Skua").status() == 204
    pass(3 * day)
    expect upload(tern, [free_position(t, now())]).int_at("sightings") == 1
    pass(8 * day)
    story = tern.get(bottle)
    expect story.text_at("voyages.0.ship") == "(barred)"
      and story.text_at("voyages.0.line") == "Ahoy there"
  })
}

test "the barred ships are listed in pages" with scenarios {
  with_server(() => {
    moderator = log_in("mod")
    for name in ["Auk", "Booby", "Coot", "Dunlin"] { _ = sign_up(name) }
    for name in ["Dunlin", "Auk", "Coot"] { _ = bar(moderator, name) }
    first = moderator.get("/moderation/barred?limit=2")
    expect first.json_at("ships") == `["Auk","Coot"]`
    expect moderator.get("/moderation/barred?limit=2&from={first.text_at("next")}").body
      == `{"ships":["Dunlin"]}`
  })
}

test "a ship that logs in and uploads as it's barred, whatever fails, is left no way in"
    with scenarios {
  set_time_limit(5m)
  with_server(() => {
    (rogue, moderator, time) = (sign_up("rogue"), log_in("mod"), now())
    replies = simulate(() => tasks.map_index(3, i => match i {
      0 => send_login("rogue")
      1 => bar(moderator, "rogue")
      else => pass_by(rogue, time)
    }))

    // The list and the ship's access change together, even if the reply was lost.
    wait(2m)
    is_barred = barred_ships(moderator) == ["rogue"]
    expect is_barred or replies[1].end is not :status(204)
    var crew: List<TestClient> = [rogue]
    if replies[0].end is :status(200) { crew.push(as_user("rogue").with_login(replies[0])) }
    for client in crew {
      expect client.get("/track").status() == if is_barred { 401 } else { 200 }
    }
  })
}
