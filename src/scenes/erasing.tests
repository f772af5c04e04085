// Sinking a bottle, and striking a line.
import json
import tasks
import server/scenarios { TestClient, power_loss, start, wait }
import ../globe { day, minute }
import ../main { with_server, with_short_keep }
import ./helpers {
  address_of, drop, expect_washed, find_and_sail_away, find_and_stay_alongside, is_shown_anywhere,
  labels_in, log_in, now, pass, refusal, sign_up, sink, strike, throw, upload, wait_until,
  with_retry_key,
}

test "a moderator sinks a bottle, which takes its lines but not its finds" with scenarios {
  with_server(() => {
    (ann, bo, cy) = (sign_up("ann"), sign_up("bo"), sign_up("cy"))
    bottle = find_and_sail_away(ann, bo)
    _ = throw(bo, bottle)
    expect upload(cy, [(now(), -30.0, -20.0)]).int_at("sightings") == 1
    expect sink(ann, bottle).status() == 403
    expect ann.get("/moderation/lines").status() == 403

    moderator = log_in("mod")
    page = moderator.get("/moderation/lines?limit=1")
    expect page.text_at("lines.0.line") == "Fair winds" and page.text_at("lines.0.ship") == "bo"
    expect moderator.get("/moderation/lines?from={page.text_at("next")}").contains("Ahoy there")
    expect moderator.get(bottle).contains("Ahoy there")
    expect sink(moderator, "/bottles/nothing").status() == 404
    for _ in 0..2 { expect sink(moderator, bottle).status() == 204 }

    expect cy.get("/sightings").int_at("sightings.size") == 0
    pass(8 * day)
    expect cy.get(bottle).status() == 404
    expect moderator.get("/moderation/lines").int_at("lines.size") == 0
    for reader in [ann, bo, moderator] {
      story = reader.get(bottle)
      expect story.text_at("status") == "sunk" and story.text_at("voyages.0.found.ship") == "bo"
      expect not story.contains("Ahoy") and not story.contains("Fair winds")
    }
  })
}

test "a bottle that's thrown as it's sunk stays sunk, with no lines" with scenarios {
  with_server(() => {
    (ann, bo, moderator) = (sign_up("ann"), sign_up("bo"), log_in("mod"))
    bottle = find_and_sail_away(ann, bo)
    (thrown, sunk) = simulate(only: [], () => {
      tasks.all(() => throw(bo, bottle).status(), () => sink(moderator, bottle).status())
    })

    expect sunk == 204 and ann.get(bottle).text_at("status") == "sunk"
    expect (thrown, ann.get(bottle).int_at("voyages.size")) is (200, 2) | (409, 1)
    expect moderator.get("/moderation/lines").int_at("lines.size") == 0
    expect throw(bo, bottle).contains("not_holding")
  })
}

fn moderated_lines(moderator: TestClient) -> List<(Text, Int)> {
  page = json.parse(moderator.get("/moderation/lines").body)
  page.at("lines").items().map(item => (item.at("line").text(), item.at("voyage").int()))
}

test "a moderator strikes one line, and the bottle goes on as it was" with scenarios {
  restarts = each(false, true)
  with_server(() => {
    (tern, petrel, skua) = (sign_up("Tern"), sign_up("Petrel"), sign_up("Skua"))
    (moderator, t) = (log_in("mod"), now())
    _ = upload(tern, [(t, 0.0, -140.0)])
    bottle = address_of(drop(tern, note: "Ahoy!"))
    _ = upload(petrel, [(t + minute, 0.0, -140.0)])
    pass(8 * day)
    _ = upload(petrel, [(now(), -30.0, -20.0)])
    rude = with_retry_key("Petrel")
    expect throw(rude, bottle, line: "Rude").status() == 200
    expect upload(skua, [(now(), -30.0, -20.0)]).int_at("sightings") == 1
    expect moderated_lines(moderator) == [("Rude", 1), ("Ahoy!", 0)]

    story = tern.get(bottle).body
    for _ in 0..2 { expect strike(moderator, bottle, 1).status() == 204 }
    if restarts {
      power_loss()
      start([])
    }

    expect not throw(rude, bottle, line: "Rude").contains("Rude")
    expect not is_shown_anywhere([tern, petrel, skua, moderator], bottle, "Rude")
    expect tern.get(bottle).body == story.replace(`"line":"Rude",`, "")
    expect labels_in(tern, "bottles") == [("Ahoy!", "Tern", 1)]
    expect moderated_lines(moderator) == [("Ahoy!", 0)]
    expect refusal(throw(petrel, bottle)) == "409 not_holding"

    pass(8 * day)
    _ = upload(skua, [(now(), -30.0, -25.0)])
    expect throw(skua, bottle).status() == 200
    expect labels_in(tern, "bottles") == [("Ahoy!", "Tern", 2)]

    for named in [bottle, "/bottles/nothing"] { expect strike(tern, named, 0).status() == 403 }
    for voyage in [3, -1] { expect strike(moderator, bottle, voyage).status() == 404 }
    expect strike(moderator, "/bottles/nothing", 0).status() == 404
    expect moderator.post("{bottle}/strike", `{}`).status() == 400

    expect strike(moderator, bottle, 0).status() == 204
    expect labels_in(tern, "bottles") == [(none, "Tern", 1)]
    expect not is_shown_anywhere([tern, petrel, skua, moderator], bottle, "Ahoy!")
    expect sink(moderator, bottle).status() == 204
    expect strike(moderator, bottle, 2).status() == 204
  })
}

test "a bottle whose note is struck is held as long, and washes overboard with no line to strike"
    with scenarios {
  with_short_keep(() => {
    (tern, petrel, moderator) = (sign_up("Tern"), sign_up("Petrel"), log_in("mod"))
    (bottle, keep_until) = find_and_stay_alongside(tern, petrel)
    holding = petrel.get("/holding").body
    expect [0, 1].map(voyage => strike(moderator, bottle, voyage).status()) == [204, 404]
    expect petrel.get("/holding").body == holding.replace(`"line":"Ahoy there",`, "")

    wait_until(keep_until)
    expect strike(moderator, bottle, 1).status() == 204
    expect_washed(tern.get(bottle), "Petrel", keep_until)
  })
}

test "a line that's struck as it's thrown, whatever fails, is gone if the moderator was told so"
    with scenarios {
  set_time_limit(5m)
  with_server(() => {
    (ann, bo, moderator) = (sign_up("ann"), sign_up("bo"), log_in("mod"))
    bottle = find_and_sail_away(ann, bo)
    (thrown, struck) =
      simulate(() => tasks.all(() => throw(bo, bottle), () => strike(moderator, bottle, 1)))
    wait(2m)
    story = ann.get(bottle)
    expect story.text_at("voyages.0.line") == "Ahoy there"
    if thrown.end is :status(200) { expect story.int_at("voyages.size") == 2 }
    if struck.end is :status(204) { expect not story.contains("Fair winds") }
    if thrown.end is :status(200) and struck.end is :status(404) {
      expect story.contains("Fair winds")
    }
  })
}
