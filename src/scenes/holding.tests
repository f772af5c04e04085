// How long a finder holds a bottle, and its washing overboard.
import tasks
import server/scenarios { kill, move_clock, start, wait }
import ../globe { day, hour, minute }
import ../main { refused_start, with_settings, with_short_keep }
import ./helpers {
  bar, drop, expect_washed, find_and_stay_alongside, held_ids, ids_in, log_in, now, points_of,
  refusal, report_drop, sighted_at, sign_up, sink, stamp, throw, upload, wait_until, with_retry_key,
}

test "a bottle that's kept too long washes overboard, for any other ship to find" with scenarios {
  with_short_keep(() => {
    (tern, petrel) = (sign_up("Tern"), sign_up("Petrel"))
    (bottle, keep_until) = find_and_stay_alongside(tern, petrel)
    wait_until(keep_until - 1)
    expect tern.get(bottle).text_at("status") == "found" and held_ids(tern).is_empty()
    expect petrel.get("/holding").body == "\{\"bottles\":[{petrel.get(bottle).body}]}"
    expect petrel.get("/holding").text_at("bottles.0.voyages.0.line") == "Ahoy there"

    wait_until(keep_until)
    for _ in 0..2 {
      for reader in [tern, petrel] {
        expect reader.get(bottle).text_at("status") == "drifting"
        expect_washed(reader.get(bottle), "Petrel", keep_until)
        expect held_ids(reader).is_empty()
      }

      // It has no track for the last of these.
      for at in [keep_until - 1, keep_until - 25, keep_until - day] {
        expect refusal(throw(petrel, bottle, at)) == "409 not_holding"
      }

      wait(10s)
    }

    expect points_of(tern.get("{bottle}/path")).map(point => point.joined)
      == [false, true, false, true]
    lines = log_in("mod").get("/moderation/lines")
    expect lines.int_at("lines.size") == 1 and lines.text_at("lines.0.ship") == "Tern"
    expect sighted_at(petrel).is_empty()
    expect upload(tern, [(now(), 0.0, -140.0)]).int_at("sightings") == 1
  })
}

test "a bottle that's thrown in its last second doesn't wash overboard too" with scenarios {
  with_short_keep(() => {
    tern = sign_up("Tern")
    (bottle, keep_until) = find_and_stay_alongside(tern, sign_up("Petrel"))
    petrel = with_retry_key("Petrel")
    wait_until(keep_until - 1)
    first = throw(petrel, bottle, keep_until - 1)
    expect first.status() == 200 and held_ids(petrel).is_empty()

    wait(1m)
    expect throw(petrel, bottle, keep_until - 1).body == first.body
    story = tern.get(bottle)
    expect story.int_at("voyages.size") == 2 and story.text_at("voyages.1.line") == "Fair winds"
    expect story.body.count(`"washed_overboard":false`) == 2
  })
}

test "sinking stops a bottle washing overboard, and barring doesn't" with scenarios {
  is_sunk = each(false, true)
  with_short_keep(() => {
    (tern, petrel, moderator) = (sign_up("Tern"), sign_up("Petrel"), log_in("mod"))
    (bottle, keep_until) = find_and_stay_alongside(tern, petrel)
    done = if is_sunk { sink(moderator, bottle) } else { bar(moderator, "Petrel") }
    expect done.status() == 204
    if is_sunk { expect held_ids(petrel).is_empty() }
    wait_until(keep_until - 1)
    expect tern.get(bottle).text_at("status") == if is_sunk { "sunk" } else { "found" }

    wait(1m)
    story = tern.get(bottle)
    if not is_sunk { return expect_washed(story, "(barred)", keep_until) }
    expect story.text_at("status") == "sunk" and story.int_at("voyages.size") == 1
    expect not story.contains("keep_until")
  })
}

test "a holder's time runs from the confirmation, and a later start doesn't change it"
    with scenarios {
  with_settings(["GRACE=2s", "KEEP=10s"], () => {
    (tern, petrel, skua, t) = (sign_up("Tern"), sign_up("Petrel"), sign_up("Skua"), now())
    _ = upload(petrel, [(t, 0.0, -140.0)])
    wait_until(t + 30)
    bottle = report_drop(tern, t - 2 * minute)
    wait(2s)
    expect petrel.get(bottle).text_at("keep_until") == stamp(t + 40)

    kill()
    move_clock(1m)
    start(["KEEP=1h"])
    expect_washed(petrel.get(bottle), "Petrel", t + 40)
    passed = now()
    _ = upload(skua, [(passed, 0.0, -140.0)])
    wait(5s)
    expect skua.get(bottle).text_at("keep_until") == stamp(passed + 3 + hour)
  })
}

test "throws that come as the time runs out, whatever fails, lead to one new voyage"
    with scenarios {
  set_time_limit(5m)
  with_short_keep(() => {
    (tern, petrel) = (sign_up("Tern"), sign_up("Petrel"))
    (bottle, keep_until) = find_and_stay_alongside(tern, petrel)
    wait_until(keep_until - 1)
    replies = simulate(() => tasks.map_index(2, i => {
      wait(Duration.from_ms(990 + 10 * i))
      throw(petrel, bottle, keep_until - 1)
    }))

    wait(2m)
    story = tern.get(bottle)
    expect replies[1].end is not :status(200) and story.int_at("voyages.size") == 2
    if story.contains("Fair winds") {
      expect story.json_at("voyages.1.washed_overboard") == "false"
    } else {
      expect replies[0].end is not :status(200)
      expect_washed(story, "Petrel", keep_until)
    }
  })
}

test "a ship's holdings come in pages, soonest first and then by id" with scenarios {
  with_settings(["GRACE=2s", "KEEP=1h"], () => {
    (tern, petrel, skua, t) = (sign_up("Tern"), sign_up("Petrel"), sign_up("Skua"), now())
    for (ship, lat) in [(petrel, 0.0), (skua, 10.0)] { _ = upload(ship, [(t, lat, -140.0)]) }
    _ = upload(tern, [(t - 3 * minute, 10.0, -140.0), (t - 2 * minute, 0.0, -140.0)])
    wait_until(t + 10)
    oldest = List.filled_by(3, _ => drop(tern, t - 2 * minute).text_at("id")).sorted()
    wait(2s)

    // These are found later, and have to be thrown sooner.
    start(["KEEP=1m"])
    wait_until(t + 30)
    newest = List.filled_by(2, _ => drop(tern, t - 2 * minute).text_at("id")).sorted()
    skuas = List.filled_by(2, _ => drop(tern, t - 3 * minute).text_at("id")).sorted()
    wait(2s)
    expect held_ids(petrel) == newest + oldest and held_ids(skua) == skuas

    foreign = skua.get("/holding?limit=1").text_at("next")
    expect ids_in(petrel.get("/holding?from={foreign}")) == newest + oldest

    // The next page goes on from a bottle that has since washed overboard.
    first = petrel.get("/holding?limit=1")
    wait(1m)
    second = petrel.get("/holding?limit=2&from={first.text_at("next")}")
    third = petrel.get("/holding?limit=2&from={second.text_at("next")}")
    expect [first, second, third].flat_map(page => ids_in(page)) == newest[..1] + oldest
    expect not third.contains(`"next"`)
  })
}

test "a KEEP that's out of range is refused at the start" with scenarios {
  expect refused_start("KEEP={each("0s", "8761h", "soon")}").contains("KEEP")
}
