// What the lists show of a bottle.
import json
import tasks
import server/scenarios { kill, start, wait }
import ../globe { minute }
import ../main { with_server, with_short_keep }
import ./helpers {
  bar, drop, find_and_stay_alongside, label_of, labels_in, log_in, now, report_drop, sign_up, sink,
  stamp, strike, throw, unbar, upload, wait_until,
}

fn field_names(object: Str) -> List<Text> { json.decode<Map<Text, json.RawJson>>(object).keys() }

test "a bottle is labeled in its author's list, and not in its story or the drop's reply"
    with scenarios {
  with_server(() => {
    tern = sign_up("Tern")
    _ = upload(tern, [(now(), 0.0, -140.0)])
    dropped = drop(tern, note: "Ahoy!")
    expect field_names(dropped.body) == ["id", "status", "position"]
    expect labels_in(tern, "bottles") == [("Ahoy!", "Tern", 1)]

    kill()
    start([])
    expect labels_in(tern, "bottles") == [("Ahoy!", "Tern", 1)]
    expect field_names(tern.get("/bottles").json_at("bottles.0"))
      == ["id", "status", "position", "opening", "author", "line_count"]
    expect field_names(tern.get("/bottles/{dropped.text_at("id")}").body)
      == ["id", "status", "position", "voyages"]
  })
}

test "an opening is the note's first 40 characters, with nothing trimmed or added" with scenarios {
  cases: List<(Text, Text)> = [
    (
      "Becalmed nine days off the Line, and the cook has begun to sing.",
      "Becalmed nine days off the Line, and the",
    ),
    ("x".repeat(40), "x".repeat(40)),
    ("x".repeat(41), "x".repeat(40)),
    ("🌊".repeat(500), "🌊".repeat(40)),
    (" ".repeat(40) + "Ahoy", " ".repeat(40)),
    (" \"Ahoy\"\n", " \"Ahoy\"\n"),
    ("x".repeat(39) + "e\u{301}", "x".repeat(39) + "e"),  // The limit of 500 counts an accent too.
  ]
  (note, opening) = each(cases)
  with_server(() => {
    tern = sign_up("Tern")
    _ = upload(tern, [(now(), 0.0, -140.0)])
    expect drop(tern, note: note).status() == 201
    expect labels_in(tern, "bottles") == [(opening, "Tern", 1)]
  })
}

test "a finder's line is counted in a label, and washing overboard isn't" with scenarios {
  is_thrown = each(false, true)
  with_short_keep(() => {
    (tern, petrel) = (sign_up("Tern"), sign_up("Petrel"))
    (bottle, keep_until) = find_and_stay_alongside(tern, petrel)
    for ship in [tern, petrel] {
      expect labels_in(ship, "bottles") == [("Ahoy there", "Tern", 1)]
    }

    expect field_names(petrel.get("/holding").json_at("bottles.0"))
      == ["id", "status", "position", "keep_until", "voyages"]

    if is_thrown {
      expect field_names(throw(petrel, bottle, now()).body) == ["id", "status", "position"]
    } else {
      wait_until(keep_until)
    }

    expect tern.get(bottle).int_at("voyages.size") == 2
    line_count = if is_thrown { 2 } else { 1 }
    for ship in [tern, petrel] {
      expect labels_in(ship, "bottles") == [("Ahoy there", "Tern", line_count)]
    }

    // The next line is counted even if the voyage before it has none.
    skua = sign_up("Skua")
    _ = upload(skua, [(now(), 0.0, -140.0)])
    wait(8s)
    expect throw(skua, bottle, now()).status() == 200
    expect labels_in(skua, "bottles") == [("Ahoy there", "Tern", line_count + 1)]
  })
}

test "a label hides a barred author's name, and has no opening once it's sunk" with scenarios {
  with_short_keep(() => {
    (tern, petrel, moderator) = (sign_up("Tern"), sign_up("Petrel"), log_in("mod"))
    (bottle, _) = find_and_stay_alongside(tern, petrel)
    expect throw(petrel, bottle, now()).status() == 200
    expect bar(moderator, "Tern").status() == 204
    expect labels_in(petrel, "bottles") == [("Ahoy there", "(barred)", 2)]
    expect unbar(moderator, "Tern").status() == 204
    expect labels_in(petrel, "bottles") == [("Ahoy there", "Tern", 2)]

    expect sink(moderator, bottle).status() == 204
    expect labels_in(petrel, "bottles") == [(none, "Tern", 0)]
    listed = petrel.get("/bottles")
    expect listed.text_at("bottles.0.status") == "sunk" and not listed.contains("opening")
  })
}

test "an author, an earlier finder and a moderator can tell which bottle they've sighted"
    with scenarios {
  with_short_keep(() => {
    (tern, petrel, moderator) = (sign_up("Tern"), sign_up("Petrel"), log_in("mod"))
    (bottle, _) = find_and_stay_alongside(tern, petrel)
    expect throw(petrel, bottle, now()).status() == 200
    passed = now()
    _ = upload(tern, [(passed, 0.0, -140.0)])
    expect labels_in(tern, "sightings") == [("Ahoy there", "Tern", 2)]
    listed = tern.get("/sightings")
    expect "/bottles/{listed.text_at("sightings.0.id")}" == bottle
    expect listed.json_at("sightings.0.position") == tern.get(bottle).json_at("position")
    expect listed.text_at("sightings.0.grace_ends") == stamp(passed + 5)

    wait(7s)
    expect throw(tern, bottle, now()).status() == 200
    expect labels_in(petrel, "sightings") == [("Ahoy there", "Tern", 3)]
    expect bar(moderator, "Tern").status() == 204
    expect labels_in(petrel, "sightings") == [("Ahoy there", "(barred)", 3)]

    wait(7s)
    expect throw(petrel, bottle, now()).status() == 200
    _ = upload(moderator, [(now(), 0.0, -140.0)])
    expect labels_in(moderator, "sightings") == [("Ahoy there", "(barred)", 4)]
  })
}

test "a bottle that has no line left is still labeled with its author" with scenarios {
  with_short_keep(() => {
    tern = sign_up("Tern")
    (bottle, keep_until) = find_and_stay_alongside(tern, sign_up("Petrel"))
    wait_until(keep_until + 1)
    expect upload(tern, [(now(), 0.0, -140.0)]).int_at("sightings") == 1
    expect strike(log_in("mod"), bottle, 0).status() == 204
    for list in ["sightings", "bottles"] {
      expect labels_in(tern, list) == [(none, "Tern", 0)]
      expect not tern.get("/{list}").contains("opening")
    }

    expect tern.get("/bottles").text_at("bottles.0.status") == "sighted"
  })
}

test "any other ship gets no label until its find is confirmed" with scenarios {
  with_short_keep(() => {
    (tern, skua, t) = (sign_up("Tern"), sign_up("Skua"), now())
    bottle = report_drop(tern, t - 2 * minute)
    _ = report_drop(skua, t)  // Reading one bottle doesn't open another.
    wait_until(t + 5)
    expect skua.get(bottle).status() == 404
    expect field_names(skua.get("/sightings").json_at("sightings.0"))
      == ["id", "position", "grace_ends"]

    wait(2s)
    expect labels_in(skua, "bottles").has(("Ahoy there", "Tern", 1))
  })
}

test "a label that's read as its bottle is thrown and sunk is from one moment" with scenarios {
  with_short_keep(() => {
    (tern, petrel, moderator) = (sign_up("Tern"), sign_up("Petrel"), log_in("mod"))
    (bottle, _) = find_and_stay_alongside(tern, petrel)
    (_, _, pages) = simulate(only: [], () => {
      tasks.all(
        () => throw(petrel, bottle, now()),
        () => sink(moderator, bottle),
        () => List.filled_by(6, _ => tern.get("/bottles")),
      )
    })

    for page in pages {
      item = json.parse(page.json_at("bottles.0"))
      match item.at("status").text() {
        "found" => expect label_of(item.root()) == ("Ahoy there", "Tern", 1)
        "drifting" => expect label_of(item.root()) == ("Ahoy there", "Tern", 2)
        status => expect status == "sunk" and label_of(item.root()) == (none, "Tern", 0)
      }
    }
  })
}
