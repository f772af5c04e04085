// Joining and logging out, the join code and the names that are refused.
import json
import tasks
import server/scenarios { Checkpoint, anonymous, as_user, count_files_containing, start, wait }
import ../main { refused_start, with_only_settings, with_server }
import ./helpers { bar, barred_ships, join_with, log_in, refusal, send_login, sign_up }

test "logging out ends that token, and no other" with scenarios {
  with_server(() => {
    (first, second) = (sign_up("Tern"), log_in("Tern"))
    expect second.post("/logout", "").status() == 204
    expect second.get("/track").status() == 401 and first.get("/track").status() == 200
  })
}

fn with_join_code(scene: fn()) { with_only_settings(["JOIN_CODE=fair-winds-7"], scene) }

test "joining needs exactly the code, and a refusal says nothing of the name" with scenarios {
  with_join_code(() => {
    joined = join_with("Tern", `"fair-winds-7"`)
    expect as_user("Tern").with_login(joined).get("/bottles").status() == 200
    expect not joined.contains("fair-winds")

    wrong: List<Str?> = [
      none,
      `"Fair-Winds-7"`,
      `"fair-winds-"`,
      `"fair-winds-77"`,
      `" fair-winds-7"`,
      `"fair-winds-7 "`,
      `"fair-winds-7\u0000"`,
      `""`,
      "null",
      "7",
      "true",
      `["fair-winds-7"]`,
    ]
    for code in wrong {
      (free, taken) = (join_with("Petrel", code), join_with("Tern", code))
      expect refusal(free) == "403 bad_code" and not free.contains("fair-winds")
      expect taken.status() == 403 and taken.body == free.body
    }

    expect send_login("Petrel").status() == 401
    expect refusal(join_with("Tern", `"fair-winds-7"`)) == "409 taken"
    by_form = anonymous().post("/join", "name=Skua&password=Skua+password&code=fair-winds-7", :form)
    expect by_form.status() == joined.status()
    expect not Checkpoint {}.was_logged("fair-winds") and count_files_containing("fair-winds") == 0
  })
}

test "a code can be set, changed or removed, and ships that have joined don't need it"
    with scenarios {
  with_server(() => {
    expect join_with("Skua", none).contains("token")
    expect join_with("Gannet", `"anything"`).contains("token")
      and join_with("Auk", "7").contains("token")

    start(["JOIN_CODE=fair-winds-7"])
    tern = as_user("Tern").with_login(join_with("Tern", `"fair-winds-7"`))

    start(["JOIN_CODE=following-seas"])
    expect tern.get("/bottles").status() == 200 and send_login("Tern").status() == 200
    expect refusal(join_with("Petrel", `"fair-winds-7"`)) == "403 bad_code"
    expect join_with("Petrel", `"following-seas"`).contains("token")

    start(["JOIN_CODE="])  // In a scene, this unsets it.
    expect join_with("Fulmar", none).contains("token")
  })
}

// A scene takes "NAME=" to unset a variable, so test/join_code.py tries an empty code.
test "a code of under 8 characters is refused at the start" with scenarios {
  printed = refused_start("JOIN_CODE={each("short", "ééééééé")}")
  expect printed.contains("JOIN_CODE") and not printed.contains("short")
}

test "wrong guesses are limited, even when they come together, and right ones aren't"
    with scenarios {
  with_join_code(() => {
    for n in 0..35 {
      expect join_with("ship{n}", `"fair-winds-7"`).contains("token")
    }

    statuses = tasks.map_index(40, n => join_with("Petrel", "\"guess {n}\"").status())
    expect statuses.sorted() == List.filled(30, 403) + List.filled(10, 429)
    expect join_with("Petrel", `"fair-winds-7"`).status() == 429
    expect send_login("ship0").status() == 200

    wait(1m)
    expect join_with("Petrel", `"fair-winds-7"`).contains("token")
  })
}

test "nobody joins as (barred), and the code is checked before that" with scenarios {
  with_join_code(() => {
    for name in ["(barred)", "(BARRED)", "(Barred) "] {
      expect refusal(join_with(name, `"fair-winds-7"`)) == "400 bad_name"
      expect refusal(join_with(name, none)) == "403 bad_code"
      expect send_login(name).status() == 401
    }

    by_form = "name=%28barred%29&password=long+password&code=fair-winds-7"
    expect refusal(anonymous().post("/join", by_form, :form)) == "400 bad_name"
    expect join_with("barred", `"fair-winds-7"`).contains("token")
  })
}

test "nobody joins by a name that mixes in a look-alike letter, but any one script is fine"
    with scenarios {
  with_join_code(() => {
    code = `"fair-winds-7"`
    if each(false, true) { expect join_with("Tern", code).status() == 200 }
    for name in [
      "T\u{435}rn",
      "(b\u{430}rred)",
      "\u{3A4}ern",
      "\u{FF34}ern",
      "\u{FF08}barred\u{FF09}",
    ] {
      expect refusal(join_with(name, code)) == "400 bad_name"
      expect refusal(join_with(name, `"wrong code"`)) == "403 bad_code"
    }

    by_form = "name=T%D0%B5rn&password=long+password&code=fair-winds-7"
    expect refusal(anonymous().post("/join", by_form, :form)) == "400 bad_name"
    for name in ["Чайка", "Чайка II", "Αργώ", "Bjørn", "日本丸"] {
      expect join_with(name, code).status() == 200
    }
  })
}

// Only a retired moderator can still come by such a name.
test "a ship that has a look-alike name logs in, and is barred by itself" with scenarios {
  name = "T\u{435}rn"
  with_server(() => {
    start(["MODERATOR_NAME={name}", "MODERATOR_PASSWORD=a password"])
    start(["RETIRE_MODERATOR={name}"])
    (tern, moderator) = (sign_up("Tern"), log_in("mod"))
    login = json.object().put("name", name).put("password", "a password").finish()
    expect anonymous().post("/login", login).status() == 200
    expect bar(moderator, name).status() == 204 and barred_ships(moderator) == [name]
    expect refusal(anonymous().post("/login", login)) == "403 shut_out"
    expect tern.get("/track").status() == 200
  })
}
