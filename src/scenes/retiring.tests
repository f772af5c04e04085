// Retiring a moderator.
import json
import server/scenarios { anonymous, as_user, start }
import ../main { refused_start, with_only_settings, with_server }
import ./helpers {
  bar, find_and_sail_away, log_in, now, refusal, report_drop, send_login, sighted_at, sign_up,
  strike, throw,
}

fn replace_moderator() {
  start(["MODERATOR_NAME=newmod", "MODERATOR_PASSWORD=newmod password", "RETIRE_MODERATOR=MOD"])
}

test "a retired moderator loses its tokens, and is an ordinary ship for good" with scenarios {
  with_server(() => {
    (moderator, tern) = (log_in("mod"), sign_up("Tern"))
    bottle = report_drop(tern, now())
    own = report_drop(moderator, now(), 10.0, -140.0)
    replace_moderator()
    expect moderator.get("/track").status() == 401

    retired = log_in("mod")
    expect retired.get("/moderation/lines").status() == 403 and retired.get(bottle).status() == 404
    expect retired.get(own).status() == 200
    expect strike(moderator, bottle, 0).status() == 401 and strike(retired, own, 0).status() == 403

    replace_moderator()
    expect retired.get("/track").int_at("points.size") == 1

    start(["RETIRE_MODERATOR=Tern"])
    expect tern.get("/track").status() == 200

    start(["MODERATOR_NAME=mod", "MODERATOR_PASSWORD=mod password", "RETIRE_MODERATOR="])
    expect log_in("mod").get("/moderation/lines").status() == 403
    expect bar(log_in("newmod"), "mod").status() == 204

    start(["RETIRE_MODERATOR=mod"])
    expect refusal(send_login("mod")) == "403 shut_out"
  })
}

test "a moderator is retired by any spelling that logs it in, even if the settings still add it"
    with scenarios {
  (name, spelling) = each(("Étoile", "éTOILE"), ("mod@example.com", "Mod@Example.com"))
  with_only_settings(["MODERATOR_NAME={name}", "MODERATOR_PASSWORD=a password"], () => {
    login = json.object().put("name", spelling).put("password", "a password").finish()
    for status in [200, 403] {
      client = as_user("mod").with_login(anonymous().post("/login", login))
      expect client.get("/moderation/lines").status() == status
      start(["RETIRE_MODERATOR={spelling}"])
    }
  })
}

test "retiring an unknown name is refused at the start" with scenarios {
  expect refused_start("RETIRE_MODERATOR=nobody").contains("RETIRE_MODERATOR")
}

test "whatever fails as a moderator is retired, it keeps its lead and its find, and no token"
    with scenarios {
  set_time_limit(5m)
  with_server(() => {
    (tern, moderator) = (sign_up("Tern"), log_in("mod"))
    held = find_and_sail_away(tern, moderator)
    _ = report_drop(tern, now(), -30.0, -20.0)
    (story, leads) = (moderator.get(held).body, sighted_at(moderator))
    simulate(replace_moderator)

    expect moderator.get("/track").status() == 401
    retired = log_in("mod")
    expect retired.get("/moderation/lines").status() == 403
    expect leads.size == 1 and sighted_at(retired) == leads
    expect retired.get(held).body == story and throw(retired, held).status() == 200
  })
}
