// A scene runs the real server on a simulated network, disk and clock. This has the ways to start
// one, and the scenes that span the routes. scenes/ has the others, in a file for each subject.
import server/access_test { Customer }
import server/request_search
import server/scenarios { run_command }
import ./globe { day, hour }
import ./scenes/helpers {
  bar, drop, log_in, now, pass, refusal, sign_up, strike, throw, unbar, upload,
}

pub fn with_only_settings(given: [Str], scene: fn()) { scenarios.run(main, settings: given, scene) }

pub fn with_settings(more: [Str], scene: fn()) {
  usual: List<Str> = ["SEED=1", "MODERATOR_NAME=mod", "MODERATOR_PASSWORD=mod password"]
  with_only_settings(usual + more, scene)
}

pub fn with_server(scene: fn()) { with_settings([], scene) }

pub fn with_short_keep(scene: fn()) { with_settings(["GRACE=5s", "KEEP=20s"], scene) }

// Expects the server to refuse to start with this setting, and returns what it printed.
pub fn refused_start(setting: Str) -> Text {
  var printed = ""
  scenarios.run(main, autostart: false, settings: [setting], () => {
    refused = run_command("")
    expect refused.exit_code == 2
    printed = refused.stderr
  })

  printed
}

test "each list takes a limit of 1 to 1000" with scenarios {
  with_server(() => {
    moderator = log_in("mod")
    lists = [
      "/track", "/bottles", "/sightings", "/holding", "/moderation/lines", "/moderation/barred",
    ]
    for list in lists {
      for limit in [0, 1001] {
        expect refusal(moderator.get("{list}?limit={limit}")) == "400 bad_request"
      }

      for limit in [1, 1000] { expect moderator.get("{list}?limit={limit}").status() == 200 }
    }
  })
}

// A ship with a track, a bottle at sea, a sighting and a find in hand. Its names go in its texts,
// so that a leak is recognized.
fn set_up_ship(name: Str) -> Customer {
  (ship, spare, helper) = (sign_up(name), log_in(name), sign_up("{name}-tender"))
  lat = F64(name.bytes.sum(byte => Int(byte)) % 40) - 20.0
  note = "From {name}"
  for crew in [ship, helper] { _ = upload(crew, [(now(), lat, -130.0)]) }
  found = [0, 1].map(_ => drop(helper, note: note).text_at("id"))
  pass(7 * day + hour)
  for crew in [ship, helper] { _ = upload(crew, [(now(), lat, -120.0)]) }
  for crew in [ship, helper] { _ = drop(crew, note: note) }
  expect throw(ship, "/bottles/{found[0]}").status() == 200
  moderator = log_in("mod")
  expect strike(moderator, "/bottles/{found[0]}", 1).status() == 204
  expect unbar(moderator, "{name}-tender").status() == 204
  expect bar(moderator, "{name}-tender").status() == 204

  Customer {
    people: [ship],
    staff: [moderator],
    staff_only: ["/moderation/*", "/bottles/:id/sink", "/bottles/:id/strike"],
    leavers: [(spare, spare.new_request("POST", "/logout", ""))],
  }
}

test "each route keeps ships apart" with scenarios {
  set_time_limit(5m)
  access_test.run(with_server, set_up_ship)
}

test "no sequence of requests breaks a rule" (seed: request_search.Seed) with scenarios {
  set_time_limit(5m)
  request_search.run(with_server, seed, set_up_ship)
}
