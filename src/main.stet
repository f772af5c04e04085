// Bottles in the Wake: a message-in-a-bottle game for ships' crews. NOTES.md lists what must never
// happen, and README.md says how each of those rules is checked.
import cores
import settings
import system
import server/account
import server/auth
import server/config
import server/http
import server/jobs
import server/members
import server/rules
import server/saved_state
import server/saved_state_disk
import ./accounts
import ./barring
import ./bottle { Keep, default_keep }
import ./bottle_routes
import ./globe { day }
import ./health { DiskHealth }
import ./join_code
import ./moderation
import ./passing { Grace }
import ./privacy
import ./retirement
import ./sea
import ./state { Sea, database, moderator_role }
import ./track_routes
import ./traffic
import ./upgrade

// No other route signs anyone up, so none gets round the join code.
claim never uses account.sign_up_with_rules except [accounts.join]

fn add_routes(edit router: http.Router<Text>) {
  accounts.add_routes(edit router)
  track_routes.add_routes(edit router)
  bottle_routes.add_routes(edit router)
  moderation.add_routes(edit router)
  barring.add_routes(edit router)
  health.add_routes(edit router)
  router.background(traffic.fit_to_memory)
  router.background(() => {
    jobs.when_due(
      database,
      state => state.bottles.times(it => it.due),
      (state, tx, id) => { sea.advance(edit state, id, tx.now.seconds()) },
    )
  })
}

fn sign_in(request: http.SignInRequest) -> auth.SignIn<Text> {
  members.identify_caller(request, database.members())
}

const default_grace = 7 * day

fn grace_setting() -> Grace? {
  duration = try settings.duration("GRACE")
  Grace.of(duration.seconds()) else fail settings.invalid("GRACE", "it must be from 1s to 2160h")
}

fn keep_setting() -> Keep {
  duration = settings.duration("KEEP") else return default_keep
  Keep.of(duration.seconds()) else fail settings.invalid("KEEP", "it must be from 1s to 8760h")
}

// The first start saves the seed and the grace period. Bottles at sea depend on both, so a later
// start that asks for others is refused.
fn choose_sea(seed: Int?, grace: Grace?) {
  chosen = database.change(rules.no_caller(), (state, _) => {
    if state.chosen_sea is none {
      state.chosen_sea = Sea {
        seed: seed else Random.below(1 << 53),
        grace: grace else default_grace,
      }
    }

    state.sea()
  })

  if seed is some(asked) and asked != chosen.seed {
    fail settings.invalid("SEED", "this data was begun with {chosen.seed}")
  }

  if grace is some(asked) and asked != chosen.grace {
    fail settings.invalid("GRACE", "this data was begun with {chosen.grace}s")
  }
}

fn save_keep(keep: Keep) {
  database.change(rules.no_caller(), (state, tx) => {
    tx.allow_when_full()
    state.keep = keep
  })
}

fn main() {
  system.private_file_modes()  // so that this machine's other users can't read what it saves
  host = settings.host("HOST") else "127.0.0.1"
  port = settings.port("PORT") else 8080
  (seed, grace, keep) = (settings.int("SEED", 0), grace_setting(), keep_setting())
  (code, retiring) = (join_code.from_settings(), settings.text("RETIRE_MODERATOR"))
  http_config = http.Config { max_body: 65_536, logged_params: ["id"], staff_role: moderator_role }

  // A crew that loses a reply retries at its next connection.
  options = saved_state.Options { idempotency_key_ttl: Duration.from_seconds(track_routes.max_age) }

  // Check the settings first, since opening the data may upgrade it, and that can't be undone.
  http_config.validate(host)
  with saved_state.Store = saved_state_disk.open(database, options),
      settings.Given = settings.give(code),
      DiskHealth = health.Monitor.new() {
    // Retire before adding a moderator. Otherwise a start that gave a new name to both settings
    // would use that name up for good, where it should be refused.
    if retiring is some(name) { retirement.retire(name) }
    choose_sea(seed, grace)

    // Save KEEP before the upgrade, which gives it to the bottles that are already held.
    save_keep(keep)
    upgrade.run()
    members.add_admin_from_env("MODERATOR_NAME", "MODERATOR_PASSWORD", database, moderator_role)
    cores.each(config.core_count(port), _ => {
      http.serve(
        host,
        port,
        http_config,
        sign_in,
        health.reply_to_failure,
        add_routes,
        store: database.upkeep(),
      )
    })
  }
}
