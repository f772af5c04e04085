// Brings up to date the bottles that were saved before they could refloat or wash overboard.
import server/rules
import ./bottle { Bottle }
import ./currents
import ./state { State, Stranding, database }

const bottles_per_change = 1_000

// Call this before serving. If it's cut short, the next start goes on with the same `keep_until`.
pub fn run() {
  if database.state().upgrade is :done { return }

  ids = database.change(rules.no_caller(), (state, tx) => {
    tx.allow_when_full()
    if state.upgrade is :awaited { state.upgrade = :begun(tx.now.seconds() + state.keep) }
    state.bottles.all().keys()
  })

  for batch in ids.chunks(bottles_per_change) {
    database.change(rules.no_caller(), (state, tx) => {
      tx.allow_when_full()
      for id in batch { upgrade_bottle(edit state, id) }
    })
  }

  database.change(rules.no_caller(), (state, tx) => {
    tx.allow_when_full()
    state.upgrade = :done
  })
}

fn upgrade_bottle(edit state: State, id: Str) {
  :begun(keep_until) = state.upgrade else panic("the upgrade has begun")
  bottle = state.bottle(id)
  if bottle.stage is :held(_) and bottle.keep_until is none {
    state.bottles.put(id, Bottle { ..bottle, keep_until })
  }

  stranding = last_stranding(state, id, bottle) else return
  key = (id, bottle.voyage, stranding.fix.at)
  if not state.strandings.has(key) { state.strandings.insert(key, stranding) }
}

// Only its stage said that a bottle had stranded, and sinking erased that.
fn last_stranding(state: State, id: Str, bottle: Bottle) -> Stranding? {
  if bottle.stage is :stranded(fix, coast) { return Stranding { fix, coast } }

  :sunk(fix) = bottle.stage else return none
  if not state.is_end_of_path(id, bottle.voyage, fix) { return none }
  :ashore(coast) = currents.drift(state.sea().seed, bottle.number, fix) else return none
  Stranding { fix, coast }
}
