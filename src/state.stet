// The stored data, and the rules that every change to it has to pass.
import server/saved_state { Tx }
import server/store
import ./globe { Leg, Time }

pub data TrackLeg { leg: Leg, received: Time }

pub type State {
  // The key is the ship, and the leg's start and end. One ship's legs never overlap in time.
  pub tracks: store.Table<(Text, Int, Int), TrackLeg, store.OnDisk> = store.Table(),
}

pub State is store.Tables

pub const database = saved_state.Database<State>.new()

pub State is saved_state.Stored {
  keeps_members = true

  fn rules(before: State, after: State, edit tx: Tx) {
    State { tracks } = after

    only_adds_own = tracks.all_changes(before.tracks, ((ship, _, _), was, _) => {
      ship == tx.user_id and was is none
    })

    tx.guard_rule("a track only grows, and only by its own ship's uploads", only_adds_own)
  }
}
