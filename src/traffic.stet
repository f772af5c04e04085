// Keeps in memory the tracks of the zones that bottles have lately drifted through. Reading a leg
// from the disk costs far more than comparing it with a bottle, and the next bottle often needs it.
import runtime
import tasks
import server/rules
import server/store
import ./passing { TrackLeg }
import ./state { State, TrackKey, database }
import ./zones { Zone }

// A zone's legs, by ship, as they were when they were read. Any may have been replaced since.
pub data Traffic { leg_count: Size, ships: List<(Text, List<TrackLeg>)> }

fn ship_of(row: (TrackKey, TrackLeg)) -> Text {
  ((ship, _, _), _) = row
  ship
}

pub fn read(state: State, zone: Zone) -> Frozen<Traffic> {
  rows = state.tracks_in(zone)
  ships = rows.chunks_by(ship_of).map(run => (ship_of(run[0]), run.map(((_, track)) => track)))
  Frozen.of(Traffic { leg_count: rows.size, ships })
}

// A leg never leaves its zones, even when it's replaced. So a copy that has as many as the zone has
// every one of them.
pub fn cached(state: State, zone: Zone) -> Frozen<Traffic>? {
  traffic = try state.traffic.get(zone)
  if traffic.leg_count == state.count_tracks_in(zone) { traffic } else { none }
}

// A TrackLeg is nine 8-byte words: three for each fix, one for `received` and two for `replaced`.
const bytes_per_leg = 72

// This is an estimate, for a ship's entry in `ships`, the text of its id and the allocator's share.
const bytes_per_ship = 150

// Even a quiet zone counts for a good deal, so that there are never very many to clear.
const bytes_per_zone = 8_000

pub fn Traffic.bytes(self) -> Size {
  bytes_per_zone + bytes_per_ship * @ships.size + bytes_per_leg * @leg_count
}

pub data TrafficIndexes { bytes: store.Index<Int> }

const all_zones = 0

pub TrafficIndexes is store.Indexes<Zone, Frozen<Traffic>> {
  fn add_keys(edit self, _zone: Zone, traffic: Frozen<Traffic>) {
    @bytes.add_amount(all_zones, traffic.bytes())
  }
}

// If there's no room left for a zone, the others all go.
pub fn cache(edit state: State, by_zone: Map<Zone, Frozen<Traffic>>) {
  for zone, traffic in by_zone {
    is_new = traffic.leg_count > (state.traffic.get(zone)?.leg_count else 0)
    if not is_new or traffic.bytes() > state.traffic_room { continue }

    if state.traffic.sum_by(it => it.bytes, all_zones) + traffic.bytes() > state.traffic_room {
      state.traffic.clear()
    }

    state.traffic.put(zone, traffic)
  }
}

pub const max_room = 128_000_000

fn spare_room() -> Int {
  (some(limit), some(used)) =
    (runtime.read(:memory_limit), runtime.read(:memory_long_lived)) else return max_room
  if used > limit / 3 * 2 { 0 } else { min(max_room, limit / 16) }
}

// Once memory is three quarters full, the store refuses a change that adds to it, and that would
// stop the sea. So this gives up the room before then. Run it in the background.
pub fn fit_to_memory() {
  loop {
    room = spare_room()
    if room != database.state().traffic_room {
      database.change(rules.no_caller(), (state, tx) => {
        tx.allow_when_full()
        state.traffic_room = room
        state.traffic.clear()
      })
    }

    if tasks.sleep(5s) is :canceled { return }
  }
}
