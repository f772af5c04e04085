// A bottle, and the stages that it goes through.
import ./globe { Fix, Time }

pub type Stage =
  // Its path has been worked out as far as this fix, which may be up to a watch ahead of the clock.
  | drifting(Fix)
  | stranded(Fix, Text)

// Each throw begins a voyage. They're numbered from 0, and `voyage` is the latest.
pub data Bottle { author: Text, number: Int, voyage: Int = 0, stage: Stage }

// When the sea next has something to do with it.
pub fn Bottle.due(self) -> Time? {
  match @stage {
    :drifting(reached) => reached.at
    :stranded(_, _) => none
  }
}
