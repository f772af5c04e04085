// How times and places are written in requests and replies.
import json { Json }
import time { Timestamp }
import ./globe { Fix, Place, Time }

pub type LatitudeDegrees = F64 where -90.0 <= it <= 90.0
pub type LongitudeDegrees = F64 where -180.0 <= it <= 180.0

pub data Position is Json { at: Timestamp, lat: LatitudeDegrees, lon: LongitudeDegrees }

// Returns none for a time before 1970 or in the far future. A fraction of a second is dropped.
pub fn time_of(stamp: Timestamp) -> Time? { Time.of(stamp.moment().seconds()) }

pub fn Position.fix(self) -> Fix? {
  place = Place { lat: globe.angle_of(@lat), lon: globe.wrap(globe.angle_of(@lon)) }
  Fix { at: try time_of(@at), place }
}
