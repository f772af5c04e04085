// How times, places and pages are written in requests and replies.
import json { Json }
import time { Timestamp }
import server/http
import ./globe { Fix, Place, Time, Waypoint }

pub type LatitudeDegrees = F64 where -90.0 <= it <= 90.0
pub type LongitudeDegrees = F64 where -180.0 <= it <= 180.0

pub data Position is Json { at: Timestamp, lat: LatitudeDegrees, lon: LongitudeDegrees }

pub type PageSize = Int where 1 <= it <= 1_000
pub data Paging is http.Query { from: Text = "", limit: PageSize = 100 }

// Returns none for a time before 1970 or in the far future. A fraction of a second is dropped.
pub fn time_of(stamp: Timestamp) -> Time? { Time.of(stamp.moment().seconds()) }

pub fn Position.fix(self) -> Fix? {
  place = Place { lat: globe.angle_of(@lat), lon: globe.wrap(globe.angle_of(@lon)) }
  Fix { at: try time_of(@at), place }
}

pub fn stamp_of(at: Time) -> Timestamp { Timestamp.of(Moment.from_seconds(at)) }

pub fn position_of(fix: Fix) -> Position {
  Position {
    at: stamp_of(fix.at),
    lat: globe.degrees(fix.place.lat),
    lon: globe.degrees(fix.place.lon),
  }
}

pub data MapPoint is Json { at: Timestamp, lat: F64, lon: F64, map_lon: F64, joined: Bool }

pub fn map_points(route: [Waypoint], drawn: Int? = none) -> List<MapPoint> {
  longitudes = globe.map_longitudes(route, drawn)
  List.filled_by(route.size, index => {
    Position { at, lat, lon } = position_of(route[index].fix)
    MapPoint {
      at,
      lat,
      lon,
      map_lon: globe.degrees(longitudes[index]),
      joined: route[index].is_joined,
    }
  })
}
