// The way that a bottle goes, and when it gets to each part of it.
import ./current { Current }
import ./grid { Point }
import ./land { Land }
import ./ledger { Fate }
import ./mesh { Cell }

// In tiles a second. A bottle creeps on through slack water, so that nobody waits on it for long.
const slowest_drift = 0.5

pub data Waypoint { cell: Cell, point: Point, seconds: F64 = 0.0 }

// A track that ends afloat is a lap, and its bottle goes round again.
pub data Track { waypoints: List<Waypoint>, fate: Fate = :afloat } where waypoints.size > 0

pub spec fn stays_off(track: Track, land: Land) -> Bool {
  every waypoint in track.waypoints { not land.has(waypoint.cell.tile()) }
}

pub fn Track.end(self) -> Waypoint { @waypoints[@waypoints.size - 1] }

pub fn Track.extend(edit self, current: Current, cell: Cell, point: Point) {
  end = @end()
  speed = max(current.velocity_at(end.point.toward(point, 0.5)).length(), slowest_drift)
  @waypoints.push(Waypoint {
    cell,
    point,
    seconds: end.seconds + end.point.distance_to(point) / speed,
  })
}

pub fn Track.point_at(self, seconds: F64) -> Point {
  passed = @waypoints.partition_point(waypoint => waypoint.seconds <= seconds)
  from = @waypoints[max(passed - 1, 0)]
  if passed == 0 or passed == @waypoints.size { return from.point }
  to = @waypoints[passed]
  from.point.toward(to.point, (seconds - from.seconds) / (to.seconds - from.seconds))
}
