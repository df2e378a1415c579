// The way that a bottle goes, and when it gets to each part of it.
import ./current { Current }
import ./grid { Point, line_stays_on_tiles }
import ./land { Land }
import ./ledger { Fate }
import ./mesh { Cell }

// In tiles a second. A bottle creeps on through slack water, so that nobody waits on it for long.
const slowest_drift = 0.5

// In tiles. A track that stays this near its start is too small to see.
const least_reach = 0.25

// In tiles. Rounding may put a waypoint this far over the edge of its tile.
const slack = 4e-9

pub data Waypoint { cell: Cell, point: Point, seconds: F64 = 0.0 }

// A track that ends afloat is a lap, and its bottle goes round again.
pub type Track { pub readonly waypoints: List<Waypoint>, pub fate: Fate = :afloat }
  claim @waypoints.size > 0
  // What's drawn is the points, so each has to be on the tile that its cell is part of.
  claim every waypoint in @waypoints { waypoint.cell.tile().holds(waypoint.point, slack) }
  // It never jumps a tile, or cuts across a corner.
  claim every i in 1..@waypoints.size {
    @waypoints[i - 1].cell.tile().is_beside(@waypoints[i].cell.tile())
  }

pub fn Track.new(cell: Cell, point: Point) -> Track {
  proved require cell.tile().holds(point, slack)

  Track { waypoints: [Waypoint { cell, point }] }
}

pub spec fn stays_off(track: Track, land: Land) -> Bool {
  every waypoint in track.waypoints { not land.has(waypoint.cell.tile()) }
}

pub fn Track.end(self) -> Waypoint { @waypoints[@waypoints.size - 1] }

pub fn Track.stays_put(self) -> Bool {
  @waypoints.all(waypoint => waypoint.point.distance_to(@waypoints[0].point) < least_reach)
}

pub fn Track.extend(edit self, current: Current, cell: Cell, point: Point) {
  proved require cell.tile().holds(point, slack) and @end().cell.tile().is_beside(cell.tile())
  claim @end().cell == cell and identical(@end().point, point)

  end = @end()
  speed = max(current.velocity_at(end.point.toward(point, 0.5)).length(), slowest_drift)
  @waypoints.push(Waypoint {
    cell,
    point,
    seconds: end.seconds + end.point.distance_to(point) / speed,
  })
}

pub fn Track.point_at(self, seconds: F64) -> Point {
  claim any waypoint in @waypoints { waypoint.cell.tile().holds(result, 1e-6) }

  passed = @waypoints.partition_point(waypoint => waypoint.seconds <= seconds)
  from = @waypoints[max(passed - 1, 0)]
  if passed == 0 or passed == @waypoints.size { return from.point }
  to = @waypoints[passed]
  elapsed = (seconds - from.seconds) / (to.seconds - from.seconds)

  // Whatever the times are, the point is between the two waypoints.
  share = elapsed.max_ignoring_nan(0.0).min_ignoring_nan(1.0)
  proof line_stays_on_tiles(from.cell.tile(), to.cell.tile(), from.point, to.point, share, slack)
  from.point.toward(to.point, share)
}
