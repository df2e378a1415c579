// How a floating thing follows the current: from cell to cell, along one contour of its heights.
// Small steps along the water's velocity would be simpler, but they spiral out and run aground.
import ./current { Current }
import ./grid { Direction, Point }
import ./land { Land }
import ./mesh { Cell }

// Where a contour leaves a cell.
pub data Exit { cell: Cell, side: Direction }

// The contour through a point. It's taken to lie half a unit above the height that names it, so it
// never meets a corner.
pub fn contour_at(current: Current, point: Point) -> Int {
  (cell, _) = mesh.locate(point)
  corners = Direction.all.map(side => current.heights_along(cell, side).0)
  height = current.height_at(point)
  if corners.any(corner => corner > height) { height } else { height - 1 }
}

// This is none in still water. In a cell where two currents meet, each takes the first way out
// that's clockwise from its way in, so they never cross or merge.
pub fn way_out(current: Current, contour: Int, cell: Cell, way_in: Direction) -> Exit? {
  claim if result is some(exit) { exit.cell == cell and leads_to_water(exit, current.land) }

  var side = way_in
  for _ in Direction.all {
    side = side.turned()
    (left, right) = current.heights_along(cell, side)
    if left > contour >= right { return Exit { cell, side } }
  }

  none
}

pub spec fn leads_to_water(exit: Exit, land: Land) -> Bool {
  if exit.cell.toward(exit.side) is some(next) { not land.has(next.tile()) }
}

pub fn Exit.point(self, current: Current, contour: Int) -> Point {
  (left, right) = current.heights_along(@cell, @side)
  (from, to) = @cell.corners_along(@side)
  share = (F64(left - contour) - 0.5) / F64(left - right)
  mesh.position(from).toward(mesh.position(to), share)
}

// Land can rise under a bottle, which then rolls off into the nearest water.
pub fn nearest_water(land: Land, point: Point) -> Point {
  claim is_water(land, result)

  if is_water(land, point) { return point }
  water = grid.all_tiles.map(tile => tile.center()).filter(center => is_water(land, center))
  water.min_by(center => center.distance_to(point)) else panic("the rim is always water")
}

fn is_water(land: Land, point: Point) -> Bool { not land.has(mesh.locate(point).0.tile()) }
