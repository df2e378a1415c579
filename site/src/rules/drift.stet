// How a floating thing follows the current: from cell to cell, along one contour of its heights.
// Small steps along the water's velocity would be simpler, but they spiral out and run aground.
import ./current { Current }
import ./grid { Direction, Point, line_stays_on_tiles }
import ./land { Land }
import ./mesh { Cell }

// Where a contour leaves a cell.
pub data Exit { cell: Cell, side: Direction }

// The contour through a point. It's taken to lie half a unit above the height that names it, so it
// never meets a corner.
pub fn contour_at(current: Current, point: Point) -> Int {
  (cell, _) = mesh.locate(point)
  corners = Direction.all.map(side => current.heights_along(cell, side).0)
  height = current.height_at(point)
  if corners.any(corner => corner > height) { height } else { height - 1 }
}

// This is none in still water. In a cell where two currents meet, each takes the first way out
// that's clockwise from its way in, so they never cross or merge.
pub fn way_out(current: Current, contour: Int, cell: Cell, way_in: Direction) -> Exit? {
  claim if result is some(exit) { exit.cell == cell and leads_to_water(exit, current.land) }
  claim if result is some(exit) { is_on_contour(exit, current, contour) }

  var side = way_in
  for _ in Direction.all {
    side = side.turned()
    (left, right) = current.heights_along(cell, side)
    if left > contour >= right { return Exit { cell, side } }
  }

  none
}

pub spec fn leads_to_water(exit: Exit, land: Land) -> Bool {
  if exit.cell.toward(exit.side) is some(next) { not land.has(next.tile()) }
}

pub spec fn is_on_contour(exit: Exit, current: Current, contour: Int) -> Bool {
  (left, right) = current.heights_along(exit.cell, exit.side)
  left > contour >= right
}

pub fn Exit.point(self, current: Current, contour: Int) -> Point {
  proved require is_on_contour(self, current, contour)
  claim @cell.tile().holds(result, 2e-9)
  claim if @cell.toward(@side) is some(next) { next.tile().holds(result, 2e-9) }

  (left, right) = current.heights_along(@cell, @side)
  (from, to) = @cell.corners_along(@side)
  share = (F64(left - contour) - 0.5) / F64(left - right)
  proof share_is_a_fraction(left - contour, left - right)
  proof side_is_on_both_tiles(@cell, @side, share)
  mesh.position(from).toward(mesh.position(to), share)
}

proof fn share_is_a_fraction(part: Int, whole: Int) {
  require 1 <= part <= whole <= Int.max_value()
  claim 0.0 <= (F64(part) - 0.5) / F64(whole) <= 1.0 + 1e-12
}

proof fn side_is_on_both_tiles(cell: Cell, side: Direction, share: F64) {
  require 0.0 <= share <= 1.0 + 1e-12

  spec ends = cell.corners_along(side)
  spec point = mesh.position(ends.0).toward(mesh.position(ends.1), share)
  claim cell.tile().holds(point, 2e-9)
  claim if cell.toward(side) is some(next) { next.tile().holds(point, 2e-9) }

  (from, to) = (mesh.position(ends.0), mesh.position(ends.1))
  mesh.corner_is_on_tile(cell, ends.0)
  mesh.corner_is_on_tile(cell, ends.1)
  line_stays_on_tiles(cell.tile(), cell.tile(), from, to, share, 1e-9)
  if cell.toward(side) is some(next) {
    // The next cell shares the corner where the side begins,
    mesh.corner_is_on_tile(next, ends.0)

    // and the one where it ends.
    mesh.corner_is_on_tile(next, ends.1)
    line_stays_on_tiles(next.tile(), next.tile(), from, to, share, 1e-9)
  }
}

// Land can rise under a bottle, which then rolls off into the nearest water.
pub fn nearest_water(land: Land, point: Point) -> Point {
  claim is_water(land, result)
  claim if is_water(land, point) { identical(result, point) }

  if is_water(land, point) { return point }
  water = grid.all_tiles.map(tile => tile.center()).filter(center => is_water(land, center))
  water.min_by(center => center.distance_to(point)) else panic("the rim is always water")
}

pub fn is_water(land: Land, point: Point) -> Bool {
  point.is_in_sea() and not land.has(mesh.locate(point).0.tile())
}
