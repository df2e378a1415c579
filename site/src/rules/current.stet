// The sea's current, which flows around land and never through it.
//
// The water that passes between two corners of the mesh is the difference between their heights.
// Heights are whole numbers, so "none" is exactly none, however roughly gyre.stet has worked.
import ./grid { Direction, Point }
import ./gyre { Gyre }
import ./land { Island, Land }
import ./mesh { Cell, corner_count }

// A difference of this much carries one square tile of water a second.
const height_unit = 1_000_000.0

// How much water crosses each side of a cell. Eastward and southward are positive.
pub data Crossings { north: Int = 0, east: Int = 0, south: Int = 0, west: Int = 0 }

pub type Current { pub readonly land: Land, heights: List<Int> }
  claim @heights.size == corner_count
  claim every cell: Cell {
    if @land.has(cell.tile()) { is_level(@heights, cell) }
  }

spec fn is_level(heights: [Int], cell: Cell) -> Bool {
  height = heights.get(cell.northwest())
  heights.get(cell.northeast()) == height
    and heights.get(cell.southwest()) == height
    and heights.get(cell.southeast()) == height
}

pub fn Current.new(gyre: Gyre, take land: Land) -> Current {
  claim result.land == land

  proposed = gyre.heights_around(land).map(height => (height * height_unit).to_int_clamped())
  heights = List.filled_by(corner_count, corner => proposed[anchor_of(land, corner)])
  prove every cell: Cell {
    if land.has(cell.tile()) { is_level(heights, cell) }
  } by {
    if land.has(cell.tile()) {
      mesh.corner_is_on_island(land, cell, cell.northwest())
      mesh.corner_is_on_island(land, cell, cell.northeast())
      mesh.corner_is_on_island(land, cell, cell.southwest())

      // With this fourth corner, the whole cell has one anchor and so one height.
      mesh.corner_is_on_island(land, cell, cell.southeast())
    }
  }

  Current { land, heights }
}

// All of an island's corners take their height from one of them: its first tile's first corner.
fn anchor_of(land: Land, corner: Int) -> Int {
  island = mesh.island_at(land, corner) else return corner
  (island / grid.columns * mesh.corners_across + island % grid.columns) * mesh.cells_per_tile
}

pub fn Current.crossings(self, cell: Cell) -> Crossings {
  // No water crosses a coast, or moves inland.
  claim if @land.has(cell.tile()) { result == Crossings {} }

  // All that enters a cell leaves it, so the water that land turns away has to go around.
  claim result.west + result.north == result.east + result.south

  Crossings {
    north: @heights[cell.northeast()] - @heights[cell.northwest()],
    east: @heights[cell.northeast()] - @heights[cell.southeast()],
    south: @heights[cell.southeast()] - @heights[cell.southwest()],
    west: @heights[cell.northwest()] - @heights[cell.southwest()],
  }
}

// What leaves one cell enters the next, so a coast is closed from the water's side too.
pub proof fn neighbors_agree(current: Current, cell: Cell) {
  claim if cell.toward(:east) is some(next) {
    current.crossings(cell).east == current.crossings(next).west
  }

  claim if cell.toward(:south) is some(next) {
    current.crossings(cell).south == current.crossings(next).north
  }
}

// In tiles a second.
pub fn Current.velocity_at(self, point: Point) -> Point {
  (cell, within) = mesh.locate(point)
  sides = @crossings(cell)
  flow = Point {
    x: blend(sides.west, sides.east, within.x),
    y: blend(sides.north, sides.south, within.y),
  }

  flow * (F64(mesh.cells_per_tile) / height_unit)
}

// Whatever drifts with the water stays at one height.
pub fn Current.height_at(self, point: Point) -> Int {
  (cell, within) = mesh.locate(point)
  north = blend(@heights[cell.northwest()], @heights[cell.northeast()], within.x)
  south = blend(@heights[cell.southwest()], @heights[cell.southeast()], within.x)
  (north + (south - north) * within.y).round().to_int_clamped()
}

// Water leaves by a side whose left corner is higher than its right.
pub fn Current.heights_along(self, cell: Cell, side: Direction) -> (Int, Int) {
  // So it never leaves toward land.
  claim if cell.toward(side) is some(next) and @land.has(next.tile()) { result.0 == result.1 }

  // Bottles go by these heights, so they go with the water and not against it.
  claim if @crossings(cell) returns sides {
    result.0 - result.1 == match side {
      :north => -sides.north
      :east => sides.east
      :south => sides.south
      :west => -sides.west
    }
  }

  prove if cell.toward(side) is some(next) and @land.has(next.tile()) { is_level(@heights, next) }
  (left, right) = cell.corners_along(side)
  (@heights[left], @heights[right])
}

fn blend(from: Int, to: Int, share: F64) -> F64 { F64(from) + F64(to - from) * share }
