// The water is worked out on a mesh that's finer than the tiles, so that it can curve round them.
// Each tile is two cells across and two down, and values are kept at the cells' corners.
import ./grid { Direction, Point, Tile }
import ./land { Island, Land, touching_land_is_one_island }

pub const cells_per_tile = 2
pub const columns = grid.columns * cells_per_tile
pub const rows = grid.rows * cells_per_tile

// Corners are numbered row by row, so the one below a corner is this much further on.
pub const corners_across = columns + 1
pub const corner_count = corners_across * (rows + 1)

pub type CellColumn = Int where 0 <= it < columns
pub type CellRow = Int where 0 <= it < rows

pub data Cell { x: CellColumn, y: CellRow }

pub fn Cell.tile(self) -> Tile { Tile { x: @x / cells_per_tile, y: @y / cells_per_tile } }

pub fn Cell.northwest(self) -> Int { @y * corners_across + @x }
pub fn Cell.northeast(self) -> Int { @northwest() + 1 }
pub fn Cell.southwest(self) -> Int { @northwest() + corners_across }
pub fn Cell.southeast(self) -> Int { @southwest() + 1 }

// The corners on the left and the right of someone who leaves by this side.
pub fn Cell.corners_along(self, side: Direction) -> (Int, Int) {
  match side {
    :north => (@northwest(), @northeast())
    :east => (@northeast(), @southeast())
    :south => (@southeast(), @southwest())
    :west => (@southwest(), @northwest())
  }
}

// This is none over the edge of the sea.
pub fn Cell.toward(self, side: Direction) -> Cell? {
  Cell { x: try CellColumn.of(@x + side.x), y: try CellRow.of(@y + side.y) }
}

// The cell that's nearest to a point, and how far across and down it the point is, from 0 to 1.
pub fn locate(point: Point) -> (Cell, Point) {
  claim if point.is_in_sea() { result.0.tile().holds(point, 1e-9) }

  scaled = point * F64(cells_per_tile)
  cell = Cell {
    x: scaled.x.floor().to_int_clamped(0, columns - 1),
    y: scaled.y.floor().to_int_clamped(0, rows - 1),
  }

  (cell, scaled - Point { x: F64(cell.x), y: F64(cell.y) })
}

pub fn position(corner: Int) -> Point {
  Point { x: F64(corner % corners_across), y: F64(corner / corners_across) } / F64(cells_per_tile)
}

// The island that a corner is on, whether inland or on its coast.
pub fn island_at(land: Land, corner: Int) -> Island? {
  (x, y) = (corner % corners_across, corner / corners_across)
  (west, east) = (max(x - 1, 0) / cells_per_tile, x / cells_per_tile)
  (north, south) = (max(y - 1, 0) / cells_per_tile, y / cells_per_tile)
  land.island_at_xy(west, north)
    else land.island_at_xy(east, north)
    else land.island_at_xy(west, south)
    else land.island_at_xy(east, south)
}

pub proof fn corner_is_on_island(land: Land, cell: Cell, corner: Int) {
  require land.has(cell.tile())
  require [cell.northwest(), cell.northeast(), cell.southwest(), cell.southeast()].has(corner)
  claim island_at(land, corner) == land.island_at(cell.tile())

  (x, y) = (corner % corners_across, corner / corners_across)
  (west, east) = (max(x - 1, 0) / cells_per_tile, x / cells_per_tile)
  (north, south) = (max(y - 1, 0) / cells_per_tile, y / cells_per_tile)
  touching_land_is_one_island(land, cell.tile(), west, north)
  touching_land_is_one_island(land, cell.tile(), east, north)
  touching_land_is_one_island(land, cell.tile(), west, south)
}

pub proof fn corner_is_on_tile(cell: Cell, corner: Int) {
  require [cell.northwest(), cell.northeast(), cell.southwest(), cell.southeast()].has(corner)
  claim cell.tile().holds(position(corner), 1e-9)
}
