// The sea is a grid of square tiles. Distances are in tiles, and y points south.
import json { Json }

pub const columns = 24
pub const rows = 16
pub const tile_count = columns * rows

pub type Column = Int where 0 <= it < columns
pub type Row = Int where 0 <= it < rows

pub data Tile { x: Column, y: Row }

pub data Point { x: F64 = 0.0, y: F64 = 0.0 }
pub Point is vector

pub const middle = Point { x: F64(columns) / 2.0, y: F64(rows) / 2.0 }

pub const all_tiles: List<Tile> =
  List.filled_by(tile_count, i => Tile { x: i % columns, y: i / columns })

pub proof fn no_tile_is_missing() {
  claim every tile: Tile { all_tiles.has(tile) }

  prove every tile: Tile { all_tiles.has(tile) } by { prove all_tiles[tile.index()] == tile }
}

// This is none over the edge of the sea.
pub fn tile_at(x: Int, y: Int) -> Tile? { Tile { x: try Column.of(x), y: try Row.of(y) } }

pub fn Tile.index(self) -> Int { @y * columns + @x }

pub fn Tile.center(self) -> Point { Point { x: F64(@x) + 0.5, y: F64(@y) + 0.5 } }

pub fn Tile.is_on_rim(self) -> Bool { @x == 0 or @y == 0 or @x == columns - 1 or @y == rows - 1 }

// Tiles touch if they share a side or a corner.
pub fn Tile.touches(self, other: Tile) -> Bool {
  -1 <= @x - other.x <= 1 and -1 <= @y - other.y <= 1
}

pub fn Point.length(self) -> F64 { (@x * @x + @y * @y).sqrt() }

pub fn Point.angle(self) -> F64 { @y.atan2(@x) }

pub fn Point.distance_to(self, other: Point) -> F64 { (self - other).length() }

// The nearest point that's at least this far in from the edges of the sea.
pub fn Point.kept_inside(self, across: F64, down: F64) -> Point {
  Point { x: max(across, min(@x, F64(columns) - across)), y: max(down, min(@y, F64(rows) - down)) }
}

pub fn Point.is_in_sea(self) -> Bool { 0.0 <= @x <= F64(columns) and 0.0 <= @y <= F64(rows) }

pub fn Point.toward(self, other: Point, share: F64) -> Point { self + (other - self) * share }

// This is none over the edge of the sea.
pub fn Point.tile(self) -> Tile? { tile_at(try @x.floor().to_int(), try @y.floor().to_int()) }

pub table Direction | x: Int | y: Int {
  north             | 0      | -1
  east              | 1      | 0
  south             | 0      | 1
  west              | -1     | 0
}

pub Direction is Json

pub fn Direction.turned(self) -> Direction { Direction.all[(Int(self) + 1) % Direction.all.size] }

pub fn Direction.opposite(self) -> Direction { @turned().turned() }

pub fn Direction.step(self) -> Point { Point { x: F64(@x), y: F64(@y) } }

pub fn Tile.toward(self, direction: Direction) -> Tile? {
  tile_at(@x + direction.x, @y + direction.y)
}

pub fn nearest_to(point: Point, tiles: [Tile]) -> Tile? {
  tiles.min_by(tile => tile.center().distance_to(point))
}

// Whether a point is on a tile, or at most `slack` beyond its edges, to allow for rounding.
pub spec fn Tile.holds(self, point: Point, slack: F64) -> Bool {
  spans(@x, point.x, slack) and spans(@y, point.y, slack)
}

pub spec fn spans(from: Column, at: F64, slack: F64) -> Bool {
  opaque

  -slack <= at - F64(from) <= 1.0 + slack
}

// Whether they're the same tile or share a side. A straight line can't leave two such tiles.
pub spec fn Tile.is_beside(self, other: Tile) -> Bool {
  (@x == other.x and -1 <= @y - other.y <= 1) or (@y == other.y and -1 <= @x - other.x <= 1)
}

pub proof fn line_stays_on_tiles(a: Tile, b: Tile, from: Point, to: Point, share: F64, slack: F64) {
  require a.is_beside(b) and a.holds(from, slack) and b.holds(to, slack)
  require 0.0 <= share <= 1.0 + 1e-12 and 1e-9 <= slack <= 1e-3
  claim a.holds(from.toward(to, share), slack * 2.0) or b.holds(from.toward(to, share), slack * 2.0)

  blend_stays_between(a.x, b.x, from.x, to.x, share, slack)
  blend_stays_between(a.y, b.y, from.y, to.y, share, slack)
}

proof fn blend_stays_between(a: Column, b: Column, from: F64, to: F64, share: F64, slack: F64) {
  require -1 <= a - b <= 1 and spans(a, from, slack) and spans(b, to, slack)
  require 0.0 <= share <= 1.0 + 1e-12 and 1e-9 <= slack <= 1e-3

  spec at = from + (to - from) * share
  claim spans(a, at, slack * 2.0) or spans(b, at, slack * 2.0)

  prove -1.0 <= from <= 25.0 and -1.0 <= to <= 25.0
  blend_is_between(from, to, share)
}

proof fn blend_is_between(from: F64, to: F64, share: F64) {
  require -1.0 <= from <= 25.0 and -1.0 <= to <= 25.0 and 0.0 <= share <= 1.0 + 1e-12

  spec at = from + (to - from) * share
  claim if from <= to { from - 1e-10 <= at <= to + 1e-10 }
  claim if to <= from { to - 1e-10 <= at <= from + 1e-10 }
}
