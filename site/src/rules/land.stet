// Which tiles are land, and which island each of them is part of.
import ./grid { Direction, Point, Tile, all_tiles, tile_count }

// An island is known by the index of its first tile, so its number changes as it's reshaped.
pub type Island = Int where 0 <= it < tile_count

pub type Land { islands: List<Island?> }
  claim @islands.size == tile_count
  // Land that touches is one island, even at a corner, since no water could pass between.
  claim every a: Tile {
    every b: Tile {
      if a.touches(b) and @islands[a.index()] is not none and @islands[b.index()] is not none {
        @islands[a.index()] == @islands[b.index()]
      }
    }
  }

pub fn Land.new() -> Land { Land { islands: List.filled(tile_count, none) } }

pub fn Land.from_tiles(tiles: [Tile]) -> Land {
  claim every tile: Tile { result.has(tile) == tiles.has(tile) }

  var land = Land()
  for tile in tiles { land.raise(tile) }
  land
}

pub fn Land.island_at(self, tile: Tile) -> Island? { @islands[tile.index()] }

pub fn Land.has(self, tile: Tile) -> Bool { @island_at(tile) is not none }

pub fn Land.covers(self, point: Point) -> Bool { point.tile() is some(tile) and @has(tile) }

pub fn Land.tiles(self) -> List<Tile> {
  claim every tile: Tile { result.has(tile) == @has(tile) }

  proof grid.no_tile_is_missing()
  all_tiles.filter(tile => @has(tile))
}

pub fn Land.joins(self, a: Tile, b: Tile) -> Bool { @has(a) and @island_at(a) == @island_at(b) }

// All the tiles of the island that `tile` is part of, or none of them if it's water.
pub fn Land.tiles_joined_to(self, tile: Tile) -> List<Tile> {
  claim every other: Tile { result.has(other) == @joins(tile, other) }

  proof grid.no_tile_is_missing()
  all_tiles.filter(other => @joins(tile, other))
}

// The farthest tile of an island in a straight line from `start`, even if a lagoon lies between.
pub fn Land.coast_toward(self, start: Tile, direction: Direction) -> Tile {
  var coast = start, tile = start
  while tile.toward(direction) is some(next) {
    if @joins(next, start) { coast = next }
    tile = next
  }

  coast
}

// Those of the tiles whose island is at least as large as that of any other.
pub fn Land.on_largest_islands(self, tiles: [Tile]) -> List<Tile> {
  claim result.is_empty() == tiles.is_empty()
  claim every tile in result {
    tiles.has(tile)
      and every other in tiles { @tiles_joined_to(tile).size >= @tiles_joined_to(other).size }
  }

  // Most digging cuts nothing, and measuring a large island from each of its tiles is slow.
  if tiles.all(tile => @joins(tile, tiles[0])) { return tiles }
  largest = tiles.map(tile => @tiles_joined_to(tile).size).max()
  tiles.filter(tile => @tiles_joined_to(tile).size == largest)
}

pub fn Land.raise(edit self, tile: Tile) {
  claim every other: Tile { @has(other) == (other == tile or old @has(other)) }

  touched = @islands_around(tile)
  merged: Island = min(tile.index(), touched.filter_map(island => island).min() else tile.index())
  @islands = List.filled_by(tile_count, i => {
    is_joined = @islands[i] is not none and touched.has(@islands[i])
    if i == tile.index() or is_joined { some(merged) } else { @islands[i] }
  })
}

// Digging can cut an island in two, so the islands are found afresh.
pub fn Land.without(self, tile: Tile) -> Land {
  claim every other: Tile { result.has(other) == (other != tile and @has(other)) }

  Land.from_tiles(@tiles().filter(other => other != tile))
}

// This is none in the water and over the edge.
pub fn Land.island_at_xy(self, x: Int, y: Int) -> Island? { @island_at(try grid.tile_at(x, y)) }

fn Land.islands_around(self, tile: Tile) -> List<Island?> {
  List.filled_by(9, i => @island_at_xy(tile.x + i % 3 - 1, tile.y + i / 3 - 1))
}

pub proof fn touching_land_is_one_island(land: Land, tile: Tile, x: Int, y: Int) {
  require land.has(tile) and -1 <= tile.x - x <= 1 and -1 <= tile.y - y <= 1
  claim land.island_at_xy(x, y) is none or land.island_at_xy(x, y) == land.island_at(tile)

  if grid.tile_at(x, y) is some(other) {
    prove tile.touches(other)
    prove not land.has(other) or land.joins(tile, other)
  }
}
